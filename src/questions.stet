// Chooses the pairs of landmarks to ask about, and scores the answers.
import ./compass { Degrees, gap, Gap, Heading, Way }
import ./maze { Landmark, Maze }
import ./searches { is_direct }
import ./trail { believed_bearing, joins_crossed, Route, Trail }

// Directions that are closer than this couldn't be told apart by people's rough pointing.
const min_disagreement = 45

// A test tells a map from a collection of routes. A control shows how well someone points where
// nothing is in dispute.
pub type Kind = test | control

// The participant stands at the route's start, and is asked to point to its end.
pub data Question {
  route: Route,
  facing: Heading,
  map_bearing: Degrees,
  walked_bearing: Degrees,
  kind: Kind = :test,  // Every question that was saved without a kind is a test.
}
  where match kind {
    :test => gap(map_bearing, walked_bearing) >= min_disagreement
    :control => map_bearing == walked_bearing
  }

pub spec fn Question.is_true_to(self, maze: Maze) -> Bool {
  @facing == maze.way_out(@route.from).facing
    and @route.map_bearing(maze) == @map_bearing
    and @route.walked_bearing(maze) == @walked_bearing
}

// Returns a question for each ordered pair of landmarks that will do for this kind.
pub fn choose(maze: Maze, trail: Trail, kind: Kind) -> List<Question> {
  claim every question in result {
    question.kind == kind and trail.routes.has(question.route) and question.is_true_to(maze)
  }

  // It's about the participant's best route between the two, which has to be a direct one.
  // No two direct stretches of their walk disagree about the pair.
  claim every question in result { is_worth_asking(maze, trail.routes, question.route, kind) }

  // Pointing along any other direct way that they walked is no great miss of the walked direction,
  // whatever landmarks it met.
  claim every question in result { agrees_with_walk(maze, trail.routes, question) }

  // No pair that would do is left out.
  claim every from: Landmark {
    every to: Landmark { covers(result, maze, trail, from, to, kind) }
  }

  var chosen = List<Question>()
  for i, from in Landmark.all {
    // Every pair that begins at an earlier landmark has been dealt with.
    invariant every a: Landmark {
      every b: Landmark { Int(a) >= i or covers(chosen, maze, trail, a, b, kind) }
    }

    // Without this, the proof takes a long search.
    invariant every question in chosen { is_worth_asking(maze, trail.routes, question.route, kind) }

    for j, to in Landmark.all {
      invariant every question in chosen {
        is_worth_asking(maze, trail.routes, question.route, kind)
      }

      invariant every a: Landmark {
        every b: Landmark {
          if Int(a) < i or (Int(a) == i and Int(b) < j) { covers(chosen, maze, trail, a, b, kind) }
        }
      }

      if question_about(maze, trail.routes, from, to, kind) is some(question) {
        chosen.push(question)
      }
    }
  }

  chosen
}

spec fn is_worth_asking(maze: Maze, routes: [Route], route: Route, kind: Kind) -> Bool {
  best_route(routes, route.from, route.to) == route
    and will_do(maze, route, kind)
    and is_walked_one_way(maze, routes, route.from, route.to)
}

// True if there's a question for this pair, or its routes wouldn't do for one.
spec fn covers(
  chosen: [Question],
  maze: Maze,
  trail: Trail,
  from: Landmark,
  to: Landmark,
  kind: Kind,
) -> Bool {
  if best_route(trail.routes, from, to) is some(route)
      and will_do(maze, route, kind)
      and is_walked_one_way(maze, trail.routes, from, to) {
    any question in chosen { question.route == route }
  } else {
    true
  }
}

// Returns the question that a walk gives about one ordered pair, if it gives one. `routes` is the
// whole walk, in order.
pub fn question_about(
  maze: Maze,
  routes: [Route],
  from: Landmark,
  to: Landmark,
  kind: Kind,
) -> Question? {
  claim (result is not none)
    == (best_route(routes, from, to) is some(route)
      and will_do(maze, route, kind)
      and is_walked_one_way(maze, routes, from, to))
  claim if result is some(question) {
    best_route(routes, from, to) == question.route
      and question.kind == kind
      and is_worth_asking(maze, routes, question.route, kind)
      and question.is_true_to(maze)
  }

  claim if result is some(question) { agrees_with_walk(maze, routes, question) }

  question = try question_for(maze, try best_route(routes, from, to), kind)

  // A direct route is a direct stretch too, so this one has to agree with all of the others.
  prove every i, route in routes {
    if is_direct_route(maze, route, from, to) {
      stretch_bearing(maze, routes[i..], from, to) == route.walked_bearing(maze)
    }
  }

  if has_two_directions(maze, routes, from, to) { none } else { question }
}

// Someone who knows two such ways could point along either, so their answer can't be scored. A way
// counts even if it met a third landmark, and so was recorded as several routes.
fn has_two_directions(maze: Maze, routes: [Route], from: Landmark, to: Landmark) -> Bool {
  claim result == not is_walked_one_way(maze, routes, from, to)

  shortest = maze.distance(from, to)
  bearings = List
    .filled_by(routes.size, i => direct_bearing(maze, routes[i..], from, to, shortest))
    .filter_map(it => it)
  bearings.any(one => bearings.any(other => gap(one, other) >= min_disagreement))
}

// This gives up as soon as the stretch is too long, since a walk can have thousands of routes.
fn direct_bearing(
  maze: Maze,
  walk: [Route],
  from: Landmark,
  to: Landmark,
  shortest: Size,
) -> Degrees? {
  claim if shortest == maze.distance(from, to) { result == stretch_bearing(maze, walk, from, to) }

  if walk.first()?.from != from { return none }
  var moves = List<Way>()
  for route in walk {
    moves.extend(route.moves)
    if not is_direct(moves.size, shortest) { return none }
    if route.to == to { return believed_bearing(maze, from, moves) }
  }

  none
}

// True if no two direct stretches for this pair have walked directions that disagree.
spec fn is_walked_one_way(maze: Maze, routes: [Route], from: Landmark, to: Landmark) -> Bool {
  every i in 0..routes.size {
    every j in 0..routes.size {
      if stretch_bearing(maze, routes[i..], from, to) is some(a)
          and stretch_bearing(maze, routes[j..], from, to) is some(b) {
        not disagree(a, b)
      }
    }
  }
}

// Returns the walked direction of this walk as far as its first arrival at `to`, if it begins at
// `from` and gets there within two steps of the shortest way.
spec fn stretch_bearing(maze: Maze, walk: [Route], from: Landmark, to: Landmark) -> Degrees? {
  end = try walk.find_where(it => it.to == to)
  moves = walk[..=end].flat_map(it => it.moves)
  if walk[0].from != from or moves.size > maze.distance(from, to) + 2 { return none }
  if moves.size > Size.max_items() { return none }  // No real list is this long.
  believed_bearing(maze, from, moves)
}

// True if no direct route or stretch for the question's pair disagrees with its walked direction.
spec fn agrees_with_walk(maze: Maze, routes: [Route], question: Question) -> Bool {
  (from, to) = (question.route.from, question.route.to)
  every route in routes {
    if is_direct_route(maze, route, from, to) and route.walked_bearing(maze) is some(bearing) {
      not disagree(bearing, question.walked_bearing)
    }
  }
    and every i in 0..routes.size {
      if stretch_bearing(maze, routes[i..], from, to) is some(bearing) {
        not disagree(bearing, question.walked_bearing)
      }
    }
}

// Returns the shortest route between two landmarks, and the latest of those if there's a tie.
fn best_route(routes: [Route], from: Landmark, to: Landmark) -> Route? {
  claim if result is some(best) { routes.has(best) and best.from == from and best.to == to }
  claim every route in routes {
    if route.from == from and route.to == to {
      result is some(best) and best.moves.size <= route.moves.size
    }
  }

  routes.filter(it => it.from == from and it.to == to).reversed().min_by(it => it.moves.size)
}

spec fn is_direct_route(maze: Maze, route: Route, from: Landmark, to: Landmark) -> Bool {
  route.from == from and route.to == to and route.moves.size <= maze.distance(from, to) + 2
}

spec fn disagree(a: Degrees, b: Degrees) -> Bool { 45 <= (a - b).abs() <= 315 }

// True if the route is direct and has two directions. For a test they're at least 45 degrees apart,
// and for a control the route crosses no join.
spec fn will_do(maze: Maze, route: Route, kind: Kind) -> Bool {
  route.moves.size <= maze.distance(route.from, route.to) + 2
    and route.map_bearing(maze) is some(by_map)
    and route.walked_bearing(maze) is some(by_walk)
    and match kind {
      :test => 45 <= (by_map - by_walk).abs() <= 315
      :control => joins_crossed(maze, route.from, route.moves).is_empty()
    }
}

fn question_for(maze: Maze, route: Route, kind: Kind) -> Question? {
  claim (result is not none) == will_do(maze, route, kind)
  claim if result is some(question) {
    question.route == route and question.kind == kind and question.is_true_to(maze)
  }

  // Someone who only wandered from one landmark to the other doesn't know that as a route.
  if not is_direct(route.moves.size, maze.distance(route.from, route.to)) { return none }

  map_bearing = try route.map_bearing(maze)
  walked_bearing = try route.walked_bearing(maze)
  suits_kind = match kind {
    :test => gap(map_bearing, walked_bearing) >= min_disagreement
    :control => joins_crossed(maze, route.from, route.moves).is_empty()
  }

  if not suits_kind { return none }
  Question { route, facing: maze.way_out(route.from).facing, map_bearing, walked_bearing, kind }
}

pub data Errors { map: Gap, walked: Gap }

// Scores an answer, which is relative to how the participant faced, under both explanations.
pub fn Question.errors(self, answer: Degrees) -> Errors {
  claim is_miss_by(result.map, @facing.bearing + answer, @map_bearing)
  claim is_miss_by(result.walked, @facing.bearing + answer, @walked_bearing)

  // No answer to a test can fit both explanations well, and a control has just one error.
  claim if @kind is :test { result.map + result.walked >= 45 } else { result.map == result.walked }

  Errors {
    map: gap(answer, @facing.angle_to(@map_bearing)),
    walked: gap(answer, @facing.angle_to(@walked_bearing)),
  }
}

// True if at most half a turn, by exactly this angle, leads from `pointed` to `target`.
pub spec fn is_miss_by(angle: Int, pointed: Int, target: Int) -> Bool {
  0 <= angle <= 180
    and ((pointed + angle) % 360 == target or (pointed - angle + 360) % 360 == target)
}
