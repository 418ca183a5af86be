// Chooses the pairs of landmarks to ask about, and scores the answers. The terms that the claims
// use are in question_spec.stet.
//
// A journey runs from one landmark to the next arrival at another, whatever landmarks it meets on
// the way, so it's one route or several in a row.
import ./compass { Degrees, gap, Gap, Heading, Way }
import ./maze { Landmark, Maze }
import ./question_spec {
  agrees_with_journeys, agrees_with_routes, covers, is_direct_route, is_miss_by, is_true_to,
  is_walked_one_way, is_worth_asking, route_to_ask, will_do,
}
import ./searches { is_direct }
import ./trail { believed_bearing, joins_crossed, Route, Trail }

// Directions that are closer than this couldn't be told apart by people's rough pointing.
const min_disagreement = 45

// A test tells a map from a collection of routes. A control shows how well someone points where
// nothing is in dispute.
pub type Kind = test | control

// The participant stands at the route's start, and is asked to point to its end.
pub data Question {
  route: Route,
  facing: Heading,
  map_bearing: Degrees,
  walked_bearing: Degrees,
  kind: Kind = :test,  // Every question that was saved without a kind is a test.
}
  where match kind {
    :test => gap(map_bearing, walked_bearing) >= min_disagreement
    :control => map_bearing == walked_bearing
  }

// Returns a question for each ordered pair of landmarks that will do for this kind.
pub fn choose(maze: Maze, trail: Trail, kind: Kind) -> List<Question> {
  claim every question in result {
    question.kind == kind and trail.routes.has(question.route) and is_true_to(maze, question)
  }

  // It's about the participant's best route between the two, which has to be a direct one.
  // No two direct journeys of their walk disagree about the pair.
  claim every question in result { is_worth_asking(maze, trail.routes, question.route, kind) }

  // Pointing along any other direct way that they walked is no great miss of the walked direction,
  // whatever landmarks it met.
  claim every question in result { agrees_with_journeys(maze, trail.routes, question) }
  claim every question in result { agrees_with_routes(maze, trail.routes, question) }

  // No pair that would do is left out.
  claim every from: Landmark {
    every to: Landmark { covers(result, maze, trail.routes, from, to, kind) }
  }

  var chosen = List<Question>()
  for i, from in Landmark.all {
    // Every pair that begins at an earlier landmark has been dealt with.
    invariant every a: Landmark {
      every b: Landmark {
        Int(a) >= i or covers(chosen, maze, trail.routes, a, b, kind)
      }
    }

    // Without this, the proof takes a long search.
    invariant every question in chosen { is_worth_asking(maze, trail.routes, question.route, kind) }

    for j, to in Landmark.all {
      invariant every question in chosen {
        is_worth_asking(maze, trail.routes, question.route, kind)
      }

      invariant every a: Landmark {
        every b: Landmark {
          if Int(a) < i or (Int(a) == i and Int(b) < j) {
            covers(chosen, maze, trail.routes, a, b, kind)
          }
        }
      }

      if question_about(maze, trail.routes, from, to, kind) is some(question) {
        chosen.push(question)
      }
    }
  }

  chosen
}

// Returns the question that a walk gives about one ordered pair, if it gives one. `routes` is the
// whole walk, in order.
pub fn question_about(
  maze: Maze,
  routes: [Route],
  from: Landmark,
  to: Landmark,
  kind: Kind,
) -> Question? {
  claim result?.route == route_to_ask(maze, routes, from, to, kind)
  claim if result is some(question) { question.kind == kind and is_true_to(maze, question) }
  claim if result is some(question) {
    agrees_with_journeys(maze, routes, question) and agrees_with_routes(maze, routes, question)
  }

  question = try question_for(maze, try best_route(routes, from, to), kind)

  // A direct route is a direct journey too, so this one has to agree with all of the others.
  prove every i, route in routes {
    if is_direct_route(maze, route, from, to) {
      question_spec.journey_bearing(maze, routes[i..], from, to) == route.walked_bearing(maze)
    }
  }

  if has_two_directions(maze, routes, from, to) { none } else { question }
}

// Someone who knows two such ways could point along either, so their answer can't be scored. A way
// counts even if it met a third landmark, and so was recorded as several routes.
fn has_two_directions(maze: Maze, routes: [Route], from: Landmark, to: Landmark) -> Bool {
  claim result == not is_walked_one_way(maze, routes, from, to)

  shortest = maze.distance(from, to)
  bearings = List
    .filled_by(routes.size, i => journey_bearing(maze, routes[i..], from, to, shortest))
    .filter_map(it => it)
  bearings.any(one => bearings.any(other => gap(one, other) >= min_disagreement))
}

// Returns the walked direction of the journey that begins this walk, if it's a direct one for the
// pair. Unlike the spec function of the same name, it gives up as soon as the journey is too long,
// since a walk can have thousands of routes.
fn journey_bearing(
  maze: Maze,
  walk: [Route],
  from: Landmark,
  to: Landmark,
  shortest: Size,
) -> Degrees? {
  claim if shortest == maze.distance(from, to) {
    result == question_spec.journey_bearing(maze, walk, from, to)
  }

  if walk.first()?.from != from { return none }
  var moves = List<Way>()
  for route in walk {
    moves.extend(route.moves)
    if not is_direct(moves.size, shortest) { return none }
    if route.to == to { return believed_bearing(maze, from, moves) }
  }

  none
}

// Returns the shortest route between two landmarks, and the latest of those if there's a tie.
pub fn best_route(routes: [Route], from: Landmark, to: Landmark) -> Route? {
  claim if result is some(best) { routes.has(best) and best.from == from and best.to == to }
  claim every route in routes {
    if route.from == from and route.to == to {
      result is some(best) and best.moves.size <= route.moves.size
    }
  }

  routes.filter(it => it.from == from and it.to == to).reversed().min_by(it => it.moves.size)
}

fn question_for(maze: Maze, route: Route, kind: Kind) -> Question? {
  claim (result is not none) == will_do(maze, route, kind)
  claim if result is some(question) {
    question.route == route and question.kind == kind and is_true_to(maze, question)
  }

  // Someone who only wandered from one landmark to the other doesn't know that as a route.
  if not is_direct(route.moves.size, maze.distance(route.from, route.to)) { return none }

  map_bearing = try route.map_bearing(maze)
  walked_bearing = try route.walked_bearing(maze)
  suits_kind = match kind {
    :test => gap(map_bearing, walked_bearing) >= min_disagreement
    :control => joins_crossed(maze, route.from, route.moves).is_empty()
  }

  if not suits_kind { return none }
  Question { route, facing: maze.way_out(route.from).facing, map_bearing, walked_bearing, kind }
}

pub data Errors { map: Gap, walked: Gap }

// Scores an answer, which is relative to how the participant faced, under both explanations.
pub fn Question.errors(self, answer: Degrees) -> Errors {
  claim is_miss_by(result.map, @facing.bearing + answer, @map_bearing)
  claim is_miss_by(result.walked, @facing.bearing + answer, @walked_bearing)

  // No answer to a test can fit both explanations well, and a control has just one error.
  claim if @kind is :test { result.map + result.walked >= 45 } else { result.map == result.walked }

  Errors {
    map: gap(answer, @facing.angle_to(@map_bearing)),
    walked: gap(answer, @facing.angle_to(@walked_bearing)),
  }
}
