// Chooses the pairs of landmarks that tell a map from a collection of routes, and scores the
// answers.
import ./compass { Degrees, gap, Gap, Heading }
import ./maze { Landmark, Maze }
import ./searches { is_direct }
import ./trail { Route, Trail }

// Directions that are closer than this couldn't be told apart by people's rough pointing.
const min_disagreement = 45

// The participant stands at the route's start, and is asked to point to its end.
pub data Question { route: Route, facing: Heading, map_bearing: Degrees, walked_bearing: Degrees }
  where gap(map_bearing, walked_bearing) >= min_disagreement

pub spec fn Question.is_true_to(self, maze: Maze) -> Bool {
  @facing == maze.way_out(@route.from).facing
    and @route.map_bearing(maze) == @map_bearing
    and @route.walked_bearing(maze) == @walked_bearing
}

// Returns a question for each ordered pair of landmarks whose two directions disagree.
pub fn choose(maze: Maze, trail: Trail) -> List<Question> {
  claim every question in result {
    trail.routes.has(question.route) and question.is_true_to(maze)
  }

  // It's about the participant's best route between the two, which has to be a direct one.
  // No two of their direct routes for the pair disagree.
  claim every question in result { is_worth_asking(maze, trail.routes, question.route) }

  // Pointing along any other direct route that they walked is no great miss of the walked
  // direction.
  claim every question in result {
    every route in trail.routes {
      if is_direct_route(maze, route, question.route.from, question.route.to)
          and route.walked_bearing(maze) is some(bearing) {
        not disagree(bearing, question.walked_bearing)
      }
    }
  }

  // No pair that would do is left out.
  claim every from: Landmark {
    every to: Landmark { covers(result, maze, trail, from, to) }
  }

  var chosen = List<Question>()
  for i, from in Landmark.all {
    invariant every a: Landmark {
      every b: Landmark { Int(a) >= i or covers(chosen, maze, trail, a, b) }
    }

    invariant every question in chosen { is_worth_asking(maze, trail.routes, question.route) }

    for j, to in Landmark.all {
      invariant every question in chosen { is_worth_asking(maze, trail.routes, question.route) }
      invariant every a: Landmark {
        every b: Landmark {
          if Int(a) < i or (Int(a) == i and Int(b) < j) { covers(chosen, maze, trail, a, b) }
        }
      }

      if question_about(maze, trail.routes, from, to) is some(question) { chosen.push(question) }
    }
  }

  chosen
}

spec fn is_worth_asking(maze: Maze, routes: [Route], route: Route) -> Bool {
  best_route(routes, route.from, route.to) == route
    and tells_apart(maze, route)
    and is_walked_one_way(maze, routes, route.from, route.to)
}

// True if there's a question for this pair, or its routes wouldn't do for one.
spec fn covers(chosen: [Question], maze: Maze, trail: Trail, from: Landmark, to: Landmark) -> Bool {
  if best_route(trail.routes, from, to) is some(route)
      and tells_apart(maze, route)
      and is_walked_one_way(maze, trail.routes, from, to) {
    any question in chosen { question.route == route }
  } else {
    true
  }
}

// Returns the question that these routes give about one ordered pair, if they give one.
pub fn question_about(maze: Maze, routes: [Route], from: Landmark, to: Landmark) -> Question? {
  claim (result is not none)
    == (best_route(routes, from, to) is some(route)
      and tells_apart(maze, route)
      and is_walked_one_way(maze, routes, from, to))
  claim if result is some(question) {
    best_route(routes, from, to) == question.route
      and is_worth_asking(maze, routes, question.route)
      and question.is_true_to(maze)
  }

  question = try question_for(maze, try best_route(routes, from, to))
  if has_two_directions(maze, routes, from, to) { none } else { question }
}

// Someone who knows two such routes could point along either, so their answer can't be scored.
fn has_two_directions(maze: Maze, routes: [Route], from: Landmark, to: Landmark) -> Bool {
  claim result == not is_walked_one_way(maze, routes, from, to)

  shortest = maze.distance(from, to)
  bearings = routes
    .filter(it => it.from == from and it.to == to and is_direct(it.moves.size, shortest))
    .filter_map(it => it.walked_bearing(maze))
  bearings.any(one => bearings.any(other => gap(one, other) >= min_disagreement))
}

// True if no two direct routes for this pair have walked directions that disagree.
spec fn is_walked_one_way(maze: Maze, routes: [Route], from: Landmark, to: Landmark) -> Bool {
  every one in routes {
    every other in routes {
      if is_direct_route(maze, one, from, to)
          and is_direct_route(maze, other, from, to)
          and one.walked_bearing(maze) is some(a)
          and other.walked_bearing(maze) is some(b) {
        not disagree(a, b)
      }
    }
  }
}

// Returns the shortest route between two landmarks, and the latest of those if there's a tie.
fn best_route(routes: [Route], from: Landmark, to: Landmark) -> Route? {
  claim if result is some(best) { routes.has(best) and best.from == from and best.to == to }
  claim every route in routes {
    if route.from == from and route.to == to {
      result is some(best) and best.moves.size <= route.moves.size
    }
  }

  routes.filter(it => it.from == from and it.to == to).reversed().min_by(it => it.moves.size)
}

spec fn is_direct_route(maze: Maze, route: Route, from: Landmark, to: Landmark) -> Bool {
  route.from == from and route.to == to and route.moves.size <= maze.distance(from, to) + 2
}

spec fn disagree(a: Degrees, b: Degrees) -> Bool { 45 <= (a - b).abs() <= 315 }

// True if the route is direct, and its two directions are at least 45 degrees apart.
spec fn tells_apart(maze: Maze, route: Route) -> Bool {
  route.moves.size <= maze.distance(route.from, route.to) + 2
    and route.map_bearing(maze) is some(by_map)
    and route.walked_bearing(maze) is some(by_walk)
    and 45 <= (by_map - by_walk).abs() <= 315
}

fn question_for(maze: Maze, route: Route) -> Question? {
  claim (result is not none) == tells_apart(maze, route)
  claim if result is some(question) { question.route == route and question.is_true_to(maze) }

  // Someone who only wandered from one landmark to the other doesn't know that as a route.
  if not is_direct(route.moves.size, maze.distance(route.from, route.to)) { return none }

  map_bearing = try route.map_bearing(maze)
  walked_bearing = try route.walked_bearing(maze)
  if gap(map_bearing, walked_bearing) < min_disagreement { return none }
  Question { route, facing: maze.way_out(route.from).facing, map_bearing, walked_bearing }
}

pub data Errors { map: Gap, walked: Gap }

// Scores an answer, which is relative to how the participant faced, under both explanations.
pub fn Question.errors(self, answer: Degrees) -> Errors {
  claim is_miss_by(result.map, @facing.bearing + answer, @map_bearing)
  claim is_miss_by(result.walked, @facing.bearing + answer, @walked_bearing)

  // No answer can fit both explanations well.
  claim result.map + result.walked >= 45

  Errors {
    map: gap(answer, @facing.angle_to(@map_bearing)),
    walked: gap(answer, @facing.angle_to(@walked_bearing)),
  }
}

// True if at most half a turn, by exactly this angle, leads from `pointed` to `target`.
pub spec fn is_miss_by(angle: Int, pointed: Int, target: Int) -> Bool {
  0 <= angle <= 180
    and ((pointed + angle) % 360 == target or (pointed - angle + 360) % 360 == target)
}
