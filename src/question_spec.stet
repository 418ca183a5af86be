// What a fair question is, and what its errors mean, in the terms that the claims use. None of this
// is built, so it's written to be read. It gives the study's numbers again on purpose, so that one
// slip can't change both the code in questions.stet and the claims that check it.
import ./compass { Degrees }
import ./maze { Landmark, Maze }
import ./questions { best_route, Kind, Question }
import ./trail { believed_bearing, joins_crossed, Route }

// ## Which pairs are asked about
// Here `routes` is someone's whole walk, in order.

// Returns the route that a pair's question has to be about, or none if it can't have one.
pub spec fn route_to_ask(
  maze: Maze,
  routes: [Route],
  from: Landmark,
  to: Landmark,
  kind: Kind,
) -> Route? {
  route = try best_route(routes, from, to)
  if will_do(maze, route, kind) and is_walked_one_way(maze, routes, from, to) {
    route
  } else {
    none
  }
}

pub spec fn is_worth_asking(maze: Maze, routes: [Route], route: Route, kind: Kind) -> Bool {
  route_to_ask(maze, routes, route.from, route.to, kind) == route
}

// True if there's a question for this pair, or it can't have one.
pub spec fn covers(
  chosen: [Question],
  maze: Maze,
  routes: [Route],
  from: Landmark,
  to: Landmark,
  kind: Kind,
) -> Bool {
  if route_to_ask(maze, routes, from, to, kind) is some(route) {
    any question in chosen { question.route == route }
  }
}

// True if the route is direct and has two directions. For a test they disagree, and for a control
// the route crosses no join.
pub spec fn will_do(maze: Maze, route: Route, kind: Kind) -> Bool {
  is_direct_route(maze, route, route.from, route.to)
    and route.map_bearing(maze) is some(by_map)
    and route.walked_bearing(maze) is some(by_walk)
    and match kind {
      :test => disagree(by_map, by_walk)
      :control => joins_crossed(maze, route.from, route.moves).is_empty()
    }
}

pub spec fn is_direct_route(maze: Maze, route: Route, from: Landmark, to: Landmark) -> Bool {
  route.from == from and route.to == to and route.moves.size <= maze.distance(from, to) + 2
}

spec fn disagree(a: Degrees, b: Degrees) -> Bool { 45 <= (a - b).abs() <= 315 }

// ## Pairs that were walked in two directions

// True if no two direct journeys for this pair have walked directions that disagree.
pub spec fn is_walked_one_way(maze: Maze, routes: [Route], from: Landmark, to: Landmark) -> Bool {
  every i in 0..routes.size {
    every j in 0..routes.size {
      if journey_bearing(maze, routes[i..], from, to) is some(a)
          and journey_bearing(maze, routes[j..], from, to) is some(b) {
        not disagree(a, b)
      }
    }
  }
}

// Returns the walked direction of this walk as far as its first arrival at `to`, if it begins at
// `from` and gets there within two steps of the shortest way. `questions.journey_bearing` is proved
// to give the same.
pub spec fn journey_bearing(maze: Maze, walk: [Route], from: Landmark, to: Landmark) -> Degrees? {
  end = try walk.find_where(it => it.to == to)
  moves = walk[..=end].flat_map(it => it.moves)
  if walk[0].from != from or moves.size > maze.distance(from, to) + 2 { return none }

  // A spec's list may be of any size, but `believed_bearing` is real code, and can only be given
  // one that would fit in memory. No real journey is left out by this.
  if moves.size > Size.max_items() { return none }
  believed_bearing(maze, from, moves)
}

// True if no direct journey for the question's pair disagrees with its walked direction.
pub spec fn agrees_with_journeys(maze: Maze, routes: [Route], question: Question) -> Bool {
  (from, to) = (question.route.from, question.route.to)
  every i in 0..routes.size {
    if journey_bearing(maze, routes[i..], from, to) is some(bearing) {
      not disagree(bearing, question.walked_bearing)
    }
  }
}

// The same for direct routes. Each is a journey too, but this doesn't rely on `journey_bearing`. If
// both versions of that wrongly overlooked a route, this would still catch it.
pub spec fn agrees_with_routes(maze: Maze, routes: [Route], question: Question) -> Bool {
  (from, to) = (question.route.from, question.route.to)
  every route in routes {
    if is_direct_route(maze, route, from, to) and route.walked_bearing(maze) is some(bearing) {
      not disagree(bearing, question.walked_bearing)
    }
  }
}

// ## Directions and errors

// True if the question's facing and its two directions are the ones that its route has in the maze.
pub spec fn is_true_to(maze: Maze, question: Question) -> Bool {
  question.facing == maze.way_out(question.route.from).facing
    and question.route.map_bearing(maze) == question.map_bearing
    and question.route.walked_bearing(maze) == question.walked_bearing
}

// True if at most half a turn, by exactly this angle, leads from `pointed` to `target`.
pub spec fn is_miss_by(angle: Int, pointed: Int, target: Int) -> Bool {
  0 <= angle <= 180
    and ((pointed + angle) % 360 == target or (pointed - angle + 360) % 360 == target)
}
