// Chooses the pairs of landmarks that tell a map from a collection of routes, and scores the
// answers.
import ./compass { Degrees, gap, Gap, Heading }
import ./maze { Landmark, Maze }
import ./searches { is_direct }
import ./trail { Route, Trail }

// Directions that are closer than this couldn't be told apart by people's rough pointing.
const min_disagreement = 45

// The participant stands at the route's start, and is asked to point to its end.
pub data Question { route: Route, facing: Heading, map_bearing: Degrees, walked_bearing: Degrees }
  where gap(map_bearing, walked_bearing) >= min_disagreement

pub spec fn Question.is_true_to(self, maze: Maze) -> Bool {
  @facing == maze.way_out(@route.from).facing
    and @route.map_bearing(maze) == @map_bearing
    and @route.walked_bearing(maze) == @walked_bearing
}

// Returns a question for each ordered pair of landmarks whose two directions disagree.
pub fn choose(maze: Maze, trail: Trail) -> List<Question> {
  claim every question in result {
    trail.routes.has(question.route) and question.is_true_to(maze)
  }

  var chosen = List<Question>()
  for from in Landmark.all {
    for to in Landmark.all {
      route = best_route(trail.routes, from, to) else continue
      if question_for(maze, route) is some(question) { chosen.push(question) }
    }
  }

  chosen
}

// Returns the shortest route between two landmarks, and the latest of those if there's a tie.
fn best_route(routes: [Route], from: Landmark, to: Landmark) -> Route? {
  claim if result is some(best) { routes.has(best) and best.from == from and best.to == to }

  routes.filter(it => it.from == from and it.to == to).reversed().min_by(it => it.moves.size)
}

fn question_for(maze: Maze, route: Route) -> Question? {
  claim if result is some(question) { question.route == route and question.is_true_to(maze) }

  // Someone who only wandered from one landmark to the other doesn't know that as a route.
  if not is_direct(route.moves.size, maze.distance(route.from, route.to)) { return none }

  map_bearing = try route.map_bearing(maze)
  walked_bearing = try route.walked_bearing(maze)
  if gap(map_bearing, walked_bearing) < min_disagreement { return none }
  Question { route, facing: maze.way_out(route.from).facing, map_bearing, walked_bearing }
}

pub data Errors { map: Gap, walked: Gap }

// Scores an answer, which is relative to how the participant faced, under both explanations.
pub fn Question.errors(self, answer: Degrees) -> Errors {
  claim is_miss_by(result.map, @facing.bearing + answer, @map_bearing)
  claim is_miss_by(result.walked, @facing.bearing + answer, @walked_bearing)

  // No answer can fit both explanations well.
  claim result.map + result.walked >= 45

  Errors {
    map: gap(answer, @facing.angle_to(@map_bearing)),
    walked: gap(answer, @facing.angle_to(@walked_bearing)),
  }
}

// True if at most half a turn, by exactly this angle, leads from `pointed` to `target`.
pub spec fn is_miss_by(angle: Int, pointed: Int, target: Int) -> Bool {
  0 <= angle <= 180
    and ((pointed + angle) % 360 == target or (pointed - angle + 360) % 360 == target)
}
