// Plans walks for the tests, with a map that no participant has.
import ./compass { Spot, Way }
import ./layout { study_maze }
import ./maze { Landmark, Maze, Pose }
import ./trail { Route }

// The study's maze, drawn again without its joins.
pub const joinless_maze: Maze = layout.read(layout.drawing.replace("1", " ").replace("2", " "))

// Reads moves as they're typed, such as "b l f".
pub fn ways_of(letters: Str) -> List<Way> {
  letters.words().map(letter => {
    Way.all.first_where(way => way.name.starts_with(letter)) else panic("{letter} isn't a move")
  })
}

// The shortest ways from the clock to the piano: 5 steps through a join, and 12 without one.
pub const clock_to_piano_by_join = "b r f f r"
pub const clock_to_piano_without_joins = "b l f l r l f l r r f f"

pub data Walker { maze: Maze, pose: Pose }

pub fn Walker.new(maze: Maze) -> Walker { Walker { maze, pose: trail.arrival_pose(maze, :statue) } }

// Returns the moves of a shortest walk to a spot.
fn Walker.go_to_spot(edit self, goal: Spot) -> List<Way> {
  var queue = Deque<(Pose, List<Way>)>(), seen = Set.of([@pose.spot])
  queue.push_back((@pose, []))
  loop {
    (pose, moves) = queue.pop_front() else panic("the goal can't be reached")
    if pose.spot == goal {
      @pose = pose
      return moves
    }

    for way in Way.all {
      if @maze.step(pose, way) is some(next) and seen.add(next.spot) {
        queue.push_back((next, moves + [way]))
      }
    }
  }
}

pub fn Walker.go_to(edit self, landmark: Landmark) -> List<Way> {
  @go_to_spot(@maze.way_out(landmark).spot)
}

// Returns moves that cover every corridor, and then stop at the first landmark that they meet.
pub fn Walker.explore(edit self) -> List<Way> {
  start = copy @pose
  var plan = List<Way>()
  for doorway in @maze.far_ends.keys() {
    plan.append(@go_to_spot(doorway.spot))
    way = Way.all.first_where(it => @pose.turned(it) == doorway) else panic("one way faces it")
    @pose = @maze.step(@pose, way) else panic("a doorway is open")
    plan.push(way)
  }

  plan.append(@go_to(:statue))
  @until_explored(start, plan)
}

// Returns the part of a plan that a participant needs for the exploring, and stops there.
fn Walker.until_explored(edit self, start: Pose, plan: [Way]) -> List<Way> {
  @pose = start
  var unwalked = Set.of(@maze.far_ends.keys())
  for i, way in plan {
    unwalked.swap_remove(@pose.turned(way))
    @pose = @maze.step(@pose, way) else panic("the plan has no walls")
    unwalked.swap_remove(@pose.turned(:back))
    if unwalked.is_empty() and @maze.landmark_at(@pose.spot) is not none { return copy plan[..=i] }
  }

  panic("the plan ends at a landmark")
}

// Returns the same walk with some pacing after each step, so that none of its routes is direct.
fn dawdle(ways: [Way]) -> List<Way> { ways.flat_map(way => [way] + ways_of("b b b b")) }

pub type Pair = (Landmark, Landmark)

// The four pairs that a join brings closest together. Each gives a test.
pub const four_tests: List<Pair> = [
  (:clock, :piano),
  (:piano, :clock),
  (:fountain, :telescope),
  (:telescope, :fountain),
]

// Returns moves that cover every corridor, and whose only direct routes are for these pairs.
pub fn Walker.explore_with(edit self, pairs: [Pair]) -> List<Way> {
  start = copy @pose
  var plan = List<Way>()
  for (from, to) in pairs {
    plan.append(dawdle(@go_to(from)))
    plan.append(@go_to(to))
  }

  plan.append(dawdle(@go_to(:statue)))
  plan.append(dawdle(@explore()))
  @until_explored(start, plan)
}

// Returns every route between two landmarks that takes at most this many steps, shortest first.
pub fn routes_within(maze: Maze, from: Landmark, to: Landmark, steps: Size) -> List<Route> {
  var queue = Deque<(Pose, List<Way>)>(), routes = List<Route>()
  queue.push_back((trail.arrival_pose(maze, from), []))
  while queue.pop_front() is some((pose, moves)) {
    for way in Way.all {
      next = maze.step(pose, way) else continue
      met = maze.landmark_at(next.spot)
      if met == to { routes.push(Route { from, to, moves: moves + [way] }) }
      if met is none and moves.size + 1 < steps { queue.push_back((next, moves + [way])) }
    }
  }

  routes
}
