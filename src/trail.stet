// Where a participant has walked. Only `walk` can add to it.
import server/store
import ./compass { bearing_between, Degrees, Way }
import ./maze { Landmark, Maze, Pose }

// A walk from one landmark to the next that was met, which may be the same one.
pub data Route { from: Landmark, to: Landmark, moves: List<Way>, was_led: Bool = false }

pub type Trail {
  pub readonly start: Landmark,
  pub readonly pose: Pose,
  pub readonly routes: List<Route> = [],
  pub readonly moves_since_landmark: List<Way> = [],
  pub readonly steps: Size = 0,
  pub readonly was_last_step_led: Bool = false,
  unwalked: Set<Pose>,  // Both doorways of each corridor that hasn't been walked either way.
}
  // Each route begins where the one before it ended.
  claim every i, route in @routes {
    route.from == if i == 0 { @start } else { @routes[i - 1].to }
  }

pub Trail is store.Row, Equal

// Someone who arrives at a landmark is facing it, so that's how every route begins.
pub fn arrival_pose(maze: Maze, landmark: Landmark) -> Pose { maze.way_out(landmark).turned(:back) }

pub fn Trail.new(maze: Maze, start: Landmark) -> Trail {
  claim maze.landmark_at(result.pose.spot) == start

  Trail { start, pose: arrival_pose(maze, start), unwalked: Set.of(maze.far_ends.keys()) }
}

pub spec fn Trail.has_visited(self, landmark: Landmark) -> Bool {
  landmark == @start or @routes.any(route => route.to == landmark)
}

pub fn Trail.last_landmark(self) -> Landmark { @routes.last()?.to else @start }

pub fn Trail.all_moves(self) -> List<Way> {
  @routes.flat_map(route => route.moves) + @moves_since_landmark
}

pub fn Trail.corridors_left(self) -> Size { @unwalked.size / 2 }

pub fn Trail.untried_ways(self) -> List<Way> {
  Way.all.filter(way => @unwalked.has(@pose.turned(way)))
}

// Takes one step. Returns false if there's a wall that way.
pub fn Trail.walk(edit self, maze: Maze, way: Way, is_led: Bool = false) -> Bool {
  claim result == maze.view(old @pose).openings.has(way)
  claim if result { @pose == maze.step(old @pose, way) } else { identical(self, old self) }

  // The step is added to the record, and a route ends just where a landmark is met.
  claim if result {
    @all_moves() == (old self).all_moves() + [way]
      and @steps == old @steps + 1
      and @was_last_step_led == is_led
  }

  claim if result and maze.landmark_at(@pose.spot) is some(to) {
    route = @routes[@routes.size - 1]
    @routes == old @routes + [route]
      and route.from == (old self).last_landmark()
      and route.to == to
      and route.moves == old @moves_since_landmark + [way]
      and route.was_led == is_led
  } else {
    @routes == old @routes
  }

  // A landmark only counts as visited once the participant has stood at it.
  claim every landmark: Landmark {
    @has_visited(landmark)
      == ((old self).has_visited(landmark) or (result and maze.landmark_at(@pose.spot) == landmark))
  }

  arrival = maze.step(@pose, way) else return false
  from = @last_landmark()
  @unwalked.swap_remove(@pose.turned(way))
  @unwalked.swap_remove(arrival.turned(:back))
  @pose = arrival
  @steps += 1
  @was_last_step_led = is_led
  @moves_since_landmark.push(way)
  if maze.landmark_at(arrival.spot) is some(to) {
    @routes.push(Route {
      from,
      to,
      moves: replace(edit @moves_since_landmark, []),
      was_led: is_led,
    })
  }

  true
}

// Returns where these moves from a landmark would end, for someone who added up their steps and
// turns as if space were ordinary. It's none if they'd believe that they were back at the start.
pub fn believed_bearing(maze: Maze, from: Landmark, moves: [Way]) -> Degrees? {
  start = arrival_pose(maze, from)
  var believed = start
  for way in moves { believed = believed.stepped(way) }

  bearing_between(start.spot, believed.spot)
}

pub fn Route.walked_bearing(self, maze: Maze) -> Degrees? { believed_bearing(maze, @from, @moves) }

// Returns where the route's end really lies from its start.
pub fn Route.map_bearing(self, maze: Maze) -> Degrees? {
  bearing_between(maze.way_out(@from).spot, maze.way_out(@to).spot)
}

// Returns which of these moves from a landmark cross a join, counting from 1.
pub fn joins_crossed(maze: Maze, from: Landmark, moves: [Way]) -> List<Int> {
  var pose = arrival_pose(maze, from), joins_at = List<Int>()
  for i, way in moves {
    next = maze.step(pose, way) else panic("a saved route was walked in this maze")
    if next != pose.stepped(way) { joins_at.push(i + 1) }
    pose = next
  }

  joins_at
}
