// A maze of corridors, and what can be seen in it.
//
// A corridor is a pair of doorways. They usually face each other on the map, and in a hidden join
// they don't. Nothing else marks a join, so walking and looking have no special case for one.
import ./compass { Heading, Spot, Way }

// Each landmark stands in a dead end.
pub table Landmark | letter: u8 | look: Str {
  statue           | 'S'        | "a marble statue"
  fountain         | 'F'        | "a trickling fountain"
  well             | 'W'        | "a mossy well"
  clock            | 'C'        | "a grandfather clock"
  piano            | 'P'        | "a dusty piano"
  telescope        | 'T'        | "a brass telescope"
}

// Fixtures tell the junctions apart. They look the same from every side, so they're no compass.
pub table Fixture | letter: u8 | look: Str {
  rug             | 'r'        | "A round red rug covers the floor"
  lantern         | 'l'        | "A green lantern hangs overhead"
  mosaic          | 'm'        | "A blue mosaic spirals under your feet"
  chimes          | 'c'        | "Wind chimes tinkle above you"
  grate           | 'g'        | "Warm air rises from an iron grate"
  ivy             | 'i'        | "Ivy trails down from the ceiling"
  pillar          | 'p'        | "A black pillar holds up the roof"
}

pub type Feature = bare | fixture(Fixture) | landmark(Landmark)

// Where someone stands, and how they face. It also names the doorway that's in front of them.
pub data Pose { spot: Spot, facing: Heading }

pub fn Pose.turned(self, way: Way) -> Pose {
  claim result.spot == @spot and result.facing.bearing == (@facing.bearing + way.angle) % 360

  Pose { spot: @spot, facing: @facing.turned(way) }
}

// Where a step would lead if space were ordinary.
pub fn Pose.stepped(self, way: Way) -> Pose {
  facing = @facing.turned(way)
  Pose { spot: @spot.toward(facing), facing }
}

pub data Maze {
  far_ends: Map<Pose, Pose>,  // For each doorway, the one at the other end of its corridor.
  features: Map<Spot, Feature>,
} where every near, far in far_ends { far_ends.get(far) == near }

// All that a participant can see from one pose.
pub data View { feature: Feature, openings: List<Way> }

pub fn Maze.view(self, pose: Pose) -> View {
  View {
    feature: @features.get(pose.spot) else :bare,
    openings: Way.all.filter(way => @far_ends.has(pose.turned(way))),
  }
}

// What can be seen doesn't depend on where the corridors lead.
pub proof fn joins_are_invisible(one: Maze, rewired: Maze, pose: Pose) {
  require identical(one.features, rewired.features)
  require every doorway: Pose { one.far_ends.has(doorway) == rewired.far_ends.has(doorway) }
  claim one.view(pose) == rewired.view(pose)
}

// Turns, and walks to the next spot. Returns none if there's a wall that way.
pub fn Maze.step(self, pose: Pose, way: Way) -> Pose? {
  claim (result is not none) == @view(pose).openings.has(way)

  far_end = try @far_ends.get(pose.turned(way))
  far_end.turned(:back)
}

// Any step can be retraced, so a join can't be found by turning around.
pub proof fn steps_can_be_retraced(maze: Maze, pose: Pose, way: Way) {
  claim if maze.step(pose, way) is some(there) {
    maze.step(there, :back) == pose.turned(way).turned(:back)
  }
}

pub fn Maze.landmark_at(self, spot: Spot) -> Landmark? {
  claim every landmark: Landmark {
    (result == landmark) == (@features.get(spot) == Feature.landmark(landmark))
  }

  :landmark(landmark) = try @features.get(spot) else return none
  landmark
}

// Returns the pose of someone at a landmark who has their back to it, and looks down its corridor.
pub fn Maze.way_out(self, landmark: Landmark) -> Pose {
  claim @landmark_at(result.spot) == landmark and @far_ends.has(result)

  for doorway, _ in @far_ends {
    if @landmark_at(doorway.spot) == landmark { return doorway }
  }

  panic("a maze has every landmark")
}

// Returns the same maze with its joins walled up.
pub fn Maze.without_joins(self) -> Maze {
  claim identical(result.features, @features)
  claim every near, far in result.far_ends { @far_ends.get(near) == far }
  claim every near, _ in @far_ends {
    result.far_ends.has(near) == (@step(near, :forward) == near.stepped(:forward))
  }

  var far_ends = copy @far_ends
  far_ends.retain((near, far) => far.turned(:back) == near.stepped(:forward))
  Maze { far_ends, features: @features }
}

// Returns the moves of a shortest walk to a landmark, using the joins where they help.
pub fn Maze.shortest_way(self, start: Pose, to: Landmark) -> List<Way> {
  goal = @way_out(to).spot
  var queue = Deque<(Pose, List<Way>)>(), reached = Set.of([start.spot])
  queue.push_back((start, []))
  loop {
    (pose, moves) = queue.pop_front() else panic("a maze is connected")
    if pose.spot == goal { return moves }
    for way in Way.all {
      if @step(pose, way) is some(next) and reached.add(next.spot) {
        queue.push_back((next, moves + [way]))
      }
    }
  }
}

// Returns the fewest steps between two landmarks.
pub fn Maze.distance(self, from: Landmark, to: Landmark) -> Size {
  @shortest_way(@way_out(from), to).size
}
