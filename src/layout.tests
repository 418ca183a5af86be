import ./compass { Way }

fn after_walking(from: Landmark, ways: [Way]) -> Pose {
  var pose = study_maze.way_out(from)
  for way in ways {
    pose = study_maze.step(pose, way) else panic("there's a wall")
  }

  pose
}

// The doorways whose corridors don't lead to the next spot on the map.
fn join_doorways() -> List<Pose> {
  study_maze.far_ends.keys().filter(doorway => {
    study_maze.step(doorway, :forward) != doorway.stepped(:forward)
  })
}

test "an ordinary corridor leads to the next spot, and a wall leads nowhere" {
  junction = after_walking(:fountain, [:forward])
  expect junction == Pose { spot: Spot { x: 2, y: -1 }, facing: :south }
  expect study_maze.view(junction).openings == [:left, :right, :back]
  expect study_maze.step(junction, :forward) is none
}

test "a join leads to a distant spot, and turns the walker" {
  expect after_walking(:fountain, [:forward, :right]).facing == :west
  expect after_walking(:fountain, [:forward, :right, :forward])
    == Pose { spot: Spot { x: 6, y: -6 }, facing: :north }
}

test "the shortest way may use a join" {
  expect study_maze.distance(:fountain, :telescope) == 5
  expect study_maze.distance(:fountain, :well) == 4
  expect Landmark.all.map(to => study_maze.distance(:statue, to)) == [0, 7, 5, 7, 7, 7]
}

test "every landmark stands alone in a dead end" {
  landmark = each(Landmark.all)
  expect study_maze.features.count((_, feature) => feature == :landmark(landmark)) == 1
  expect study_maze.view(study_maze.way_out(landmark)).openings == [:forward]
}

test "both ends of each join look like a stretch of ordinary corridor" {
  expect join_doorways().size == 4
  ordinary = study_maze.view(after_walking(:fountain, [:forward, :left]))
  for doorway in join_doorways() { expect study_maze.view(doorway) == ordinary }
}
