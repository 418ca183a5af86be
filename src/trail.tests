import random
import ./layout { study_maze }

fn trail_after(start: Landmark, ways: [Way]) -> Trail {
  var trail = Trail(study_maze, start)
  for way in ways { expect trail.walk(study_maze, way) }

  trail
}

test "a route is recorded when its landmark is reached" {
  trail = trail_after(:fountain, [:back, :left, :forward, :left, :back])
  expect trail.routes
    == [Route { from: :fountain, to: :well, moves: [:back, :left, :forward, :left] }]
  expect trail.moves_since_landmark == [:back]
  expect trail.last_landmark() == :well
}

test "a corridor is explored once it has been walked either way" {
  expect trail_after(:fountain, []).corridors_left() == 26

  trail = trail_after(:fountain, [:back, :left, :back])
  expect trail.corridors_left() == 24
  expect trail.untried_ways() == [:forward]
}

test "along ordinary corridors, the walked direction is the map's" {
  route = trail_after(:well, [:back, :left, :forward, :right]).routes[0]
  expect route.map_bearing(study_maze) == 135
  expect route.walked_bearing(study_maze) == 135
}

// This feels like one step south and four west, but the telescope is four south and four east.
test "through a join, the two directions differ" {
  route = trail_after(:fountain, [:back, :right, :forward, :forward, :forward]).routes[0]
  expect route.to == :telescope
  expect route.map_bearing(study_maze) == 135
  expect route.walked_bearing(study_maze) == 256
}

test "a route back to its own start has no direction" {
  route = trail_after(:well, [:back, :back]).routes[0]
  expect route.map_bearing(study_maze) is none and route.walked_bearing(study_maze) is none
}

test "the routes hold every step in order, and each leads where it says" (seed: u64) {
  var rng = random.new(seed), trail = Trail(study_maze, :statue), taken = List<Way>()
  for _ in 0..300 {
    way = Way.all[rng.below(4)]
    if trail.walk(study_maze, way) { taken.push(way) }
  }

  expect trail.all_moves() == taken
  expect trail.steps == taken.size
  for route in trail.routes {
    expect trail_after(route.from, route.moves).routes == [route]
  }
}
