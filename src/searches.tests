import ./walker { joinless_maze }

fn search_for(to: Landmark, extra_steps: Size) -> Search {
  Search { from: :statue, to, steps: 5 + extra_steps, shortest: 3, shortest_ordinary: 5 }
}

fn round(extra_steps: Size) -> List<Search> { Landmark.all.map(to => search_for(to, extra_steps)) }

expect not finds_each_reliably([])
expect not finds_each_reliably(round(0))
expect finds_each_reliably(round(0) + round(2))
expect not finds_each_reliably(round(0) + round(3))

test "one long search for any landmark has to be made up for by two direct ones" {
  landmark = each(Landmark.all)
  var history = round(0) + round(0)
  for extra_steps in [3, 0] {
    history.push(search_for(landmark, extra_steps))
    expect not finds_each_reliably(history)
  }

  history.push(search_for(landmark, 0))
  expect finds_each_reliably(history)
}

test "the next target is the one that needs practice, unless the participant is there" (seed: u64) {
  history = round(0) + [search_for(:piano, 9)]
  expect next_target(history, :well, seed) == :piano
  expect next_target(history, :piano, seed) != :piano
}

test "an old search is given the shortest ordinary way" {
  (from, to) = (each(Landmark.all), each(Landmark.all))
  expect ordinary_distances[Int(from)][Int(to)] == joinless_maze.distance(from, to)
}
