// The searches that show whether someone has learned the maze.
import random
import server/store
import ./maze { Landmark }

// A direct route may have one wrong step, and the step back from it.
const spare_steps = 2

const streak_needed = 2

// A search that has ended. `shortest` is the fewest steps that it could have taken, and
// `shortest_ordinary` is the fewest without a join.
pub data Search {
  from: Landmark,
  to: Landmark,
  steps: Size,
  shortest: Size,
  shortest_ordinary: Size,
}

pub Search is store.Row {
  version = 2

  fn upgrade(take old: SearchV1) -> Search {
    Search {
      from: old.from,
      to: old.to,
      steps: old.steps,
      shortest: old.shortest,
      shortest_ordinary: ordinary_distances[Int(old.from)][Int(old.to)],
    }
  }
}

data SearchV1 { from: Landmark, to: Landmark, steps: Size, shortest: Size }
pub SearchV1 is store.Row

// The shortest ordinary ways in the only maze that a SearchV1 was saved in. The rows and the
// columns are the statue, fountain, well, clock, piano and telescope.
const ordinary_distances: [[Size; 6]; 6] = [
  [0, 7, 5, 7, 7, 7],
  [7, 0, 4, 6, 12, 12],
  [5, 4, 0, 4, 10, 10],
  [7, 6, 4, 0, 12, 12],
  [7, 12, 10, 12, 0, 6],
  [7, 12, 10, 12, 6, 0],
]

pub spec fn Search.is_one_step_on_from(self, before: Search) -> Bool {
  @from == before.from
    and @to == before.to
    and @steps == before.steps + 1
    and @shortest == before.shortest
    and @shortest_ordinary == before.shortest_ordinary
}

pub fn is_direct(steps: Size, shortest: Size) -> Bool { steps <= shortest + spare_steps }

// A search is judged as if there were no joins, or its verdict could hint at one.
pub fn Search.was_direct(self) -> Bool { is_direct(@steps, @shortest_ordinary) }

pub fn Search.took_shortcut(self) -> Bool { @steps < @shortest_ordinary }

// Counts the direct searches for a landmark since the last one that wasn't.
fn streak(history: [Search], landmark: Landmark) -> Size {
  claim result <= history.count(it => it.to == landmark and it.steps <= it.shortest_ordinary + 2)
  claim result == direct_run(history, landmark)

  var count = 0
  for search in history {
    if search.to != landmark { continue }
    count = if search.was_direct() { count + 1 } else { 0 }
  }

  count
}

spec fn direct_run(history: [Search], landmark: Landmark) -> Int {
  claim result >= 0
  claim (result >= 1) == ends_with_direct(history.filter(it => it.to == landmark), 1)
  claim (result >= 2) == ends_with_direct(history.filter(it => it.to == landmark), 2)

  last = history.last() else return 0
  earlier = direct_run(history[..history.size - 1], landmark)
  if last.to != landmark {
    earlier
  } else if last.steps <= last.shortest_ordinary + 2 {
    earlier + 1
  } else {
    0
  }
}

pub fn finds_each_reliably(history: [Search]) -> Bool {
  claim result == is_reliable(history)
  claim if result { has_found_each_twice(history) }

  Landmark.all.all(landmark => streak(history, landmark) >= streak_needed)
}

// The last two searches for each landmark each took at most two steps more than the shortest way
// by ordinary corridors.
pub spec fn is_reliable(history: [Search]) -> Bool {
  every landmark: Landmark { ends_with_direct(history.filter(it => it.to == landmark), 2) }
}

spec fn ends_with_direct(searches: [Search], count: Size) -> Bool {
  searches.size >= count and every i in searches.size - count..searches.size {
    searches[i].steps <= searches[i].shortest_ordinary + 2
  }
}

// Whatever "reliably" comes to mean, one lucky find isn't enough.
pub spec fn has_found_each_twice(history: [Search]) -> Bool {
  every landmark: Landmark {
    history.count(it => it.to == landmark and it.steps <= it.shortest_ordinary + 2) >= 2
  }
}

// Picks one of the other landmarks that need the most practice.
pub fn next_target(history: [Search], here: Landmark, seed: u64) -> Landmark {
  claim result != here

  var rng = random.stream(seed, history.size)
  var others = Landmark.all.filter(landmark => landmark != here)
  rng.shuffle(edit others)
  others.min_by(landmark => min(streak(history, landmark), streak_needed))
    else panic("there's more than one landmark")
}
