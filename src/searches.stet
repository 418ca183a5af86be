// The searches that show whether someone has learned the maze.
import random
import ./maze { Landmark }

// A direct route may have one wrong step, and the step back from it.
const spare_steps = 2

const streak_needed = 2

// A search that has ended. `shortest` is the fewest steps that it could have taken.
pub data Search { from: Landmark, to: Landmark, steps: Size, shortest: Size }

pub fn is_direct(steps: Size, shortest: Size) -> Bool { steps <= shortest + spare_steps }

// Counts the direct searches for a landmark since the last one that wasn't.
fn streak(history: [Search], landmark: Landmark) -> Size {
  claim result <= history.count(it => it.to == landmark and it.steps <= it.shortest + 2)

  var count = 0
  for search in history {
    if search.to != landmark { continue }
    count = if is_direct(search.steps, search.shortest) { count + 1 } else { 0 }
  }

  count
}

pub fn finds_each_reliably(history: [Search]) -> Bool {
  claim if result { has_found_each_twice(history) }

  Landmark.all.all(landmark => streak(history, landmark) >= streak_needed)
}

// Whatever "reliably" comes to mean, one lucky find isn't enough.
pub spec fn has_found_each_twice(history: [Search]) -> Bool {
  every landmark: Landmark {
    history.count(it => it.to == landmark and it.steps <= it.shortest + 2) >= 2
  }
}

// Picks one of the other landmarks that need the most practice.
pub fn next_target(history: [Search], here: Landmark, edit rng: random.Rng) -> Landmark {
  var others = Landmark.all.filter(landmark => landmark != here)
  rng.shuffle(edit others)
  others.min_by(landmark => min(streak(history, landmark), streak_needed))
    else panic("there's more than one landmark")
}
