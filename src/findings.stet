// The study's conclusion about one person: whether they remember a map or a collection of routes.
// README.md gives the rules, and the claims on `Report.new` say what a finding can never be.
import ./compass { Gap }
import ./report { AnswerReport }
import ./searches { Search }
import ./session { controls_asked, Phase }

pub type Explanation = map | walked | neither
pub type Finding = unchecked | failed_controls | map | map_or_route | walked | unclear

// Someone who points at random misses by 90 degrees on average.
const max_mean_error = 50

// Returns none for someone who hasn't finished, unless they were stopped after giving an answer.
pub fn finding_for(phase: Phase, searches: [Search], answers: [AnswerReport]) -> Finding? {
  claim result == finding_due(phase, searches, answers)

  has_finding = phase is :finished or (phase is :stopped and not answers.is_empty())
  if not has_finding { return none }
  misses = Misses(answers)
  if misses.control.is_empty() { return :unchecked }
  if not are_small(misses.control) { return :failed_controls }

  // Someone who was stopped early could have passed their few controls by luck.
  if misses.control.size < controls_asked { return :unclear }

  // Many controls lie near one angle, so someone who never changes theirs can pass by luck too.
  if answers.all(answer => answer.pointed == answers[0].pointed) { return :failed_controls }
  match closer_explanation(misses.map, misses.walked) {
    // An ordinary route adds up to the map's direction, so it could be all that someone knows.
    some(:map) if are_small(misses.map) => if searches.any(search => search.took_shortcut()) {
      :map
    } else {
      :map_or_route
    }
    some(:walked) if are_small(misses.walked) => :walked
    else => :unclear
  }
}

// This goes by the total, since a mean that's just over the limit could round to it.
fn are_small(errors: [Gap]) -> Bool { errors.sum() <= max_mean_error * errors.size }

// The errors of the tests under each explanation, and those of the controls.
pub data Misses { map: List<Gap>, walked: List<Gap>, control: List<Gap> }

pub fn Misses.new(answers: [AnswerReport]) -> Misses {
  tests = answers.filter(answer => answer.is_control is none)
  controls = answers.filter(answer => answer.is_control is not none)
  Misses {
    map: tests.map(answer => answer.map_error),
    walked: tests.map(answer => answer.walked_error),
    control: controls.map(answer => answer.map_error),
  }
}

// This compares totals, since two means that differ could round to the same number.
pub fn closer_explanation(map_errors: [Gap], walked_errors: [Gap]) -> Explanation? {
  claim is_verdict_on(result, map_errors, walked_errors)

  if map_errors.is_empty() { return none }
  (map, walked) = (map_errors.sum(), walked_errors.sum())
  if map < walked { :map } else if walked < map { :walked } else { :neither }
}

// ## What the claims compare those with

pub spec fn finding_due(phase: Phase, searches: [Search], answers: [AnswerReport]) -> Finding? {
  tests = answers.filter(answer => answer.is_control is none)
  controls = answers.filter(answer => answer.is_control is not none)
  by_map = tests.map(answer => answer.map_error).sum()
  by_walk = tests.map(answer => answer.walked_error).sum()
  if phase is not :finished | :stopped { return none }
  if phase is :stopped and answers.is_empty() { return none }
  if controls.is_empty() { return :unchecked }
  if controls.map(answer => answer.map_error).sum() > 50 * controls.size { return :failed_controls }
  if controls.size < 6 { return :unclear }
  if answers.all(answer => answer.pointed == answers[0].pointed) { return :failed_controls }
  if by_map < by_walk and by_map <= 50 * tests.size {
    return if searches.any(it => it.steps < it.shortest_ordinary) { :map } else { :map_or_route }
  }

  if by_walk < by_map and by_walk <= 50 * tests.size { return :walked }
  :unclear
}

pub spec fn is_verdict_on(verdict: Explanation?, map_errors: [Gap], walked_errors: [Gap]) -> Bool {
  match verdict {
    none => map_errors.is_empty()
    some(:map) => map_errors.sum() < walked_errors.sum()
    some(:walked) => walked_errors.sum() < map_errors.sum()
    some(:neither) => not map_errors.is_empty() and map_errors.sum() == walked_errors.sum()
  }
}
