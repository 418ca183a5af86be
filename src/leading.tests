// Shows that sixteen led walks are enough for anyone in the study's maze. People are led for tests
// first, and then for controls, so the argument has three steps:
//
// 1. However long someone has walked, little of it bears on how they're led. So a set of pasts
//    that's small enough to try in full can stand for everyone's.
// 2. After each of those, at most two walks give another test. So eight give four.
// 3. After each of those, at most eight walks give six controls.
//
// The searches call the real `useful_walks`, and follow every walk that it could pick. They check
// the maze's geometry where they rely on it, but putting the steps together is reasoning, and isn't
// proved. They leave out:
// - Walks that an earlier version led, or began to. Such a person needs at most sixteen more, but
//   may have more than sixteen in all.
// - Any other maze. If the drawing changes, the tests of step 1 say what has to be thought again.
// - That a session asks for the right kind of walk, which session.tests and model.tests check.
import ./compass { Way }
import ./layout { study_maze }
import ./walker { Pair, routes_within, ways_of }

// ## 1. The pasts that stand for everyone's
// Whether a pair gives a question depends on the directions of its direct routes and journeys. So a
// past needs only:
// - Which sorts of route they've walked, where a sort is a pair and a direction. A journey that met
//   a third landmark has the direction of one of its pair's sorts, and gives no question. So either
//   it changes nothing, or it rules the pair out, just as walking both of its sorts would.
// - Their last route, since the next walk carries it on into a journey. That matters only if it's
//   the first half of a Spoiler. After any other, they may as well have wandered to where they are.

fn most_direct_steps(from: Landmark, to: Landmark) -> Size { study_maze.distance(from, to) + 2 }

fn is_same_pair(one: Route, other: Route) -> Bool { one.from == other.from and one.to == other.to }

fn is_same_sort(one: Route, other: Route) -> Bool {
  is_same_pair(one, other) and one.walked_bearing(study_maze) == other.walked_bearing(study_maze)
}

// True if the walk gives this kind of question about the ends of `pair`.
fn gives(kind: Kind, routes: [Route], pair: Route) -> Bool {
  question_about(study_maze, routes, pair.from, pair.to, kind) is not none
}

// Returns a direct route of each sort, for each pair that could ever give this kind of question.
fn sorts_of_route(kind: Kind) -> List<Route> {
  var sorts = List<Route>()
  for from in Landmark.all {
    for to in Landmark.all {
      direct = routes_within(study_maze, from, to, most_direct_steps(from, to))
      if not direct.any(it => gives(kind, [it], it)) { continue }
      for route in direct {
        if not sorts.any(it => is_same_sort(it, route)) { sorts.push(route) }
      }
    }
  }

  sorts
}

// Returns every choice of at most this many of the routes, each in the routes' order.
fn choices_from(routes: [Route], at_most: Size) -> List<List<Route>> {
  var choices: List<List<Route>> = [[]]
  for route in routes {
    choices.append(choices.filter(it => it.size < at_most).map(it => it + [route]))
  }

  choices
}

// No two landmarks are more than 9 steps apart, so no direct journey takes more than 11.
const wandering_steps = 12

// Returns a route that's too long to be part of any direct journey. Only its length and its end
// matter.
fn wandering_to(to: Landmark) -> Route {
  Route { from: to, to, moves: List.filled(wandering_steps, Way.back) }
}

// Returns a whole walk that ends with `last`. The wandering keeps its routes from forming journeys.
fn past_with(walked: [Route], last: Route) -> List<Route> {
  walked.flat_map(route => [route, wandering_to(last.from)]) + [last]
}

// Two walks in a row that would cost someone the test that `route` gave them, because together
// they're a journey for its pair in another direction.
data Spoiler { route: Route, first: Route, second: Route }

fn spoilers() -> List<Spoiler> {
  var found = List<Spoiler>()
  for route in sorts_of_route(:test).filter(it => gives(:test, [it], it)) {
    for first in walks_from(study_maze, route.from) {
      second = walks_from(study_maze, first.to).first_where(it => it.to == route.to) else continue
      if not gives(:test, past_with([route], first) + [second], route) {
        found.push(Spoiler { route, first, second })
      }
    }
  }

  found
}

// Returns every journey between two landmarks that takes at most this many steps, as its routes.
fn journeys_within(from: Landmark, to: Landmark, steps: Size) -> List<List<Route>> {
  if steps == 0 { return [] }
  Landmark.all.flat_map(next => {
    routes_within(study_maze, from, next, steps).flat_map(route => {
      rests: List<List<Route>> = if next == to {
        [[]]
      } else {
        journeys_within(next, to, steps - route.moves.size)
      }

      rests.map(rest => [route] + rest)
    })
  })
}

test "wandering is longer than any direct journey" {
  expect wandering_steps > most_direct_steps(each(Landmark.all), each(Landmark.all))
}

test "a pair for a control has one sort of route, and a pair for a test has at most two" {
  // Of the 30 ordered pairs, 18 are best walked without a join.
  controls = sorts_of_route(:control)
  expect controls.size == 18 and Set.of(controls.map(it => (it.from, it.to))).size == 18

  // Of the other 12, all give tests but the piano to the well, whose directions nearly agree. Four
  // can be walked by either join: each way between the fountain and the piano, and between the
  // clock and the telescope.
  tests = sorts_of_route(:test)
  expect tests.size == 11 + 4 and Set.of(tests.map(it => (it.from, it.to))).size == 11
  for route in tests {
    sorts = tests.filter(it => is_same_pair(it, route))
    expect sorts.size == 1 or (sorts.size == 2 and not gives(:test, sorts, route))
  }
}

test "every direct journey is of a known sort, and only a spoiler carries a route into another" {
  (sorts, known_spoilers) = (sorts_of_route(each(Kind.all)), spoilers())
  for route in sorts {
    for journey in journeys_within(route.from, route.to, most_direct_steps(route.from, route.to)) {
      whole = Route { ..route, moves: journey.flat_map(it => it.moves) }
      expect sorts.any(it => is_same_sort(it, whole)) and journey.size <= 2
      [first, second] = journey else continue
      if gives(:test, [route], route) and not is_same_sort(whole, route) {
        expect is_same_sort(whole, second) or known_spoilers.has(Spoiler { route, first, second })
      }
    }
  }
}

// ## 2. Four tests
// Wherever a walk leaves someone, theirs is again one of the pasts. So it's enough to show that
// each past gains one test and loses none. Controls can be left out, since they can't be lost.

// Follows every walk that could be picked, until the person has one more test than these.
fn expect_another_test(routes: [Route], here: Landmark, tests: [Route], walks_left: Int) {
  walks = useful_walks(study_maze, routes, here, :test)
  expect walks_left > 0 and not walks.is_empty()
  for walk in walks {
    after = routes + [walk]
    expect tests.all(it => gives(:test, after, it))
    if tests.any(it => is_same_pair(it, walk)) or not gives(:test, after, walk) {
      expect_another_test(after, walk.to, tests, walks_left - 1)
    }
  }
}

fn expect_another_test_after(lasts: [Route]) {
  sorts = sorts_of_route(:test)
  for walked in choices_from(sorts, at_most: sorts.size) {
    routes = past_with(walked, wandering_to(:statue))
    tests = walked.filter(it => gives(:test, routes, it))
    if tests.size >= 4 { continue }
    for last in lasts {
      // Their last route is among those that they've walked.
      if sorts.any(it => is_same_sort(it, last)) and not walked.any(it => is_same_sort(it, last)) {
        continue
      }

      expect_another_test(past_with(walked, last), last.to, tests, walks_left: 2)
    }
  }
}

test "whatever someone has walked, and wherever they are, two walks give them another test" {
  set_time_limit(480s)
  expect_another_test_after(Landmark.all.map(here => wandering_to(here)))
}

test "two walks give someone another test even if they've just walked half of a spoiler" {
  set_time_limit(480s)
  expect_another_test_after(Set.of(spoilers().map(it => it.first)).keys())
}

// ## 3. Six controls
// Two walks for each would make twelve, so this search follows each past to the end. Adding every
// set of tests to every set of controls would take too long. But tests only rule walks out, so
// without them the search tries all that a real person could be given, unless they rule out:
// - Every walk. But none rules out a walk to or from the statue, so the search checks that one of
//   those is on offer whenever no walk adds a control.
// - A walk that adds a control, so that a detour is picked in its place. That takes a spoiler whose
//   second half is a control, which we call a risk. It can only happen at the first walk, since a
//   later one follows a control, or a detour that was picked because a control could follow it. So
//   the search also starts from each risk, with the one test that's at stake.

fn risks() -> List<Spoiler> {
  controls = sorts_of_route(:control)
  spoilers().filter(spoiler => controls.any(it => is_same_pair(it, spoiler.second)))
}

fn has_statue(walk: Route) -> Bool { walk.from == :statue or walk.to == :statue }

test "no test can rule out a walk to or from the statue" {
  expect not sorts_of_route(:test).any(it => has_statue(it))
  expect not spoilers().any(it => has_statue(it.first) or has_statue(it.second))
}

test "no risk begins with a control, and no last route puts two tests at stake" {
  (controls, firsts) = (sorts_of_route(:control), risks().map(it => it.first))
  expect not firsts.any(first => controls.any(it => is_same_pair(it, first)))

  // The six are from the fountain to the piano by the telescope, and back by the well or the clock,
  // and from the clock to the telescope by the piano, and back by the fountain or the well.
  expect firsts.size == 6 and Set.of(firsts).size == 6
}

// Many pasts lead to the same controls and the same place, so each answer is kept.
data ControlSearch { sorts: List<Route>, known: Map<(List<Pair>, Landmark), Int> = Map() }

// Returns the most walks that it can take someone who has these controls to get six.
fn ControlSearch.walks_needed(edit self, controls: [Route], here: Landmark, so_far: Int) -> Int {
  key = (controls.map(it => (it.from, it.to)), here)
  if @known.get(key) is some(most) { return most }
  routes = past_with(controls, wandering_to(here))
  has_six = controls.count(it => gives(:control, routes, it)) >= 6
  most = if has_six { 0 } else { @longest_from(routes, controls, here, so_far) }
  @known[key] = most
  most
}

// Does the same for someone who has fewer than six, and whose first walk is picked after `routes`.
fn ControlSearch.longest_from(
  edit self,
  routes: [Route],
  controls: [Route],
  here: Landmark,
  so_far: Int,
) -> Int {
  expect so_far < 8  // Without this, walks that went in a circle would never end.
  var most = 0, has_safe_walk = false
  for walk in useful_walks(study_maze, routes, here, :control) {
    after = @sorts.filter(it => controls.has(it) or is_same_sort(it, walk))
    if after.size > controls.size or has_statue(walk) { has_safe_walk = true }
    most = max(most, 1 + @walks_needed(after, walk.to, so_far + 1))
  }

  expect has_safe_walk  // It's one that no other test of theirs could rule out.
  most
}

test "whatever someone has walked, and wherever they are, eight walks give them six controls" {
  set_time_limit(480s)
  var search = ControlSearch { sorts: sorts_of_route(:control) }
  known_risks = risks()
  for controls in choices_from(search.sorts, at_most: 5) {
    for here in Landmark.all { expect search.walks_needed(controls, here, 0) <= 8 }
    for risk in known_risks {
      routes = past_with(controls + [risk.route], risk.first)
      expect search.longest_from(routes, controls, risk.first.to, 0) <= 8
    }
  }
}

// ## Single walks

test "a walk toward the next control doesn't cost someone a test" {
  // They have every control that begins at the clock, so they have to be led elsewhere first. The
  // led walk to the telescope would give that pair a second direction.
  controls = sorts_of_route(:control).filter(it => it.from == :clock)
  route = Route { from: :clock, to: :telescope, moves: ways_of("b r f f l f f f l") }
  routes = past_with(controls + [route], wandering_to(:clock))
  expect gives(:test, routes, route)
  expect useful_walks(study_maze, routes, :clock, :control).map(walk => walk.to)
    == [:statue, :fountain, :well, :piano]
}

test "no walk carries the last one on into a second direction for a test" {
  Spoiler { route, first, second } = each(spoilers())
  walks = useful_walks(study_maze, past_with([route], first), first.to, each(Kind.all))
  expect not walks.is_empty() and not walks.has(second)
}

test "a walk goes to another landmark by a shortest way" {
  from = each(Landmark.all)
  for walk in walks_from(study_maze, from) {
    routes = routes_within(study_maze, from, walk.to, walk.moves.size)
    expect walk.to != from and routes.has(walk) and routes[0].moves.size == walk.moves.size
  }
}
