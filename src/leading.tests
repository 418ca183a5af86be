import ./compass { Way }
import ./layout { study_maze }
import ./walker { routes_within, ways_of }

fn is_same_pair(one: Route, other: Route) -> Bool { one.from == other.from and one.to == other.to }

// Routes of one sort count the same toward the questions.
fn is_same_sort(one: Route, other: Route) -> Bool {
  is_same_pair(one, other) and one.walked_bearing(study_maze) == other.walked_bearing(study_maze)
}

// Returns a direct route of each sort, for each pair that could ever give this kind of question.
fn sorts_of_route(kind: Kind) -> List<Route> {
  var sorts = List<Route>()
  for from in Landmark.all {
    for to in Landmark.all {
      direct = routes_within(study_maze, from, to, study_maze.distance(from, to) + 2)
      if direct.all(it => question_about(study_maze, [it], from, to, kind) is none) { continue }
      for route in direct {
        if not sorts.any(it => is_same_sort(it, route)) { sorts.push(route) }
      }
    }
  }

  sorts
}

// Returns a route that's too long to be part of any direct journey. Only its length and its end
// matter.
fn wandering_to(to: Landmark) -> Route { Route { from: to, to, moves: List.filled(12, Way.back) } }

// Returns a walk in which each of these routes stands alone, and which ends with `last`.
fn walk_with(routes: [Route], last: Route) -> List<Route> {
  routes.flat_map(route => [route, wandering_to(last.from)]) + [last]
}

fn gives_test(routes: [Route], pair: Route) -> Bool {
  question_about(study_maze, routes, pair.from, pair.to, :test) is not none
}

// Returns each way that two walks in a row can give a test a second direction: the test's route,
// the first walk and the second.
fn spoilers() -> List<(Route, Route, Route)> {
  var found = List<(Route, Route, Route)>()
  for route in sorts_of_route(:test).filter(it => gives_test([it], it)) {
    for first in walks_from(study_maze, route.from) {
      second = walks_from(study_maze, first.to).first_where(it => it.to == route.to) else continue
      if not gives_test(walk_with([route], first) + [second], route) {
        found.push((route, first, second))
      }
    }
  }

  found
}

// Someone's past is the sorts of route that they've walked, with a bit for each, and their last
// route. A journey that met a third landmark needs no bit. If it leaves its pair no way to be asked
// about, it's as if they'd walked both sorts of route for that pair, and otherwise it changes
// nothing that a led walk can do.
data Pasts {
  wanted: Kind,
  needed: Int,
  sorts: List<Route>,
  openings: List<Route> = [],  // Any other last route is no different from wandering.
  most_walks: Map<(Int, Landmark, Landmark), Int> = Map(),
}

fn Pasts.routes_of(self, past: Int) -> List<Route> {
  var routes = List<Route>()
  for i, sort in @sorts {
    if (past >> i) % 2 == 1 { routes.push(sort) }
  }

  routes
}

fn Pasts.bits_for(self, is_wanted: fn(Route) -> Bool) -> Int {
  List.filled_by(@sorts.size, i => if is_wanted(@sorts[i]) { 1 << i } else { 0 }).sum()
}

fn Pasts.is_enough(self, past: Int) -> Bool {
  routes = walk_with(@routes_of(past), wandering_to(:statue))
  @needed <= Landmark.all.sum(from => {
    Landmark.all.count(to => question_about(study_maze, routes, from, to, @wanted) is not none)
  })
}

// Returns the most walks that it can take to get enough questions, whichever useful ones are
// picked.
fn Pasts.walks_needed(edit self, past: Int, last: Route, walks_so_far: Int) -> Int {
  if @most_walks.get((past, last.from, last.to)) is some(known) { return known }
  most = if @is_enough(past) { 0 } else { @walks_needed_with([], past, last, walks_so_far) }
  @most_walks[(past, last.from, last.to)] = most
  most
}

// Does the same for someone who isn't ready yet, and also has these routes until their next walk.
fn Pasts.walks_needed_with(
  edit self,
  others: [Route],
  past: Int,
  last: Route,
  walks_so_far: Int,
) -> Int {
  routes = walk_with(@routes_of(past) + others, last)
  walks = useful_walks(study_maze, routes, last.to, @wanted)
  expect not walks.is_empty() and walks_so_far < 8

  var most = 0, has_safe_walk = @wanted is :test
  for walk in walks {
    var next = past | @bits_for(it => is_same_sort(it, walk))

    // More tests can only rule walks out, and none rules out a walk to or from the statue. Those
    // that rule out a walk that adds a control are tried as `others`.
    if next != past or walk.from == :statue or walk.to == :statue { has_safe_walk = true }

    if @openings.has(last) and last.from != walk.to {
      led = walks_from(study_maze, last.from).first_where(it => it.to == walk.to)
        else panic("there's a walk to each other landmark")
      after = routes + [walk]
      if not gives_test(after, led) and not gives_test(after + [wandering_to(led.from), led], led) {
        next |= @bits_for(it => is_same_pair(it, led))
      }
    }

    arrival = if @openings.has(walk) { walk } else { wandering_to(walk.to) }
    most = max(most, 1 + @walks_needed(next, arrival, walks_so_far + 1))
  }

  expect has_safe_walk
  most
}

// People are led for tests and then for controls, so these two tests add up to sixteen walks.

test "whatever someone has walked, and wherever they are, eight walks give them four tests" {
  set_time_limit(480s)
  var pasts = Pasts { wanted: :test, needed: 4, sorts: sorts_of_route(:test) }
  for (_, first, _) in spoilers() { pasts.openings.push_unique(first) }

  expect pasts.sorts.size == 15
  for past in 0..(1 << 15) {
    if pasts.is_enough(past) { continue }
    for last in Landmark.all.map(here => wandering_to(here)) + pasts.openings {
      expect pasts.walks_needed(past | pasts.bits_for(it => it == last), last, 0) <= 8
    }
  }
}

test "whatever someone has walked, and wherever they are, eight walks give them six controls" {
  set_time_limit(480s)
  var pasts = Pasts { wanted: :control, needed: 6, sorts: sorts_of_route(:control) }

  // A test can only rule out a new control at the first walk. Any later one follows a control, or
  // a walk that was picked because a new control could follow it.
  risks = spoilers().filter(((_, _, second)) => pasts.sorts.any(it => is_same_pair(it, second)))
  expect risks.all(((_, first, _)) => not pasts.sorts.any(it => is_same_pair(it, first)))

  expect pasts.sorts.size == 18 and risks.size == 6
  for past in 0..(1 << 18) {
    if pasts.routes_of(past).size >= 6 { continue }  // Each of these sorts is a pair of its own.
    for here in Landmark.all { expect pasts.walks_needed(past, wandering_to(here), 0) <= 8 }
    for (route, last, _) in risks { expect pasts.walks_needed_with([route], past, last, 0) <= 8 }
  }
}

test "a walk toward the next control doesn't cost someone a test" {
  // They have every control that begins at the clock, so they have to be led elsewhere first. The
  // led walk to the telescope would give that pair a second direction.
  controls = sorts_of_route(:control).filter(it => it.from == :clock)
  route = Route { from: :clock, to: :telescope, moves: ways_of("b r f f l f f f l") }
  routes = walk_with(controls + [route], wandering_to(:clock))
  expect gives_test(routes, route)
  expect useful_walks(study_maze, routes, :clock, :control).map(walk => walk.to)
    == [:statue, :fountain, :well, :piano]
}

test "no walk carries the last one on into a second direction for a test" {
  (route, first, second) = each(spoilers())
  walks = useful_walks(study_maze, walk_with([route], first), first.to, each(Kind.all))
  expect not walks.is_empty() and not walks.has(second)
}

test "a walk goes to another landmark by a shortest way" {
  from = each(Landmark.all)
  for walk in walks_from(study_maze, from) {
    routes = routes_within(study_maze, from, walk.to, walk.moves.size)
    expect walk.to != from and routes.has(walk) and routes[0].moves.size == walk.moves.size
  }
}
