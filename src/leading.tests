import ./layout { study_maze }
import ./walker { routes_within, ways_of }

fn is_same_pair(one: Route, other: Route) -> Bool { one.from == other.from and one.to == other.to }

// Routes of one sort count the same toward the questions.
fn is_same_sort(one: Route, other: Route) -> Bool {
  is_same_pair(one, other) and one.walked_bearing(study_maze) == other.walked_bearing(study_maze)
}

// Returns a direct route of each sort, for each pair that could ever give this kind of question.
fn sorts_of_route(kind: Kind) -> List<Route> {
  var sorts = List<Route>()
  for from in Landmark.all {
    for to in Landmark.all {
      direct = routes_within(study_maze, from, to, study_maze.distance(from, to) + 2)
      if direct.all(it => question_about(study_maze, [it], from, to, kind) is none) { continue }
      for route in direct {
        if not sorts.any(it => is_same_sort(it, route)) { sorts.push(route) }
      }
    }
  }

  sorts
}

// Someone's past is the sorts of route that they've walked, with a bit for each.
data Pasts {
  wanted: Kind,
  needed: Int,
  sorts: List<Route>,
  most_walks: Map<(Int, Landmark), Int> = Map(),
}

fn Pasts.routes_of(self, past: Int) -> List<Route> {
  var routes = List<Route>()
  for i, sort in @sorts {
    if (past >> i) % 2 == 1 { routes.push(sort) }
  }

  routes
}

fn Pasts.is_enough(self, routes: [Route]) -> Bool {
  @needed <= Landmark.all.sum(from => {
    Landmark.all.count(to => question_about(study_maze, routes, from, to, @wanted) is not none)
  })
}

// Returns the most walks that it can take to get enough questions, whichever useful ones are
// picked.
fn Pasts.walks_needed(edit self, past: Int, here: Landmark, walks_so_far: Int) -> Int {
  if @most_walks.get((past, here)) is some(known) { return known }
  routes = @routes_of(past)
  var most = 0
  if not @is_enough(routes) {
    walks = useful_walks(study_maze, routes, here, @wanted)
    expect not walks.is_empty() and walks_so_far < 8

    // A route for a test can only rule out walks between its own pair, so one is always left.
    expect @wanted is :test or walks.any(walk => @sorts.any(it => is_same_sort(it, walk)))
    for walk in walks {
      sort = @sorts.find_where(it => is_same_sort(it, walk))
      next = if sort is some(i) { past | (1 << i) } else { past }
      most = max(most, 1 + @walks_needed(next, walk.to, walks_so_far + 1))
    }
  }

  @most_walks[(past, here)] = most
  most
}

// People are led for tests and then for controls, so these two tests add up to sixteen walks.

test "whatever someone has walked, and wherever they are, eight walks give them four tests" {
  set_time_limit(120s)
  var pasts = Pasts { wanted: :test, needed: 4, sorts: sorts_of_route(:test) }
  expect pasts.sorts.size == 15
  for past in 0..(1 << 15) {
    if pasts.is_enough(pasts.routes_of(past)) { continue }
    for here in Landmark.all { expect pasts.walks_needed(past, here, 0) <= 8 }
  }
}

test "whatever someone has walked, and wherever they are, eight walks give them six controls" {
  set_time_limit(120s)
  var pasts = Pasts { wanted: :control, needed: 6, sorts: sorts_of_route(:control) }
  expect pasts.sorts.size == 18
  for past in 0..(1 << 18) {
    if pasts.routes_of(past).size >= 6 { continue }  // Each of these sorts is a pair of its own.
    for here in Landmark.all { expect pasts.walks_needed(past, here, 0) <= 8 }
  }
}

test "a walk toward the next control doesn't cost someone a test" {
  // They have every control that begins at the clock, so they have to be led elsewhere first. The
  // led walk to the telescope would give that pair a second direction.
  controls = sorts_of_route(:control).filter(it => it.from == :clock)
  routes = controls + [Route { from: :clock, to: :telescope, moves: ways_of("b r f f l f f f l") }]
  expect question_about(study_maze, routes, :clock, :telescope, :test) is not none
  expect useful_walks(study_maze, routes, :clock, :control).map(walk => walk.to)
    == [:statue, :fountain, :well, :piano]
}

test "a walk goes to another landmark by a shortest way" {
  from = each(Landmark.all)
  for walk in walks_from(study_maze, from) {
    routes = routes_within(study_maze, from, walk.to, walk.moves.size)
    expect walk.to != from and routes.has(walk) and routes[0].moves.size == walk.moves.size
  }
}
