import ./layout { study_maze }
import ./walker { routes_within }

fn is_same_pair(one: Route, other: Route) -> Bool { one.from == other.from and one.to == other.to }

// Routes of one kind count the same toward the questions.
fn is_same_kind(one: Route, other: Route) -> Bool {
  is_same_pair(one, other) and one.walked_bearing(study_maze) == other.walked_bearing(study_maze)
}

// Returns a direct route of each kind, for each pair that could ever be asked about.
fn kinds_of_route() -> List<Route> {
  var kinds = List<Route>()
  for from in Landmark.all {
    for to in Landmark.all {
      direct = routes_within(study_maze, from, to, study_maze.distance(from, to) + 2)
      if direct.all(it => question_about(study_maze, [it], from, to, :test) is none) { continue }
      for route in direct {
        if not kinds.any(it => is_same_kind(it, route)) { kinds.push(route) }
      }
    }
  }

  kinds
}

fn count_questions(routes: [Route]) -> Int {
  Landmark.all.sum(from => {
    Landmark.all.count(to => question_about(study_maze, routes, from, to, :test) is not none)
  })
}

// Someone's past is the kinds of route that they've walked, with a bit for each.
data Pasts { kinds: List<Route>, most_walks: Map<(Int, Landmark), Int> = Map() }

fn Pasts.routes_of(self, past: Int) -> List<Route> {
  var routes = List<Route>()
  for i, kind in @kinds {
    if (past >> i) % 2 == 1 { routes.push(kind) }
  }

  routes
}

// Returns the most walks that it can take to get four questions, whichever useful ones are picked.
fn Pasts.walks_needed(edit self, past: Int, here: Landmark, walks_so_far: Int) -> Int {
  if @most_walks.get((past, here)) is some(known) { return known }
  routes = @routes_of(past)
  var most = 0
  if count_questions(routes) < 4 {
    walks = useful_walks(study_maze, routes, here)
    expect not walks.is_empty() and walks_so_far < 8
    for walk in walks {
      kind = @kinds.find_where(it => is_same_kind(it, walk))
      next = if kind is some(i) { past | (1 << i) } else { past }
      most = max(most, 1 + @walks_needed(next, walk.to, walks_so_far + 1))
    }
  }

  @most_walks[(past, here)] = most
  most
}

test "whatever someone has walked, and wherever they are, eight walks give them four questions" {
  set_time_limit(120s)
  var pasts = Pasts { kinds: kinds_of_route() }
  expect pasts.kinds.size == 15
  for past in 0..(1 << 15) {
    if count_questions(pasts.routes_of(past)) >= 4 { continue }
    for here in Landmark.all { expect pasts.walks_needed(past, here, 0) <= 8 }
  }
}

test "a walk goes to another landmark by a shortest way" {
  from = each(Landmark.all)
  for walk in walks_from(study_maze, from) {
    routes = routes_within(study_maze, from, walk.to, walk.moves.size)
    expect walk.to != from and routes.has(walk) and routes[0].moves.size == walk.moves.size
  }
}
