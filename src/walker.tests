// Plans walks for the tests, with a map that no participant has.
import ./compass { Spot, Way }
import ./layout { study_maze }
import ./maze { Landmark, Maze, Pose }
import ./questions { Question }
import ./session { Session }
import ./trail { Route }

// The study's maze, drawn again without its joins.
pub const joinless_maze: Maze = layout.read(layout.drawing.replace("1", " ").replace("2", " "))

// Reads moves as they're typed, such as "b l f".
pub fn ways_of(letters: Str) -> List<Way> {
  letters.words().map(letter => {
    Way.all.first_where(way => way.name.starts_with(letter)) else panic("{letter} isn't a move")
  })
}

pub data Walker { maze: Maze, pose: Pose }

pub fn Walker.new(maze: Maze) -> Walker { Walker { maze, pose: trail.arrival_pose(maze, :statue) } }

// Returns the moves of a shortest walk to a spot.
fn Walker.go_to_spot(edit self, goal: Spot) -> List<Way> {
  var queue = Deque<(Pose, List<Way>)>(), seen = Set.of([@pose.spot])
  queue.push_back((@pose, []))
  loop {
    (pose, moves) = queue.pop_front() else panic("the goal can't be reached")
    if pose.spot == goal {
      @pose = pose
      return moves
    }

    for way in Way.all {
      if @maze.step(pose, way) is some(next) and seen.add(next.spot) {
        queue.push_back((next, moves + [way]))
      }
    }
  }
}

pub fn Walker.go_to(edit self, landmark: Landmark) -> List<Way> {
  @go_to_spot(@maze.way_out(landmark).spot)
}

// Returns moves that cover every corridor, and then stop at the first landmark that they meet.
pub fn Walker.explore(edit self) -> List<Way> {
  start = copy @pose
  var plan = List<Way>()
  for doorway in @maze.far_ends.keys() {
    plan.append(@go_to_spot(doorway.spot))
    way = Way.all.first_where(it => @pose.turned(it) == doorway) else panic("one way faces it")
    @pose = @maze.step(@pose, way) else panic("a doorway is open")
    plan.push(way)
  }

  plan.append(@go_to(:statue))
  @until_explored(start, plan)
}

// Returns the part of a plan that a participant needs for the exploring, and stops there.
fn Walker.until_explored(edit self, start: Pose, plan: [Way]) -> List<Way> {
  @pose = start
  var unwalked = Set.of(@maze.far_ends.keys())
  for i, way in plan {
    unwalked.swap_remove(@pose.turned(way))
    @pose = @maze.step(@pose, way) else panic("the plan has no walls")
    unwalked.swap_remove(@pose.turned(:back))
    if unwalked.is_empty() and @maze.landmark_at(@pose.spot) is not none { return copy plan[..=i] }
  }

  panic("the plan ends at a landmark")
}

// Returns the same walk with some pacing after each step, so that none of its routes is direct.
fn dawdle(ways: [Way]) -> List<Way> { ways.flat_map(way => [way] + ways_of("b b b b")) }

pub type Pair = (Landmark, Landmark)

// The tests that the cases of the ticket on controls are about.
pub const four_tests: List<Pair> = [
  (:clock, :piano),
  (:piano, :clock),
  (:fountain, :telescope),
  (:telescope, :fountain),
]

// Returns moves that cover every corridor, and whose only direct routes are for these pairs.
pub fn Walker.explore_with(edit self, pairs: [Pair]) -> List<Way> {
  start = copy @pose
  var plan = List<Way>()
  for (from, to) in pairs {
    plan.append(dawdle(@go_to(from)))
    plan.append(@go_to(to))
  }

  plan.append(dawdle(@go_to(:statue)))
  plan.append(dawdle(@explore()))
  @until_explored(start, plan)
}

// Returns every route between two landmarks that takes at most this many steps, shortest first.
pub fn routes_within(maze: Maze, from: Landmark, to: Landmark, steps: Size) -> List<Route> {
  var queue = Deque<(Pose, List<Way>)>(), routes = List<Route>()
  queue.push_back((trail.arrival_pose(maze, from), []))
  while queue.pop_front() is some((pose, moves)) {
    for way in Way.all {
      next = maze.step(pose, way) else continue
      met = maze.landmark_at(next.spot)
      if met == to { routes.push(Route { from, to, moves: moves + [way] }) }
      if met is none and moves.size + 1 < steps { queue.push_back((next, moves + [way])) }
    }
  }

  routes
}

// Returns the session of someone who never went wrong, as the pointing begins.
pub fn ready_to_point(seed: u64) -> Session {
  var session = Session(study_maze, seed), walker = Walker(study_maze)
  var ways = walker.explore()
  loop {
    for way in ways { _ = session.walk(study_maze, way) }

    ways = match session.prompt(study_maze) {
      :find(_, target) => walker.go_to(target)
      :follow(_, _, next) => [next]
      else => return session
    }
  }
}

// Searches by the best ordinary corridors until the searches end, or this one comes up.
fn search_without_joins(edit session: Session, until: Pair? = none) {
  var walker = Walker { maze: joinless_maze, pose: session.trail.pose }
  while session.prompt(study_maze) is :find(_, target) {
    if until == (session.trail.last_landmark(), target) { return }
    for way in walker.go_to(target) { _ = session.walk(study_maze, way) }
  }
}

fn follow_the_directions(edit session: Session) {
  while session.prompt(study_maze) is :follow(_, _, next) { _ = session.walk(study_maze, next) }
}

// Returns the session of someone who has just become reliable. They walked these pairs directly as
// they explored, and searched without the joins.
pub fn reliable_with(pairs: [Pair], seed: u64) -> Session {
  var session = Session(study_maze, seed)
  for way in Walker(study_maze).explore_with(pairs) { _ = session.walk(study_maze, way) }

  search_without_joins(edit session)
  session
}

// Returns the session of someone who is about to answer the four tests and six controls.
pub fn with_ten_questions(seed: u64) -> Session {
  var session = reliable_with(four_tests, seed)
  follow_the_directions(edit session)
  session
}

// Returns the session of someone who is about to answer the four tests and six controls. They made
// one search from the clock to the piano by these moves, and the rest without the joins.
pub fn with_one_search_by(moves: Str, seed: u64) -> Session {
  for attempt in 0..1000 {
    var session = Session(study_maze, 1000 * seed + u64(attempt))
    for way in Walker(study_maze).explore_with(four_tests) { _ = session.walk(study_maze, way) }

    search_without_joins(edit session, until: (Landmark.clock, Landmark.piano))
    if session.phase is not :searching(_) { continue }
    for way in ways_of(moves) { _ = session.walk(study_maze, way) }

    search_without_joins(edit session)
    follow_the_directions(edit session)
    return session
  }

  panic("any search may come up")
}

// Returns the session of someone who has just been sent from one landmark to find another.
pub fn sent_to_find(from: Landmark, to: Landmark) -> Session {
  for seed in 0..1000 {
    var session = Session(study_maze, u64(seed)), walker = Walker(study_maze)
    var ways = walker.explore()
    loop {
      for way in ways { _ = session.walk(study_maze, way) }

      :find(_, target) = session.prompt(study_maze) else break
      if session.trail.last_landmark() == from and target == to { return session }
      ways = walker.go_to(target)
    }
  }

  panic("any search may come up")
}

pub fn is_about(question: Question, from: Landmark, to: Landmark) -> Bool {
  question.route.from == from and question.route.to == to
}

// Returns the first of many people's sessions that's as wanted, as their pointing begins.
pub fn someone(tests: [(Landmark, Landmark)], is_wanted: fn(Session) -> Bool) -> Session {
  for seed in 0..1000 {
    var session = reliable_with(tests, u64(seed))
    while session.prompt(study_maze) is :follow(_, _, next) { _ = session.walk(study_maze, next) }

    if is_wanted(session) { return session }
  }

  panic("any question may come at any place")
}
