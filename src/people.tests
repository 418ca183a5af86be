// Ready-made sessions for the tests, and the stages that they're all built from.
import ./compass { Way }
import ./layout { study_maze }
import ./maze { Landmark, Maze }
import ./questions { Question }
import ./session { Arrival, Session }
import ./walker { four_tests, joinless_maze, Pair, Walker, ways_of }

// ## Stages

// Returns what the last step arrived at, if it ended a search or a led walk.
pub fn take_steps(edit session: Session, ways: [Way]) -> Arrival? {
  var arrival: Arrival? = none
  for way in ways { arrival = session.walk(study_maze, way) }

  arrival
}

// Returns someone who has made these moves, each of which has to be part of the exploring.
pub fn after_exploring_by(ways: [Way], seed: u64) -> Session {
  var session = Session(study_maze, seed)
  for way in ways {
    expect session.phase is :exploring
    expect session.walk(study_maze, way) is none
  }

  session
}

// Walks to a landmark by a shortest way in `known`, which is the maze with or without its joins.
pub fn go_to(edit session: Session, landmark: Landmark, known: Maze = study_maze) -> Arrival? {
  var walker = Walker { maze: known, pose: session.trail.pose }
  take_steps(edit session, walker.go_to(landmark))
}

// Goes straight to each target until the searches end, or until this one comes up.
pub fn make_searches(edit session: Session, known: Maze, until: Pair? = none) {
  while session.prompt(study_maze) is :find(_, target) {
    if until == (session.trail.last_landmark(), target) { return }
    expect go_to(edit session, target, known) == Arrival.found(target, true)
  }
}

pub fn follow_the_directions(edit session: Session) {
  while session.prompt(study_maze) is :follow(_, _, next) { _ = session.walk(study_maze, next) }
}

// A seed decides someone's searches, led walks and questions. This tries one after another.
pub fn first_who(is_wanted: fn(Session) -> Bool, among: fn(u64) -> Session) -> Session {
  for seed in 0..1000 {
    session = among(u64(seed))
    if is_wanted(session) { return session }
  }

  panic("none of a thousand people was as wanted")
}

// ## People who never go wrong

pub fn after_exploring(seed: u64) -> Session {
  after_exploring_by(Walker(study_maze).explore(), seed)
}

// Returns someone who has just been sent from one landmark to find another.
pub fn sent_to_find(from: Landmark, to: Landmark) -> Session {
  first_who(it => it.phase is :searching(_), among: seed => {
    var session = after_exploring(seed)
    make_searches(edit session, study_maze, until: (from, to))
    session
  })
}

pub fn ready_to_point(seed: u64) -> Session {
  var session = after_exploring(seed)
  make_searches(edit session, study_maze)
  follow_the_directions(edit session)
  session
}

// ## People who search without the joins
// Their searches give no tests, so they have just those that they walked as they explored.

// Returns someone who has just become reliable, and whose tests are for these pairs.
pub fn reliable_with(tests: [Pair], seed: u64) -> Session {
  var session = after_exploring_by(Walker(study_maze).explore_with(tests), seed)
  make_searches(edit session, joinless_maze)
  session
}

// Returns the same person at their first question. Being led may have given them more tests.
pub fn ready_to_point_with(tests: [Pair], seed: u64) -> Session {
  var session = reliable_with(tests, seed)
  follow_the_directions(edit session)
  session
}

// Returns someone who is about to answer the four tests and six controls. They made one search from
// the clock to the piano by these moves, and the rest without the joins.
pub fn with_one_search_by(moves: Str, seed: u64) -> Session {
  var session = first_who(it => it.phase is :searching(_), among: attempt => {
    var searcher =
      after_exploring_by(Walker(study_maze).explore_with(four_tests), 1000 * seed + attempt)
    make_searches(edit searcher, joinless_maze, until: (Landmark.clock, Landmark.piano))
    searcher
  })

  _ = take_steps(edit session, ways_of(moves))
  make_searches(edit session, joinless_maze)
  follow_the_directions(edit session)
  session
}

// Returns the first person whose questions are as wanted, as their pointing begins.
pub fn someone_asked(tests: [Pair], is_wanted: fn([Question]) -> Bool) -> Session {
  first_who(it => is_wanted(it.questions), among: seed => ready_to_point_with(tests, seed))
}

pub fn is_about(question: Question, from: Landmark, to: Landmark) -> Bool {
  question.route.from == from and question.route.to == to
}
