import ./layout { study_maze }
import ./people {
  after_exploring, first_who, go_to, make_searches, ready_to_point, ready_to_point_with,
  reliable_with, sent_to_find, take_steps,
}
import ./walker {
  clock_to_piano_by_join, clock_to_piano_without_joins, four_tests, joinless_maze, Pair, Walker,
  ways_of,
}

fn Session.pairs_for(self, kind: Kind) -> Size { questions.choose(study_maze, @trail, kind).size }

fn Session.asks(self, kind: Kind) -> Size { @questions.count(it => it.kind == kind) }

test "someone who never goes wrong searches for each landmark at least twice" (seed: u64) {
  session = ready_to_point(seed)
  expect session.phase is :pointing and session.asks(:test) >= 4
  expect Landmark.all.all(landmark => session.searches.count(it => it.to == landmark) >= 2)
  expect session.searches.all(
    search => search.steps == search.shortest and search.from != search.to
  )
}

test "a search may have one wrong step but not two, and bumping into a wall is free" {
  var session = after_exploring(1)
  :find(_, target) = session.prompt(study_maze) else panic("the searches have begun")
  expect session.walk(study_maze, :forward) fails :wall

  wrong_steps = each(0..3)
  for _ in 0..wrong_steps { expect take_steps(edit session, [:back, :back]) is none }

  arrival = go_to(edit session, target)
  expect arrival == Arrival.found(target, wrong_steps <= 1)
  expect session.searches[0].steps == session.searches[0].shortest + 2 * wrong_steps
}

test "a search is direct if it's within two steps of the best ordinary way, whichever way it went" {
  (by_join, without_joins) = (clock_to_piano_by_join, clock_to_piano_without_joins)
  (from, to, moves, was_direct) = each(
    (Landmark.clock, Landmark.piano, Text(without_joins), true),
    (Landmark.clock, Landmark.piano, Text(by_join), true),
    (Landmark.clock, Landmark.piano, "b b {without_joins}", true),
    (Landmark.clock, Landmark.piano, "b b b b b b b b b b {by_join}", false),
    (Landmark.clock, Landmark.piano, "b b b b {without_joins}", false),
    (Landmark.statue, Landmark.well, "b b b r r l f", true),
    (Landmark.statue, Landmark.well, "b b b b b r r l f", false),
  )

  var session = sent_to_find(from, to)
  expect take_steps(edit session, ways_of(moves)) == Arrival.found(to, was_direct)
}

test "every search gets the verdict that it would if the maze had no joins" {
  (from, to) = (each(Landmark.all), each(Landmark.all))
  if from == to { return }
  sent = sent_to_find(from, to)
  var without_joins = Walker { maze: joinless_maze, pose: sent.trail.pose }
  fewest = without_joins.go_to(to).size
  for maze in [study_maze, joinless_maze] {
    for wrong_steps in 0..7 {
      var session = copy sent, walker = Walker { maze, pose: sent.trail.pose }
      ways = List.filled(2 * wrong_steps, Way.back) + walker.go_to(to)
      expect take_steps(edit session, ways) == Arrival.found(to, ways.size <= fewest + 2)
    }
  }
}

test "someone who turns at random never passes, and is excused in the end" {
  seed = u64(each(0..10))
  var session = Session(study_maze, seed), rng = random.new(seed)
  while session.phase.is_learning() {
    onward = study_maze.view(session.trail.pose).openings.filter(way => way != :back)
    _ = session.walk(study_maze, rng.choice(onward) else :back)
  }

  expect session.phase is :excused and session.trail.steps == 5_000
  expect session.walk(study_maze, :back) fails :over
  expect session.stop() fails :over
}

test "someone who always goes around the joins is led, and then points" (seed: u64) {
  var session = after_exploring(seed)
  make_searches(edit session, joinless_maze)

  (searches, unled) = (copy session.searches, session.trail.routes.size)
  while copy session.phase is :following(lead) {
    expect session.pairs_for(:test) < 4 or session.pairs_for(:control) < 6
    expect session.pairs_for(:test) >= 4 or session.trail.routes.size - unled < 8
    expect take_steps(edit session, lead.directions) == Arrival.reached(lead.to)
  }

  expect session.phase is :pointing and session.asks(:test) >= 4 and session.searches == searches
  expect 1 <= session.trail.routes.size - unled <= 16 and session.asks(:control) == 6
  for i, route in session.trail.routes { expect route.was_led == (i >= unled) }
}

test "someone whose routes give enough questions as they become reliable isn't led" (seed: u64) {
  var session = after_exploring(seed)
  expect session.phase is :searching(_)

  // Whatever they're sent to find, they take a tour of four pairs that each give a test. With those
  // from the exploring, they also have six pairs for controls.
  for landmark in [Landmark.well, :piano, :clock, :piano, :well, :telescope] {
    _ = go_to(edit session, landmark)
  }

  // The tour was no direct way to their target.
  if session.prompt(study_maze) is :find(_, target) { _ = go_to(edit session, target) }

  make_searches(edit session, study_maze)
  expect session.phase is :pointing and not session.trail.routes.any(route => route.was_led)
}

test "each question is asked once, and nobody moves meanwhile or afterward" (seed: u64, way: Way) {
  var session = ready_to_point(seed), asked = Set<(Landmark, Landmark)>()
  trail = copy session.trail
  while session.prompt(study_maze) is :point(from, to, number, total) {
    expect asked.add((from, to)) and from != to
    expect number == asked.size and total == session.questions.size
    expect session.walk(study_maze, way) fails :pointing
    session.point(number)
  }

  expect session.phase is :finished and session.trail == trail
  expect asked.size == session.pairs_for(:test) + 6
  expect session.walk(study_maze, way) fails :over
  expect session.point(0) fails :over
  expect session.stop() fails :over
}

test "the questions aren't asked in the order that they're chosen in" {
  sessions = List.filled_by(20, seed => ready_to_point(u64(seed)))
  shuffled = sessions.count(session => {
    session.questions.filter(it => it.kind is :test)
      != questions.choose(study_maze, session.trail, :test)
  })

  expect shuffled >= 15
}

// ## Controls

// Returns someone who has just become reliable with these tests, and this many pairs for controls.
fn reliable_with_exactly(tests: [Pair], controls: Size) -> Session {
  session =
    first_who(it => it.pairs_for(:control) == controls, among: seed => reliable_with(tests, seed))
  expect session.pairs_for(:test) == tests.size
  session
}

test "someone who has four tests but too few pairs for controls is led until they have six" {
  var session = reliable_with_exactly(four_tests, each(4, 5))
  expect session.phase is :following(_)
  while copy session.phase is :following(lead) {
    expect session.pairs_for(:control) < 6
    expect take_steps(edit session, lead.directions) == Arrival.reached(lead.to)
  }

  expect session.phase is :pointing and session.asks(:test) >= 4 and session.asks(:control) == 6
}

test "someone who has seven tests and six pairs for controls or more has 13 questions at once" {
  more: List<Pair> = [(:well, :telescope), (:telescope, :well), (:clock, :telescope)]
  session = reliable_with_exactly(four_tests + more, each(6, 9))
  expect session.prompt(study_maze) is :point(_, _, 1, 13) and session.asks(:control) == 6
  expect not session.trail.routes.any(route => route.was_led)
}

test "among a hundred people, each kind comes at each place in the series" {
  sessions = List.filled_by(100, seed => ready_to_point_with(four_tests, u64(seed)))
  for place in 0..10 {
    expect 25 <= sessions.count(it => it.questions[place].kind is :test) <= 55
  }
}

test "any pair that will do may be drawn for a control, and may be passed over" {
  var drawn = Set<Size>(), passed_over = Set<Size>()
  for seed in 0..100 {
    session = ready_to_point_with(four_tests, u64(seed))
    controls = questions.choose(study_maze, session.trail, :control)
    if controls.size != 7 { continue }
    for i, control in controls {
      _ = if session.questions.has(control) { drawn.add(i) } else { passed_over.add(i) }
    }
  }

  expect drawn.size == 7 and passed_over.size == 7
}

// ## Stopping

fn expect_to_stop_where_it_stands(session: Session) {
  var stopped = copy session
  stopped.stop()
  for way in Way.all { expect stopped.walk(study_maze, way) fails :over }

  expect stopped.point(0) fails :over
  expect stopped.stop() fails :over
  expect stopped == Session { ..session, phase: :stopped } and stopped.prompt(study_maze) is :over
}

test "a session can be stopped before any step or answer, and then takes no more" {
  whole = ready_to_point_with(four_tests, u64(each(0..5)))
  var session = Session(study_maze, whole.seed)
  for way in whole.trail.all_moves() {
    expect_to_stop_where_it_stands(session)
    _ = session.walk(study_maze, way)
  }

  for _ in 0..10 {
    expect_to_stop_where_it_stands(session)
    session.point(0)
  }
}

test "someone who is being led can be stopped" {
  session = reliable_with_exactly(four_tests, 5)
  expect session.phase is :following(_)
  expect_to_stop_where_it_stands(session)
}
