import ./compass { Spot, Way }
import ./layout { study_maze }
import ./maze { Maze, Pose }
import ./people { ready_to_point, take_steps }
import ./walker { Walker }

fn after_walking(ways: [Way]) -> Session {
  var session = Session(study_maze, 1)
  _ = take_steps(edit session, ways)
  session
}

test "a session may only be added to" {
  earlier = after_walking([:back, :left])
  expect continues(earlier, after_walking([:back, :left, :back, :right]))
  expect not continues(earlier, after_walking([:back]))
  expect not continues(earlier, after_walking([:back, :right, :back]))
}

// ## Breaking the rules on purpose
// No command does, so nothing else would notice if a rule were weakened.

const only_adds = "what a participant has done is never changed or removed"
const stays_put = "nobody moves once the pointing has begun"
const stays_stopped = "a session that was stopped never changes"

// Returns the rule that's broken by this edit to a study in which Ann has the given session.
fn rule_broken(session: Session, change: fn(edit State)) -> Text? {
  var before = State {}
  before.enroll("ann", Participant { code: "a", session })
  var after = copy before, tx = saved_state.fake_tx("", Moment.epoch())
  change(edit after)
  saved_state.run_rules(before, after, edit tx)
  "{(try tx.broken_rule).text()}"
}

fn rule_broken_by(earlier: Session, later: Session) -> Text? {
  rule_broken(earlier, state => state.participants.put("ann", Participant {
    code: "a",
    session: later,
  }))
}

fn after_pointing(answers: [Int]) -> Session {
  var session = ready_to_point(1)
  for answer in answers { session.point(answer) }

  session
}

// Takes another session's steps. With another maze or seed, they come to mean something else.
fn retrace(session: Session, maze: Maze, seed: u64) -> Session {
  var again = Session(maze, seed)
  for way in session.trail.all_moves() { _ = again.walk(maze, way) }

  again
}

test "a participant can't be removed, or be given another code" {
  session = after_walking([:back])
  expect rule_broken(session, state => state.enroll("bo", Participant { code: "b", session }))
    is none
  expect rule_broken(session, state => state.participants.remove("ann")) == only_adds
  expect rule_broken(session, state => state.participants.put("ann", Participant {
    code: "b",
    session,
  })) == only_adds
}

test "a saved step can't be changed or removed" {
  earlier = after_walking([:back, :left])
  expect rule_broken_by(earlier, after_walking([:back, :left, :back])) is none
  expect rule_broken_by(earlier, after_walking([:back])) == only_adds
  expect rule_broken_by(earlier, after_walking([:back, :right])) == only_adds
}

test "a saved route can't be changed" {
  earlier = after_walking(Walker(study_maze).go_to(:well))
  swapped = layout.read(layout.drawing.replace("F   W", "W   F"))
  expect rule_broken_by(earlier, retrace(earlier, swapped, 1)) == only_adds
}

test "a saved search can't be changed" {
  var walker = Walker(study_maze)
  explored = after_walking(walker.explore())
  :find(_, target) = explored.prompt(study_maze) else panic("the searches have begun")
  earlier = after_walking(explored.trail.all_moves() + walker.go_to(target))
  expect rule_broken_by(explored, earlier) is none

  later = List
      .filled_by(20, seed => retrace(earlier, study_maze, u64(seed)))
      .first_where(it => it.searches != earlier.searches)
    else panic("the seed picks the target")
  expect rule_broken_by(earlier, later) == only_adds
}

// Returns the same maze with south at the top, which changes every facing and bearing.
fn turned_around(maze: Maze) -> Maze {
  Maze {
    far_ends: Map.of_pairs(maze.far_ends.map((near, far) => (opposite(near), opposite(far)))),
    features: Map.of_pairs(maze.features.map((spot, it) => (Spot { x: -spot.x, y: -spot.y }, it))),
  }
}

fn opposite(pose: Pose) -> Pose {
  Pose { spot: Spot { x: -pose.spot.x, y: -pose.spot.y }, facing: pose.facing.turned(:back) }
}

test "a saved question can't be changed" {
  earlier = ready_to_point(1)
  later = retrace(earlier, turned_around(study_maze), 1)
  expect later.searches == earlier.searches and later.trail.routes == earlier.trail.routes
  expect later.questions != earlier.questions and not continues(earlier, later)
}

test "a saved answer can't be changed or removed" {
  earlier = after_pointing([10, 20])
  expect rule_broken_by(earlier, after_pointing([10, 20, 30])) is none
  expect rule_broken_by(earlier, after_pointing(each([10], [10, 21], [11, 20, 30]))) == only_adds
}

test "someone who is pointing can't be moved" {
  // This maze is drawn one spot further east, so it gives the same record but another position.
  shifted = layout.read(layout.drawing.lines().map(line => "  {line}").join("\n"))
  earlier = ready_to_point(1)
  expect rule_broken_by(earlier, retrace(earlier, shifted, 1)) == stays_put
}

fn stopped(take session: Session) -> Session {
  session.stop()
  session
}

test "someone who was stopped can't be started again, or be given another step or answer" {
  (earlier, later) = each(
    (after_walking([:back]), after_walking([:back, :left])),
    (after_pointing([10]), after_pointing([10, 20])),
  )

  expect rule_broken_by(earlier, stopped(earlier)) is none
  expect rule_broken_by(stopped(earlier), each(earlier, later, stopped(later))) == stays_stopped
}

// ## Enrolling

test "results can't be opened with another maze" {
  var state = State {}
  other = layout.drawing.replace("2", " ")
  expect state.suits_maze(other)

  state.enroll("ann", Participant { code: "a", session: after_walking([]) })
  expect state.suits_maze(layout.drawing) and not state.suits_maze(other)
}

test "the study holds ten thousand participants" {
  var state = State {}
  session = after_walking([])
  for i in 0..10_000 { state.enroll("p{i}", Participant { code: "{i}", session }) }

  expect state.enroll("late", Participant { code: "late", session }) fails :study_full
  expect state.name_for_code("9999") == "p9999" and state.name_for_code("late") is none
}
