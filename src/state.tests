import ./compass { Way }
import ./layout { study_maze }

fn after_walking(ways: [Way]) -> Session {
  var session = Session(study_maze, 1)
  for way in ways { _ = session.walk(study_maze, way) }

  session
}

test "a session may only be added to" {
  earlier = after_walking([:back, :left])
  expect continues(earlier, after_walking([:back, :left, :back, :right]))
  expect not continues(earlier, after_walking([:back]))
  expect not continues(earlier, after_walking([:back, :right, :back]))
}

test "results can't be opened with another maze" {
  var state = State {}
  other = layout.drawing.replace("2", " ")
  expect state.suits_maze(other)

  state.enroll("ann", Participant { code: "a", session: after_walking([]) })
  expect state.suits_maze(layout.drawing) and not state.suits_maze(other)
}

test "the study holds ten thousand participants" {
  var state = State {}
  session = after_walking([])
  for i in 0..10_000 { state.enroll("p{i}", Participant { code: "{i}", session }) }

  expect state.enroll("late", Participant { code: "late", session }) fails :study_full
  expect state.name_for_code("9999") == "p9999" and state.name_for_code("late") is none
}
