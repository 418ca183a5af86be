import json
import ./report
import ./layout { study_maze }
import ./maze { Landmark }
import ./questions { Question }
import ./walker { four_tests, reliable_with, ways_of }

fn is_about(question: Question, from: Landmark, to: Landmark) -> Bool {
  question.route.from == from and question.route.to == to
}

// Returns the first of many people's sessions that's as wanted, as their pointing begins.
fn someone(tests: [(Landmark, Landmark)], is_wanted: fn(Session) -> Bool) -> Session {
  for seed in 0..1000 {
    var session = reliable_with(tests, u64(seed))
    while session.prompt(study_maze) is :follow(_, _, next) { _ = session.walk(study_maze, next) }

    if is_wanted(session) { return session }
  }

  panic("any question may come at any place")
}

test "someone has no line until they answer, and no finding until they finish" {
  var session = someone(four_tests, it => is_about(it.questions[0], :well, :fountain))
  expect session.questions[0].route.moves == ways_of("b r f r")
  expect lines_for(study_maze, "p2", session) == []

  session.point(70)
  expect lines_for(study_maze, "p2", session)
    == ["p2,pointing,,1,control,well,fountain,false,70,90,90,20,20"]
  expect json.encode(report.Report(study_maze, "p2", session))
    .contains(`"questions":10,"mean_control_error":20.0,"answers":[`)
}

test "a finished person's lines have their finding, and say which routes they were led along" {
  var session = someone(four_tests[1..], it => {
    it.questions.size == 10 and is_about(it.questions[2], :clock, :piano)
  })

  for question in copy session.questions {
    session.point(question.facing.angle_to(question.walked_bearing))
  }

  lines = lines_for(study_maze, "p1", session)
  expect lines.size == 10 and lines.all(it => it.starts_with("p1,finished,walked,"))
  expect lines[2] == "p1,finished,walked,3,test,clock,piano,true,90,239,90,149,0"
}
