import json
import ./report
import ./layout { study_maze }
import ./people { is_about, someone_asked }
import ./walker { four_tests, ways_of }

test "someone has no line until they answer, and no finding until they finish" {
  var session = someone_asked(four_tests, it => is_about(it[0], :well, :fountain))
  expect session.questions[0].route.moves == ways_of("b r f r")
  expect lines_for(study_maze, "p2", session) == []

  session.point(70)
  expect lines_for(study_maze, "p2", session)
    == ["p2,pointing,,1,control,well,fountain,false,70,90,90,20,20"]
  expect json.encode(report.Report(study_maze, "p2", session))
    .contains(`"questions":10,"mean_control_error":20.0,"answers":[`)
}

test "a finished person's lines have their finding, and say which routes they were led along" {
  var session =
    someone_asked(four_tests[1..], it => { it.size == 10 and is_about(it[2], :clock, :piano) })

  for question in copy session.questions {
    session.point(question.facing.angle_to(question.walked_bearing))
  }

  lines = lines_for(study_maze, "p1", session)
  expect lines.size == 10 and lines.all(it => it.starts_with("p1,finished,walked,"))
  expect lines[2] == "p1,finished,walked,3,test,clock,piano,true,90,239,90,149,0"
}
