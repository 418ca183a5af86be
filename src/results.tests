import json
import ./report
import ./layout { study_maze }
import ./maze { Landmark }
import ./questions { Question }
import ./walker { four_tests, reliable_with, ways_of, with_one_search_by }

fn is_about(question: Question, from: Landmark, to: Landmark) -> Bool {
  question.route.from == from and question.route.to == to
}

// Returns the first of many people's sessions that's as wanted, as their pointing begins.
fn someone(tests: [(Landmark, Landmark)], is_wanted: fn(Session) -> Bool) -> Session {
  for seed in 0..1000 {
    var session = reliable_with(tests, u64(seed))
    while session.prompt(study_maze) is :follow(_, _, next) { _ = session.walk(study_maze, next) }

    if is_wanted(session) { return session }
  }

  panic("any question may come at any place")
}

test "someone has no line until they answer, and no finding until they finish" {
  var session = someone(four_tests, it => is_about(it.questions[0], :well, :fountain))
  expect session.questions[0].route.moves == ways_of("b r f r")
  expect lines_for(study_maze, "p2", session) == []

  session.point(70)
  expect lines_for(study_maze, "p2", session)
    == ["p2,pointing,,1,control,well,fountain,false,70,90,90,20,20"]
  expect json.encode(report.Report(study_maze, "p2", session))
    .contains(`"questions":10,"mean_control_error":20.0,"answers":[`)
}

test "a finished person's lines have their finding, and say which routes they were led along" {
  var session = someone(four_tests[1..], it => {
    it.questions.size == 10 and is_about(it.questions[2], :clock, :piano)
  })

  for question in copy session.questions {
    session.point(question.facing.angle_to(question.walked_bearing))
  }

  lines = lines_for(study_maze, "p1", session)
  expect lines.size == 10 and lines.all(it => it.starts_with("p1,finished,walked,"))
  expect lines[2] == "p1,finished,walked,3,test,clock,piano,true,90,239,90,149,0"
}

// ## Maps and ordinary routes

fn report_json(session: Session) -> Text { json.encode(report.Report(study_maze, "p", session)) }

fn Session.point_by_the_map(edit self) {
  for question in copy @questions { @point(question.facing.angle_to(question.map_bearing)) }
}

test "someone who points by the map, but searched only by ordinary corridors, may have routes" {
  var session = someone(four_tests[1..], it => is_about(it.questions[0], :clock, :piano))
  session.point_by_the_map()
  expect report_json(session).contains(`"mean_map_error":0.0,`)
  expect report_json(session)
    .contains(`"closer_to":"map","mean_control_error":0.0,"finding":"map_or_route",`)
  expect lines_for(study_maze, "p1", session)[0]
    == "p1,finished,map_or_route,1,test,clock,piano,true,239,239,90,0,149"
}

test "one search that's shorter than the best ordinary way is enough for a map" {
  (moves, finding) = each(
    ("b r f f r", "map"),
    ("b r b b b b b b f f r", "map"),
    ("b l f l r l f l r r f f", "map_or_route"),
    ("b r b b b b b b b b f f r", "map_or_route"),  // This is direct, and crosses a join.
  )

  var session = with_one_search_by(moves, 0)
  session.point_by_the_map()
  expect report_json(session).contains("\"finding\":\"{finding}\"")
  expect lines_for(study_maze, "p2", session).all(it => it.starts_with("p2,finished,{finding},"))
}

// ## People who were stopped

fn Session.miss_the_control_by(edit self, degrees: Int) {
  question = @questions[@answers.size]
  expect question.kind is :control
  @point((question.facing.angle_to(question.map_bearing) + degrees) % 360)
}

// Returns someone who has ten questions, in an order that's as wanted.
fn asked(is_wanted: fn([Question]) -> Bool) -> Session {
  someone(four_tests, it => it.questions.size == 10 and is_wanted(it.questions))
}

test "someone who is stopped after six controls gets a finding from the tests that they answered" {
  var session = asked(it => {
    is_about(it[0], :clock, :piano)
      and it[1..8].all(next => next.kind is :control or is_about(next, :piano, :clock))
  })

  session.point(100)
  for question in copy session.questions[1..8] {
    if question.kind is :test { session.point(260) } else { session.miss_the_control_by(10) }
  }

  expect not report_json(session).contains("finding")
  session.stop()
  expect report_json(session).contains(`"phase":"stopped"`)
  expect report_json(session).contains(
    `"questions":10,"mean_map_error":104.0,"mean_walked_error":10.0,"closer_to":"walked",`
      + `"mean_control_error":10.0,"finding":"walked",`
  )

  lines = lines_for(study_maze, "p2", session)
  expect lines.size == 8
  expect lines[0] == "p2,stopped,walked,1,test,clock,piano,false,100,239,90,139,10"
}

test "someone who is stopped before any control is unchecked" {
  var session = asked(it => is_about(it[0], :clock, :piano))
  session.point(90)
  session.stop()
  expect report_json(session).contains(
    `"mean_map_error":149.0,"mean_walked_error":0.0,"closer_to":"walked","finding":"unchecked",`
  )
}

test "someone who is stopped after missing their only control has failed the controls" {
  var session = asked(it => is_about(it[0], :well, :fountain))
  session.point(330)
  session.stop()
  expect lines_for(study_maze, "p4", session)
    == ["p4,stopped,failed_controls,1,control,well,fountain,false,330,90,90,120,120"]
}

test "someone who is stopped after six exact controls and no test is unclear" {
  var session = asked(it => it[..6].all(question => question.kind is :control))
  for _ in 0..6 { session.miss_the_control_by(0) }

  session.stop()
  expect report_json(session)
    .contains(`"questions":10,"mean_control_error":0.0,"finding":"unclear",`)
}

test "however well someone points, it takes six controls to find a map or routes" {
  (moves, by_map, in_the_end) = each(
    ("b r f f r", true, "map"),
    ("b l f l r l f l r r f f", true, "map_or_route"),
    ("b r f f r", false, "walked"),
    ("b l f l r l f l r r f f", false, "walked"),
  )

  found = List
      .filled_by(30, seed => with_one_search_by(moves, u64(seed)))
      .first_where(it => it.questions[0].kind is :test and it.questions[9].kind is :test)
    else panic("any question may come at any place")
  var session = copy found, controls = 0
  for question in copy session.questions[..9] {
    bearing = if by_map { question.map_bearing } else { question.walked_bearing }
    session.point(question.facing.angle_to(bearing))
    if question.kind is :control { controls += 1 }

    var stopped = copy session
    stopped.stop()
    finding = match controls {
      0 => "unchecked"
      1..=5 => "unclear"
      else => in_the_end
    }

    expect report_json(stopped).contains("\"finding\":\"{finding}\"")
    expect lines_for(study_maze, "p", stopped).all(it => it.starts_with("p,stopped,{finding},"))
  }
}
