// Most of these read the finding from a report or the table, as the lab does.
import json
import ./compass { Degrees }
import ./layout { study_maze }
import ./maze { Landmark }
import ./people { first_who, is_about, someone_asked, with_one_search_by }
import ./questions { Kind, Question }
import ./report { mean, Report, report_answer }
import ./results { lines_for }
import ./session { Session }
import ./trail { Route }
import ./walker { clock_to_piano_by_join, clock_to_piano_without_joins, four_tests }

// ## The errors

// Someone who took a shortcut answers the four tests as given, in the order of `four_tests`, and
// misses each control in turn by the given angle. There's no finding until the last answer.
fn report_after(to_tests: [Degrees], control_misses: [Int], seed: u64) -> Report {
  var session = with_one_search_by(clock_to_piano_by_join, seed), controls_answered = 0
  expect session.questions.size == 10
  for question in copy session.questions {
    expect Report(study_maze, "ann", session).finding is none
    if four_tests.find((question.route.from, question.route.to)) is some(i) {
      session.point(to_tests[i])
    } else {
      angle = question.facing.angle_to(question.map_bearing)
      session.point((angle + control_misses[controls_answered]).floor_mod(360))
      controls_answered += 1
    }
  }

  Report(study_maze, "ann", session)
}

const by_the_map: List<Degrees> = [239, 329, 315, 135]
const by_the_walk: List<Degrees> = [90, 270, 76, 346]

test "someone who always points along the map angle is found to have a map" {
  report = report_after(by_the_map, [0; 6], u64(each(0..5)))
  expect report.answers.count(answer => answer.is_control == true) == 6
  expect json.encode(report).contains(
    `"questions":10,"mean_map_error":0.0,"mean_walked_error":119.5,"closer_to":"map",`
      + `"mean_control_error":0.0,"finding":"map",`
  )
}

test "a mean error of just 50 degrees passes, and any more makes a finding unclear" {
  misses = [50, -50, 50, -50, 50, -50]
  passing = report_after([40, 220, 126, 296], misses, 1)
  expect passing.mean_map_error == 150.5 and passing.mean_walked_error == 50.0
  expect passing.mean_control_error == 50.0 and passing.finding == Finding.walked

  over = report_after([39, 220, 126, 296], misses, 1)
  expect over.mean_walked_error == 50.3 and over.closer_to == Explanation.walked
  expect over.finding == Finding.unclear

  expect report_after([289, 19, 265, 85], misses, 1).finding == Finding.map
  expect report_after([290, 19, 265, 85], misses, 1).finding == Finding.unclear
}

test "someone who misses the controls by over 50 degrees fails them, however they did in the tests" {
  report = report_after(by_the_walk, [50, 50, 50, 50, 50, 51], 1)
  expect json.encode(report).contains(
    `"mean_map_error":119.5,"mean_walked_error":0.0,"closer_to":"walked",`
      + `"mean_control_error":50.2,"finding":"failed_controls",`
  )
}

test "someone who is as close to both explanations is unclear" {
  report = report_after([239, 300, 16, 346], [0; 6], 1)
  expect report.closer_to == Explanation.neither and report.finding == Finding.unclear
}

test "the controls change nothing that comes from the tests" (
  to_tests: [Degrees; 4],
  misses: [Gap; 6],
) {
  one = report_after(to_tests, misses, 1)
  other = report_after(to_tests, [0; 6], 1)
  expect one.mean_map_error == other.mean_map_error
  expect one.mean_walked_error == other.mean_walked_error and one.closer_to == other.closer_to
  has_one_angle = one.answers.all(answer => answer.pointed == to_tests[0])
  expect one.finding
    == if misses.sum() > 300 or has_one_angle { Finding.failed_controls } else { other.finding }
}

expect closer_explanation([10, 50], [40, 20]) == :neither

// Twenty-one errors with this total have a mean of 50.0, once it's rounded.
expect not are_small(List.filled(20, Gap(50)) + [51])

// ## People who ignore the questions

// Returns the answers of someone who gives 0 to all but their first control. They're lucky, since
// these controls and the walked angles of these tests all lie roughly ahead.
fn lucky_answers(to_first_control: Degrees) -> List<AnswerReport> {
  asked: List<(Landmark, Landmark, Kind)> = [
    (:well, :statue, :control),
    (:fountain, :telescope, :test),
    (:telescope, :fountain, :test),
    (:telescope, :well, :test),
    (:piano, :fountain, :test),
    (:piano, :telescope, :control),
    (:statue, :piano, :control),
    (:piano, :statue, :control),
    (:fountain, :statue, :control),
    (:well, :clock, :control),
  ]

  List.filled_by(asked.size, i => {
    (from, to, kind) = asked[i]
    route = Route {
      from,
      to,
      moves: study_maze.shortest_way(study_maze.way_out(from).turned(:back), to),
    }

    question =
      questions.question_about(study_maze, [route], from, to, kind) else panic("it will do")
    report_answer(study_maze, question, if i == 0 { to_first_control } else { 0 })
  })
}

test "someone who gives one angle to every question fails the controls, however lucky it was" {
  answers = lucky_answers(0)
  misses = Misses(answers)
  expect mean(misses.map) == 103.0 and mean(misses.walked) == 31.5 and mean(misses.control) == 26.3
  expect closer_explanation(misses.map, misses.walked) == Explanation.walked
  expect finding_for(:finished, [], answers) == Finding.failed_controls
}

test "one answer that differs is enough to be judged by the errors" {
  answers = lucky_answers(1)
  expect mean(Misses(answers).control) == 26.5
  expect finding_for(:finished, [], answers) == Finding.walked
}

test "someone who is stopped after giving one angle is unclear until their sixth control" {
  answered = each(2..=9)
  expect finding_for(:stopped, [], lucky_answers(0)[..answered]) == Finding.unclear
  expect finding_for(:stopped, [], lucky_answers(0)[..1] + lucky_answers(0)[5..])
    == Finding.failed_controls
}

// ## Maps and ordinary routes

fn report_json(session: Session) -> Text { json.encode(Report(study_maze, "p", session)) }

fn Session.point_by_the_map(edit self) {
  for question in copy @questions { @point(question.facing.angle_to(question.map_bearing)) }
}

test "someone who points by the map, but searched only by ordinary corridors, may have routes" {
  var session = someone_asked(four_tests[1..], it => is_about(it[0], :clock, :piano))
  session.point_by_the_map()
  expect report_json(session).contains(`"mean_map_error":0.0,`)
  expect report_json(session)
    .contains(`"closer_to":"map","mean_control_error":0.0,"finding":"map_or_route",`)
  expect lines_for(study_maze, "p1", session)[0]
    == "p1,finished,map_or_route,1,test,clock,piano,true,239,239,90,0,149"
}

test "one search that's shorter than the best ordinary way is enough for a map" {
  (moves, finding) = each(
    (clock_to_piano_by_join, "map"),
    ("b r b b b b b b f f r", "map"),
    (clock_to_piano_without_joins, "map_or_route"),
    ("b r b b b b b b b b f f r", "map_or_route"),  // This is direct, and crosses a join.
  )

  var session = with_one_search_by(moves, 0)
  session.point_by_the_map()
  expect report_json(session).contains("\"finding\":\"{finding}\"")
  expect lines_for(study_maze, "p2", session).all(it => it.starts_with("p2,finished,{finding},"))
}

// ## People who were stopped

fn Session.miss_the_control_by(edit self, degrees: Int) {
  question = @questions[@answers.size]
  expect question.kind is :control
  @point((question.facing.angle_to(question.map_bearing) + degrees) % 360)
}

// Returns someone who has ten questions, in an order that's as wanted.
fn asked_ten(is_wanted: fn([Question]) -> Bool) -> Session {
  someone_asked(four_tests, it => it.size == 10 and is_wanted(it))
}

test "someone who is stopped after six controls gets a finding from the tests that they answered" {
  var session = asked_ten(it => {
    is_about(it[0], :clock, :piano)
      and it[1..8].all(next => next.kind is :control or is_about(next, :piano, :clock))
  })

  session.point(100)
  for question in copy session.questions[1..8] {
    if question.kind is :test { session.point(260) } else { session.miss_the_control_by(10) }
  }

  expect not report_json(session).contains("finding")
  session.stop()
  expect report_json(session).contains(`"phase":"stopped"`)
  expect report_json(session).contains(
    `"questions":10,"mean_map_error":104.0,"mean_walked_error":10.0,"closer_to":"walked",`
      + `"mean_control_error":10.0,"finding":"walked",`
  )

  lines = lines_for(study_maze, "p2", session)
  expect lines.size == 8
  expect lines[0] == "p2,stopped,walked,1,test,clock,piano,false,100,239,90,139,10"
}

test "someone who is stopped before any control is unchecked" {
  var session = asked_ten(it => is_about(it[0], :clock, :piano))
  session.point(90)
  session.stop()
  expect report_json(session).contains(
    `"mean_map_error":149.0,"mean_walked_error":0.0,"closer_to":"walked","finding":"unchecked",`
  )
}

test "someone who is stopped after missing their only control has failed the controls" {
  var session = asked_ten(it => is_about(it[0], :well, :fountain))
  session.point(330)
  session.stop()
  expect lines_for(study_maze, "p4", session)
    == ["p4,stopped,failed_controls,1,control,well,fountain,false,330,90,90,120,120"]
}

test "someone who is stopped after six exact controls and no test is unclear" {
  var session = asked_ten(it => it[..6].all(question => question.kind is :control))
  for _ in 0..6 { session.miss_the_control_by(0) }

  session.stop()
  expect report_json(session)
    .contains(`"questions":10,"mean_control_error":0.0,"finding":"unclear",`)
}

test "however well someone points, it takes six controls to find a map or routes" {
  (moves, by_map, in_the_end) = each(
    (clock_to_piano_by_join, true, "map"),
    (clock_to_piano_without_joins, true, "map_or_route"),
    (clock_to_piano_by_join, false, "walked"),
    (clock_to_piano_without_joins, false, "walked"),
  )

  var session = first_who(
    it => it.questions[0].kind is :test and it.questions[9].kind is :test,
    among: seed => with_one_search_by(moves, seed),
  )

  var controls = 0
  for question in copy session.questions[..9] {
    bearing = if by_map { question.map_bearing } else { question.walked_bearing }
    session.point(question.facing.angle_to(bearing))
    if question.kind is :control { controls += 1 }

    var stopped = copy session
    stopped.stop()
    finding = match controls {
      0 => "unchecked"
      1..=5 => "unclear"
      else => in_the_end
    }

    expect report_json(stopped).contains("\"finding\":\"{finding}\"")
    expect lines_for(study_maze, "p", stopped).all(it => it.starts_with("p,stopped,{finding},"))
  }
}
