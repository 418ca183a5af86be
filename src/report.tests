import ./layout { study_maze }
import ./maze { Landmark }
import ./questions { Kind }
import ./walker {
  four_tests, joinless_maze, ready_to_point, sent_to_find, Walker, ways_of, with_one_search_by,
}

test "a report before any answer has the routes so far, and no verdict" {
  var session = Session(study_maze, 1)
  for way in [Way.back, :back, :back, :left] { _ = session.walk(study_maze, way) }

  expect json.encode(Report(study_maze, "ann", session))
    == `{"name":"ann","phase":"exploring","steps":4,"questions":0,"answers":[],"searches":[],`
      + `"routes":[{"from":"statue","to":"statue","moves":"back back","joins_at":[]},`
      + `{"from":"statue","moves":"back left","joins_at":[]}]}`
}

test "a search is reported with both shortest ways" {
  ways = ways_of(each("b l f l r l f l r r f f", "b r f f r"))
  var session = sent_to_find(:clock, :piano)
  for way in ways { _ = session.walk(study_maze, way) }

  search = `"from":"clock","to":"piano","steps":`
    + "{ways.size}"
    + `,"shortest":5,"shortest_ordinary":12,"was_direct":true}]`
  expect json.encode(Report(study_maze, "ann", session)).contains(search)
}

// Returns the session of someone who avoids the joins, and paces to and fro before they explore.
fn after_pacing(steps: Size) -> Session {
  var session = Session(study_maze, 1), walker = Walker(study_maze)
  for way in List.filled(steps, Way.back) + walker.explore() { _ = session.walk(study_maze, way) }

  walker.maze = joinless_maze
  while session.prompt(study_maze) is :find(_, target) {
    for way in walker.go_to(target) { _ = session.walk(study_maze, way) }
  }

  session
}

test "led steps count toward the 5,000, and a led walk that they cut short is reported as led" {
  spare_steps = 5_000 - after_pacing(0).trail.steps
  var session = after_pacing(spare_steps - 2 - spare_steps % 2)
  while session.prompt(study_maze) is :follow(_, _, next) { _ = session.walk(study_maze, next) }

  report = Report(study_maze, "ann", session)
  expect report.phase == "excused" and report.steps == 5_000 and report.questions == 0
  expect report.finding is none
  expect report.routes.last() is some(last) and last.to is none and last.was_led == true
  expect report.routes.count(route => route.was_led is not none) == 1
}

test "an answer is reported with both errors, and the route that it's about" {
  moves: List<Way> = [:back, :right, :forward, :forward, :forward]
  route = Route { from: :fountain, to: :telescope, moves }
  question = Question { route, facing: :south, map_bearing: 135, walked_bearing: 256 }
  expect json.encode(report_answer(study_maze, question, 5))
    == `{"route":{"from":"fountain","to":"telescope","moves":"back right forward forward forward",`
      + `"joins_at":[3]},"facing":"south","pointed":5,"map_angle":315,"walked_angle":76,`
      + `"map_error":50,"walked_error":71}`
}

test "someone who points by one explanation is found to be closer to it" (seed: u64, by_map: Bool) {
  var session = ready_to_point(seed)
  for question in copy session.questions {
    bearing = if by_map { question.map_bearing } else { question.walked_bearing }
    session.point((bearing - question.facing.bearing + 350) % 360)
  }

  report = Report(study_maze, "ann", session)
  expect report.closer_to == if by_map { Explanation.map } else { Explanation.walked }
  expect (if by_map { report.mean_map_error } else { report.mean_walked_error }) == 10.0
  expect report.mean_control_error == 10.0
  expect report.answers.all(
    answer => answer.route.joins_at.is_empty() == (answer.is_control == true)
  )
  expect report.answers.all(answer => report.routes.has(answer.route))
}

expect mean([1, 1, 0]) == 0.7
expect closer_explanation([10, 50], [40, 20]) == :neither

// ## Findings

// Someone who took a shortcut answers the four tests as given, in the order of `four_tests`, and
// misses each control in turn by the given angle. There's no finding until the last answer.
fn report_after(to_tests: [Degrees], control_misses: [Int], seed: u64) -> Report {
  var session = with_one_search_by("b r f f r", seed), controls_answered = 0
  expect session.questions.size == 10
  for question in copy session.questions {
    expect Report(study_maze, "ann", session).finding is none
    if four_tests.find((question.route.from, question.route.to)) is some(i) {
      session.point(to_tests[i])
    } else {
      angle = question.facing.angle_to(question.map_bearing)
      session.point((angle + control_misses[controls_answered]).floor_mod(360))
      controls_answered += 1
    }
  }

  Report(study_maze, "ann", session)
}

const by_the_map: List<Degrees> = [239, 329, 315, 135]
const by_the_walk: List<Degrees> = [90, 270, 76, 346]

test "someone who always points along the map angle is found to have a map" {
  report = report_after(by_the_map, [0; 6], u64(each(0..5)))
  expect report.answers.count(answer => answer.is_control == true) == 6
  expect json.encode(report).contains(
    `"questions":10,"mean_map_error":0.0,"mean_walked_error":119.5,"closer_to":"map",`
      + `"mean_control_error":0.0,"finding":"map",`
  )
}

test "a mean error of just 50 degrees passes, and any more makes a finding unclear" {
  misses = [50, -50, 50, -50, 50, -50]
  passing = report_after([40, 220, 126, 296], misses, 1)
  expect passing.mean_map_error == 150.5 and passing.mean_walked_error == 50.0
  expect passing.mean_control_error == 50.0 and passing.finding == Finding.walked

  over = report_after([39, 220, 126, 296], misses, 1)
  expect over.mean_walked_error == 50.3 and over.closer_to == Explanation.walked
  expect over.finding == Finding.unclear

  expect report_after([289, 19, 265, 85], misses, 1).finding == Finding.map
  expect report_after([290, 19, 265, 85], misses, 1).finding == Finding.unclear
}

test "someone who misses the controls by over 50 degrees fails them, however they did in the tests" {
  report = report_after(by_the_walk, [50, 50, 50, 50, 50, 51], 1)
  expect json.encode(report).contains(
    `"mean_map_error":119.5,"mean_walked_error":0.0,"closer_to":"walked",`
      + `"mean_control_error":50.2,"finding":"failed_controls",`
  )
}

test "someone who is as close to both explanations is unclear" {
  report = report_after([239, 300, 16, 346], [0; 6], 1)
  expect report.closer_to == Explanation.neither and report.finding == Finding.unclear
}

test "the controls change nothing that comes from the tests" (
  to_tests: [Degrees; 4],
  misses: [Gap; 6],
) {
  one = report_after(to_tests, misses, 1)
  other = report_after(to_tests, [0; 6], 1)
  expect one.mean_map_error == other.mean_map_error
  expect one.mean_walked_error == other.mean_walked_error and one.closer_to == other.closer_to
  has_one_angle = one.answers.all(answer => answer.pointed == to_tests[0])
  expect one.finding
    == if misses.sum() > 300 or has_one_angle { Finding.failed_controls } else { other.finding }
}

// ## People who ignore the questions

// Returns the answers of the ticket's p3, who is lucky. They give 0 to all but their first control.
fn lucky_answers(to_first_control: Degrees) -> List<AnswerReport> {
  asked: List<(Landmark, Landmark, Kind)> = [
    (:well, :statue, :control),
    (:fountain, :telescope, :test),
    (:telescope, :fountain, :test),
    (:telescope, :well, :test),
    (:piano, :fountain, :test),
    (:piano, :telescope, :control),
    (:statue, :piano, :control),
    (:piano, :statue, :control),
    (:fountain, :statue, :control),
    (:well, :clock, :control),
  ]

  List.filled_by(asked.size, i => {
    (from, to, kind) = asked[i]
    route = Route {
      from,
      to,
      moves: study_maze.shortest_way(study_maze.way_out(from).turned(:back), to),
    }

    question =
      questions.question_about(study_maze, [route], from, to, kind) else panic("it will do")
    report_answer(study_maze, question, if i == 0 { to_first_control } else { 0 })
  })
}

test "someone who gives one angle to every question fails the controls, however lucky it was" {
  answers = lucky_answers(0)
  misses = Misses(answers)
  expect mean(misses.map) == 103.0 and mean(misses.walked) == 31.5 and mean(misses.control) == 26.3
  expect closer_explanation(misses.map, misses.walked) == Explanation.walked
  expect finding_for(:finished, [], answers) == Finding.failed_controls
}

test "one answer that differs is enough to be judged by the errors" {
  answers = lucky_answers(1)
  expect mean(Misses(answers).control) == 26.5
  expect finding_for(:finished, [], answers) == Finding.walked
}

test "someone who is stopped after giving one angle is unclear until their sixth control" {
  answered = each(2..=9)
  expect finding_for(:stopped, [], lucky_answers(0)[..answered]) == Finding.unclear
  expect finding_for(:stopped, [], lucky_answers(0)[..1] + lucky_answers(0)[5..])
    == Finding.failed_controls
}

// Twenty-one errors with this total have a mean of 50.0, once it's rounded.
expect not are_small(List.filled(20, Gap(50)) + [51])
