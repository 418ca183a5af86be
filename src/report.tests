import ./layout { study_maze }
import ./people {
  after_exploring_by, first_who, follow_the_directions, make_searches, ready_to_point, sent_to_find,
  take_steps,
}
import ./walker {
  clock_to_piano_by_join, clock_to_piano_without_joins, joinless_maze, Walker, ways_of,
}

test "a report before any answer has the routes so far, and no verdict" {
  session = after_exploring_by(ways_of("b b b l"), 1)
  expect json.encode(Report(study_maze, "ann", session))
    == `{"name":"ann","phase":"exploring","steps":4,"questions":0,"answers":[],"searches":[],`
      + `"routes":[{"from":"statue","to":"statue","moves":"back back","joins_at":[]},`
      + `{"from":"statue","moves":"back left","joins_at":[]}]}`
}

test "a search is reported with both shortest ways" {
  ways = ways_of(each(clock_to_piano_without_joins, clock_to_piano_by_join))
  var session = sent_to_find(:clock, :piano)
  _ = take_steps(edit session, ways)

  search = `"from":"clock","to":"piano","steps":`
    + "{ways.size}"
    + `,"shortest":5,"shortest_ordinary":12,"was_direct":true}]`
  expect json.encode(Report(study_maze, "ann", session)).contains(search)
}

// Returns someone who paced to and fro before they explored, and has now made their searches.
fn after_pacing(steps: Size, known: Maze = joinless_maze, seed: u64 = 1) -> Session {
  ways = List.filled(steps, Way.back) + Walker(study_maze).explore()
  var session = after_exploring_by(ways, seed)
  make_searches(edit session, known)
  session
}

test "someone who is ready to point on their 5,000th step isn't excused" {
  (known, is_led) = each((study_maze, false), (joinless_maze, true))
  var session = first_who(
    it => it.trail.steps == 5_000
      and it.trail.was_last_step_led == is_led
      and not it.questions.is_empty(),
    among: seed => {
      var direct = after_pacing(0, known, seed)
      follow_the_directions(edit direct)
      spare_steps = 5_000 - direct.trail.steps
      var pacer = after_pacing(spare_steps - spare_steps % 2, known, seed)
      follow_the_directions(edit pacer)
      pacer
    },
  )

  expect session.prompt(study_maze) is :point(_, _, 1, _)
  for question in copy session.questions {
    session.point(question.facing.angle_to(question.walked_bearing))
  }

  report = Report(study_maze, "ann", session)
  expect report.phase == "finished" and report.steps == 5_000 and report.finding == Finding.walked
}

test "led steps count toward the 5,000, and a led walk that they cut short is reported as led" {
  spare_steps = 5_000 - after_pacing(0).trail.steps
  var session = after_pacing(spare_steps - 2 - spare_steps % 2)
  follow_the_directions(edit session)

  report = Report(study_maze, "ann", session)
  expect report.phase == "excused" and report.steps == 5_000 and report.questions == 0
  expect report.finding is none
  expect report.routes.last() is some(last) and last.to is none and last.was_led == true
  expect report.routes.count(route => route.was_led is not none) == 1
}

test "an answer is reported with both errors, and the route that it's about" {
  moves: List<Way> = [:back, :right, :forward, :forward, :forward]
  route = Route { from: :fountain, to: :telescope, moves }
  question = Question { route, facing: :south, map_bearing: 135, walked_bearing: 256 }
  expect json.encode(report_answer(study_maze, question, 5))
    == `{"route":{"from":"fountain","to":"telescope","moves":"back right forward forward forward",`
      + `"joins_at":[3]},"facing":"south","pointed":5,"map_angle":315,"walked_angle":76,`
      + `"map_error":50,"walked_error":71}`
}

test "someone who points by one explanation is found to be closer to it" (seed: u64, by_map: Bool) {
  var session = ready_to_point(seed)
  for question in copy session.questions {
    bearing = if by_map { question.map_bearing } else { question.walked_bearing }
    session.point((bearing - question.facing.bearing + 350) % 360)
  }

  report = Report(study_maze, "ann", session)
  expect report.closer_to == if by_map { Explanation.map } else { Explanation.walked }
  expect (if by_map { report.mean_map_error } else { report.mean_walked_error }) == 10.0
  expect report.mean_control_error == 10.0
  expect report.answers.all(
    answer => answer.route.joins_at.is_empty() == (answer.is_control == true)
  )
  expect report.answers.all(answer => report.routes.has(answer.route))
}

expect mean([1, 1, 0]) == 0.7
