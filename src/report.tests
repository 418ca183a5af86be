import ./layout { study_maze }
import ./walker { joinless_maze, ready_to_point, sent_to_find, Walker, ways_of }

test "a report before any answer has the routes so far, and no verdict" {
  var session = Session(study_maze, 1)
  for way in [Way.back, :back, :back, :left] { _ = session.walk(study_maze, way) }

  expect json.encode(Report(study_maze, "ann", session))
    == `{"name":"ann","phase":"exploring","steps":4,"questions":0,"answers":[],"searches":[],`
      + `"routes":[{"from":"statue","to":"statue","moves":"back back","joins_at":[]},`
      + `{"from":"statue","moves":"back left","joins_at":[]}]}`
}

test "a search is reported with both shortest ways" {
  ways = ways_of(each("b l f l r l f l r r f f", "b r f f r"))
  var session = sent_to_find(:clock, :piano)
  for way in ways { _ = session.walk(study_maze, way) }

  search = `"from":"clock","to":"piano","steps":`
    + "{ways.size}"
    + `,"shortest":5,"shortest_ordinary":12,"was_direct":true}]`
  expect json.encode(Report(study_maze, "ann", session)).contains(search)
}

// Returns the session of someone who avoids the joins, and paces to and fro before they explore.
fn after_pacing(steps: Size) -> Session {
  var session = Session(study_maze, 1), walker = Walker(study_maze)
  for way in List.filled(steps, Way.back) + walker.explore() { _ = session.walk(study_maze, way) }

  walker.maze = joinless_maze
  while session.prompt(study_maze) is :find(_, target) {
    for way in walker.go_to(target) { _ = session.walk(study_maze, way) }
  }

  session
}

test "led steps count toward the 5,000, and a led walk that they cut short is reported as led" {
  spare_steps = 5_000 - after_pacing(0).trail.steps
  var session = after_pacing(spare_steps - 2 - spare_steps % 2)
  while session.prompt(study_maze) is :follow(_, _, next) { _ = session.walk(study_maze, next) }

  report = Report(study_maze, "ann", session)
  expect report.phase == "excused" and report.steps == 5_000 and report.questions == 0
  expect report.finding is none
  expect report.routes.last() is some(last) and last.to is none and last.was_led == true
  expect report.routes.count(route => route.was_led is not none) == 1
}

test "an answer is reported with both errors, and the route that it's about" {
  moves: List<Way> = [:back, :right, :forward, :forward, :forward]
  route = Route { from: :fountain, to: :telescope, moves }
  question = Question { route, facing: :south, map_bearing: 135, walked_bearing: 256 }
  expect json.encode(report_answer(study_maze, question, 5))
    == `{"route":{"from":"fountain","to":"telescope","moves":"back right forward forward forward",`
      + `"joins_at":[3]},"facing":"south","pointed":5,"map_angle":315,"walked_angle":76,`
      + `"map_error":50,"walked_error":71}`
}

test "someone who points by one explanation is found to be closer to it" (seed: u64, by_map: Bool) {
  var session = ready_to_point(seed)
  for question in copy session.questions {
    bearing = if by_map { question.map_bearing } else { question.walked_bearing }
    session.point((bearing - question.facing.bearing + 350) % 360)
  }

  report = Report(study_maze, "ann", session)
  expect report.closer_to == if by_map { Explanation.map } else { Explanation.walked }
  expect (if by_map { report.mean_map_error } else { report.mean_walked_error }) == 10.0
  expect report.mean_control_error == 10.0
  expect report.answers.all(
    answer => answer.route.joins_at.is_empty() == (answer.is_control == true)
  )
  expect report.answers.all(answer => report.routes.has(answer.route))
}

expect mean([1, 1, 0]) == 0.7
