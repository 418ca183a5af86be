import ./layout { study_maze }
import ./walker { ready_to_point, sent_to_find, ways_of }

test "a report before any answer has the routes so far, and no verdict" {
  var session = Session(study_maze, 1)
  for way in [Way.back, :back, :back, :left] { _ = session.walk(study_maze, way) }

  expect json.encode(Report(study_maze, "ann", session))
    == `{"name":"ann","phase":"exploring","steps":4,"questions":0,"answers":[],"searches":[],`
      + `"routes":[{"from":"statue","to":"statue","moves":"back back","joins_at":[]},`
      + `{"from":"statue","moves":"back left","joins_at":[]}]}`
}

test "a search is reported with both shortest ways" {
  ways = ways_of(each("b l f l r l f l r r f f", "b r f f r"))
  var session = sent_to_find(:clock, :piano)
  for way in ways { _ = session.walk(study_maze, way) }

  search = `"from":"clock","to":"piano","steps":`
    + "{ways.size}"
    + `,"shortest":5,"shortest_ordinary":12,"was_direct":true}]`
  expect json.encode(Report(study_maze, "ann", session)).contains(search)
}

test "an answer is reported with both errors, and the route that it's about" {
  moves: List<Way> = [:back, :right, :forward, :forward, :forward]
  route = Route { from: :fountain, to: :telescope, moves }
  question = Question { route, facing: :south, map_bearing: 135, walked_bearing: 256 }
  expect json.encode(report_answer(study_maze, question, 5))
    == `{"route":{"from":"fountain","to":"telescope","moves":"back right forward forward forward",`
      + `"joins_at":[3]},"facing":"south","pointed":5,"map_angle":315,"walked_angle":76,`
      + `"map_error":50,"walked_error":71}`
}

test "someone who points by one explanation is found to be closer to it" (seed: u64, by_map: Bool) {
  var session = ready_to_point(seed)
  for question in copy session.questions {
    bearing = if by_map { question.map_bearing } else { question.walked_bearing }
    session.point((bearing - question.facing.bearing + 350) % 360)
  }

  report = Report(study_maze, "ann", session)
  expect report.closer_to == if by_map { Explanation.map } else { Explanation.walked }
  expect (if by_map { report.mean_map_error } else { report.mean_walked_error }) == 10.0
  expect report.answers.all(answer => not answer.route.joins_at.is_empty())
  expect report.answers.all(answer => report.routes.has(answer.route))
}

expect mean([1, 1, 0]) == 0.7
expect closer_explanation([10, 50], [40, 20]) == :neither
