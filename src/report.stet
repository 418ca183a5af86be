// A participant's results, as the lab reads them. README.md explains each field.
import json { Json }
import ./compass { Degrees, Gap, Way }
import ./findings {
  closer_explanation, Explanation, Finding, finding_due, finding_for, is_verdict_on, Misses,
}
import ./maze { Landmark, Maze }
import ./question_spec { is_miss_by }
import ./questions { Question }
import ./searches { Search }
import ./session { Phase, Session }
import ./trail { joins_crossed, Route, Trail }

pub type Mean = Decimal(1)

pub data Report is Json {
  name: Text,
  phase: Text,
  steps: Size,
  questions: Size,
  mean_map_error: Mean?,
  mean_walked_error: Mean?,
  closer_to: Explanation?,
  mean_control_error: Mean?,
  finding: Finding?,
  answers: List<AnswerReport>,
  searches: List<SearchReport>,
  routes: List<RouteReport>,
}

// The angles are clockwise from `facing`.
pub data AnswerReport is Json {
  route: RouteReport,
  facing: Text,
  pointed: Degrees,
  map_angle: Degrees,
  walked_angle: Degrees,
  map_error: Gap,
  walked_error: Gap,
  is_control: Bool?,
}

data SearchReport {
  from: Text,
  to: Text,
  steps: Size,
  shortest: Size,
  shortest_ordinary: Size,
  was_direct: Bool,
}

// `to` is none if no landmark has been reached yet. `joins_at` counts the moves from 1.
pub data RouteReport { from: Text, to: Text?, moves: Text, joins_at: List<Int>, was_led: Bool? }

pub fn Report.new(maze: Maze, name: Str, session: Session) -> Report {
  // Every answer is reported, with how far it missed each direction.
  claim result.answers.size == session.answers.size
  claim every i, answer in result.answers {
    answer.is_right_for(session.questions[i], session.answers[i])
  }

  // The two means and the verdict are those of the tests that are reported, and no control counts.
  spec tests = result.answers.filter(answer => answer.is_control is none)
  claim is_mean_of(result.mean_map_error, tests.map(answer => answer.map_error))
  claim is_mean_of(result.mean_walked_error, tests.map(answer => answer.walked_error))
  claim is_verdict_on(
    result.closer_to,
    tests.map(answer => answer.map_error),
    tests.map(answer => answer.walked_error),
  )

  // The controls have a mean of their own.
  spec controls = result.answers.filter(answer => answer.is_control is not none)
  claim is_mean_of(result.mean_control_error, controls.map(answer => answer.map_error))

  // Someone has a finding just if they've finished, or were stopped after giving an answer.
  claim result.finding == finding_due(session.phase, session.searches, result.answers)

  // Nobody is found to have a map or routes unless they pointed well where nothing was in dispute.
  claim if result.finding is some(:map | :map_or_route | :walked) {
    controls.size == 6 and controls.sum(answer => answer.map_error) <= 6 * 50
  }

  // Nor is anyone who pointed the same way whatever they were asked.
  claim if result.finding is some(:map | :map_or_route | :walked) {
    any answer in session.answers { answer != session.answers[0] }
  }

  // Nobody is found to have a map if the ordinary corridors were all that they were seen to use.
  claim if result.finding is some(:map) {
    any search in session.searches { search.steps < search.shortest_ordinary }
  }

  // Every search is reported, and is called direct just if it took at most two steps more than the
  // shortest ordinary way.
  claim result.searches.size == session.searches.size
  claim every i, search in result.searches { search.is_right_for(session.searches[i]) }

  // So is every route, in order, and then any that's unfinished.
  claim are_routes_of(result.routes, session.trail)

  // The table's lines are made from the same answers.
  claim result.answers == report_answers(maze, session)

  answers = report_answers(maze, session)
  proof as_many_controls(answers, session.questions[..answers.size])

  // Someone who was stopped has answered only some of their six controls.
  prove session.questions[..answers.size].count(it => it.kind is :control) <= 6
  misses = Misses(answers)
  Report {
    name,
    phase: phase_name(session.phase),
    steps: session.trail.steps,
    questions: session.questions.size,
    mean_map_error: mean(misses.map),
    mean_walked_error: mean(misses.walked),
    closer_to: closer_explanation(misses.map, misses.walked),
    mean_control_error: mean(misses.control),
    finding: finding_for(session.phase, session.searches, answers),
    answers,
    searches: session.searches.map(search => report_search(search)),
    routes: report_routes(maze, session.trail),
  }
}

proof fn as_many_controls(answers: [AnswerReport], asked: [Question]) {
  require answers.size == asked.size
  require every i, answer in answers {
    (answer.is_control is not none) == (asked[i].kind is :control)
  }

  claim answers.count(it => it.is_control is not none) == asked.count(it => it.kind is :control)

  if answers.size > 0 {
    as_many_controls(answers[..answers.size - 1], asked[..asked.size - 1])
  }
}

pub table phase_name(phase: Phase) -> Str {
  :exploring    => "exploring"
  :searching(_) => "searching"
  :following(_) => "following"
  :pointing     => "pointing"
  :finished     => "finished"
  :excused      => "excused"
  :stopped      => "stopped"
}

spec fn AnswerReport.is_right_for(self, question: Question, answer: Degrees) -> Bool {
  @route.shows(question.route)
    and @facing == question.facing.name
    and @pointed == answer
    and (question.facing.bearing + @map_angle) % 360 == question.map_bearing
    and (question.facing.bearing + @walked_angle) % 360 == question.walked_bearing
    and is_miss_by(@map_error, question.facing.bearing + answer, question.map_bearing)
    and is_miss_by(@walked_error, question.facing.bearing + answer, question.walked_bearing)
    and @is_control == true_or_none(question.kind is :control)
}

pub fn report_answers(maze: Maze, session: Session) -> List<AnswerReport> {
  List.filled_by(session.answers.size, i => {
    report_answer(maze, session.questions[i], session.answers[i])
  })
}

pub fn report_answer(maze: Maze, question: Question, answer: Degrees) -> AnswerReport {
  claim result.is_right_for(question, answer)

  errors = question.errors(answer)
  AnswerReport {
    route: report_route(maze, question.route),
    facing: question.facing.name,
    pointed: answer,
    map_angle: question.facing.angle_to(question.map_bearing),
    walked_angle: question.facing.angle_to(question.walked_bearing),
    map_error: errors.map,
    walked_error: errors.walked,
    is_control: true_or_none(question.kind is :control),
  }
}

spec fn SearchReport.is_right_for(self, search: Search) -> Bool {
  @from == search.from.name
    and @to == search.to.name
    and @steps == search.steps
    and @shortest == search.shortest
    and @shortest_ordinary == search.shortest_ordinary
    and @was_direct == (search.steps <= search.shortest_ordinary + 2)
}

fn report_search(search: Search) -> SearchReport {
  claim result.is_right_for(search)

  SearchReport {
    from: search.from.name,
    to: search.to.name,
    steps: search.steps,
    shortest: search.shortest,
    shortest_ordinary: search.shortest_ordinary,
    was_direct: search.was_direct(),
  }
}

// True if this is the errors' mean to the nearest tenth of a degree, or there's nothing to average.
spec fn is_mean_of(reported: Mean?, errors: [Gap]) -> Bool {
  tenths = reported?.units else return errors.is_empty()
  not errors.is_empty() and 2 * (tenths * errors.size - 10 * errors.sum()).abs() <= errors.size
}

pub fn mean(errors: [Gap]) -> Mean? {
  claim is_mean_of(result, errors)

  if errors.is_empty() { return none }
  Mean.units(10 * errors.sum()).div(errors.size, :half_up)
}

spec fn RouteReport.shows(self, route: Route) -> Bool {
  @from == route.from.name
    and @to == route.to.name
    and @moves == spell(route.moves)
    and @was_led == true_or_none(route.was_led)
}

spec fn RouteReport.shows_the_end_of(self, walked: Trail) -> Bool {
  @from == walked.last_landmark().name
    and @to is none
    and @moves == spell(walked.moves_since_landmark)
    and @was_led == true_or_none(walked.was_last_step_led)
}

spec fn are_routes_of(reported: [RouteReport], walked: Trail) -> Bool {
  reported.size == walked.routes.size + min(walked.moves_since_landmark.size, 1)
    and every i, report in reported {
      if walked.routes.get(i) is some(route) {
        report.shows(route)
      } else {
        report.shows_the_end_of(walked)
      }
    }
}

fn report_routes(maze: Maze, walked: Trail) -> List<RouteReport> {
  claim are_routes_of(result, walked)

  var routes = walked.routes.map(route => report_route(maze, route))
  if not walked.moves_since_landmark.is_empty() {
    routes.push(RouteReport {
      from: walked.last_landmark().name,
      to: none,
      moves: spell(walked.moves_since_landmark),
      joins_at: joins_crossed(maze, walked.last_landmark(), walked.moves_since_landmark),
      was_led: true_or_none(walked.was_last_step_led),
    })
  }

  routes
}

fn report_route(maze: Maze, route: Route) -> RouteReport {
  claim result.shows(route)

  RouteReport {
    from: route.from.name,
    to: route.to.name,
    moves: spell(route.moves),
    joins_at: joins_crossed(maze, route.from, route.moves),
    was_led: true_or_none(route.was_led),
  }
}

// A field that's none is left out of the JSON.
fn true_or_none(flag: Bool) -> Bool? {
  claim (result == true) == flag and result != false

  if flag { true } else { none }
}

fn spell(moves: [Way]) -> Text { moves.map(way => way.name).join(" ") }
