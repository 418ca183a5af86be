// The table of the whole study, which has a line for each answer. README.md explains the columns.
import ./findings { Finding, finding_for }
import ./maze { Maze }
import ./report { AnswerReport, phase_name, report_answers }
import ./session { Phase, Session }

pub const header = "name,phase,finding,number,kind,from,to,was_led,"
  + "pointed,map_angle,walked_angle,map_error,walked_error"

// Returns one participant's lines. A whole report would take too long, since it has every route.
pub fn lines_for(maze: Maze, name: Str, session: Session) -> List<Text> {
  // Each answer has one line, in the order asked, with the report's values and finding.
  spec reported = report_answers(maze, session)
  spec due = finding_for(session.phase, session.searches, reported)
  claim result.size == session.answers.size
  claim every i, text in result { text == line(name, session.phase, due, i + 1, reported[i]) }

  answers = report_answers(maze, session)
  finding = finding_for(session.phase, session.searches, answers)
  List.filled_by(answers.size, i => line(name, session.phase, finding, i + 1, answers[i]))
}

// No value can have a comma, a space or a quote, so none needs escaping.
fn line(name: Str, phase: Phase, finding: Finding?, number: Int, answer: AnswerReport) -> Text {
  kind = if answer.is_control is none { "test" } else { "control" }
  to = answer.route.to else panic("a question is about a finished route")
  "{name},{phase_name(phase)},{finding?.name else ""},{number},{kind},"
    + "{answer.route.from},{to},{answer.route.was_led is not none},{answer.pointed},"
    + "{answer.map_angle},{answer.walked_angle},{answer.map_error},{answer.walked_error}"
}
