// What the scenes in this folder do to the server, as a participant or a researcher would. Each
// connection has a name, and stays open between calls.
import json
import server/scenarios { wait, write_bytes }
import ../compass { Way }
import ../layout { study_maze }
import ../main { lab_token }
import ../maze { Landmark, Maze }
import ../walker { four_tests, joinless_maze, Walker }

// ## Words that several scenes expect

pub const too_soon = "Refused: that came too soon. Read the question, then answer."
pub const closing_words = "That's the end of the study. Thank you for taking part."
pub const is_over = "Refused: your session is over.\n{closing_words}"

pub const header = "name,phase,finding,number,kind,from,to,was_led,"
  + "pointed,map_angle,walked_angle,map_error,walked_error"

// ## Sending and receiving

// Sends a line, and returns whatever comes back. After a fault, that may be nothing.
pub fn try_to_send(connection: Str, line: Str) -> Text {
  write_bytes(connection, "{line}\n", 10s).bytes().utf8_lossy()
}

// Sends a line, and returns its reply without the empty line that has to end it.
pub fn send(connection: Str, line: Str) -> Text {
  reply = try_to_send(connection, line)
  reply.strip_suffix("\n\n") else panic("a reply ends with an empty line: {reply}")
}

// Returns anything that comes within a second, without sending.
pub fn receive(connection: Str) -> Text {
  write_bytes(connection, "", 1s).bytes().utf8_lossy().trim_end()
}

pub fn connect(connection: Str) { expect receive(connection).starts_with("Welcome") }

// ## The lab

pub fn sign_in_to_lab(connection: Str, token: Str = lab_token) {
  connect(connection)
  expect send(connection, "lab {token}").starts_with("Commands:")
}

// Returns the participant's code.
pub fn enroll(connection: Str, name: Str) -> Text {
  reply = send(connection, "enroll {name}")
  reply.strip_prefix("Enrolled {name} with code ") else panic("not enrolled: {reply}")
}

// Enrolls someone on the connection lab-for-NAME, and signs them in on one that has their name.
// Returns their code.
pub fn begin(name: Str) -> Text {
  sign_in_to_lab("lab-for-{name}")
  code = enroll("lab-for-{name}", name)
  expect resume(name, code).contains("The corridor ends at a marble statue.")
  code
}

pub fn report_on(name: Str) -> Text { send("lab-for-{name}", "report {name}") }

pub fn stop(name: Str) {
  expect send("lab-for-{name}", "stop {name}") == "Stopped {name}."
}

// This opens a new connection, so it works after a restart too.
pub fn saved_answers(name: Str) -> List<Int> {
  sign_in_to_lab("reader")
  report = json.parse(send("reader", "report {name}"))
  answers = report.at("answers").as_list() else panic("a report has its answers")
  answers.map(it => it.at("pointed").int())
}

// ## Taking part

pub fn resume(connection: Str, code: Str) -> Text {
  connect(connection)
  send(connection, "begin {code}")
}

pub fn last_reply(replies: Str) -> Str {
  replies.split_text("\n\n").last() else panic("a split has a part")
}

// Types the moves ahead, and returns the reply to the last.
pub fn walk(connection: Str, ways: [Way]) -> Text {
  var reply = ""

  // The replies to more than this would arrive in parts.
  for part in ways.chunks(200) {
    reply = last_reply(send(connection, part.map(way => way.name).join("\n")))
  }

  reply
}

pub fn target_in(reply: Str) -> Landmark? {
  Landmark.all.first_where(it => reply.contains("Find the {it.name}"))
}

pub fn direction_in(reply: Str) -> Str? { (try reply.cut_text(" Next: ").1).strip_suffix(".") }

// Explores, and then goes to each target by a shortest way in `known`. Returns the last reply.
// With `has_four_tests`, the only direct routes of their exploring are those of `four_tests`.
pub fn explore_and_search(connection: Str, known: Maze, has_four_tests: Bool = false) -> Text {
  var walker = Walker(study_maze)
  ways = if has_four_tests { walker.explore_with(four_tests) } else { walker.explore() }
  var reply = walk(connection, ways)
  walker.maze = known
  for _ in 0..20 {
    target = target_in(reply) else break
    reply = walk(connection, walker.go_to(target))
    expect reply.contains("You found the {target.name}! That was a good route.")
  }

  reply
}

// Follows the directions in this reply and the later ones, until there are no more or a reply has
// the words `until`. Leaves the last in `reply`, and returns how many led walks were finished.
pub fn follow_directions(connection: Str, edit reply: Text, until: Str? = none) -> Int {
  var walks = 0
  while direction_in(reply) is some(direction) {
    if until is some(words) and reply.contains(words) { break }
    reply = send(connection, direction)
    walks += reply.count("You've reached the")
    expect reply.starts_with("You ") and walks <= 16
  }

  walks
}

// Returns the reply that has the first question, as soon as it has come.
pub fn reach_the_pointing(
  connection: Str,
  known: Maze = study_maze,
  has_four_tests: Bool = false,
) -> Text {
  var reply = explore_and_search(connection, known, has_four_tests)
  _ = follow_directions(connection, edit reply)
  expect reply.contains("Question 1 of")
  reply
}

pub fn read_the_question() { wait(1s) }

// Gets someone ready to answer their first question, and returns the reply that has it.
pub fn learn(connection: Str) -> Text {
  reply = reach_the_pointing(connection)
  read_the_question()
  reply
}

pub fn answer(connection: Str, angle: Str) -> Text {
  read_the_question()
  send(connection, "point {angle}")
}

// Enrolls people who avoid the joins until one is about to be led as wanted. Returns their name and
// their code.
pub fn find_someone_led(from: Str, to: Str) -> (Text, Text) {
  wanted = "{from}. Exits: back.\nFollow the directions to the {to}."
  for i in 0..30 {
    name = "p{i}"
    code = begin(name)
    var reply = explore_and_search(name, joinless_maze)
    _ = follow_directions(name, edit reply, until: wanted)
    if reply.contains(wanted) { return (name, code) }
  }

  panic("nobody was led from the {from} to the {to}")
}
