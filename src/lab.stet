// The researchers' side of the dialogue.
import codec
import cores
import error
import json
import net
import server/auth_throttle
import server/config
import server/rules
import server/saved_state { Database }
import ./layout { study_maze }
import ./refusal { Refusal }
import ./report { phase_name, Report }
import ./results
import ./session { Session }
import ./state { database, EnrollRefusal, Name, Participant, State, UnknownName }

pub const help = "Commands: enroll NAME, list, report NAME, results, stop NAME, quit."
const unknown_name = "Refused: nobody has that name."

// Only `sign_in` can make one, so nobody reaches the lab's commands without a token.
pub check Researcher {}

pub fn sign_in(socket: net.Conn, token: Str, tokens: config.Tokens) -> Researcher? {
  // The token that was typed has to be one of the lab's, and any of those will do.
  claim auth_throttle.verify_token_text(token: token, tokens: tokens) called
  claim (result is not none)
    == (auth_throttle.verify_token_text(token: token, tokens: tokens) returned :valid(_))

  match auth_throttle.verify_token_text(socket, token, tokens) {
    :valid(_) => Researcher {}
    :invalid | :try_later => none
  }
}

pub fn Researcher.respond(self, command: Str, arguments: [Text]) -> Text {
  match (command, arguments) {
    ("enroll", [name]) => enroll(name)
    ("list", []) => list()
    ("report", [name]) => report_on(name)
    ("results", []) => study_table()
    ("stop", [name]) => stop(name)
    ("help", []) => help
    else => "Refused: that isn't a command. {help}"
  }
}

fn enroll(word: Str) -> Text {
  // A code can't be guessed, since it's nothing but 16 random bytes.
  claim before State.enroll(_, _, enrolled) {
    any Random.bytes(size) returned bytes { size == 16 and enrolled.code == codec.hex(bytes) }
  }

  name = Name.of(word) else return "Refused: a name is 1 to 40 letters, digits, - or _."
  code = codec.hex(Random.bytes(16))
  seed = Random.bytes(8).load_le64(0)
  participant = Participant { code, session: Session(study_maze, seed) }
  database.change(
    rules.no_caller(),
    (state, _) => state.enroll(name, participant),
  ) catch EnrollRefusal(refusal) {
    return match refusal {
      :name_taken => "Refused: {name} is already enrolled."
      :study_full => "Refused: the study is full."
    }
  }

  "Enrolled {name} with code {code}"
}

fn list() -> Text {
  lines = database.state().participants.all().map(row => {
    "{row.key()} {phase_name(row.value().session.phase)} {row.value().code}"
  })

  if lines.is_empty() { "Nobody is enrolled." } else { lines.join("\n") }
}

fn report_on(word: Str) -> Text {
  // A report is made from the saved session of the participant who was asked for.
  claim before Report.new(maze, reported, session) {
    reported == word
      and identical(maze, study_maze)
      and Name.of(word) is some(name)
      and last Database<State>.state returned saved
      and saved.participants.row(name) is some(participant)
      and identical(participant.session, session)
  }

  if Name.of(word) is some(name) and database.state().participants.get(name) is some(participant) {
    return json.encode(Report(study_maze, name, participant.session))
  }

  unknown_name
}

fn study_table() -> Text {
  // The state that's read here never changes, so the table shows the study at one moment, even
  // though people go on answering while it's made.
  saved = database.state()
  cores.compute(() => table_of(saved)) else "Refused: the server is busy. Try again."
}

fn table_of(saved: State) -> Text {
  var text = Text(results.header)
  for row in saved.participants.all() {
    for line in results.lines_for(study_maze, row.key(), row.value().session) {
      text.add("\n{line}")
    }
  }

  text
}

fn stop(word: Str) -> Text {
  // It stops the person who was named, and the lab is told so just if that has been saved.
  claim before State.stop(_, stopped) { stopped == word }
  claim if succeeds {
    if Database.change returned _ {
      result == "Stopped {word}."
    } else {
      result.starts_with("Refused:")
    }
  }

  name = Name.of(word) else return unknown_name
  database.change(rules.no_caller(), (state, _) => {
    claim if succeeds { State.stop returned _ }

    state.stop(name)
  }) catch e {
    match e {
      UnknownName(_) => return unknown_name
      Refusal(_) => return "Refused: {name}'s session is already over."
      error.Error(failure) => fail failure
    }
  }

  "Stopped {name}."
}
