// The researchers' side of the dialogue.
import codec
import net
import server/auth_throttle
import server/config
import server/rules
import ./layout { study_maze }
import ./session { Session }
import ./state { database, EnrollRefusal, Name, Participant }

pub const help = "Commands: enroll NAME, quit."

// Only `sign_in` can make one, so nobody reaches the lab's commands without a token.
pub check Researcher {}

pub fn sign_in(socket: net.Conn, token: Str, tokens: config.Tokens) -> Researcher? {
  match auth_throttle.verify_token_text(socket, token, tokens) {
    :valid(_) => Researcher {}
    :invalid | :try_later => none
  }
}

pub fn Researcher.respond(self, command: Str, arguments: [Text]) -> Text {
  match (command, arguments) {
    ("enroll", [name]) => enroll(name)
    ("help", []) => help
    else => "Refused: that isn't a command. {help}"
  }
}

fn enroll(word: Str) -> Text {
  name = Name.of(word) else return "Refused: a name is 1 to 40 letters, digits, - or _."
  code = codec.hex(Random.bytes(16))
  seed = Random.bytes(8).load_le64(0)
  participant = Participant { code, session: Session(study_maze, seed) }
  database.change(
    rules.no_caller(),
    (state, _) => state.enroll(name, participant),
  ) catch EnrollRefusal(refusal) {
    return match refusal {
      :name_taken => "Refused: {name} is already enrolled."
      :study_full => "Refused: the study is full."
    }
  }

  "Enrolled {name} with code {code}"
}
