// The participant's side of the dialogue.
import error
import server/rules
import ./compass { Degrees, Way }
import ./layout { study_maze }
import ./narrator
import ./session { Refusal, Session }
import ./state { database, Name, OutOfDate }

// A participant who has signed in. `shown` is the session as this connection last described it.
pub type Visit { name: Name, shown: Session }

pub fn sign_in(code: Str) -> Visit? {
  saved = database.state()
  name = try saved.name_for_code(code)
  Visit { name, shown: saved.session_of(name) }
}

pub fn Visit.opening(self) -> Text { narrator.introduce(@shown.prompt(study_maze)) }

// Every reply ends by saying what the participant sees now, and what they should do.
pub fn Visit.respond(edit self, command: Str, arguments: [Text]) -> Text {
  if way_for(command) is some(way) and arguments.is_empty() {
    news = @act(session => narrator.describe_step(way, session.walk(study_maze, way)))

    return "{news}\n{@prompt()}"
  }

  if command == "point" and parse_angle(arguments) is some(answer) {
    news = @act(session => {
      session.point(answer)
      "Noted."
    })

    return "{news}\n{@prompt()}"
  }

  @catch_up()
  match (command, arguments) {
    ("look" | "", []) => @prompt()
    ("help", []) => @opening()
    ("point", _) => "Refused: that isn't an angle.\n{@prompt()}"
    else => "Refused: that isn't a command. Try help.\n{@prompt()}"
  }
}

table way_for(command: Str) -> Way? {
  "forward" or "f" => :forward
  "left" or "l"    => :left
  "right" or "r"   => :right
  "back" or "b"    => :back
  else             => none
}

// Reads an angle from straight ahead. One that has no side is clockwise, so -90 and 270 are left.
fn parse_angle(words: [Text]) -> Degrees? {
  degrees = try (try words.first()).to_int()
  clockwise = match words[1..].map(word => way_for(word.lower_ascii())) {
    [] if -180 <= degrees <= 360 => degrees
    [some(:right)] if 0 <= degrees <= 180 => degrees
    [some(:left)] if 0 <= degrees <= 180 => -degrees
    else => return none
  }

  clockwise.floor_mod(360)
}

fn Visit.prompt(self) -> Text { narrator.describe_prompt(@shown.prompt(study_maze)) }

fn Visit.catch_up(edit self) { @shown = database.state().session_of(@name) }

// Saves an action, and returns the words for what happened.
fn Visit.act(edit self, action: pure fn(edit Session) -> Text fails Refusal uses nothing) -> Text {
  (news, after) = database.change(rules.no_caller(), (state, _) => {
    state.change_session(@name, @shown.progress(), session => {
      words = action(edit session)
      (words, copy session)
    })
  }) catch e {
    match e {
      Refusal(refusal) => return narrator.describe_refusal(refusal)
      OutOfDate(_) => {
        @catch_up()
        return "Refused: your session has moved on in another connection."
      }
      error.Error(failure) => fail failure
    }
  }

  @shown = after
  news
}
