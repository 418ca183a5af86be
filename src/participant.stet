// The participant's side of the dialogue.
import server/rules
import server/saved_state { Database }
import ./compass { Degrees, Way }
import ./layout { study_maze }
import ./maze { Maze }
import ./narrator { News }
import ./refusal { Refusal }
import ./session { Session }
import ./state { database, Name, State }

// An answer that comes sooner than this was typed before its question was read.
const min_reading_time = 1s

// A participant who has signed in.
pub type Visit {
  name: Name,
  shown: Session,        // The session as this connection last described it.
  asked: Asked? = none,  // The latest question that has been sent on this connection.
}

// A question's place in the series, and when it was first sent.
data Asked { index: Size, at: MonotonicTime }

// When a line was read, and whether it came before the reply to the line before it was sent.
pub data Timing { at: MonotonicTime, is_typed_ahead: Bool }

pub fn sign_in(code: Str) -> Visit? {
  saved = database.state()
  name = try saved.name_for_code(code)
  Visit { name, shown: saved.session_of(name) }
}

pub fn Visit.opening(self) -> Text {
  // Like every later reply, it's the narrator's words and nothing more.
  claim result == narrator.introduce(@shown.prompt(study_maze))

  narrator.introduce(@shown.prompt(study_maze))
}

// True if the latest reply has a question that this connection hasn't been sent before.
pub fn Visit.has_new_question(self) -> Bool {
  @shown.phase is :pointing and @asked?.index != @shown.answers.size
}

pub fn Visit.note_question_sent(edit self, at: MonotonicTime) {
  // Showing a question again doesn't restart its second.
  proved require @has_new_question()

  @asked = Asked { index: @shown.answers.size, at }
}

pub fn Visit.respond(edit self, command: Str, arguments: [Text], timing: Timing) -> Text {
  // The reply is the narrator's words and nothing more, and ends with the prompt that `shown` has.
  claim if succeeds {
    last Visit.obey returned news
      and result == narrator.describe_reply(news, @shown.prompt(study_maze))
  }

  news = @obey(command, arguments, timing)
  narrator.describe_reply(news, @shown.prompt(study_maze))
}

// A move or an answer gets the first of these refusals that applies:
// 1. `over`, if the lab has stopped the session.
// 2. `too_soon`, which is only for an answer.
// 3. `out_of_date`, if the session has moved on in another connection.
// 4. Whichever the session itself gives, such as `wall`.
fn Visit.obey(edit self, command: Str, arguments: [Text], timing: Timing) -> News {
  // The action that was typed is the only one that's taken, and its news is passed on as it is.
  claim before Visit.act(_, action) { action_for(command, arguments) == action }
  claim Visit.act.calls.size <= 1
  claim if succeeds and action_for(command, arguments) is not none {
    if Visit.act returned _ { Visit.act returned result } else { result is :refused(_) }
  }

  // No answer is saved for a question that the participant can't have read, and nothing else is
  // held back.
  claim before Visit.act(_, action) { action is :walk(_) or (old self).had_time_to_read(timing) }
  claim if succeeds and action_for(command, arguments) is some(action) {
    Visit.act called or (action is :point(_) and not (old self).had_time_to_read(timing))
  }

  // Someone who was stopped is told that it's over, whatever else was wrong with their action.
  claim if succeeds and action_for(command, arguments) is not none and result is :refused(refusal) {
    refusal is :over or @shown.phase is not :stopped
  }

  action = action_for(command, arguments) else return @look_again(command, arguments)
  if action is :point(_) and @is_too_soon(timing) { return @refuse(:too_soon) }
  @act(action) catch Refusal(refusal) { @refuse(refusal) }
}

// Every move or answer that's refused ends here.
fn Visit.refuse(edit self, refusal: Refusal) -> News {
  // Any other refusal came from the very session that was last shown, so it's shown again.
  if refusal is :too_soon | :out_of_date | :over { @catch_up() }
  :refused(if @shown.phase is :stopped { :over } else { refusal })
}

// A line that's neither a move nor an answer just shows the session as it is now.
fn Visit.look_again(edit self, command: Str, arguments: [Text]) -> News {
  @catch_up()
  match (command, arguments) {
    ("look" | "", []) => :looked
    ("help", []) => :asked_for_help
    ("point", _) => :refused(:not_an_angle)
    else => :refused(:not_a_command)
  }
}

fn Visit.catch_up(edit self) { @shown = database.state().session_of(@name) }

// True if the line wasn't typed ahead, and any question that's showing was sent a second before it.
spec fn Visit.had_time_to_read(self, timing: Timing) -> Bool {
  not timing.is_typed_ahead
    and if @shown.phase is :pointing {
      @asked is some(asked) and asked.index == @shown.answers.size and timing.at - asked.at >= 1s
    }
}

fn Visit.is_too_soon(self, timing: Timing) -> Bool {
  if timing.is_typed_ahead or @has_new_question() { return true }
  @shown.phase is :pointing and @asked is some(asked) and timing.at - asked.at < min_reading_time
}

// A command that changes the session.
pub type Action = walk(Way) | point(Degrees)

fn action_for(command: Str, arguments: [Text]) -> Action? {
  if command == "point" { return :point(try parse_angle(arguments)) }
  if arguments.is_empty() { :walk(try way_for(command)) } else { none }
}

pub fn Action.apply(self, edit session: Session, maze: Maze) -> News {
  // What the participant is told they did is what's recorded.
  claim if succeeds {
    match self {
      :walk(way) => result is :stepped(told, _)
        and told == way
        and session.trail.all_moves() == (old session).trail.all_moves() + [way]
      :point(answer) => result is :noted and session.answers == (old session).answers + [answer]
    }
  }

  // Someone who was stopped can do nothing more.
  claim if (old session).phase is :stopped {
    fails Refusal.over and identical(session, old session)
  }

  match self {
    :walk(way) => :stepped(way, session.walk(maze, way))
    :point(answer) => {
      session.point(answer)
      :noted
    }
  }
}

table way_for(command: Str) -> Way? {
  "forward" or "f" => :forward
  "left" or "l"    => :left
  "right" or "r"   => :right
  "back" or "b"    => :back
  else             => none
}

// Reads an angle from straight ahead. One that has no side is clockwise, so -90 and 270 are left.
fn parse_angle(words: [Text]) -> Degrees? {
  degrees = try (try words.first()).to_int()
  clockwise = match words[1..].map(word => way_for(word.lower_ascii())) {
    [] if -180 <= degrees <= 360 => degrees
    [some(:right)] if 0 <= degrees <= 180 => degrees
    [some(:left)] if 0 <= degrees <= 180 => -degrees
    else => return none
  }

  clockwise.floor_mod(360)
}

// Saves an action, and returns what came of it. It fails with a Refusal if the action is out of
// date or the session doesn't allow it.
fn Visit.act(edit self, action: Action) -> News {
  // Nothing is acknowledged until it's on disk, and nothing that was saved is called refused.
  claim if succeeds {
    result is not :refused(_)
      and last Database<State>.change<(News, Session)> returned saved
      and saved.0 == result
      and identical(saved.1, @shown)
  }

  claim if fails { Database.change never returned _ }

  // It acts on this participant's session, as they were last shown it.
  claim before State.change_session(_, name, progress_seen, _) {
    name == old @name and progress_seen == (old @shown).progress()
  }

  (news, after) = database.change(rules.no_caller(), (state, _) => {
    state.change_session(@name, @shown.progress(), session => {
      claim if succeeds {
        last Action.apply(action) returned told
          and told == result.0
          and identical(result.1, session)
      }

      outcome = action.apply(edit session, study_maze)
      (outcome, copy session)
    })
  })

  @shown = after
  news
}
