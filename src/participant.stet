// The participant's side of the dialogue.
import error
import server/rules
import server/saved_state { Database }
import ./compass { Degrees, Way }
import ./layout { study_maze }
import ./maze { Maze }
import ./narrator { News }
import ./session { Refusal, Session }
import ./state { database, Name, OutOfDate, State }

// An answer that comes sooner than this was typed before its question was read.
const min_reading_time = 1s

// A participant who has signed in.
pub type Visit {
  name: Name,
  shown: Session,        // The session as this connection last described it.
  asked: Asked? = none,  // The latest question that has been sent on this connection.
}

// A question's place in the series, and when it was first sent.
data Asked { index: Size, at: MonotonicTime }

// When a line was read, and whether it came before the reply to the line before it was sent.
pub data Timing { at: MonotonicTime, is_typed_ahead: Bool }

pub fn sign_in(code: Str) -> Visit? {
  saved = database.state()
  name = try saved.name_for_code(code)
  Visit { name, shown: saved.session_of(name) }
}

pub fn Visit.opening(self) -> Text {
  // Like every later reply, it's the narrator's words and nothing more.
  claim result == narrator.introduce(@shown.prompt(study_maze))

  narrator.introduce(@shown.prompt(study_maze))
}

// True if the latest reply has a question that this connection hasn't been sent before.
pub fn Visit.has_new_question(self) -> Bool {
  @shown.phase is :pointing and @asked?.index != @shown.answers.size
}

pub fn Visit.note_question_sent(edit self, at: MonotonicTime) {
  // Showing a question again doesn't restart its second.
  proved require @has_new_question()

  @asked = Asked { index: @shown.answers.size, at }
}

pub fn Visit.respond(edit self, command: Str, arguments: [Text], timing: Timing) -> Text {
  // The reply is the narrator's words and nothing more, and ends with the prompt that `shown` has.
  claim if succeeds {
    last Visit.obey returned news
      and result == narrator.describe_reply(news, @shown.prompt(study_maze))
  }

  news = @obey(command, arguments, timing)
  narrator.describe_reply(news, @shown.prompt(study_maze))
}

fn Visit.obey(edit self, command: Str, arguments: [Text], timing: Timing) -> News {
  // The action that was typed is the only one that's taken, and its news is passed on as it is.
  claim before Visit.act(_, action) { action_for(command, arguments) == action }
  claim Visit.act.calls.size <= 1
  claim if succeeds and action_for(command, arguments) is some(action) {
    Visit.act returned result or (action is :point(_) and not (old self).had_time_to_read(timing))
  }

  // No answer is saved for a question that the participant can't have read.
  claim before Visit.act(_, action) { action is :walk(_) or (old self).had_time_to_read(timing) }

  typed = action_for(command, arguments)
  is_too_soon = typed is some(:point(_)) and @is_too_soon(timing)
  if typed is some(action) and not is_too_soon { return @act(action) }

  @catch_up()
  if is_too_soon { return @unless_stopped(:answered_too_soon) }
  match (command, arguments) {
    ("look" | "", []) => :looked
    ("help", []) => :asked_for_help
    ("point", _) => :not_an_angle
    else => :not_a_command
  }
}

// True if the line wasn't typed ahead, and any question that's showing was sent a second before it.
spec fn Visit.had_time_to_read(self, timing: Timing) -> Bool {
  not timing.is_typed_ahead
    and if @shown.phase is :pointing {
      @asked is some(asked) and asked.index == @shown.answers.size and timing.at - asked.at >= 1s
    }
}

fn Visit.is_too_soon(self, timing: Timing) -> Bool {
  if timing.is_typed_ahead or @has_new_question() { return true }
  @shown.phase is :pointing and @asked is some(asked) and timing.at - asked.at < min_reading_time
}

// A command that changes the session.
pub type Action = walk(Way) | point(Degrees)

fn action_for(command: Str, arguments: [Text]) -> Action? {
  if command == "point" { return :point(try parse_angle(arguments)) }
  if arguments.is_empty() { :walk(try way_for(command)) } else { none }
}

pub fn Action.apply(self, edit session: Session, maze: Maze) -> News {
  // What the participant is told they did is what's recorded.
  claim if succeeds {
    match self {
      :walk(way) => result is :stepped(told, _)
        and told == way
        and session.trail.all_moves() == (old session).trail.all_moves() + [way]
      :point(answer) => result is :noted and session.answers == (old session).answers + [answer]
    }
  }

  // Someone who was stopped can do nothing more.
  claim if (old session).phase is :stopped {
    fails Refusal.over and identical(session, old session)
  }

  match self {
    :walk(way) => :stepped(way, session.walk(maze, way))
    :point(answer) => {
      session.point(answer)
      :noted
    }
  }
}

table way_for(command: Str) -> Way? {
  "forward" or "f" => :forward
  "left" or "l"    => :left
  "right" or "r"   => :right
  "back" or "b"    => :back
  else             => none
}

// Reads an angle from straight ahead. One that has no side is clockwise, so -90 and 270 are left.
fn parse_angle(words: [Text]) -> Degrees? {
  degrees = try (try words.first()).to_int()
  clockwise = match words[1..].map(word => way_for(word.lower_ascii())) {
    [] if -180 <= degrees <= 360 => degrees
    [some(:right)] if 0 <= degrees <= 180 => degrees
    [some(:left)] if 0 <= degrees <= 180 => -degrees
    else => return none
  }

  clockwise.floor_mod(360)
}

fn Visit.catch_up(edit self) { @shown = database.state().session_of(@name) }

// Someone who was stopped is told that it's over, whatever else was wrong with their action.
fn Visit.unless_stopped(self, refusal: News) -> News {
  if @shown.phase is :stopped { :refused(:over) } else { refusal }
}

// Saves an action, and returns what came of it.
fn Visit.act(edit self, action: Action) -> News {
  // Nothing is acknowledged until it's on disk, and nothing that was saved is called refused.
  claim if succeeds {
    if result is :refused(_) | :out_of_date {
      Database.change never returned _
    } else {
      last Database<State>.change<(News, Session)> returned saved
        and saved.0 == result
        and identical(saved.1, @shown)
    }
  }

  // It acts on this participant's session, as they were last shown it.
  claim before State.change_session(_, name, progress_seen, _) {
    name == old @name and progress_seen == (old @shown).progress()
  }

  (news, after) = database.change(rules.no_caller(), (state, _) => {
    state.change_session(@name, @shown.progress(), session => {
      claim if succeeds {
        last Action.apply(action) returned told
          and told == result.0
          and identical(result.1, session)
      }

      outcome = action.apply(edit session, study_maze)
      (outcome, copy session)
    })
  }) catch e {
    match e {
      Refusal(refusal) => {
        if refusal is :over { @catch_up() }  // The lab may have stopped them since the last reply.
        return :refused(refusal)
      }
      OutOfDate(_) => {
        @catch_up()
        return @unless_stopped(:out_of_date)
      }
      error.Error(failure) => fail failure
    }
  }

  @shown = after
  news
}
