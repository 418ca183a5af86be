// The saved data: everyone who has been enrolled, and their sessions.
import sha256
import server/saved_state
import server/store
import ./layout
import ./refusal { Refusal }
import ./session { Session }

const max_participants = 10_000

const name_characters = ascii_set_where(c => c is 'a'..='z' | 'A'..='Z' | '0'..='9' | '-' | '_')

// The lab's label for a participant.
pub type Name = Text where 1 <= it.size <= 40 and it.bytes.all(c => name_characters.has(c))

// Whoever has the code can take part under this participant's name.
pub data Participant { code: Text, session: Session }

pub type State {
  pub readonly participants: store.Table<Name, Participant> =
    store.Table(max_rows: max_participants),

  // Codes are looked up by their hashes, so the time that a lookup takes says nothing about them.
  names_by_code: store.Table<[u8; 32], Name> = store.Table(max_rows: max_participants),

  maze_drawing: Text = "",  // The maze that these participants were enrolled in.
}

pub State is store.Tables

pub const database = saved_state.Database<State>.new()

pub State is saved_state.Stored {
  // This runs after every change, and nothing is saved if a rule is broken. It's also proved that
  // no change breaks one.
  fn rules(before: State, after: State, edit tx: saved_state.Tx) {
    only_adds = after.participants.all_changes(before.participants, (_, earlier, later) => {
      match (earlier, later) {
        (none, _) => true
        (some(_), none) => false
        (some(was), some(now)) => was.code == now.code and continues(was.session, now.session)
      }
    })

    kept_only_adds =
      tx.keeps_rule("what a participant has done is never changed or removed", only_adds)
    proved require kept_only_adds

    stays_put = after.participants.all_changes(before.participants, (_, earlier, later) => {
      match (earlier, later) {
        (some(was), some(now)) =>
          was.session.questions.is_empty() or was.session.trail == now.session.trail
        else => true
      }
    })

    kept_stays_put = tx.keeps_rule("nobody moves once the pointing has begun", stays_put)
    proved require kept_stays_put

    stays_stopped = after.participants.all_changes(before.participants, (_, earlier, later) => {
      match (earlier, later) {
        (some(was), some(now)) => was.session.phase is not :stopped or was.session == now.session
        else => true
      }
    })

    kept_stays_stopped = tx.keeps_rule("a session that was stopped never changes", stays_stopped)
    proved require kept_stays_stopped
  }
}

fn continues(earlier: Session, later: Session) -> Bool {
  // The rule's proof shows that every change passes this test, and these say what passing means.
  claim if result {
    keeps_each(earlier.trail.all_moves(), later.trail.all_moves())
      and keeps_each(earlier.trail.routes, later.trail.routes)
      and keeps_each(earlier.searches, later.searches)
      and keeps_each(earlier.questions, later.questions)
      and keeps_each(earlier.answers, later.answers)
  }

  is_prefix(earlier.trail.all_moves(), later.trail.all_moves())
    and is_prefix(earlier.trail.routes, later.trail.routes)
    and is_prefix(earlier.searches, later.searches)
    and is_prefix(earlier.answers, later.answers)
    and (earlier.questions.is_empty() or earlier.questions == later.questions)
}

spec fn keeps_each<T: Exact + Equal>(earlier: [T], later: [T]) -> Bool {
  earlier.size <= later.size and every i, item in earlier { later[i] == item }
}

fn is_prefix<T: Equal>(start: [T], whole: [T]) -> Bool { whole.first_items(start.size) == start }

// Saved routes would be misread in any maze but the one that they were walked in.
pub fn State.suits_maze(self, drawing: Str) -> Bool {
  @participants.size() == 0 or @maze_drawing == drawing
}

pub type EnrollRefusal = name_taken | study_full

pub fn State.enroll(edit self, name: Name, take participant: Participant) {
  if @participants.has(name) { fail EnrollRefusal.name_taken }
  if @participants.size() >= max_participants { fail EnrollRefusal.study_full }
  @maze_drawing = layout.drawing
  @names_by_code.insert(sha256.sha256(participant.code), name)
  @participants.insert(name, participant)
}

pub fn State.name_for_code(self, code: Str) -> Name? { @names_by_code.get(sha256.sha256(code)) }

pub fn State.session_of(self, name: Name) -> Session {
  @participants.get(name)?.session else panic("a participant is never removed")
}

pub data UnknownName {}

// Stops the session as it is now, so a step or an answer that came just before is kept.
pub fn State.stop(edit self, name: Name) {
  claim succeeds
    == ((old @participants).row(name) is some(was)
      and was.session.phase is :exploring | :searching(_) | :following(_) | :pointing)

  claim if succeeds {
    @participants.row(name) is some(now) and now.session.phase is :stopped
  }

  // They lose nothing that they did, and nobody else is touched.
  claim if (old @participants).row(name) is some(was) {
    @participants.row(name) is some(now) and have_the_same_record(was.session, now.session)
  }

  claim @participants.differs_only_at(old @participants, name)

  var participant = @participants.get(name) else fail UnknownName {}
  participant.session.stop()
  @participants.put(name, participant)
}

spec fn have_the_same_record(one: Session, other: Session) -> Bool {
  one.trail == other.trail
    and one.searches == other.searches
    and one.questions == other.questions
    and one.answers == other.answers
}

// A command is a response to what the participant last saw. So it's refused if the session has
// moved on since then, as when the same code is in use on two connections.
pub fn State.change_session<T, E>(
  edit self,
  name: Name,
  progress_seen: Int,
  change: fn(edit Session) -> T fails E,
) -> T fails Refusal | E {
  claim if succeeds {
    (old @participants).row(name) is some(was) and was.session.progress() == progress_seen
  }

  claim @participants.differs_only_at(old @participants, name)

  var participant = @participants.get(name) else panic("a participant is never removed")
  if participant.session.progress() != progress_seen { fail Refusal.out_of_date }
  outcome = change(edit participant.session)
  @participants.put(name, participant)
  outcome
}
