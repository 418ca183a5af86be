// The saved data: everyone who has been enrolled.
import server/saved_state
import server/store

const max_participants = 10_000

const name_characters = ascii_set_where(c => c is 'a'..='z' | 'A'..='Z' | '0'..='9' | '-' | '_')

// The lab's label for a participant.
pub type Name = Text where 1 <= it.size <= 40 and it.bytes.all(c => name_characters.has(c))

// Whoever has the code can take part under this participant's name.
pub data Participant { code: Text }

pub type State {
  pub readonly participants: store.Table<Name, Participant> =
    store.Table(max_rows: max_participants),
}

pub State is store.Tables

pub const database = saved_state.Database<State>.new()

pub State is saved_state.Stored {
  fn rules(_before: State, _after: State, edit _tx: saved_state.Tx) {}
}

pub type EnrollRefusal = name_taken | study_full

pub fn State.enroll(edit self, name: Name, take participant: Participant) {
  if @participants.has(name) { fail EnrollRefusal.name_taken }
  if @participants.size() >= max_participants { fail EnrollRefusal.study_full }
  @participants.insert(name, participant)
}
