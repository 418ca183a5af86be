// Why a participant's command wasn't carried out. `Visit.obey` decides which one they're given.
pub type Refusal =
  // The line couldn't be understood.
  | not_a_command
  | not_an_angle

  // The move or the answer can't have been a response to the session as it stands.
  | too_soon
  | out_of_date

  // The session doesn't allow it.
  | wall
  | off_course
  | pointing
  | not_pointing
  | over
