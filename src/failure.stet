// The ways that a run can fail. Each one holds the message for the user.
pub type Failure = bad_input(LogLine) | output_lost(LogLine)
