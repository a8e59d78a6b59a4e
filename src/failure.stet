// The ways that a run can end early. Each holds the message for the user.
pub type Failure =
  | bad_input(Text)  // running it again won't help until something is mended
  | stopped(Text)    // the host or the disk let it down, and the next run can carry on
