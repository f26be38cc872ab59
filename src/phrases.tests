// The referee's words that several tests expect. They're written out, and not taken from the code.

pub const accepted_f6 = "Accepted: Bob claimed f6."

pub const offer = "Or answer this mail with just the Claim line."

pub const no_version =
  `Rejected: The move names no board version. It needs a line such as "Version: 3".`

pub const no_cell =
  `Rejected: The move names no cell. It needs a line such as "Claim: c4", with nothing else on it.`

pub const only_quoted =
  "Rejected: The only move in the message is in quoted text, so it wasn't played. "
    + "To move, write it at the top."

// These two are as `answers_in` lists them. They answer no message, so there's no ID before the
// space.
pub const reminder = " Reminder: it's your turn."
pub const missed = " Ann missed a turn."
