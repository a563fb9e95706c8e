// How long a hiker has in which to report a walk.
pub const days_to_report = 14

// The code with which the server refuses a form that it has saved before.
pub const already_saved = "already_saved"
