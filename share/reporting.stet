// How long a hiker has in which to report a walk.
pub const days_to_report = 14
