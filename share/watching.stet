// How many of each machine's latest batches the overview looks at.
pub const recent_batches = 30
