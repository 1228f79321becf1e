// What the command plans with when it's given no options.
import ./handover { Policy }

// A chain works at 2% of full sun, and is beaten by one that's 10% brighter.
pub const default_policy = Policy { minimum: 20_000, margin: 1000 }

pub const default_max_mirrors = 8
