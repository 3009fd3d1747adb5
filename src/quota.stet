// How much a subcontractor's people can save, so that they can't fill the server's memory or make a
// screen too large to open. Both are far above any real need, and the office is held to neither.

// Ten a year, for fifty years.
pub const max_policies = 500

// Each revision of a policy is an entry in its history.
pub const max_revisions = 50
