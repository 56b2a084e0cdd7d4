// Who may do what.

// An account's rank is what the server library calls its role. Ordinary accounts have rank 0.
pub const installer_rank = 1
pub const operator_rank = 2
