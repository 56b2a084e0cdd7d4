// Who may do what.

// An account's rank is what the server library calls its role. Ordinary accounts have rank 0.
pub const installer_rank = 1
pub const operator_rank = 2

// The id under which the server library signs in whoever has this API key.
pub fn caller_of_key(key_id: Str) -> Text { "key:{key_id}" }
