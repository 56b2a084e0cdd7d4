// A resident's word that their stay began or ended at another time than was recorded.

pub type End = from | until

// `position` is the stay's place in its timeline.
pub data Correction { position: Int, end: End, date: Moment }
