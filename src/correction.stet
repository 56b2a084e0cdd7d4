// A resident's word that their stay began or ended at another time than was recorded.

pub type End = from | until

// `position` is the stay's place in its timeline.
pub data Correction { position: Int, end: End, date: Moment }

// A correction that would lengthen a stay, and so waits for the operator.
pub data OpenRequest { wanted: Correction, id: Text, requested_at: Moment }

pub fn OpenRequest.date_for(self, end: End) -> Moment? {
  if @wanted.end == end { @wanted.date } else { none }
}
