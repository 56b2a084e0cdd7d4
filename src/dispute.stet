// Someone's word that the recorded resident has gone.
import codec
import json { Json }
import ./household { Person }

// A newcomer has entered the screen code, or the landlord says that the home is empty.
pub type Kind = rival_claim | vacancy_report

pub data Dispute { id: Text, kind: Kind, account: Text, name: Text, opened_at: Moment }
pub Dispute is Json

pub fn Dispute.new(id: Str, kind: Kind, by: Person, now: Moment) -> Dispute {
  claim result.kind == kind and result.account == by.id and result.opened_at == now

  Dispute { id, kind, account: by.id, name: by.name, opened_at: now }
}

pub fn new_id() -> Text { codec.hex(Random.bytes(16)) }
