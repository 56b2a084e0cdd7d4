// Someone's word that the recorded resident has gone.
import json { Json }

// A newcomer has entered the screen code, or the landlord says that the home is empty.
pub type Kind = rival_claim | vacancy_report

pub data Dispute { id: Text, kind: Kind, account: Text, name: Text, opened_at: Moment }
pub Dispute is Json
