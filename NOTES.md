# Notes

## Open questions
- **Who decides a disputed claim?** SPEC.md doesn't say. Here the resident can concede, the claimant
  can withdraw, and otherwise the service's operator rules. A landlord can't, since a landlord who
  could end a stay could take over the heating. Silence never ends a stay either, since the resident
  may be in hospital. Should an unanswered claim win after some weeks?
- **What about a move that nobody reports?** The service only learns of it when the newcomer claims
  the thermostat or the landlord reports the home vacant. Readings until then stay with the recorded
  holder.
- **Can a household have two residents?** Here one account holds a stay, and the others in the home
  are its guests, who can't see its history.
- **How long is history kept?** Here for good, and accounts can't be deleted.

## Rules that must always hold
1. Nobody sees a reading from someone else's period, even inside a daily or monthly total.
2. Wiring settings and frost protection survive every handover and reset, and no setting lets the
   home fall below the frost temperature.
3. A landlord controls the temperature only while the home is recorded as vacant.
4. When I move in, the last household's guests, integrations and settings are gone.
5. Nobody ends my stay by resetting the thermostat or entering its code. Only I can end it, or the
   operator in ruling on a dispute.
6. Nobody claims a thermostat without the code that's on its screen now.
