# Notes

## Open questions
- **Should the operator be able to take approval away from a name like `@ivy@work`?** Earlier builds
  could approve a name that begins with `@` and has another. Every route now refuses that name, as the
  ticket says, so such an installer, if there is one, stays approved.
- **Should a ruling refuse an `until` that was requested with the clock ahead, and is now in the
  future?** It doesn't, unless another stay is in the way. That resident then gets the vacant home's
  readings until that date or the next handover.
- **Should the wait after 1,000 periods ignore a handover that's dated in the future?** It doesn't, so
  nobody can move in there until an hour after that date, unless another handover comes first.

## Rules that must always hold
1. Nobody sees a reading from someone else's period, even inside a daily or monthly total.
2. Wiring settings and frost protection survive every handover and reset, and no setting lets the
   home fall below the frost temperature.
3. A landlord controls the temperature only while the home is recorded as vacant.
4. When I move in, the last household's guests, integrations and settings are gone.
5. Nobody ends my stay by resetting the thermostat or entering its code. Only I can end it, at once
   or by notice, or the operator in ruling on a dispute.
6. Nobody claims a thermostat without the code that's on its screen now.
7. Each caller has only the controls of their own period. A former resident, an ended guest or a
   stranger can't change my settings, my guests or who the landlord is.
8. I get all of my own readings, and keep them after I leave, unless a correction takes their time
   out of my period. A dispute holds back those from after it opened, and a resident can't release
   them by closing a rival's claim.
9. Nobody outside my household learns its settings, guests or integrations.
10. I can always move out, and if I could have conceded to the one person claiming my home, they get
    it.
11. With the heating on, my home heats to my target, or else my schedule's present step, or else
    19 °C, and never to less than frost protection.
12. Once a vacancy report is dismissed, no landlord can open another on my stay for seven days, and a
    newcomer's claim is still heard.
13. My period's recorded dates change only if I shorten my stay, the operator upholds the very date
    that a resident asked for, or a handover brings a later date back to its own time. No time ever
    belongs to two accounts.
14. Correcting a date never changes who has the controls, or what the thermostat does.
15. Only I can give or cancel my notice. It takes nothing from me before its time, and leaves my
    household no controls after it.
16. Each temperature that I'm shown in `indoor` is one that this thermostat reported, and
    `measured_at` is the end of the reading that gave `temperature`.
17. Uploading a reading that's older than the one I'm shown never changes `temperature` or
    `measured_at`.
18. Whatever the clock said before, my move counts from when I make it, or from the latest stored
    reading, and leaves earlier periods no time after that.
19. Any name that `/join` accepts can be made a landlord, a guest or an installer.
20. Once an installer's approval is taken away, they hold no home as its installer, and get no later
    reading from that installation.

## Other rules
- The operator decides a dispute that nobody concedes or withdraws. Silence never ends a stay.
- A vacancy report outlasts its landlord, since a sale says nothing of who lives there. Readings that
  are still held back when a stay ends go to nobody, unless a correction for that time is upheld.
- Accepting a vacancy report leaves the home vacant even if one claim is open, since that's how to
  turn down a doubtful claimant.
- Without notice, a move counts from when the service hears of it, by its own clock. Readings until
  then stay with the recorded holder, unless the date is corrected.
- From a notice's time until the handover, the home still shows as occupied and the stay as
  unfinished. The resident is a former holder, and gets 403 for entering the code. Their guests,
  integrations and visiting installer have no role. The handover goes by the disputes open by then.
- A claim made between a notice's time and its handover counts. So a first claimant then wins the
  home, and a second one leaves it vacant for both to claim again.
- A period's `id` tells nothing of how many periods other people have had.
- Sending the date that a stay already has gets 200 and closes the request for that end, but doesn't
  set `corrected_at`.
- A correction can't reach past another stay, even one that already has no time.
- A request for a date before 1970 that an earlier build saved is listed as it was, until it's
  withdrawn, dismissed or replaced.
- One account holds a stay. The others in the home are its guests, who can't see its history.
- `indoor` never uses a reading that's someone else's, nobody's or held back. So a landlord starts
  with the last one from an earlier vacancy of theirs, and during a dispute the thermostat looks as if
  it had gone quiet.
- For `indoor`, the present period counts as its guests' and integrations' own, even the part before
  they were added. Their resident's earlier stays don't.
- If the server's clock has been set back, a stored reading that ends after now counts in `indoor`,
  for `lowest` too.
- History is kept for good, and accounts can't be deleted.
- A screen code lasts ten minutes, and ends at its use, a newer code, a reset or a handover.
- A stranger to a thermostat gets 404, and someone with the wrong role gets 403.
- After a handover or a reset, an occupied home heats to 19 °C, and any other has only frost
  protection.
- Frost protection is 4 to 12 °C, and a target is 5 to 35 °C. Cooling stops 2 °C above the frost
  temperature.
- A 19 °C target that an earlier build stored stands, even if it hides a schedule, until the resident
  saves the schedule again or sets the controls.
- In `cool` with no target or schedule, there's only frost protection.
- Wiring has to be able to heat, by `w`, or by `y` on a heat pump. Cooling takes `y`, or `ob` on a
  heat pump.
- The time zone is set once, at commissioning. Schedules and totals use it.
- An installation ends at sign-off, at the first claim, with its installer's approval or after 24
  hours. If the server is down when it falls due, the readings from then until it's back go to nobody.
- Taking approval away is one change, so it ends all of the account's installations or none. With
  tens of thousands under way, it runs out of time and gets 422.
- If an earlier build took the approval away, an installation that's still within its 24 hours goes
  on until the operator takes it away again.
- A visit lasts 24 hours, and gives no controls or history. It stays booked if its installer loses
  approval, but gives them nothing unless they're approved again.
- The landlord of an occupied home sees only its status and equipment. They can't be its resident,
  guest or installer, so one who moves in first gives up being the landlord.
- Changing the landlord of a vacant home is a handover. Nobody has to accept being named a landlord
  or a guest.
- When the resident enters the screen code, that dismisses a vacancy report, but not a rival claim.
- Repeating a dispute that's still open succeeds and changes nothing, even during the wait after
  another landlord's report was dismissed.
- A resident can't concede while two claims are open. When a stay ends, its other disputes lapse, and
  those claimants have to enter a new code.
- A reading covers a minute to an hour, between registration and now, and overlaps no other. An exact
  repeat is ignored. One bad reading refuses its whole batch.
- If a stored reading ends after now, a dispute takes effect at its end, as a handover does, so the
  holder keeps all of theirs. A notice still ends their rights at its time, but leaves them the
  readings that were stored when they gave it.
- When a handover brings a date back, `corrected_at` is the clock's time, even if the handover counts
  from a later reading.
- A reading counts toward the local day on which it begins. A day or month with none is left out.
- The limits are 300 readings in a batch, 366 days in a usage request, 48 steps in a schedule, and 50
  guests, 50 integrations and 20 open vacancy reports in a stay. While 20 or more rival claims are
  open, another has to wait until the latest is an hour old.
- After 1,000 periods, only the operator can change the landlord, and moving in or conceding has to
  wait until the last handover is an hour old, however its date has been corrected.
