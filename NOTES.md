# Notes

## Rules that must always hold
The top of src/main.stet says where each one is enforced, under the same name.

1. **Readings.** Nobody sees a reading from someone else's period, even inside a daily or monthly
   total, and no time ever belongs to two accounts. I get all of my own readings, and keep them after
   I leave, unless a correction takes their time out of my period. A dispute holds back those from
   after it opened, and a resident can't release them by closing a rival's claim.
2. **Indoor.** Each temperature that I'm shown in `indoor` is one that this thermostat reported, and
   `measured_at` is the end of the reading that gave `temperature`. Uploading an older reading never
   changes `temperature` or `measured_at`.
3. **Handovers.** Wiring settings and frost protection survive every handover and reset. When I move
   in, the last household's guests, integrations and settings are gone.
4. **Heating.** With the heating on, my home heats to my target, or else my schedule's present step,
   or else 19 °C. No setting lets it fall below the frost temperature.
5. **Controls.** Each caller has only the controls of their own period, so a landlord controls the
   temperature only while the home is recorded as vacant. A former resident, an ended guest or a
   stranger can't change my settings, my guests or who the landlord is.
6. **Privacy.** Nobody outside my household learns its settings, guests or integrations.
7. **Codes.** Nobody claims a thermostat without the code that's on its screen now.
8. **Stays.** Nobody ends my stay by resetting the thermostat or entering its code. Only I can end it,
   at once or by notice, or the operator in ruling on a dispute.
9. **Leaving.** I can always move out, and if I could have conceded to the one person claiming my
   home, they get it.
10. **Notice.** Only I can give or cancel my notice. It takes nothing from me before its time, and
    leaves my household no controls after it.
11. **Reports.** Once a vacancy report is dismissed, no landlord can open another on my stay for seven
    days, and a newcomer's claim is still heard.
12. **Dates.** Whatever the clock said before, my move counts from when I make it, or from the latest
    stored reading, and brings any later date back to that time. Otherwise my period's dates change
    only if I shorten my stay, or the operator upholds the very date that a resident asked for.
    Correcting a date never changes who has the controls, or what the thermostat does.
13. **Names.** Any name that `/join` accepts can be made a landlord, a guest or an installer.
14. **Approval.** Once an installer's approval is taken away, they hold no home as its installer, and
    get no later reading from that installation.

## Other rules
- **Callers.** A stranger to a thermostat gets 404, and someone with the wrong role gets 403. One
  account holds a stay, and the others in the home are its guests. Nobody has to accept being named a
  landlord or a guest. History is kept for good, and accounts can't be deleted.
- **A landlord** sees only the status, equipment and notice of an occupied home. They can't be its
  resident, guest or installer, so one who moves in first gives up being the landlord. Changing the
  landlord of a vacant home is a handover.
- **An installation** ends at sign-off, at the first claim, with its installer's approval or after 24
  hours. If the server is down when it falls due, the readings from then until it's back go to nobody.
  Taking approval away is one change, so it ends all of the account's installations or none. With tens
  of thousands under way, it runs out of time and gets 422.
- **A visit** lasts 24 hours, and gives no controls or history. It stays booked if its installer loses
  approval, but gives them nothing unless they're approved again.
- **A screen code** lasts ten minutes, and ends at its use, a newer code, a reset, a new key or a
  handover.
- **Disputes.** A vacancy report outlasts its landlord, since a sale says nothing of who lives there.
  Accepting one leaves the home vacant even if one claim is open, since that's how to turn down a
  doubtful claimant. A resident can't concede while two claims are open. When a stay ends, its other
  disputes lapse, and those claimants have to enter a new code. Repeating a dispute that's still open
  succeeds and changes nothing, even during the wait after another landlord's report was dismissed.
- **From a notice's time until the handover,** the home still shows as occupied and the stay as
  unfinished. The resident is a former holder, and gets 403 for entering the code. Their guests,
  integrations and visiting installer have no role. A claim that's made in that gap counts, so a first
  claimant wins the home, and a second one leaves it vacant for both to claim again.
- **Corrections.** Sending the date that a stay already has doesn't set `corrected_at`. A correction
  can't reach past another stay, even one that already has no time. A period's `id` tells nothing of
  how many periods other people have had.
- **Temperatures.** Frost protection is 4 to 12 °C, and a target is 5 to 35 °C. After a handover or a
  reset, a home that has no resident has only frost protection. So does one in `cool` with no target
  or schedule. Cooling stops 2 °C above the frost temperature.
- **Wiring** has to be able to heat, by `w`, or by `y` on a heat pump. Cooling takes `y`, or `ob` on a
  heat pump.
- **A reading** covers a minute to an hour, between registration and now, and overlaps no other. An
  exact repeat is ignored, and one bad reading refuses its whole batch.
- **`indoor`** takes a landlord's readings from their earlier vacancies too, so they start with the
  last of those. For guests and integrations it takes the whole present period, even the part before
  they were added, but not their resident's earlier stays.
- **After the clock has been set back,** a stored reading may end after now. It still counts in
  `indoor`, for `lowest` too. A dispute takes effect at its end, as a handover does, so the holder
  keeps all of theirs. A notice still ends their rights at its time, but leaves them the readings that
  were stored when they gave it. When a handover brings a date back, `corrected_at` is the clock's
  time, even if the handover counts from a later reading.

## Limits
- **Sizes.** There are at most 300 readings in a batch, 366 days in a usage request, 48 steps in a
  schedule, and 50 guests, 50 integrations and 20 open vacancy reports in a stay. While 20 or more
  rival claims are open, another has to wait until the latest is an hour old.
- **After 1,000 periods,** only the operator can change the landlord, and moving in or conceding has
  to wait until the last handover is an hour old, however its date has been corrected. If that
  handover was made with the clock ahead, the wait lasts until an hour after that future date, unless
  another handover comes first.
- **An `until` that was requested with the clock ahead** can be upheld though it's now in the future,
  unless another stay is in the way. That resident then gets the vacant home's readings until that
  date or the next handover.
- **What an earlier build saved** stands, even where this one wouldn't have saved it:
  - An approved installer with a name like `@ivy@work` stays approved, since every route refuses that
    name.
  - An installation whose installer had lost approval runs out its 24 hours, unless the operator takes
    the approval away again.
  - A request for a date before 1970 is listed until it's withdrawn, dismissed or replaced.
  - A stored target of 19 °C hides a schedule, until the resident saves the schedule again or sets the
    controls.
