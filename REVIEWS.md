# Reviews

## 2027-01-08, at 7ba4b61
Two bugs. Neither loses data or shows anyone another household's readings.

### Bugs
**1. An account whose name is an email address can't be made a landlord, a guest or an installer.**
- Input: `POST /join` with the name `lee@example.com`, which gets 200. Then the installer who's at
  work sends `PUT …/landlord` with `{"name":"lee@example.com"}`.
- Right answer: 204, since that account exists and README.md puts no limit on names. If such names
  aren't wanted, `/join` has to refuse them.
- What it did: 404 `no_such_account`, "Nobody has that name." So did `POST …/guests`,
  `PUT /operator…/landlord` and `PUT /operator/installers/lee@example.com`, so the operator can't put
  it right. Yet an account like that logs in, moves in and is shown as `holder`, and joining under its
  name again gets 409 `taken`. Adding the guest still failed after 400 days and restarts. Such
  accounts may already hold stays and history.

**2. An account gets more than 20 refused codes in an hour.** This is minor, as a code has 60 bits.
- Input: one account sends 20 wrong codes to `POST /claims`, waits 185 seconds, and sends another.
- Right answer: 429. NOTES.md says "An account may have 20 tries refused in an hour."
- What it did: it tried the 21st code, and gave 403. At that pace the first hour has about 40 tries.
  After a restart, the same account had 20 more at once.

### For the owner to decide
Each was seen, follows from README.md or NOTES.md, and could hurt someone.
1. **Should a resident who left without a word keep the controls during a dispute?** Ann gets Bo's
   readings until he enters the code. After that she can still turn his heating off, and he gets 403.
   Until she concedes or the operator rules, the most that he can get is 19 °C, by a reset.
2. **Should whoever enters the code in a vacant home become its resident unasked?** A landlord's
   second account did, and had the readings and controls. The real tenant got only a dispute.
3. **Should a guest's entering the code be a rival claim?** It held back Ann's readings, and when she
   moved out they went to nobody. The guest got the home, and the landlord had no controls.
4. **Should an unanswered vacancy report cost a resident their readings?** Ann's `indoor` stayed at
   20 °C while the home reported 3 °C. When she moved out she lost everything since the report, which
   only a correction can bring back.
5. **Should a landlord's `indoor` come from before the last tenancy?** After a move-out, Lee was shown
   15 °C from the earlier vacancy when the latest reading was 2 °C. Only `measured_at` and the missing
   `lowest` give that away. This is the open question in NOTES.md.
6. **Should a resident be told of a request that would take their time?** Bo's periods showed nothing
   of Ann's. Once it was upheld, a reading that he'd had was hers.
7. **Should a one-minute stay block a correction for good?** After a visitor moved in and out, the
   operator got `bad_date` for the real tenant's earlier start.
8. **Should a new landlord have to accept?** Lee named the wrong account and got 403 for undoing it.
   That account set the vacant home to 35 °C.
9. **Should a thermostat's clock have any leeway?** A reading that ended under three seconds ahead of
   the server refused its whole batch, so a thermostat that doesn't retry loses those readings.
10. **Should a 19 °C target from an early build still hide a schedule?** After an upgrade, a home with
    a schedule of 23 °C heated to 19 °C.
11. **May a resident find out which account is the landlord's?** Adding it as a guest gets
    `is_landlord`, which isn't one of the two telling refusals that README.md allows.

### What was tried
All of it was on the built server over HTTP, with its clock shifted from outside.
- 428 random histories of 150 steps, against a model written from README.md and NOTES.md: moves,
  disputes, notices, corrections, landlords, guests, keys, schedules, resets, late readings and kills.
  Everyone's readings, totals and `indoor`, the periods and what it heats to all matched.
- Schedules in 598 time zones. The 13 that differed from tzdata 2025b are in Morocco, Canada and Cuba.
  They look like changes in the program's newer copy, 2026f, which there was no way to check.
- Sixteen callers with one code, a claim racing a move-out, repeats with an `Idempotency-Key`, keys on
  the wrong routes, a replaced key, an expired code, and a clock that was set back.
- Dates from year 0 to 9999, odd temperatures, times, names and cursors, and each list over 230 homes.
- The limits on guests, integrations and claims. With 1,000 periods and about 1,000 open requests, a
  write took 6 ms at most. Totals for a year of one-minute readings took 0.13 s.
- Data from the first saved layout opened correctly. With its journal cut short, it refused to start.
