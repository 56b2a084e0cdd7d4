# Reviews

Both reviews below have been answered. Their bugs are fixed, except that the limit on wrong codes
stays as it was, and README.md now gives it. The answer to question 14 is yes. The owner kept the
behavior that each of the other questions describes.

## 2027-01-08, at 7ba4b61
Two bugs. Neither loses data or shows anyone another household's readings.

### Bugs
**1. An account whose name is an email address can't be made a landlord, a guest or an installer.**
- Input: `POST /join` with the name `lee@example.com`, which gets 200. Then the installer who's at
  work sends `PUT …/landlord` with `{"name":"lee@example.com"}`.
- Right answer: 204, since that account exists and README.md puts no limit on names. If such names
  aren't wanted, `/join` has to refuse them.
- What it did: 404 `no_such_account`, "Nobody has that name." So did `POST …/guests`,
  `PUT /operator…/landlord` and `PUT /operator/installers/lee@example.com`, so the operator can't put
  it right. Yet an account like that logs in, moves in and is shown as `holder`, and joining under its
  name again gets 409 `taken`. Adding the guest still failed after 400 days and restarts. Such
  accounts may already hold stays and history.

**2. An account gets more than 20 refused codes in an hour.** This is minor, as a code has 60 bits.
- Input: one account sends 20 wrong codes to `POST /claims`, waits 185 seconds, and sends another.
- Right answer: 429. NOTES.md says "An account may have 20 tries refused in an hour."
- What it did: it tried the 21st code, and gave 403. At that pace the first hour has about 40 tries.
  After a restart, the same account had 20 more at once.

### For the owner to decide
Each was seen, follows from README.md or NOTES.md, and could hurt someone.
1. **Should a resident who left without a word keep the controls during a dispute?** Ann gets Bo's
   readings until he enters the code. After that she can still turn his heating off, and he gets 403.
   Until she concedes or the operator rules, the most that he can get is 19 °C, by a reset.
2. **Should whoever enters the code in a vacant home become its resident unasked?** A landlord's
   second account did, and had the readings and controls. The real tenant got only a dispute.
3. **Should a guest's entering the code be a rival claim?** It held back Ann's readings, and when she
   moved out they went to nobody. The guest got the home, and the landlord had no controls.
4. **Should an unanswered vacancy report cost a resident their readings?** Ann's `indoor` stayed at
   20 °C while the home reported 3 °C. When she moved out she lost everything since the report, which
   only a correction can bring back.
5. **Should a landlord's `indoor` come from before the last tenancy?** After a move-out, Lee was shown
   15 °C from the earlier vacancy when the latest reading was 2 °C. Only `measured_at` and the missing
   `lowest` give that away. This is the open question in NOTES.md.
6. **Should a resident be told of a request that would take their time?** Bo's periods showed nothing
   of Ann's. Once it was upheld, a reading that he'd had was hers.
7. **Should a one-minute stay block a correction for good?** After a visitor moved in and out, the
   operator got `bad_date` for the real tenant's earlier start.
8. **Should a new landlord have to accept?** Lee named the wrong account and got 403 for undoing it.
   That account set the vacant home to 35 °C.
9. **Should a thermostat's clock have any leeway?** A reading that ended under three seconds ahead of
   the server refused its whole batch, so a thermostat that doesn't retry loses those readings.
10. **Should a 19 °C target from an early build still hide a schedule?** After an upgrade, a home with
    a schedule of 23 °C heated to 19 °C.
11. **May a resident find out which account is the landlord's?** Adding it as a guest gets
    `is_landlord`, which isn't one of the two telling refusals that README.md allows.

### What was tried
All of it was on the built server over HTTP, with its clock shifted from outside.
- 428 random histories of 150 steps, against a model written from README.md and NOTES.md: moves,
  disputes, notices, corrections, landlords, guests, keys, schedules, resets, late readings and kills.
  Everyone's readings, totals and `indoor`, the periods and what it heats to all matched.
- Schedules in 598 time zones. The 13 that differed from tzdata 2025b are in Morocco, Canada and Cuba.
  They look like changes in the program's newer copy, 2026f, which there was no way to check.
- Sixteen callers with one code, a claim racing a move-out, repeats with an `Idempotency-Key`, keys on
  the wrong routes, a replaced key, an expired code, and a clock that was set back.
- Dates from year 0 to 9999, odd temperatures, times, names and cursors, and each list over 230 homes.
- The limits on guests, integrations and claims. With 1,000 periods and about 1,000 open requests, a
  write took 6 ms at most. Totals for a year of one-minute readings took 0.13 s.
- Data from the first saved layout opened correctly. With its journal cut short, it refused to start.

## 2027-01-08, a second review, at e43807f
Two more bugs. The first shows one household's readings to another, but only after the server's clock
has been wrong. The second is minor. The bugs above are still open, and the first of them applies to
names such as `Heat@Home` too, and not only to email addresses.

### Bugs
**1. Once a handover has happened with the clock ahead, later residents' readings go to someone else,
even after the clock is put right.**
- Input: on January 8, Ann lives in the home and has given notice for 30 days ahead. The server runs
  for three seconds with its clock 60 days ahead, which carries out her notice, and is restarted with
  the right time. Bo moves in, and the thermostat uploads 23 °C. Bo asks for his real `from`, and the
  operator upholds it. He moves out, Cat moves in, and the thermostat uploads 24 °C.
- Right answer: only Bo gets the 23, and only Cat the 24, by rules 1 and 8. README.md trusts the clock
  at a handover, which excuses ending Ann's stay. But it was right at each of Bo's and Cat's moves.
  NOTES.md says that a move counts from when the service hears of it or, if the clock has been set
  back, from the end of the latest stored reading. No reading was later than January 8.
- What it did: each of those three moves succeeded, and was dated March 9. Ann got the 23 and Bo got
  nothing, until the correction. Then Bo got Cat's 24 after he had moved out, and Cat got nothing.
- It needs no notice. In another home, Ann moved in with the clock a week ahead. With it put right,
  she moved out and Bo moved in. The landlord got the readings of both stays, and they got none.

**2. `measured_seconds` comes up short when readings' times have fractions of a second.**
- Input: upload readings for 10:00:00 to 10:05:00.500 and for 10:05:00.500 to 10:10:00, and ask for
  that day's usage. Both are accepted, and listed with those times.
- Right answer: 600. README.md says that a total is the sum of exactly the caller's own readings.
- What it did: 599. A whole day of five-minute readings, with milliseconds and no gaps, gave 86,263 in
  place of 86,400, as if the thermostat had been silent for over two minutes.

### For the owner to decide
Each was seen, and could hurt someone. The numbers go on from the list above.

12. **Should an operator's account be able to lose its rights?** After a restart with a new
    `OPERATOR_PASSWORD`, only the old password worked. A second operator got `is_operator` for
    demoting the first. The first then replaced a thermostat's key, fetched a code, claimed the home
    and upheld their own claim, all without being there.
13. **Should a resident be able to shut out someone who has their password?** No route changes a
    password, and logging out left the other session working. An account can't be deleted either.
14. **Should taking away an installer's approval end their installation?** The home went on heating
    to the 35 °C that Ivy had set. The landlord got 403 for the controls, and the operator 404 for
    signing off. A day later, Ivy could see a reading from after she had lost her approval.
15. **Should a resident be told who their landlord is?** An installer can name anyone. The resident's
    view doesn't show that there's a landlord, and she got 403 for removing one. That account can
    report her home vacant, and gets the controls when she leaves.
16. **Should `cool` follow a schedule that was saved for heating?** With a step of 12 °C, choosing
    `cool` with no target told the thermostat to cool the home to 12 °C.
17. **Should a one-minute reading have any leeway?** One of 59.999 seconds refused its whole batch, and
    so did a temperature of 20.25. This is like question 9.

### What was tried
All of it was on the built server over HTTP, with its clock shifted from outside. Nothing else failed.
- 10,000 notices due at the same moment, a third of them with a rival claim, and a kill partway. Each
  home changed hands once, to the right holder, within three seconds of the restart.
- 25 kills in the course of 1,600 full uploads. No accepted batch was lost, and none was saved in part.
- Files of readings that were cut short, missing or had a bit changed, a missing journal, a failed
  write, a second server on the same data, and a folder reached by a link or replaced while in use.
  None gave a wrong answer, though `/healthz` still said `ok` with the changed bit, as usage got 500.
- An upgrade from e762249 with an open claim, a dismissed report, a guest, a key and an installation.
- 7 million readings. A list of 200 homes, each with a day of one-minute readings, took under 0.2 s.
  Sixty callers at once asking for a year's totals all got them, and didn't hold up a thermostat.
- Months of using the hourly allowances in one home. A write there took about 0.1 s with 10,000
  periods, and 0.2 to 0.3 s with 6,000 open claims. Another home's took about 0.1 s at worst.
- Odd names in paths and bodies, odd zones, labels, ids and JSON, 250 replaced keys, and three
  households of 50 integrations, whose keys all got 401 after the move.
- Repeats of the writes that return a key or a code. Each gets 409 `already_done`, without the secret.
