# Thermostat Changing Hands

A smart thermostat stays on the wall when the people around it change. This HTTP service passes it
among installers, landlords and successive residents. At each move it gives the controls to whoever
has the home next, wipes the last household's settings, and keeps the wiring and frost protection.
Everyone sees only the readings from their own time in the home.

This page uses a few words in a fixed way:
- The **operator** runs the service. They register thermostats, approve installers and rule on
  disputes.
- A thermostat's life is cut into **periods**. A period's **holder** is the installer, a resident, or
  the landlord while the home is vacant. The holder has the controls, and keeps that period's history
  afterward.
- A **stay** is a resident's period.
- A **handover** ends one period and starts the next.
- A resident can share the controls with **guests**, who have accounts, and with **integrations**,
  which are programs that have a key. They can also book an installer for a **visit**.

You can [run it and try a move](#running-it), read [how it changes hands](#how-it-changes-hands),
look up [the API](#api), or see [what's proved and what's only tested](#whats-proved). NOTES.md has
the finer rules and the limits.

## Running it
Build the service and start it. The first build takes a few minutes.

```sh
stet build
OPERATOR_NAME=operator OPERATOR_PASSWORD='a long password' tmp/main
```

Those two settings create the operator's account. The service listens at `HOST` and `PORT`
(127.0.0.1:8080), and keeps its data in the folder `DATA` (data/). Before other machines call it, set
`HOSTS` to its names, and put TLS in front of it. No password can be changed, and no operator can be
removed.

### A first move
This example takes a thermostat from the factory to Ann, and then to Bo. Run its blocks in order in a
second terminal, against a service that has no data yet. It needs bash, curl and jq. The comments
that begin with `#>` show what it prints. Some versions of jq print 7 as 7.0.

First, everyone gets an account. The operator registers the thermostat and approves Ivy as an
installer. Ivy commissions it with the code on its screen, names Lee as the landlord, and signs off.

```sh
api() { curl -s -X "$2" "127.0.0.1:8080$3" -H "Authorization: Bearer $1" ${4:+--json} ${4:+"$4"}; }
token() { curl -s "127.0.0.1:8080/$1" -d "name=$2&password=a+long+password" | jq -r .token; }
code() { api "$device" POST /device/code | jq '{code}'; }
heats_to() { api "$device" GET /device/settings | jq .setpoints.heat_to; }
may_control() { api "$1" GET "$home" | jq '.may // [] | any(. == "set_temperature")'; }

operator=$(token login operator)
ivy=$(token join ivy); lee=$(token join lee); ann=$(token join ann)
gus=$(token join gus); bo=$(token join bo)

device=$(api "$operator" POST /operator/thermostats '{"serial":"T-1"}' | jq -r .key)
api "$operator" PUT /operator/installers/ivy '{"approved":true}'
form=$(code | jq '. + {time_zone: "Europe/Berlin",
  equipment: {wiring: {system: "conventional", terminals: ["r", "w"]}, frost_protection: 7}}')
home=/thermostats/$(api "$ivy" POST /installations "$form" | jq -r .id)
api "$ivy" PUT "$home/landlord" '{"name":"lee"}'
api "$ivy" POST "$home/sign-off"
```

Ann moves in by entering the code on the screen. She saves a schedule, and adds Gus as a guest. The
two of them have the controls, and the landlord doesn't.

```sh
api "$ann" POST /claims "$(code)" | jq -r .outcome                        #> moved_in
api "$ann" PUT "$home/schedule" '{"steps":[{"at":"07:00","target":22.5}]}'
api "$ann" POST "$home/guests" '{"name":"gus"}' | jq -r .name             #> gus
heats_to                                                                  #> 22.5
echo $(may_control "$ann") $(may_control "$gus") $(may_control "$lee")    #> true true false
```

Ann moves out. The home is vacant, so it's only kept from freezing, and Lee has the controls.

```sh
api "$ann" POST "$home/move-out"
heats_to                                                                  #> 7
echo $(may_control "$ann") $(may_control "$gus") $(may_control "$lee")    #> false false true
```

Bo moves in, and now only he has the controls. Ann's schedule and her guest are gone, and the wiring
and frost protection are as Ivy set them. Ann still has the history of her own stay.

```sh
api "$bo" POST /claims "$(code)" | jq -r .outcome                         #> moved_in
echo $(may_control "$ann") $(may_control "$lee") $(may_control "$bo")     #> false false true
heats_to                                                                  #> 19
api "$bo" GET "$home" | jq -c '{schedule: .comfort.schedule, guests}, .equipment'
#> {"schedule":[],"guests":[]}
#> {"wiring":{"system":"conventional","terminals":["r","w"]},"frost_protection":7}
api "$ann" PUT "$home/controls" '{"mode":"off"}' | jq -r .error           #> not_allowed
api "$ann" GET "$home/periods" | jq -r '.periods[].ending'                #> moved_out
```

## How it changes hands
The service tells a move from a reset or a dispute, and treats each as this table shows. A **rival
claim** is the dispute that a newcomer opens by entering the code in an occupied home. A **vacancy
report** is the one that a landlord opens.

| What happens | Who holds it next | Mode, target and schedule | Guests, integrations and visits | Wiring and frost protection |
|-|-|-|-|-|
| **Moving in:** someone enters the screen code, and there's no resident | They do | Wiped | Ended | Kept |
| **Moving out:** the resident says so, or their notice falls due | The one rival claimant, or else the landlord, if any | Wiped | Ended | Kept |
| **A reset,** after which the resident may enter the code again | No change | Wiped | Kept | Kept |
| **A dispute:** someone else enters the code, or the landlord reports the home vacant | No change | Kept | Kept | Kept |

A dispute becomes a move if the resident concedes it or the operator upholds it. Silence
never ends a stay. When the resident enters the screen code, that dismisses a vacancy report, but not
a rival claim. Readings are held back while a dispute is open. They go to the resident if it's
withdrawn or dismissed. If the stay ends, they go to nobody, unless a correction for that time is
upheld. A reading that spans a handover goes to nobody too.

Without notice, a move counts from when the service hears of it, by its own clock. Readings until
then stay with the recorded holder, unless the date is corrected.

Moving out with exactly one rival claim open concedes that claim. With none or several, or where the
concession would be refused, it leaves the home vacant.

For 168 hours after the resident's code or the operator dismisses a vacancy report, a new one on that
stay gets 409 `report_answered`, whoever is the landlord by then. Withdrawing a report starts no
wait, and rival claims never wait for it.

Taking an installer's approval away at once ends every installation that they have under way, just as
signing off would. Approving them again brings none back.

### Notice
A resident can give notice of the time at which they'll move out. They, the landlord and the operator
see it as `notice_at`. It survives resets and restarts, answers no dispute, and ends at any handover.
The handover may come a minute late, or wait for a stopped service. The household's rights still end
on time, and the readings in between go to nobody.

### Corrections
A present or former resident can correct the dates of their own stay, which are its `from` and its
`until`.

| The date | Reply | What happens |
|-|-|-|
| Is before 1970 in UTC, is in the future, is an unfinished stay's `until`, or leaves the stay no time | 409 `bad_date` | Nothing. An unfinished stay counts as running until now, its first open dispute or its notice, whichever is first |
| Doesn't lengthen the stay | 200, with the period | It takes effect, and the time given up goes to nobody |
| Lengthens it | 201, with a request | It waits for the operator in that period's `requests`, even through handovers |

Either of the last two replaces an open request for the same end of that stay.

Upholding a request sets its date, and cuts back the periods in its way. A vacancy or installation
that's wholly covered stays listed, with both ends at that date. If another stay would have no time,
or the date is before commissioning, the ruling gets 409 `bad_date` and the request stays open. The
same goes for a `from` that's no longer before its own stay's end, as can happen after a wrong clock.

Readings and totals follow the new dates, and each period whose dates changed shows `corrected_at`.
Controls, endings, disputes, waits and the thermostat's `period` stay as they were.

### A wrong clock
A handover takes effect now, or at the end of the latest stored reading if that's later, and never
before registration. Any period's `from` or `until` that's later is brought back to that time, and
the period shows `corrected_at`. One that's left with no time stays listed. No stored reading changes
hands by this.

Until the next handover, a wrong date stands unless it's corrected. So someone who moved in while the
clock was ahead gets no readings from before that date, unless the operator upholds an earlier `from`.

### How warm it is
Whoever has the controls is shown the home's settings as `comfort`. Beside that is `indoor`, which
says how warm the home is, unless there's no reading to show. So guests and integrations with
`may_control` get it too, though it opens no readings or usage to them.

| Field | Value |
|-|-|
| `temperature` | That of the reading which covers the latest time, however old it is |
| `measured_at` | That reading's `until` |
| `lowest` | The lowest of the readings that ended less than 24 hours ago. It's left out if there are none |

A reading counts only if it's wholly inside the present period or an earlier one of the caller's own,
and isn't held back. So a newcomer starts with no `indoor`, it stops at the time that a dispute opens,
and it follows a correction. A guest may notice those last two.

## API
Bodies are JSON, temperatures are in °C to one decimal place, and times are RFC 3339. Send a session
token or a key as a bearer token. A refusal has an `error` code and a `message`. A write can be
retried under an `Idempotency-Key` header. If its first reply had a key or a screen code, the repeat
gets 409 `already_done` without it. Below, `…` stands for `/thermostats/:id`.

| Route | Who | Body or query |
|-|-|-|
| `POST /join`, `/login`, `/logout` | Anyone | `name`, `password` |
| `GET /thermostats`, `GET …` | Anyone with a role there. `may` lists what they can do | `cursor`, `limit` |
| `POST /claims` | Any account | `code`. The `outcome` is `moved_in`, `reconnected` or `disputed` |
| `POST …/move-out` | Resident | |
| `PUT …/notice`, `DELETE …/notice` | Resident | `at`, within the next 366 days |
| `PUT …/controls` | Holder, guest, integration | `mode` (`off`, `heat` or `cool`), and a `target` to override the schedule. Leave it out to follow the schedule. `heat` with neither is 19 °C |
| `PUT …/schedule` | Holder | `steps`, each with `at` (as in `07:00`) and `target`. Unless there are none, this clears the controls' `target`. It leaves the mode alone |
| `GET …/periods` | Present or former holder | |
| `GET …/readings` | The same, or integration | `from`, `limit`. Pass `next` as `from` for more |
| `GET …/usage` | The same | `per` (`day` or `month`), and the dates `from` and `through`, by default this month |
| `POST …/periods/:id/corrections` | That stay's resident | Either `from` or `until` |
| `DELETE …/corrections/:id` | Whoever made the request | |
| `POST …/guests`, `DELETE …/guests/:id` | Resident | `name` |
| `POST …/integrations`, `DELETE …/integrations/:id` | Resident | `label`, `may_control`, `may_read_usage`, and `password` if they logged in over ten minutes ago. Returns a `key` |
| `PUT …/landlord` | Installer, landlord | `name`, or null for none |
| `POST …/vacancy-reports` | Landlord | |
| `POST …/disputes/:id/concession` | Resident | |
| `DELETE …/disputes/:id` | Whoever opened it | |
| `POST /installations` | Approved installer | `code`, `time_zone`, `equipment` |
| `PUT …/equipment` | Installer, visiting installer | `wiring`, `frost_protection` |
| `POST …/sign-off` | Installer | |
| `PUT …/visit`, `DELETE …/visit` | Resident, landlord of a vacant home | The installer's `name` |
| `POST /device/code`, `POST /device/reset` | Thermostat | |
| `GET /device/settings` | Thermostat, which polls it and erases its local data when `period` changes | |
| `POST /device/readings` | Thermostat | `readings`, each with `from`, `until`, `temperature`, `heating_seconds`, `cooling_seconds` |
| `POST /operator/thermostats` | Operator | `serial`. Returns the thermostat's `key` |
| `POST /operator…/key` | Operator | Replaces that key |
| `PUT /operator/installers/:name` | Operator | `approved` |
| `PUT /operator…/landlord` | Operator | `name` |
| `GET /operator/disputes`, `GET /operator/serials/:serial` | Operator | `cursor`. The record by serial also has all the `periods`, each with its `holder`'s name |
| `GET /operator/corrections` | Operator | `cursor`. Lists `corrections`, oldest first and 50 to a page, each with `id`, `thermostat`, `serial`, `resident`, `period`, `requested_at`, and `from` or `until` |
| `POST /operator…/disputes/:id/ruling`, `POST /operator…/corrections/:id/ruling` | Operator | `upheld` |
| `GET /healthz` | Anyone | |

A name can't have `@` after its first character, since the service can't check whose an address is.
`/join` refuses one with 400 `bad_name`. So does every route that names an account, after checking
the caller's rights, and whether or not the account exists. An account that already has such a name,
even an operator's, still logs in and keeps its stays and history.

A wiring's `system` is `conventional` or `heat_pump`. Its `terminals` are any of `r`, `rc`, `c`, `w`,
`w2`, `y`, `y2`, `g`, `ob` and `aux`.

In the operator's record of a thermostat, `reset_at` is its last reset in this period, and
`reconnected_at` is when the resident last entered the code again. `held_since` is the present
period's `from`, and so follows a correction.

Three refusals are allowed to tell a caller what they can't otherwise see. `is_holder` tells a landlord
that the account they named as the next landlord is the resident's or the installer's.
`too_many_disputes` tells a claimant or a landlord that at least 20 disputes of their kind are open.
`is_landlord` tells a caller which account is the landlord's.

An account may have 20 codes refused at once, and then one more every three minutes. Past that it
gets 429. A restart renews the 20.

## What's proved
`stet prove` shows that what's proved holds for every input. `stet test --scripts` runs the tests,
which try particular cases and generated ones.

In short, it's proved that the readings and totals which a caller asks for come only from their own
periods, that wiring and frost protection survive every handover, and that a landlord can't set the
temperature of an occupied home. Storing an upload correctly, local time, races and crashes are among
the things that are [only tested](#only-tested). In the lists below, the operator counts as an
approved installer.

### Proved of every change
These are proved for every route and job, and are checked again before each change is saved:
- **Controls.** Between handovers, only the holder changes the schedule, and only the holder, a
  present guest or an integration with `may_control` changes the mode and target. The thermostat can
  only put them back to their defaults. The landlord's account can't change them, or the equipment,
  in a home that isn't vacant.
- **Sharing.** Between handovers, only the resident changes the guests and integrations. Only the
  resident, or the landlord of a vacant home, books or cancels a visit, which lasts 24 hours at most.
- **The landlord** is changed only by the landlord, the operator or the installer who's still at work.
- **Equipment.** No handover changes the wiring or frost protection once they're set. Only an
  approved installer can, during their installation or visit. Nobody can change the time zone.
- **A handover** leaves no guest, integration, visit, comfort setting, dispute or screen code behind.
- **A stay** is ended only by its resident, by the service once their notice is due, or by the
  operator while it's disputed. It passes to someone who has a rival claim open, or the home becomes
  vacant under the same landlord. Only the operator chooses between claimants, and they can't vacate
  a home without a vacancy report.
- **A notice** is given, replaced or canceled only by the resident, before it's due, and for a time
  within 366 days. That leaves the household and the disputes alone. Any handover ends it. From its
  time until the handover, nobody changes the equipment, guests, integrations or visit, and only the
  thermostat changes the controls.
- **A stay's only rival claim** wins the home when the stay ends, unless the claimant has become the
  landlord or the wait after 1,000 periods applies. If a vacancy report is open too, the resident or
  the operator can accept that instead.
- **Other periods** end only when the caller commissions the thermostat or moves in, the installer
  signs off or has had 24 hours, the operator takes that installer's approval away, or the landlord
  changes. An installer's rights and readings end after those 24 hours in any case.
- **After 1,000 periods,** a handover has to come an hour after the last, unless it's the operator's
  doing, or a resident or installer is leaving the home vacant.
- **A dispute** is opened only in the caller's own name, and isn't backdated. While the stay lasts,
  it's closed only by whoever opened it, by the operator or, for a vacancy report, by the resident.
- **After a report is dismissed,** no other opens on that stay for 168 hours. Only the resident's or
  the operator's closing a report starts that wait, and only a handover ends it early.
- **Screen codes.** Commissioning, moving into a home with no resident, opening a rival claim and
  answering a vacancy report each use up that thermostat's unexpired code. Only the thermostat gets
  a code, for ten minutes at most, and only the operator replaces its key. A newly registered
  thermostat has no holder and no code.
- **The operator's evidence.** Only the thermostat sets `reset_at`, as it puts the controls back to
  their defaults. Only the resident sets `reconnected_at`, by using up a code. Each is set to the
  present time, and is cleared by a handover and by nothing else.
- **History.** Readings never change, and nor does a period's holder or ending. Until it's corrected,
  a period runs right up to its handover, to the first dispute that was still open, to its notice, or
  to the end of an installer's 24 hours. The next one starts at the handover.
- **A handover's time** is now, or the recorded end of the latest reading if that's later, whatever
  dates the periods had. No reading that's already stored ends after it.
- **Recorded dates** that are later than a handover are brought back to it. Otherwise they change
  only when a resident shortens their own stay, or the operator closes a request and sets its very
  date. The other periods then lose just the time that was in the way. `corrected_at` is set on
  exactly the periods whose dates changed.
- **A request** is opened only by that stay's resident, for a date from 1970 until now, and closed
  only by them or the operator. It outlasts handovers.
- **A correction** leaves the holder, landlord, household, equipment, disputes, notice and waits as
  they were, so the same people have the controls.

### Proved of requests and replies
These are proved of the functions that the routes call:
- Commissioning, moving into a home with no resident, opening a rival claim and answering a vacancy
  report happen only after the code in that request has matched the one on the screen. Entering a
  code never displaces a resident.
- In an occupied home, a newcomer whose code has matched gets a dispute opened, if they aren't the
  landlord and no open claim is less than an hour old. So does the landlord's report, if no other
  report is open, and none on this stay was dismissed in the last 168 hours.
- A concession or an upheld ruling gives the home to that dispute's claimant, or makes it vacant if
  it was a report. A dismissal closes just that dispute.
- Moving out always ends the stay. With one rival claim open it ends as `conceded`, and the claimant
  gets the home even if a report is open, unless they've become the landlord or the wait after 1,000
  periods applies. This assumes that no two disputes get the same random id.
- A resident's notice is refused just when its time isn't within the next 366 days, and is saved with
  the time that they sent. `GET /thermostats/:id` has `notice_at` only for the resident or landlord.
- A resident's correction gets `bad_date` in just the cases in the table under Corrections, none of
  which depends on another period. Otherwise the date that they sent is set, or is requested if it
  would lengthen the stay. A request is upheld only by a ruling that names it and says `upheld`, and
  upholding it never takes all of another stay's time.
- Every reset sets `reset_at`, every code that the resident enters sets `reconnected_at`, and the
  operator's record has each as it's stored.
- A caller's own readings are those wholly inside their periods, or for an integration the current
  one, and from before any open dispute or notice's time. No time belongs to two accounts, and no
  handover, dispute or notice takes from an account a reading that it could already see. Nor does a
  handover give anyone a reading that's already stored.
- A page of readings has only the caller's own, oldest first, and leaves out none before `next`.
- A daily or monthly total is the sum of exactly the caller's own readings that begin in it. Each day
  or month that has any gets one total, and the others get none. `measured_seconds` is the exact time
  that those readings cover, rounded down to a whole second once, at the end.
- `indoor` uses only that thermostat's stored readings that count, as "How warm it is" defines them,
  so none overlaps someone else's finished period. If there are any, it's shown wherever `comfort`
  is, and nowhere else. `temperature` and `measured_at` both come from the one that began last.
  `lowest` is the lowest of those that ended in the last 24 hours, if any did.
- Uploading readings that begin no later than the one that's shown never changes `temperature` or
  `measured_at`.
- A household's settings, guests, integrations and visit make no difference to what
  `GET /thermostats/:id` shows or refuses to the landlord of an occupied home, or to anyone else
  who's outside that household. A visiting installer can tell only that they're booked.
- A commissioned thermostat is never told to heat to less than its frost temperature. Above that,
  in `heat` it heats to the target, or else the schedule's present step in local time, or else
  19 °C. In any other mode it heats only to the frost temperature.
- Saving a schedule clears the target unless the schedule is empty, and leaves the mode alone.
- A resident is allowed the controls, sharing and moving out until their notice is due, and from then
  until the handover nobody is. The landlord of a vacant home is always allowed the controls, and a
  resident or former holder their history.

The routes for readings and usage are also proved to pass on the request's caller and dates.

### Checked, but not proved
Taking an installer's approval away leaves them no installation. The service checks this before it
saves each change, and refuses a change that would break it.

### Only tested
- An upload stores just the readings that were sent, under the thermostat that sent them. The proofs
  about readings, totals and `indoor` start from what's stored.
- Readings don't overlap, so the last to begin is also the last to end.
- The recorded end of the latest reading starts at registration, and moves only to a reading's end.
- A wrong code doesn't match. The proofs compare the codes' hashes, and say nothing of how a code is
  made or hashed.
- The handover comes once a notice is due, and the home becomes vacant after an installer's 24 hours.
- Integrations' keys stop signing in at a handover.
- Local time is that of the zone which the installer chose, for both schedules and totals.
- The routes save the equipment, controls and schedule that were sent. A handover or a reset leaves an
  occupied home at 19 °C, and the thermostat cools to the right temperature.
- The routes with `indoor`, and the one for the thermostat's settings, pass on their caller and the
  present time. Usage defaults to this month, and each result is sent as JSON.
- The operator's two routes send the record that has `reset_at` and `reconnected_at`.
- An integration with only `may_read_usage` gets no `comfort` or `indoor`.
- No other reply gives a secret away. Each of these tests runs twice, with different secrets, and
  compares the replies, though not how long they take. A guest is tried only with secrets that leave
  `indoor` as it was. They hide:
  - an earlier resident's readings from later callers
  - a later household's readings from a former resident, the installer and the landlord
  - a disputed time's readings from both sides
  - a household's settings and guests from the landlord, a former resident and the operator
  - a resident's notice and corrections from a former resident who is their guest
- A ruling gets `bad_date` in just the cases under Corrections, and a correction replaces the request
  for the same end. Periods keep their ids.
- The lists of thermostats, disputes, periods and requests show what they should, on the right pages.
- A valid request to each route succeeds, each refusal has the right status, and the other limits
  hold.
- Any name which `/join` accepts can be made a landlord, a guest or an installer.
- Requests that race each other keep the rules, and a crash or a disk fault leaves a handover either
  done or not begun.

### What's trusted
The proofs trust the server library's sign-in and store. The service trusts the operator, a
thermostat's clock, and its own clock at a handover. It knows accounts and not people, so it can't
tell that a second account is the landlord's.
