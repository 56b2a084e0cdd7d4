// A service that passes a thermostat among installers, landlords and successive residents.
//
// Start reading at thermostat.stet, which has the ways that one changes hands. NOTES.md lists the
// rules that must always hold, and this is where they're enforced:
// - Nobody sees another's readings: the claims on `State.readings_for`, and in timeline.stet and
//   routes/history.stet.
// - `indoor` has the latest and the lowest of just the readings that count: the claims on
//   `State.indoor_for`, and state/indoor_proofs.stet.
// - Equipment survives a handover and the household doesn't, each caller has only their own
//   period's controls, and nobody ends another's stay or dispute: rules.stet, for every change.
// - A household's settings and guests are its own: privacy.stet.
// - The home heats as it's asked to, and doesn't freeze: the claims on `Comfort.setpoints` and
//   `settings_at`.
// - A resident can leave, and a lone claimant then gets the home: the claims on
//   `Thermostat.move_out`, and `rules.protects_newcomer`.
// - After a report is dismissed, the next waits a week, but a claim is still heard:
//   `rules.limits_reports`, `rules.dates_dismissal` and the claims on `Thermostat.take_claim`.
// - A notice is the resident's own, and ends their rights on time: `rules.protects_notice`,
//   `rules.ends_rights` and the claims on `Actor.is_allowed`.
// - A move counts from when it's made, whatever the clock said before: `rules.keeps_history` and
//   the claims on `Timeline.pass_to`.
// - Otherwise dates change only by a correction, which changes nothing else: `rules.protects_dates`
//   and the rules after it.
// - A claim needs the code on the screen: `rules.needs_code`, and the claims in this file.
// - Any name that can join can be given a role: `people.refuse_address`, and its tests.
// - No installation outlasts its installer's approval: the rule of that name in state/stored.stet.

import cores
import settings
import system
import server/auth
import server/config
import server/http
import server/members
import server/saved_state
import server/saved_state_disk
import ./access
import ./privacy
import ./routes/accounts
import ./routes/registry
import ./state { State, database }
import ./thermostat { Thermostat }
import ./timeline { Timeline }
import ./routes/device
import ./routes/installing
import ./routes/views
import ./routes/claims
import ./routes/notices
import ./routes/controls
import ./routes/landlords
import ./routes/sharing
import ./routes/history
import ./routes/disputes
import ./routes/corrections
import ./routes/rulings

// Nobody takes over a home that has no resident, or opens a rival claim, until the same change has
// checked a code.
claim before Timeline.pass_to(held, next, _, _) inside State.change,
  State.change_by_code,
  State.change_as_operator,
  State.end_overdue {
    held.holder is :resident(_)
      or next is (:nobody | :landlord(_))
      or last Thermostat.use_code returned true
  }

claim before Timeline.open_dispute(_, opened) inside State.change, State.change_by_code {
  opened.kind is :vacancy_report or last Thermostat.use_code returned true
}

// The same goes for answering a vacancy report, which is the resident's only way to close one.
claim before Thermostat.take_claim(_, _, _, _) inside State.change, State.change_by_code {
  last Thermostat.use_code returned true
}

claim never uses Timeline.close_disputes except [
  Thermostat.take_claim,
  disputes.withdraw,
  rulings.rule,
]

// That code is the one in the request, by the claims on the functions that are listed here.
claim never uses Thermostat.use_code except [State.change_by_code]
claim never uses State.change_by_code except [claims.make_claim, installing.commission]

fn add_routes(edit router: http.Router<Text>) {
  accounts.add_routes(edit router)
  registry.add_routes(edit router)
  device.add_routes(edit router)
  installing.add_routes(edit router)
  claims.add_routes(edit router)
  notices.add_routes(edit router)
  landlords.add_routes(edit router)
  sharing.add_routes(edit router)

  // An integration's key works on these routes, as well as a person's session.
  router.with(http.Options { caller_kinds: ["_", "team_key"] }, group => {
    views.add_routes(edit group)
    controls.add_routes(edit group)
    history.add_routes(edit group)
  })

  disputes.add_routes(edit router)
  corrections.add_routes(edit router)
  rulings.add_routes(edit router)
  router.background(() => state.end_overdue_periods())
  router.health("/healthz", () => true)
}

fn sign_in(request: http.SignInRequest) -> auth.SignIn<Text> {
  members.identify_caller(request, database.members())
}

pub fn main() {
  system.private_file_modes()  // so that this machine's other users can't read what it saves
  host = settings.host("HOST") else "127.0.0.1"
  port = settings.port("PORT") else 8080
  http_config = http.Config {
    max_body: 65_536,
    calls_per_tenant: 64,
    staff_role: access.operator_rank,
    logged_params: ["id"],
  }

  // Check the settings first, since opening the data may upgrade it, and that can't be undone.
  http_config.validate(host)
  with saved_state.Store = saved_state_disk.open(database) {
    members.add_admin_from_env("OPERATOR_NAME", "OPERATOR_PASSWORD", database, access.operator_rank)
    cores.each(config.core_count(port), _ => {
      http.serve(
        host,
        port,
        http_config,
        sign_in,
        http.coded_errors,
        add_routes,
        store: database.upkeep(),
      )
    })
  }
}
