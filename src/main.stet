// A service that passes a thermostat among installers, landlords and successive residents.
//
// Start reading at thermostat.stet, which has the ways that one changes hands. timeline.stet says
// who held it when, correction.stet how those dates are corrected, and access.stet who may do what.
// state.stet has the tables, with its parts in state/, and routes/ has the handlers.
//
// NOTES.md names the rules that must always hold, and this is where each is enforced. A name that
// begins with `rules.` is applied to every change, by `State.rules` in state/stored.stet.
// - Readings: the claims on `State.readings_for`, `Timeline.pass_to`, `history.page_for` and
//   `history.totals_for`, the proof `timeline.no_time_belongs_to_two`, and `rules.limits_closing`.
// - Indoor: the claims on `State.indoor_for`, `state.indoor_hides_other_periods` and
//   `state.older_upload_keeps_temperature`.
// - Handovers: `rules.keeps_equipment` and `rules.wipes_household`.
// - Heating: the claims on `Comfort.setpoints` and `device.settings_at`.
// - Controls: `rules.limits_comfort`, `rules.limits_landlord`, `rules.limits_sharing`,
//   `rules.limits_visits` and `rules.protects_landlord`.
// - Privacy: the claim on `privacy.household_is_hidden`, and privacy.tests.
// - Codes: `rules.needs_code`, `rules.protects_code` and the claims in this file.
// - Stays: `rules.protects_stay`, `rules.passes_stay_on` and `rules.limits_opening`.
// - Leaving: `rules.protects_newcomer` and the claims on `Thermostat.move_out`.
// - Notice: `rules.protects_notice`, `rules.ends_rights` and the claims on `Actor.is_allowed`.
// - Reports: `rules.limits_reports`, `rules.dates_dismissal` and the claims on
//   `Thermostat.take_claim`.
// - Dates: `rules.keeps_history` and the claims on `Timeline.pass_to` for a handover. For a
//   correction, `rules.protects_dates`, `rules.protects_requests`, `rules.limits_requested_dates`,
//   `rules.limits_corrections` and the proof `access.correction_keeps_controls`.
// - Names: `people.refuse_address`, which is tested in routes/accounts.tests.
// - Approval: `State.end_installations`, and the rule "no installation outlasts its installer's
//   approval" in `State.rules`, which is checked but not proved.

import cores
import settings
import system
import server/auth
import server/config
import server/http
import server/members
import server/saved_state
import server/saved_state_disk
import ./access
import ./privacy
import ./routes/accounts
import ./routes/registry
import ./state { State, database }
import ./thermostat { Thermostat }
import ./timeline { Timeline }
import ./routes/device
import ./routes/installing
import ./routes/views
import ./routes/claims
import ./routes/notices
import ./routes/controls
import ./routes/landlords
import ./routes/sharing
import ./routes/history
import ./routes/disputes
import ./routes/corrections
import ./routes/rulings

// Nobody takes over a home that has no resident, or opens a rival claim, until the same change has
// checked a code.
claim before Timeline.pass_to(held, next, _, _) inside State.change,
  State.change_by_code,
  State.change_as_operator,
  State.end_overdue {
    held.holder is :resident(_)
      or next is (:nobody | :landlord(_))
      or last Thermostat.use_code returned true
  }

claim before Timeline.open_dispute(_, opened) inside State.change, State.change_by_code {
  opened.kind is :vacancy_report or last Thermostat.use_code returned true
}

// The same goes for answering a vacancy report, which is the resident's only way to close one.
claim before Thermostat.take_claim(_, _, _, _) inside State.change, State.change_by_code {
  last Thermostat.use_code returned true
}

claim never uses Timeline.close_disputes except [
  Thermostat.take_claim,
  disputes.withdraw,
  rulings.rule,
]

// That code is the one in the request, by the claims on the functions that are listed here.
claim never uses Thermostat.use_code except [State.change_by_code]
claim never uses State.change_by_code except [claims.make_claim, installing.commission]

fn add_routes(edit router: http.Router<Text>) {
  accounts.add_routes(edit router)
  registry.add_routes(edit router)
  device.add_routes(edit router)
  installing.add_routes(edit router)
  claims.add_routes(edit router)
  notices.add_routes(edit router)
  landlords.add_routes(edit router)
  sharing.add_routes(edit router)

  // An integration's key works on these routes, as well as a person's session.
  router.with(http.Options { caller_kinds: ["_", "team_key"] }, group => {
    views.add_routes(edit group)
    controls.add_routes(edit group)
    history.add_routes(edit group)
  })

  disputes.add_routes(edit router)
  corrections.add_routes(edit router)
  rulings.add_routes(edit router)
  router.background(() => state.end_overdue_periods())
  router.health("/healthz", () => true)
}

fn sign_in(request: http.SignInRequest) -> auth.SignIn<Text> {
  members.identify_caller(request, database.members())
}

pub fn main() {
  system.private_file_modes()  // so that this machine's other users can't read what it saves
  host = settings.host("HOST") else "127.0.0.1"
  port = settings.port("PORT") else 8080
  http_config = http.Config {
    max_body: 65_536,
    calls_per_tenant: 64,
    staff_role: access.operator_rank,
    logged_params: ["id"],
  }

  // Check the settings first, since opening the data may upgrade it, and that can't be undone.
  http_config.validate(host)
  with saved_state.Store = saved_state_disk.open(database) {
    members.add_admin_from_env("OPERATOR_NAME", "OPERATOR_PASSWORD", database, access.operator_rank)
    cores.each(config.core_count(port), _ => {
      http.serve(
        host,
        port,
        http_config,
        sign_in,
        http.coded_errors,
        add_routes,
        store: database.upkeep(),
      )
    })
  }
}
