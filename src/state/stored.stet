// What the store does with every change: it ends old keys, and checks the rules.
part of state

pub State is saved_state.Stored {
  keeps_members = true

  // An integration has no role after a handover. This stops its key from signing in as well.
  fn add_to_change(before: State, edit after: State, edit tx: Tx) {
    _ = after.thermostats.all_changes(before.thermostats, (id, old_row, new_row) => {
      if old_row is some(was) and new_row is some(unit) and is_handover(was, unit) {
        api_keys.revoke_team_keys(edit tx, integration_team(id))
      }

      true
    })
  }

  // Each is checked before a change is saved, and all but the last are proved too.
  fn rules(before: State, after: State, edit tx: Tx) {
    State { thermostats, readings } = after  // A new table won't compile until it's listed here.

    // ## Proved for every route and job
    edits = Edits { before, after, by: author_of(tx) }

    // Settings and roles
    prove_rule(edit tx, "only an installer changes the equipment", edits.all(keeps_equipment))
    prove_rule(
      edit tx,
      "the time zone is set once",
      edits.all((was, unit, _) => keeps_time_zone(was, unit)),
    )
    prove_rule(
      edit tx,
      "a handover wipes the household",
      edits.all((was, unit, _) => wipes_household(was, unit)),
    )
    prove_rule(edit tx, "a landlord controls only a vacant home", edits.all(limits_landlord))
    prove_rule(edit tx, "only the present household has the controls", edits.all(limits_comfort))
    prove_rule(
      edit tx,
      "only the resident changes guests and integrations",
      edits.all(limits_sharing),
    )
    prove_rule(
      edit tx,
      "only whoever has the home books a visit, for a day",
      edits.all(limits_visits),
    )
    prove_rule(
      edit tx,
      "only the installer, landlord or operator names a landlord",
      edits.all(protects_landlord),
    )

    // Handovers
    prove_rule(edit tx, "only its resident or a ruling ends a stay", edits.all(protects_stay))
    prove_rule(edit tx, "only the resident gives or cancels notice", edits.all(protects_notice))
    prove_rule(edit tx, "a household's rights end at its notice", edits.all(ends_rights))
    prove_rule(
      edit tx,
      "a stay passes to its claimant, or leaves the home vacant",
      edits.all(passes_stay_on),
    )
    prove_rule(
      edit tx,
      "a stay's only claim doesn't just lapse",
      edits.all((was, unit, by) => protects_newcomer(was, unit, by.now)),
    )
    prove_rule(edit tx, "no other period ends without a reason", edits.all(limits_other_handovers))
    prove_rule(
      edit tx,
      "after 1,000 periods, there's one move an hour at most",
      edits.all(limits_periods),
    )

    // Disputes
    prove_rule(
      edit tx,
      "a dispute is opened now, in the caller's own name",
      edits.all(limits_opening),
    )
    prove_rule(edit tx, "a dispute is closed only by those who may", edits.all(limits_closing))
    prove_rule(
      edit tx,
      "no report opens for a week after one is dismissed",
      edits.all((was, unit, by) => limits_reports(was, unit, by.now)),
    )
    prove_rule(edit tx, "a stay knows when a report was last dismissed", edits.all(dates_dismissal))

    // Screen codes, and the evidence for a ruling
    prove_rule(edit tx, "a claim uses up the code on the screen", edits.all(needs_code))
    prove_rule(
      edit tx,
      "only the thermostat gets a code, for ten minutes",
      edits.all(protects_code),
    )
    prove_rule(edit tx, "only a reset sets reset_at", edits.all(dates_reset))
    prove_rule(
      edit tx,
      "only the resident's code sets reconnected_at",
      edits.all(dates_reconnection),
    )

    // Dates
    prove_rule(
      edit tx,
      "history is never lost or given to someone else",
      edits.all((was, unit, by) => keeps_history(was, unit, by.now)),
    )
    prove_rule(edit tx, "dates change only as a resident asks", edits.all(protects_dates))
    prove_rule(edit tx, "a request is its own resident's", edits.all(protects_requests))
    prove_rule(
      edit tx,
      "a new request is for a date from 1970 until now",
      edits.all((was, unit, by) => limits_requested_dates(was, unit, by.now)),
    )
    prove_rule(
      edit tx,
      "a correction changes only dates",
      edits.all((was, unit, _) => limits_corrections(was, unit)),
    )

    // New thermostats, and readings
    starts_blank = thermostats.all_changes(before.thermostats, (_, old_row, new_row) => {
      old_row is not none or (new_row is some(unit) and is_blank(unit))
    })

    prove_rule(edit tx, "a new thermostat is nobody's", starts_blank)

    keeps_readings = readings.all_old_rows(before.readings, _ => false)
    prove_rule(edit tx, "a reading never changes", keeps_readings)

    // `rules.keeps_history` relies on this one.
    notes_readings = readings.all_changes(before.readings, ((id, _), _, new_row) => {
      reading = new_row else return true
      thermostats.get(id) is some(unit) and reading.until <= unit.timeline.measured_until
    })

    prove_rule(edit tx, "a timeline knows of its latest reading", notes_readings)

    if not tx.skips_proof {
      proved require if before.is_valid() { after.is_valid() }
    }

    // ## Checked, but not proved
    // By `rules.limits_other_handovers`, an installation can't begin without approval either.
    is_approved = tx.members.new_roles().all(given => {
      given.role >= access.installer_rank or thermostats.count_by(it => it.installer, given.id) == 0
    })

    tx.guard_rule("no installation outlasts its installer's approval", is_approved)
  }
}

fn author_of(tx: Tx) -> Author {
  Author {
    id: tx.user_id,
    is_approved_installer: tx.role >= access.installer_rank,
    is_operator: tx.role >= access.operator_rank,
    unapproves: tx.members.new_roles()
      .filter(given => given.role < access.installer_rank)
      .map(given => given.id),
    now: tx.now,
  }
}

// What one change has done to the thermostats, and who made it.
data Edits { before: read State, after: read State, by: Author }

// Whether no thermostat was removed, and each one that was edited passes `rule`.
fn Edits.all(self, rule: fn(Thermostat, Thermostat, Author) -> Bool) -> Bool {
  @after.thermostats.all_changes(@before.thermostats, (_, old_row, new_row) => {
    was = old_row else return true
    new_row is some(unit) and rule(was, unit, @by)
  })
}

// Checks a rule as a change is saved, and has `stet prove` show that no route or job can break it.
// Call it from `rules` itself, since the proof doesn't get through a second helper. A
// failed proof names the route, but not the rule. To find which, write these two lines out for it.
inline fn prove_rule(edit tx: Tx, name: Literal, holds: Bool) {
  kept = tx.keeps_rule(name, holds)
  proved require kept
}
