// What the store does with every change: it ends old keys, and checks the rules.
part of state

pub State is saved_state.Stored {
  keeps_members = true

  // An integration has no role after a handover. This stops its key from signing in as well.
  fn add_to_change(before: State, edit after: State, edit tx: Tx) {
    _ = after.thermostats.all_changes(before.thermostats, (id, old_row, new_row) => {
      if old_row is some(was) and new_row is some(unit) and is_handover(was, unit) {
        api_keys.revoke_team_keys(edit tx, integration_team(id))
      }

      true
    })
  }

  // Each is checked before a change is saved, and all but the last are proved too.
  //
  // `keeps_rule` makes the check, and the `proved require` after it asks for the proof. The pair is
  // written out each time on purpose. In a helper, a failed proof wouldn't say which rule it was,
  // and `stet review` wouldn't notice that a rule had been deleted.
  fn rules(before: State, after: State, edit tx: Tx) {
    State { thermostats, readings } = after  // A new table won't compile until it's listed here.

    // ## Proved for every route and job
    edits = Edits { before, after, by: author_of(tx) }

    // Settings and roles
    var kept = tx.keeps_rule("only an installer changes the equipment", edits.all(keeps_equipment))
    proved require kept

    kept = tx.keeps_rule(
      "the time zone is set once",
      edits.all((was, unit, _) => keeps_time_zone(was, unit)),
    )
    proved require kept

    kept = tx.keeps_rule(
      "a handover wipes the household",
      edits.all((was, unit, _) => wipes_household(was, unit)),
    )
    proved require kept

    kept = tx.keeps_rule("a landlord controls only a vacant home", edits.all(limits_landlord))
    proved require kept

    kept = tx.keeps_rule("only the present household has the controls", edits.all(limits_comfort))
    proved require kept

    kept =
      tx.keeps_rule("only the resident changes guests and integrations", edits.all(limits_sharing))
    proved require kept

    kept =
      tx.keeps_rule("only whoever has the home books a visit, for a day", edits.all(limits_visits))
    proved require kept

    kept = tx.keeps_rule(
      "only the installer, landlord or operator names a landlord",
      edits.all(protects_landlord),
    )
    proved require kept

    // Handovers
    kept = tx.keeps_rule("only its resident or a ruling ends a stay", edits.all(protects_stay))
    proved require kept

    kept = tx.keeps_rule("only the resident gives or cancels notice", edits.all(protects_notice))
    proved require kept

    kept = tx.keeps_rule("a household's rights end at its notice", edits.all(ends_rights))
    proved require kept

    kept = tx.keeps_rule(
      "a stay passes to its claimant, or leaves the home vacant",
      edits.all(passes_stay_on),
    )
    proved require kept

    kept = tx.keeps_rule(
      "a stay's only claim doesn't just lapse",
      edits.all((was, unit, by) => protects_newcomer(was, unit, by.now)),
    )
    proved require kept

    kept = tx.keeps_rule("no other period ends without a reason", edits.all(limits_other_handovers))
    proved require kept

    kept = tx.keeps_rule(
      "after 1,000 periods, there's one move an hour at most",
      edits.all(limits_periods),
    )
    proved require kept

    // Disputes
    kept =
      tx.keeps_rule("a dispute is opened now, in the caller's own name", edits.all(limits_opening))
    proved require kept

    kept = tx.keeps_rule("a dispute is closed only by those who may", edits.all(limits_closing))
    proved require kept

    kept = tx.keeps_rule(
      "no report opens for a week after one is dismissed",
      edits.all((was, unit, by) => limits_reports(was, unit, by.now)),
    )
    proved require kept

    kept =
      tx.keeps_rule("a stay knows when a report was last dismissed", edits.all(dates_dismissal))
    proved require kept

    // Screen codes, and the evidence for a ruling
    kept = tx.keeps_rule("a claim uses up the code on the screen", edits.all(needs_code))
    proved require kept

    kept =
      tx.keeps_rule("only the thermostat gets a code, for ten minutes", edits.all(protects_code))
    proved require kept

    kept = tx.keeps_rule("only a reset sets reset_at", edits.all(dates_reset))
    proved require kept

    kept =
      tx.keeps_rule("only the resident's code sets reconnected_at", edits.all(dates_reconnection))
    proved require kept

    // Dates
    kept = tx.keeps_rule(
      "history is never lost or given to someone else",
      edits.all((was, unit, by) => keeps_history(was, unit, by.now)),
    )
    proved require kept

    kept = tx.keeps_rule("dates change only as a resident asks", edits.all(protects_dates))
    proved require kept

    kept = tx.keeps_rule("a request is its own resident's", edits.all(protects_requests))
    proved require kept

    kept = tx.keeps_rule(
      "a new request is for a date from 1970 until now",
      edits.all((was, unit, by) => limits_requested_dates(was, unit, by.now)),
    )
    proved require kept

    kept = tx.keeps_rule(
      "a correction changes only dates",
      edits.all((was, unit, _) => limits_corrections(was, unit)),
    )
    proved require kept

    // New thermostats, and readings
    starts_blank = thermostats.all_changes(before.thermostats, (_, old_row, new_row) => {
      old_row is not none or (new_row is some(unit) and is_blank(unit))
    })

    kept = tx.keeps_rule("a new thermostat is nobody's", starts_blank)
    proved require kept

    keeps_readings = readings.all_old_rows(before.readings, _ => false)
    kept = tx.keeps_rule("a reading never changes", keeps_readings)
    proved require kept

    // `rules.keeps_history` relies on this one.
    notes_readings = readings.all_changes(before.readings, ((id, _), _, new_row) => {
      reading = new_row else return true
      thermostats.get(id) is some(unit) and reading.until <= unit.timeline.measured_until
    })

    kept = tx.keeps_rule("a timeline knows of its latest reading", notes_readings)
    proved require kept

    if not tx.skips_proof {
      proved require if before.is_valid() { after.is_valid() }
    }

    // ## Checked, but not proved
    // By `rules.limits_other_handovers`, an installation can't begin without approval either.
    is_approved = tx.members.new_roles().all(given => {
      given.role >= access.installer_rank or thermostats.count_by(it => it.installer, given.id) == 0
    })

    tx.guard_rule("no installation outlasts its installer's approval", is_approved)
  }
}

fn author_of(tx: Tx) -> Author {
  Author {
    id: tx.user_id,
    is_approved_installer: tx.role >= access.installer_rank,
    is_operator: tx.role >= access.operator_rank,
    unapproves: tx.members.new_roles()
      .filter(given => given.role < access.installer_rank)
      .map(given => given.id),
    now: tx.now,
  }
}

// What one change has done to the thermostats, and who made it.
data Edits { before: read State, after: read State, by: Author }

// Whether no thermostat was removed, and each one that was edited passes `rule`.
fn Edits.all(self, rule: fn(Thermostat, Thermostat, Author) -> Bool) -> Bool {
  @after.thermostats.all_changes(@before.thermostats, (_, old_row, new_row) => {
    was = old_row else return true
    new_row is some(unit) and rule(was, unit, @by)
  })
}
