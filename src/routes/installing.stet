// An installer's work, and the operator's list of who may do it.
import error
import json { Json }
import server/http { Request, Response, SignedIn, Staff }
import server/members
import server/verbs { HasRole, Verbs }
import /src/access { installer_rank }
import /src/equipment { Equipment }
import /src/guesses
import /src/household { Visit }
import /src/people
import /src/state { State, database }
import /src/thermostat { ZoneName }
import ./views

pub fn add_routes(edit router: http.Router<Text>) {
  router.write("PUT /operator/installers/:name", approve)
  router.write("POST /installations", commission)
  router.write("PUT /thermostats/:id/equipment", set_equipment)
  router.write("POST /thermostats/:id/sign-off", sign_off)
  router.write("PUT /thermostats/:id/visit", book_visit)
  router.write("DELETE /thermostats/:id/visit", cancel_visit)
}

data Approval is Json { approved: Bool }

fn approve(operator: Staff<Text>, request: Request, name: Str, approval: Approval) -> Response {
  rank = if approval.approved { installer_rank } else { 0 }
  database.write(request, operator, (state, tx) => {
    account = people.named(tx, name)
    if account.role >= access.operator_rank {
      fail error.conflict("That account is an operator's.", code: "is_operator")
    }

    members.set_role(edit tx, account.id, rank, members.as_staff(operator), database)
    if not approval.approved { state.end_installations(tx, account.id) }
    http.empty(204)
  })
}

data Installation is Json { code: Text, time_zone: ZoneName, equipment: Equipment }

fn commission(
  installer: HasRole<Text, installer_rank>,
  request: Request,
  form: Installation,
) -> Response {
  claim before State.change_by_code(typed: entered) { entered == form.code }

  guesses.limit(installer.caller, () => {
    database.write(request, installer.caller, (state, tx) => {
      access.writer(tx).permit_commissioning()
      (id, _) = state.change_by_code(tx, form.code, unit => {
        unit.commission(tx.user_id, form.time_zone, form.equipment, tx.now)
      })

      http.json_of(201, views.of(state, access.writer(tx), id))
    })
  })
}

fn set_equipment(caller: SignedIn<Text>, request: Request, id: Str, fitted: Equipment) -> Response {
  database.write(request, caller, (state, tx) => {
    state.change(tx, id, :set_equipment, unit => unit.set_equipment(fitted))
    http.empty(204)
  })
}

fn sign_off(caller: SignedIn<Text>, request: Request, id: Str) -> Response {
  database.write(request, caller, (state, tx) => {
    state.change(tx, id, :sign_off, unit => unit.vacate(:signed_off, tx.now))
    http.empty(204)
  })
}

data Booking is Json { name: Text }

fn book_visit(caller: SignedIn<Text>, request: Request, id: Str, booking: Booking) -> Response {
  database.write(request, caller, (state, tx) => {
    _ = state.find(access.writer(tx), id, :book_visit)  // Refuse the caller before the name.
    installer = people.named(tx, booking.name)
    if installer.role < installer_rank {
      fail error.conflict("That isn't an approved installer.", code: "not_an_installer")
    }

    visit = Visit { installer: people.person(installer), until: tx.now + thermostat.visit_time }
    state.change(tx, id, :book_visit, unit => unit.book_visit(visit))
    http.json_of(200, visit)
  })
}

fn cancel_visit(caller: SignedIn<Text>, request: Request, id: Str) -> Response {
  database.write(request, caller, (state, tx) => {
    state.change(tx, id, :book_visit, unit => unit.cancel_visit())
    http.empty(204)
  })
}
