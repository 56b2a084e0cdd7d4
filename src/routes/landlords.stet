// Recording who lets the home. The installer names the first landlord, each landlord names the
// next, and the operator can put the record right.
import error
import json { Json }
import server/http { Request, Response, SignedIn, Staff }
import server/saved_state { Tx }
import server/verbs { Verbs }
import /src/people
import /src/state { database }

pub fn add_routes(edit router: http.Router<Text>) {
  router.write("PUT /thermostats/:id/landlord", name_landlord)
  router.write("PUT /operator/thermostats/:id/landlord", correct_landlord)
}

// A null name means that the home has no landlord. It can't just be left out.
data NewLandlord is Json { name: Text?? }

fn NewLandlord.account(self, tx: Tx) -> Text? {
  name = try error.check_field("name", @name, "is needed")
  people.named(tx, name).id
}

fn name_landlord(caller: SignedIn<Text>, request: Request, id: Str, new: NewLandlord) -> Response {
  database.write(request, caller, (state, tx) => {
    state.change(tx, id, :name_landlord, unit => {
      unit.limit_landlord_changes()  // This refusal comes before any about the name.
      unit.set_landlord(new.account(tx), tx.now)
    })

    http.empty(204)
  })
}

fn correct_landlord(
  operator: Staff<Text>,
  request: Request,
  id: Str,
  new: NewLandlord,
) -> Response {
  database.write(request, operator, (state, tx) => {
    state.change_as_operator(tx, id, unit => unit.set_landlord(new.account(tx), tx.now))
    http.empty(204)
  })
}
