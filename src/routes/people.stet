// Who has which role. The administrator decides.
import error
import json { Json }
import server/http { Request, Response, SignedIn, Staff }
import server/members { Member }
import server/saved_state { Tx }
import server/verbs { Verbs }
import ../access
import ../person { Person, Role }
import ../state { database }
import ./paging { Page, Wanted }
import ./refusals

pub fn add_routes(edit router: http.Router<Text>) {
  router.read("GET /me", show_caller)
  router.read("GET /people", list)
  router.write("PUT /people/:name", appoint)
  router.write("DELETE /people/:name", dismiss)
}

data Appointment is Json { role: Role }
data PersonView is Json { name: Text, role: Role }

fn view_of(person: Person) -> PersonView { PersonView { name: person.name, role: person.role } }

fn show_caller(caller: SignedIn<Text>, request: Request) -> PersonView {
  database.read(request, state => view_of(access.person(state, caller.id)))
}

fn list(_: Staff<Text>, request: Request, wanted: Wanted) -> Page<PersonView> {
  database.read(request, state => {
    paging.reply(state.people.all().page(wanted.from, wanted.limit, (_, person) => view_of(person)))
  })
}

// A name that looks like an email address is only a name here, and is never confirmed. As with any
// other, it's for the administrator to check whose it is.
fn member_named(tx: Tx, name: Str) -> Member { error.found(tx.members.any_by_name(name)) }

fn appoint(caller: Staff<Text>, request: Request, name: Str, appointment: Appointment) -> Response {
  database.write(request, caller, (state, tx) => {
    member = member_named(tx, name)
    if appointment.role is :approver(department) and not state.departments.has(department) {
      fail refusals.unknown("role.approver")
    }

    person = Person { name: member.name, role: appointment.role }
    state.people.put(member.id, person)
    tx.withhold_stored_responses(member.id)
    http.json_of(200, view_of(person))
  })
}

// The account stays, so that nobody else can take a name that's on a certificate.
fn dismiss(caller: Staff<Text>, request: Request, name: Str) -> Response {
  database.write(request, caller, (state, tx) => {
    member = member_named(tx, name)
    state.people.remove(member.id)
    tx.withhold_stored_responses(member.id)
    http.empty(204)
  })
}
