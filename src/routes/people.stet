// The administrator's routes, which say who has which role.
import error
import json { Json }
import server/http { Request, Response, Staff }
import server/verbs { Verbs }
import ../person { Person, Role }
import ../state { database }

pub fn add_routes(edit router: http.Router<Text>) { router.write("PUT /people/:name", appoint) }

data Appointment is Json { role: Role }
data PersonView is Json { name: Text, role: Role }

fn appoint(caller: Staff<Text>, request: Request, name: Str, appointment: Appointment) -> Response {
  database.write(request, caller, (state, tx) => {
    member = error.found(tx.members.by_name(name))
    state.people.put(member.id, Person { name: member.name, role: appointment.role })
    http.json_of(200, PersonView { name: member.name, role: appointment.role })
  })
}
