// The routes by which the administrator gives cooks and dietitians their tokens.
import codec
import error
import json { Json }
import server/auth
import server/http { Request, Response, SignedIn, Staff }
import server/verbs { Verbs }
import ./access
import ./names { Name, Slug }
import ./state { database, Job, Person }
import ./paging { Page, Wanted }

pub fn add_routes(edit router: http.Router<Text>) {
  router.write("POST /people", add)
  router.read("GET /people", list)
  router.write("DELETE /people/:id", remove)
  router.read("GET /me", show_caller)
}

type Role = cook | dietitian

data NewPerson is Json { name: Name, role: Role, school: Slug? }
data PersonView is Json { id: Text, name: Text, role: Role, school: Text? }

fn NewPerson.job(self) -> Job {
  match (@role, @school) {
    (:cook, some(school)) => :cook(school)
    (:dietitian, none) => :dietitian
    (:cook, none) => fail error.with_field(error.bad_request("is needed for a cook"), "school")
    (:dietitian, some(_)) => fail error.with_field(error.bad_request("is only for cooks"), "school")
  }
}

fn view(id: Str, person: Person) -> PersonView {
  match person.job {
    :cook(school) => PersonView { id, name: person.name, role: :cook, school }
    :dietitian => PersonView { id, name: person.name, role: :dietitian, school: none }
  }
}

// Only the token's hash is saved, so this response is the one time that it's shown.
fn add(admin: Staff<Text>, request: Request, new: NewPerson) -> Response {
  token = auth.new_token()
  person = Person { name: new.name, job: new.job(), token_hash: codec.hex(token.hash) }
  database.write(request, admin, (state, tx) => {
    access.permit_admin(tx.user_id)
    id = tx.new_id()
    state.people.insert(id, person)
    http.json_of(201, view(id, person)).with_token("token", token)
  })
}

fn list(_: Staff<Text>, request: Request, wanted: Wanted) -> Page<PersonView> {
  database.read(request, state => {
    page = state.people.all().page(wanted.from, wanted.limit, (id, person) => view(id, person))
    Page { items: page.items, next: page.next }
  })
}

fn remove(admin: Staff<Text>, request: Request, id: Str) -> Response {
  database.write(request, admin, (state, tx) => {
    access.permit_admin(tx.user_id)
    if not state.people.has(id) { fail error.not_found() }
    tx.allow_when_full()
    state.people.remove(id)
    http.empty(204)
  })
}

fn show_caller(caller: SignedIn<Text>) -> PersonView {
  view(caller.id, error.found(database.state().people.get(caller.id)))
}
