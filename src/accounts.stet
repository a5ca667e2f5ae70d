// The staff's accounts. Nobody joins by themselves: the owner's account comes from the settings,
// and the owner adds the receptionists.
import error
import json { Json }
import server/account { Password }
import server/http { Anyone, Created, NoLimit, Reply, Request, Response, SignedIn, Staff }
import server/members
import server/verbs { Verbs }
import ./state { database, owner_role }

pub fn add_routes(edit router: http.Router<Text>) {
  router.write("POST /logout", log_out)
  router.read("GET /staff", list_staff)
  router.write("DELETE /staff/:id", remove_receptionist)

  // These hash a password, so they get a longer time limit.
  router.with(members.slow, group => {
    group.write("POST /login", log_in)
    group.write("POST /password", change_password)
    group.with(
      http.Options { sensitive: true },
      inner => inner.write("POST /staff", add_receptionist),
    )
  })
}

// server/members limits how often this is called.
fn log_in(_: Anyone<NoLimit>, request: Request) -> Response {
  members.log_in_by_name(request, database)
}

fn log_out(caller: SignedIn<Text>, request: Request) -> Response {
  members.log_out(request, caller, database)
}

data PasswordChange is Json { old_password: Password, new_password: Password }

// This ends the caller's sessions, and replies with a new token.
fn change_password(caller: SignedIn<Text>, request: Request, form: PasswordChange) -> Response {
  members.new_password(
    request,
    caller,
    form.old_password,
    form.new_password,
    database,
    (_, member) => member.to_response(),
  )
}

data Person is Json { id: Text, name: Text, is_owner: Bool }
data People is Json { staff: List<Person> }

fn person(member: members.Member) -> Person {
  Person { id: member.id, name: member.name, is_owner: member.role >= owner_role }
}

fn list_staff(_: Staff<Text>) -> People {
  People { staff: database.members().list().items.map(person) }
}

data NewReceptionist is Json { name: Text, password: Text }

fn add_receptionist(owner: Staff<Text>, request: Request, new: NewReceptionist) -> Response {
  hash = members.hash_password(new.password, database)
  database.write(request, owner, (_, tx) => {
    Created(person(members.add_account(edit tx, new.name, hash, database).to_member())).respond()
  })
}

fn remove_receptionist(owner: Staff<Text>, request: Request, id: Str) -> Response {
  database.write(request, owner, (_, tx) => {
    member = error.found(tx.members.get(id))
    if member.role >= owner_role {
      fail error.conflict("an owner can't be removed", code: "is_owner")
    }

    members.remove_account(edit tx, id, members.as_staff(owner), database)
    http.empty(204)
  })
}
