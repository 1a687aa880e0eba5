// Operators' accounts. Nobody can sign up: the first operator comes from the settings, and adds the
// others.
import error
import json { Json }
import server/account
import server/http { Anyone, Created, NoLimit, Reply, Request, Response, SignedIn, Staff }
import server/members
import server/verbs { Verbs }
import ./state { database, operator_role }

pub fn add_routes(edit router: http.Router<Text>) {
  router.write("POST /logout", log_out)
  router.read("GET /operators", list)
  router.write("DELETE /operators/:id", remove)

  // Hashing a password needs a longer time limit.
  router.with(members.slow, group => {
    group.write("POST /login", log_in)
    group.write("POST /password", change_password)
    group.write("POST /operators", add)
  })
}

// server/members limits the rate of logins itself.
fn log_in(_: Anyone<NoLimit>, request: Request) -> Response {
  members.log_in_by_name(request, database)
}

fn log_out(caller: SignedIn<Text>, request: Request) -> Response {
  members.log_out(request, caller, database)
}

data Operator is Json { id: Text, name: Text }
data OperatorList is Json { operators: List<Operator> }

fn view_of(member: members.Member) -> Operator { Operator { id: member.id, name: member.name } }

fn list(_: Staff<Text>) -> OperatorList {
  OperatorList { operators: database.members().list().items.map(view_of) }
}

data PasswordChange is Json { password: account.Password, new_password: account.Password }

fn change_password(caller: SignedIn<Text>, request: Request, change: PasswordChange) -> Response {
  members.new_password(
    request,
    caller,
    change.password,
    change.new_password,
    database,
    (_, member) => { http.json_of(200, view_of(member)) },
  )
}

data NewOperator is Json { name: Text, password: Text, current_password: account.Password }

fn add(caller: Staff<Text>, request: Request, new: NewOperator) -> Response {
  members.confirm_password(request, http.caller_of_staff(caller), new.current_password, database)
  hash = members.hash_password(new.password, database)
  database.write(request, caller, (_, tx) => {
    added = members.add_account(edit tx, new.name, hash, database).to_member()
    members.set_role(edit tx, added.id, operator_role, members.allowed_by_app(), database)
    Created(view_of(added)).respond()
  })
}

// Operators are equals, so any may remove another. Nobody removes themselves, so one always
// remains.
fn remove(caller: Staff<Text>, request: Request, id: Str) -> Response {
  database.write(request, caller, (_, tx) => {
    if id == tx.user_id {
      fail error.conflict("You can't remove yourself.", code: "own_account")
    }

    members.remove_account(edit tx, id, members.allowed_by_app(), database)
    http.empty(204)
  })
}
