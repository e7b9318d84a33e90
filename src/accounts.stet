// Signing up, logging in and out, changing a password, and shutting an administrator out. An
// account stands for one household, or for one administrator.
import json { Json }
import server/account
import server/http { Anyone, NoLimit, Request, Response, SignedIn }
import server/members
import server/rules
import server/verbs { Verbs }
import ./state { administrator_role, database }

pub fn add_routes(edit router: http.Router<Text>) {
  router.write("POST /logout", log_out)

  // These hash a password, so they get a longer time limit.
  router.with(members.slow, group => {
    group.write("POST /join", join)
    group.write("POST /login", log_in)
    group.write("POST /password", change_password)
  })
}

// server/members limits the rate of these two itself.
fn join(_: Anyone<NoLimit>, request: Request) -> Response {
  members.sign_up_by_name(request, database)
}

fn log_in(_: Anyone<NoLimit>, request: Request) -> Response {
  members.log_in_by_name(request, database)
}

fn log_out(caller: SignedIn<Text>, request: Request) -> Response {
  members.log_out(request, caller, database)
}

data PasswordChange is Json { old_password: account.Password, new_password: account.Password }

// This ends all of the caller's sessions, and the reply has the token of a new one.
fn change_password(caller: SignedIn<Text>, request: Request, wanted: PasswordChange) -> Response {
  PasswordChange { old_password, new_password } = wanted
  members.new_password(request, caller, old_password, new_password, database, (_, member) => {
    member.to_response()
  })
}

// The account is disabled and not deleted, so that nobody can join under its name.
pub fn remove_administrator(name: Str) {
  found = database.members().by_name(name)
  if found is some(member) and member.name == name and member.role >= administrator_role {
    database.change(rules.no_caller(), (_, tx) => {
      tx.allow_when_full()
      members.disable(edit tx, member.id, members.allowed_by_app(), database)
    })

    Log.line("the administrator {member.id} is shut out")
  } else {
    Log.line(
      "WARNING: REMOVE_ADMIN isn't the exact name of an administrator, so nobody was removed"
    )
  }
}
