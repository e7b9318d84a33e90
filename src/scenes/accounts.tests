// Joining, passwords, and shutting an administrator out.
import server/scenarios { TestClient, anonymous, as_user, checkpoint, power_loss, start, wait }
import ../main { with_server }
import ./helpers {
  Answered, Household, add_administrator, change_password, credentials, join, launch, log_in,
  try_launch, try_password,
}

fn has_working_token(client: TestClient) -> Bool {
  answer = client.get("/launches/nothing/application").answer()
  expect answer is "401" | "404"
  answer == "404"
}

test "names ignore capitals, and logging out ends just that session" with scenarios {
  with_server(() => {
    (path, first) = (launch(log_in("officer")), join("tan", 0))
    expect anonymous().post("/join", credentials("TAN")).answer() == "taken"
    session = try_password("Tan", "tan password")
    expect session.answer() == "200" and session.text_at("name") == "tan"
    second = Household { ..first, client: as_user("tan").with_login(session, "token") }
    expect first.client.post("/logout", "").answer() == "204"
    expect first.application(path).answer() == "401" and second.application(path).answer() == "404"
  })
}

// ## Passwords

test "changing a password ends the old one, and all of that account's earlier tokens"
    with scenarios {
  name = each("tan", "officer")
  with_server(() => {
    (_, lim) = (join("tan", 0), join("lim", 1))
    (first, second, since) = (log_in(name), log_in(name), checkpoint())
    changed = change_password(first, "{name} password", "a better secret")
    expect changed.answer() == "200"
    for is_restarted in [false, true] {
      if is_restarted { start([]) }
      expect not has_working_token(first) and not has_working_token(second)
      expect has_working_token(as_user(name).with_login(changed, "token"))
        and has_working_token(lim.client)
      expect try_password(name, "{name} password").answer() == "401"
      expect try_password(name, "a better secret").answer() == "200"
    }

    expect since.places_reached("a better secret").is_empty()
    expect scenarios.count_writes_containing("a better secret") == 0
  })
}

test "a refused change of password changes nothing" with scenarios {
  with_server(() => {
    (first, second) = (join("tan", 0).client, log_in("tan"))
    expect change_password(first, "a wrong guess", "a better secret").answer() == "403"
    expect change_password(first, "tan password", "short").answer() == "400"
    expect change_password(anonymous(), "tan password", "a better secret").answer() == "401"
    expect first.post("/password", `{"new_password":"a better secret"}`).answer() == "400"
    expect has_working_token(first) and has_working_token(second)
    expect try_password("tan", "a better secret").answer() == "401"
    expect try_password("tan", "tan password").answer() == "200"
  })
}

test "an account has ten tries at its old password, and then one every 30 seconds" with scenarios {
  with_server(() => {
    tan = join("tan", 0).client
    answers =
      List.filled_by(12, _ => change_password(tan, "a wrong guess", "a better secret").answer())
    expect answers[..10].all(answer => answer == "403") and answers[10..] == ["429", "429"]
    expect change_password(tan, "tan password", "a better secret").answer() == "429"
    wait(31s)
    for answer in ["403", "429"] {
      expect change_password(tan, "a wrong guess", "a better secret").answer() == answer
    }
  })
}

// ## Removing an administrator

test "REMOVE_ADMIN shuts an administrator out for good" with scenarios {
  name = each("officer", "Ms Koh", "Koh@Example.com")
  with_server(() => {
    (leaver, second) = (add_administrator(name), add_administrator("second"))
    (path, since) = (launch(leaver), checkpoint())
    for variables in [
      ["ADMIN_NAME=second", "REMOVE_ADMIN={name}"],
      ["ADMIN_NAME={name}", "REMOVE_ADMIN="],
      ["ADMIN_NAME={name}", "REMOVE_ADMIN={name}"],
    ] {
      power_loss()
      start(variables)
      expect leaver.get("{path}/applications").answer() == "401"
      expect try_password(name, "{name} password").answer() == "403"
      expect try_password(name, "second password").answer() == "401"
      expect second.get("{path}/applications").answer() == "200"
      expect try_launch(log_in("second")).answer() == "201"
    }

    expect anonymous().post("/join", credentials(name, "a better secret")).answer() == "taken"
    expect not since.was_logged("WARNING: REMOVE_ADMIN")
  })
}

test "REMOVE_ADMIN with any other name changes nothing, and logs a warning" with scenarios {
  name = each("tan", "nobody", "OFFICER")
  with_server(() => {
    (officer, tan, since) = (log_in("officer"), join("tan", 0), checkpoint())
    start(["REMOVE_ADMIN={name}"])
    expect since.was_logged("WARNING: REMOVE_ADMIN")
    clients = [officer, tan.client, log_in("officer"), log_in("tan"), join("nobody", 1).client]
    expect clients.all(has_working_token)
  })
}
