import json
import server/scenarios { Reply, TestClient, anonymous, as_user }
import ./scenes { hire, refusal, role_body, sign_up, with_server }

test "only the admin appoints, and never another admin" with scenarios {
  with_server(() => {
    boss = scenes.log_in("boss")
    for client in [sign_up("ann"), hire("rita", :reviewer), scenes.log_in("erin")] {
      expect client.put("/members/ann/role", role_body(:reviewer)).status() == 403
    }

    expect boss.put("/members/ann/role", role_body(:admin)).status() == 400
    expect boss.put("/members/boss/role", role_body(:engineer)).status() == 403
    expect boss.put("/members/nobody/role", role_body(:reviewer)).status() == 404
  })
}

fn join_as(name: Str) -> Reply {
  login = json.object().put("name", name).put("password", "a long password")
  anonymous().post("/join", login.finish())
}

test "an account that's named by an email address can be made staff" with scenarios {
  with_server(() => {
    boss = scenes.log_in("boss")
    for (name, path, role) in [
      ("erin@example.com", "erin@example.com", Role.engineer),
      ("Erin.Lee+x@maker.co.uk", "Erin.Lee+x%40maker.co.uk", Role.reviewer),
    ] {
      member = as_user(name).with_login(join_as(name))
      expect member.get("/queue").status() == 403
      expect boss.put("/members/{path}/role", role_body(role)).status() == 204
      expect member.get("/queue").status() == 200
    }

    expect boss.put("/members/nobody@example.com/role", role_body(:reviewer)).status() == 404
  })
}

const odd_parts: List<Text> = [
  "a", "É", "@", ".", "..", "/", "\\", "%", "%2F", "+", " ", "?", "#", "*", ":", "\"",
]

test "whoever can join can be appointed" with scenarios {
  pattern = each("_", "a_b", "_@x.com", "a_b@x.com", "a@x_y.com")
  with_server(() => {
    boss = scenes.log_in("boss")
    for part in odd_parts {
      name = pattern.replace("_", part)
      joined = join_as(name)
      if joined.status() == 400 { continue }
      expect boss.put("/members/{name.percent_encode()}/role", role_body(:reviewer)).status() == 204
      expect as_user(name).with_login(joined).get("/queue").status() == 200
    }
  })
}

fn restart_with_admin(name: Str) {
  scenarios.start(["ADMIN_NAME={name}", "ADMIN_PASSWORD={name.lower_ascii()} password"])
}

fn give_role(by: TestClient, name: Str, role: Role) -> Reply {
  by.put("/members/{name}/role", role_body(role))
}

test "the admin who is named at this start removes another, for good" with scenarios {
  with_server(() => {
    (boss, _) = (scenes.log_in("boss"), sign_up("ann"))
    restart_with_admin("chief")
    chief = scenes.log_in("chief")
    for admin in [boss, chief] {
      expect refusal(give_role(admin, "chief", :customer)) == "403 outranked"
    }

    expect give_role(chief, "boss", :customer).status() == 204
    for is_named_again in [false, true] {
      if is_named_again { restart_with_admin("boss") }
      for client in [boss, scenes.log_in("boss")] {
        expect give_role(client, "ann", :engineer).status() == 403
      }
    }

    expect give_role(chief, "ann", :engineer).status() == 204
  })
}
