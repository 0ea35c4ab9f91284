import json
import sim
import tasks
import server/scenarios { Reply, TestClient, anonymous, as_user }
import ./scenes { give_role, refusal, sign_up, with_people, with_server }

test "only the admin appoints, and never another admin" with scenarios {
  with_people((ann, rita, erin) => {
    boss = scenes.log_in("boss")
    for client in [ann, rita, erin] { expect give_role(client, "ann", :reviewer).status() == 403 }

    expect give_role(boss, "ann", :admin).status() == 400
    expect give_role(boss, "boss", :engineer).status() == 403
    expect give_role(boss, "nobody", :reviewer).status() == 404
  })
}

fn join_as(name: Str) -> Reply {
  login = json.object().put("name", name).put("password", "a long password")
  anonymous().post("/join", login.finish())
}

test "an account that's named by an email address can be made staff" with scenarios {
  with_server(() => {
    boss = scenes.log_in("boss")
    for (name, path, role) in [
      ("erin@example.com", "erin@example.com", Role.engineer),
      ("Erin.Lee+x@maker.co.uk", "Erin.Lee+x%40maker.co.uk", Role.reviewer),
    ] {
      member = as_user(name).with_login(join_as(name))
      expect member.get("/queue").status() == 403
      expect give_role(boss, path, role).status() == 204
      expect member.get("/queue").status() == 200
    }

    expect give_role(boss, "nobody@example.com", :reviewer).status() == 404
  })
}

const odd_parts: List<Text> = [
  "a", "É", "@", ".", "..", "/", "\\", "%", "%2F", "+", " ", "?", "#", "*", ":", "\"",
]

test "whoever can join can be appointed" with scenarios {
  pattern = each("_", "a_b", "_@x.com", "a_b@x.com", "a@x_y.com")
  with_server(() => {
    boss = scenes.log_in("boss")
    for part in odd_parts {
      name = pattern.replace("_", part)
      joined = join_as(name)
      if joined.status() == 400 { continue }
      expect give_role(boss, name.percent_encode(), :reviewer).status() == 204
      expect as_user(name).with_login(joined).get("/queue").status() == 200
    }
  })
}

fn restart_with_admin(name: Str) {
  scenarios.start(["ADMIN_NAME={name}", "ADMIN_PASSWORD={name.lower_ascii()} password"])
}

test "the admin who is named at this start removes another, for good" with scenarios {
  with_people((_, _, _) => {
    boss = scenes.log_in("boss")
    restart_with_admin("chief")
    chief = scenes.log_in("chief")
    for admin in [boss, chief] {
      expect refusal(give_role(admin, "chief", :customer)) == "403 outranked"
    }

    expect give_role(chief, "boss", :customer).status() == 204
    for is_named_again in [false, true] {
      if is_named_again { restart_with_admin("boss") }
      for client in [boss, scenes.log_in("boss")] {
        expect give_role(client, "ann", :engineer).status() == 403
      }
    }

    expect give_role(chief, "ann", :engineer).status() == 204
  })
}

type Length = Int where 20 <= it <= 40

// Ann joins as a customer, and each of the others becomes an admin when ADMIN_NAME first names
// them.
test "roles change just as the admins may change them, whoever each start names" (length: Length)
    with scenarios {
  set_time_limit(5m)
  with_people((ann, _, _) => {
    var clients = Map.of_pairs([(Text("boss"), scenes.log_in("boss")), ("ann", ann)])
    var roles = Map.of_pairs([(Text("boss"), Role.admin), ("ann", :customer)]), named = Text("boss")
    for _ in 0..length {
      if Sim.below(5) == 0 {
        setting = ["boss", "chief", "Chief", "head@example.com", "ann", ""][Sim.below(6)]
        restart_with_admin(setting)
        named = setting.lower_ascii()
        if named != "" and not roles.has(named) {
          roles[named] = :admin
          clients[named] = scenes.log_in(named)
        }
      }

      (by, whom) = (sim.one_of(roles.keys()), sim.one_of(roles.keys()))
      role = [Role.customer, :reviewer, :engineer][Sim.below(3)]
      reply = give_role(clients[by], whom, role)
      if roles[by] is not :admin {
        expect reply.status() == 403
      } else if whom == by or (roles[whom] is :admin and by != named) {
        expect refusal(reply) == "403 outranked"
      } else {
        expect reply.status() == 204
        roles[whom] = role
      }

      expect (clients[whom].get("/queue").status() == 200) == (roles[whom] is :reviewer | :engineer)
    }
  })
}

test "of two admins who remove each other at once, the named one stays" with scenarios {
  with_people((ann, _, _) => {
    boss = scenes.log_in("boss")
    restart_with_admin("chief")
    (chief, role) = (scenes.log_in("chief"), each(Role.customer, :engineer))
    statuses = simulate(only: [], () => tasks.map_index(3, i => match i {
      0 => give_role(chief, "boss", role).status()
      1 => give_role(boss, "chief", role).status()
      else => give_role(boss, "ann", :engineer).status()
    }))

    // Boss's appointment was saved before the removal, or not at all.
    expect statuses[..2] == [204, 403]
    expect (statuses[2], ann.get("/queue").status()) is (204, 200) | (403, 403)
    expect [boss, chief].map(admin => give_role(admin, "ann", :reviewer).status()) == [403, 204]
  })
}

test "logging out ends just that token, even after a restart" with scenarios {
  with_server(() => {
    (first, second) = (sign_up("bo"), scenes.log_in("bo"))
    expect first.post("/logout", "").status() == 204
    for is_restarted in [false, true] {
      if is_restarted { scenarios.start([]) }
      expect [first, second].map(client => client.get("/recipes").status()) == [401, 200]
    }
  })
}
