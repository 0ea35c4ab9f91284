import server/scenarios
import ./scenes { hire, role_body, sign_up, with_server }

test "only the admin appoints, and never another admin" with scenarios {
  with_server(() => {
    boss = scenes.log_in("boss")
    for client in [sign_up("ann"), hire("rita", :reviewer), scenes.log_in("erin")] {
      expect client.put("/members/ann/role", role_body(:reviewer)).status() == 403
    }

    expect boss.put("/members/ann/role", role_body(:admin)).status() == 400
    expect boss.put("/members/boss/role", role_body(:engineer)).status() == 403
    expect boss.put("/members/nobody/role", role_body(:reviewer)).status() == 404
  })
}
