// These tests run the real server on a simulated network, disk and clock. Each begins on Monday
// 2027-03-01, just after 14:00 in Lahore.
import json
import server/access_test { Customer }
import server/request_search
import server/scenarios { Reply, TestClient, anonymous, as_user }

with scenarios

fn with_server(scene: fn()) {
  scenarios.run(main, settings: ["ADMIN_NAME=admin", "ADMIN_PASSWORD=admin password"], scene)
}

data User { id: Text, client: TestClient }

fn signed_in(path: Str, name: Str) -> User {
  reply = anonymous().post(path, "name={name}&password={name}+password", :form)
  User { id: reply.text_at("id"), client: as_user(name).with_login(reply) }
}

fn log_in_admin() -> User { signed_in("/login", "admin") }

fn User.set_role(self, id: Str, role: Str) -> Reply {
  @client.put("/people/{id}", json.object().put("role", role).finish())
}

fn User.enroll(self, name: Str, role: Str) -> User {
  user = signed_in("/join", name)
  expect @set_role(user.id, role).status() == 200
  user
}

// ## People

test "only the admin gives out roles" {
  with_server(() => {
    admin = log_in_admin()
    (lead, ali) = (admin.enroll("lubna", "lead"), signed_in("/join", "ali"))
    expect ali.set_role(ali.id, "lead").status() == 403
    expect lead.set_role(ali.id, "junior").status() == 403
    expect admin.set_role("nobody", "junior").status() == 404
    expect admin.set_role(ali.id, "boss").status() == 400
    expect admin.set_role(ali.id, "junior").text_at("name") == "ali"
  })
}

// ## Every route
// These find each route by themselves.

fn set_up_team(name: Str) -> Customer {
  admin = log_in_admin()
  lead = admin.enroll("{name}-lead", "lead")
  mentor = admin.enroll("{name}-mentor", "mentor")
  junior = admin.enroll("{name}-junior", "junior")
  Customer {
    people: [lead.client, mentor.client, junior.client],
    staff: [admin.client],
    staff_only: ["PUT /people/:id"],
  }
}

test "each route refuses the roles that it isn't for" {
  set_time_limit(5m)
  access_test.run(with_server, set_up_team, [:shared("/*")])  // There's one board for everyone.
}

test "no sequence of requests breaks a rule" (seed: request_search.Seed) {
  set_time_limit(5m)
  request_search.run(with_server, seed, set_up_team)
}
