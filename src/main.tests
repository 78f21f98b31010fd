// These tests find each route by themselves. The scenes of each feature are in scenes/.
import json
import server/access_test { Customer }
import server/request_search
import server/scenarios
import ./scenes/helpers { due_in, log_in_admin, signed_in }

with scenarios

pub fn with_server(scene: fn()) {
  scenarios.run(main, settings: ["ADMIN_NAME=admin", "ADMIN_PASSWORD=admin password"], scene)
}

fn set_up_team(name: Str) -> Customer {
  admin = log_in_admin()
  lead = admin.enroll("{name}-lead", "lead")
  mentor = admin.enroll("{name}-mentor", "mentor")
  junior = admin.enroll("{name}-junior", "junior")
  (former, stranger) = (admin.enroll("{name}-former", "former"), signed_in("/join", "{name}-new"))
  password = "{name}-new password"
  change = json.object().put("old_password", password).put("new_password", password).finish()
  newcomer = stranger.client.with_login(stranger.client.post("/password", change))
  _ = lead.appoint(mentor, 1)
  for guess in [1100, 1100, 1100, 1000] { _ = lead.post_task(guess) }
  _ = junior.end_offer(junior.ask().text_at("id"), "decline")
  stretch = junior.ask().text_at("id")
  _ = lead.appoint(lead, 1)
  _ = lead.set_mentor(stretch, lead.id)
  _ = lead.end_offer(stretch, "withdraw")
  _ = lead.judge(junior.ask().text_at("id"), "failed")
  _ = lead.end_offer(lead.hand(lead.post_task(900), junior.id).text_at("id"), "withdraw")
  _ = lead.hand(lead.post_task(1500, due_in(-1)), mentor.id)
  _ = junior.ask()
  _ = lead.rate(junior.id, `{"go":1200}`)
  reads_for_leads = "GET /offers /outcomes /settings /replay /risks /tasks/:id/takers"
  for_juniors = "POST /offers /offers/:id/decline"
  for_leads = "POST PUT /tasks/* /mentors/:id /people/:id/ratings /offers/:id/withdraw /offers/:id/outcome /offers/:id/mentor"
  Customer {
    people: [lead.client, mentor.client, junior.client, former.client, newcomer],
    refused: [
      (mentor.client, for_leads),
      (mentor.client, for_juniors),
      (lead.client, for_juniors),
      (junior.client, for_leads),
      (mentor.client, reads_for_leads),
      (junior.client, reads_for_leads),
      (former.client, "/* except /join /login /logout /password /healthz"),
      (newcomer, "/* except /join /login /logout /password /healthz"),
    ],
    staff: [admin.client],
    staff_only: ["PUT /people/:id"],
  }
}

test "each route refuses the roles that it isn't for" {
  set_time_limit(5m)
  access_test.run(with_server, set_up_team, [:shared("/*")])  // There's one board for everyone.
}

test "no sequence of requests breaks a rule" (seed: request_search.Seed) {
  set_time_limit(5m)
  request_search.run(with_server, seed, set_up_team)
}
