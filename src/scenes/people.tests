// Scenes of joining, roles, rating mentors and leaving.
import tasks
import server/scenarios { anonymous, as_user, kill, start }
import ../main { with_server }
import ./helpers {
  Team, User, due_in, log_in_admin, many_ratings, refusal_of, signed_in, team, topics_in,
}

with scenarios

// ## People

test "only the admin gives out roles" {
  with_server(() => {
    admin = log_in_admin()
    (lead, ali) = (admin.enroll("lubna", "lead"), signed_in("/join", "ali"))
    expect ali.set_role(ali.id, "lead").status() == 403
    expect lead.set_role(ali.id, "junior").status() == 403
    expect admin.set_role("nobody", "junior").status() == 404
    expect admin.set_role(ali.id, "boss").status() == 400
    expect admin.set_role(ali.id, "junior").text_at("name") == "ali"
  })
}

test "the team can see who is on it, until they leave" {
  with_server(() => {
    admin = log_in_admin()
    ali = admin.enroll("ali", "junior")
    expect ali.client.get("/people").int_at("items.size") == 2
    expect admin.set_role(ali.id, "former").status() == 200
    expect ali.client.get("/people").status() == 403
  })
}

test "someone who joins sees nothing yet, and nobody else can take their name" {
  with_server(() => {
    listed = signed_in("/join", "zara").client.get("/tasks")
    expect listed.status() == 403 and listed.text_at("error") == "no_role"
    again = anonymous().post("/join", "name=zara&password=another+password", :form)
    expect refusal_of(again) == "taken"
  })
}

test "logging out ends the session" {
  with_server(() => {
    ali = team().ali
    expect ali.client.get("/tasks").status() == 200
    _ = ali.client.post("/logout", "")
    expect ali.client.get("/tasks").status() == 401
  })
}

test "the admin can replace the password that came from the settings" {
  with_server(() => {
    admin = log_in_admin()
    change = `{"old_password":"admin password","new_password":"a new long password"}`
    renewed = as_user("admin").with_login(admin.client.post("/password", change))
    expect admin.client.get("/people").status() == 401 and renewed.get("/people").status() == 200

    kill()
    start([])
    expect anonymous().post("/login", "name=admin&password=admin+password", :form).status() == 401
  })
}

// A new name in the settings adds an admin beside the first.
fn add_admin(name: Str) -> User {
  start(["ADMIN_NAME={name}", "ADMIN_PASSWORD={name} password"])
  signed_in("/login", name)
}

test "an admin who is no longer a lead can't let themself back in, or put out their successor" {
  role = each("former", "junior", "mentor")
  with_server(() => {
    (replaced, successor) = (log_in_admin(), add_admin("sara"))
    expect successor.set_role(replaced.id, role).status() == 200
    expect replaced.set_role(replaced.id, "lead").status() == 403
    expect replaced.set_role(successor.id, "former").status() == 403
    expect successor.set_role(replaced.id, "lead").status() == 200
  })
}

test "an admin can't step down, which could leave nobody to give out roles" {
  with_server(() => {
    admin = log_in_admin()
    for role in ["former", "junior", "mentor"] {
      expect refusal_of(admin.set_role(admin.id, role)) == "own_role"
    }

    expect admin.set_role(admin.id, "lead").status() == 200
  })
}

test "when two admins put each other out at once, one of them stays" {
  with_server(() => {
    admins = [log_in_admin(), add_admin("sara")]
    replies = simulate(
      only: [],
      () => tasks.map_index(2, i => admins[i].set_role(admins[1 - i].id, "former")),
    )
    expect replies.map(reply => reply.status()).sorted() == [200, 403]
  })
}

// ## Mentors

test "a lead rates a mentor, who then sets their own places" {
  with_server(() => {
    lead = log_in_admin()
    (maha, omar) = (lead.enroll("maha", "mentor"), lead.enroll("omar", "mentor"))
    expect maha.appoint(maha, 1).status() == 403 and maha.set_places(maha, 1).status() == 404
    expect lead.appoint(maha, 1, `{"sql":3001}`).status() == 400
    expect lead.appoint(maha, 1, `{"SQL":1800}`).status() == 400
    expect lead.appoint(maha, 1).int_at("ratings.sql") == 1800
    expect maha.set_places(maha, 3).status() == 200 and omar.set_places(maha, 0).status() == 403
    expect omar.client.get("/mentors").int_at("items.0.places") == 3
  })
}

test "rating a mentor replaces all their ratings, within 100 topics and 100 places" {
  with_server(() => {
    Team { lead, maha, .. } = team()
    expect lead.appoint(maha, 100, `{"go":1500}`).json_at("ratings") == `{"go":1500}`
    listed = lead.client.get("/mentors")
    expect listed.json_at("items.0.ratings") == `{"go":1500}`
      and listed.int_at("items.0.places") == 100

    expect lead.appoint(maha, 101).status() == 400
    expect lead.appoint(maha, 1, many_ratings(101)).status() == 400
    expect lead.client.get("/mentors").body == listed.body
  })
}

test "juniors and people who have left aren't mentors" {
  with_server(() => {
    admin = log_in_admin()
    maha = admin.enroll("maha", "mentor")
    for role in ["junior", "former"] {
      expect admin.set_role(maha.id, "mentor").status() == 200
      expect admin.appoint(maha, 1).status() == 200
      expect admin.set_role(maha.id, role).status() == 200
      expect admin.client.get("/mentors").int_at("items.size") == 0
      expect refusal_of(admin.appoint(maha, 1)) == "cannot_mentor"
    }
  })
}

// ## Leaving

test "making someone former withdraws all that they hold, unless they mentor a stretch" {
  with_server(() => {
    Team { lead, maha, ali, .. } = team()
    task = lead.post_task(1100, due_in(9))
    expect ali.ask().text_at("kind") == "stretch"
    for _ in 0..2 { _ = lead.hand(lead.post_task(900), maha.id) }
    expect refusal_of(lead.set_role(maha.id, "former")) == "busy"
    expect refusal_of(lead.set_role(ali.id, "mentor")) == "busy"
    expect lead.client.get("/offers").int_at("items.size") == 3

    expect lead.set_role(ali.id, "former").status() == 200
    expect lead.statuses_of(ali) == ["withdrawn"] and lead.places_taken() == 0
    expect lead.client.get("/tasks/{task}").text_at("status") == "open"
    expect ali.client.get("/tasks").status() == 403 and ali.ask().status() == 403

    expect lead.statuses_of(maha) == ["active", "active", "withdrawn"]
    expect lead.set_role(maha.id, "former").status() == 200
    expect lead.statuses_of(maha) == ["withdrawn", "withdrawn", "withdrawn"]
    expect lead.client.get("/tasks").int_at("items.size") == 3
    expect lead.client.get("/outcomes").int_at("items.size") == 0
  })
}

test "a junior who comes back has their ratings, and can get their last task again" {
  with_server(() => {
    Team { lead, ali, .. } = team()
    _ = lead.post_task(1000, due_in(9))
    _ = ali.attempt(lead, "succeeded")
    task = lead.post_task(1000, due_in(9))
    held = ali.ask().text_at("id")
    expect lead.set_role(ali.id, "former").status() == 200
    refused = ali.ask()
    expect refused.status() == 403 and refused.text_at("error") == "not_allowed"

    expect lead.set_role(ali.id, "junior").status() == 200
    expect topics_in(ali.progress()) == ["sql 1020 20 null"]
    again = ali.ask()
    expect again.status() == 201 and again.text_at("task.id") == task
    expect again.text_at("id") != held
    expect ali.statuses_of(ali) == ["active", "withdrawn", "succeeded"]
  })
}

test "a junior who keeps asking for work is removed the first time" {
  with_server(() => {
    Team { lead, ali, .. } = team()
    _ = lead.post_task(1100)
    offer = ali.ask().text_at("id")
    replies = simulate(only: [], () => tasks.map_index(4, i => match i {
      0 => lead.set_role(ali.id, "former")
      1 => lead.end_offer(offer, "withdraw")
      else => ali.ask()
    }))

    expect replies[0].status() == 200 and ali.ask().status() == 403
    expect lead.client.get("/offers").int_at("items.size") == 0 and lead.places_taken() == 0
  })
}

test "whatever fails, a removal is all or nothing" {
  with_server(() => {
    Team { lead, maha, .. } = team()
    for _ in 0..2 { _ = lead.hand(lead.post_task(900), maha.id) }
    reply = simulate(() => lead.set_role(maha.id, "former"))
    has_left = maha.client.get("/tasks").status() == 403
    if reply.end is :status(200) { expect has_left }
    status = if has_left { "withdrawn" } else { "active" }
    expect lead.statuses_of(maha) == [status, status]
  })
}
