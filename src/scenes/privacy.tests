// What one junior can tell of another.
//
// Each scene is played twice, with a difference that leaves every task's status and difficulty the
// same. The outsiders then call every route, and have to get the same replies both times.
import server/scenarios { Reply }
import server/two_worlds
import ../main { with_server }
import ./helpers { Team, User, refusal_of, team }

with scenarios

// two_worlds finds no ids for these writes by itself.
fn User.pry_at(self, offer: Reply) {
  for verb in ["decline", "withdraw"] { _ = @end_offer(offer.text_at("id"), verb) }
  _ = @client.post("/tasks/{offer.text_at("task.id")}/cancel", "")
  _ = @rate(offer.text_at("junior"), `{"sql":1400}`)
  _ = @set_mentor(offer.text_at("id"), @id)
}

test "a junior can't tell that another declined a task, or had it withdrawn" {
  set_time_limit(5m)
  verb = each("decline", "withdraw")
  two_worlds.run(with_server, worlds => {
    Team { lead, ali, bilal, .. } = team()
    _ = lead.post_task(1100)
    ender = if verb == "decline" { ali } else { lead }
    ended = worlds.secretly(
      owner: ali.client,
      outsiders: [bilal.client],
      () => ender.end_offer(ali.ask().text_at("id"), verb),
    )
    bilal.pry_at(ended)
  })
}

test "a junior can't tell who had an outcome, or how the others are rated" {
  set_time_limit(5m)
  verdict = each("succeeded", "failed")
  two_worlds.run(with_server, worlds => {
    Team { lead, ali, bilal, .. } = team()
    zara = lead.enroll("zara", "junior")
    _ = lead.post_task(1100)
    _ = worlds.secretly_either(
      owner: ali.client,
      outsiders: [bilal.client],
      () => ali.attempt(lead, "succeeded"),
      () => zara.attempt(lead, "succeeded"),
    )

    // Ali's weakest topic is go both times, so the bias moves alike, but the ratings in sql don't.
    _ = lead.post_task(1000, topics: ["go", "sql"])
    bilal.pry_at(ali.attempt(lead, verdict))
    for guess in [1100, 1100, 2000] { _ = lead.post_task(guess) }
    expect bilal.attempt(lead, verdict).status() == 200
    worlds.also_get(["/tasks?status=done", "/people/{bilal.id}/progress"])
  })
}

test "a junior can't tell that another's rating was set" {
  set_time_limit(5m)
  two_worlds.run(with_server, worlds => {
    Team { lead, ali, bilal, .. } = team()
    _ = lead.post_task(900)
    _ = worlds.secretly(
      owner: ali.client,
      outsiders: [bilal.client],
      () => lead.rate(ali.id, `{"sql":1400}`),
    )
    bilal.pry_at(ali.ask())
    worlds.also_get(["/people/{bilal.id}/progress", "/people/{ali.id}/progress"])
  })
}

test "a junior can't tell whether another's task is a stretch for them" {
  set_time_limit(5m)
  two_worlds.run(with_server, worlds => {
    Team { lead, ali, bilal, .. } = team()
    zara = lead.enroll("zara", "junior")
    _ = lead.post_task(1100)
    _ = worlds.secretly_either(
      owner: ali.client,
      outsiders: [bilal.client],
      () => ali.attempt(lead, "succeeded"),
      () => zara.attempt(lead, "succeeded"),
    )

    _ = lead.post_task(1020)  // It's rated 1010, and Ali is rated 1026 or 1000.
    bilal.pry_at(ali.ask())
    expect refusal_of(bilal.ask()) == "nothing_suits"
    worlds.also_get(["/tasks?status=assigned"])
  })
}

test "a mentor who is made a junior can no longer tell whom they mentored" {
  set_time_limit(5m)
  two_worlds.run(with_server, worlds => {
    Team { lead, maha, ali, .. } = team()
    _ = lead.post_task(1100)
    declined = worlds.secretly(owner: ali.client, outsiders: [maha.client], () => {
      _ = lead.end_offer(ali.ask().text_at("id"), "withdraw")
      ali.end_offer(ali.ask().text_at("id"), "decline")
    })

    expect lead.set_role(maha.id, "junior").status() == 200
    maha.pry_at(declined)
    worlds.also_get(["/people/{maha.id}/offers?limit=1"])
  })
}
