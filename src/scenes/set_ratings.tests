// Scenes in which a lead sets a junior's ratings.
import tasks
import server/scenarios { kill, start }
import ../main { with_server }
import ./helpers { Team, due_in, many_ratings, refusal_of, signed_in, team, topics_in }

with scenarios

test "a set rating outlasts a restart, and counts in offers and outcomes as an earned one does" {
  with_server(() => {
    Team { lead, ali, bilal, .. } = team()
    reply = lead.rate(ali.id, `{"sql":1400,"go":900}`)
    expect reply.status() == 200
    expect topics_in(reply) == ["go 900 0 {lead.id}", "sql 1400 0 {lead.id}"]
    expect reply.int_at("succeeded") == 0 and reply.int_at("failed") == 0
    expect ali.progress().body == reply.body
    kill()
    start([])
    expect ali.progress().body == reply.body and topics_in(bilal.progress()).is_empty()

    _ = lead.post_task(1300, due_in(2))
    expect refusal_of(bilal.ask()) == "nothing_suits"
    offer = ali.ask()
    expect offer.text_at("kind") == "urgent"
      and offer.int_at("level") == 1400
      and offer.int_at("chance_percent") == 64
    _ = lead.judge(offer.text_at("id"), "succeeded")
    expect topics_in(ali.progress()) == ["go 900 0 {lead.id}", "sql 1414 14 {lead.id}"]

    replay = lead.client.get("/replay")
    expect replay.json_at("matches") == "true" and replay.int_at("outcomes") == 1
    expect replay.int_at("ratings.{ali.id}.sql") == 1414
    expect lead.client.get("/outcomes").int_at("items.size") == 1
  })
}

test "a set rating counts in risks, takers and handovers" {
  with_server(() => {
    Team { lead, bilal, .. } = team()
    task = lead.post_task(1300, due_in(9))
    expect lead.risks() == ["{task} out_of_reach null"]
    _ = lead.rate(bilal.id, `{"sql":1149}`)
    expect lead.risks() == ["{task} out_of_reach null"]
    expect refusal_of(lead.hand(task, bilal.id)) == "too_hard"
    _ = lead.rate(bilal.id, `{"sql":1150}`)
    expect lead.risks().is_empty() and lead.takers(task) == ["maha cover", "bilal stretch"]
    expect lead.hand(task, bilal.id).int_at("level") == 1150
  })
}

test "an offer outlasts a setting, and its outcome starts from the new rating" {
  with_server(() => {
    Team { lead, ali, .. } = team()
    _ = lead.post_task(1000, due_in(9))
    offer = ali.ask()
    for rating in [0, 1200] {
      expect lead.rate(ali.id, "\{\"sql\":{rating}}").status() == 200
      expect ali.ask().body == offer.body
    }

    expect offer.text_at("status") == "active" and offer.int_at("level") == 1000
    _ = lead.judge(offer.text_at("id"), "failed")
    expect topics_in(ali.progress()) == ["sql 1170 -30 {lead.id}"]
  })
}

test "a setting keeps what was gained, the other topics, the past offers and the biases" {
  with_server(() => {
    Team { lead, bilal, .. } = team()
    lubna = lead.enroll("lubna", "lead")
    _ = lead.post_task(1000)
    _ = bilal.attempt(lead, "succeeded")
    expect topics_in(bilal.progress()) == ["sql 1020 20 null"]
    history = bilal.latest_offer().body

    expect topics_in(lead.rate(bilal.id, `{"go":1000}`))
      == ["go 1000 0 {lead.id}", "sql 1020 20 null"]
    expect topics_in(lead.rate(bilal.id, `{"sql":700}`))[1] == "sql 700 20 {lead.id}"
    again = lubna.rate(bilal.id, `{"sql":700}`)
    expect topics_in(again) == ["go 1000 0 {lead.id}", "sql 700 20 {lubna.id}"]
    expect again.int_at("succeeded") == 1 and bilal.latest_offer().body == history
    expect lead.bias() == -8 and lubna.bias() == 0
    expect lead.client.get("/replay").json_at("matches") == "true"

    expect lead.set_role(lubna.id, "former").status() == 200
    expect bilal.progress().body == again.body
  })
}

test "leads can list every setting, with its place among the outcomes" {
  with_server(() => {
    Team { lead, maha, ali, .. } = team()
    lubna = lead.enroll("lubna", "lead")
    _ = lead.rate(ali.id, `{"sql":1400}`)
    _ = lead.post_task(1300)
    _ = ali.attempt(lead, "succeeded")
    _ = lubna.rate(ali.id, `{"sql":1200,"go":900}`)

    expect lubna.client.get("/settings").status() == 200
    for limit in [1, 50] {
      expect lubna.list_all("/settings", limit, it => it.json()) == [
        "\{\"junior\":\"{ali.id}\",\"lead\":\"{lead.id}\",\"ratings\":\{\"sql\":1400},\"outcomes_before\":0}",
        "\{\"junior\":\"{ali.id}\",\"lead\":\"{lubna.id}\",\"ratings\":\{\"sql\":1200,\"go\":900},\"outcomes_before\":1}",
      ]
    }

    expect lead.client.get("/settings?limit=1").int_at("items.size") == 1
    for user in [ali, maha] { expect user.client.get("/settings").status() == 403 }
  })
}

test "only a lead sets a rating, only a junior's, and a refusal changes nothing" {
  with_server(() => {
    Team { lead, maha, ali, .. } = team()
    good = `{"sql":1400}`
    for user in [ali, maha] { expect user.rate(ali.id, good).status() == 403 }
    for user in [maha, lead] {
      expect refusal_of(lead.rate(user.id, good)) == "not_a_junior"
    }

    for id in ["nobody", lead.enroll("omar", "former").id, signed_in("/join", "zara").id] {
      expect lead.rate(id, good).status() == 404
    }

    for bad in [
      `{"sql":3001}`,
      `{"sql":1000.5}`,
      `{"SQL":1400}`,
      `{}`,
      `{"sql":1400,"go":-1}`,
      `{"sql":null}`,
      `{"sql":1400,"sql":900}`,
    ] {
      expect lead.rate(ali.id, bad).status() == 400
    }

    expect lead.rate(ali.id, many_ratings(101)).status() == 400
    expect topics_in(ali.progress()).is_empty()
    expect lead.client.get("/replay").json_at("ratings") == `{}`

    expect topics_in(lead.rate(ali.id, `{"sql":0,"go":3000}`))
      == ["go 3000 0 {lead.id}", "sql 0 0 {lead.id}"]
    expect lead.rate(ali.id, many_ratings(100)).int_at("topics.size") == 102
  })
}

test "when two leads set a rating as its outcome is recorded, each counts once in some order" {
  with_server(() => {
    Team { lead, ali, .. } = team()
    lubna = lead.enroll("lubna", "lead")
    _ = lead.post_task(1000)
    offer = ali.ask().text_at("id")
    replies = simulate(only: [], () => tasks.map_index(3, i => match i {
      0 => lead.rate(ali.id, `{"sql":1200,"go":900}`)
      1 => lubna.rate(ali.id, `{"sql":800,"css":1100}`)
      else => lead.judge(offer, "failed")
    }))

    expect replies.all(reply => reply.status() == 200)
    [css, go, sql] = topics_in(ali.progress()) else panic("there are three topics")
    expect css == "css 1100 0 {lubna.id}" and go == "go 900 0 {lead.id}"
    endings: List<Text> = match replies[2].int_at("rating_changes.0.before") {
      1000 => ["sql 1200 -20 {lead.id}", "sql 800 -20 {lubna.id}"]
      1200 => ["sql 1170 -30 {lead.id}", "sql 800 -30 {lubna.id}"]
      else => ["sql 1200 -10 {lead.id}", "sql 790 -10 {lubna.id}"]
    }

    expect endings.has(sql) and lead.client.get("/replay").json_at("matches") == "true"
  })
}

test "whatever fails, a setting is all or nothing and the replay agrees" {
  with_server(() => {
    Team { lead, ali, .. } = team()
    reply = simulate(() => lead.rate(ali.id, `{"sql":1400,"go":900}`))
    saved = topics_in(ali.progress())
    if reply.end is :status(200) or not saved.is_empty() {
      expect saved == ["go 900 0 {lead.id}", "sql 1400 0 {lead.id}"]
    }

    expect lead.client.get("/replay").json_at("matches") == "true"
  })
}
