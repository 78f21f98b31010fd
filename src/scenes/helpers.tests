// What the scenes share. A scene runs the real server on a simulated network, disk and clock, and
// begins on Monday 2027-03-01, just after 14:00 in Lahore.
import json
import time
import server/scenarios { Reply, TestClient, anonymous, as_user }

// ## Dates

// Days count from the scene's start, however long it has waited. Up to 3 is close to the deadline.
pub fn due_in(days: Int) -> Text {
  "{time.Date { year: 2027, month: 3, day: 1 }.plus_days(days) else panic("that's a date")}"
}

// ## Reading replies

// The code of a 409.
pub fn refusal_of(reply: Reply) -> Text {
  expect reply.status() == 409
  reply.text_at("error")
}

// Every item of a list, fetched `limit` at a time by following `next`.
pub fn User.list_all(self, path: Str, limit: Int, describe: fn(json.Node) -> Text) -> List<Text> {
  var items = List<Text>(), from = ""
  loop {
    page = json.parse(@client.get("{path}?limit={limit}&from={from}").body)
    for item in page.at("items").items() { items.push(describe(item)) }
    from = page.at("next").opt_text() else return items
  }
}

// ## People

pub data User { id: Text, client: TestClient }

pub fn signed_in(path: Str, name: Str) -> User {
  reply = anonymous().post(path, "name={name}&password={name}+password", :form)
  User { id: reply.text_at("id"), client: as_user(name).with_login(reply) }
}

pub fn log_in_admin() -> User { signed_in("/login", "admin") }

pub fn User.set_role(self, id: Str, role: Str) -> Reply {
  @client.put("/people/{id}", json.object().put("role", role).finish())
}

pub fn User.enroll(self, name: Str, role: Str) -> User {
  user = signed_in("/join", name)
  expect @set_role(user.id, role).status() == 200
  user
}

// ## Mentors

pub fn User.appoint(self, mentor: User, places: Int, ratings: Str = `{"sql":1800}`) -> Reply {
  @client.put("/mentors/{mentor.id}", "\{\"places\":{places},\"ratings\":{ratings}}")
}

pub fn User.set_places(self, mentor: User, places: Int) -> Reply {
  @client.put("/mentors/{mentor.id}/places", json.object().put("places", places).finish())
}

pub fn User.places_taken(self) -> Int { @client.get("/mentors").int_at("items.0.places_taken") }

// ## Tasks

pub fn task_body(guess: Int, due: Str, topics: List<Text> = ["sql"]) -> Text {
  json.object()
    .put("title", "Fix it")
    .put("topics", topics)
    .put("guess", guess)
    .put("due", due)
    .finish()
}

pub fn User.post_task(
  self,
  guess: Int,
  due: Str = due_in(31),
  topics: List<Text> = ["sql"],
) -> Text {
  @client.post("/tasks", task_body(guess, due, topics)).text_at("id")
}

// ## Offers

pub fn User.ask(self) -> Reply { @client.post("/offers", "") }

pub fn User.end_offer(self, id: Str, verb: Str) -> Reply { @client.post("/offers/{id}/{verb}", "") }

pub fn User.judge(self, offer: Str, verdict: Str) -> Reply {
  @client.post("/offers/{offer}/outcome", json.object().put("verdict", verdict).finish())
}

pub fn User.attempt(self, lead: User, verdict: Str) -> Reply {
  lead.judge(@ask().text_at("id"), verdict)
}

pub fn User.hand(self, task: Str, person: Str) -> Reply {
  @client.post("/tasks/{task}/handover", json.object().put("person", person).finish())
}

pub fn User.set_mentor(self, offer: Str, person: Str) -> Reply {
  @client.put("/offers/{offer}/mentor", json.object().put("person", person).finish())
}

pub fn User.latest_offer(self) -> Reply { @client.get("/people/{@id}/offers?limit=1") }

// Those of the offers that someone has had or mentored, newest first.
pub fn User.statuses_of(self, person: User) -> List<Text> {
  @list_all("/people/{person.id}/offers", 50, it => it.at("status").text())
}

// ## Ratings

pub fn User.rate(self, id: Str, ratings: Str) -> Reply {
  @client.put("/people/{id}/ratings", "\{\"ratings\":{ratings}}")
}

pub fn many_ratings(count: Int) -> Text {
  json.encode(Map.of_pairs(List.filled_by(count, i => ("topic{i}", 1400))))
}

pub fn User.progress(self) -> Reply { @client.get("/people/{@id}/progress") }

// Each topic's name, rating, gain and setter, as in ["sql 1020 20 null"].
pub fn topics_in(progress: Reply) -> List<Text> {
  json.parse(progress.body).at("topics").items().map(it => {
    setter = it.at("set_by").opt_text() else "null"
    "{it.at("topic").text()} {it.at("rating").int()} {it.at("gained").int()} {setter}"
  })
}

pub fn User.bias(self) -> Int {
  replay = json.parse(@client.get("/replay").body)
  replay.at("biases").at(@id).opt_int() else 0
}

// ## What leads watch

// As in ["maha cover"].
pub fn User.takers(self, task: Str, limit: Int = 50) -> List<Text> {
  @list_all("/tasks/{task}/takers", limit, it => "{it.at("name").text()} {it.at("kind").text()}")
}

// Each item's task, risk and offer.
pub fn User.risks(self, limit: Int = 50) -> List<Text> {
  @list_all("/risks", limit, it => {
    "{it.at("task").at("id").text()} {it.at("risk").text()} {it.at("offer").opt_text() else "null"}"
  })
}

// ## The usual team

pub data Team { lead: User, maha: User, ali: User, bilal: User }

// Maha can mentor one junior in sql.
pub fn team() -> Team {
  lead = log_in_admin()
  maha = lead.enroll("maha", "mentor")
  expect lead.appoint(maha, 1).status() == 200
  Team { lead, maha, ali: lead.enroll("ali", "junior"), bilal: lead.enroll("bilal", "junior") }
}

// Omar can mentor one junior in sql, up to 1100.
pub fn User.enroll_omar(self) -> User {
  omar = @enroll("omar", "mentor")
  expect @appoint(omar, 1, `{"sql":1100}`).status() == 200
  omar
}
