// Calls the built server as one of the team. The replies have just the fields that a script reads.
import json { Json }
import settings
import web
import ./harness { password }

pub data Page<T> { items: List<T>, next: Text? }
pub Page<T: Json> is Json

pub data Task is Json { id: Text, status: Text, lead: Text, difficulty: Int }
pub data RatingChange is Json { topic: Text, before: Int, after: Int }

pub data Offer is Json {
  id: Text,
  status: Text,
  kind: Text,
  reason: Text,
  junior: Text?,
  senior: Text?,
  mentor: Text?,
  handed_by: Text?,
  level: Int,
  difficulty: Int,
  made_at: Text,
  rating_changes: List<RatingChange>,
  task: Task,
}

pub data Replay is Json { matches: Bool, outcomes: Int, biases: Map<Text, Int> }

data Session is Json { id: Text, token: Text }
pub data User { id: Text, api: web.Client }

pub fn sign_in(path: Url, name: Str) -> User {
  url = settings.url("URL") else panic("URL isn't set")
  var api = web.Client { site: web.site(url) }
  session =
    api.post_json<Session>(path, json.object().put("name", name).put("password", password).finish())
  api.auth = web.bearer_from_secret(copy session.token, url)
  User { id: session.id, api }
}

pub fn User.put(self, path: Url, body: Str) {
  _ = @api.request(path, web.Request { method: "PUT", body: :bytes("application/json", body) })
}

pub fn User.enroll(self, name: Str, role: Str) -> User {
  user = sign_in("/join", name)
  @put("/people/{user.id}", json.object().put("role", role).finish())
  user
}

// The items of a list's first page.
pub fn User.list<T: Json + Owned>(self, path: Url) -> List<T> { @api.get_json<Page<T>>(path).items }

pub fn User.history(self) -> List<Offer> { @list<Offer>("/people/{@id}/offers") }
pub fn User.replay(self) -> Replay { @api.get_json<Replay>("/replay") }
pub fn User.ask(self) -> Offer { @api.post_json<Offer>("/offers", json.object().finish()) }

pub fn User.hand(self, task: Task, person: Str) -> Offer {
  @api.post_json<Offer>("/tasks/{task.id}/handover", json.object().put("person", person).finish())
}

pub fn User.judge(self, offer: Offer, verdict: Str) {
  body = json.object().put("verdict", verdict).finish()
  _ = @api.post_json<Offer>("/offers/{offer.id}/outcome", body)
}

pub fn User.set_mentor(self, offer: Offer, person: Str) {
  @put("/offers/{offer.id}/mentor", json.object().put("person", person).finish())
}
