// What the scripts share: starting the built server, and calling it as one of the team.
import exec
import json { Json }
import settings
import web

const password = "a long password"

data Session is Json { id: Text, token: Text }
pub data User { id: Text, api: web.Client }

// Starts the server, and waits until it says that it's ready.
pub fn start() -> exec.Child {
  program = settings.program("PROGRAM") else panic("PROGRAM isn't set")
  options = exec.Start {
    output: :pipe,
    error: :inherit,
    settings: [
      exec.EnvVar { name: "ADMIN_NAME", value: "admin" },
      exec.EnvVar { name: "ADMIN_PASSWORD", value: password },
    ],
    overrides: exec.any_environment(),
  }

  :started(server) = exec.start(program, options) else panic("the server didn't start")
  if Exec.stream(server, :output)?.next() is none { panic("the server didn't start") }
  server
}

pub fn sign_in(path: Url, name: Str) -> User {
  url = settings.url("URL") else panic("URL isn't set")
  var api = web.Client { site: web.site(url) }
  session =
    api.post_json<Session>(path, json.object().put("name", name).put("password", password).finish())
  api.auth = web.bearer_from_secret(copy session.token, url)
  User { id: session.id, api }
}

pub fn User.put(self, path: Url, body: Str) {
  _ = @api.request(path, web.Request { method: "PUT", body: :bytes("application/json", body) })
}

pub fn User.enroll(self, name: Str, role: Str) -> User {
  user = sign_in("/join", name)
  @put("/people/{user.id}", json.object().put("role", role).finish())
  user
}
