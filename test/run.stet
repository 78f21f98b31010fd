// Runs the built server, for what a simulation can't show: real sockets and files, and speed.
import exec
import json { Json }
import settings
import web

data Login is Json { name: Text, password: Text }
data Session is Json { id: Text, token: Text }

// Starts the server, and waits until it says that it's ready.
fn start() -> exec.Child {
  program = settings.program("PROGRAM") else panic("PROGRAM isn't set")
  options = exec.Start { output: :pipe, error: :inherit, overrides: exec.any_environment() }
  :started(server) = exec.start(program, options) else panic("the server didn't start")
  if Exec.stream(server, :output)?.next() is none { panic("the server didn't start") }
  server
}

fn main() {
  url = settings.url("URL") else panic("URL isn't set")
  api = web.Client { site: web.site(url) }
  var server = start()
  login = json.encode(Login { name: "ali", password: "a long password" })
  id = api.post_json<Session>("/join", login).id

  _ = exec.stop(server, :kill, 0s)
  server = start()
  if api.post_json<Session>("/login", login).id != id { panic("the account is lost") }
  if exec.stop(server, :term, 10s) is not :exited(0) { panic("the server didn't stop cleanly") }
}
