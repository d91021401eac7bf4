// Helpers for the scripts that run the built server.
import exec
import settings
import web

pub const staff_token = "the-clerks-long-token"

// Starts the server with its log going to `log`, and waits until it says that it's ready.
pub fn start(take log: exec.Stdio = :inherit) -> exec.Child {
  program = settings.program("PROGRAM") else panic("PROGRAM isn't set")
  options = exec.Start {
    output: :pipe,
    error: log,
    env: [exec.Variable { name: "STAFF_TOKENS", value: "first:{staff_token}" }],
    overrides: exec.any_environment(),
  }

  :started(server) = exec.start(program, options) else panic("the server didn't start")
  if Exec.stream(server, :output)?.next() is none { panic("the server didn't start") }
  server
}

pub fn client(token: Str) -> web.Client {
  url = settings.url("URL") else panic("URL isn't set")
  web.Client { site: web.site(url), auth: web.bearer_from_secret(copy token, url) }
}
