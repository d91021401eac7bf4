// Helpers for the scripts that run the built server.
import exec
import json
import settings
import web

pub const staff_token = "the-clerks-long-token"

// Starts the server with its log going to `log`, and waits until it says that it's ready.
pub fn start(take log: exec.Stdio = :inherit) -> exec.Child {
  program = settings.program("PROGRAM") else panic("PROGRAM isn't set")
  options = exec.Start {
    output: :pipe,
    error: log,
    env: [exec.Variable { name: "STAFF_TOKENS", value: "first:{staff_token}" }],
    overrides: exec.any_environment(),
  }

  :started(server) = exec.start(program, options) else panic("the server didn't start")
  if Exec.stream(server, :output)?.next() is none { panic("the server didn't start") }
  server
}

pub fn client(token: Str) -> web.Client {
  url = settings.url("URL") else panic("URL isn't set")
  web.Client { site: web.site(url), auth: web.bearer_from_secret(copy token, url) }
}

const terms = `{"tie_rule":"more_seats","parties":[`
  + `{"code":"red","name":"Red","seats":51,"governing":true},`
  + `{"code":"blue","name":"Blue","seats":50,"governing":false}],"committees":[`
  + `{"code":"finance","name":"Finance"},{"code":"health","name":"Health"}]}`

// Opens a round for Red and Blue, and returns its id.
pub fn open_small_round(staff: web.Client) -> Text {
  new_round = "\{\"title\":\"Spring\",\"closes_at\":\"{Clock.now() + 1h}\",\"terms\":{terms}}"
  json.parse(staff.post("/rounds", :bytes("application/json", new_round)).body).at("id").text()
}

pub fn issue_key(staff: web.Client, id: Str, code: Str) -> Text {
  reply = staff.post("/rounds/{id}/parties/{code}/key", :empty)
  if reply.status != 201 { panic("a key wasn't issued") }
  json.parse(reply.body).at("key").text()
}
