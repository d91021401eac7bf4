// Helpers for the scripts that run the built server.
import exec
import json
import settings
import web

pub const staff_token = "the-clerks-long-token"

// Starts the server with its log going to `log`, and waits until it says that it's ready.
pub fn start(take log: exec.Stdio = :inherit) -> exec.Child {
  program = settings.program("PROGRAM") else panic("PROGRAM isn't set")
  options = exec.Start {
    output: :pipe,
    error: log,
    env: [exec.Variable { name: "STAFF_TOKENS", value: "first:{staff_token}" }],
    overrides: exec.any_environment(),
  }

  :started(server) = exec.start(program, options) else panic("the server didn't start")
  if Exec.stream(server, :output)?.next() is none { panic("the server didn't start") }
  server
}

pub fn client(token: Str) -> web.Client {
  url = settings.url("URL") else panic("URL isn't set")
  web.Client { site: web.site(url), auth: web.bearer_from_secret(copy token, url) }
}

// Returns the round's id. `terms` is JSON.
pub fn open_round(staff: web.Client, title: Str, closes_at: Moment, terms: Str) -> Text {
  new_round = "\{\"title\":\"{title}\",\"closes_at\":\"{closes_at}\",\"terms\":{terms}}"
  json.parse(staff.post("/rounds", :bytes("application/json", new_round)).body).at("id").text()
}

const red_and_blue = `{"tie_rule":"more_seats","parties":[`
  + `{"code":"red","name":"Red","seats":51,"governing":true},`
  + `{"code":"blue","name":"Blue","seats":50,"governing":false}],"committees":[`
  + `{"code":"finance","name":"Finance"},{"code":"health","name":"Health"}]}`

pub fn open_small_round(staff: web.Client) -> Text {
  open_round(staff, "Spring", Clock.now() + 1h, red_and_blue)
}

pub fn issue_key(staff: web.Client, id: Str, code: Str) -> Text {
  reply = staff.post("/rounds/{id}/parties/{code}/key", :empty)
  if reply.status != 201 { panic("a key wasn't issued") }
  json.parse(reply.body).at("key").text()
}

// Sends a list to be sealed, and returns the reply's status.
pub fn send_list(party: web.Client, id: Str, code: Str, list: Str) -> Int {
  sealing = web.Request { method: "PUT", body: :bytes("application/json", list) }
  :response(reply) = party.send("/rounds/{id}/parties/{code}/list", sealing) else {
    panic("a sealing got no reply")
  }

  reply.status
}

// Issues the party a new key, and seals its list with that.
pub fn seal(staff: web.Client, id: Str, code: Str, list: Str) {
  party = client(issue_key(staff, id, code))
  if send_list(party, id, code, list) != 200 { panic("a list wasn't sealed") }
}
