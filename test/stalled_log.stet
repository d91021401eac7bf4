// Runs the built server with its log going to a pipe that nobody reads. Once the log is losing
// lines, keys still have to be recorded, and a party still has to be able to seal its list.
import exec
import json
import tasks
import web
import ./built_server { client, issue_key, open_small_round, staff_token, start }

// Asks for the finance chair, and returns the reply's status.
fn seal(party: web.Client, id: Str, code: Str, replaces: Int) -> Int {
  list = "\{\"replaces\":{replaces}," + `"wishes":[{"committee":"finance","office":"chair"}]}`
  sealing = web.Request { method: "PUT", body: :bytes("application/json", list) }
  :response(reply) = party.send("/rounds/{id}/parties/{code}/list", sealing) else {
    panic("a sealing got no reply")
  }

  reply.status
}

fn main() {
  server = start(log: :pipe)
  staff = client(staff_token)
  id = open_small_round(staff)

  red = client(issue_key(staff, id, "red"))
  statuses = tasks.map_index(120_000, max_tasks: 16, _ => seal(red, id, "red", replaces: 7))
  if statuses.any(status => status != 409) { panic("a stale list wasn't refused") }

  var key = ""
  for _ in 0..10 { key = issue_key(staff, id, "blue") }
  if seal(client(key), id, "blue", replaces: 0) != 200 { panic("Blue couldn't seal its list") }

  record = json.parse(staff.get("/rounds/{id}/keys").body)
  entries = record.at("keys")
    .items()
    .map(entry => { "{entry.at("party").text()} {entry.at("clerk").text()}" })

  if entries.join(", ") != "red first" + ", blue first".repeat(10) { panic("the record is wrong") }
  _ = exec.stop(server, :kill, 0s)
}
