// Runs the built server with its log going to a pipe that nobody reads. Once the log is losing
// lines, keys still have to be recorded, and a party still has to be able to seal its list.
import exec
import json
import tasks
import ./built_server { client, issue_key, open_small_round, seal, send_list, staff_token, start }

fn finance_list(replaces: Int) -> Text {
  "\{\"replaces\":{replaces}," + `"wishes":[{"committee":"finance","office":"chair"}]}`
}

fn main() {
  server = start(log: :pipe)
  staff = client(staff_token)
  id = open_small_round(staff)

  red = client(issue_key(staff, id, "red"))
  stale = finance_list(replaces: 7)
  statuses = tasks.map_index(120_000, max_tasks: 16, _ => send_list(red, id, "red", stale))
  if statuses.any(status => status != 409) { panic("a stale list wasn't refused") }

  for _ in 0..9 { _ = issue_key(staff, id, "blue") }
  seal(staff, id, "blue", finance_list(replaces: 0))  // This issues a tenth key.

  record = json.parse(staff.get("/rounds/{id}/keys").body)
  entries = record.at("keys")
    .items()
    .map(entry => { "{entry.at("party").text()} {entry.at("clerk").text()}" })

  if entries.join(", ") != "red first" + ", blue first".repeat(10) { panic("the record is wrong") }
  _ = exec.stop(server, :kill, 0s)
}
