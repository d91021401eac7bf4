// A clerk tries to hide a key for Blue by issuing a million for Red. Staff still have to be able to
// read the whole record. This takes a few minutes, so run it by hand, after `stet build`:
//
//     PROGRAM=tmp/main DATA=$(mktemp -d) PORT=8099 URL=http://127.0.0.1:8099 \
//       stet run slow/long_record.stet
import exec
import json
import tasks
import web
import /test/built_server { client, issue_key, open_small_round, staff_token, start }

const flood = 1_000_000

fn main() {
  server = start(log: :discard)
  staff = client(staff_token)
  id = open_small_round(staff)
  _ = tasks.map_index(flood, max_tasks: 64, _ => { _ = issue_key(staff, id, "red") })
  _ = issue_key(staff, id, "blue")

  record = json.parse(staff.request("/rounds/{id}/keys", web.Request { max_body: 1 << 30 }).body)
  parties = record.at("keys").items().map(entry => entry.at("party").text())
  if parties.size != flood + 1 or parties.find("blue") != flood { panic("the record is wrong") }
  if exec.stop(server, :term, 10s) is not :exited(0) { panic("the server didn't stop cleanly") }
}
