// Runs the built server on the largest round that the limits allow, with lists that make closing as
// slow as it can be, and kills it before the round closes. Then it follows that round.
import exec
import json
import tasks
import web
import ./built_server { client, open_round, seal, staff_token, start }

const parties = 50
const committees = 100
const wishes = 500
const conditions = 8

fn code(number: Int) -> Text { number.zero_pad(40) }

fn objects(size: Size, fields: fn(Int) -> Text) -> Text {
  "[" + List.filled_by(size, at => `{` + fields(at) + "}").join(",") + "]"
}

fn named(number: Int) -> Text { "\"code\":\"{code(number)}\",\"name\":\"{"n".repeat(400)}\"" }

fn post(number: Int) -> Text {
  office = if number % 2 == 0 { "chair" } else { "deputy" }
  "\"committee\":\"{code(number / 2 % committees)}\",\"office\":\"{office}\""
}

// The first two parties have a seat each, and the others have all that they may.
fn terms() -> Text {
  party_list = objects(parties, at => {
    "{named(at)},\"seats\":{if at < 2 { 1 } else { 1_000_000 }},\"governing\":false"
  })

  "\{\"tie_rule\":\"more_seats\",\"parties\":{party_list},\"committees\":{objects(committees, named)}}"
}

// The two small parties want everything. The others pass at every turn, but only once the last
// condition of their last wish has been tested.
fn list_of(party: Int) -> Text {
  last_post = post(2 * committees - 1)
  only_if = objects(conditions, at => {
    "{last_post},\"state\":\"{if party >= 2 and at == conditions - 1 { "gone" } else { "free" }}\""
  })

  list = objects(
    wishes,
    rank => "{if party < 2 { post(rank) } else { copy last_post }},\"only_if\":{only_if}",
  )
  "\{\"wishes\":{list}}"
}

// Opens a follow-up that vacates the first so many posts and names every party, and returns its id.
// All of them join the government.
fn follow(staff: web.Client, id: Str, vacated: Size, closes_at: Moment) -> Text {
  seats = objects(parties, at => "\"party\":\"{code(at)}\",\"seats\":1000000")
  sides = objects(parties, at => "\"party\":\"{code(at)}\",\"governing\":true")
  request = "\{\"title\":\"Next\",\"closes_at\":\"{closes_at}\","
    + "\"vacate\":{objects(vacated, post)},\"seats\":{seats},\"sides\":{sides}}"
  reply = json.parse(staff.post("/rounds/{id}/follow-up", :bytes("application/json", request)).body)
  if reply.at("held").items().count() != 2 * committees - vacated {
    panic("the wrong posts are held")
  }

  if not reply.at("terms").at("parties").items().all(party => party.at("governing").bool()) {
    panic("a party hasn't changed sides")
  }

  reply.at("id").text()
}

fn wait_until_closed(staff: web.Client, id: Str, closes_at: Moment) {
  while json.parse(staff.get("/rounds/{id}").body).at("status").text() != "closed" {
    if Clock.now() > closes_at + 20s { panic("the round didn't close") }
    _ = tasks.sleep(100ms)
  }

  Console.print("closed {Clock.now() - closes_at} after the closing time")
}

// The round has every post filled. First all of them are vacated, and then just one.
fn check_follow_ups(staff: web.Client, id: Str) {
  withdrawn = follow(staff, id, 2 * committees, Clock.now() + 1h)
  _ = staff.post("/rounds/{withdrawn}/withdraw", :empty)

  closes_at = Clock.now() + 5s
  next = follow(staff, id, 1, closes_at)
  for party in 0..2 {
    seal(staff, next, code(party), "\{\"wishes\":{objects(1, post)}}")
  }

  wait_until_closed(staff, next, closes_at)
  published = json.parse(staff.get("/rounds/{next}/result").body)
  if published.at("turns").items().count() != 1
      or published.at("turns").item(0).at("divisor").int() != committees {
    panic("the held posts didn't count")
  }
}

fn main() {
  var server = start()
  staff = client(staff_token)
  closes_at = Clock.now() + 15s
  id = open_round(staff, "Largest", closes_at, terms())
  for party in 0..parties {
    seal(staff, id, code(party), `{"replaces":0,` + list_of(party).trim_prefix(`{`))
  }

  _ = exec.stop(server, :kill, 0s)
  server = start()
  wait_until_closed(staff, id, closes_at)
  published = json.parse(staff.get("/rounds/{id}/result").body)
  last_turn = published.at("turns").item(2 * committees - 1)
  if last_turn.at("party").text() != code(1) or last_turn.at("divisor").int() != committees {
    panic("the small parties didn't take turns")
  }

  // With the second party gone, the first can have only the chairs.
  effect = json.parse(staff.get("/rounds/{id}/what-if?from={code(1)}&to={code(0)}").body)
  if effect.at("result").at("parties").item(0).at("posts").int() != committees {
    panic("the move has the wrong effect")
  }

  if staff.get("/rounds/{id}/parties/{code(2)}/list").body != list_of(2).bytes {
    panic("a list has changed")
  }

  check_follow_ups(staff, id)
  if exec.stop(server, :term, 10s) is not :exited(0) { panic("the server didn't stop cleanly") }
}
