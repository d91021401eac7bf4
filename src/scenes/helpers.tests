// The tests in this folder run the real server on a simulated network, disk and clock, with a file
// for each subject. A helper is here if more than one file uses it, and otherwise in its own file.
import server/scenarios { Reply, TestClient, anonymous, as_user, wait }
import ../main

// ## Running the server, and calling it

pub const server_settings: List<Text> = [
  "STAFF_TOKENS=clerk:long-token-of-clerk,first:long-token-of-first,second:long-token-of-second",
]

pub fn with_server(scene: fn()) { scenarios.run(main.main, settings: server_settings, scene) }

pub fn clerk(name: Str = "clerk") -> TestClient {
  as_user(name).with_header("authorization", "Bearer long-token-of-{name}")
}

// Issues the party a new key, and returns a client that uses it.
pub fn whip(round: Str, code: Str) -> TestClient {
  as_user(code).with_login(clerk().post("{round}/parties/{code}/key", ""), token_at: "key")
}

// ## Writing requests

// A scene starts just after 09:00 on this day, so the round closes within the hour.
pub const sample_round = `{"title":"Spring","closes_at":"2027-03-01T10:00:00Z","terms":{`
  + `"tie_rule":"more_seats","parties":[`
  + `{"code":"red","name":"Red","seats":6,"governing":true},`
  + `{"code":"blue","name":"Blue","seats":4,"governing":false},`
  + `{"code":"green","name":"Green","seats":3,"governing":false}],"committees":[`
  + `{"code":"finance","name":"Finance"},{"code":"health","name":"Health"},`
  + `{"code":"audit","name":"Audit","reserved":["chair"]}]}}`

pub const red_and_blue = `{"title":"Spring","closes_at":"2027-03-01T10:00:00Z","terms":{`
  + `"tie_rule":"more_seats","parties":[`
  + `{"code":"red","name":"Red","seats":51,"governing":true},`
  + `{"code":"blue","name":"Blue","seats":50,"governing":false}],"committees":[`
  + `{"code":"finance","name":"Finance"},{"code":"health","name":"Health"}]}}`

// A JSON list with an item for each pair, such as "red 39", whose words fill in $1 and $2.
fn json_list(template: Str, pairs: [Str]) -> Text {
  items = pairs.map(pair => {
    (first, some(second)) = pair.cut(' ') else panic("a pair has two words")
    template.replace("$1", first).replace("$2", second)
  })

  "[{items.join(",")}]"
}

// A list of wishes with no conditions, from posts such as "health chair".
pub fn list_of(posts: [Str]) -> Text { `{"wishes":` + posts_json(posts) + "}" }

fn posts_json(posts: [Str]) -> Text { json_list(`{"committee":"$1","office":"$2"}`, posts) }

// The same sealing, which now says what revision it replaces. `revision` is JSON.
pub fn replacing(revision: Str, list: Str) -> Text {
  `{"replaces":` + revision + "," + list.trim_prefix(`{`)
}

// Red wants health only if finance has gone, and tries for a chair that's reserved.
pub const red_list = `{"wishes":[{"committee":"audit","office":"chair","only_if":[]},`
  + `{"committee":"health","office":"chair","only_if":[`
  + `{"committee":"finance","office":"chair","state":"gone"}]},`
  + `{"committee":"finance","office":"deputy","only_if":[`
  + `{"committee":"finance","office":"chair","state":{"held_by":"blue"}}]}]}`

pub const health_list = `{"wishes":[{"committee":"health","office":"chair","only_if":[]}]}`
pub const finance_list = `{"wishes":[{"committee":"finance","office":"chair","only_if":[]}]}`

pub const deputies = list_of(["finance deputy", "health deputy", "audit deputy"])

// A request for a follow-up that closes in half an hour. Each option is a member of its JSON.
pub fn follow_up(options: [Str] = []) -> Text {
  members = options.map(option => ",{option}").join("")
  `{"title":"Autumn","closes_at":"` + "{Clock.now() + 30m}\"{members}}"
}

pub fn overdue(request: Str) -> Text { request.replace("2027-03-01", "2027-02-28") }

// The option that gives up posts such as "health chair".
pub fn vacating(posts: [Str]) -> Text { `"vacate":` + posts_json(posts) }

// The option that gives new counts such as "red 39".
pub fn seating(counts: [Str]) -> Text {
  `"seats":` + json_list(`{"party":"$1","seats":$2}`, counts)
}

// The option that gives new sides such as "red false", where the second word is `governing`.
pub fn siding(sides: [Str]) -> Text {
  `"sides":` + json_list(`{"party":"$1","governing":$2}`, sides)
}

// ## Taking a step

// Opens a round, and returns its path.
pub fn open_round(new_round: Str = sample_round) -> Text {
  "/rounds/{clerk().post("/rounds", new_round).text_at("id")}"
}

pub fn seal(round: Str, code: Str, list: Str) {
  expect whip(round, code).put("{round}/parties/{code}/list", list).status() == 200
}

pub fn seal_for_all(round: Str, list: Str) {
  for code in ["red", "blue", "green"] { seal(round, code, list) }
}

// Opens a follow-up, and returns its path.
pub fn follow(round: Str, options: [Str] = []) -> Text {
  reply = clerk().post("{round}/follow-up", follow_up(options))
  expect reply.status() == 201
  "/rounds/{reply.text_at("id")}"
}

// The status and the code of the refusal to follow a round.
pub fn refusal_to_follow(round: Str, request: Str) -> Text {
  reply = clerk().post("{round}/follow-up", request)
  "{reply.status()} {reply.text_at("error")}"
}

// ## Rounds to start from

// Opens a round, seals a list for each of the sample's parties, and returns the round's path.
pub fn sealed_round(new_round: Str = sample_round) -> Text {
  round = open_round(new_round)
  seal(round, "red", red_list)
  seal(round, "blue", list_of(["finance chair", "finance deputy", "health deputy"]))
  seal(round, "green", list_of(["health chair", "audit chair", "audit deputy"]))
  round
}

// What comes of `sealed_round`, worked out by hand.
pub const sample_turns: List<Text> = [
  "1 blue 4 1 finance chair",
  "2 red 6 1 health chair",
  "3 red 6 2 finance deputy",
  "4 green 3 1 audit chair",
  "5 blue 4 2 health deputy",
]

// Opens a round in which Red picks first, and Blue takes whichever chair Red leaves. Red has sealed
// nothing yet.
pub fn two_party_round() -> Text {
  round = open_round(red_and_blue)
  seal(round, "blue", list_of(["finance chair", "health chair"]))
  round
}

// Runs a round for Red (50 seats, governing), Blue (30) and Green (20), and returns its path. Red
// gets the finance and health chairs, and Blue the audit chair. The deputies' posts stay vacant.
pub fn round_of_chairs() -> Text {
  round = open_round(
    sample_round
      .replace(`"seats":3`, `"seats":20`)
      .replace(`"seats":4`, `"seats":30`)
      .replace(`"seats":6`, `"seats":50`)
  )
  seal(round, "red", list_of(["finance chair", "health chair"]))
  seal(round, "blue", list_of(["audit chair"]))
  wait(1h)
  round
}

// ## Reading replies

pub fn stale_refusal(current: Int) -> Text {
  `{"error":"stale_revision","message":"The list's current revision is ` + "{current}.\"}"
}

// A line for each item of the list at this path, with the values of these fields.
pub fn lines_in(reply: Reply, path: Str, fields: [Str]) -> List<Text> {
  List.filled_by(reply.int_at("{path}.size"), at => {
    fields.map(field => reply.text_at("{path}.{at}.{field}")).join(" ")
  })
}

// The turns of the report at this path, which is empty or ends in a dot.
pub fn turns_in(reply: Reply, path: Str = "") -> List<Text> {
  lines_in(reply, "{path}turns", ["turn", "party", "seats", "divisor", "committee", "office"])
}

pub fn totals_in(reply: Reply) -> List<Int> {
  List.filled_by(reply.int_at("parties.size"), at => reply.int_at("parties.{at}.posts"))
}

pub fn held_in(reply: Reply) -> List<Text> {
  lines_in(reply, "held", ["committee", "office", "party"])
}

// The codes of the parties that the round's terms show as governing.
pub fn government_of(round: Str) -> List<Text> {
  reply = anonymous().get(round)
  List
    .filled_by(reply.int_at("terms.parties.size"), at => "terms.parties.{at}")
    .filter(party => reply.json_at("{party}.governing") == "true")
    .map(party => reply.text_at("{party}.code"))
}

// The round's record of keys, with entries such as "red first".
pub fn keys_in(round: Str) -> List<Text> {
  lines_in(clerk().get("{round}/keys"), "keys", ["party", "clerk"])
}
