// Helpers for the tests that run the real server on a simulated network, disk and clock.
import server/scenarios { TestClient, as_user }

pub const server_settings: List<Text> = ["STAFF_TOKENS=clerk:[REDACTED]"]

pub fn clerk() -> TestClient {
  as_user("clerk").with_header("authorization", "Bearer [REDACTED]")
}

// A scene starts just after 09:00 on this day, so the round closes within the hour.
pub const sample_round = `{"title":"Spring","closes_at":"2027-03-01T10:00:00Z","terms":{`
  + `"tie_rule":"more_seats","parties":[`
  + `{"code":"red","name":"Red","seats":6,"governing":true},`
  + `{"code":"blue","name":"Blue","seats":4,"governing":false},`
  + `{"code":"green","name":"Green","seats":3,"governing":false}],"committees":[`
  + `{"code":"finance","name":"Finance"},{"code":"health","name":"Health"},`
  + `{"code":"audit","name":"Audit","reserved":["chair"]}]}}`

// Opens the sample round, and returns its path.
pub fn open_round() -> Text {
  "/rounds/{clerk().post("/rounds", sample_round).text_at("id")}"
}

// Issues the party a new key, and returns a client that uses it.
pub fn whip(round: Str, code: Str) -> TestClient {
  as_user(code).with_login(clerk().post("{round}/parties/{code}/key", ""), token_at: "key")
}

// A list of wishes with no conditions, from posts such as "health chair".
pub fn list_of(posts: [Str]) -> Text {
  wishes = posts.map(post => `{"committee":"` + post.replace(" ", `","office":"`) + `"}`)
  `{"wishes":[` + wishes.join(",") + "]}"
}
