// Opening, showing and withdrawing a round.
import json
import server/scenarios { anonymous, power_loss, start, wait }
import ./helpers {
  clerk, finance_list, follow_up, lines_in, open_round, overdue, red_and_blue, round_of_chairs,
  sample_round, seal, with_server,
}

with scenarios

// ## Opening

test "only staff open a round" {
  with_server(() => {
    expect anonymous().post("/rounds", sample_round).status() == 401
    opened = clerk().post("/rounds", sample_round)
    expect opened.status() == 201
    expect opened.text_at("terms.committees.2.reserved.0") == "chair"
  })
}

test "a round with unsound terms is refused" {
  with_server(() => {
    for (sound, unsound) in [
      (`"code":"blue"`, `"code":"red"`),
      (`"code":"health"`, `"code":"audit"`),
      (`"code":"blue"`, `"code":"Blue/Teal"`),
      (`"seats":4`, `"seats":-1`),
      (`"seats":4`, `"seats":1000001`),
      (`,"governing":true`, ""),
      (`"tie_rule":"more_seats",`, ""),
      ("reserved", "reservd"),
      ("10:00", "08:00"),
    ] {
      expect clerk().post("/rounds", sample_round.replace(sound, unsound)).status() == 400
    }
  })
}

// A JSON list of so many items, each with its position in place of $1.
fn numbered(template: Str, size: Size) -> Text {
  "[" + List.filled_by(size, at => template.replace("$1", "{at}")).join(",") + "]"
}

// A request for a round with so many parties and committees.
fn round_of_size(parties: Size, committees: Size) -> Text {
  party = `{"code":"p$1","name":"Party","seats":1,"governing":false}`
  committee = `{"code":"c$1","name":"Committee"}`
  `{"title":"Spring","closes_at":"2027-03-01T10:00:00Z","terms":{"tie_rule":"more_seats",`
    + "\"parties\":{numbered(party, parties)},\"committees\":{numbered(committee, committees)}}}"
}

test "a round that's over a limit is refused, with the field at fault" {
  with_server(() => {
    for (request, field) in [
      (round_of_size(0, 2), "terms.parties"),
      (round_of_size(51, 2), "terms.parties"),
      (round_of_size(2, 101), "terms.committees"),
      (red_and_blue.replace("blue", "b".repeat(41)), "terms.parties[1].code"),
      (red_and_blue.replace("Spring", "é".repeat(201)), "title"),
    ] {
      refused = clerk().post("/rounds", request)
      expect refused.status() == 400 and refused.text_at("field") == field
    }

    for request in [round_of_size(50, 100), red_and_blue.replace("Spring", "é".repeat(200))] {
      expect clerk().post("/rounds", request).status() == 201
    }
  })
}

test "the refusal of a blank name says what's wrong with it" {
  with_server(() => {
    blank = sample_round.replace(each("Spring", "Blue", "Health"), each("", " "))
    expect clerk().post("/rounds", blank).text_at("message").contains("not blank")
  })
}

test "a committee can't reserve an office twice" {
  with_server(() => {
    reserving = red_and_blue.replace(`"Health"`, `"Health","reserved":OFFICES`)
    for offices in [`["chair","chair"]`, `["deputy","deputy"]`] {
      refused = clerk().post("/rounds", reserving.replace("OFFICES", offices))
      expect refused.status() == 400 and refused.text_at("field") == "terms.committees[1].reserved"
    }

    expect anonymous().get("/rounds").int_at("rounds.size") == 0
    opened = clerk().post("/rounds", reserving.replace("OFFICES", `["deputy","chair"]`))
    expect opened.status() == 201
    expect opened.json_at("terms.committees.1.reserved") == `["deputy","chair"]`
  })
}

test "a repeated office is refused before a repeated code, and that before a time that has passed" {
  with_server(() => {
    late = overdue(red_and_blue)
    red_twice = late.replace(`"blue","name":"Blue"`, `"red","name":"Red"`)
    chairs_twice = red_twice
      .replace(`"Finance"`, `"Finance","reserved":["chair","chair"]`)
      .replace(`"Health"`, `"Health","reserved":["chair","chair"]`)

    repeated = clerk().post("/rounds", chairs_twice)
    expect repeated.status() == 400 and repeated.text_at("field") == "terms.committees[0].reserved"
    for (request, code) in [(red_twice, "repeated_code"), (late, "closes_in_past")] {
      refused = clerk().post("/rounds", request)
      expect refused.status() == 400 and refused.text_at("error") == code
    }
  })
}

// The same request for a round or a follow-up, with another closing time.
fn closing_at(closes_at: Str, request: Str) -> Text {
  request.replace(json.parse(request).at("closes_at").text(), closes_at)
}

test "a closing time after the year 9999 is refused as malformed, even in a follow-up" {
  with_server(() => {
    closed = round_of_chairs()
    (path, request) = each(("/rounds", copy red_and_blue), ("{closed}/follow-up", follow_up()))
    for too_late in [
      "9999-12-31T23:00:00-01:00",
      "+010000-01-01T00:59:59.000Z",
      "9999-12-31T23:59:60Z",
    ] {
      for refused in [
        clerk().post(path, closing_at(too_late, request)),
        clerk().post("/rounds/unknown/follow-up", closing_at(too_late, follow_up())),
      ] {
        expect refused.status() == 400 and refused.text_at("field") == "closes_at"
      }
    }

    expect anonymous().get("/rounds").int_at("rounds.size") == 1
    opened = clerk().post(path, closing_at("9999-12-31T22:59:59-01:00", request))
    expect opened.status() == 201 and opened.text_at("closes_at") == "9999-12-31T23:59:59.000Z"
  })
}

// ## Showing

test "anyone can read the tie rule beforehand, even after a power failure" {
  with_server(() => {
    round = open_round()
    power_loss()
    start([])
    expect anonymous().get(round).text_at("terms.tie_rule") == "more_seats"
    expect anonymous().get("/rounds/unknown").status() == 404
  })
}

test "rounds are listed in pages, newest first" {
  with_server(() => {
    older = open_round()
    newer = open_round()
    first = anonymous().get("/rounds?limit=1")
    second = anonymous().get("/rounds?limit=1&from={first.text_at("next")}")
    expect newer == "/rounds/{first.text_at("rounds.0.id")}"
    expect older == "/rounds/{second.text_at("rounds.0.id")}"
  })
}

test "a page has 50 rounds unless it asks for 1 to 200, and a withdrawn round stays listed" {
  with_server(() => {
    opened = List.filled_by(51, _ => open_round(red_and_blue))
    expect clerk().post("{opened[0]}/withdraw", "").status() == 204

    newest = anonymous().get("/rounds")
    expect lines_in(newest, "rounds", ["id"]).map(id => "/rounds/{id}") == opened[1..].reversed()
    last = anonymous().get("/rounds?from={newest.text_at("next")}")
    expect lines_in(last, "rounds", ["id", "status"]).map(line => "/rounds/{line}")
      == ["{opened[0]} withdrawn"]
    expect last.json_at("next") == "null"

    for limit in [0, 201] {
      refused = anonymous().get("/rounds?limit={limit}")
      expect refused.status() == 400 and refused.text_at("field") == "limit"
    }
  })
}

// ## Withdrawing

test "staff can withdraw a round, but only before its closing time" {
  with_server(() => {
    (early, late) = (open_round(), open_round())
    expect anonymous().post("{early}/withdraw", "").status() == 401
    expect clerk().post("{early}/withdraw", "").status() == 204
    expect anonymous().get(early).text_at("status") == "withdrawn"
    wait(1h)
    expect clerk().post("{late}/withdraw", "").text_at("error") == "not_open"
  })
}

test "a round is withdrawn only once, and then keeps its receipts and never has a result" {
  with_server(() => {
    round = open_round(red_and_blue)
    seal(round, "red", finance_list)
    expect clerk().post("{round}/withdraw", "").status() == 204
    again = clerk().post("{round}/withdraw", "")
    expect again.status() == 409 and again.text_at("error") == "not_open"

    wait(1h)
    for path in ["{round}/result", "{round}/what-if?from=red&to=blue"] {
      refused = clerk().get(path)
      expect refused.status() == 409 and refused.text_at("error") == "not_closed"
    }

    receipts = anonymous().get("{round}/receipts")
    expect lines_in(receipts, "receipts", ["party", "revision"]) == ["red 1"]
  })
}
