// Opening, showing and withdrawing a round.
import json
import server/scenarios { anonymous, power_loss, start, wait }
import ./helpers {
  clerk, follow_up, open_round, red_and_blue, round_of_chairs, sample_round, with_server,
}

with scenarios

// ## Opening

test "only staff open a round" {
  with_server(() => {
    expect anonymous().post("/rounds", sample_round).status() == 401
    opened = clerk().post("/rounds", sample_round)
    expect opened.status() == 201
    expect opened.text_at("terms.committees.2.reserved.0") == "chair"
  })
}

test "a round with unsound terms is refused" {
  with_server(() => {
    for (sound, unsound) in [
      (`"code":"blue"`, `"code":"red"`),
      (`"code":"health"`, `"code":"audit"`),
      (`"code":"blue"`, `"code":"Blue/Teal"`),
      (`"seats":4`, `"seats":-1`),
      (`"seats":4`, `"seats":1000001`),
      (`,"governing":true`, ""),
      (`"tie_rule":"more_seats",`, ""),
      ("reserved", "reservd"),
      ("10:00", "08:00"),
    ] {
      expect clerk().post("/rounds", sample_round.replace(sound, unsound)).status() == 400
    }
  })
}

test "the refusal of a blank name says what's wrong with it" {
  with_server(() => {
    blank = sample_round.replace(each("Spring", "Blue", "Health"), each("", " "))
    expect clerk().post("/rounds", blank).text_at("message").contains("not blank")
  })
}

test "a committee can't reserve an office twice" {
  with_server(() => {
    reserving = red_and_blue.replace(`"Health"`, `"Health","reserved":OFFICES`)
    for offices in [`["chair","chair"]`, `["deputy","deputy"]`] {
      refused = clerk().post("/rounds", reserving.replace("OFFICES", offices))
      expect refused.status() == 400 and refused.text_at("field") == "terms.committees[1].reserved"
    }

    expect anonymous().get("/rounds").int_at("rounds.size") == 0
    opened = clerk().post("/rounds", reserving.replace("OFFICES", `["deputy","chair"]`))
    expect opened.status() == 201
    expect opened.json_at("terms.committees.1.reserved") == `["deputy","chair"]`
  })
}

// The same request for a round or a follow-up, with another closing time.
fn closing_at(closes_at: Str, request: Str) -> Text {
  request.replace(json.parse(request).at("closes_at").text(), closes_at)
}

test "a closing time after the year 9999 is refused as malformed, even in a follow-up" {
  with_server(() => {
    closed = round_of_chairs()
    (path, request) = each(("/rounds", copy red_and_blue), ("{closed}/follow-up", follow_up()))
    for too_late in [
      "9999-12-31T23:00:00-01:00",
      "+010000-01-01T00:59:59.000Z",
      "9999-12-31T23:59:60Z",
    ] {
      for refused in [
        clerk().post(path, closing_at(too_late, request)),
        clerk().post("/rounds/unknown/follow-up", closing_at(too_late, follow_up())),
      ] {
        expect refused.status() == 400 and refused.text_at("field") == "closes_at"
      }
    }

    expect anonymous().get("/rounds").int_at("rounds.size") == 1
    opened = clerk().post(path, closing_at("9999-12-31T22:59:59-01:00", request))
    expect opened.status() == 201 and opened.text_at("closes_at") == "9999-12-31T23:59:59.000Z"
  })
}

// ## Showing

test "anyone can read the tie rule beforehand, even after a power failure" {
  with_server(() => {
    round = open_round()
    power_loss()
    start([])
    expect anonymous().get(round).text_at("terms.tie_rule") == "more_seats"
    expect anonymous().get("/rounds/unknown").status() == 404
  })
}

test "rounds are listed in pages, newest first" {
  with_server(() => {
    older = open_round()
    newer = open_round()
    first = anonymous().get("/rounds?limit=1")
    second = anonymous().get("/rounds?limit=1&from={first.text_at("next")}")
    expect newer == "/rounds/{first.text_at("rounds.0.id")}"
    expect older == "/rounds/{second.text_at("rounds.0.id")}"
  })
}

// ## Withdrawing

test "staff can withdraw a round, but only before its closing time" {
  with_server(() => {
    (early, late) = (open_round(), open_round())
    expect anonymous().post("{early}/withdraw", "").status() == 401
    expect clerk().post("{early}/withdraw", "").status() == 204
    expect anonymous().get(early).text_at("status") == "withdrawn"
    wait(1h)
    expect clerk().post("{late}/withdraw", "").text_at("error") == "not_open"
  })
}
