// Follow-ups in which a party joins or leaves the government.
import tasks
import server/scenarios { anonymous, kill, start, wait }
import ./helpers {
  clerk, deputies, follow, follow_up, government_of, held_in, list_of, open_round, overdue,
  refusal_to_follow, round_of_chairs, sample_round, seal, seal_for_all, sealed_round, seating,
  siding, totals_in, turns_in, vacating, with_server,
}

with scenarios

// ## Which rounds a change reaches

test "a party that joins the government is shown there, in the follow-up alone" {
  with_server(() => {
    first = round_of_chairs()
    terms = anonymous().get(first).json_at("terms")
    second = follow(first, [siding(["green true"])])
    expect government_of(second) == ["red", "green"]
    expect anonymous().get(second).json_at("terms")
      == terms.replace(`"seats":20,"governing":false`, `"seats":20,"governing":true`)
    expect anonymous().get(first).json_at("terms") == terms and government_of(first) == ["red"]

    seal_for_all(second, deputies)
    wait(1h)
    expect turns_in(anonymous().get("{second}/result"))
      == ["1 green 20 1 finance deputy", "2 red 50 3 audit deputy", "3 blue 30 2 health deputy"]
  })
}

test "giving a party the side that it's already on changes nothing" {
  with_server(() => {
    first = round_of_chairs()
    opened = clerk().post("{first}/follow-up", follow_up([siding(["red true", "blue false"])]))
    expect opened.status() == 201
    expect opened.json_at("terms") == anonymous().get(first).json_at("terms")
  })
}

test "a side lasts through a restart and later follow-ups, until staff change it again" {
  with_server(() => {
    second = follow(round_of_chairs(), [siding(["green true"])])
    seal_for_all(second, deputies)
    wait(1h)
    kill()
    start([])
    expect refusal_to_follow(second, follow_up([siding(["red false"])])) == "409 nothing_vacant"

    third = follow(second, [vacating(["finance deputy"])])
    expect government_of(third) == ["red", "green"]
    wait(1h)
    expect government_of(follow(third, [siding(["green false"])])) == ["red"]
    for round in [second, third] { expect government_of(round) == ["red", "green"] }
  })
}

test "a withdrawn follow-up still shows its sides, but they count for nothing" {
  with_server(() => {
    first = round_of_chairs()
    withdrawn = follow(first, [siding(["green true"])])
    expect clerk().post("{withdrawn}/withdraw", "").status() == 204
    expect government_of(withdrawn) == ["red", "green"]
    expect government_of(follow(first, [siding([])])) == ["red"]
  })
}

test "a change of sides leaves the earlier round's terms, result and what-if as they were" {
  with_server(() => {
    first = sealed_round()
    wait(1h)
    terms = anonymous().get(first).json_at("terms")
    paths = ["{first}/result", "{first}/what-if?from=blue&to=green"]
    before = paths.map(path => clerk().get(path).body)

    // On these sides, the same lists would have given Red the audit chair, and not Green.
    _ = follow(first, [vacating(["audit chair"]), siding(["red false", "green true"])])
    wait(each(1m, 1h))
    expect anonymous().get(first).json_at("terms") == terms
    expect paths.map(path => clerk().get(path).body) == before
  })
}

test "a what-if goes by the follow-up's sides and seats" {
  with_server(() => {
    options = [vacating(["audit chair"]), siding(["red false"]), seating(["red 61"])]
    second = follow(round_of_chairs(), options)
    for code in ["red", "green"] { seal(second, code, list_of(["audit chair"])) }
    wait(1h)
    published = anonymous().get("{second}/result")
    expect turns_in(published) == ["1 red 61 3 audit chair"]
    expect published.json_at("turns.0.passed") == `["blue"]`
    expect clerk().get("{second}/what-if?from=blue&to=red").json_at("changes") == "[]"
    expect clerk().get("{second}/what-if?from=red&to=green").json_at("changes")
      == `[{"committee":"audit","office":"chair","actual":"red","would_be":"green"}]`
  })
}

test "of two changes of sides at once, only the one that's accepted counts" {
  with_server(() => {
    first = round_of_chairs()
    path = "{first}/follow-up"
    (joining, leaving) = simulate(
      only: [],
      () => tasks.all(
        () => clerk().post(path, follow_up([siding(["green true"])])),
        () => clerk().post(path, follow_up([siding(["red false"])])),
      ),
    )

    expect (joining.status(), leaving.status()) is (201, 409) | (409, 201)
    government = government_of("/rounds/{anonymous().get(first).text_at("followed_by")}")
    expect government.join(" ") == if joining.status() == 201 { "red green" } else { "" }
  })
}

// ## Reserved posts

test "a party can pick a reserved post only once it has left the government" {
  with_server(() => {
    has_left = each(true, false)
    (first, vacate) = (round_of_chairs(), vacating(["audit chair"]))
    second = if has_left {
      follow(first, [vacate, siding(["red false"])])
    } else {
      follow(first, [vacate])
    }

    seal(second, "red", list_of(["audit chair"]))
    wait(1h)
    published = anonymous().get("{second}/result")
    if has_left {
      expect government_of(second).is_empty()
      expect turns_in(published) == ["1 red 50 3 audit chair"]
      expect published.json_at("turns.0.passed") == `["blue","green"]`
      expect totals_in(published) == [3, 0, 0]
    } else {
      expect published.json_at("turns") == "[]"
    }
  })
}

test "a party that holds a reserved post joins the government only if that post is vacated" {
  with_server(() => {
    first = round_of_chairs()
    (sides, before) = (siding(["green true", "blue true"]), anonymous().get(first).body)
    for vacate in [vacating([]), vacating(["health chair"])] {
      refused = clerk().post("{first}/follow-up", follow_up([vacate, sides]))
      expect refused.status() == 400 and refused.text_at("field") == "sides[1]"
      expect refused.text_at("message").contains("reserved for the opposition")
    }

    expect anonymous().get(first).body == before
    expect anonymous().get("/rounds").int_at("rounds.size") == 1

    second = follow(first, [vacating(["audit chair"]), sides])
    expect government_of(second) == ["red", "blue", "green"]
    seal_for_all(second, list_of(["audit chair"]))
    wait(1h)
    expect anonymous().get("{second}/result").json_at("committees.2.chair") == "null"
  })
}

test "a party has to give up all of its reserved posts to govern, even a deputy's" {
  with_server(() => {
    first = open_round(sample_round.replace(`"Health"`, `"Health","reserved":["deputy"]`))
    seal(first, "blue", list_of(["finance chair", "health deputy", "audit chair"]))
    wait(1h)
    joining = siding(["blue true"])
    for post in ["health deputy", "audit chair"] {
      refused = clerk().post("{first}/follow-up", follow_up([vacating([post]), joining]))
      expect refused.status() == 400 and refused.text_at("field") == "sides[0]"
    }

    second = follow(first, [vacating(["health deputy", "audit chair"]), joining])
    expect held_in(anonymous().get(second)) == ["finance chair blue"]
  })
}

// ## Refusals

test "a bad entry in `sides` is named, and changes nothing" {
  with_server(() => {
    first = round_of_chairs()
    before = anonymous().get(first).body
    for (option, field) in [
      (siding(["pink true"]), "sides[0]"),
      (siding(["green true", "green true"]), "sides[1]"),
      (siding(["green true", "red false", "green false"]), "sides[2]"),
      (siding(["pink true"]) + "," + seating(["pink 3"]), "seats[0]"),
      (siding([`green "yes"`]), "sides[0].governing"),
      (copy `"sides":[{"party":"green"}]`, "sides[0].governing"),
      (copy `"sides":null`, "sides"),
    ] {
      refused = clerk().post("{first}/follow-up", follow_up([option]))
      expect refused.status() == 400 and refused.text_at("field") == field
    }

    expect anonymous().get(first).body == before and not before.contains("followed_by")
    expect anonymous().get("/rounds").int_at("rounds.size") == 1
  })
}

test "every other refusal of a follow-up comes before that for a reserved post" {
  with_server(() => {
    (first, joining) = (round_of_chairs(), siding(["blue true"]))
    unknown = clerk().post("{first}/follow-up", follow_up([siding(["blue true", "pink true"])]))
    expect unknown.text_at("field") == "sides[1]"
    expect refusal_to_follow(first, overdue(follow_up([joining]))) == "400 closes_in_past"

    second = follow(first)
    seal_for_all(second, deputies)
    wait(1h)
    expect refusal_to_follow(second, follow_up([joining])) == "409 nothing_vacant"
  })
}
