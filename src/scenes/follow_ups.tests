// Following a closed round. Changes of side are in sides.tests, and long chains in chains.tests.
import tasks
import server/scenarios { anonymous, kill, start, wait }
import ./helpers {
  clerk, deputies, finance_list, follow, follow_up, health_list, held_in, list_of, open_round,
  overdue, red_and_blue, refusal_to_follow, round_of_chairs, seal, seal_for_all, seating, siding,
  totals_in, turns_in, vacating, whip, with_server,
}

with scenarios

// ## What a follow-up carries over

test "a follow-up has the earlier round's terms and holders, and none of its keys or lists" {
  with_server(() => {
    first = round_of_chairs()
    (before, published) = (anonymous().get(first), anonymous().get("{first}/result"))
    for field in ["follows", "held", "followed_by"] { expect not before.contains(field) }

    opened = clerk().post("{first}/follow-up", follow_up())
    id = opened.text_at("id")
    second = "/rounds/{id}"
    expect opened.status() == 201 and opened.body == anonymous().get(second).body
    expect opened.text_at("title") == "Autumn" and opened.text_at("status") == "open"
    expect opened.json_at("terms") == before.json_at("terms")
    expect "/rounds/{opened.text_at("follows")}" == first and not opened.contains("followed_by")
    expect opened.json_at("held.0") == `{"committee":"finance","office":"chair","party":"red"}`
    expect held_in(opened) == ["finance chair red", "health chair red", "audit chair blue"]
    expect anonymous().get("{second}/receipts").json_at("receipts") == "[]"

    refused = whip(first, "red").put("{second}/parties/red/list", deputies)
    expect refused.status() == 403 and refused.text_at("error") == "not_your_list"

    seal_for_all(second, deputies)
    wait(each(1m, 1h))
    expect anonymous().get(first).body
      == before.body.trim_suffix("}") + ",\"followed_by\":\"{id}\"}"
    expect anonymous().get("{first}/result").body == published.body
  })
}

test "a follow-up with no lists has no turns, keeps every holder and can be followed" {
  with_server(() => {
    first = round_of_chairs()
    second = follow(first)
    wait(1h)
    (before, after) = (anonymous().get("{first}/result"), anonymous().get("{second}/result"))
    expect after.json_at("turns") == "[]"
    for part in ["committees", "parties"] { expect after.json_at(part) == before.json_at(part) }
    expect held_in(anonymous().get(follow(second))) == held_in(anonymous().get(second))
  })
}

test "a follow-up is followed in turn, even after a restart" {
  with_server(() => {
    first = round_of_chairs()
    second = follow(first)
    seal_for_all(second, deputies)
    wait(1h)
    kill()
    start([])
    expect refusal_to_follow(first, follow_up()) == "409 already_followed"
    expect refusal_to_follow(second, follow_up()) == "409 nothing_vacant"

    third = follow(second, [vacating(["finance deputy"]), seating(["red 0"])])
    expect held_in(anonymous().get(third)) == [
      "finance chair red",
      "health chair red",
      "health deputy blue",
      "audit chair blue",
      "audit deputy red",
    ]

    seal_for_all(third, deputies)
    wait(1h)
    published = anonymous().get("{third}/result")
    expect turns_in(published) == ["1 green 20 1 finance deputy"]
    expect totals_in(published) == [3, 2, 1]
  })
}

// ## Its picking

test "a follow-up shares out the vacant posts, and its result is the whole picture" {
  with_server(() => {
    second = follow(round_of_chairs())
    seal_for_all(second, deputies)
    wait(1h)
    published = anonymous().get("{second}/result")
    expect turns_in(published)
      == ["1 green 20 1 finance deputy", "2 red 50 3 audit deputy", "3 blue 30 2 health deputy"]
    for at in 0..3 { expect published.json_at("turns.{at}.passed") == "[]" }
    expect published.json_at("committees")
      == `[{"committee":"finance","chair":"red","deputy":"green"},`
        + `{"committee":"health","chair":"red","deputy":"blue"},`
        + `{"committee":"audit","chair":"blue","deputy":"red"}]`
    expect totals_in(published) == [3, 2, 1]
  })
}

test "a held post has gone and is held by its party, and a wish for it is skipped" {
  with_server(() => {
    second = follow(round_of_chairs())
    list = `{"wishes":[{"committee":"health","office":"chair"},`
      + `{"committee":"finance","office":"deputy","only_if":[`
      + `{"committee":"finance","office":"chair","state":"free"}]},`
      + `{"committee":"health","office":"deputy","only_if":[`
      + `{"committee":"health","office":"chair","state":{"held_by":"red"}}]}]}`
    seal(second, "blue", list)
    wait(1h)
    published = anonymous().get("{second}/result")
    expect turns_in(published) == ["1 blue 30 2 health deputy"]
    expect published.json_at("turns.0.passed") == `["red","green"]`
    expect totals_in(published) == [2, 2, 0]
  })
}

test "a vacated post is shared out by the new seats, and a what-if moves no held post" {
  with_server(() => {
    first = round_of_chairs()
    second = follow(first, [vacating(["health chair"]), seating(["red 39", "blue 41"])])
    seal_for_all(second, health_list)
    wait(1h)
    published = anonymous().get("{second}/result")
    expect turns_in(published) == ["1 blue 41 2 health chair"]
    expect totals_in(published) == [1, 2, 0]

    effect = clerk().get("{second}/what-if?from=blue&to=red")
    expect effect.json_at("changes")
      == `[{"committee":"health","office":"chair","actual":"blue","would_be":"red"}]`
    expect turns_in(effect, "result.") == ["1 red 40 2 health chair"]
    expect effect.json_at("result.turns.0.won_tie_against") == `["blue","green"]`

    expect anonymous().get(first).int_at("terms.parties.0.seats") == 50
    expect anonymous().get("{first}/result").text_at("committees.1.chair") == "red"
  })
}

test "a vacated post's last holder may win it again, or the committee's other post" {
  with_server(() => {
    second = follow(round_of_chairs(), [vacating(["health chair", "audit chair", "finance chair"])])
    expect anonymous().get(second).json_at("held") == "[]"
    seal(second, "red", list_of(["audit chair", "health chair", "finance deputy"]))
    wait(1h)
    expect turns_in(anonymous().get("{second}/result"))
      == ["1 red 50 1 health chair", "2 red 50 2 finance deputy"]
  })
}

// ## Refusals

test "only a closed round with a vacancy and no follow-up can be followed" {
  with_server(() => {
    first = round_of_chairs()
    expect refusal_to_follow("/rounds/unknown", follow_up()) == "404 not_found"
    withdrawn = follow(first)
    expect refusal_to_follow(first, follow_up()) == "409 already_followed"
    expect refusal_to_follow(withdrawn, follow_up()) == "409 not_closed"
    expect clerk().post("{withdrawn}/withdraw", "").status() == 204
    expect refusal_to_follow(withdrawn, follow_up()) == "409 not_closed"

    second = follow(first)
    seal_for_all(second, deputies)
    wait(1h)
    expect refusal_to_follow(second, follow_up()) == "409 nothing_vacant"
  })
}

test "a null `vacate` or `seats` is refused, but a vacancy that no party could fill isn't" {
  with_server(() => {
    first = open_round(
      red_and_blue
        .replace(`"governing":false`, `"governing":true`)
        .replace(`},{"code":"health","name":"Health"}`, `,"reserved":["chair"]}`)
    )
    seal(first, "red", list_of(["finance deputy"]))
    wait(1h)
    for field in ["vacate", "seats"] {
      refused = clerk().post("{first}/follow-up", follow_up(["\"{field}\":null"]))
      expect refused.status() == 400 and refused.text_at("field") == field
    }

    second = follow(first)
    for code in ["red", "blue"] { seal(second, code, finance_list) }
    wait(1h)
    published = anonymous().get("{second}/result")
    expect published.json_at("turns") == "[]"
    expect published.json_at("committees")
      == `[{"committee":"finance","chair":null,"deputy":"red"}]`
  })
}

test "a refused follow-up names the entry at fault, and changes nothing" {
  with_server(() => {
    first = round_of_chairs()
    (path, before) = ("{first}/follow-up", anonymous().get(first).body)
    for (option, field) in [
      (vacating(["finance deputy"]), "vacate[0]"),
      (vacating(["health chair", "audit chair", "health chair"]), "vacate[2]"),
      (vacating(["health chair", "sport chair"]), "vacate[1]"),
      (vacating(["health whip"]), "vacate[0].office"),
      (seating(["pink 3"]), "seats[0]"),
      (seating(["red 3", "red 4"]), "seats[1]"),
      (seating(["red -1"]), "seats[0].seats"),
      (seating(["blue 1000000", "red 1000001"]), "seats[1].seats"),
      (seating(["pink 3"]) + "," + vacating(["sport chair"]), "vacate[0]"),
      (copy `"terms":{}`, "terms"),
    ] {
      refused = clerk().post(path, follow_up([option]))
      expect refused.status() == 400 and refused.text_at("field") == field
    }

    expect refusal_to_follow(first, overdue(follow_up())) == "400 closes_in_past"
    expect whip(first, "red").post(path, follow_up()).status() == 403
    expect anonymous().post(path, follow_up()).status() == 401
    expect anonymous().get(first).body == before
    expect anonymous().get("/rounds").int_at("rounds.size") == 1
  })
}

test "a follow-up with several faults is refused for the first in the published order" {
  with_server(() => {
    first = round_of_chairs()
    second = follow(first)
    fault = each(vacating(["sport chair"]), seating(["pink 3"]), siding(["pink true"]))
    faulty = overdue(follow_up([fault]))
    expect refusal_to_follow("/rounds/unknown", follow_up([seating(["red -1"])])).starts_with("400")
    expect refusal_to_follow("/rounds/unknown", faulty) == "404 not_found"
    expect refusal_to_follow(second, faulty) == "409 not_closed"
    expect refusal_to_follow(first, faulty) == "409 already_followed"

    seal_for_all(second, deputies)
    wait(1h)
    expect clerk().post("{second}/follow-up", faulty).text_at("field").ends_with("[0]")
    expect refusal_to_follow(second, overdue(follow_up())) == "400 closes_in_past"
    expect refusal_to_follow(second, follow_up([seating(["red 1"])])) == "409 nothing_vacant"
  })
}

// ## Races and faults

test "of two follow-ups at once just one opens, and once withdrawn it counts for nothing" {
  with_server(() => {
    first = round_of_chairs()
    request = follow_up([vacating(["health chair"]), seating(["red 10"])])
    replies =
      simulate(only: [], () => tasks.map_index(2, _ => clerk().post("{first}/follow-up", request)))
    [opened, refused] = replies.sorted_by(reply => reply.status()) else panic("each has a reply")
    expect opened.status() == 201
    expect refused.status() == 409 and refused.text_at("error") == "already_followed"

    withdrawn = "/rounds/{opened.text_at("id")}"
    expect clerk().post("{withdrawn}/withdraw", "").status() == 204
    expect not anonymous().get(first).contains("followed_by")
    expect refusal_to_follow(withdrawn, follow_up()) == "409 not_closed"
    expect anonymous().get(withdrawn).body == opened.body.replace(`"open"`, `"withdrawn"`)

    afresh = anonymous().get(follow(first))
    expect afresh.int_at("terms.parties.0.seats") == 50 and held_in(afresh).has("health chair red")
    expect anonymous().get(first).text_at("followed_by") == afresh.text_at("id")
  })
}

test "whatever fails, a follow-up that's retried is opened just once" {
  set_time_limit(120s)
  with_server(() => {
    first = round_of_chairs()
    (path, request) = ("{first}/follow-up", follow_up([vacating(["health chair"])]))
    sender = clerk().with_header("idempotency-key", "first")
    first_try = simulate(() => sender.post(path, request))
    if first_try.end is :status(201) { expect anonymous().get(first).contains("followed_by") }

    retry = sender.post(path, request)
    expect retry.status() == 201 and held_in(retry) == ["finance chair red", "audit chair blue"]
    expect anonymous().get(first).text_at("followed_by") == retry.text_at("id")
    expect anonymous().get("/rounds").int_at("rounds.size") == 2
  })
}
