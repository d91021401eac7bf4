// What a closed round publishes, and what staff can ask about it.
import server/scenarios { anonymous, wait }
import ./helpers {
  clerk, open_round, red_and_blue, sample_round, sample_turns, sealed_round, turns_in, whip,
  with_server,
}

with scenarios

test "the sequence is published at closing, with its passes, ties and vacancies" {
  with_server(() => {
    round = sealed_round()
    expect clerk().get("{round}/result").text_at("error") == "not_closed"
    wait(1h)
    published = anonymous().get("{round}/result")
    expect turns_in(published) == sample_turns
    expect published.json_at("turns.0.passed") == `["red"]`
    expect published.json_at("turns.1.passed") == "[]"
    expect published.json_at("turns.2.won_tie_against") == `["green"]`
    expect published.json_at("turns.4.passed") == `["red"]`
    expect published.json_at("turns.4.won_tie_against") == "[]"
    expect published.json_at("committees.2")
      == `{"committee":"audit","chair":"green","deputy":null}`
    expect published.json_at("parties.1") == `{"party":"blue","seats":4,"posts":2}`
  })
}

test "the result follows the round's own tie rule, and shows the whole table" {
  with_server(() => {
    round = sealed_round(sample_round.replace("more_seats", "fewer_seats"))
    wait(1h)
    published = anonymous().get("{round}/result")
    expect published.json_at("turns.2")
      == `{"turn":3,"party":"green","seats":3,"divisor":1,"committee":"audit","office":"chair",`
        + `"passed":[],"won_tie_against":["red"]}`
    expect published.json_at("committees")
      == `[{"committee":"finance","chair":"blue","deputy":"red"},`
        + `{"committee":"health","chair":"red","deputy":"blue"},`
        + `{"committee":"audit","chair":"green","deputy":null}]`
    expect published.json_at("parties")
      == `[{"party":"red","seats":6,"posts":2},{"party":"blue","seats":4,"posts":2},`
        + `{"party":"green","seats":3,"posts":1}]`
  })
}

test "staff can see the effect of a member changing parties, which changes nothing" {
  with_server(() => {
    round = sealed_round()
    path = "{round}/what-if?from=blue&to=green"
    expect clerk().get(path).text_at("error") == "not_closed"
    wait(1h)
    expect whip(round, "blue").get(path).status() == 403 and anonymous().get(path).status() == 401
    expect clerk().get("{round}/what-if?from=blue&to=pink").text_at("field") == "to"

    effect = clerk().get(path)
    expect turns_in(effect, "result.") == [
      "1 green 4 1 health chair",
      "2 blue 3 1 finance chair",
      "3 red 6 1 finance deputy",
      "4 green 4 2 audit chair",
      "5 blue 3 2 health deputy",
    ]

    expect effect.json_at("changes")
      == `[{"committee":"health","office":"chair","actual":"red","would_be":"green"}]`
    expect turns_in(anonymous().get("{round}/result")) == sample_turns
    expect anonymous().get(round).int_at("terms.parties.1.seats") == 4
  })
}

test "a what-if with no such move is refused for that, even before closing" {
  with_server(() => {
    round = open_round(red_and_blue.replace(`"seats":50`, `"seats":0`))
    has_closed = each(false, true)
    if has_closed { wait(1h) }

    same = clerk().get("{round}/what-if?from=red&to=red")
    expect same.status() == 400 and same.text_at("error") == "same_party"
    for move in ["from=blue&to=red", "from=pink&to=grey"] {
      refused = clerk().get("{round}/what-if?{move}")
      expect refused.status() == 400 and refused.text_at("field") == "from"
    }

    sound = clerk().get("{round}/what-if?from=red&to=blue")
    if has_closed {
      expect sound.status() == 200 and sound.json_at("changes") == "[]"
    } else {
      expect sound.status() == 409 and sound.text_at("error") == "not_closed"
    }
  })
}
