// Who can learn what a list says, and when.
import server/scenarios { anonymous, wait }
import server/two_worlds
import ./helpers {
  clerk, finance_list, follow_up, health_list, list_of, open_round, red_and_blue, red_list,
  refusal_to_follow, replacing, sealed_round, stale_refusal, two_party_round, whip, with_server,
}

with scenarios

// ## Reading a list

test "nobody reads a list before closing, and then only its party and staff do" {
  with_server(() => {
    round = sealed_round()
    path = "{round}/parties/red/list"
    readers = [whip(round, "red"), clerk()]
    rivals = [whip(round, "blue"), whip(open_round(), "red")]
    for reader in readers { expect reader.get(path).text_at("error") == "not_closed" }
    wait(1h)
    for reader in readers { expect reader.get(path).body == red_list }
    for rival in rivals { expect rival.get(path).status() == 403 }
    expect anonymous().get(path).status() == 401
  })
}

test "a list that was never sealed is 404 only after closing, and only to its party and staff" {
  with_server(() => {
    round = open_round(red_and_blue)
    (red, blue, path) = (whip(round, "red"), whip(round, "blue"), "{round}/parties/blue/list")
    expect red.put("{round}/parties/red/list", finance_list).status() == 200
    early = blue.get(path)
    expect early.status() == 409 and early.text_at("error") == "not_closed"

    wait(1h)
    for reader in [blue, clerk()] { expect reader.get(path).status() == 404 }
    by_rival = red.get(path)
    expect by_rival.status() == 403 and by_rival.text_at("error") == "not_your_list"
  })
}

test "the lists of a withdrawn round stay sealed" {
  with_server(() => {
    round = sealed_round()
    _ = clerk().post("{round}/withdraw", "")
    wait(1h)
    expect clerk().get("{round}/parties/red/list").status() == 409
  })
}

test "outsiders can't learn a wish that was never granted" {
  set_time_limit(5m)
  two_worlds.run(with_server, worlds => {
    round = open_round()
    (red, path) = (whip(round, "red"), "{round}/parties/red/list")
    _ = worlds.secretly_either(
      owner: red,
      outsiders: [whip(round, "blue"), anonymous()],
      () => red.put(path, list_of(["health chair"])),
      () => red.put(path, list_of(["audit chair", "health chair", "health deputy"])),
    )

    wait(1h)
    worlds.also_get([path])
  })
}

test "before closing, not even staff can learn what a list says" {
  set_time_limit(5m)
  two_worlds.run(with_server, worlds => {
    round = open_round()
    (red, path) = (whip(round, "red"), "{round}/parties/red/list")
    var is_empty = false
    _ = worlds.secretly_either(
      owner: red,
      outsiders: [clerk()],
      () => red.put(path, red_list),
      () => {
        is_empty = true
        red.put(path, list_of([]))
      },
    )

    expect refusal_to_follow(round, follow_up()) == "409 not_closed"

    // The library wants Red to tell the worlds apart, but not even Red can read its list yet.
    _ = red.get(if is_empty { "/rounds/unknown" } else { round[..] })
    worlds.also_get([path, "{round}/what-if?from=red&to=blue"])
  })
}

// ## Testing a guess at a list

test "a stale revision gets the same refusal whether or not the wishes match the sealed ones" {
  with_server(() => {
    round = two_party_round()
    (red, path) = (whip(round, "red"), "{round}/parties/red/list")
    expect red.put(path, health_list).int_at("revision") == 1
    for guess in [health_list, finance_list] {
      refused = red.put(path, replacing("0", guess))
      expect refused.status() == 409 and refused.body == stale_refusal(1)
    }

    expect red.put(path, replacing("1", finance_list)).int_at("revision") == 2
  })
}

test "staff can't test a guess by retrying a party's request, with the key they issued or a new one" {
  with_server(() => {
    round = open_round()
    path = "{round}/parties/red/list"
    red = whip(round, "red").with_header("idempotency-key", "first")
    _ = red.put(path, red_list)

    kept_key = each(true, false)
    impostor = if kept_key {
      red
    } else {
      whip(round, "red").with_header("idempotency-key", "first")
    }

    guess = each(copy red_list, list_of([]))
    retried = impostor.put(path, guess)
    expect retried.status() == 409 and retried.body == stale_refusal(1)
    expect impostor.put(path, replacing("1", guess)).int_at("revision") == 2
  })
}
