// Issuing a party's key, and the record and the audit line that it leaves.
import tasks
import time
import server/scenarios {
  anonymous, as_user, checkpoint, kill, move_clock, power_loss, start, wait,
}
import ./helpers {
  clerk, follow, keys_in, list_of, open_round, red_and_blue, red_list, sample_round, whip,
  with_server,
}

with scenarios

// ## Using and replacing a key

test "a party's key opens no staff route, and ends when another is issued" {
  with_server(() => {
    round = open_round()
    red = whip(round, "red")
    for path in ["/rounds", "{round}/withdraw", "{round}/parties/blue/key"] {
      expect red.post(path, "").status() == 403
    }

    _ = whip(round, "red")
    expect red.post("/rounds", "").status() == 401
    expect clerk().post("{round}/parties/pink/key", "").status() == 404
  })
}

test "a list that's on its way when its key is replaced isn't sealed" {
  with_server(() => {
    round = open_round()

    // `check_caller` refuses the quicker one. The library drops the slower before its handler runs.
    (delay, status) = each((200ms, 401), (10s, 503))
    slow_red = whip(round, "red").with_slow_body(delay)
    (sealing, _) = tasks.all(
      () => slow_red.put("{round}/parties/red/list", red_list),
      () => {
        wait(delay / 2)
        whip(round, "red")
      },
    )

    expect sealing.status() == status
    expect anonymous().get("{round}/receipts").int_at("receipts.size") == 0
  })
}

// ## The audit line

test "the audit line for a key names the clerk, the round and the party, and never the key" {
  with_server(() => {
    code = each("red", "a-code-that-is-as-long-as-any-may-be-040")
    round = open_round(sample_round.replace(`"red"`, "\"{code}\""))
    since = checkpoint()
    key = clerk().post("{round}/parties/{code}/key", "").text_at("key")
    [line] = since.log_lines() else panic("issuing a key logs one line")
    expect line.ends_with("/key caller clerk on {round.trim_prefix("/rounds/")} {code}")

    holder = anonymous().with_header("authorization", "Bearer {key}")
    expect holder.put("{round}/parties/{code}/list", list_of([])).status() == 200
    expect holder.post("{round}/parties/{code}/key", "").status() == 403
    wait(1h)
    expect since.places_reached(key).is_empty()
  })
}

// ## The record of keys

test "a round's record says who issued each key and when, even after a kill or its closing" {
  with_server(() => {
    round = open_round(red_and_blue)
    var entries = List<Text>()
    for at, (name, code) in [("first", "red"), ("first", "blue"), ("second", "red")] {
      wait(1m)
      sent_at = Clock.now()
      expect clerk(name).post("{round}/parties/{code}/key", "").status() == 201
      issued_at = time.parse(clerk().get("{round}/keys").text_at("keys.{at}.issued_at"))
        else panic("it's a valid time")
      expect sent_at.ms() <= issued_at.ms() <= Clock.now().ms()
      entries.push("\{\"party\":\"{code}\",\"clerk\":\"{name}\",\"issued_at\":\"{issued_at}\"}")
    }

    record = "\{\"keys\":[{entries.join(",")}]}"
    kill()
    start([])
    expect clerk().get("{round}/keys").body == record
    wait(1h)
    expect anonymous().get(round).text_at("status") == "closed"
    expect clerk().get("{round}/keys").body == record
    expect clerk().get("{follow(round)}/keys").body == `{"keys":[]}`
  })
}

test "only staff read the record of keys, and a request that issues none adds nothing to it" {
  with_server(() => {
    round = open_round(red_and_blue)
    expect anonymous().get("{round}/keys").status() == 401
    expect clerk().get("/rounds/unknown/keys").status() == 404
    expect clerk().post("{round}/parties/pink/key", "").status() == 404

    sender = clerk("first").with_header("idempotency-key", "once")
    issued = sender.post("{round}/parties/red/key", "")
    expect issued.status() == 201 and sender.post("{round}/parties/red/key", "").status() == 409
    expect as_user("red").with_login(issued, token_at: "key").get("{round}/keys").status() == 403

    expect clerk().post("{round}/withdraw", "").status() == 204
    expect keys_in(round) == ["red first"]
  })
}

test "a key that's issued once its round has closed or been withdrawn is on record too" {
  with_server(() => {
    round = open_round()
    if each(true, false) { wait(1h) } else { _ = clerk().post("{round}/withdraw", "") }
    _ = whip(round, "green")
    expect keys_in(round) == ["green clerk"]
  })
}

test "keys that are issued at once each get an entry, and the last entry's key is the one that works" {
  with_server(() => {
    round = open_round()
    names = ["clerk", "first", "second"]
    replies = simulate(
      only: [],
      () => tasks.map_index(3, at => clerk(names[at]).post("{round}/parties/red/key", "")),
    )

    entries = keys_in(round)
    expect entries.sorted() == ["red clerk", "red first", "red second"]
    for at, reply in replies {
      holder = as_user("red").with_login(reply, token_at: "key")
      expect holder.put("{round}/parties/red/list", red_list).status()
        == if entries.last() == "red {names[at]}" { 200 } else { 401 }
    }
  })
}

test "whatever fails, a key has an entry just when it has replaced the one before" {
  set_time_limit(120s)
  with_server(() => {
    round = open_round()
    red = whip(round, "red")
    issuing = simulate(() => clerk("first").post("{round}/parties/red/key", ""))
    power_loss()
    start([])

    was_replaced = red.put("{round}/parties/red/list", red_list).status() == 401
    if issuing.end is :status(201) { expect was_replaced }
    expect keys_in(round).join(", ")
      == if was_replaced { "red clerk, red first" } else { "red clerk" }
  })
}

// A request for a key is for one of two rounds, and Pink is in neither.
type KeyStep = asked(is_other_round: Bool, by: Clerk, party: Asked) | clock_set_back | restarted
type Clerk = first | second
type Asked = red | blue | pink
type KeySteps = List<KeyStep> where it.size <= 12

test "whatever happens, each round's record has just its own keys, in the order of their issue" (
  steps: KeySteps,
) {
  set_time_limit(120s)
  with_server(() => {
    opened = [open_round(), open_round()]
    var issued: List<List<Text>> = [[], []]
    for step in steps {
      match step {
        :asked(is_other_round, by, party) => {
          at = if is_other_round { 1 } else { 0 }
          reply = clerk(by.name).post("{opened[at]}/parties/{party.name}/key", "")
          expect reply.status() == if party is :pink { 404 } else { 201 }
          if party is not :pink { issued[at].push("{party.name} {by.name}") }
        }
        :clock_set_back => move_clock(-1h)
        :restarted => {
          power_loss()
          start([])
        }
      }

      expect opened.map(round => keys_in(round)) == issued
    }
  })
}
