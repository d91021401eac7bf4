// Sealing and replacing a list. Who can learn what it says is in secrecy.tests.
import tasks
import time
import server/scenarios { anonymous, kill, power_loss, start, wait }
import ./helpers {
  clerk, finance_list, health_list, list_of, open_round, red_and_blue, red_list, replacing,
  sealed_round, stale_refusal, turns_in, two_party_round, whip, with_server,
}

with scenarios

// ## Lists and their receipts

test "a party can replace its list until the closing time" {
  with_server(() => {
    round = open_round()
    (red, path) = (whip(round, "red"), "{round}/parties/red/list")
    expect red.put(path, list_of(["health chair"])).int_at("revision") == 1
    expect red.put(path, list_of(["health chair", "sport chair"])).text_at("field")
      == "wishes[1].committee"
    expect red.put(path, replacing("1", list_of([]))).int_at("revision") == 2
    wait(1h)
    expect red.put(path, replacing("2", list_of([]))).text_at("error") == "not_open"

    receipts = anonymous().get("{round}/receipts")
    expect receipts.int_at("receipts.size") == 1
    expect receipts.text_at("receipts.0.party") == "red"
      and receipts.int_at("receipts.0.revision") == 2
  })
}

test "a new list wholly replaces the old one, and a refused one leaves it alone" {
  with_server(() => {
    round = sealed_round()
    (red, path) = (whip(round, "red"), "{round}/parties/red/list")
    replacement = red_list.replace("gone", "free")
    expect red.put(path, replacing("1", replacement)).status() == 200
    expect red.put(path, replacing("2", red_list.replace("blue", "pink"))).status() == 400
    power_loss()
    start([])
    wait(1h)
    expect red.get(path).body == replacement
  })
}

test "a public receipt shows when a list was last sealed, whoever used the party's key" {
  with_server(() => {
    round = open_round()
    path = "{round}/parties/green/list"
    red_receipt = whip(round, "red").put("{round}/parties/red/list", red_list)
    _ = whip(round, "green").put(path, list_of(["health chair"]))
    wait(20m)

    sent_at = Clock.now()
    receipt = whip(round, "green").put(path, replacing("1", list_of([])))
    expect time.parse(receipt.text_at("sealed_at")) is some(sealed_at)
      and sent_at.ms() <= sealed_at.ms() <= Clock.now().ms()
    expect receipt.text_at("party") == "green" and receipt.int_at("revision") == 2

    wait(each(1m, 1h))
    expect anonymous().get("{round}/receipts").json_at("receipts")
      == "[{red_receipt.body},{receipt.body}]"
  })
}

// ## Refusals

test "nobody else can seal a party's list" {
  with_server(() => {
    round = open_round()
    for other in [clerk(), whip(round, "blue"), whip(open_round(), "red")] {
      expect other.put("{round}/parties/red/list", list_of([])).status() == 403
    }
  })
}

test "a list with two faults is refused for the first" {
  with_server(() => {
    round = open_round()
    body = `{"wishes":[{"committee":"health","office":"whip"}],"urgent":true}`
    expect whip(round, "red").put("{round}/parties/red/list", body).text_at("field")
      == "wishes[0].office"
  })
}

test "a `replaces` that's negative or isn't a whole number is refused" {
  with_server(() => {
    round = two_party_round()
    (red, path) = (whip(round, "red"), "{round}/parties/red/list")
    before = anonymous().get("{round}/receipts").body
    for revision in ["-1", "1.5", `"one"`, `"0"`, "null"] {
      refused = red.put(path, replacing(revision, finance_list))
      expect refused.status() == 400 and refused.text_at("field") == "replaces"
    }

    expect anonymous().get("{round}/receipts").body == before
  })
}

// A list with one wish, for the finance chair, which has a condition for each of these states.
fn list_only_if(states: [Str]) -> Text {
  only_if = states.map(state => `{"committee":"health","office":"chair","state":` + state + "}")
  finance_list.replace("[]", "[{only_if.join(",")}]")
}

test "a list that's over a limit or names an unknown party is refused, with the field at fault" {
  with_server(() => {
    round = open_round(red_and_blue)
    (red, path) = (whip(round, "red"), "{round}/parties/red/list")
    expect red.put(path, finance_list).int_at("revision") == 1
    for (request, field) in [
      (replacing("1", list_of(List<Str>.filled(501, "finance chair"))), "wishes"),
      (replacing("1", list_only_if(List<Str>.filled(9, `"free"`))), "wishes[0].only_if"),
      (replacing("1", list_only_if([`{"not_held_by":"pink"}`])), "wishes[0].only_if[0].state"),
      (replacing("1e0", finance_list), "replaces"),
      (replacing("9223372036854775808", finance_list), "replaces"),
    ] {
      refused = red.put(path, request)
      expect refused.status() == 400 and refused.text_at("field") == field
    }

    largest = red.put(path, replacing("9223372036854775807", finance_list))
    expect largest.status() == 409 and largest.body == stale_refusal(1)
    expect anonymous().get("{round}/receipts").int_at("receipts.0.revision") == 1
  })
}

test "every other refusal comes before a stale revision's" {
  with_server(() => {
    round = two_party_round()
    (red, path) = (whip(round, "red"), "{round}/parties/red/list")
    expect red.put(path, health_list).int_at("revision") == 1

    stale = replacing("7", finance_list)
    by_rival = whip(round, "blue").put(path, stale)
    expect by_rival.status() == 403 and by_rival.text_at("error") == "not_your_list"
    unknown = red.put(path, stale.replace("finance", "sport"))
    expect unknown.status() == 400 and unknown.text_at("field") == "wishes[0].committee"
    wait(1h)
    late = red.put(path, stale)
    expect late.status() == 409 and late.text_at("error") == "not_open"
  })
}

// ## The revision that a list replaces

test "a party that has sealed nothing has no revision to replace" {
  with_server(() => {
    round = two_party_round()
    before = anonymous().get("{round}/receipts").body
    refused = whip(round, "red").put("{round}/parties/red/list", replacing("1", finance_list))
    expect refused.status() == 409 and refused.body == stale_refusal(0)
    expect anonymous().get("{round}/receipts").body == before
  })
}

test "only a `replaces` in the body lets a party replace its list" {
  with_server(() => {
    round = open_round(red_and_blue)
    (red, path) = (whip(round, "red"), "{round}/parties/red/list")
    expect red.put(path, finance_list).int_at("revision") == 1
    for refused in [
      red.put(path, finance_list),
      red.put(path, health_list),
      red.put("{path}?replaces=1", health_list),
      red.with_header("if-match", `"1"`).put(path, health_list),
    ] {
      expect refused.status() == 409 and refused.body == stale_refusal(1)
    }

    with_new_key = whip(round, "red")
    stale = with_new_key.put(path, health_list)
    expect stale.status() == 409 and stale.body == stale_refusal(1)

    wait(1h)
    late = with_new_key.put(path, health_list)
    expect late.status() == 409 and late.text_at("error") == "not_open"
    expect turns_in(anonymous().get("{round}/result")) == ["1 red 51 1 finance chair"]
  })
}

test "a party's revision outlasts a new key and a restart" {
  with_server(() => {
    round = two_party_round()
    path = "{round}/parties/red/list"
    expect whip(round, "red").put(path, health_list).int_at("revision") == 1
    red = whip(round, "red")
    kill()
    start([])
    refused = red.put(path, replacing("0", finance_list))
    expect refused.status() == 409 and refused.body == stale_refusal(1)
    expect red.put(path, replacing("1", finance_list)).int_at("revision") == 2
  })
}

test "a late copy of a list doesn't undo a party's correction, even if it had no `replaces`" {
  with_server(() => {
    has_rival = each(true, false)
    (first, corrected, wanted, other) = each(
      (replacing("0", health_list), copy finance_list, "finance", "health"),
      (copy finance_list, copy health_list, "health", "finance"),
    )

    round = if has_rival { two_party_round() } else { open_round(red_and_blue) }
    (red, path) = (whip(round, "red"), "{round}/parties/red/list")
    expect red.put(path, first).int_at("revision") == 1
    correction = red.put(path, replacing("1", corrected))
    expect correction.int_at("revision") == 2

    wait(1m)
    late = red.put(path, first)
    expect late.status() == 409 and late.body == stale_refusal(2)
    receipts = anonymous().get("{round}/receipts")
    expect receipts.json_at("receipts.0") == correction.body
    expect receipts.int_at("receipts.size") == if has_rival { 2 } else { 1 }

    wait(1h)
    expect red.get(path).body == corrected
    published = anonymous().get("{round}/result")
    expect turns_in(published).join(", ")
      == "1 red 51 1 {wanted} chair" + if has_rival { ", 2 blue 50 1 {other} chair" } else { "" }

    rows = ["finance", "health"].map(code => {
      chair = if code == wanted { `"red"` } else if has_rival { `"blue"` } else { "null" }
      "\{\"committee\":\"{code}\",\"chair\":{chair},\"deputy\":null}"
    })

    expect published.json_at("committees") == "[{rows.join(",")}]"
  })
}

// ## Races and faults

test "of two lists that replace the same revision at once, just one is sealed, and it counts" {
  with_server(() => {
    round = two_party_round()
    (red, path) = (whip(round, "red"), "{round}/parties/red/list")
    (health, finance) = simulate(
      only: [],
      () => tasks.all(
        () => red.put(path, replacing("0", health_list)),
        () => red.put(path, replacing("0", finance_list)),
      ),
    )

    (accepted, refused, committee) = if health.status() == 200 {
      (health, finance, "health")
    } else {
      (finance, health, "finance")
    }

    expect accepted.status() == 200 and accepted.int_at("revision") == 1
    expect refused.status() == 409 and refused.body == stale_refusal(1)
    wait(1h)
    expect turns_in(anonymous().get("{round}/result")).first() == "1 red 51 1 {committee} chair"
  })
}

test "lists that are sent at once, and again if they're stale, each get a revision of their own" {
  with_server(() => {
    round = open_round()
    red = whip(round, "red")
    revisions = simulate(only: [], () => tasks.map_index(3, _ => {
      for replaces in 0..3 {
        reply = red.put("{round}/parties/red/list", replacing("{replaces}", list_of([])))
        if reply.status() == 200 { return reply.int_at("revision") }
        expect reply.text_at("error") == "stale_revision"
      }

      panic("a list is overtaken only by the other two")
    }))

    expect revisions.sorted() == [1, 2, 3]
  })
}

test "whatever fails, an acknowledged list is kept and its replacement is the next revision" {
  set_time_limit(120s)
  with_server(() => {
    round = open_round()
    red = whip(round, "red").with_header("idempotency-key", "first")
    path = "{round}/parties/red/list"
    first_try = simulate(() => red.put(path, red_list))
    sealed = anonymous().get("{round}/receipts").int_at("receipts.size")
    if first_try.end is :status(200) { expect sealed == 1 }

    expect red.put(path, replacing("{sealed}", red_list)).int_at("revision") == sealed + 1
  })
}

test "whatever fails, a list that's retried is sealed just once" {
  set_time_limit(120s)
  with_server(() => {
    round = open_round()
    (red, path) = (whip(round, "red"), "{round}/parties/red/list")
    request = each(replacing("0", red_list), copy red_list)
    first_try = simulate(() => red.put(path, request))
    was_sealed = anonymous().get("{round}/receipts").int_at("receipts.size") == 1
    if first_try.end is :status(200) { expect was_sealed }

    expect red.put(path, request).status() == if was_sealed { 409 } else { 200 }
    expect anonymous().get("{round}/receipts").int_at("receipts.0.revision") == 1
  })
}

// ## Generated requests

// A try at sealing Red's list, by anyone who has its key.
data Arrival { with_new_key: Bool, idempotency_key: RetryKey?, request: SentRequest }
type Arrivals = List<Arrival> where it.size <= 12
type RetryKey = first | second

// A request that's in step replaces the current revision. A guess names one that's off by this
// much, or has no `replaces`. A copy repeats an earlier request.
type SentRequest = in_step(SentList) | guessed(SentList, OffBy?) | copied(u8)
type OffBy = Int where -2 <= it <= 2
type SentList = conditional | empty | invalid

fn SentList.body(self) -> Text {
  match self {
    :conditional => red_list
    :empty => list_of([])
    :invalid => list_of(["sport chair"])
  }
}

test "whatever came before, a list is sealed just when it's valid and replaces the current revision" (
  arrivals: Arrivals,
) {
  set_time_limit(120s)
  with_server(() => {
    round = open_round()
    path = "{round}/parties/red/list"
    var red = whip(round, "red"), accepted = List<Text>(), receipt = ""
    var sent: List<(SentList, Int?)> = [(:conditional, 0)]
    for arrival in arrivals {
      (list, replaces) = match arrival.request {
        :in_step(list) => (list, some(accepted.size))
        :guessed(list, off_by) => (list, off_by.map(by => accepted.size + by))
        :copied(at) => sent[Int(at) % sent.size]
      }

      sent.push((list, replaces))
      if arrival.with_new_key { red = whip(round, "red") }
      sender =
        arrival.idempotency_key.map(key => red.with_header("idempotency-key", key.name)) else red
      reply =
        sender.put(path, replaces.map(named => replacing("{named}", list.body())) else list.body())
      if list is :invalid or (replaces is some(named) and named < 0) {
        expect reply.status() == 400
      } else if (replaces else 0) == accepted.size {
        accepted.push(list.body())
        receipt = reply.body
        expect reply.status() == 200 and reply.int_at("revision") == accepted.size
      } else {
        expect reply.status() == 409 and reply.body == stale_refusal(accepted.size)
      }

      expect anonymous().get("{round}/receipts").json_at("receipts") == "[{receipt}]"
    }

    wait(1h)
    if accepted.last() is some(latest) { expect red.get(path).body == latest }
  })
}
