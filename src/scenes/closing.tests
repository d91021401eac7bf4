// A round closes once, on time, with just the lists that were accepted.
import time
import server/scenarios { anonymous, kill, move_clock, set_disk_fault, start, wait }
import ./helpers {
  clerk, health_list, list_of, open_round, replacing, sample_turns, sealed_round, turns_in, whip,
  with_server,
}

with scenarios

fn wait_until_closing_in(left: Duration) {
  closes_at = time.parse("2027-03-01T10:00:00Z") else panic("it's a valid time")
  wait(closes_at - left - Clock.now())
}

test "a round closes by itself at its time, unless it was withdrawn" {
  with_server(() => {
    (round, withdrawn) = (open_round(), open_round())
    _ = clerk().post("{withdrawn}/withdraw", "")
    wait(59m)
    expect anonymous().get(round).text_at("status") == "open"
    wait(1m)
    expect anonymous().get(round).text_at("status") == "closed"
    expect anonymous().get(withdrawn).text_at("status") == "withdrawn"
  })
}

test "a round closes once a stopped server is back, and no clock can reopen it" {
  with_server(() => {
    round = open_round()
    kill()
    wait(2h)
    start([])
    wait(1s)
    move_clock(-2h)
    expect anonymous().get(round).text_at("status") == "closed"
    expect whip(round, "red").put("{round}/parties/red/list", list_of([])).status() == 409
  })
}

test "an overdue round takes no withdrawal and no list, even before its picks are saved" {
  with_server(() => {
    round = sealed_round()
    red = whip(round, "red")
    wait_until_closing_in(1s)
    set_disk_fault(:full)
    wait(5m)  // By now, the tries to close it are far apart.
    set_disk_fault(:ok)

    expect clerk().post("{round}/withdraw", "").text_at("error") == "not_open"
    expect red.put("{round}/parties/red/list", list_of([])).text_at("error") == "not_open"
    expect anonymous().get("{round}/result").text_at("error") == "not_closed"
    wait(2m)
    expect turns_in(anonymous().get("{round}/result")) == sample_turns
  })
}

test "whatever fails at closing, the same sequence is published" {
  set_time_limit(120s)
  with_server(() => {
    round = sealed_round()
    wait_until_closing_in(1s)
    simulate(() => wait(2s))
    wait(2m)
    expect turns_in(anonymous().get("{round}/result")) == sample_turns
  })
}

test "a list that races the closing counts if and only if it was accepted" {
  with_server(() => {
    round = open_round()
    (red, path) = (whip(round, "red"), "{round}/parties/red/list")
    expect red.put(path, list_of(["finance chair"])).status() == 200
    wait_until_closing_in(each(50ms, 1ms, 0ms))
    status = simulate(only: [], () => red.put(path, replacing("1", health_list)).status())
    wait(1s)
    turns = turns_in(anonymous().get("{round}/result")).join(", ")
    expect (status, turns[..]) is (200, "1 red 6 1 health chair") | (409, "1 red 6 1 finance chair")
  })
}
