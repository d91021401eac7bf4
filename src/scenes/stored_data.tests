// Starting the server on data that an earlier release wrote, or on a copy.
import server/scenarios { anonymous, as_user, main_host, send_sigterm, start, wait, write_file }
import ../main
import ./helpers {
  clerk, finance_list, follow, health_list, keys_in, open_round, red_and_blue, replacing,
  sample_turns, sealed_round, server_settings, stale_refusal, turns_in, whip, with_server,
}

with scenarios

// ## Data from an earlier release

// The data folder of release b4e5542, which had no record of keys and let in these two rounds. In
// the second, Red has this key, and has sealed the health chair.
const old_data = embed "../../test/old_data/"
const far_round = "/rounds/0664921dcac2302af9e55d4462eeae11"
const twice_reserved = "/rounds/0664921dcaca008cf7aec63fa552dc6c"
const old_key = "bbff21fd634e99096c84b2cc53cad7de"

fn with_old_data(scene: fn()) {
  scenarios.run(main.main, autostart: false, settings: server_settings, () => {
    for (name, contents) in old_data { write_file("data/{name}", contents) }
    start([])
    scene()
  })
}

// What that release showed for a round of Red and Blue.
fn as_published(round: Str, closes_at: Str, reserved: Str) -> Text {
  red_and_blue
    .replace(`"title"`, "\"id\":\"{round.trim_prefix("/rounds/")}\",\"title\"")
    .replace(`"2027-03-01T10:00:00Z"`, "\"{closes_at}\",\"status\":\"open\"")
    .replace(`"Finance"`, `"Finance","reserved":[]`)
    .replace(`"Health"`, `"Health","reserved":` + reserved)
}

test "a stored round that closes after the year 9999 is shown as before, and can be withdrawn" {
  with_old_data(() => {
    closes_at = "+010000-01-01T00:59:59.000Z"
    expect anonymous().get(far_round).body == as_published(far_round, closes_at, "[]")
    expect anonymous().get("/rounds").text_at("rounds.1.closes_at") == closes_at
    expect clerk().get("{far_round}/keys").body == `{"keys":[]}`
    expect clerk().post("{far_round}/withdraw", "").status() == 204
  })
}

test "a stored round that reserves an office twice keeps its keys, closes and can be followed" {
  with_old_data(() => {
    (round, path) = (twice_reserved, "{twice_reserved}/parties/red/list")
    shown = anonymous().get(round)
    expect shown.body == as_published(round, "2027-03-01T10:00:00.000Z", `["chair","chair"]`)
    expect clerk().get("{round}/keys").body == `{"keys":[]}`

    red = as_user("red").with_header("authorization", "Bearer {old_key}")
    expect red.put(path, health_list).body == stale_refusal(1)
    expect red.put(path, replacing("1", finance_list)).int_at("revision") == 2
    wait(1h)
    expect turns_in(anonymous().get("{round}/result")) == ["1 red 51 1 finance chair"]
    expect anonymous().get(follow(round)).json_at("terms") == shown.json_at("terms")

    _ = whip(round, "red")
    expect keys_in(round) == ["red clerk"] and red.get(path).status() == 401
  })
}

// ## Copies

// Copies the data as README.md says to. `start(["DATA=copy"])` restores it.
fn take_copy() {
  send_sigterm()
  main_host().edit_disk(disk => {
    for path, contents in copy disk.files {
      if path.starts_with("data/") { disk.write_file(path.replace("data/", "copy/"), contents) }
    }
  })

  start([])
}

test "a copy that's taken after closing restores all that was published" {
  with_server(() => {
    round = sealed_round()
    wait(1h)
    paths = ["", "/result", "/receipts", "/keys", "/parties/red/list"].map(end => "{round}{end}")
    before = paths.map(path => clerk().get(path).body)
    take_copy()
    send_sigterm()
    start(["DATA=copy"])
    expect paths.map(path => clerk().get(path).body) == before
  })
}

test "an older copy loses, brings back and publishes what README.md warns of" {
  with_server(() => {
    (round, withdrawn) = (open_round(red_and_blue), sealed_round())
    (replaced, path) = (whip(round, "red"), "{round}/parties/red/list")
    expect replaced.put(path, finance_list).status() == 200
    take_copy()

    red = whip(round, "red")
    expect red.put(path, replacing("1", health_list)).status() == 200
    expect clerk().post("{withdrawn}/withdraw", "").status() == 204
    wait(1h)
    expect turns_in(anonymous().get("{round}/result")) == ["1 red 51 1 health chair"]
    next = follow(round)

    send_sigterm()
    start(["DATA=copy"])
    wait(1s)
    expect turns_in(anonymous().get("{round}/result")) == ["1 red 51 1 finance chair"]
    expect replaced.get(path).body == finance_list and red.get(path).status() == 401
    expect keys_in(round) == ["red clerk"]
    expect anonymous().get("{round}/receipts").int_at("receipts.0.revision") == 1
    expect turns_in(anonymous().get("{withdrawn}/result")) == sample_turns
    expect anonymous().get(next).status() == 404
  })
}
