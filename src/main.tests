import server/access_test { Customer }
import server/request_search
import server/scenarios {
  anonymous, as_user, main_host, power_loss, send_sigterm, served_routes, start, wait, write_file,
}
import ./scenes/helpers {
  clerk, finance_list, follow, follow_up, government_of, health_list, keys_in, list_of, open_round,
  red_and_blue, red_list, refusal_to_follow, replacing, round_of_chairs, sample_turns, seal,
  sealed_round, server_settings, siding, stale_refusal, turns_in, vacating, whip, with_server,
}

with scenarios

// What each route answers about Red in a closed round, to a stranger, Red of another round, Blue,
// Red and staff. A new route fails the test until it's listed, and needs a proof in privacy.stet.
const statuses_by_route: List<(Text, Text)> = [
  ("GET /healthz", "200 200 200 200 200"),
  ("GET /rounds", "200 200 200 200 200"),
  ("GET /rounds/:id", "200 200 200 200 200"),
  ("GET /rounds/:id/receipts", "200 200 200 200 200"),
  ("GET /rounds/:id/result", "200 200 200 200 200"),
  ("GET /rounds/:id/what-if", "401 403 403 403 200"),
  ("GET /rounds/:id/keys", "401 403 403 403 200"),
  ("GET /rounds/:id/parties/:code/list", "401 403 403 200 200"),
  ("PUT /rounds/:id/parties/:code/list", "401 403 403 409 403"),
  ("POST /rounds", "401 403 403 403 400"),
  ("POST /rounds/:id/follow-up", "401 403 403 403 400"),
  ("POST /rounds/:id/withdraw", "401 403 403 403 409"),
  ("POST /rounds/:id/parties/:code/key", "401 403 403 403 201"),
]

test "every route lets in just those who may use it" {
  with_server(() => {
    expect served_routes().map(((method, path)) => "{method} {path}").sorted()
      == statuses_by_route.map(((route, _)) => route).sorted()

    round = sealed_round()
    callers = [
      anonymous(),
      whip(open_round(), "red"),
      whip(round, "blue"),
      whip(round, "red"),
      clerk(),
    ]
    wait(1h)
    for (route, statuses) in statuses_by_route {
      (method, some(pattern)) = route.cut(' ') else panic("a route has a path")
      path = pattern
        .replace("/rounds/:id", round)
        .replace(":code", "red")
        .replace("what-if", "what-if?from=red&to=blue")
      body = if method == "PUT" { list_of([]) } else { "" }
      answers = callers.map(caller => "{caller.call(method, path, body).status()}")
      expect (route, answers.join(" ")) == (route, statuses)
    }
  })
}

fn set_up_party(_name: Str) -> Customer {
  round = open_round()
  red = whip(round, "red")
  _ = red.put("{round}/parties/red/list", red_list)
  Customer { people: [red], staff: [clerk()] }
}

test "no sequence of requests breaks a rule or gets a 500" (seed: request_search.Seed) {
  set_time_limit(5m)
  request_search.run(with_server, seed, set_up_party)
}

// What happens next to a chain of rounds. A follow-up vacates each post whose bit is set.
type ChainStep = followed(u8, Sides) | withdrawn | closed(Applicant) | restarted

// Whether staff say that Red, Blue and Green govern, if they name them.
type Sides = [Bool?; 3]
type Applicant = red | blue | green
type ChainSteps = List<ChainStep> where it.size <= 12

const same_sides: Sides = [none, none, none]
const audit_chair = 4  // Its position in `all_posts`.

const all_posts: List<Str> = [
  "finance chair", "finance deputy", "health chair", "health deputy", "audit chair", "audit deputy",
]

test "through any chain of follow-ups, posts and sides stay as they are until staff change them" (
  steps: ChainSteps,
) {
  set_time_limit(120s)
  check_chain(steps)
}

// Generated chains seldom fill every post.
test "a chain that fills every post goes on only when one is vacated" {
  check_chain([
    :followed(0, same_sides),
    :closed(:green),
    :followed(0, same_sides),
    :followed(1, same_sides),
    :closed(:blue),
    :followed(0, same_sides),
  ])
}

test "a party that won a reserved post in opposition can't take it back into the government" {
  check_chain([
    :followed(1 << audit_chair, [false, true, none]),
    :closed(:red),
    :followed(0, same_sides),
    :closed(:blue),
    :followed(1, [true, none, none]),
    :followed(1 << audit_chair, [true, false, none]),
    :closed(:red),
  ])
}

fn check_chain(steps: [ChainStep]) {
  with_server(() => {
    var latest = round_of_chairs(), holders: List<Text?> = ["red", none, "red", none, "blue", none]
    var government: List<Text> = ["red"], pending: (Text, List<Text?>, List<Text>)? = none
    for step in steps {
      match step {
        :followed(bits, sides) => {
          var held = copy holders, vacate = List<Str>()
          for at, post in all_posts {
            if (bits >> at) % 2 == 1 and held[at].take() is not none { vacate.push(post) }
          }

          var governing = List<Text>(), entries = List<Text>()
          for at, party in Applicant.all {
            if sides[at] else government.has(party.name) { governing.push(party.name) }
            if sides[at] is some(side) { entries.push("{party.name} {side}") }
          }

          options = [vacating(vacate), siding(entries)]
          if pending is not none {
            expect refusal_to_follow(latest, follow_up(options)) == "409 already_followed"
          } else if held.all(holder => holder is not none) {
            expect refusal_to_follow(latest, follow_up(options)) == "409 nothing_vacant"
          } else if held[audit_chair] is some(holder) and governing.has(holder) {
            refused = clerk().post("{latest}/follow-up", follow_up(options))
            entry = entries.find("{holder} true") else panic("the holder was in opposition")
            expect refused.status() == 400 and refused.text_at("field") == "sides[{entry}]"
          } else {
            pending = (follow(latest, options), held, governing)
          }
        }
        :withdrawn => if pending.take() is some((round, _, _)) {
          expect clerk().post("{round}/withdraw", "").status() == 204
        }
        :closed(party) => if pending.take() is some((round, held, governing)) {
          seal(round, party.name, list_of(all_posts))
          wait(1h)
          holders = after_asking_for_all(held, party, governing.has(party.name))
          (latest, government) = (round, governing)
        }
        :restarted => {
          power_loss()
          start([])
        }
      }

      expect anonymous().get(latest).contains("followed_by") == (pending is not none)
      expect government_of(latest) == government
      table = anonymous().get("{latest}/result")
      for at, holder in holders {
        expect table.json_at("committees.{at / 2}.{if at % 2 == 0 { "chair" } else { "deputy" }}")
          == (holder.map(code => "\"{code}\"") else "null")
      }
    }
  })
}

// The only applicant gets a vacant post in each committee where it has none, if it may have one.
fn after_asking_for_all(held: [Text?], party: Applicant, governs: Bool) -> List<Text?> {
  var holders = copy held
  for at, post in all_posts {
    is_barred = holders[at ^ 1] == party.name or (governs and post == "audit chair")
    if holders[at] is none and not is_barred { holders[at] = party.name }
  }

  holders
}

// The data folder of release b4e5542, which had no record of keys and let in these two rounds. In
// the second, Red has this key, and has sealed the health chair.
const old_data = embed "../test/old_data/"
const far_round = "/rounds/0664921dcac2302af9e55d4462eeae11"
const twice_reserved = "/rounds/0664921dcaca008cf7aec63fa552dc6c"
const old_key = "bbff21fd634e99096c84b2cc53cad7de"

fn with_old_data(scene: fn()) {
  scenarios.run(main, autostart: false, settings: server_settings, () => {
    for (name, contents) in old_data { write_file("data/{name}", contents) }
    start([])
    scene()
  })
}

// What that release showed for a round of Red and Blue.
fn as_published(round: Str, closes_at: Str, reserved: Str) -> Text {
  red_and_blue
    .replace(`"title"`, "\"id\":\"{round.trim_prefix("/rounds/")}\",\"title\"")
    .replace(`"2027-03-01T10:00:00Z"`, "\"{closes_at}\",\"status\":\"open\"")
    .replace(`"Finance"`, `"Finance","reserved":[]`)
    .replace(`"Health"`, `"Health","reserved":` + reserved)
}

test "a stored round that closes after the year 9999 is shown as before, and can be withdrawn" {
  with_old_data(() => {
    closes_at = "+010000-01-01T00:59:59.000Z"
    expect anonymous().get(far_round).body == as_published(far_round, closes_at, "[]")
    expect anonymous().get("/rounds").text_at("rounds.1.closes_at") == closes_at
    expect clerk().get("{far_round}/keys").body == `{"keys":[]}`
    expect clerk().post("{far_round}/withdraw", "").status() == 204
  })
}

test "a stored round that reserves an office twice keeps its keys, closes and can be followed" {
  with_old_data(() => {
    (round, path) = (twice_reserved, "{twice_reserved}/parties/red/list")
    shown = anonymous().get(round)
    expect shown.body == as_published(round, "2027-03-01T10:00:00.000Z", `["chair","chair"]`)
    expect clerk().get("{round}/keys").body == `{"keys":[]}`

    red = as_user("red").with_header("authorization", "Bearer {old_key}")
    expect red.put(path, health_list).body == stale_refusal(1)
    expect red.put(path, replacing("1", finance_list)).int_at("revision") == 2
    wait(1h)
    expect turns_in(anonymous().get("{round}/result")) == ["1 red 51 1 finance chair"]
    expect anonymous().get(follow(round)).json_at("terms") == shown.json_at("terms")

    _ = whip(round, "red")
    expect keys_in(round) == ["red clerk"] and red.get(path).status() == 401
  })
}

// Copies the data as README.md says to. `start(["DATA=copy"])` restores it.
fn take_copy() {
  send_sigterm()
  main_host().edit_disk(disk => {
    for path, contents in copy disk.files {
      if path.starts_with("data/") { disk.write_file(path.replace("data/", "copy/"), contents) }
    }
  })

  start([])
}

test "a copy that's taken after closing restores all that was published" {
  with_server(() => {
    round = sealed_round()
    wait(1h)
    paths = ["", "/result", "/receipts", "/keys", "/parties/red/list"].map(end => "{round}{end}")
    before = paths.map(path => clerk().get(path).body)
    take_copy()
    send_sigterm()
    start(["DATA=copy"])
    expect paths.map(path => clerk().get(path).body) == before
  })
}

test "an older copy loses, brings back and publishes what README.md warns of" {
  with_server(() => {
    (round, withdrawn) = (open_round(red_and_blue), sealed_round())
    (replaced, path) = (whip(round, "red"), "{round}/parties/red/list")
    expect replaced.put(path, finance_list).status() == 200
    take_copy()

    red = whip(round, "red")
    expect red.put(path, replacing("1", health_list)).status() == 200
    expect clerk().post("{withdrawn}/withdraw", "").status() == 204
    wait(1h)
    expect turns_in(anonymous().get("{round}/result")) == ["1 red 51 1 health chair"]
    next = follow(round)

    send_sigterm()
    start(["DATA=copy"])
    wait(1s)
    expect turns_in(anonymous().get("{round}/result")) == ["1 red 51 1 finance chair"]
    expect replaced.get(path).body == finance_list and red.get(path).status() == 401
    expect keys_in(round) == ["red clerk"]
    expect anonymous().get("{round}/receipts").int_at("receipts.0.revision") == 1
    expect turns_in(anonymous().get("{withdrawn}/result")) == sample_turns
    expect anonymous().get(next).status() == 404
  })
}
