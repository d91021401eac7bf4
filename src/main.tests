// Tests of every route at once. The tests of each subject are in scenes/.
import server/access_test { Customer }
import server/request_search
import server/scenarios { anonymous, served_routes, wait }
import ./scenes/helpers { clerk, list_of, open_round, red_list, sealed_round, whip, with_server }

with scenarios

// What each route answers about Red in a closed round, to a stranger, Red of another round, Blue,
// Red and staff. A new route fails the test until it's listed, and needs a proof in privacy.stet.
const statuses_by_route: List<(Text, Text)> = [
  ("GET /healthz", "200 200 200 200 200"),
  ("GET /rounds", "200 200 200 200 200"),
  ("GET /rounds/:id", "200 200 200 200 200"),
  ("GET /rounds/:id/receipts", "200 200 200 200 200"),
  ("GET /rounds/:id/result", "200 200 200 200 200"),
  ("GET /rounds/:id/what-if", "401 403 403 403 200"),
  ("GET /rounds/:id/keys", "401 403 403 403 200"),
  ("GET /rounds/:id/parties/:code/list", "401 403 403 200 200"),
  ("PUT /rounds/:id/parties/:code/list", "401 403 403 409 403"),
  ("POST /rounds", "401 403 403 403 400"),
  ("POST /rounds/:id/follow-up", "401 403 403 403 400"),
  ("POST /rounds/:id/withdraw", "401 403 403 403 409"),
  ("POST /rounds/:id/parties/:code/key", "401 403 403 403 201"),
]

test "every route lets in just those who may use it" {
  with_server(() => {
    expect served_routes().map(((method, path)) => "{method} {path}").sorted()
      == statuses_by_route.map(((route, _)) => route).sorted()

    round = sealed_round()
    callers = [
      anonymous(),
      whip(open_round(), "red"),
      whip(round, "blue"),
      whip(round, "red"),
      clerk(),
    ]
    wait(1h)
    for (route, statuses) in statuses_by_route {
      (method, some(pattern)) = route.cut(' ') else panic("a route has a path")
      path = pattern
        .replace("/rounds/:id", round)
        .replace(":code", "red")
        .replace("what-if", "what-if?from=red&to=blue")
      body = if method == "PUT" { list_of([]) } else { "" }
      answers = callers.map(caller => "{caller.call(method, path, body).status()}")
      expect (route, answers.join(" ")) == (route, statuses)
    }
  })
}

fn set_up_party(_name: Str) -> Customer {
  round = open_round()
  red = whip(round, "red")
  _ = red.put("{round}/parties/red/list", red_list)
  Customer { people: [red], staff: [clerk()] }
}

test "no sequence of requests breaks a rule or gets a 500" (seed: request_search.Seed) {
  set_time_limit(5m)
  request_search.run(with_server, seed, set_up_party)
}
