import server/scenarios { anonymous }
import ./scenes { clerk, sample_round, server_settings }

with scenarios

fn with_server(scene: fn()) { scenarios.run(main, settings: server_settings, scene) }

test "only staff open a round" {
  with_server(() => {
    expect anonymous().post("/rounds", sample_round).status() == 401
    opened = clerk().post("/rounds", sample_round)
    expect opened.status() == 201
    expect opened.text_at("terms.committees.2.reserved.0") == "chair"
  })
}

test "a round with unsound terms is refused" {
  with_server(() => {
    for (sound, unsound) in [
      (`"code":"blue"`, `"code":"red"`),
      (`"code":"health"`, `"code":"audit"`),
      (`"code":"blue"`, `"code":"Blue/Teal"`),
      (`"seats":4`, `"seats":-1`),
      (`"seats":4`, `"seats":1000001`),
      (`,"governing":true`, ""),
      (`"tie_rule":"more_seats",`, ""),
      ("reserved", "reservd"),
      ("10:00", "08:00"),
    ] {
      expect clerk().post("/rounds", sample_round.replace(sound, unsound)).status() == 400
    }
  })
}
