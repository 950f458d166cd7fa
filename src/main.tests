// Ways to run the real main on a simulated network and clock, which the tests in scenes/ use too.
// The tests here are of how it starts and stops.
import server/scenarios { checkpoint, send_sigterm }
import ./helpers/players { receive, send }

pub fn with_server(scenario: fn()) {
  scenarios.run(main, settings: ["--listen", "127.0.0.1:8090"], scenario)
}

pub fn with_turn_time(turn_time: Str, scenario: fn()) {
  scenarios.run(main, settings: ["--listen", "127.0.0.1:8090", "--turn-time", turn_time], scenario)
}

// A scene has no limit on memory, which is what limits a real server's connections.
pub fn with_connections(count: Int, scenario: fn()) {
  scenarios.run(
    () => {
      serve(listener.Options { ..talk.options, max_connections: count })
      0
    },
    settings: ["--listen", "127.0.0.1:8090"],
    scenario,
  )
}

test "a turn time under a second or over a day exits with 2, and an address in use with 1"
    with scenarios {
  with_server(() => {
    for (turn_time, exit_code) in [("999ms", 2), ("25h", 2), ("1s", 1), ("24h", 1)] {
      second = scenarios.run_command("--listen 127.0.0.1:8090 --turn-time {turn_time}")
      expect second.exit_code == exit_code
    }
  })
}

test "a shutdown tells players, and doesn't wait for them" with scenarios {
  with_server(() => {
    _ = send("ann", "join ann")
    since = checkpoint()
    send_sigterm()
    expect since.exit_codes() == [0]
    expect checkpoint().at - since.at < 3000
    expect receive("ann") == "The server is shutting down.\n"
  })
}
