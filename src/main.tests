// A scene runs the real main on a simulated network and clock, so a wait takes no time and a race
// can be repeated. These are about the server's options and its shutdown. scenes/ has the rest, by
// subject.
import server/scenarios { checkpoint, run_command, send_sigterm }
import ./scenes/players { board, expect_closed_with, now, send }

pub fn with_server(scenario: fn()) { with_options(["--seed", "1"], scenario) }

pub fn with_options(options: List<Text>, scenario: fn()) {
  scenarios.run(main, settings: ["--listen", "127.0.0.1:8090"] + options, scenario)
}

// Returns the different ambitions and hands that twenty people get, each in a boat of their own.
fn twenty_deals() -> Set<Text> {
  Set.of(List.filled_by(20, i => {
    _ = send("Ann-{i}", "join boat{i} Ann\nstart\n")
    deal = send("Ann-{i}", "hand\n")
    expect deal.starts_with("You are secretly the ") and deal.contains("YOUR CARDS")
    deal
  }))
}

test "without a seed, each boat has its own deal" with scenarios {
  with_options([], () => { expect twenty_deals().size == 20 })
}

test "with a seed, every boat has the same deal" with scenarios {
  with_options(["--seed", "7"], () => { expect twenty_deals().size == 1 })
}

test "the server doesn't start with a phase time under a second" with scenarios {
  scenarios.run(main, autostart: false, () => {
    ran = run_command("--listen 127.0.0.1:8090 --phase-time 500ms")
    expect (ran.exit_code, ran.stdout) == (2, "")
    expect ran.stderr == "error: --phase-time: has to be at least 1s\n"
  })
}

test "a shutdown tells an idle client, and doesn't wait for it" with scenarios {
  with_server(() => {
    board("dory", ["Ann"])
    (since, signaled_at) = (checkpoint(), now())
    send_sigterm()
    expect since.exit_codes() == [0]
    expect now() - signaled_at < 1s
    expect_closed_with("Ann", "", "The server is shutting down.\n")
  })
}
