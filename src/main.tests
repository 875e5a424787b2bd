// These tests run the real main against fakes of both services, on a simulated network and clock.
// Each begins at 09:00 UTC.
import server/scenarios {
  Behavior, CommandResult, Peers, peer_address, run_command, set_peer, set_peer_behavior,
  write_file,
}
import ./day
import ./fakes { Club }
import ./samples { first_call }

const example: [u8] = embed "../example/day.json"

fn example_order() -> Order {
  order.parse(example) catch _ { panic("the example is valid") }
}

with scenarios
with Peers = Club(example_order())

fn at_the_club(scene: fn()) {
  variables: [Str] = [
    "SCORING_URL={peer_address("scoring")}",
    "ANNOUNCER_URL={peer_address("announcer")}",
  ]
  scenarios.run(main, autostart: false, settings: variables, files: [("day.json", example)], scene)
}

fn failed_with(exit_code: Int, message: Str) -> CommandResult {
  CommandResult { exit_code, stderr: "order-of-play: {message}\n" }
}

test "check sums up a good file, and says what's wrong with a bad one" {
  scenarios.run(main, autostart: false, files: [("day.json", example)], () => {
    expect run_command("check day.json")
      == CommandResult { stdout: "riverside-saturday: 4 matches on 2 courts\n" }

    write_file("day.json", example.replace(`"id": "SF2"`, `"id": "SF1"`))
    expect run_command("check day.json") == failed_with(2, "the match SF1 is listed twice")
    expect run_command("check x") == failed_with(2, `"x": no such file or folder`)
  })
}

test "the services have to be named" {
  scenarios.run(main, autostart: false, files: [("day.json", example)], () => {
    expect run_command("status day.json") == failed_with(2, "SCORING_URL isn't set")
  })
}

test "status shows every court and match, and calls nobody" {
  at_the_club(() => {
    Peers.add_call(first_call("SF1", "Centre", "Ann", "Bea"))
    Peers.finish("SF1", 2, Clock.now())
    Peers.rain_on("Centre")
    expect run_command("status day.json") == CommandResult {
      stdout: """
        As of 09:00
        Centre: closed
        Court 2: open
        SF1: won by Bea
        SF2: ready to be called
        F: waiting for the winner of SF2
        D: waiting for Bea, who rests until 10:00

        """,
    }

    expect Peers.calls.size == 1
  })
}

test "status says which service failed" {
  at_the_club(() => {
    set_peer("scoring", :stall)
    expect run_command("status day.json")
      == failed_with(3, "trouble with the scoring service: no response arrived in time")
  })
}

test "a scoreboard has to list every court" {
  at_the_club(() => {
    write_file("day.json", example.replace("Court 2", "Court Two"))
    expect run_command("status day.json")
      == failed_with(3, "trouble with the scoring service: its scoreboard doesn't list Court Two")
  })
}

test "the announcer's calls have to fit the order of play" {
  good = first_call("SF1", "Centre", "Ann", "Bea")
  (call, reason) = each(
    (day.Call { ..good, number: 2 }, "it sent call 2 where call 1 was due"),
    (
      day.Call { ..good, match_id: "X" },
      "one of its calls names X, which isn't in this order of play",
    ),
    (
      day.Call { ..good, court: "Y" },
      "one of its calls names Y, which isn't in this order of play",
    ),
  )
  at_the_club(() => {
    Peers.add_call(call)
    expect run_command("status day.json") == failed_with(3, "trouble with the announcer: {reason}")
  })
}
