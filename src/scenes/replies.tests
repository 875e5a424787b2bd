// Which replies of the services are used, and which are refused.
import json
import server/scenarios {
  Behavior, Peers, run_command, set_peer_behavior, start_command, wait, write_file,
}
import ../day
import ../fakes { Club }
import ../main { at_the_club, example, example_order, failed_with }
import ../samples { first_call }

with scenarios
with Peers = Club(example_order())

test "a scoreboard's results have to be an object" {
  results = each("null", "[]")
  at_the_club(() => {
    body = Peers.board_json(Clock.now()).replace(`"results":{}`, `"results":` + results)
    set_peer_behavior("scoring", Behavior { body })
    expect run_command("status day.json")
      == failed_with(3, "trouble with the scoring service: its results aren't a JSON object")
  })
}

test "a malformed court makes a scoreboard unusable, even if it's someone else's" {
  at_the_club(() => {
    body = Peers.board_json(Clock.now()).replace(`"courts":{`, `"courts":{"Z":null,`)
    set_peer_behavior("scoring", Behavior { body })
    refusal = run_command("status day.json")
    expect refusal.exit_code == 3 and refusal.stderr.contains("courts")
  })
}

test "a scoreboard has to list every court" {
  at_the_club(() => {
    write_file("day.json", example.replace("Court 2", "Court Two"))
    expect run_command("status day.json")
      == failed_with(3, "trouble with the scoring service: its scoreboard doesn't list Court Two")
  })
}

test "a result for a match that isn't in the file is ignored, whatever it holds" {
  (id, value) = each(
    ("X", `{"winner": 0}`),
    ("X", "null"),
    ("SF1 ", `{"winner": 1, "ended_at": "2027-01-01T09:00:00Z"}`),
    ("sf1", `{"winner": 1, "winner": "\ud83d", "ended_at": 1e999}`),
    ("", "[".repeat(300) + "]".repeat(300)),
    ("\n", "7"),
  )
  at_the_club(() => {
    for _ in 0..each(1, 2) { Peers.add_raw_result(id, value) }
    runner = start_command("run day.json")
    wait(2s)
    expect Peers.heard() == "start SF1 on Centre, start SF2 on Court 2"
    expect runner.stderr() == ""
  })
}

test "any results outside the file leave the day just as it was" (
  others: [(Text, json.Sample); 3],
  winner: day.SideNumber?,
) {
  at_the_club(() => {
    if winner is some(side) { Peers.finish("SF1", side, Clock.now()) }
    alone = run_command("status day.json")
    for (id, value) in others {
      is_in_file = example_order().matches.any(fixture => fixture.id == id)
      Peers.add_raw_result(if is_in_file { "{id} " } else { id }, value.tree().json())
    }

    expect run_command("status day.json") == alone and alone.exit_code == 0
  })
}

test "a malformed result for a match in the file stops the calls, and the match is named" {
  (values, reason) = each(
    ([`{"winner": 0}`][..], "winner: must be 1 to 2"),
    ([`{"winner": 1}`][..], "ended_at: is needed"),
    (["null"][..], "is null"),
    (
      [`{"winner": 1, "ended_at": "2027-01-01T09:00:00Z", "is_walkover": null}`][..],
      "is_walkover: is null",
    ),
    ([`{"winner": 1, "ended_at": "2027-01-01T09:00:00Z"}`; 2][..], "appears twice"),
  )
  trouble = "trouble with the scoring service: its result for SF2 is malformed: {reason}"
  at_the_club(() => {
    for value in values { Peers.add_raw_result("SF2", value) }
    expect run_command("status day.json") == failed_with(3, trouble)

    runner = start_command("run day.json")
    wait(20s)
    expect Peers.heard() == ""
    expect runner.stderr() == "09:00 {trouble}; will keep trying\n"
  })
}

test "the announcer's calls have to fit the order of play" {
  good = first_call("SF1", "Centre", "Ann", "Bea")
  (call, reason) = each(
    (day.Call { ..good, number: 2 }, "it sent call 2 where call 1 was due"),
    (
      day.Call { ..good, match_id: "X" },
      "one of its calls names X, which isn't in this order of play",
    ),
    (
      day.Call { ..good, court: "Y" },
      "one of its calls names Y, which isn't in this order of play",
    ),
  )
  at_the_club(() => {
    Peers.add_call(call)
    expect run_command("status day.json") == failed_with(3, "trouble with the announcer: {reason}")
  })
}
