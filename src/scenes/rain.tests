// Matches are suspended and called back.
import json
import server/scenarios { Peers, start_command, wait, write_file }
import ../fakes { Club }
import ../main { at_the_club, example_order, expect_lines, set_clock, use_order, utc }
import ../samples { only_on, order_of, singles }

with scenarios
with Peers = Club(example_order())

test "a shower that falls between two polls still earns a call back" {
  at_the_club(() => {
    _ = start_command("run day.json")
    wait(2s)
    Peers.rain_on("Court 2")
    Peers.reopen("Court 2")
    wait(1m)
    expect Peers.heard() == "start SF1 on Centre, start SF2 on Court 2, resume SF2 on Court 2"
  })
}

test "after rain, a match waits for a court on its list, and new matches wait for it" {
  matches = [
    only_on(["C", "B"], singles("M1", "Ann", "Bea")),
    singles("M2", "Cat", "Dee"),
    only_on(["A"], singles("M3", "Eve", "Fay")),
    singles("M4", "Gil", "Hal"),
  ]
  at_the_club(() => {
    set_clock("10:00:00")
    use_order(order_of(["A", "B", "C"], matches))
    runner = start_command("run day.json")
    wait(2s)
    var heard = "start M1 on C, start M2 on B, start M3 on A"
    expect Peers.heard() == heard

    for court in ["A", "B", "C"] { Peers.rain_on(court) }
    wait(10s)
    Peers.reopen("A")
    wait(10s)
    for id in ["M3", "M2"] {
      heard += ", resume {id} on A"
      expect Peers.heard() == heard
      Peers.finish(id, 1, Clock.now())
      wait(10s)
    }

    expect Peers.heard() == heard
    expect_lines(runner.stdout(), [
      "M1: suspended on C, waiting for C or B",
      "M4: waiting for M1, which is suspended, to resume first",
    ])

    Peers.reopen("B")
    wait(10s)
    expect Peers.heard() == "{heard}, resume M1 on B, start M4 on A"
  })
}

test "edited lists move no match that's playing, and two matches swap courts after rain" {
  var play = order_of(["A", "B"], [singles("M1", "Ann", "Bea"), singles("M2", "Cat", "Dee")])
  at_the_club(() => {
    set_clock("10:00:00")
    use_order(play)
    first = start_command("run day.json")
    wait(2s)
    first.signal(:int)
    expect first.wait_for_exit(1s) == 0

    play.matches[0].courts = ["B"]
    play.matches[0].not_before = utc("18:00:00")
    play.matches[1].courts = ["A"]
    write_file("day.json", json.encode(play))
    Peers.amend_order(play)
    _ = start_command("run day.json")
    wait(10s)
    for court in ["A", "B"] { Peers.rain_on(court) }
    wait(10s)
    expect Peers.heard() == "start M1 on A, start M2 on B"

    set_clock("11:00:00")
    for court in ["A", "B"] { Peers.reopen(court) }
    wait(10s)
    expect Peers.heard() == "start M1 on A, start M2 on B, resume M1 on B, resume M2 on A"
  })
}
