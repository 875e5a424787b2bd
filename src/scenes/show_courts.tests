// A court is kept for a match that has a start time.
import time
import server/scenarios { Peers, start_command, wait }
import ../fakes { Club }
import ../main { at_the_club, example_order, expect_lines, poll_at, set_clock, use_order, utc }
import ../order { Order }
import ../samples { keeping, only_on, order_of, singles, starting_at }

with scenarios
with Peers = Club(example_order())

fn finals_day() -> Order {
  final =
    starting_at(utc("14:00:00"), keeping(["Centre"], utc("12:30:00"), singles("F", ">SF1", ">SF2")))
  semi_finals = [singles("SF1", "Ann", "Bea"), singles("SF2", "Cat", "Dee")]
  others = [singles("M4", "Eve", "Fay"), singles("M5", "Gil", "Hal")]
  order_of(["Centre", "B"], semi_finals + [final] + others)
}

const before_the_final: Str = "start SF1 on B, start SF2 on Centre, start M4 on B"

// Ann wins at 11:30, and Cat at `clock`.
fn win_the_semi_finals(clock: Str) {
  poll_at("10:00:00")
  expect Peers.heard() == "start SF1 on B, start SF2 on Centre"
  Peers.finish("SF1", 1, utc("11:30:00"))
  poll_at("11:30:00")
  expect Peers.heard() == before_the_final
  Peers.finish("SF2", 1, utc(clock))
  poll_at(clock)
}

test "Centre is kept for the final, which goes on at its start time" {
  at_the_club(() => {
    use_order(finals_day())
    runner = start_command("run day.json")
    win_the_semi_finals("12:30:00")
    expect Peers.heard() == before_the_final
    expect_lines(runner.stdout(), [
      "F: waiting for its start time, 14:00",
      "M5: waiting for a court, since Centre is kept for F",
    ])

    poll_at("13:59:59")
    expect Peers.heard() == before_the_final
    poll_at("14:00:00")
    expect Peers.heard() == "{before_the_final}, start F on Centre"
  })
}

test "a match that takes Centre a second before it's kept carries on, and the final waits" {
  at_the_club(() => {
    use_order(finals_day())
    runner = start_command("run day.json")
    win_the_semi_finals("12:29:59")
    expect Peers.heard() == "{before_the_final}, start M5 on Centre"

    poll_at("14:00:00")
    expect_lines(runner.stdout(), ["F: waiting for Centre"])
    expect Peers.heard() == "{before_the_final}, start M5 on Centre"
  })
}

test "a start time on the wrong day is shown, and keeps its court idle until there's a result" {
  tomorrow = time.parse("2027-06-13T10:00:00+02:00") else panic("not a time")
  mistyped = starting_at(tomorrow, keeping(["A"], utc("09:00:00"), singles("M2", "Cat", "Dee")))
  matches = [singles("M1", "Ann", "Bea"), mistyped, only_on(["A"], singles("M3", "Eve", "Fay"))]
  at_the_club(() => {
    set_clock("10:00:00")
    use_order(order_of(["A"], matches))
    runner = start_command("run day.json")
    wait(2s)
    expect_lines(runner.stdout(), [
      "M2: waiting for its start time, 2027-06-13 08:00",
      "M3: waiting for A",
    ])

    Peers.finish("M1", 1, Clock.now())
    wait(10s)
    expect Peers.heard() == "start M1 on A"
    expect_lines(runner.stdout(), ["M3: waiting for A, since A is kept for M2"])

    Peers.finish("M2", 1, Clock.now(), is_walkover: true)
    wait(10s)
    expect Peers.heard() == "start M1 on A, start M3 on A"
  })
}
