// How times are shown: in the referee's zone, and with a date if they're on another day.
import server/scenarios { Peers, run_command, start_command, wait }
import ../fakes { Club }
import ../main {
  at_the_club_in, example_order, expect_lines, latest_line, poll_at, set_clock, status_has,
  use_order, utc,
}
import ../samples { order_of, singles, starting_at }

with scenarios
with Peers = Club(example_order())

test "times are shown in the referee's zone" {
  at_the_club_in("JST-9", () => {
    Peers.finish("SF1", 1, Clock.now())
    rest = "D: waiting for Bea, who rests until 19:00"
    expect run_command("status day.json").stdout.lines().has(rest)

    runner = start_command("run day.json")
    wait(2s)
    expect runner.stdout().lines().has("18:00 {rest}")
  })
}

// It's 19:00 in Tokyo, where the date changes at 15:00 UTC.
test "a start time is shown in the referee's zone, with its date if that isn't today's there" {
  (start, shown) = each(
    (utc("14:59:00"), "23:59"),
    (utc("15:00:00"), "2027-06-13 00:00"),
    (utc("11:00:00") + 24h * 366, "2028-06-12 20:00"),
  )
  at_the_club_in("JST-9", () => {
    set_clock("10:00:00")
    use_order(order_of(["A"], [starting_at(start, singles("M1", "Ann", "Bea"))]))
    runner = start_command("run day.json")
    wait(2s)
    line = "M1: waiting for its start time, {shown}"
    expect latest_line(runner.stdout(), "M1") == line and status_has(line)

    set_clock("15:00:00")
    wait(10s)
    expect Peers.heard() == if start <= utc("15:00:00") { "start M1 on A" } else { "" }
  })
}

test "a rest has its date if it ends on another local day than the scoreboard's" {
  (time_zone, mistyped, late, at_midnight) = each(
    ("UTC", "2027-06-13 12:00", "2027-06-13 00:30", "00:30"),
    ("EET-2", "2027-06-13 14:00", "02:30", "02:30"),
  )
  resting = "M2: waiting for Ann, who rests until"
  at_the_club_in(time_zone, () => {
    use_order(order_of(["A"], [singles("M1", "Ann", "Bea"), singles("M2", "Ann", "Cat")]))
    runner = start_command("run day.json")
    poll_at("10:00:00")
    Peers.finish("M1", 1, utc("11:00:00") + 24h)
    poll_at("11:00:00")
    expect_lines(runner.stdout(), ["{resting} {mistyped}"])

    Peers.finish("M1", 1, utc("23:30:00"))
    poll_at("23:40:00")
    expect_lines(runner.stdout(), ["{resting} {late}"])

    poll_at("00:00:00", days_later: 1)
    expect_lines(runner.stdout(), ["{resting} {at_midnight}"])
    expect Peers.heard() == "start M1 on A"

    poll_at("00:30:00", days_later: 1)
    expect Peers.heard() == "start M1 on A, start M2 on A"
  })
}
