// A doubles waits for its players' higher-ranked singles.
import server/scenarios { Peers, start_command }
import ../fakes { Club }
import ../main { at_the_club, example_order, expect_lines, poll_at, use_order, utc }
import ../samples {
  doubles, keeping, only_on, order_of, semi_finalists_in_doubles, singles, starting_at,
}

with scenarios
with Peers = Club(example_order())

test "a finalist's doubles waits for the final, while the loser's goes on" {
  at_the_club(() => {
    use_order(order_of(["A", "B"], semi_finalists_in_doubles()))
    runner = start_command("run day.json")
    poll_at("10:00:00")
    var heard = "start SF1 on A, start SF2 on B"
    expect Peers.heard() == heard
    expect_lines(runner.stdout(), ["D1: waiting for Ann, who is playing SF1"])

    Peers.finish("SF1", 1, utc("11:00:00"))
    poll_at("11:00:00")
    expect_lines(runner.stdout(), [
      "D1: waiting for Ann, who has F to play first",
      "D2: waiting for Bea, who rests until 12:00",
    ])

    poll_at("12:00:00")
    heard += ", start D2 on A"
    expect Peers.heard() == heard
    for (id, clock) in [("SF2", "12:30:00"), ("D2", "13:00:00")] {
      Peers.finish(id, 1, utc(clock))
      poll_at(clock)
      expect Peers.heard() == heard
    }

    poll_at("13:30:00")
    heard += ", start F on A"
    expect Peers.heard() == heard
    Peers.finish("F", 1, utc("15:00:00"))
    poll_at("15:00:00")
    expect_lines(runner.stdout(), ["D1: waiting for Ann, who rests until 16:00"])

    poll_at("16:00:00")
    expect Peers.heard() == "{heard}, start D1 on A"
  })
}

test "a doubles names the highest-ranked singles that it waits for, until each is a walkover" {
  matches = [
    starting_at(utc("14:00:00"), singles("S1", "Ann", "Bea")),
    starting_at(utc("13:00:00"), singles("S2", "Cat", "Dee")),
    starting_at(utc("11:00:00"), doubles("D", "Dee/Cat", "Ann/Eve")),
  ]
  at_the_club(() => {
    use_order(order_of(["A", "B"], matches))
    runner = start_command("run day.json")
    poll_at("10:00:00")
    expect_lines(runner.stdout(), ["D: waiting for Ann, who has S1 to play first"])

    Peers.finish("S1", 1, utc("10:10:00"), is_walkover: true)
    poll_at("10:10:00")
    expect_lines(runner.stdout(), ["D: waiting for Dee, who has S2 to play first"])

    Peers.finish("S2", 1, utc("10:20:00"), is_walkover: true)
    poll_at("10:20:00")
    expect_lines(runner.stdout(), ["D: waiting for its start time, 11:00"])
    expect Peers.heard() == ""

    poll_at("11:00:00")
    expect Peers.heard() == "start D on A"
  })
}

test "only a doubles waits, and only for a singles that's ranked above it" {
  matches = [
    doubles("D1", "Ann/Eve", "Fay/Gil"),
    singles("S1", "Ann", "Bea"),
    starting_at(utc("14:00:00"), singles("S2", "Cat", "Dee")),
    singles("S3", "Cat", "Hal"),
    starting_at(utc("14:00:00"), doubles("D2", "Ivy/Joy", "Kim/Lou")),
    doubles("D3", "Ivy/May", "Nia/Oda"),
  ]
  at_the_club(() => {
    use_order(order_of(["A", "B", "C"], matches))
    _ = start_command("run day.json")
    poll_at("10:00:00")
    expect Peers.heard() == "start D1 on A, start S3 on B, start D3 on C"
  })
}

test "a court stays kept for a doubles that waits for a singles" {
  matches = [
    starting_at(utc("11:00:00"), singles("S", "Ann", "Bea")),
    keeping(["A"], utc("10:00:00"), doubles("D", "Ann/Eve", "Fay/Gil")),
    only_on(["A"], singles("M", "Hal", "Ivy")),
  ]
  at_the_club(() => {
    use_order(order_of(["A", "B"], matches))
    runner = start_command("run day.json")
    poll_at("10:00:00")
    expect Peers.heard() == ""
    expect_lines(runner.stdout(), [
      "D: waiting for Ann, who has S to play first",
      "M: waiting for A, since A is kept for D",
    ])

    poll_at("11:00:00")
    expect Peers.heard() == "start S on B"
  })
}
