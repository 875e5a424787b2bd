import time
import zone
import ./samples {
  at_minute, doubles, dry_board, finish, first_call, order_of, rain_on, singles, starting_at,
}

fn lines(today: Day) -> List<Text> {
  today.matches.map(standing => match_line(today, standing, Zone.new_utc()))
}

test "each match says where it stands, or why it waits" {
  play = order_of(
    ["A", "B"],
    [
      singles("M1", "Ann", "Bea"),
      doubles("M2", "Cat/Dee", "Eve/Fay"),
      singles("M3", ">M1", "Gil"),
      singles("M4", "Bea", "Hal"),
      singles("M5", "Ivy", "Dee"),
      singles("M6", "Jo", "Kim"),
      singles("M7", "Lou", "Mia"),
    ],
  )
  calls = [first_call("M1", "A", "Ann", "Bea")]
  var board = dry_board(play)
  board.as_of = at_minute(9 * 60 + 35)
  finish(edit board, "M2", 1)
  finish(edit board, "M7", 2, is_walkover: true)
  expect lines(Day(play, calls, board)) == [
    "M1: called to A (Ann v Bea)",
    "M2: won by Cat/Dee",
    "M3: waiting for the winner of M1",
    "M4: waiting for Bea, who is playing M1",
    "M5: waiting for Dee, who rests until 10:05",
    "M6: ready to be called",
    "M7: won by Mia in a walkover",
  ]

  for court in ["A", "B"] { rain_on(edit board, court) }
  wet = lines(Day(play, calls, board))
  expect wet[0] == "M1: suspended on A, waiting for a court"
  expect wet[5] == "M6: waiting for M1, which is suspended, to resume first"
}

test "a walkover can go to a side that isn't known yet" {
  play = order_of(["A"], [singles("M1", "Ann", "Bea"), singles("M2", ">M1", "Cat")])
  var board = dry_board(play)
  finish(edit board, "M2", 1, is_walkover: true)
  expect lines(Day(play, [], board))[1] == "M2: won by the winner of M1 in a walkover"
}

test "a suspended match shows each pair that has changed, but not one that's only reordered" {
  play = order_of(
    ["A"],
    [
      doubles("M1", "Ann/Eve", "Bea/Fay"),
      doubles("M2", "Cat/Gil", "Dee/Hal"),
      doubles("M3", ">M1", ">M2"),
    ],
  )
  call = Call { ..first_call("M3", "A", "Ann", "Cat"), sides: [["Eve", "Ann"], ["Cat", "Gil"]] }
  var board = dry_board(play)
  rain_on(edit board, "A")
  for id in ["M1", "M2"] { finish(edit board, id, 1, is_walkover: true) }
  expect lines(Day(play, [call], board))[2] == "M3: suspended on A, waiting for a court"

  for id in ["M2", "M1"] { finish(edit board, id, 2, is_walkover: true) }
  expect lines(Day(play, [call], board))[2]
    == "M3: suspended on A, waiting for a court"
      + "; place changed from Eve/Ann to Bea/Fay since the call"
      + "; place changed from Cat/Gil to Dee/Hal since the call"
}

test "any time can be shown" (moment: Moment) {
  expect clock_text(moment, Zone.new_utc()).size == 5
}

test "any start time can be shown, and has its date unless that's today's" (start: Moment) {
  play = order_of(["A"], [starting_at(start, singles("M1", "Ann", "Bea"))])
  line = lines(Day(play, [], dry_board(play)))[0]
  expect line.starts_with("M1: waiting for its start time, ") == (start > at_minute(0))
  expect line.contains("-") == (start >= at_minute(24 * 60))
}

type Minute = Int where 0 <= it < 3 * 24 * 60

// The referee takes a time with no date to be on the scoreboard's local day.
test "whatever a match waits until, the referee reads its line as that moment" (
  now: Minute,
  wait: Minute,
) {
  (rule, offset) = each(("UTC0", "Z"), ("JST-9", "+09:00"), ("NST3:30", "-03:30"))
  local = zone.parse_posix(rule) else panic("not a zone")
  until = at_minute(now + 1 + wait)
  later = starting_at(until, singles("M3", "Dee", "Eve"))
  play = order_of(["A"], [singles("M1", "Ann", "Bea"), singles("M2", "Ann", "Cat"), later])
  var board = dry_board(play)
  board.as_of = until - 60m
  finish(edit board, "M1", 1)
  board.as_of = at_minute(now)
  today = Day(play, [], board)
  for standing in today.matches[1..] {
    words = match_line(today, standing, local).words().map(word => Text(word))
    [previous, clock] = words.last_items(2) else panic("the line is too short")
    date = if previous.contains("-") { previous } else { "{local.to_local(board.as_of).date}" }
    expect time.parse("{date}T{clock}:00{offset}") == until
  }
}
