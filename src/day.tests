import ./samples { dry_board, finish, first_call, order_of, rain_on, reopen, side, singles }

fn ladder() -> Order {
  order_of(
    ["A", "B"],
    [singles("M1", "Ann", "Bea"), singles("M2", ">M1", "Cat"), singles("M3", "Dee", ">M2")],
  )
}

test "a match is called, suspended, resumed and finished" {
  var board = dry_board(ladder())
  start = first_call("M1", "A", "Ann", "Bea")
  expect Day(ladder(), [], board).matches[0].phase == :uncalled

  rain_on(edit board, "B")
  expect Day(ladder(), [start], board).matches[0].phase == :playing(start)

  rain_on(edit board, "A")
  expect Day(ladder(), [start], board).matches[0].phase == :suspended(start)

  reopen(edit board, "A")
  expect Day(ladder(), [start], board).matches[0].phase == :suspended(start)

  resume = Call { ..start, number: 2, purpose: :resume, stoppages: 1 }
  expect Day(ladder(), [start, resume], board).matches[0].phase == :playing(resume)

  finish(edit board, "M1", 1)
  expect Day(ladder(), [start, resume], board).matches[0].phase is :finished(_)
}

test "a match is suspended by a closed court or a higher count, and by nothing else" {
  call = Call { ..first_call("M1", "A", "Ann", "Bea"), stoppages: 1 }
  (is_open, stoppages, phase) = each(
    (true, 0, Phase.playing(call)),
    (true, 1, Phase.playing(call)),
    (true, 2, Phase.suspended(call)),
    (false, 0, Phase.suspended(call)),
    (false, 1, Phase.suspended(call)),
    (false, 2, Phase.suspended(call)),
  )
  var board = dry_board(ladder())
  board.courts["A"] = Court { is_open, stoppages }
  expect Day(ladder(), [call], board).matches[0].phase == phase
}

test "winners move up through the draw, until the day is over" {
  var board = dry_board(ladder())
  finish(edit board, "M1", 2)
  finish(edit board, "M2", 1)
  expect Day(ladder(), [], board).matches[2].sides == [side("Dee"), side("Bea")]
  expect not Day(ladder(), [], board).is_over()

  finish(edit board, "M3", 1)
  expect Day(ladder(), [], board).is_over()
}

test "a walkover that's given early passes on the wait for its own feeder" {
  var board = dry_board(ladder())
  finish(edit board, "M2", 1, is_walkover: true)
  expect Day(ladder(), [], board).matches[2].sides == [side("Dee"), side(">M1")]
}

test "a match keeps those who were called to it, if its feeder's result changes" {
  var board = dry_board(ladder())
  calls = [first_call("M2", "A", "Ann", "Cat")]
  expect Day(ladder(), calls, board).matches[1].sides == [side("Ann"), side("Cat")]

  finish(edit board, "M1", 2)
  corrected = Day(ladder(), calls, board).matches[1]
  expect corrected.sides == [side("Bea"), side("Cat")]
  expect corrected.players.has("Ann") and corrected.players.has("Bea")
}
