import ./day { Court, Outcome }
import ./samples { at_minute, first_call, order_of, singles }

// The fakes use the worker's own types, so they'd go along with a change to the format.
test "calls and scoreboards are written as README.md has them" {
  sent = `{"number":3,"match_id":"SF1","purpose":"resume","court":"Centre","sides":[["Ann"],["Bea"]],"stoppages":1}`
  start = first_call("SF1", "Centre", "Ann", "Bea")
  expect json.encode(Call { ..start, number: 3, purpose: :resume, stoppages: 1 }) == sent

  reply = json.decode<Bulletin>(
    `{"as_of": "1970-01-01T01:05:00+01:00", "courts": {"A": {"is_open": false, "stoppages": 2}}, "results": {`
      + `"M1": {"winner": 2, "ended_at": "1970-01-01T00:04:00Z"}, `
      + `"M2": {"winner": 1, "ended_at": "1970-01-01T00:03:00Z", "is_walkover": true}}}`
  )
  play = order_of(
    ["A"],
    [singles("M1", "Ann", "Bea"), singles("M2", ">M1", "Cat"), singles("M3", "Dee", ">M2")],
  )
  board = reply.scoreboard(play)
  expect board.as_of == at_minute(5)
  expect board.courts.get("A") == Court { is_open: false, stoppages: 2 }
  expect board.results.values() == [
    Outcome { winner: 2, ended_at: at_minute(4), is_walkover: false },
    Outcome { winner: 1, ended_at: at_minute(3), is_walkover: true },
  ]
}
