import ./day { Scoreboard }
import ./order { Fixture, Order }
import ./samples {
  at_minute, doubles, dry_board, finish, keeping, only_on, order_of, rain_on, reopen, singles,
  starting_at,
}

type Venue { play: Order, calls: List<Call> = [], board: Scoreboard }

fn Venue.new(courts: [Str], matches: [Fixture]) -> Venue {
  play = order_of(courts, matches)
  Venue { play, board: dry_board(play) }
}

// Makes every call that's due, and lists them.
fn Venue.call_all(edit self) -> Text {
  var made = List<Text>()
  while next_call(Day(@play, @calls, @board)) is some(call) {
    made.push("{call.purpose.name} {call.match_id} on {call.court}")
    @calls.push(call)
  }

  made.join(", ")
}

fn Venue.verdict_at(self, rank: Int) -> Verdict {
  today = Day(@play, @calls, @board)
  verdict(today, today.matches[rank])
}

fn three_singles() -> List<Fixture> {
  [singles("M1", "Ann", "Bea"), singles("M2", "Cat", "Dee"), singles("M3", "Eve", "Fay")]
}

test "matches take the courts in order of rank, as they clear" {
  var venue = Venue(["A", "B"], three_singles())
  expect venue.call_all() == "start M1 on A, start M2 on B"
  expect venue.verdict_at(2) == :held(:no_court)

  finish(edit venue.board, "M2", 1)
  expect venue.call_all() == "start M3 on B"
}

test "a match that isn't ready is overtaken" {
  waiting = [singles("F", ">M1", "Cat"), doubles("D", "Gil/Hal", "Ivy/Bea")]
  var venue = Venue(["A", "B"], three_singles()[..1] + waiting + three_singles()[2..])
  expect venue.call_all() == "start M1 on A, start M3 on B"
  expect venue.verdict_at(1) == :held(:feeder("M1"))
  expect venue.verdict_at(2) == :held(:on_court("Bea", "M1"))
}

test "rest runs to the minute, for winners and losers, by the kind of the last match" {
  (first, second, minutes) = each(
    (singles("M1", "Ann", "Bea"), doubles("M2", "Cat/Ann", "Dee/Eve"), 60),
    (doubles("M1", "Cat/Ann", "Dee/Eve"), singles("M2", "Bea", "Ann"), 30),
  )
  var venue = Venue(["A", "B"], [first, second])
  expect venue.call_all() == "start M1 on A"
  finish(edit venue.board, "M1", each(1, 2))

  venue.board.as_of = at_minute(minutes) - 1ms
  expect venue.verdict_at(1) == :held(:resting("Ann", at_minute(minutes)))
  venue.board.as_of = at_minute(minutes)
  expect venue.call_all() == "start M2 on A"
}

test "a match waits for the player whose rest ends last, and a walkover earns none" {
  var venue = Venue(["A", "B"], three_singles() + [singles("F", ">M1", ">M2")])
  finish(edit venue.board, "M1", 1)
  venue.board.as_of = at_minute(10)
  finish(edit venue.board, "M2", 2)
  expect venue.verdict_at(3) == :held(:resting("Dee", at_minute(70)))

  finish(edit venue.board, "M2", 2, is_walkover: true)
  expect venue.verdict_at(3) == :held(:resting("Ann", at_minute(60)))
}

test "a match that was started by hand earns its players their rest" {
  var venue = Venue(
    ["A"],
    [singles("M1", "Ann", "Bea"), singles("M2", ">M1", "Cat"), singles("M3", "Dee", "Ann")],
  )
  finish(edit venue.board, "M1", 1, is_walkover: true)
  finish(edit venue.board, "M2", each(1, 2))
  expect venue.verdict_at(2) == :held(:resting("Ann", at_minute(60)))

  venue.board.as_of = at_minute(60)
  expect venue.call_all() == "start M3 on A"
}

test "results that arrive together give the same calls in either order" {
  var venue = Venue(["A", "B"], three_singles() + [singles("M4", "Gil", "Hal")])
  _ = venue.call_all()
  for id in each(["M1", "M2"], ["M2", "M1"]) { finish(edit venue.board, id, 1) }
  expect venue.call_all() == "start M3 on A, start M4 on B"
}

test "a suspended match resumes before a new one of higher rank" {
  var venue = Venue(
    ["A", "B"],
    [singles("M0", "Eve", "Gil"), singles("F", ">M0", "Hal")] + three_singles()[..1],
  )
  expect venue.call_all() == "start M0 on A, start M1 on B"
  finish(edit venue.board, "M0", 1)
  for court in ["A", "B"] { rain_on(edit venue.board, court) }
  venue.board.as_of = at_minute(90)
  expect venue.call_all() == ""
  expect venue.verdict_at(1) == :held(:suspended_first("M1"))

  for court in ["A", "B"] { reopen(edit venue.board, court) }
  expect venue.call_all() == "resume M1 on B, start F on A"
}

test "a suspended match keeps its own court, and moves only if that's still closed" {
  var venue = Venue(["A", "B", "C"], three_singles())
  rain_on(edit venue.board, "C")
  expect venue.call_all() == "start M1 on A, start M2 on B"
  for court in ["A", "B"] { rain_on(edit venue.board, court) }

  reopen(edit venue.board, "B")
  expect venue.call_all() == "resume M2 on B"
  reopen(edit venue.board, "C")
  expect venue.call_all() == "resume M1 on C"
  reopen(edit venue.board, "A")
  expect venue.call_all() == "start M3 on A"
}

test "two suspended matches that share a player by a corrected result take turns" {
  var venue = Venue(
    ["A", "B"],
    [singles("M1", "Ann", "Bea"), singles("F", ">M1", "Cat"), singles("M2", "Bea", "Dee")],
  )
  finish(edit venue.board, "M1", 1, is_walkover: true)
  expect venue.call_all() == "start F on A, start M2 on B"

  finish(edit venue.board, "M1", 2, is_walkover: true)
  for court in ["A", "B"] {
    rain_on(edit venue.board, court)
    reopen(edit venue.board, court)
  }

  expect venue.call_all() == "resume F on A"
  expect venue.verdict_at(2) == :held(:on_court("Bea", "F"))
}

// ## Start times

test "a match is overtaken until its start time has come" {
  matches = [starting_at(at_minute(60), three_singles()[0])] + three_singles()[1..]
  var venue = Venue(["A", "B", "C"], matches)
  expect venue.call_all() == "start M2 on A, start M3 on B"

  venue.board.as_of = at_minute(60) - 1ms
  expect venue.verdict_at(0) == :held(:start_time(at_minute(60)))
  venue.board.as_of = at_minute(60)
  expect venue.call_all() == "start M1 on C"
}

test "only a feeder, a player on court or a longer rest is a better reason than the start time" {
  start = at_minute(60)
  final = starting_at(start, singles("F", ">M1", "Cat"))
  var venue = Venue(["A", "B", "C"], three_singles() + [final])
  _ = venue.call_all()
  expect venue.verdict_at(3) == :held(:feeder("M1"))

  finish(edit venue.board, "M1", 1)
  expect venue.verdict_at(3) == :held(:on_court("Cat", "M2"))

  // Their rest ends just at the start time, M3 is suspended, and there's no court.
  finish(edit venue.board, "M2", 1)
  for court in ["A", "B", "C"] { rain_on(edit venue.board, court) }
  expect venue.verdict_at(3) == :held(:start_time(start))

  venue.board.as_of += 1ms
  finish(edit venue.board, "M2", 1)
  expect venue.verdict_at(3) == :held(:resting("Cat", start + 1ms))
}

test "a call back ignores a start time that was added since" {
  var venue = Venue(["A"], three_singles())
  expect venue.call_all() == "start M1 on A"
  venue.play.matches[0].not_before = at_minute(60)
  rain_on(edit venue.board, "A")
  expect venue.verdict_at(0) == :held(:no_court)

  reopen(edit venue.board, "A")
  expect venue.call_all() == "resume M1 on A"
}

// ## Lists of courts

test "a match takes the first of its list that's free, or else is overtaken" {
  listed = three_singles().map(fixture => only_on(["C", "A"], fixture))
  var venue = Venue(["A", "B", "C"], listed + [singles("M4", "Gil", "Hal")])
  expect venue.call_all() == "start M1 on C, start M2 on A, start M4 on B"

  finish(edit venue.board, "M4", 1)
  expect venue.verdict_at(2) == :held(:no_court)
}

test "a match with no list leaves a court until last just while an uncalled match lists it" {
  final = only_on(["B", "A"], singles("F", ">M1", ">M2"))
  var venue = Venue(["A", "B", "C"], three_singles() + [final])
  var without_final = copy venue
  expect venue.call_all() == "start M1 on C, start M2 on A, start M3 on B"

  finish(edit without_final.board, "F", 1, is_walkover: true)
  expect without_final.call_all() == "start M1 on A, start M2 on B, start M3 on C"
}

test "a suspended match prefers its own court, and then chooses as a new one would" {
  final = only_on(["A"], singles("F", ">M1", "Cat"))
  var venue = Venue(["A", "B", "C"], three_singles()[..1] + [final])
  expect venue.call_all() == "start M1 on B"
  rain_on(edit venue.board, "B")
  expect venue.call_all() == "resume M1 on C"

  venue.play.matches[0].courts = ["B", "A", "C"]
  rain_on(edit venue.board, "C")
  reopen(edit venue.board, "C")
  expect venue.call_all() == "resume M1 on C"

  rain_on(edit venue.board, "C")
  reopen(edit venue.board, "B")
  expect venue.call_all() == "resume M1 on B"
}

// ## Keeping a court

test "only the first court on a list is kept, only from its time, and only from lower ranks" {
  final = keeping(["A", "B"], at_minute(30), singles("F", ">M1", "Gil"))
  var venue = Venue(["A", "B"], three_singles()[..1] + [final] + three_singles()[1..])
  venue.board.as_of = at_minute(30) - 1ms
  var early = copy venue
  expect early.call_all() == "start M1 on A, start M2 on B"

  venue.board.as_of = at_minute(30)
  expect venue.call_all() == "start M1 on A, start M2 on B"
  for id in ["M1", "M2"] { finish(edit venue.board, id, 1) }
  expect venue.call_all() == "start M3 on B"
}

test "a court is no longer kept once its match is called, even to another court" {
  final = keeping(["A", "B"], at_minute(0), singles("F", "Gil", "Hal"))
  var venue = Venue(["A", "B"], [final] + three_singles())
  rain_on(edit venue.board, "A")
  expect venue.call_all() == "start F on B"
  reopen(edit venue.board, "A")
  expect venue.call_all() == "start M1 on A"
}

test "a wait names the first free court that's kept, and the highest match that it's kept for" {
  finals = [("F1", "C"), ("F2", "B"), ("F3", "B"), ("F4", "A")].map(
    ((id, court)) => starting_at(
      at_minute(60),
      keeping([court], at_minute(0), singles(id, "Gil", "Hal")),
    )
  )

  others = [singles("M1", "Ann", "Bea"), only_on(["A", "C", "B"], singles("M2", "Cat", "Dee"))]
  var venue = Venue(["A", "B", "C"], finals + others)
  rain_on(edit venue.board, "A")
  expect venue.verdict_at(4) == :held(:kept("B", "F2"))
  expect venue.verdict_at(5) == :held(:kept("C", "F1"))
}

test "a call back may take a kept court" {
  final = starting_at(at_minute(60), keeping(["A"], at_minute(0), singles("F", "Gil", "Hal")))
  var venue = Venue(["A", "B"], [final] + three_singles())
  expect venue.call_all() == "start M1 on B"
  rain_on(edit venue.board, "B")
  expect venue.call_all() == "resume M1 on A"
}

// ## Singles before doubles

test "a doubles is overtaken until a higher-ranked singles has a result, though courts are idle" {
  late = starting_at(at_minute(600), singles("S", "Ann", "Bea"))
  (first, second) = each(("Ann/Eve", "Fay/Gil"), ("Eve/Fay", "Gil/Ann"))
  var venue = Venue(["A", "B"], [late, doubles("D", first, second), singles("M", "Eve", "Hal")])
  expect venue.call_all() == "start M on A"
  expect venue.verdict_at(1) == :held(:on_court("Eve", "M"))

  finish(edit venue.board, "M", 1)
  venue.board.as_of = at_minute(60)
  expect venue.verdict_at(1) == :held(:singles_first("Ann", "S"))
  finish(edit venue.board, "S", each(1, 2), is_walkover: true)
  expect venue.call_all() == "start D on A"
}

test "a place in a singles goes with its feeder's result, even before there's an opponent" {
  final = each(singles("F", ">M1", ">M2"), singles("F", ">M2", ">M1"))
  var venue = Venue(["A"], three_singles()[..2] + [final, doubles("D", "Ann/Eve", "Fay/Gil")])
  finish(edit venue.board, "M1", 1, is_walkover: true)
  expect venue.verdict_at(3) == :held(:singles_first("Ann", "F"))

  finish(edit venue.board, "M1", 2, is_walkover: true)
  expect venue.verdict_at(3) is :ready(_)
}

test "only a feeder or a player on court is a better reason than a singles to play first" {
  pair = starting_at(at_minute(90), doubles("D", "Ann/Cat", ">Q"))
  var venue = Venue(["A", "B"], three_singles()[..2] + [doubles("Q", "Eve/Fay", "Gil/Hal"), pair])
  _ = venue.call_all()
  expect venue.verdict_at(3) == :held(:feeder("Q"))

  finish(edit venue.board, "Q", 1)
  rain_on(edit venue.board, "A")
  expect venue.verdict_at(3) == :held(:on_court("Cat", "M2"))

  // Cat is resting, the start time hasn't come, M1 is suspended, and there's no court.
  rain_on(edit venue.board, "B")
  venue.board.as_of = at_minute(each(0, 60))
  finish(edit venue.board, "M2", 1)
  expect venue.verdict_at(3) == :held(:singles_first("Ann", "M1"))
}

test "someone who was called to a singles, but has lost the place, doesn't have it to play" {
  matches = [singles("F", ">M1", "Cat"), doubles("D1", "Ann/Eve", "Fay/Gil")]
  var venue = Venue(["A"], three_singles()[..1] + matches + [doubles("D2", "Bea/Eve", "Fay/Gil")])
  finish(edit venue.board, "M1", 1, is_walkover: true)
  expect venue.call_all() == "start F on A"

  finish(edit venue.board, "M1", 2, is_walkover: true)
  rain_on(edit venue.board, "A")
  expect venue.verdict_at(2) == :held(:suspended_first("F"))
  expect venue.verdict_at(3) == :held(:singles_first("Bea", "F"))
}

// Otherwise F would wait for D to resume, and D for F's result.
test "a doubles is called back, though a correction has given its player a higher-ranked singles" {
  matches = [singles("F", ">M1", ">M2"), doubles("D", "Bea/Eve", "Fay/Gil")]
  var venue = Venue(["A", "B"], three_singles()[..2] + matches)
  finish(edit venue.board, "M1", 1, is_walkover: true)
  expect venue.call_all() == "start M2 on A, start D on B"

  finish(edit venue.board, "M1", 2, is_walkover: true)
  finish(edit venue.board, "M2", 1, is_walkover: true)
  rain_on(edit venue.board, "B")
  expect venue.call_all() == "resume D on A"
  finish(edit venue.board, "D", 1)
  venue.board.as_of = at_minute(30)
  expect venue.call_all() == "start F on A"
}

// Otherwise S would wait for the court that D left, and D for S's result.
test "a doubles is called back ahead of its player's suspended singles only if that has no court" {
  var venue = Venue(["A", "B"], [singles("S", "Ann", "Bea"), doubles("D", "Ann/Eve", "Fay/Gil")])
  venue.play.matches[1].courts = ["A"]
  expect venue.call_all() == "start S on B"
  finish(edit venue.board, "S", 1, is_walkover: true)
  expect venue.call_all() == "start D on A"

  venue.board.results.clear()
  for court in ["A", "B"] { rain_on(edit venue.board, court) }
  reopen(edit venue.board, "A")
  var half_wet = copy venue
  expect half_wet.call_all() == "resume D on A"

  reopen(edit venue.board, "B")
  expect venue.call_all() == "resume S on B"
}
