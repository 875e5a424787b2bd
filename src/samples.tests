// Short ways to write an order of play and a scoreboard in a test.
import ./day { Call, Court, Outcome, Scoreboard, SideNumber }
import ./order { Fixture, Name, Order, Rest, Side }

// Reads "Ann", "Ann/Bea", or ">M1" for the winner of M1.
pub fn side(text: Str) -> Side {
  if text.strip_prefix(">") is some(feeder) { return :winner_of(Name(feeder)) }
  :players(text.split('/').map(player => Name(player)))
}

pub fn singles(id: Str, first: Str, second: Str) -> Fixture {
  Fixture { id: Name(id), kind: :singles, sides: [side(first), side(second)] }
}

pub fn doubles(id: Str, first: Str, second: Str) -> Fixture {
  Fixture { ..singles(id, first, second), kind: :doubles }
}

pub fn only_on(courts: [Str], fixture: Fixture) -> Fixture {
  Fixture { ..fixture, courts: courts.map(court => Text(court)) }
}

pub fn starting_at(start: Moment, fixture: Fixture) -> Fixture {
  Fixture { ..fixture, not_before: start }
}

// The match goes only to these courts, and the first is kept for it.
pub fn keeping(courts: [Str], keep_from: Moment, fixture: Fixture) -> Fixture {
  Fixture { ..only_on(courts, fixture), keep_from }
}

// Players rest for 60 minutes after singles, and 30 after doubles.
pub fn order_of(courts: [Str], matches: [Fixture]) -> Order {
  Order {
    day: "sat",
    courts: courts.map(court => Name(court)),
    rest_minutes: Rest { after_singles: 60, after_doubles: 30 },
    matches,
  }
}

pub fn two_matches_on_one_court() -> Order {
  order_of(["A"], [singles("M1", "Ann", "Bea"), singles("M2", "Cat", "Dee")])
}

pub fn semi_finalists_in_doubles() -> List<Fixture> {
  [
    singles("SF1", "Ann", "Bea"),
    singles("SF2", "Cat", "Dee"),
    singles("F", ">SF1", ">SF2"),
    doubles("D1", "Eve/Ann", "Fay/Gil"),
    doubles("D2", "Bea/Hal", "Ivy/Joy"),
  ]
}

pub fn at_minute(minute: Int) -> Moment { Moment.epoch() + 1m * minute }

// Every court is open, and nothing has happened yet.
pub fn dry_board(play: Order) -> Scoreboard {
  courts = Map.of(play.courts, name => (name, Court { is_open: true, stoppages: 0 }))
  Scoreboard { as_of: at_minute(0), courts, results: Map() }
}

pub fn finish(edit board: Scoreboard, id: Str, winner: SideNumber, is_walkover: Bool = false) {
  board.results[Name(id)] = Outcome { winner, ended_at: board.as_of, is_walkover }
}

pub fn rain_on(edit board: Scoreboard, name: Str) {
  edit court = board.courts.get(Name(name)) else panic("no such court")
  if court.is_open {
    court = Court { is_open: false, stoppages: court.stoppages + 1 }
  }
}

pub fn reopen(edit board: Scoreboard, name: Str) {
  edit court = board.courts.get(Name(name)) else panic("no such court")
  court.is_open = true
}

// The scorer takes back a stoppage, as if it had been entered by mistake.
pub fn take_back_stoppage(edit board: Scoreboard, name: Str) {
  edit court = board.courts.get(Name(name)) else panic("no such court")
  court.stoppages -= 1
}

// The day's first call, in singles.
pub fn first_call(id: Str, court: Str, first: Str, second: Str) -> Call {
  Call {
    number: 1,
    match_id: Name(id),
    purpose: :start,
    court: Name(court),
    sides: [[Name(first)], [Name(second)]],
    stoppages: 0,
  }
}
