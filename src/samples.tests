// Short ways to write an order of play in a test.
import ./order { Fixture, Name, Order, Rest, Side }

// Reads "Ann", "Ann/Bea", or ">M1" for the winner of M1.
fn side(text: Str) -> Side {
  if text.strip_prefix(">") is some(feeder) { return :winner_of(Name(feeder)) }
  :players(text.split('/').map(player => Name(player)))
}

pub fn singles(id: Str, first: Str, second: Str) -> Fixture {
  Fixture { id: Name(id), kind: :singles, sides: [side(first), side(second)] }
}

pub fn doubles(id: Str, first: Str, second: Str) -> Fixture {
  Fixture { ..singles(id, first, second), kind: :doubles }
}

// Players rest for 60 minutes after singles, and 30 after doubles.
pub fn order_of(courts: [Str], matches: [Fixture]) -> Order {
  Order {
    day: "sat",
    courts: courts.map(court => Name(court)),
    rest_minutes: Rest { after_singles: 60, after_doubles: 30 },
    matches,
  }
}
