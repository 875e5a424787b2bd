// The worker's copy of the announcer's numbered list of calls.
import ./day { Call }
import ./order { Order }

pub type Ledger { pub readonly announced: List<Call> }

pub fn Ledger.new() -> Ledger { Ledger { announced: [] } }

// Adds the call that the announcer says came next. One that doesn't fit the order of play can't be
// passed over, since its players may be on court.
pub fn Ledger.record(edit self, call: Call, play: Order) {
  expected = @announced.size + 1
  if call.number != expected { fail Misfit.out_of_turn(call.number, expected) }
  if not play.matches.any(fixture => fixture.id == call.match_id) {
    fail Misfit.unknown(call.match_id)
  }

  if not play.courts.has(call.court) { fail Misfit.unknown(call.court) }
  @announced.push(call)
}

pub type Misfit = out_of_turn(number: Int, expected: Int) | unknown(Text)

pub Misfit is Shown {
  fn text(self) -> Text {
    match self {
      :out_of_turn(number, expected) => "it sent call {number} where call {expected} was due"
      :unknown(name) => "one of its calls names {name}, which isn't in this order of play"
    }
  }
}
