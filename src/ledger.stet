// The worker's copy of the announcer's numbered list of calls, and the calls that it sent with no
// answer.
import ./day { Call }
import ./order { Order }

// The unconfirmed calls are attempts at the next number, so at most one of them can be announced.
pub type Ledger { pub readonly announced: List<Call>, pub readonly unconfirmed: List<Call> }
  claim every at, call in @announced { call.number == at + 1 }
  claim every call in @unconfirmed { call.number == @announced.size + 1 }

pub fn Ledger.new() -> Ledger { Ledger { announced: [], unconfirmed: [] } }

// Either it's known which call has this one's number, or this one is still in doubt.
pub spec fn Ledger.accounts_for(self, call: Call) -> Bool {
  call.number <= @announced.size or @unconfirmed.has(call)
}

pub spec fn Ledger.follows(self, earlier: Ledger) -> Bool {
  every call: Call {
    if earlier.accounts_for(call) { @accounts_for(call) }
  }
}

pub fn Ledger.note_attempt(edit self, call: Call) {
  require call.number == @announced.size + 1
  claim @announced == old @announced
  claim @unconfirmed.has(call) and every earlier in old @unconfirmed { @unconfirmed.has(earlier) }

  @unconfirmed.push_unique(call)
}

// Adds the call that the announcer says came next. One that doesn't fit the order of play can't be
// passed over, since its players may be on court.
pub fn Ledger.record(edit self, call: Call, play: Order) {
  // An attempt is forgotten only once it's known which call has its number.
  claim if succeeds { @announced == old @announced + [call] } else { identical(self, old self) }
  claim succeeds
    == (call.number == old @announced.size + 1
      and play.courts.has(call.court)
      and any fixture in play.matches { fixture.id == call.match_id })

  expected = @announced.size + 1
  if call.number != expected { fail Misfit.out_of_turn(call.number, expected) }
  if not play.matches.any(fixture => fixture.id == call.match_id) {
    fail Misfit.unknown(call.match_id)
  }

  if not play.courts.has(call.court) { fail Misfit.unknown(call.court) }
  @announced.push(call)
  @unconfirmed.clear()
}

pub type Misfit = out_of_turn(number: Int, expected: Int) | unknown(Text)

pub Misfit is Shown {
  fn text(self) -> Text {
    match self {
      :out_of_turn(number, expected) => "it sent call {number} where call {expected} was due"
      :unknown(name) => "one of its calls names {name}, which isn't in this order of play"
    }
  }
}
