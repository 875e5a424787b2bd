// What the worker has learned from the services. A reply that fails or makes no sense leaves what
// was known before.
import ./day { Call, Day, Scoreboard }
import ./ledger { Ledger }
import ./order { Order }
import ./services { Services }

pub table Service | title: Str {
  scoring         | "the scoring service"
  announcer       | "the announcer"
}

pub data Trouble { service: Service, reason: Text }

pub Trouble is Shown {
  fn text(self) -> Text { "trouble with {@service.title}: {@reason}" }
}

pub type Watch {
  play: Order,
  services: Services,
  pub readonly ledger: Ledger,
  has_read_calls: Bool = false,
  board: Scoreboard? = none,
}

pub fn Watch.new(play: Order, services: Services) -> Watch {
  Watch { play, services, ledger: Ledger() }
}

// Returns none until both services have answered.
pub fn Watch.today(self) -> Day? {
  if not @has_read_calls { return none }
  Day(@play, @ledger.announced, try @board)
}

// Asks both services, and returns what went wrong. The scoreboard is read second, so that it's
// never older than a call that it's compared with.
pub fn Watch.refresh(edit self) -> List<Trouble> {
  claim @ledger.announced.size > old @ledger.announced.size
    or @ledger.unconfirmed == old @ledger.unconfirmed

  var troubles = List<Trouble>()
  @read_calls() catch e {
    troubles.push(Trouble { service: :announcer, reason: "{e}" })
  }

  @read_board() catch e { troubles.push(Trouble { service: :scoring, reason: "{e}" }) }
  troubles
}

pub fn Watch.announce(edit self, call: Call) {
  claim if fails { @ledger.unconfirmed.has(call) }
  claim if succeeds { @ledger.announced.size == call.number }

  @ledger.note_attempt(call)
  @ledger.record(@services.announce(@play.day, call), @play) catch e {
    fail Trouble { service: :announcer, reason: "{call.match_id}'s call is unconfirmed: {e}" }
  }
}

fn Watch.read_calls(edit self) {
  for call in @services.calls_after(@play.day, @ledger.announced.size) {
    @ledger.record(call, @play)
  }

  @has_read_calls = true
}

fn Watch.read_board(edit self) {
  board = @services.scoreboard(@play.day)
  if @play.courts.first_where(court => not board.courts.has(court)) is some(court) {
    fail BadBoard.lacks_court(court)
  }

  // An old scoreboard could show a dry court after the rain has been seen.
  if @board is some(known) and board.as_of < known.as_of { fail BadBoard.stale }
  @board = board
}

type BadBoard = lacks_court(Text) | stale

BadBoard is Shown {
  fn text(self) -> Text {
    match self {
      :lacks_court(court) => "its scoreboard doesn't list {court}"
      :stale => "its scoreboard is older than the last one"
    }
  }
}
