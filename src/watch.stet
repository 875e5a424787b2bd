// What the worker has learned from the services. A reply that fails or makes no sense leaves what
// was known before.
import ./bulletin { Bulletin }
import ./day { Call, Day, Scoreboard }
import ./ledger { Ledger }
import ./order { Order, is_valid }
import ./pulse { Instant, Pulse }
import ./services { Services }

pub table Service | title: Str {
  scoring         | "the scoring service"
  announcer       | "the announcer"
}

pub data Trouble { service: Service, reason: Text }

pub Trouble is Shown {
  fn text(self) -> Text { "trouble with {@service.title}: {@reason}" }
}

pub type Watch {
  pub readonly play: read Order,
  services: Services,
  pub readonly ledger: Ledger,
  pub readonly pulse: Pulse,
  has_read_calls: Bool = false,
  board: Scoreboard? = none,
}
  claim is_valid(@play)

pub fn Watch.new(play: Order, services: Services) -> Watch {
  from play
  proved require is_valid(play)

  Watch { play, services, ledger: Ledger(), pulse: Pulse() }
}

// Returns none until both services have answered. It changes nothing, but with `edit` the day
// borrows just the order of play, and so can still be read after a call has been sent.
pub fn Watch.today(edit self) -> Day? {
  if not @has_read_calls { return none }
  Day(@play, @ledger.announced, try @board)
}

// Asks both services, and returns what went wrong. The scoreboard is read second, so that it's
// never older than a call that it's compared with.
pub fn Watch.refresh(edit self) -> List<Trouble> {
  claim @ledger.announced.size > old @ledger.announced.size
    or @ledger.unconfirmed == old @ledger.unconfirmed
  claim @ledger.follows(old @ledger)
  claim Services.announce never called
  claim result.is_empty() == not (Watch.read_calls failed _ or Watch.read_board failed _)
  claim if result.is_empty() { @has_read_calls and has_caught_up(old @ledger, @ledger) }
  claim if result.is_empty() { @board is some(kept) and is_latest_reply(kept, @play) }
  claim if result.is_empty() { is_running(old @pulse) }

  var troubles = List<Trouble>()
  @read_calls() catch e {
    troubles.push(Trouble { service: :announcer, reason: "{e}" })
  }

  @read_board() catch e { troubles.push(Trouble { service: :scoring, reason: "{e}" }) }
  troubles
}

pub fn Watch.announce(edit self, call: Call) {
  claim @ledger.follows(old @ledger)
  claim Services.announce.calls.size == 1
  claim if fails { @ledger.unconfirmed.has(call) }
  claim if succeeds { @ledger.announced.size == call.number }

  // The call that stands is the one that the announcer kept, which may not be this one.
  claim if succeeds {
    last Services.announce returned kept and @ledger.announced == old @ledger.announced + [kept]
  } else {
    @ledger.announced == old @ledger.announced
  }

  @ledger.note_attempt(call)
  @ledger.record(@services.announce(@play.day, call), @play) catch e {
    fail Trouble { service: :announcer, reason: "{call.match_id}'s call is unconfirmed: {e}" }
  }
}

fn Watch.read_calls(edit self) {
  claim @ledger.follows(old @ledger)
  claim if succeeds { @has_read_calls and has_caught_up(old @ledger, @ledger) }

  // Even a list that's refused partway adds only the calls that it began with.
  claim (Services.calls_after failed _ and @ledger.announced == old @ledger.announced)
    or (last Services.calls_after returned news
      and @ledger.announced.is_prefix_of(old @ledger.announced + news))
  claim succeeds or Services.calls_after failed _ or Ledger.record failed _

  for call in @services.calls_after(@play.day, @ledger.announced.size) {
    @ledger.record(call, @play)
  }

  @has_read_calls = true
}

fn Watch.read_board(edit self) {
  // A scoreboard is accepted just if its clock is running, its results can be read, it lists every
  // court, and it's no older than the last one.
  claim succeeds
    == (last Services.scoreboard returned reply
      and is_running(old @pulse)
      and not (Bulletin.scoreboard failed _)
      and (every court in @play.courts { reply.courts.has(court) })
      and if old @board is some(known) { known.as_of <= reply.as_of })
  claim if succeeds { @board is some(kept) and is_latest_reply(kept, @play) }
  claim if fails { identical(self, Watch { ..old self, pulse: @pulse }) }

  // Even a scoreboard that's about to be refused shows how long the clock has stood.
  reply = @services.scoreboard(@play.day)
  @pulse.note(reply.as_of, Instant.now())
  if @pulse.has_stopped(reply.as_of) { fail BadBoard.stopped }

  board = reply.scoreboard(@play)
  if @play.courts.first_where(court => not board.courts.has(court)) is some(court) {
    fail BadBoard.lacks_court(court)
  }

  // An old scoreboard could show a dry court after the rain has been seen.
  if @board is some(known) and board.as_of < known.as_of { fail BadBoard.stale }
  @pulse.forget_before(board.as_of)
  @board = board
}

// The announcer was asked for the calls after those that were known, and all of those were added.
spec fn has_caught_up(earlier: Ledger, later: Ledger) -> Bool {
  last Services.calls_after(_, _, known) returned news
    and known == earlier.announced.size
    and later.announced == earlier.announced + news
}

// It's what was read, for this order of play, from the scoring service's latest reply.
pub spec fn is_latest_reply(board: Scoreboard, play: Order) -> Bool {
  last Services.scoreboard returned given
    and last Bulletin.scoreboard(reply, read_for) returned read
    and identical(reply, given)
    and read_for == play
    and identical(board, read)
}

// The latest reply's `as_of` hasn't stood for over a minute, and is past any that has.
pub spec fn is_running(earlier: Pulse) -> Bool {
  last Services.scoreboard returned reply
    and last Instant.now returned now
    and not earlier.has_stood(reply.as_of, now)
    and not earlier.has_stopped(reply.as_of)
}

type BadBoard = lacks_court(Text) | stale | stopped

BadBoard is Shown {
  fn text(self) -> Text {
    match self {
      :lacks_court(court) => "its scoreboard doesn't list {court}"
      :stale => "its scoreboard is older than the last one"
      :stopped => "its clock has stopped"
    }
  }
}
