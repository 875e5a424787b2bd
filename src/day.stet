// Where each match stands. This is worked out afresh from the order of play, the calls that were
// announced and the scoreboard, so the worker has nothing of its own to save or to lose.
import json { Json }
import ./order { Fixture, Name, Order, Side }
import ./places { is_in, place }

pub type Purpose = start | resume

// A summons to a court. A day's calls are numbered from 1. `stoppages` is the court's count when
// the call was decided, which shows up a later shower even if it fell between two polls.
pub data Call {
  number: Int,
  match_id: Name,
  purpose: Purpose,
  court: Name,
  sides: [List<Name>; 2],
  stoppages: Size,
}

pub Call is Json

// `stoppages` is how many times the court has been closed today.
pub data Court { is_open: Bool, stoppages: Size }

pub Court is Json

pub type SideNumber = Int where 1 <= it <= 2
pub data Outcome { winner: SideNumber, ended_at: Moment, is_walkover: Bool = false }

pub Outcome is Json

// `as_of` is the only clock that the rules use, so that both ends of a rest are on the same one.
pub data Scoreboard { as_of: Moment, courts: Map<Name, Court>, results: Map<Name, Outcome> }

// A match that's playing or suspended holds its latest call.
pub type Phase = uncalled | playing(Call) | suspended(Call) | finished(Outcome)

// A match, and what the day has made of it. Unlike the fixture's, one of these `sides` is
// `winner_of` only while that winner isn't known. `players` is everyone who is known to be in the
// match or was ever called to it, which differ if a feeder's result was corrected.
pub data Standing {
  fixture: read Fixture,
  rank: Size,
  sides: [Side; 2],
  players: List<Name>,
  phase: Phase,
  rest: Duration,
}

// `matches` is in order of rank, and `courts` in order of preference.
pub data Day { matches: List<Standing>, courts: List<Name>, board: Scoreboard, calls: List<Call> }

pub fn Day.new(play: Order, calls: [Call], board: Scoreboard) -> Day {
  from play
  claim mirrors(result, play, calls, board)

  var matches = List<Standing>()
  for rank, fixture in play.matches {
    invariant matches.size == rank
    invariant every at in 0..rank { has_right_fixture(matches[at], at, play) }
    invariant every at in 0..rank { has_right_phase_and_rest(matches[at], play, calls, board) }
    invariant every at in 0..rank { has_right_players(matches[at], at, play, calls, board) }

    latest = calls.last_where(call => call.match_id == fixture.id)
    first = settle(fixture.sides[0], matches, latest?.sides[0])
    second = settle(fixture.sides[1], matches, latest?.sides[1])
    matches.push(Standing {
      fixture,
      rank,
      sides: [first, second],
      players: known_players(first) + known_players(second) + called_players(fixture.id, calls),
      phase: phase_of(fixture.id, latest, board),
      rest: rest_after(fixture, play),
    })
  }

  Day { matches, courts: play.courts, board, calls }
}

// The day is the one that follows from this order of play, these calls and this scoreboard.
pub spec fn mirrors(today: Day, play: Order, calls: [Call], board: Scoreboard) -> Bool {
  identical(today.board, board)
    and today.calls == calls
    and today.courts == play.courts
    and today.matches.size == play.matches.size
    and every at, standing in today.matches {
      has_right_fixture(standing, at, play)
        and has_right_phase_and_rest(standing, play, calls, board)
        and has_right_players(standing, at, play, calls, board)
    }
}

spec fn has_right_fixture(standing: Standing, rank: Int, play: Order) -> Bool {
  standing.rank == rank and play.matches.get(rank) == standing.fixture
}

spec fn has_right_phase_and_rest(
  standing: Standing,
  play: Order,
  calls: [Call],
  board: Scoreboard,
) -> Bool {
  latest = calls.last_where(call => call.match_id == standing.fixture.id)
  standing.phase == phase_of(standing.fixture.id, latest, board)
    and standing.rest == rest_after(standing.fixture, play)
}

spec fn has_right_players(
  standing: Standing,
  rank: Int,
  play: Order,
  calls: [Call],
  board: Scoreboard,
) -> Bool {
  named(standing.sides[0]) == place(play, calls, board, rank, 0)
    and named(standing.sides[1]) == place(play, calls, board, rank, 1)
    and every player: Name {
      standing.players.has(player) == is_in(player, rank, play, calls, board)
    }
}

pub spec fn named(side: Side) -> List<Name>? {
  if side is :players(players) { players } else { none }
}

pub fn Day.is_over(self) -> Bool { @matches.all(standing => standing.phase is :finished(_)) }

pub fn Call.players(self) -> List<Name> { @sides[0] + @sides[1] }

fn phase_of(id: Name, latest_call: Call?, board: Scoreboard) -> Phase {
  if board.results.get(id) is some(outcome) { return :finished(outcome) }
  latest = latest_call else return :uncalled

  // A count that has fallen was corrected or reset, which doesn't stop play.
  is_stopped = board.courts.get(latest.court) is some(court)
    and (not court.is_open or court.stoppages > latest.stoppages)
  if is_stopped { :suspended(latest) } else { :playing(latest) }
}

// Fills a place with its feeder's winner. If that result has been withdrawn since the match was
// called, the place stays with those who were called.
fn settle(side: Side, earlier: [Standing], called: List<Name>?) -> Side {
  :winner_of(id) = side else return side
  feeder = earlier.first_where(standing => standing.fixture.id == id)
    else panic("a feeder is listed first")
  settled = if feeder.phase is :finished(outcome) { feeder.sides[outcome.winner - 1] } else { side }
  if settled is :winner_of(_) and called is some(players) { :players(players) } else { settled }
}

fn known_players(side: Side) -> List<Name> {
  match side {
    :players(players) => players
    :winner_of(_) => []
  }
}

fn called_players(id: Name, calls: [Call]) -> List<Name> {
  claim every call in calls {
    if call.match_id == id {
      every player in call.sides[0] + call.sides[1] { result.has(player) }
    }
  }

  claim every player in result {
    any call in calls {
      call.match_id == id and (call.sides[0] + call.sides[1]).has(player)
    }
  }

  var players = List<Name>()
  for call in calls {
    if call.match_id == id { players.extend(call.players()) }
  }

  players
}

fn rest_after(fixture: Fixture, play: Order) -> Duration {
  match fixture.kind {
    :singles => 1m * play.rest_minutes.after_singles
    :doubles => 1m * play.rest_minutes.after_doubles
  }
}
