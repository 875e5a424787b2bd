// What must never happen to a player. These claims speak only of the order of play, the calls that
// were announced and the scoreboard, so they also cover how a Day is worked out from those.
import ./day { Call, Court, Day, Scoreboard }
import ./order { Fixture, Name, Order, is_playable }
import ./places { is_in, is_placed, place }
import ./schedule { next_call }

// Someone who has been called isn't called to another match until the first has a result, and they
// have rested. The exception is to resume a match while that other one is suspended too.
pub proof fn players_are_left_in_peace(
  play: Order,
  calls: [Call],
  board: Scoreboard,
  rank: Size,
  at: Size,
) {
  require rank < play.matches.size, at < calls.size
  require calls[at].match_id == play.matches[rank].id

  claim if next_call(Day(play, calls, board)) is some(next) and share_a_player(next, calls[at]) {
    if board.results.get(calls[at].match_id) is some(outcome) {
      outcome.is_walkover or board.as_of >= outcome.ended_at + rest(play, play.matches[rank])
    } else {
      next.purpose is :resume and is_interrupted(calls[at].match_id, calls, board)
    }
  }
}

// The same goes for anyone who has a place in a match but wasn't called to it, because it was
// started by hand or its feeder's result was corrected.
pub proof fn a_place_counts_without_a_call(
  play: Order,
  calls: [Call],
  board: Scoreboard,
  rank: Size,
  player: Name,
) {
  require rank < play.matches.size, is_in(player, rank, play, calls, board)

  claim if next_call(Day(play, calls, board)) is some(next)
      and (next.sides[0] + next.sides[1]).has(player) {
    fixture = play.matches[rank]
    if board.results.get(fixture.id) is some(outcome) {
      outcome.is_walkover or board.as_of >= outcome.ended_at + rest(play, fixture)
    } else {
      latest(fixture.id, calls) is none or is_interrupted(fixture.id, calls, board)
    }
  }
}

// A call names those who have the match's places, and nobody else.
pub proof fn the_right_players_are_called(play: Order, calls: [Call], board: Scoreboard) {
  claim if next_call(Day(play, calls, board)) is some(next) {
    any rank, fixture in play.matches {
      fixture.id == next.match_id
        and place(play, calls, board, rank, 0) == next.sides[0]
        and place(play, calls, board, rank, 1) == next.sides[1]
        and every side in fixture.sides {
          if next.purpose is :start and side is :winner_of(feeder) { board.results.has(feeder) }
        }
    }
  }
}

pub proof fn no_match_is_called_twice(play: Order, calls: [Call], board: Scoreboard) {
  claim if next_call(Day(play, calls, board)) is some(next) {
    not board.results.has(next.match_id) and match next.purpose {
      :start => every earlier in calls { earlier.match_id != next.match_id }
      :resume => is_interrupted(next.match_id, calls, board)
    }
  }
}

// So it takes a new stoppage to earn a match another call.
pub proof fn a_call_ends_the_interruption(play: Order, calls: [Call], board: Scoreboard) {
  claim if next_call(Day(play, calls, board)) is some(next) {
    board.courts.get(next.court) == Court { is_open: true, stoppages: next.stoppages }
  }
}

// An unfinished match keeps its court, or if it has been interrupted, goes before any new match.
pub proof fn unfinished_matches_come_first(
  play: Order,
  calls: [Call],
  board: Scoreboard,
  rank: Size,
) {
  require rank < play.matches.size, not board.results.has(play.matches[rank].id)

  claim if next_call(Day(play, calls, board)) is some(next)
      and latest(play.matches[rank].id, calls) is some(call) {
    if is_interrupted(call.match_id, calls, board) {
      next.purpose is :resume
    } else {
      next.court != call.court
    }
  }
}

// Nobody is sent on early, or to a court that their match's list leaves out, even after rain.
pub proof fn a_match_is_played_as_advertised(
  play: Order,
  calls: [Call],
  board: Scoreboard,
  rank: Size,
) {
  require is_playable(play), rank < play.matches.size

  claim if next_call(Day(play, calls, board)) is some(next)
      and next.match_id == play.matches[rank].id {
    fixture = play.matches[rank]
    (if fixture.courts is some(list) { list.has(next.court) })
      and if next.purpose is :start and fixture.not_before is some(start) { board.as_of >= start }
  }
}

// A match never finds that one of lower rank was started on the court that was being kept for it.
pub proof fn a_kept_court_isnt_given_away(
  play: Order,
  calls: [Call],
  board: Scoreboard,
  rank: Size,
  lower: Size,
) {
  require is_playable(play), rank < lower < play.matches.size

  claim if next_call(Day(play, calls, board)) is some(next)
      and next.purpose is :start
      and next.match_id == play.matches[lower].id {
    not is_kept_for(play.matches[rank], next.court, calls, board)
  }
}

// A singles that's still to be decided never loses a player to the start of a lower-ranked doubles.
pub proof fn a_singles_keeps_its_players(
  play: Order,
  calls: [Call],
  board: Scoreboard,
  rank: Size,
  lower: Size,
  player: Name,
) {
  require is_playable(play), rank < lower < play.matches.size
  require play.matches[rank].kind is :singles, play.matches[lower].kind is :doubles
  require is_placed(player, rank, play, calls, board), not board.results.has(play.matches[rank].id)

  claim if next_call(Day(play, calls, board)) is some(next)
      and next.purpose is :start
      and next.match_id == play.matches[lower].id {
    not (next.sides[0] + next.sides[1]).has(player)
  }
}

pub spec fn is_kept_for(fixture: Fixture, court: Text, calls: [Call], board: Scoreboard) -> Bool {
  not board.results.has(fixture.id)
    and latest(fixture.id, calls) is none
    and (fixture.keep_from is some(from) and board.as_of >= from)
    and (fixture.courts is some(list) and list.first() == court)
}

spec fn share_a_player(one: Call, other: Call) -> Bool {
  any player in one.sides[0] + one.sides[1] { (other.sides[0] + other.sides[1]).has(player) }
}

pub spec fn rest(play: Order, fixture: Fixture) -> Duration {
  1m
    * if fixture.kind is :singles {
      play.rest_minutes.after_singles
    } else {
      play.rest_minutes.after_doubles
    }
}

pub spec fn latest(id: Text, calls: [Call]) -> Call? {
  calls.last_where(call => call.match_id == id)
}

pub spec fn is_interrupted(id: Text, calls: [Call], board: Scoreboard) -> Bool {
  latest(id, calls) is some(call) and was_stopped_since(call, board)
}

// It takes the scoreboard's word that the court is closed, or has been closed once more.
spec fn was_stopped_since(call: Call, board: Scoreboard) -> Bool {
  court = board.courts.get(call.court) else return false
  not court.is_open or court.stoppages > call.stoppages
}
