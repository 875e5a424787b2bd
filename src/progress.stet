// What must happen, since a worker that called nobody would do no harm. As in harms.stet, the
// conditions speak only of the order of play, the calls that were announced and the scoreboard.
// `mirrors` is what Day.new claims of the day that it works out from those.
import ./day { Call, Day, Scoreboard, mirrors }
import ./harms { is_interrupted, is_kept_for, latest, rest }
import ./order { Fixture, Kind, Name, Order, is_playable }
import ./places { is_in, is_placed, place }
import ./schedule {
  could_resume, could_start, everyone_has_rested, is_open_and_empty, is_spare, next_call,
  no_singles_comes_first, nobody_is_on_court, verdict,
}

pub proof fn a_new_match_gets_its_turn(
  today: Day,
  play: Order,
  calls: [Call],
  board: Scoreboard,
  rank: Size,
  court: Name,
) {
  require mirrors(today, play, calls, board)
  require rank < play.matches.size, has_its_players(rank, play, calls, board)
  require not board.results.has(play.matches[rank].id), latest(play.matches[rank].id, calls) is none
  require every fixture in play.matches { not is_suspended(fixture.id, calls, board) }
  require is_past_its_start(play.matches[rank], board)
  require not waits_for_singles(rank, play, calls, board)
  require play.courts.has(court),
    may_use(play.matches[rank], court),
    is_clear_for_play(court, play, calls, board)
  require every at in 0..rank { not is_kept_for(play.matches[at], court, calls, board) }

  claim next_call(today) is some(next)
    and any at in 0..=rank { play.matches[at].id == next.match_id }

  phases_agree(today, play, calls, board)
  players_are_ready(today, rank, play, calls, board)
  singles_agree(today, rank, play, calls, board)
  prove is_spare(today, today.matches[rank], court)

  // This is the condition under which next_call promises a call.
  prove could_start(today, today.matches[rank])
}

// If its list allows, it can have its own court, or one that no suspended match may go back to.
// Start times, kept courts and its players' singles make no difference.
pub proof fn a_suspended_match_gets_its_turn(
  today: Day,
  play: Order,
  calls: [Call],
  board: Scoreboard,
  rank: Size,
  court: Name,
) {
  require mirrors(today, play, calls, board)
  require rank < play.matches.size, has_its_players(rank, play, calls, board)
  require is_suspended(play.matches[rank].id, calls, board),
    is_clear_for_play(court, play, calls, board)
  require may_use(play.matches[rank], court)
  require latest(play.matches[rank].id, calls)?.court == court
    or (play.courts.has(court) and every other in play.matches {
      if may_go_back(other, calls, board) { latest(other.id, calls)?.court != court }
    })

  claim next_call(today) is some(next)
    and next.purpose is :resume
    and any at in 0..=rank { play.matches[at].id == next.match_id }

  phases_agree(today, play, calls, board)
  players_are_ready(today, rank, play, calls, board)
  prove is_open_and_empty(today, court)
  prove latest(play.matches[rank].id, calls)?.court == court
    or is_spare(today, today.matches[rank], court)

  // This is the condition under which next_call promises a call.
  prove could_resume(today, today.matches[rank])
}

// However the day has gone, matches never wait on each other for good. Once the courts are open and
// empty, everyone has rested and the start times have come, something is called, until every match
// has a result. That holds whatever courts are listed or kept.
pub proof fn the_day_is_never_stuck(today: Day, play: Order, calls: [Call], board: Scoreboard) {
  require mirrors(today, play, calls, board), is_playable(play)
  require every call in calls { play.courts.has(call.court) }
  require every court in play.courts { is_clear_for_play(court, play, calls, board) }
  require every fixture in play.matches {
    if board.results.get(fixture.id) is some(outcome) {
      board.as_of >= outcome.ended_at + rest(play, fixture)
    }
  }

  require every fixture in play.matches {
    if not board.results.has(fixture.id) and latest(fixture.id, calls) is none {
      is_past_its_start(fixture, board)
    }
  }

  claim (next_call(today) is none)
    == every fixture in play.matches { board.results.has(fixture.id) }

  prove every fixture in play.matches { not is_playing(fixture.id, calls, board) }

  if play.matches.find_where(fixture => may_go_back(fixture, calls, board)) is some(rank) {
    if latest(play.matches[rank].id, calls) is some(call) {
      prove place(play, calls, board, rank, 0) is not none
        and place(play, calls, board, rank, 1) is not none
      a_suspended_match_gets_its_turn(today, play, calls, board, rank, call.court)
    }
  } else if play.matches.find_where(fixture => is_suspended(fixture.id, calls, board))
      is some(rank) {
    // No suspended match may go back to its own court, so none of them holds a court up.
    prove place(play, calls, board, rank, 0) is not none
      and place(play, calls, board, rank, 1) is not none
    some_court_is_allowed(play, rank)
    if play.courts.first_where(court => may_use(play.matches[rank], court)) is some(court) {
      a_suspended_match_gets_its_turn(today, play, calls, board, rank, court)
    }
  } else if play.matches.find_where(fixture => not board.results.has(fixture.id)) is some(rank) {
    // This is the first match with no result, so both of its feeders have winners, no court is
    // kept from it, and no singles comes before it. The prover needs only side 0's step, but a
    // reader would wonder what became of side 1.
    places_are_filled(play, calls, board, rank, 0)
    places_are_filled(play, calls, board, rank, 1)  // This is kept for the reader.
    some_court_is_allowed(play, rank)
    if play.courts.first_where(court => may_use(play.matches[rank], court)) is some(court) {
      a_new_match_gets_its_turn(today, play, calls, board, rank, court)
    }
  }
}

// If nobody is listed for both singles and doubles, no match waits for a singles, or says so. The
// calls are taken to fit the file, since one from before an edit can give anyone a place.
pub proof fn separate_draws_dont_wait_for_each_other(
  today: Day,
  play: Order,
  calls: [Call],
  board: Scoreboard,
  rank: Size,
) {
  require mirrors(today, play, calls, board), is_playable(play), rank < play.matches.size
  require every player: Name {
    not (is_entered(player, :singles, play) and is_entered(player, :doubles, play))
  }

  require name_only_entrants(calls, play)

  claim not waits_for_singles(rank, play, calls, board)
  claim verdict(today, today.matches[rank]) is not :held(:singles_first(_, _))

  prove every at in 0..play.matches.size {
    every player: Name {
      if is_placed(player, at, play, calls, board) {
        is_entered(player, play.matches[at].kind, play)
      }
    }
  } by {
    // A player may be on either side, though the prover needs only the first of these steps.
    places_go_to_entrants(play, calls, board, at, 0)
    places_go_to_entrants(play, calls, board, at, 1)  // This is kept for the reader.
  }
}

// ## Steps towards those

proof fn players_are_ready(today: Day, rank: Size, play: Order, calls: [Call], board: Scoreboard) {
  require mirrors(today, play, calls, board)
  require rank < play.matches.size, has_its_players(rank, play, calls, board)

  claim today.matches[rank].sides[0] is :players(first)
    and today.matches[rank].sides[1] is :players(second)
    and nobody_is_on_court(today, first + second)
    and everyone_has_rested(today, first + second)

  phases_agree(today, play, calls, board)
}

proof fn phases_agree(today: Day, play: Order, calls: [Call], board: Scoreboard) {
  require mirrors(today, play, calls, board)

  claim every at, fixture in play.matches {
    match today.matches[at].phase {
      :uncalled => not board.results.has(fixture.id) and latest(fixture.id, calls) is none
      :playing(call) => is_playing(fixture.id, calls, board) and latest(fixture.id, calls) == call
      :suspended(call) =>
        is_suspended(fixture.id, calls, board) and latest(fixture.id, calls) == call
      :finished(outcome) => board.results.get(fixture.id) == outcome
    }
  }

  claim every at, fixture in play.matches { today.matches[at].rest == rest(play, fixture) }
}

proof fn singles_agree(today: Day, rank: Size, play: Order, calls: [Call], board: Scoreboard) {
  require mirrors(today, play, calls, board)
  require rank < play.matches.size, not waits_for_singles(rank, play, calls, board)

  claim if today.matches[rank].sides[0] is :players(first)
      and today.matches[rank].sides[1] is :players(second) {
    no_singles_comes_first(today, today.matches[rank], first + second)
  }

  phases_agree(today, play, calls, board)
}

proof fn places_go_to_entrants(
  play: Order,
  calls: [Call],
  board: Scoreboard,
  rank: Size,
  side: Int,
) {
  require is_playable(play), rank < play.matches.size, 0 <= side <= 1
  require name_only_entrants(calls, play)
  decreases rank

  claim if place(play, calls, board, rank, side) is some(players) {
    every player in players { is_entered(player, play.matches[rank].kind, play) }
  }

  if play.matches[rank].sides[side] is :winner_of(feeder)
      and board.results.get(feeder) is some(outcome)
      and play.matches[..rank].find_where(earlier => earlier.id == feeder) is some(at) {
    places_go_to_entrants(play, calls, board, at, outcome.winner - 1)
  }
}

proof fn some_court_is_allowed(play: Order, rank: Size) {
  require is_playable(play), rank < play.matches.size

  claim any court in play.courts { may_use(play.matches[rank], court) }
}

proof fn places_are_filled(play: Order, calls: [Call], board: Scoreboard, rank: Size, side: Int) {
  require is_playable(play), rank < play.matches.size, 0 <= side <= 1
  require every at in 0..rank { board.results.has(play.matches[at].id) }
  decreases rank

  claim place(play, calls, board, rank, side) is not none

  if play.matches[rank].sides[side] is :winner_of(feeder)
      and board.results.get(feeder) is some(outcome)
      and play.matches[..rank].find_where(earlier => earlier.id == feeder) is some(at) {
    places_are_filled(play, calls, board, at, outcome.winner - 1)
  }
}

// ## The terms that the claims use

spec fn has_its_players(rank: Int, play: Order, calls: [Call], board: Scoreboard) -> Bool {
  place(play, calls, board, rank, 0) is some(first)
    and place(play, calls, board, rank, 1) is some(second)
    and every player in first + second { is_available(player, play, calls, board) }
}

spec fn is_available(player: Name, play: Order, calls: [Call], board: Scoreboard) -> Bool {
  every rank, fixture in play.matches {
    if is_in(player, rank, play, calls, board) {
      if board.results.get(fixture.id) is some(outcome) {
        outcome.is_walkover or board.as_of >= outcome.ended_at + rest(play, fixture)
      } else {
        not is_playing(fixture.id, calls, board)
      }
    }
  }
}

spec fn waits_for_singles(rank: Int, play: Order, calls: [Call], board: Scoreboard) -> Bool {
  play.matches.get(rank)?.kind == :doubles and any at, fixture in play.matches {
    at < rank
      and fixture.kind is :singles
      and not board.results.has(fixture.id)
      and any player: Name {
        is_placed(player, at, play, calls, board) and is_placed(player, rank, play, calls, board)
      }
  }
}

spec fn is_entered(player: Name, kind: Kind, play: Order) -> Bool {
  any fixture in play.matches {
    fixture.kind == kind
      and any side in fixture.sides { side is :players(players) and players.has(player) }
  }
}

spec fn name_only_entrants(calls: [Call], play: Order) -> Bool {
  every call in calls {
    every fixture in play.matches {
      if call.match_id == fixture.id {
        every player in call.sides[0] + call.sides[1] { is_entered(player, fixture.kind, play) }
      }
    }
  }
}

// This restates schedule.stet's `is_free` without a Day, so that a slip there can't change it too.
spec fn is_clear_for_play(court: Name, play: Order, calls: [Call], board: Scoreboard) -> Bool {
  board.courts.get(court)?.is_open == true and every fixture in play.matches {
    if is_playing(fixture.id, calls, board) { latest(fixture.id, calls)?.court != court }
  }
}

spec fn is_past_its_start(fixture: Fixture, board: Scoreboard) -> Bool {
  if fixture.not_before is some(start) { board.as_of >= start }
}

spec fn may_use(fixture: Fixture, court: Name) -> Bool {
  if fixture.courts is some(list) { list.has(court) }
}

spec fn may_go_back(fixture: Fixture, calls: [Call], board: Scoreboard) -> Bool {
  is_suspended(fixture.id, calls, board)
    and latest(fixture.id, calls) is some(call)
    and may_use(fixture, call.court)
}

spec fn is_playing(id: Name, calls: [Call], board: Scoreboard) -> Bool {
  not board.results.has(id)
    and latest(id, calls) is not none
    and not is_interrupted(id, calls, board)
}

spec fn is_suspended(id: Name, calls: [Call], board: Scoreboard) -> Bool {
  not board.results.has(id) and is_interrupted(id, calls, board)
}
