// The same events always produce the same calls.
import ./day { Call, Day, Scoreboard, mirrors, named }
import ./order { Name, Order }
import ./places { place }
import ./schedule { is_on_no_list, is_open_and_empty, is_ready, is_spare, next_call }

// Neither the order of a scoreboard's results and courts makes any difference, nor a result for a
// match that isn't in the order of play.
pub proof fn only_the_days_own_events_count(one: Day, other: Day, play: Order, calls: [Call]) {
  require mirrors(one, play, calls, one.board), mirrors(other, play, calls, other.board)
  require tell_the_same(one.board, other.board, play)

  claim next_call(one) == next_call(other)

  standings_agree(one, other, play, calls)
  same_call(one, other)
}

proof fn same_call(one: Day, other: Day) {
  require agree(one, other)

  claim next_call(one) == next_call(other)

  readiness_agrees(one, other)
}

proof fn readiness_agrees(one: Day, other: Day) {
  require agree(one, other)

  claim every court: Text {
    is_open_and_empty(one, court) == is_open_and_empty(other, court)
  }

  claim every court: Text { is_on_no_list(one, court) == is_on_no_list(other, court) }
  claim every at, standing in one.matches {
    every court: Text {
      is_spare(one, standing, court) == is_spare(other, other.matches[at], court)
    }
  }

  claim every at, standing in one.matches {
    is_ready(one, standing) == is_ready(other, other.matches[at])
  }
}

proof fn standings_agree(one: Day, other: Day, play: Order, calls: [Call]) {
  require mirrors(one, play, calls, one.board), mirrors(other, play, calls, other.board)
  require tell_the_same(one.board, other.board, play)

  claim agree(one, other)

  prove every rank in 0..play.matches.size {
    place(play, calls, one.board, rank, 0) == place(play, calls, other.board, rank, 0)
      and place(play, calls, one.board, rank, 1) == place(play, calls, other.board, rank, 1)
  } by {
    places_agree(play, calls, one.board, other.board, rank, 0)
    places_agree(play, calls, one.board, other.board, rank, 1)
  }
}

proof fn places_agree(
  play: Order,
  calls: [Call],
  one: Scoreboard,
  other: Scoreboard,
  rank: Int,
  side: Int,
) {
  require tell_the_same(one, other, play)
  decreases rank

  claim place(play, calls, one, rank, side) == place(play, calls, other, rank, side)

  if play.matches.get(rank)?.sides.get(side) is some(:winner_of(feeder))
      and one.results.get(feeder) is some(outcome)
      and play.matches[..rank].find_where(earlier => earlier.id == feeder) is some(at) {
    places_agree(play, calls, one, other, at, outcome.winner - 1)
  }
}

// Maps are equal if they have the same entries, in whatever order.
spec fn tell_the_same(one: Scoreboard, other: Scoreboard, play: Order) -> Bool {
  one.as_of == other.as_of and one.courts == other.courts and every fixture in play.matches {
    one.results.get(fixture.id) == other.results.get(fixture.id)
  }
}

spec fn agree(one: Day, other: Day) -> Bool {
  one.board.as_of == other.board.as_of
    and one.board.courts == other.board.courts
    and one.courts == other.courts
    and one.calls.size == other.calls.size
    and one.matches.size == other.matches.size
    and every at, standing in one.matches {
      twin = other.matches[at]
      standing.fixture == twin.fixture
        and standing.phase == twin.phase
        and standing.rest == twin.rest
        and standing.rank == twin.rank
        and named(standing.sides[0]) == named(twin.sides[0])
        and named(standing.sides[1]) == named(twin.sides[1])
        and every player: Name { standing.players.has(player) == twin.players.has(player) }
    }
}
