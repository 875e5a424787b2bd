// Who is in each match, as the claims state it. This speaks only of the order of play, the calls
// that were announced and the scoreboard, and shares no code with what it judges.
import ./day { Call, Scoreboard }
import ./order { Name, Order }

// Who takes side 0 or 1 of the match at `rank`, or none if that isn't known yet. A place whose
// feeder has no winner is empty, unless the match was called before that result was withdrawn.
pub spec fn place(
  play: Order,
  calls: [Call],
  board: Scoreboard,
  rank: Int,
  side: Int,
) -> List<Name>? {
  decreases rank

  fixture = try play.matches.get(rank)
  match try fixture.sides.get(side) {
    :players(players) => players
    :winner_of(feeder) => {
      if board.results.get(feeder) is some(outcome)
          and play.matches[..rank].find_where(earlier => earlier.id == feeder) is some(at)
          and place(play, calls, board, at, outcome.winner - 1) is some(winners) {
        return winners
      }

      calls.last_where(call => call.match_id == fixture.id)?.sides[side]
    }
  }
}

pub spec fn is_placed(
  player: Name,
  rank: Int,
  play: Order,
  calls: [Call],
  board: Scoreboard,
) -> Bool {
  (place(play, calls, board, rank, 0) is some(first) and first.has(player))
    or (place(play, calls, board, rank, 1) is some(second) and second.has(player))
}

// Whether the player has a place in the match at `rank`, or was ever called to it.
pub spec fn is_in(player: Name, rank: Int, play: Order, calls: [Call], board: Scoreboard) -> Bool {
  is_placed(player, rank, play, calls, board) or any call in calls {
    call.match_id == play.matches.get(rank)?.id and (call.sides[0] + call.sides[1]).has(player)
  }
}
