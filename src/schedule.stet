// Decides which match is called next and to which court, and why the others are waiting.
import ./day { Call, Day, Standing }
import ./order { Name }

pub type Hold =
  | feeder(Name)
  | on_court(player: Name, match_id: Name)
  | resting(player: Name, until: Moment)
  | suspended_first(Name)
  | no_court

// `settled` is for a match that's playing or finished.
pub type Verdict = ready(Call) | held(Hold) | settled

// Returns the call for the highest-ranked match that's ready. This looks at all the results at
// once, so the order in which they arrived makes no difference.
pub fn next_call(today: Day) -> Call? {
  for standing in today.matches {
    if verdict(today, standing) is :ready(call) { return call }
  }

  none
}

pub fn verdict(today: Day, standing: Standing) -> Verdict {
  if standing.phase is :playing(_) | :finished(_) { return :settled }
  first = match standing.sides[0] {
    :players(players) => players
    :winner_of(feeder) => return :held(:feeder(feeder))
  }

  second = match standing.sides[1] {
    :players(players) => players
    :winner_of(feeder) => return :held(:feeder(feeder))
  }

  if on_court(today, first + second) is some(hold) { return :held(hold) }
  if longest_rest(today, first + second) is some(hold) { return :held(hold) }
  is_new = standing.phase is :uncalled
  if is_new and today.matches.first_where(other => other.phase is :suspended(_)) is some(other) {
    return :held(:suspended_first(other.id))
  }

  court = court_for(today, standing) else return :held(:no_court)
  state = today.board.courts.get(court) else panic("a free court is on the scoreboard")
  :ready(Call {
    number: today.call_count + 1,
    match_id: standing.id,
    purpose: if is_new { :start } else { :resume },
    court,
    sides: [first, second],
    stoppages: state.stoppages,
  })
}

fn on_court(today: Day, players: [Name]) -> Hold? {
  for other in today.matches {
    if other.phase is :playing(_) and shared_player(other, players) is some(player) {
      return :on_court(player, other.id)
    }
  }

  none
}

// Every finished match counts, since a long rest after singles can outlast a later one.
fn longest_rest(today: Day, players: [Name]) -> Hold? {
  var longest: Hold? = none, rested_at = today.board.as_of
  for other in today.matches {
    :finished(outcome) = other.phase else continue
    until = outcome.ended_at + other.rest
    if not outcome.is_walkover
        and until > rested_at
        and shared_player(other, players) is some(player) {
      longest = :resting(player, until)
      rested_at = until
    }
  }

  longest
}

fn shared_player(other: Standing, players: [Name]) -> Name? {
  players.first_where(player => other.players.has(player))
}

// A suspended match has first claim on its own court. Any other takes the first that's free.
fn court_for(today: Day, standing: Standing) -> Name? {
  if standing.phase is :suspended(latest) and is_free(today, latest.court) { return latest.court }
  today.courts.first_where(court => is_free(today, court) and not is_kept(today, court))
}

fn is_free(today: Day, court: Name) -> Bool {
  (today.board.courts.get(court) is some(state) and state.is_open)
    and not today.matches.any(other => other.phase is :playing(latest) and latest.court == court)
}

fn is_kept(today: Day, court: Name) -> Bool {
  today.matches.any(other => other.phase is :suspended(latest) and latest.court == court)
}
