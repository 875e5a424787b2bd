// Decides which match is called next and to which court, and why the others are waiting.
import ./day { Call, Day, Standing, named }
import ./order { Name }

pub type Hold =
  | feeder(Name)
  | on_court(player: Name, match_id: Name)
  | singles_first(player: Name, match_id: Name)
  | resting(player: Name, until: Moment)
  | start_time(Moment)
  | suspended_first(Name)
  | no_court
  | kept(court: Text, match_id: Name)

// `settled` is for a match that's playing or finished.
pub type Verdict = ready(Call) | held(Hold) | settled

// Returns the call for the highest-ranked match that's ready. This looks at all the results at
// once, so the order in which they arrived makes no difference.
pub fn next_call(today: Day) -> Call? {
  // Its players are free to play.
  claim if result is some(call) { nobody_is_on_court(today, call.sides[0] + call.sides[1]) }
  claim if result is some(call) { everyone_has_rested(today, call.sides[0] + call.sides[1]) }

  // Its court is free, and the call has that court's count of stoppages, so later rain will show.
  claim if result is some(call) { is_open_and_empty(today, call.court) }
  claim if result is some(call) {
    today.board.courts.get(call.court)?.stoppages == call.stoppages
  }

  // It takes the next number, so the announcer drops it if there's a call that it didn't allow for.
  claim if result is some(call) { call.number == today.calls.size + 1 }

  // After rain, suspended matches go before any new one.
  claim if result is some(call) and call.purpose is :start { nothing_is_suspended(today) }

  // It calls the highest-ranked match that's ready, to the best court that the match can have.
  claim if result is some(call) {
    any rank, standing in today.matches {
      is_first_ready(today, rank)
        and is_call_for(call, standing)
        and is_best_court(today, standing, call.court)
    }
  }

  // A new match that could go on is never left waiting, and never overtaken.
  claim every rank, standing in today.matches {
    if could_start(today, standing) {
      result is some(call) and any at in 0..=rank { today.matches[at].fixture.id == call.match_id }
    }
  }

  // Nor is a suspended match that could resume.
  claim every rank, standing in today.matches {
    if could_resume(today, standing) {
      result is some(call)
        and call.purpose is :resume
        and any at in 0..=rank { today.matches[at].fixture.id == call.match_id }
    }
  }

  for standing in today.matches {
    if verdict(today, standing) is :ready(call) { return call }
  }

  none
}

// A match waits first for its feeders, then for the reasons in `first_hold`, and last for a court.
pub fn verdict(today: Day, standing: Standing) -> Verdict {
  // next_call's claims follow from these three.
  claim if result is :ready(call) {
    nobody_is_on_court(today, call.sides[0] + call.sides[1])
      and everyone_has_rested(today, call.sides[0] + call.sides[1])
      and is_open_and_empty(today, call.court)
      and is_call_for(call, standing)
      and today.board.courts.get(call.court)?.stoppages == call.stoppages
      and call.number == today.calls.size + 1
      and (call.purpose is :resume or nothing_is_suspended(today))
  }

  claim if result is :ready(call) { is_best_court(today, standing, call.court) }
  claim (result is :ready(_)) == is_ready(today, standing)

  // A singles is only given as the reason if there's one to play first.
  claim if result is :held(:singles_first(_, _)) {
    standing.sides[0] is :players(first)
      and standing.sides[1] is :players(second)
      and not no_singles_comes_first(today, standing, first + second)
  }

  if standing.phase is :playing(_) | :finished(_) { return :settled }
  first = match standing.sides[0] {
    :players(players) => players
    :winner_of(feeder) => return :held(:feeder(feeder))
  }

  second = match standing.sides[1] {
    :players(players) => players
    :winner_of(feeder) => return :held(:feeder(feeder))
  }

  if first_hold(today, standing, first + second) is some(hold) { return :held(hold) }
  court = court_for(today, standing) else return :held(court_hold(today, standing))
  state = today.board.courts.get(court) else panic("a free court is on the scoreboard")
  :ready(Call {
    number: today.calls.size + 1,
    match_id: standing.fixture.id,
    purpose: if standing.phase is :uncalled { :start } else { :resume },
    court: Name(court),
    sides: [first, second],
    stoppages: state.stoppages,
  })
}

// The reasons for waiting, best first, of a match whose players are known.
fn first_hold(today: Day, standing: Standing, players: [Name]) -> Hold? {
  claim if result is some(:singles_first(_, _)) {
    not no_singles_comes_first(today, standing, players)
  }

  // A call back can't wait for a singles, since the singles may be waiting for it to resume.
  if standing.phase is :suspended(_) {
    return on_court(today, players) else longest_rest(today, players)
  }

  on_court(today, players)
    else singles_first(today, standing, players)
    else rest_or_start_time(today, standing, players)
    else suspended_first(today)
}

fn on_court(today: Day, players: [Name]) -> Hold? {
  claim (result is none) == nobody_is_on_court(today, players)

  for other in today.matches {
    if other.phase is :playing(_) and shared_player(other, players) is some(player) {
      return :on_court(player, other.fixture.id)
    }
  }

  none
}

// The highest-ranked singles that one of a doubles' players has to play before it.
fn singles_first(today: Day, standing: Standing, players: [Name]) -> Hold? {
  claim (result is none) == no_singles_comes_first(today, standing, players)

  if standing.fixture.kind is :singles { return none }
  for other in today.matches {
    if other.rank < standing.rank
        and other.fixture.kind is :singles
        and other.phase is not :finished(_)
        and players.first_where(player => has_place(other, player)) is some(player) {
      return :singles_first(player, other.fixture.id)
    }
  }

  none
}

// Unlike `standing.players`, this leaves out someone who has lost the place by a correction.
fn has_place(standing: Standing, player: Name) -> Bool {
  standing.sides.any(side => side is :players(players) and players.has(player))
}

// Whichever ends later, or the start time if they end together.
fn rest_or_start_time(today: Day, standing: Standing, players: [Name]) -> Hold? {
  rest = longest_rest(today, players)
  start = standing.fixture.not_before else return rest
  rests_longer = rest is some(:resting(_, until)) and until > start
  if start <= today.board.as_of or rests_longer { rest } else { :start_time(start) }
}

// Every finished match counts, since a long rest after singles can outlast a later one.
fn longest_rest(today: Day, players: [Name]) -> Hold? {
  claim (result is none) == everyone_has_rested(today, players)
  claim result is none | some(:resting(_, _))

  var longest: Hold? = none, rested_at = today.board.as_of
  for other in today.matches {
    invariant if longest is none {
      rested_at == today.board.as_of
    } else {
      not everyone_has_rested(today, players)
    }

    :finished(outcome) = other.phase else continue
    until = outcome.ended_at + other.rest
    if not outcome.is_walkover
        and until > rested_at
        and shared_player(other, players) is some(player) {
      longest = :resting(player, until)
      rested_at = until
    }
  }

  longest
}

fn shared_player(other: Standing, players: [Name]) -> Name? {
  players.first_where(player => other.players.has(player))
}

fn suspended_first(today: Day) -> Hold? {
  suspended = try today.matches.first_where(other => other.phase is :suspended(_))
  :suspended_first(suspended.fixture.id)
}

fn allowed_courts(today: Day, standing: Standing) -> [Text] {
  if standing.fixture.courts is some(list) { list } else { today.courts }
}

// A suspended match has first claim on its own court, if its list allows that. A match with no list
// leaves the courts that others have listed until last.
fn court_for(today: Day, standing: Standing) -> Text? {
  claim if result is some(court) { is_best_court(today, standing, court) }
  claim (result is not none) == (can_go_back(today, standing) or has_a_court(today, standing))

  if standing.phase is :suspended(latest)
      and allows(standing, latest.court)
      and is_free(today, latest.court) {
    return latest.court
  }

  first = try allowed_courts(today, standing).first_where(court => can_take(today, standing, court))
  if standing.fixture.courts is not none or not is_listed(today, first) { return first }
  today.courts.first_where(
    court => can_take(today, standing, court) and not is_listed(today, court)
  ) else first
}

fn can_take(today: Day, standing: Standing, court: Text) -> Bool {
  claim result == is_spare(today, standing, court)

  is_free(today, court)
    and not is_awaited(today, court)
    and kept_for(today, standing, court) is none
}

// The highest-ranked match for which this one has to keep off the court. A call back needn't.
fn kept_for(today: Day, standing: Standing, court: Text) -> Name? {
  if standing.phase is not :uncalled { return none }
  today.matches.first_where(
    other => other.rank < standing.rank and keeps(today, other, court)
  )?.fixture.id
}

fn keeps(today: Day, standing: Standing, court: Text) -> Bool {
  standing.phase is :uncalled
    and (standing.fixture.keep_from is some(from) and from <= today.board.as_of)
    and (standing.fixture.courts is some(list) and list.first() == court)
}

// If a new match can't have a free court that it's allowed, then each of those is kept.
fn court_hold(today: Day, standing: Standing) -> Hold {
  // On most days no court is kept, and a second search of the courts would only slow each round.
  if today.matches.all(other => other.fixture.keep_from is none) { return :no_court }
  court = allowed_courts(today, standing).first_where(allowed => is_free(today, allowed))
    else return :no_court
  if kept_for(today, standing, court) is some(id) { :kept(court, id) } else { :no_court }
}

fn allows(standing: Standing, court: Text) -> Bool {
  list = standing.fixture.courts else return true
  list.has(court)
}

fn is_listed(today: Day, court: Text) -> Bool {
  claim result != is_on_no_list(today, court)

  today.matches.any(
    other => other.phase is :uncalled and other.fixture.courts is some(list) and list.has(court)
  )
}

fn is_free(today: Day, court: Text) -> Bool {
  claim result == is_open_and_empty(today, court)

  (today.board.courts.get(court) is some(state) and state.is_open)
    and not today.matches.any(other => other.phase is :playing(latest) and latest.court == court)
}

// A suspended match left this court, and may go back to it.
fn is_awaited(today: Day, court: Text) -> Bool {
  today.matches.any(
    other => other.phase is :suspended(latest) and latest.court == court and allows(other, court)
  )
}

// ## The rules, as the claims state them

pub spec fn nobody_is_on_court(today: Day, players: [Name]) -> Bool {
  every other in today.matches {
    if other.phase is :playing(_) {
      every player in players { not other.players.has(player) }
    }
  }
}

pub spec fn everyone_has_rested(today: Day, players: [Name]) -> Bool {
  every other in today.matches {
    if other.phase is :finished(outcome) and not outcome.is_walkover {
      every player in players {
        if other.players.has(player) { outcome.ended_at + other.rest <= today.board.as_of }
      }
    }
  }
}

pub spec fn no_singles_comes_first(today: Day, standing: Standing, players: [Name]) -> Bool {
  standing.fixture.kind is :singles or every other in today.matches {
    if other.rank < standing.rank
        and other.fixture.kind is :singles
        and other.phase is not :finished(_) {
      every player in players {
        not (named(other.sides[0]) is some(first) and first.has(player))
          and not (named(other.sides[1]) is some(second) and second.has(player))
      }
    }
  }
}

pub spec fn is_open_and_empty(today: Day, court: Text) -> Bool {
  (today.board.courts.get(court) is some(state) and state.is_open)
    and every other in today.matches {
      if other.phase is :playing(latest) { latest.court != court }
    }
}

pub spec fn nothing_is_suspended(today: Day) -> Bool {
  every other in today.matches { other.phase is not :suspended(_) }
}

pub spec fn is_call_for(call: Call, standing: Standing) -> Bool {
  call.match_id == standing.fixture.id
    and (standing.sides[0] is :players(first) and first == call.sides[0])
    and (standing.sides[1] is :players(second) and second == call.sides[1])
    and match call.purpose {
      :start => standing.phase is :uncalled
      :resume => standing.phase is :suspended(_)
    }
}

pub spec fn is_first_ready(today: Day, rank: Int) -> Bool {
  today.matches.get(rank) is some(standing)
    and is_ready(today, standing)
    and every at in 0..rank { not is_ready(today, today.matches[at]) }
}

pub spec fn is_ready(today: Day, standing: Standing) -> Bool {
  could_start(today, standing) or could_resume(today, standing)
}

pub spec fn could_start(today: Day, standing: Standing) -> Bool {
  standing.phase is :uncalled
    and is_due(today, standing)
    and nothing_is_suspended(today)
    and has_a_court(today, standing)
    and standing.sides[0] is :players(first)
    and standing.sides[1] is :players(second)
    and nobody_is_on_court(today, first + second)
    and everyone_has_rested(today, first + second)
    and no_singles_comes_first(today, standing, first + second)
}

pub spec fn could_resume(today: Day, standing: Standing) -> Bool {
  standing.phase is :suspended(_)
    and (can_go_back(today, standing) or has_a_court(today, standing))
    and standing.sides[0] is :players(first)
    and standing.sides[1] is :players(second)
    and nobody_is_on_court(today, first + second)
    and everyone_has_rested(today, first + second)
}

pub spec fn is_due(today: Day, standing: Standing) -> Bool {
  if standing.fixture.not_before is some(start) { start <= today.board.as_of }
}

pub spec fn is_allowed(standing: Standing, court: Text) -> Bool {
  if standing.fixture.courts is some(list) { list.has(court) }
}

pub spec fn can_go_back(today: Day, standing: Standing) -> Bool {
  standing.phase is :suspended(latest)
    and is_allowed(standing, latest.court)
    and is_open_and_empty(today, latest.court)
}

pub spec fn has_a_court(today: Day, standing: Standing) -> Bool {
  if standing.fixture.courts is some(list) {
    any court in list { is_spare(today, standing, court) }
  } else {
    any court in today.courts { is_spare(today, standing, court) }
  }
}

// A suspended match's own court if it can have that, and otherwise the first of its list that's
// spare. With no list, it's the file's first spare one that nobody has listed, if there is one.
pub spec fn is_best_court(today: Day, standing: Standing, court: Text) -> Bool {
  if standing.phase is :suspended(latest) and can_go_back(today, standing) {
    return court == latest.court
  }

  if standing.fixture.courts is some(list) {
    return list.first_where(listed => is_spare(today, standing, listed)) == court
  }

  unlisted = today.courts.first_where(
    other => is_spare(today, standing, other) and is_on_no_list(today, other)
  )
  (unlisted else today.courts.first_where(other => is_spare(today, standing, other))) == court
}

pub spec fn is_spare(today: Day, standing: Standing, court: Text) -> Bool {
  is_open_and_empty(today, court)
    and nobody_will_go_back(today, court)
    and (standing.phase is not :uncalled or is_unkept(today, standing, court))
}

pub spec fn nobody_will_go_back(today: Day, court: Text) -> Bool {
  every other in today.matches {
    if other.phase is :suspended(latest) and is_allowed(other, court) { latest.court != court }
  }
}

// It isn't being kept for any match of higher rank than this one.
pub spec fn is_unkept(today: Day, standing: Standing, court: Text) -> Bool {
  every other in today.matches {
    if other.rank < standing.rank
        and other.phase is :uncalled
        and other.fixture.keep_from is some(from)
        and other.fixture.courts is some(list) {
      today.board.as_of < from or list.first() != court
    }
  }
}

pub spec fn is_on_no_list(today: Day, court: Text) -> Bool {
  every other in today.matches {
    if other.phase is :uncalled and other.fixture.courts is some(list) { not list.has(court) }
  }
}
