// Puts the state of the day into words for the referee.
import zone { Zone }
import ./day { Call, Day, Standing }
import ./order { Name, Side }
import ./schedule { Hold }

pub fn court_line(today: Day, court: Name) -> Text {
  is_open = today.board.courts.get(court) is some(state) and state.is_open
  "{court}: {if is_open { "open" } else { "closed" }}"
}

// `warned_call` is the number of this match's call, if any, whose fallen count was shown before.
pub fn match_line(today: Day, standing: Standing, local: Zone, warned_call: Int? = none) -> Text {
  state = match standing.phase {
    :uncalled => wait_text(today, standing, local)
    :playing(latest) => call_text(latest)
    :suspended(latest) => "suspended on {latest.court}, {wait_text(today, standing, local)}"
    :finished(outcome) => {
      winner = side_text(standing.sides[outcome.winner - 1])
      "won by {winner}{if outcome.is_walkover { " in a walkover" } else { "" }}"
    }
  }

  (["{standing.fixture.id}: {state}"] + warnings(today, standing, warned_call)).join("; ")
}

pub fn unconfirmed_line(call: Call) -> Text {
  "unconfirmed: {call.match_id} may have been {call_text(call)}, as call {call.number}"
}

fn call_text(call: Call) -> Text {
  verb = match call.purpose {
    :start => "called to"
    :resume => "called back to"
  }

  "{verb} {call.court} ({call.sides[0].join("/")} v {call.sides[1].join("/")})"
}

// What has changed since a match's latest call that the referee should know of.
fn warnings(today: Day, standing: Standing, warned_call: Int?) -> List<Text> {
  if standing.phase is :uncalled { return [] }
  latest = today.calls.last_where(call => call.match_id == standing.fixture.id) else return []
  var found = List<Text>()
  for at, called in latest.sides {
    if standing.sides[at] is :players(players) and Set.of(players) != Set.of(called) {
      found.push("place changed from {called.join("/")} to {players.join("/")} since the call")
    }
  }

  if standing.phase is :finished(_) { return found }
  if today.calls.first_where(call => call.number > latest.number and call.court == latest.court)
      is some(later) {
    found.push("{latest.court} has since been given to {later.match_id}")
  }

  if standing.phase is :playing(_)
      and (has_count_fallen(today, latest) or warned_call == latest.number) {
    found.push("the court's count of stoppages has fallen, so a shower may be missed")
  }

  found
}

// The next shower would only bring the count back to the call's, which looks like no rain at all.
pub fn has_count_fallen(today: Day, call: Call) -> Bool {
  today.board.courts.get(call.court) is some(court) and court.stoppages < call.stoppages
}

pub fn clock_text(moment: Moment, local: Zone) -> Text {
  time = local.to_local(moment).time
  "{time.hour.zero_pad(2)}:{time.minute.zero_pad(2)}"
}

fn wait_text(today: Day, standing: Standing, local: Zone) -> Text {
  match schedule.verdict(today, standing) {
    :ready(_) => "ready to be called"
    :held(hold) => "waiting for {hold_text(hold, standing, today.board.as_of, local)}"
    :settled => panic("only a match that's uncalled or suspended waits")
  }
}

fn hold_text(hold: Hold, standing: Standing, as_of: Moment, local: Zone) -> Text {
  match hold {
    :feeder(id) => "the winner of {id}"
    :on_court(player, id) => "{player}, who is playing {id}"
    :singles_first(player, id) => "{player}, who has {id} to play first"
    :resting(player, until) => "{player}, who rests until {moment_text(until, as_of, local)}"
    :start_time(start) => "its start time, {moment_text(start, as_of, local)}"
    :suspended_first(id) => "{id}, which is suspended, to resume first"
    :no_court => courts_text(standing)
    :kept(court, id) => "{courts_text(standing)}, since {court} is kept for {id}"
  }
}

fn courts_text(standing: Standing) -> Text {
  if standing.fixture.courts is some(list) { list.join(" or ") } else { "a court" }
}

// A time on another day has its date, so that a mistyped one is seen.
fn moment_text(moment: Moment, as_of: Moment, local: Zone) -> Text {
  (date, clock) = (local.to_local(moment).date, clock_text(moment, local))
  if date == local.to_local(as_of).date { clock } else { "{date} {clock}" }
}

fn side_text(side: Side) -> Text {
  match side {
    :players(players) => players.join("/")
    :winner_of(id) => "the winner of {id}"
  }
}
