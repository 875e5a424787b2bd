// Compares the calls, and the reasons for waiting, with those of a referee who follows the day an
// event at a time, with a pencil.
import json
import zone { Zone }
import ./day { Call, Day, SideNumber }
import ./order { Fixture, Name, Order, Side }
import ./order_file
import ./report
import ./samples
import ./schedule

const courts: List<Text> = ["A", "B", "C"]

type State = to_play | on(Text) | stopped_on(Text) | won_by(List<Name>)

type Referee {
  play: Order,
  states: Map<Text, State>,
  closed: Set<Text> = Set(),
  rested_at: Map<Text, Int> = Map(),
  minute: Int = 0,
}

fn Referee.state(self, id: Str) -> State { @states.get(id) else panic("no such match") }

fn Referee.team(self, side: Side) -> List<Name> {
  match side {
    :players(players) => players
    :winner_of(id) => if @state(id) is :won_by(players) { players } else { [] }
  }
}

fn Referee.people(self, fixture: Fixture) -> List<Name> {
  @team(fixture.sides[0]) + @team(fixture.sides[1])
}

fn Referee.match_on(self, court: Str) -> Fixture? {
  @play.matches.first_where(fixture => @state(fixture.id) == :on(court))
}

fn Referee.is_available(self, player: Name) -> Bool {
  (@rested_at.get(player) else 0) <= @minute
    and not courts.any(court => @match_on(court) is some(fixture) and @people(fixture).has(player))
}

// The singles that a doubles has to let go first, from the top of the list down.
fn Referee.singles_ahead(self, fixture: Fixture) -> List<Fixture> {
  var ahead = List<Fixture>()
  for other in @play.matches {
    if fixture.kind != :doubles or other.id == fixture.id { break }
    is_shared = @people(other).any(player => @people(fixture).has(player))
    if is_shared and other.kind == :singles and @state(other.id) is not :won_by(_) {
      ahead.push(other)
    }
  }

  ahead
}

fn Referee.has_come(self, time: Moment) -> Bool { samples.at_minute(@minute) >= time }

// The courts that a match may have, best first.
fn Referee.wishes(self, fixture: Fixture) -> List<Text> {
  if fixture.courts is some(list) { return list }
  to_play = @play.matches.filter(other => @state(other.id) == :to_play)
  listed = to_play.filter_map(other => other.courts).flat_map(list => list)
  courts.sorted_by(court => listed.has(court))
}

fn Referee.choose(self) -> (Fixture, Text)? {
  free = courts.filter(court => not @closed.has(court) and @match_on(court) is none)
  stopped = @play.matches.filter(fixture => @state(fixture.id) is :stopped_on(_))
  left = stopped.flat_map(
    fixture => @wishes(fixture).filter(court => @state(fixture.id) == :stopped_on(court))
  )
  for fixture in stopped {
    allowed = @wishes(fixture).filter(court => free.has(court))
    if @state(fixture.id) is :stopped_on(own) and allowed.has(own) { return (fixture, own) }
    if allowed.first_where(court => not left.has(court)) is some(court) { return (fixture, court) }
  }

  if not stopped.is_empty() { return none }

  // Going down the list, the referee crosses off each court that's kept.
  var unkept = free
  for fixture in @play.matches {
    if @state(fixture.id) != :to_play { continue }
    is_ready = not (fixture.not_before is some(start) and not @has_come(start))
      and fixture.sides.all(side => not @team(side).is_empty())
      and @people(fixture).all(player => @is_available(player))
      and @singles_ahead(fixture).is_empty()
    if is_ready and @wishes(fixture).first_where(court => unkept.has(court)) is some(court) {
      return (fixture, court)
    }

    unkept.retain(court => not @is_keeping(fixture, court))
  }

  none
}

fn Referee.is_keeping(self, fixture: Fixture, court: Text) -> Bool {
  @state(fixture.id) == :to_play
    and (fixture.keep_from is some(from) and @has_come(from))
    and @wishes(fixture)[0] == court
}

type Reason = exactly(Text) | mentions(Text)

// Why a match waits, once every call that's due has been made.
fn Referee.reason(self, fixture: Fixture) -> Reason {
  if fixture.sides.any(side => @team(side).is_empty()) { return :mentions("the winner of") }
  people = @people(fixture)
  if courts.any(
    court => @match_on(court) is some(other) and @people(other).any(player => people.has(player))
  ) {
    return :mentions("who is playing")
  }

  is_new = @state(fixture.id) == :to_play
  if is_new and @singles_ahead(fixture).first() is some(singles) {
    shared = people.filter(player => @people(singles).has(player))
    return :exactly("{shared[0]}, who has {singles.id} to play first")
  }

  rested_at = people.filter_map(player => @rested_at.get(player)).max() else 0
  if is_new
      and fixture.not_before is some(start)
      and not @has_come(start)
      and samples.at_minute(rested_at) <= start {
    return :exactly("its start time, {report.clock_text(start, Zone.new_utc())}")
  }

  if rested_at > @minute { return :mentions("who rests until") }
  if is_new and @states.any((_, state) => state is :stopped_on(_)) {
    return :mentions("to resume first")
  }

  wanted = fixture.courts.map(list => list.join(" or ")) else "a court"
  for court in fixture.courts else courts {
    if is_new and not @closed.has(court) and @match_on(court) is none {
      keeper =
        @play.matches.first_where(other => @is_keeping(other, court)) else panic("{court} is idle")
      return :exactly("{wanted}, since {court} is kept for {keeper.id}")
    }
  }

  :exactly(wanted)
}

fn expect_reasons(referee: Referee, today: Day) {
  for rank, fixture in referee.play.matches {
    if referee.state(fixture.id) is :on(_) | :won_by(_) { continue }
    line = report.match_line(today, today.matches[rank], Zone.new_utc()).cut(';').0
    match referee.reason(fixture) {
      :exactly(reason) => expect line.cut_text("waiting for ").1 == reason
      :mentions(words) => expect line.contains(words)
    }
  }
}

type Pick = Int where 0 <= it < 12
type CourtIndex = Int where 0 <= it < 3
type Step = result(CourtIndex, SideNumber) | rain(CourtIndex) | dry(CourtIndex) | half_hour | minute

type HalfHours = Int where 0 <= it < 6

data Entry { is_doubles: Bool, picks: [Pick; 4] }

// What the file says of when and where a match is played.
data Terms { not_before: HalfHours?, list: [CourtIndex; 3]?, keep_from: HalfHours? }

fn with_terms(take play: Order, terms: [Terms; 16]) -> Order {
  for rank, edit fixture in play.matches {
    fixture.not_before = terms[rank].not_before.map(halves => samples.at_minute(30 * halves))
    fixture.courts = terms[rank].list.map(list => Set.of(list.map(at => courts[at])).keys())
    fixture.keep_from = if fixture.courts is none {
      none
    } else {
      terms[rank].keep_from.map(halves => samples.at_minute(30 * halves))
    }
  }

  order_file.parse(json.encode(play)) catch e { panic("a good file was refused: {e}") }
}

// Picks from 9 players, so that they clash, or else an earlier match. Skips what can't be played.
fn draw(entries: [Entry]) -> Order {
  var play = samples.order_of(["A", "B", "C"], [])
  for entry in entries {
    sides = [0, 2].map(at => {
      (pick, partner) = (entry.picks[at], entry.picks[at + 1])
      if pick >= 9 {
        ">M{partner % 4}"
      } else if entry.is_doubles {
        "P{pick}/P{partner}"
      } else {
        "P{pick}"
      }
    })

    var fixture = samples.singles("M{play.matches.size}", sides[0], sides[1])
    if entry.is_doubles { fixture.kind = :doubles }
    play = order_file.parse(json.encode(Order {
      ..play,
      matches: play.matches + [fixture],
    })) catch _ {
      continue
    }
  }

  play
}

test "the calls are the referee's" (entries: [Entry; 16], batches: [[Step; 3]; 16]) {
  follow_the_day([draw(entries)], batches)
}

// The file's terms are edited halfway through the day.
test "the calls are the referee's, with start times and show courts" (
  entries: [Entry; 16],
  editions: [[Terms; 16]; 2],
  batches: [[Step; 3]; 16],
) {
  play = draw(entries)
  follow_the_day(editions.map(terms => with_terms(play, terms)), batches)
}

// The events of a batch arrive together.
fn follow_the_day(editions: [Order], batches: [[Step; 3]; 16]) {
  var referee = Referee {
    play: editions[0],
    states: Map.of(editions[0].matches, fixture => (Text(fixture.id), State.to_play)),
  }

  var board = samples.dry_board(editions[0]), calls = List<Call>()
  for turn, batch in batches {
    play = editions[turn * editions.size / batches.size]
    referee.play = play
    while referee.choose() is some((fixture, court)) {
      call = schedule.next_call(Day(play, calls, board)) else panic("{fixture.id} wasn't called")
      expect call.match_id == fixture.id and call.court == court
      expect call.players() == referee.people(fixture)
      expect (call.purpose == :start) == (referee.state(fixture.id) == :to_play)
      calls.push(call)
      referee.states[fixture.id] = :on(court)
    }

    expect schedule.next_call(Day(play, calls, board)) is none
    expect_reasons(referee, Day(play, calls, board))
    for step in batch {
      match step {
        :result(at, winner) => {
          fixture = referee.match_on(courts[at]) else continue
          for player in referee.people(fixture) {
            referee.rested_at[player] = referee.minute
              + if fixture.kind == :singles { 60 } else { 30 }
          }

          referee.states[fixture.id] = :won_by(referee.team(fixture.sides[winner - 1]))
          samples.finish(edit board, fixture.id, winner)
        }
        :rain(at) => {
          if referee.match_on(courts[at]) is some(fixture) {
            referee.states[fixture.id] = :stopped_on(courts[at])
          }

          referee.closed.add(courts[at])
          samples.rain_on(edit board, courts[at])
        }
        :dry(at) => {
          referee.closed.swap_remove(courts[at])
          samples.reopen(edit board, courts[at])
        }
        :half_hour => referee.minute += 30
        :minute => referee.minute += 1
      }

      board.as_of = samples.at_minute(referee.minute)
    }
  }
}
