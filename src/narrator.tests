// Compares the warnings with those of a referee who watches the scorers correct a day.
import ./day { Call, Scoreboard, SideNumber }
import ./order { Name, Order, Rest }
import ./samples { doubles, singles }
import ./schedule

const courts: List<Text> = ["A", "B"]

fn draw() -> Order {
  matches = [
    singles("M0", "Ann", "Bea"),
    singles("M1", "Cat", "Dee"),
    singles("M2", ">M0", ">M1"),
    singles("M3", ">M2", "Eve"),
    doubles("M4", "Fay/Gil", "Hal/Ivy"),
    doubles("M5", "Jo/Kim", ">M4"),
  ]
  no_rest = Rest { after_singles: 0, after_doubles: 0 }
  Order { ..samples.order_of(["A", "B"], matches), rest_minutes: no_rest }
}

type Rank = Int where 0 <= it < 6
type CourtIndex = Int where 0 <= it < 2

// A result may be entered, corrected or withdrawn at any time.
type Step =
  | result(Rank, SideNumber)
  | withdraw(Rank)
  | rain(CourtIndex)
  | dry(CourtIndex)
  | shower(CourtIndex)  // It falls between two polls.
  | take_back(CourtIndex)

// What the referee has written down since a match's latest call.
data Card { call: Call, next_on_court: Text? = none, was_warned: Bool = false }

type Referee { play: Order, board: Scoreboard, cards: Map<Text, Card> = Map() }

fn Referee.hear(edit self, call: Call) {
  for _, edit card in @cards {
    if card.call.court == call.court and card.next_on_court is none {
      card.next_on_court = Text(call.match_id)
    }
  }

  @cards[call.match_id] = Card { call }
}

fn Referee.see(edit self, step: Step) {
  match step {
    :result(rank, winner) => samples.finish(edit @board, "M{rank}", winner)
    :withdraw(rank) => @board.results.retain((id, _) => id != "M{rank}")
    :rain(at) => samples.rain_on(edit @board, courts[at])
    :dry(at) => samples.reopen(edit @board, courts[at])
    :shower(at) => {
      samples.rain_on(edit @board, courts[at])
      samples.reopen(edit @board, courts[at])
    }
    :take_back(at) => if @board.courts.get(Name(courts[at]))?.stoppages != 0 {
      samples.take_back_stoppage(edit @board, courts[at])
    }
  }

  for _, edit card in @cards {
    court = @board.courts.get(card.call.court) else panic("no such court")
    if court.is_open and court.stoppages < card.call.stoppages { card.was_warned = true }
    if @board.results.has(card.call.match_id) { card.was_warned = false }
  }
}

// A place is its feeder's winner's, or failing that, it stays with those who were called.
fn Referee.holder(self, id: Str, side: Int) -> Text? {
  fixture = @play.matches.first_where(fixture => fixture.id == id) else panic("no such match")
  match fixture.sides[side] {
    :players(players) => players.join("/")
    :winner_of(feeder) => {
      if @board.results.get(feeder) is some(outcome)
          and @holder(feeder, outcome.winner - 1) is some(winner) {
        return winner
      }

      (try @cards.get(id)).call.sides[side].join("/")
    }
  }
}

fn Referee.warnings(self, id: Str) -> List<Text> {
  card = @cards.get(id) else return []
  var warnings = List<Text>()
  for side in 0..2 {
    called = card.call.sides[side].join("/")
    if @holder(id, side) is some(holder) and holder != called {
      warnings.push("place changed from {called} to {holder} since the call")
    }
  }

  if not @board.results.has(Name(id)) and card.next_on_court is some(other) {
    warnings.push("{card.call.court} has since been given to {other}")
  }

  court = @board.courts.get(card.call.court) else panic("no such court")
  if card.was_warned and court.is_open and court.stoppages <= card.call.stoppages {
    warnings.push("the court's count of stoppages has fallen, so a shower may be missed")
  }

  warnings
}

test "each match's line has just the referee's warnings" (steps: [Step; 40]) {
  var referee = Referee { play: draw(), board: samples.dry_board(draw()) }
  var voice = Narrator(Zone.new_utc()), calls = List<Call>()
  for step in steps {
    loop {
      today = Day(referee.play, calls, referee.board)
      voice.note(today, is_calling: false)
      for fixture in referee.play.matches {
        line = voice.latest.get(:fixture(fixture.id)) else panic("{fixture.id} wasn't shown")
        expect line.split_text("; ").map(part => Text(part))[1..] == referee.warnings(fixture.id)
      }

      call = schedule.next_call(today) else break
      calls.push(call)
      referee.hear(call)
    }

    referee.see(step)
  }
}
