// The two services, as they behave on a good day. A scene adds the failures.
import json
import server/scenarios { FakeResponse, PeerRequest, Peers }
import ./bulletin { Bulletin }
import ./day { Call, Scoreboard, SideNumber }
import ./order { Order }
import ./samples

pub shared type Club {
  pub play: Order,
  pub board: Scoreboard,
  pub calls: List<Call> = [],
  pub was_asked: Bool = false,
  raw_results: List<Text> = [],
  held_at: Moment? = none,
}

pub fn Club.new(play: Order) -> Club { Club { play, board: samples.dry_board(play) } }

pub Club is Peers {
  fn respond(edit self, request: PeerRequest) -> FakeResponse {
    expect request.header("cache-control") == "no-cache"  // A cached reply would be old news.
    if request.route[0] == "GET" { expect request.header("accept") == "application/json" }
    @was_asked = true
    @board.as_of = request.at
    if request.route.get(2) != @play.day { return FakeResponse { status: 404 } }
    match (request.peer[..], request.route) {
      ("scoring", ["GET", "days", _, "scoreboard"]) => FakeResponse {
        body: @board_json(@held_at else request.at),
      }
      ("announcer", ["GET", "days", _, "calls"]) => {
        after = request.query.get("after")?.to_int() else return FakeResponse { status: 400 }
        FakeResponse { body: `{"calls":` + json.encode(@calls[after..]) + "}" }
      }
      ("announcer", ["PUT", "days", _, "calls", number]) => {
        call = json.try_decode<Call>(request.body) else panic("the worker sent a bad call")
        expect number.to_int() == call.number and call.number <= @calls.size + 1
        if call.number > @calls.size { @announce(call) }
        FakeResponse { body: json.encode(@calls[call.number - 1]) }
      }
      else => FakeResponse { status: 404 }
    }
  }
}

pub fn Club.board_json(self, as_of: Moment) -> Text {
  results = @board.results.map((id, outcome) => "{json.quote(id)}:{json.encode(outcome)}")
  listed = json.RawJson.read_json("\{" + (@raw_results + results).join(",") + "}")
  json.encode(Bulletin { as_of, courts: @board.courts, results: listed else panic("bad JSON") })
}

// Checks the rules as the call is heard, however late that is.
fn Club.announce(edit self, call: Call) {
  for earlier in @calls {
    if earlier.match_id == call.match_id {
      expect call.purpose == :resume
      continue
    }

    shares_player = call.players().any(player => earlier.players().has(player))
    if @board.results.get(earlier.match_id) is some(outcome) {
      rest = if earlier.sides[0].size == 1 { 60m } else { 30m }
      expect not shares_player or @board.as_of >= outcome.ended_at + rest
    } else {
      expect not shares_player
      if @latest_call(earlier.match_id) == earlier and not @was_rained_on(earlier) {
        expect earlier.court != call.court
      }
    }
  }

  fixture = @play.matches.first_where(listed => listed.id == call.match_id) else panic("no match")
  if fixture.courts is some(list) { expect list.has(call.court) }
  if call.purpose == :start and fixture.not_before is some(start) { expect @board.as_of >= start }
  if call.purpose == :resume {
    expect @latest_call(call.match_id) is some(latest) and @was_rained_on(latest)
  }

  @calls.push(call)
}

fn Club.latest_call(self, id: Str) -> Call? { @calls.last_where(call => call.match_id == id) }

fn Club.was_rained_on(self, call: Call) -> Bool {
  @board.courts.get(call.court) is some(court) and court.stoppages > call.stoppages
}

pub fn Club.heard(self) -> Text {
  @calls.map(call => "{call.purpose.name} {call.match_id} on {call.court}").join(", ")
}

pub fn Club.finish(edit self, id: Str, winner: SideNumber, now: Moment, is_walkover: Bool = false) {
  @board.as_of = now
  samples.finish(edit @board, id, winner, is_walkover)
}

// Lists any JSON at all as a result, even under an id that has one already.
pub fn Club.add_raw_result(edit self, id: Str, value: Str) {
  @raw_results.push("{json.quote(id)}:{value}")
}

pub fn Club.withdraw(edit self, id: Str) { @board.results.retain((listed, _) => listed != id) }

pub fn Club.clear_raw_results(edit self) { @raw_results.clear() }

// The scoreboard's clock stands at this time from now on.
pub fn Club.hold_clock(edit self, as_of: Moment) { @held_at = as_of }

pub fn Club.change_order(edit self, play: Order) {
  @play = play
  @board = samples.dry_board(play)
}

// The file is edited partway through the day.
pub fn Club.amend_order(edit self, play: Order) { @play = play }

pub fn Club.rain_on(edit self, court: Str) { samples.rain_on(edit @board, court) }

pub fn Club.reopen(edit self, court: Str) { samples.reopen(edit @board, court) }

pub fn Club.take_back_stoppage(edit self, court: Str) {
  samples.take_back_stoppage(edit @board, court)
}

pub fn Club.add_call(edit self, call: Call) { @calls.push(call) }

// Ends every match that's being played.
pub fn Club.finish_all(edit self, now: Moment) {
  for call in copy @calls {
    is_playing = @latest_call(call.match_id) == call and not @was_rained_on(call)
    if is_playing and not @board.results.has(call.match_id) { @finish(call.match_id, 1, now) }
  }
}
