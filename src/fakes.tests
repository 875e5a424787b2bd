// The two services, as they behave on a good day. A scene adds the failures.
import json
import server/scenarios { FakeResponse, PeerRequest, Peers }
import ./day { Call, Scoreboard, SideNumber }
import ./order { Order }
import ./samples

pub shared type Club { pub play: Order, pub board: Scoreboard, pub calls: List<Call> = [] }

pub fn Club.new(play: Order) -> Club { Club { play, board: samples.dry_board(play) } }

pub Club is Peers {
  fn respond(edit self, request: PeerRequest) -> FakeResponse {
    @board.as_of = request.at
    if request.route.get(2) != @play.day { return FakeResponse { status: 404 } }
    match (request.peer[..], request.route) {
      ("scoring", ["GET", "days", _, "scoreboard"]) => FakeResponse { body: json.encode(@board) }
      ("announcer", ["GET", "days", _, "calls"]) => {
        after = request.query.get("after")?.to_int() else return FakeResponse { status: 400 }
        FakeResponse { body: `{"calls":` + json.encode(@calls[after..]) + "}" }
      }
      else => FakeResponse { status: 404 }
    }
  }
}

pub fn Club.finish(edit self, id: Str, winner: SideNumber, now: Moment) {
  @board.as_of = now
  samples.finish(edit @board, id, winner)
}

pub fn Club.rain_on(edit self, court: Str) { samples.rain_on(edit @board, court) }

pub fn Club.add_call(edit self, call: Call) { @calls.push(call) }
