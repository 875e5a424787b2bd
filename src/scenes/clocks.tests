// A scoreboard is out of date, or its clock has stopped.
import server/scenarios {
  Behavior, Peers, move_clock, run_command, set_peer_behavior, start_command, wait,
}
import ../fakes { Club }
import ../main { at_the_club, example_order, use_order }
import ../samples { order_of, singles, two_matches_on_one_court }

with scenarios
with Peers = Club(example_order())

test "a scoreboard from before the rain is ignored" {
  at_the_club(() => {
    dry = Peers.board_json(Clock.now() - 1m)
    Peers.rain_on("Centre")
    Peers.rain_on("Court 2")
    runner = start_command("run day.json")
    wait(2s)
    set_peer_behavior("scoring", Behavior { body: dry })
    wait(1m)
    expect Peers.heard() == ""
    expect runner.stderr().contains("its scoreboard is older than the last one")
  })
}

type Tenths = Int where 1 <= it < 40
type Seconds = Int where 6 <= it <= 7200

// A machine that sleeps stops its timers, so only its date shows how long it was away.
test "whenever the machine sleeps during the reads, the call allows for the rain it missed" (
  awake: Tenths,
  asleep: Seconds,
) {
  at_the_club(() => {
    for peer in ["scoring", "announcer"] { set_peer_behavior(peer, Behavior { delay: 2s }) }
    _ = start_command("run day.json")
    wait(100ms * awake)
    move_clock(1s * asleep)
    Peers.rain_on("Centre")
    wait(20s)
    expect Peers.heard() == "start SF1 on Court 2"
  })
}

// ## A clock that stops

const stopped_clock: Str =
  "trouble with the scoring service: its clock has stopped; will keep trying"

test "a scoreboard whose clock has stood for over a minute is unusable until it moves" {
  at_the_club(() => {
    use_order(two_matches_on_one_court())
    ten = Clock.now() + 1h
    Peers.hold_clock(ten)
    runner = start_command("run day.json --poll 5s")
    wait(50s)
    expect Peers.heard() == "start M1 on A" and runner.stderr() == ""

    wait(20s)
    expect runner.stderr() == "09:01 {stopped_clock}\n"

    Peers.finish("M1", 1, ten)
    wait(1m)
    expect Peers.heard() == "start M1 on A"
    expect run_command("status day.json").stdout.lines().has("M2: ready to be called")

    Peers.hold_clock(ten - 1s)  // It has to move forward.
    wait(10s)
    Peers.hold_clock(ten + 1s)
    wait(10s)
    expect Peers.heard() == "start M1 on A, start M2 on A"
    expect runner.stderr().lines()
      == ["09:01 {stopped_clock}", "09:02 the scoring service is answering again"]
  })
}

test "putting the worker's date back neither hides a stopped clock nor excuses one" {
  (first_move, pause) = each((-1h, 70s), (1h, 10s))
  at_the_club(() => {
    use_order(two_matches_on_one_court())
    Peers.hold_clock(Clock.now())
    runner = start_command("run day.json")
    wait(2s)
    move_clock(first_move)
    wait(pause)
    move_clock(-1h)
    Peers.finish("M1", 1, Clock.now())
    wait(10s)
    expect Peers.heard() == "start M1 on A"
    expect runner.stderr().lines().map(line => line[6..]) == [stopped_clock]
  })
}

type Tick = Int where 0 <= it < 4

data Poll { tick: Tick?, is_malformed: Bool, is_after_sleep: Bool }

// The court is cleared before each poll, so that a call is due if the scoreboard can be used. Its
// clock stands, or jumps either way, and even a reply that's refused shows what time it has.
test "whatever the scoreboard's clock does, calls go out just while it hasn't stood for a minute" (
  polls: [Poll; 12],
) {
  at_the_club(() => {
    use_order(order_of(["A"], List.filled_by(13, at => singles("M{at}", "P{at}", "Q{at}"))))
    start = Clock.now()
    var tick = 0, seconds = 0, first_given = Map<Int, Int>(), lowest_usable = 0, call_count = 0
    for at, poll in polls {
      tick = poll.tick else tick
      Peers.hold_clock(start + 1s * tick)
      Peers.clear_raw_results()
      if poll.is_malformed { Peers.add_raw_result("M12", "null") }
      Peers.finish_all(start)
      if poll.is_after_sleep {
        move_clock(30s)
        seconds += 30
      }

      if at == 0 { _ = start_command("run day.json --poll 25s") }
      wait(if at == 0 { 10s } else { 25s })
      seconds += 25
      if seconds - first_given.get_or_insert(tick, seconds) > 60 {
        lowest_usable = max(lowest_usable, tick + 1)
      }

      if tick >= lowest_usable and not poll.is_malformed {
        lowest_usable = tick
        call_count += 1
      }

      expect Peers.calls.size == call_count
    }
  })
}
