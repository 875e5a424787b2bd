// These tests run the real main against fakes of both services, on a simulated network and clock.
// Each begins at 09:00 UTC. This file sets the scene and tries an ordinary day, and scenes/ has a
// file for each other subject.
import json
import sim
import time
import unix
import server/scenarios {
  Behavior, CommandResult, Peers, move_clock, peer_address, run_command, set_peer,
  set_peer_behavior, start_command, wait, write_file,
}
import ./day
import ./fakes { Club }
import ./samples { first_call, order_of, singles, two_matches_on_one_court }

pub const example: [u8] = embed "../example/day.json"

pub fn example_order() -> Order {
  order.parse(example) catch _ { panic("the example is valid") }
}

with scenarios
with Peers = Club(example_order())

// ## Setting the scene

pub fn at_the_club_in(time_zone: Str, scene: fn()) {
  variables: [Str] = [
    "TZ={time_zone}",
    "SCORING_URL={peer_address("scoring")}",
    "ANNOUNCER_URL={peer_address("announcer")}",
  ]
  scenarios.run(main, autostart: false, settings: variables, files: [("day.json", example)], scene)
}

pub fn at_the_club(scene: fn()) { at_the_club_in("UTC", scene) }

// Neither service's address is set.
pub fn without_services(scene: fn()) {
  scenarios.run(main, autostart: false, files: [("day.json", example)], scene)
}

// Takes the place of the example, in day.json and at the services.
pub fn use_order(play: Order) {
  write_file("day.json", json.encode(play))
  Peers.change_order(play)
}

// Sets how the announcer takes the example's calls. Reading its list still works.
pub fn set_announcing(behavior: Behavior) {
  set_peer_behavior("announcer", Behavior { ..behavior, path: "/days/riverside-saturday/calls/" })
}

// A time of day on 2027-06-12, in UTC.
pub fn utc(clock: Str) -> Moment { time.parse("2027-06-12T{clock}Z") else panic("not a time") }

pub fn set_clock(clock: Str) { move_clock(utc(clock) - Clock.now()) }

// The worker's next polls have just this `as_of`.
pub fn poll_at(clock: Str, days_later: Int = 0) {
  as_of = utc(clock) + 24h * days_later
  move_clock(as_of - Clock.now())
  Peers.hold_clock(as_of)
  wait(10s)
}

// ## Reading the output

pub fn failed_with(exit_code: Int, message: Str) -> CommandResult {
  CommandResult { exit_code, stderr: "order-of-play: {message}\n" }
}

// The latest line that `run` printed for a match, without its time.
pub fn latest_line(output: Str, id: Str) -> Text {
  line = output.lines().last_where(line => line[6..].starts_with("{id}: ")) else return "none"
  line[6..]
}

pub fn status_has(line: Str) -> Bool { run_command("status day.json").stdout.lines().has(line) }

// Both `run` and `status` have these lines.
pub fn expect_lines(output: Str, lines: [Str]) {
  for line in lines {
    expect latest_line(output, line.cut(':').0) == line and status_has(line)
  }
}

// ## An ordinary day

test "status shows every court and match, and calls nobody" {
  at_the_club(() => {
    Peers.add_call(first_call("SF1", "Centre", "Ann", "Bea"))
    Peers.finish("SF1", 2, Clock.now())
    Peers.rain_on("Centre")
    expect run_command("status day.json") == CommandResult {
      stdout: """
        As of 09:00
        Centre: closed
        Court 2: open
        SF1: won by Bea
        SF2: ready to be called
        F: waiting for the winner of SF2
        D: waiting for Bea, who has F to play first

        """,
    }

    expect Peers.calls.size == 1
  })
}

test "a day with rain, as the referee sees it" {
  at_the_club(() => {
    runner = start_command("run day.json --poll 20s")
    wait(70s)
    Peers.finish("SF1", 1, Clock.now())
    wait(1m)
    Peers.rain_on("Centre")
    Peers.rain_on("Court 2")
    wait(1m)
    Peers.reopen("Centre")
    wait(1m)
    Peers.finish("SF2", 2, Clock.now())
    wait(55m)
    wait(6m)
    Peers.reopen("Court 2")
    wait(1m)
    Peers.finish("D", 1, Clock.now())
    Peers.finish("F", 2, Clock.now())
    expect runner.wait_for_exit(1m) == 0
    expect runner.stderr() == ""
    expect runner.stdout() == """
      09:00 Centre: open
      09:00 Court 2: open
      09:00 SF1: called to Centre (Ann v Bea)
      09:00 SF2: called to Court 2 (Cat v Dee)
      09:00 F: waiting for the winner of SF1
      09:00 D: waiting for Bea, who is playing SF1
      09:01 SF1: won by Ann
      09:01 F: waiting for the winner of SF2
      09:01 D: waiting for Bea, who rests until 10:01
      09:02 Centre: closed
      09:02 Court 2: closed
      09:02 SF2: suspended on Court 2, waiting for a court
      09:03 Centre: open
      09:03 SF2: suspended on Court 2, ready to be called
      09:03 SF2: called back to Centre (Cat v Dee)
      09:04 SF2: won by Dee
      09:04 F: waiting for Dee, who rests until 10:04
      10:01 D: called to Centre (Bea/Eve v Fay/Gil)
      10:04 F: waiting for a court
      10:05 Court 2: open
      10:05 F: called to Court 2 (Ann v Dee)
      10:06 F: won by Dee
      10:06 D: won by Bea/Eve
      Every match has a result.

      """
  })
}

test "a count of stoppages that falls earns no call, and holds nobody up" {
  at_the_club(() => {
    Peers.rain_on("Centre")
    Peers.reopen("Centre")
    runner = start_command("run day.json --poll 10m")
    wait(1m)
    Peers.take_back_stoppage("Centre")
    Peers.rain_on("Court 2")
    Peers.reopen("Court 2")
    wait(10m)
    expect Peers.heard() == "start SF1 on Centre, start SF2 on Court 2, resume SF2 on Court 2"
    expect runner.stdout()
      .lines()
      .has(
        "09:10 SF1: called to Centre (Ann v Bea); the court's count of stoppages has fallen, so a shower may be missed"
      )
  })
}

// Against a scoreboard from during the rain, the other worker's call would look interrupted.
test "a match that another worker calls back between the two reads isn't called again" {
  at_the_club(() => {
    start = first_call("SF1", "Centre", "Ann", "Bea")
    Peers.add_call(start)
    Peers.rain_on("Centre")
    for peer in ["scoring", "announcer"] { set_peer(peer, :slow(2s)) }
    _ = start_command("run day.json")
    wait(3s)
    Peers.reopen("Centre")
    Peers.add_call(day.Call { ..start, number: 2, purpose: :resume, stoppages: 1 })
    wait(1m)
    expect Peers.heard() == "start SF1 on Centre, resume SF1 on Centre, start SF2 on Court 2"
  })
}

test "a called match says that its place has changed, when its feeder is corrected" {
  ladder = [singles("M1", "Ann", "Bea"), singles("M2", ">M1", "Cat"), singles("M3", ">M2", "Dee")]
  at_the_club(() => {
    use_order(order_of(["A", "B"], ladder))
    runner = start_command("run day.json --poll 5m")
    wait(1h)
    first_ended_at = Clock.now()
    Peers.finish("M1", 1, first_ended_at)
    wait(70m)
    expect latest_line(runner.stdout(), "M2") == "M2: called to A (Ann v Cat)"

    Peers.finish("M1", 2, first_ended_at)
    wait(20m)
    playing = "M2: called to A (Ann v Cat); place changed from Ann to Bea since the call"
    expect latest_line(runner.stdout(), "M2") == playing and status_has(playing)
    expect Peers.heard() == "start M1 on A, start M2 on A"

    Peers.finish("M2", 1, Clock.now())
    wait(61m)
    finished = "M2: won by Bea; place changed from Ann to Bea since the call"
    expect latest_line(runner.stdout(), "M2") == finished and status_has(finished)
    expect latest_line(runner.stdout(), "M3") == "M3: called to A (Bea v Dee)"
  })
}

test "a match whose result is withdrawn says who has been given its court" {
  at_the_club(() => {
    use_order(two_matches_on_one_court())
    Peers.add_raw_result("X", "null")
    runner = start_command("run day.json")
    wait(2s)
    Peers.finish("M1", 1, Clock.now())
    wait(10s)
    Peers.withdraw("M1")
    wait(10s)
    expect Peers.heard() == "start M1 on A, start M2 on A" and runner.stderr() == ""

    lines: List<Text> = [
      "M1: called to A (Ann v Bea); A has since been given to M2",
      "M2: called to A (Cat v Dee)",
    ]
    expect [latest_line(runner.stdout(), "M1"), latest_line(runner.stdout(), "M2")] == lines
    expect lines.all(line => status_has(line))
  })
}

test "the warning of a fallen count outlasts the shower that it warns of, until a call back" {
  at_the_club(() => {
    use_order(two_matches_on_one_court())
    Peers.rain_on("A")
    Peers.reopen("A")
    runner = start_command("run day.json")
    wait(2s)
    Peers.take_back_stoppage("A")
    wait(10s)
    warned = "M1: called to A (Ann v Bea); the court's count of stoppages has fallen, so a shower may be missed"
    expect latest_line(runner.stdout(), "M1") == warned and status_has(warned)

    Peers.rain_on("A")
    wait(10s)
    expect latest_line(runner.stdout(), "M1") == "M1: suspended on A, waiting for a court"

    Peers.reopen("A")
    wait(10s)
    expect Peers.heard() == "start M1 on A"
    expect latest_line(runner.stdout(), "M1") == warned
    expect status_has("M1: called to A (Ann v Bea)")

    Peers.rain_on("A")
    wait(10s)
    Peers.reopen("A")
    wait(10s)
    expect Peers.heard() == "start M1 on A, resume M1 on A"
    expect latest_line(runner.stdout(), "M1") == "M1: called back to A (Ann v Bea)"
  })
}

test "a call whose reply is lost, late or garbled is announced once" {
  fault =
    each(Behavior { delay: 20s }, Behavior { response: :late(12s) }, Behavior { body: "<html>" })
  at_the_club(() => {
    set_announcing(fault)
    runner = start_command("run day.json")
    wait(2m)
    expect Peers.heard() == "start SF1 on Centre, start SF2 on Court 2"
    expect runner.stderr().contains("SF1's call is unconfirmed")

    runner.signal(:term)
    expect runner.wait_for_exit(1s) == 0
    expect not runner.stderr().contains("may have been")
  })
}

test "a call that lands after the worker has chosen another court is the one that stands" {
  at_the_club(() => {
    set_announcing(Behavior { response: :late(8s) })
    runner = start_command("run day.json")
    wait(2s)
    Peers.rain_on("Centre")
    wait(5s)
    set_announcing(Behavior {})
    wait(1m)
    expect Peers.heard() == "start SF1 on Centre, resume SF1 on Court 2"
    expect runner.stdout().contains("SF1: suspended on Centre")
  })
}

test "when another worker takes a number first, its call is the one that stands" {
  at_the_club(() => {
    set_announcing(Behavior { response: :slow(2s) })
    runner = start_command("run day.json")
    wait(1s)
    Peers.add_call(first_call("SF2", "Centre", "Cat", "Dee"))
    wait(1m)
    expect Peers.heard() == "start SF2 on Centre, start SF1 on Court 2"
    expect runner.stdout().lines().filter(line => line.contains("called to"))
      == ["09:00 SF2: called to Centre (Cat v Dee)", "09:00 SF1: called to Court 2 (Ann v Bea)"]
  })
}

test "a stop reports each call that may have been announced" {
  signal = each(unix.SignalKind.int, :term, :hup)
  at_the_club(() => {
    set_announcing(Behavior { response: :stall })
    runner = start_command("run day.json")
    wait(15s)
    Peers.rain_on("Centre")
    wait(7s)  // The third attempt is still under way.
    runner.signal(signal)
    expect runner.wait_for_exit(1s) == 1
    expect runner.stderr().lines()[1..] == [
      "unconfirmed: SF1 may have been called to Centre (Ann v Bea), as call 1",
      "unconfirmed: SF1 may have been called to Court 2 (Ann v Bea), as call 1",
      "order-of-play: the announcer didn't confirm every call",
    ]
  })
}

test "a closed pipe stops the worker, which still reports its call in doubt" {
  at_the_club(() => {
    set_announcing(Behavior { response: :status(500) })
    runner = start_command("run day.json")
    wait(2s)
    runner.close_output()
    Peers.rain_on("Court 2")
    expect runner.wait_for_exit(10s) == 1
    expect runner.stderr().contains("unconfirmed: SF1 may have been called to Centre")
  })
}

test "a call is shown as soon as it's confirmed, even if the scoring service then stalls" {
  at_the_club(() => {
    set_announcing(Behavior { response: :slow(2s) })
    runner = start_command("run day.json")
    wait(1s)
    set_peer("scoring", :stall)
    wait(2s)
    expect runner.stdout().lines().last() == "09:00 SF1: called to Centre (Ann v Bea)"
  })
}

// It leaves the unconfirmed list, so the referee has to hear of it some other way.
test "a call in doubt that turns up in the announcer's list is shown, with no new scoreboard" {
  at_the_club(() => {
    set_announcing(Behavior { response: :late(3s) })
    runner = start_command("run day.json")
    wait(2s)
    expect runner.stdout().lines().has("09:00 SF1: ready to be called")

    set_peer("scoring", :down)
    wait(10s)
    runner.signal(:term)
    expect runner.wait_for_exit(1s) == 0
    expect runner.stdout().lines().has("09:00 SF1: called to Centre (Ann v Bea)")
  })
}

test "a call that's still unconfirmed at the end of the day is reported" {
  at_the_club(() => {
    set_announcing(Behavior { response: :status(500) })
    runner = start_command("run day.json")
    wait(2s)
    for id in ["SF1", "SF2", "F", "D"] { Peers.finish(id, 1, Clock.now()) }
    expect runner.wait_for_exit(1m) == 1
    expect runner.stderr().contains("unconfirmed: SF1 may have been called to Centre")
  })
}

test "a worker that's started again carries on, and remembers who is resting" {
  at_the_club(() => {
    first = start_command("run day.json")
    wait(1m)
    first.signal(:int)
    expect first.wait_for_exit(1s) == 0
    expect first.stdout().ends_with("Stopped. Run the same command to carry on.\n")

    Peers.finish("SF1", 1, Clock.now())
    second = start_command("run day.json")
    wait(1m)
    expect Peers.heard() == "start SF1 on Centre, start SF2 on Court 2"
    expect second.stdout().contains("D: waiting for Bea, who rests until 10:01")
  })
}

// Both semi-finals are under way when rain closes every court, and only one of them reopens.
fn morning() {
  wait(12s)
  Peers.rain_on("Centre")
  Peers.rain_on("Court 2")
  wait(6s)
  Peers.reopen("Court 2")
  wait(12s)
  Peers.finish_all(Clock.now())
  wait(6s)
}

fn play_out_the_day() {
  runner = start_command("run day.json --poll 20m")
  for _ in 0..8 {
    wait(45m)
    Peers.finish_all(Clock.now())
  }

  expect runner.wait_for_exit(1m) == 0
  starts = Peers.calls.filter(call => call.purpose == :start)
  expect starts.map(call => call.match_id).sorted() == ["D", "F", "SF1", "SF2"]
}

test "whatever fails, each match is started once" {
  at_the_club(() => {
    simulate(() => {
      runner = start_command("run day.json")
      morning()
      runner.signal(:kill)
    })

    play_out_the_day()
  })
}

test "two workers at once, with flaky services, start each match once" {
  at_the_club(() => {
    for peer in ["scoring", "announcer"] { set_peer(peer, :flaky(20)) }
    simulate(only: [], () => {
      runners = [0, 1].map(_ => start_command("run day.json --poll 2s"))
      morning()
      for runner in runners { runner.signal(:kill) }
    })

    for peer in ["scoring", "announcer"] { set_peer(peer, :ok) }
    play_out_the_day()
  })
}

// This one is short, so that many more orders of the two workers' requests are tried.
test "two workers that race for the first calls make each of them once" {
  at_the_club(() => {
    runners = simulate(only: [], () => {
      sim.set_max_delay(10ms)  // Otherwise one may be held at its file until the race is over.
      started = [0, 1].map(_ => start_command("run day.json"))
      wait(2s)
      started
    })

    expect Peers.heard() == "start SF1 on Centre, start SF2 on Court 2"
    for runner in runners {
      runner.signal(:term)
      expect runner.wait_for_exit(1s) == 0
      expect runner.stderr() == ""
    }
  })
}

test "each call that's ever heard was reported, as made or as unconfirmed" {
  at_the_club(() => {
    set_peer("announcer", :flaky(40))
    runner = simulate(only: [], () => {
      started = start_command("run day.json --poll 1s")
      wait(1s * (1 + Sim.below(12)))

      // The simulator may still be holding it at its file, where a signal ends it as usual.
      while not Peers.was_asked { wait(100ms) }
      started.signal(:term)
      expect started.wait_for_exit(1s) is some(0 | 1)
      started
    })

    wait(1m)
    for call in Peers.calls {
      expect runner.stdout().contains("{call.match_id}: called to {call.court}")
        or runner.stderr().contains("{call.match_id} may have been called to {call.court}")
    }
  })
}
