// These tests run the real main against fakes of both services, on a simulated network and clock.
// Each begins at 09:00 UTC. This file sets the scene and tries an ordinary day, and scenes/ has a
// file for each other subject.
import json
import time
import server/scenarios {
  Behavior, CommandResult, Peers, move_clock, peer_address, run_command, set_peer_behavior,
  start_command, wait, write_file,
}
import ./fakes { Club }
import ./samples { first_call }

pub const example: [u8] = embed "../example/day.json"

pub fn example_order() -> Order {
  order_file.parse(example) catch _ { panic("the example is valid") }
}

with scenarios
with Peers = Club(example_order())

// ## Setting the scene

pub fn at_the_club_in(time_zone: Str, scene: fn()) {
  variables: [Str] = [
    "TZ={time_zone}",
    "SCORING_URL={peer_address("scoring")}",
    "ANNOUNCER_URL={peer_address("announcer")}",
  ]
  scenarios.run(main, autostart: false, settings: variables, files: [("day.json", example)], scene)
}

pub fn at_the_club(scene: fn()) { at_the_club_in("UTC", scene) }

// Neither service's address is set.
pub fn without_services(scene: fn()) {
  scenarios.run(main, autostart: false, files: [("day.json", example)], scene)
}

// Takes the place of the example, in day.json and at the services.
pub fn use_order(play: Order) {
  write_file("day.json", json.encode(play))
  Peers.change_order(play)
}

// Sets how the announcer takes the example's calls. Reading its list still works.
pub fn set_announcing(behavior: Behavior) {
  set_peer_behavior("announcer", Behavior { ..behavior, path: "/days/riverside-saturday/calls/" })
}

// A time of day on 2027-06-12, in UTC.
pub fn utc(clock: Str) -> Moment { time.parse("2027-06-12T{clock}Z") else panic("not a time") }

pub fn set_clock(clock: Str) { move_clock(utc(clock) - Clock.now()) }

// The worker's next polls have just this `as_of`.
pub fn poll_at(clock: Str, days_later: Int = 0) {
  as_of = utc(clock) + 24h * days_later
  move_clock(as_of - Clock.now())
  Peers.hold_clock(as_of)
  wait(10s)
}

// ## Reading the output

pub fn failed_with(exit_code: Int, message: Str) -> CommandResult {
  CommandResult { exit_code, stderr: "order-of-play: {message}\n" }
}

// The latest line that `run` printed for a match, without its time.
pub fn latest_line(output: Str, id: Str) -> Text {
  line = output.lines().last_where(line => line[6..].starts_with("{id}: ")) else return "none"
  line[6..]
}

pub fn status_has(line: Str) -> Bool { run_command("status day.json").stdout.lines().has(line) }

// Both `run` and `status` have these lines.
pub fn expect_lines(output: Str, lines: [Str]) {
  for line in lines {
    expect latest_line(output, line.cut(':').0) == line and status_has(line)
  }
}

// ## An ordinary day

test "status shows every court and match, and calls nobody" {
  at_the_club(() => {
    Peers.add_call(first_call("SF1", "Centre", "Ann", "Bea"))
    Peers.finish("SF1", 2, Clock.now())
    Peers.rain_on("Centre")
    expect run_command("status day.json") == CommandResult {
      stdout: """
        As of 09:00
        Centre: closed
        Court 2: open
        SF1: won by Bea
        SF2: ready to be called
        F: waiting for the winner of SF2
        D: waiting for Bea, who has F to play first

        """,
    }

    expect Peers.calls.size == 1
  })
}

test "a day with rain, as the referee sees it" {
  at_the_club(() => {
    runner = start_command("run day.json --poll 20s")
    wait(70s)
    Peers.finish("SF1", 1, Clock.now())
    wait(1m)
    Peers.rain_on("Centre")
    Peers.rain_on("Court 2")
    wait(1m)
    Peers.reopen("Centre")
    wait(1m)
    Peers.finish("SF2", 2, Clock.now())
    wait(55m)
    wait(6m)
    Peers.reopen("Court 2")
    wait(1m)
    Peers.finish("D", 1, Clock.now())
    Peers.finish("F", 2, Clock.now())
    expect runner.wait_for_exit(1m) == 0
    expect runner.stderr() == ""
    expect runner.stdout() == """
      09:00 Centre: open
      09:00 Court 2: open
      09:00 SF1: called to Centre (Ann v Bea)
      09:00 SF2: called to Court 2 (Cat v Dee)
      09:00 F: waiting for the winner of SF1
      09:00 D: waiting for Bea, who is playing SF1
      09:01 SF1: won by Ann
      09:01 F: waiting for the winner of SF2
      09:01 D: waiting for Bea, who rests until 10:01
      09:02 Centre: closed
      09:02 Court 2: closed
      09:02 SF2: suspended on Court 2, waiting for a court
      09:03 Centre: open
      09:03 SF2: suspended on Court 2, ready to be called
      09:03 SF2: called back to Centre (Cat v Dee)
      09:04 SF2: won by Dee
      09:04 F: waiting for Dee, who rests until 10:04
      10:01 D: called to Centre (Bea/Eve v Fay/Gil)
      10:04 F: waiting for a court
      10:05 Court 2: open
      10:05 F: called to Court 2 (Ann v Dee)
      10:06 F: won by Dee
      10:06 D: won by Bea/Eve
      Every match has a result.

      """
  })
}
