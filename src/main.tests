// These tests run the real main against fakes of both services, on a simulated network and clock.
// Each begins at 09:00 UTC. This file sets the scene and tries an ordinary day, and scenes/ has a
// file for each other subject.
import json
import sim
import time
import unix
import server/scenarios {
  Behavior, CommandResult, Peers, move_clock, peer_address, run_command, set_peer,
  set_peer_behavior, start_command, wait, write_file,
}
import ./day
import ./fakes { Club }
import ./samples {
  doubles, first_call, keeping, only_on, order_of, semi_finalists_in_doubles, singles, starting_at,
  two_matches_on_one_court,
}

pub const example: [u8] = embed "../example/day.json"

pub fn example_order() -> Order {
  order.parse(example) catch _ { panic("the example is valid") }
}

with scenarios
with Peers = Club(example_order())

// ## Setting the scene

pub fn at_the_club_in(time_zone: Str, scene: fn()) {
  variables: [Str] = [
    "TZ={time_zone}",
    "SCORING_URL={peer_address("scoring")}",
    "ANNOUNCER_URL={peer_address("announcer")}",
  ]
  scenarios.run(main, autostart: false, settings: variables, files: [("day.json", example)], scene)
}

pub fn at_the_club(scene: fn()) { at_the_club_in("UTC", scene) }

// Neither service's address is set.
pub fn without_services(scene: fn()) {
  scenarios.run(main, autostart: false, files: [("day.json", example)], scene)
}

// Takes the place of the example, in day.json and at the services.
pub fn use_order(play: Order) {
  write_file("day.json", json.encode(play))
  Peers.change_order(play)
}

// Sets how the announcer takes the example's calls. Reading its list still works.
pub fn set_announcing(behavior: Behavior) {
  set_peer_behavior("announcer", Behavior { ..behavior, path: "/days/riverside-saturday/calls/" })
}

// A time of day on 2027-06-12, in UTC.
pub fn utc(clock: Str) -> Moment { time.parse("2027-06-12T{clock}Z") else panic("not a time") }

pub fn set_clock(clock: Str) { move_clock(utc(clock) - Clock.now()) }

// The worker's next polls have just this `as_of`.
pub fn poll_at(clock: Str, days_later: Int = 0) {
  as_of = utc(clock) + 24h * days_later
  move_clock(as_of - Clock.now())
  Peers.hold_clock(as_of)
  wait(10s)
}

// ## Reading the output

pub fn failed_with(exit_code: Int, message: Str) -> CommandResult {
  CommandResult { exit_code, stderr: "order-of-play: {message}\n" }
}

// The latest line that `run` printed for a match, without its time.
pub fn latest_line(output: Str, id: Str) -> Text {
  line = output.lines().last_where(line => line[6..].starts_with("{id}: ")) else return "none"
  line[6..]
}

pub fn status_has(line: Str) -> Bool { run_command("status day.json").stdout.lines().has(line) }

// Both `run` and `status` have these lines.
pub fn expect_lines(output: Str, lines: [Str]) {
  for line in lines {
    expect latest_line(output, line.cut(':').0) == line and status_has(line)
  }
}

// ## An ordinary day

test "status shows every court and match, and calls nobody" {
  at_the_club(() => {
    Peers.add_call(first_call("SF1", "Centre", "Ann", "Bea"))
    Peers.finish("SF1", 2, Clock.now())
    Peers.rain_on("Centre")
    expect run_command("status day.json") == CommandResult {
      stdout: """
        As of 09:00
        Centre: closed
        Court 2: open
        SF1: won by Bea
        SF2: ready to be called
        F: waiting for the winner of SF2
        D: waiting for Bea, who has F to play first

        """,
    }

    expect Peers.calls.size == 1
  })
}

test "a day with rain, as the referee sees it" {
  at_the_club(() => {
    runner = start_command("run day.json --poll 20s")
    wait(70s)
    Peers.finish("SF1", 1, Clock.now())
    wait(1m)
    Peers.rain_on("Centre")
    Peers.rain_on("Court 2")
    wait(1m)
    Peers.reopen("Centre")
    wait(1m)
    Peers.finish("SF2", 2, Clock.now())
    wait(55m)
    wait(6m)
    Peers.reopen("Court 2")
    wait(1m)
    Peers.finish("D", 1, Clock.now())
    Peers.finish("F", 2, Clock.now())
    expect runner.wait_for_exit(1m) == 0
    expect runner.stderr() == ""
    expect runner.stdout() == """
      09:00 Centre: open
      09:00 Court 2: open
      09:00 SF1: called to Centre (Ann v Bea)
      09:00 SF2: called to Court 2 (Cat v Dee)
      09:00 F: waiting for the winner of SF1
      09:00 D: waiting for Bea, who is playing SF1
      09:01 SF1: won by Ann
      09:01 F: waiting for the winner of SF2
      09:01 D: waiting for Bea, who rests until 10:01
      09:02 Centre: closed
      09:02 Court 2: closed
      09:02 SF2: suspended on Court 2, waiting for a court
      09:03 Centre: open
      09:03 SF2: suspended on Court 2, ready to be called
      09:03 SF2: called back to Centre (Cat v Dee)
      09:04 SF2: won by Dee
      09:04 F: waiting for Dee, who rests until 10:04
      10:01 D: called to Centre (Bea/Eve v Fay/Gil)
      10:04 F: waiting for a court
      10:05 Court 2: open
      10:05 F: called to Court 2 (Ann v Dee)
      10:06 F: won by Dee
      10:06 D: won by Bea/Eve
      Every match has a result.

      """
  })
}

test "times are shown in the referee's zone" {
  at_the_club_in("JST-9", () => {
    Peers.finish("SF1", 1, Clock.now())
    rest = "D: waiting for Bea, who rests until 19:00"
    expect run_command("status day.json").stdout.lines().has(rest)

    runner = start_command("run day.json")
    wait(2s)
    expect runner.stdout().lines().has("18:00 {rest}")
  })
}

test "a shower that falls between two polls still earns a call back" {
  at_the_club(() => {
    _ = start_command("run day.json")
    wait(2s)
    Peers.rain_on("Court 2")
    Peers.reopen("Court 2")
    wait(1m)
    expect Peers.heard() == "start SF1 on Centre, start SF2 on Court 2, resume SF2 on Court 2"
  })
}

test "a count of stoppages that falls earns no call, and holds nobody up" {
  at_the_club(() => {
    Peers.rain_on("Centre")
    Peers.reopen("Centre")
    runner = start_command("run day.json --poll 10m")
    wait(1m)
    Peers.take_back_stoppage("Centre")
    Peers.rain_on("Court 2")
    Peers.reopen("Court 2")
    wait(10m)
    expect Peers.heard() == "start SF1 on Centre, start SF2 on Court 2, resume SF2 on Court 2"
    expect runner.stdout()
      .lines()
      .has(
        "09:10 SF1: called to Centre (Ann v Bea); the court's count of stoppages has fallen, so a shower may be missed"
      )
  })
}

// Against a scoreboard from during the rain, the other worker's call would look interrupted.
test "a match that another worker calls back between the two reads isn't called again" {
  at_the_club(() => {
    start = first_call("SF1", "Centre", "Ann", "Bea")
    Peers.add_call(start)
    Peers.rain_on("Centre")
    for peer in ["scoring", "announcer"] { set_peer(peer, :slow(2s)) }
    _ = start_command("run day.json")
    wait(3s)
    Peers.reopen("Centre")
    Peers.add_call(day.Call { ..start, number: 2, purpose: :resume, stoppages: 1 })
    wait(1m)
    expect Peers.heard() == "start SF1 on Centre, resume SF1 on Centre, start SF2 on Court 2"
  })
}

// It's 19:00 in Tokyo, where the date changes at 15:00 UTC.
test "a start time is shown in the referee's zone, with its date if that isn't today's there" {
  (start, shown) = each(
    (utc("14:59:00"), "23:59"),
    (utc("15:00:00"), "2027-06-13 00:00"),
    (utc("11:00:00") + 24h * 366, "2028-06-12 20:00"),
  )
  at_the_club_in("JST-9", () => {
    set_clock("10:00:00")
    use_order(order_of(["A"], [starting_at(start, singles("M1", "Ann", "Bea"))]))
    runner = start_command("run day.json")
    wait(2s)
    line = "M1: waiting for its start time, {shown}"
    expect latest_line(runner.stdout(), "M1") == line and status_has(line)

    set_clock("15:00:00")
    wait(10s)
    expect Peers.heard() == if start <= utc("15:00:00") { "start M1 on A" } else { "" }
  })
}

test "after rain, a match waits for a court on its list, and new matches wait for it" {
  matches = [
    only_on(["C", "B"], singles("M1", "Ann", "Bea")),
    singles("M2", "Cat", "Dee"),
    only_on(["A"], singles("M3", "Eve", "Fay")),
    singles("M4", "Gil", "Hal"),
  ]
  at_the_club(() => {
    set_clock("10:00:00")
    use_order(order_of(["A", "B", "C"], matches))
    runner = start_command("run day.json")
    wait(2s)
    var heard = "start M1 on C, start M2 on B, start M3 on A"
    expect Peers.heard() == heard

    for court in ["A", "B", "C"] { Peers.rain_on(court) }
    wait(10s)
    Peers.reopen("A")
    wait(10s)
    for id in ["M3", "M2"] {
      heard += ", resume {id} on A"
      expect Peers.heard() == heard
      Peers.finish(id, 1, Clock.now())
      wait(10s)
    }

    expect Peers.heard() == heard
    expect_lines(runner.stdout(), [
      "M1: suspended on C, waiting for C or B",
      "M4: waiting for M1, which is suspended, to resume first",
    ])

    Peers.reopen("B")
    wait(10s)
    expect Peers.heard() == "{heard}, resume M1 on B, start M4 on A"
  })
}

test "edited lists move no match that's playing, and two matches swap courts after rain" {
  var play = order_of(["A", "B"], [singles("M1", "Ann", "Bea"), singles("M2", "Cat", "Dee")])
  at_the_club(() => {
    set_clock("10:00:00")
    use_order(play)
    first = start_command("run day.json")
    wait(2s)
    first.signal(:int)
    expect first.wait_for_exit(1s) == 0

    play.matches[0].courts = ["B"]
    play.matches[0].not_before = utc("18:00:00")
    play.matches[1].courts = ["A"]
    write_file("day.json", json.encode(play))
    Peers.amend_order(play)
    _ = start_command("run day.json")
    wait(10s)
    for court in ["A", "B"] { Peers.rain_on(court) }
    wait(10s)
    expect Peers.heard() == "start M1 on A, start M2 on B"

    set_clock("11:00:00")
    for court in ["A", "B"] { Peers.reopen(court) }
    wait(10s)
    expect Peers.heard() == "start M1 on A, start M2 on B, resume M1 on B, resume M2 on A"
  })
}

fn finals_day() -> Order {
  final =
    starting_at(utc("14:00:00"), keeping(["Centre"], utc("12:30:00"), singles("F", ">SF1", ">SF2")))
  semi_finals = [singles("SF1", "Ann", "Bea"), singles("SF2", "Cat", "Dee")]
  others = [singles("M4", "Eve", "Fay"), singles("M5", "Gil", "Hal")]
  order_of(["Centre", "B"], semi_finals + [final] + others)
}

const before_the_final: Str = "start SF1 on B, start SF2 on Centre, start M4 on B"

// Ann wins at 11:30, and Cat at `clock`.
fn win_the_semi_finals(clock: Str) {
  poll_at("10:00:00")
  expect Peers.heard() == "start SF1 on B, start SF2 on Centre"
  Peers.finish("SF1", 1, utc("11:30:00"))
  poll_at("11:30:00")
  expect Peers.heard() == before_the_final
  Peers.finish("SF2", 1, utc(clock))
  poll_at(clock)
}

test "Centre is kept for the final, which goes on at its start time" {
  at_the_club(() => {
    use_order(finals_day())
    runner = start_command("run day.json")
    win_the_semi_finals("12:30:00")
    expect Peers.heard() == before_the_final
    expect_lines(runner.stdout(), [
      "F: waiting for its start time, 14:00",
      "M5: waiting for a court, since Centre is kept for F",
    ])

    poll_at("13:59:59")
    expect Peers.heard() == before_the_final
    poll_at("14:00:00")
    expect Peers.heard() == "{before_the_final}, start F on Centre"
  })
}

test "a match that takes Centre a second before it's kept carries on, and the final waits" {
  at_the_club(() => {
    use_order(finals_day())
    runner = start_command("run day.json")
    win_the_semi_finals("12:29:59")
    expect Peers.heard() == "{before_the_final}, start M5 on Centre"

    poll_at("14:00:00")
    expect_lines(runner.stdout(), ["F: waiting for Centre"])
    expect Peers.heard() == "{before_the_final}, start M5 on Centre"
  })
}

test "a start time on the wrong day is shown, and keeps its court idle until there's a result" {
  tomorrow = time.parse("2027-06-13T10:00:00+02:00") else panic("not a time")
  mistyped = starting_at(tomorrow, keeping(["A"], utc("09:00:00"), singles("M2", "Cat", "Dee")))
  matches = [singles("M1", "Ann", "Bea"), mistyped, only_on(["A"], singles("M3", "Eve", "Fay"))]
  at_the_club(() => {
    set_clock("10:00:00")
    use_order(order_of(["A"], matches))
    runner = start_command("run day.json")
    wait(2s)
    expect_lines(runner.stdout(), [
      "M2: waiting for its start time, 2027-06-13 08:00",
      "M3: waiting for A",
    ])

    Peers.finish("M1", 1, Clock.now())
    wait(10s)
    expect Peers.heard() == "start M1 on A"
    expect_lines(runner.stdout(), ["M3: waiting for A, since A is kept for M2"])

    Peers.finish("M2", 1, Clock.now(), is_walkover: true)
    wait(10s)
    expect Peers.heard() == "start M1 on A, start M3 on A"
  })
}

test "a rest has its date if it ends on another local day than the scoreboard's" {
  (time_zone, mistyped, late, at_midnight) = each(
    ("UTC", "2027-06-13 12:00", "2027-06-13 00:30", "00:30"),
    ("EET-2", "2027-06-13 14:00", "02:30", "02:30"),
  )
  resting = "M2: waiting for Ann, who rests until"
  at_the_club_in(time_zone, () => {
    use_order(order_of(["A"], [singles("M1", "Ann", "Bea"), singles("M2", "Ann", "Cat")]))
    runner = start_command("run day.json")
    poll_at("10:00:00")
    Peers.finish("M1", 1, utc("11:00:00") + 24h)
    poll_at("11:00:00")
    expect_lines(runner.stdout(), ["{resting} {mistyped}"])

    Peers.finish("M1", 1, utc("23:30:00"))
    poll_at("23:40:00")
    expect_lines(runner.stdout(), ["{resting} {late}"])

    poll_at("00:00:00", days_later: 1)
    expect_lines(runner.stdout(), ["{resting} {at_midnight}"])
    expect Peers.heard() == "start M1 on A"

    poll_at("00:30:00", days_later: 1)
    expect Peers.heard() == "start M1 on A, start M2 on A"
  })
}

test "a finalist's doubles waits for the final, while the loser's goes on" {
  at_the_club(() => {
    use_order(order_of(["A", "B"], semi_finalists_in_doubles()))
    runner = start_command("run day.json")
    poll_at("10:00:00")
    var heard = "start SF1 on A, start SF2 on B"
    expect Peers.heard() == heard
    expect_lines(runner.stdout(), ["D1: waiting for Ann, who is playing SF1"])

    Peers.finish("SF1", 1, utc("11:00:00"))
    poll_at("11:00:00")
    expect_lines(runner.stdout(), [
      "D1: waiting for Ann, who has F to play first",
      "D2: waiting for Bea, who rests until 12:00",
    ])

    poll_at("12:00:00")
    heard += ", start D2 on A"
    expect Peers.heard() == heard
    for (id, clock) in [("SF2", "12:30:00"), ("D2", "13:00:00")] {
      Peers.finish(id, 1, utc(clock))
      poll_at(clock)
      expect Peers.heard() == heard
    }

    poll_at("13:30:00")
    heard += ", start F on A"
    expect Peers.heard() == heard
    Peers.finish("F", 1, utc("15:00:00"))
    poll_at("15:00:00")
    expect_lines(runner.stdout(), ["D1: waiting for Ann, who rests until 16:00"])

    poll_at("16:00:00")
    expect Peers.heard() == "{heard}, start D1 on A"
  })
}

test "a doubles names the highest-ranked singles that it waits for, until each is a walkover" {
  matches = [
    starting_at(utc("14:00:00"), singles("S1", "Ann", "Bea")),
    starting_at(utc("13:00:00"), singles("S2", "Cat", "Dee")),
    starting_at(utc("11:00:00"), doubles("D", "Dee/Cat", "Ann/Eve")),
  ]
  at_the_club(() => {
    use_order(order_of(["A", "B"], matches))
    runner = start_command("run day.json")
    poll_at("10:00:00")
    expect_lines(runner.stdout(), ["D: waiting for Ann, who has S1 to play first"])

    Peers.finish("S1", 1, utc("10:10:00"), is_walkover: true)
    poll_at("10:10:00")
    expect_lines(runner.stdout(), ["D: waiting for Dee, who has S2 to play first"])

    Peers.finish("S2", 1, utc("10:20:00"), is_walkover: true)
    poll_at("10:20:00")
    expect_lines(runner.stdout(), ["D: waiting for its start time, 11:00"])
    expect Peers.heard() == ""

    poll_at("11:00:00")
    expect Peers.heard() == "start D on A"
  })
}

test "only a doubles waits, and only for a singles that's ranked above it" {
  matches = [
    doubles("D1", "Ann/Eve", "Fay/Gil"),
    singles("S1", "Ann", "Bea"),
    starting_at(utc("14:00:00"), singles("S2", "Cat", "Dee")),
    singles("S3", "Cat", "Hal"),
    starting_at(utc("14:00:00"), doubles("D2", "Ivy/Joy", "Kim/Lou")),
    doubles("D3", "Ivy/May", "Nia/Oda"),
  ]
  at_the_club(() => {
    use_order(order_of(["A", "B", "C"], matches))
    _ = start_command("run day.json")
    poll_at("10:00:00")
    expect Peers.heard() == "start D1 on A, start S3 on B, start D3 on C"
  })
}

test "a court stays kept for a doubles that waits for a singles" {
  matches = [
    starting_at(utc("11:00:00"), singles("S", "Ann", "Bea")),
    keeping(["A"], utc("10:00:00"), doubles("D", "Ann/Eve", "Fay/Gil")),
    only_on(["A"], singles("M", "Hal", "Ivy")),
  ]
  at_the_club(() => {
    use_order(order_of(["A", "B"], matches))
    runner = start_command("run day.json")
    poll_at("10:00:00")
    expect Peers.heard() == ""
    expect_lines(runner.stdout(), [
      "D: waiting for Ann, who has S to play first",
      "M: waiting for A, since A is kept for D",
    ])

    poll_at("11:00:00")
    expect Peers.heard() == "start S on B"
  })
}

test "a called match says that its place has changed, when its feeder is corrected" {
  ladder = [singles("M1", "Ann", "Bea"), singles("M2", ">M1", "Cat"), singles("M3", ">M2", "Dee")]
  at_the_club(() => {
    use_order(order_of(["A", "B"], ladder))
    runner = start_command("run day.json --poll 5m")
    wait(1h)
    first_ended_at = Clock.now()
    Peers.finish("M1", 1, first_ended_at)
    wait(70m)
    expect latest_line(runner.stdout(), "M2") == "M2: called to A (Ann v Cat)"

    Peers.finish("M1", 2, first_ended_at)
    wait(20m)
    playing = "M2: called to A (Ann v Cat); place changed from Ann to Bea since the call"
    expect latest_line(runner.stdout(), "M2") == playing and status_has(playing)
    expect Peers.heard() == "start M1 on A, start M2 on A"

    Peers.finish("M2", 1, Clock.now())
    wait(61m)
    finished = "M2: won by Bea; place changed from Ann to Bea since the call"
    expect latest_line(runner.stdout(), "M2") == finished and status_has(finished)
    expect latest_line(runner.stdout(), "M3") == "M3: called to A (Bea v Dee)"
  })
}

test "a match whose result is withdrawn says who has been given its court" {
  at_the_club(() => {
    use_order(two_matches_on_one_court())
    Peers.add_raw_result("X", "null")
    runner = start_command("run day.json")
    wait(2s)
    Peers.finish("M1", 1, Clock.now())
    wait(10s)
    Peers.withdraw("M1")
    wait(10s)
    expect Peers.heard() == "start M1 on A, start M2 on A" and runner.stderr() == ""

    lines: List<Text> = [
      "M1: called to A (Ann v Bea); A has since been given to M2",
      "M2: called to A (Cat v Dee)",
    ]
    expect [latest_line(runner.stdout(), "M1"), latest_line(runner.stdout(), "M2")] == lines
    expect lines.all(line => status_has(line))
  })
}

test "the warning of a fallen count outlasts the shower that it warns of, until a call back" {
  at_the_club(() => {
    use_order(two_matches_on_one_court())
    Peers.rain_on("A")
    Peers.reopen("A")
    runner = start_command("run day.json")
    wait(2s)
    Peers.take_back_stoppage("A")
    wait(10s)
    warned = "M1: called to A (Ann v Bea); the court's count of stoppages has fallen, so a shower may be missed"
    expect latest_line(runner.stdout(), "M1") == warned and status_has(warned)

    Peers.rain_on("A")
    wait(10s)
    expect latest_line(runner.stdout(), "M1") == "M1: suspended on A, waiting for a court"

    Peers.reopen("A")
    wait(10s)
    expect Peers.heard() == "start M1 on A"
    expect latest_line(runner.stdout(), "M1") == warned
    expect status_has("M1: called to A (Ann v Bea)")

    Peers.rain_on("A")
    wait(10s)
    Peers.reopen("A")
    wait(10s)
    expect Peers.heard() == "start M1 on A, resume M1 on A"
    expect latest_line(runner.stdout(), "M1") == "M1: called back to A (Ann v Bea)"
  })
}

test "a call whose reply is lost, late or garbled is announced once" {
  fault =
    each(Behavior { delay: 20s }, Behavior { response: :late(12s) }, Behavior { body: "<html>" })
  at_the_club(() => {
    set_announcing(fault)
    runner = start_command("run day.json")
    wait(2m)
    expect Peers.heard() == "start SF1 on Centre, start SF2 on Court 2"
    expect runner.stderr().contains("SF1's call is unconfirmed")

    runner.signal(:term)
    expect runner.wait_for_exit(1s) == 0
    expect not runner.stderr().contains("may have been")
  })
}

test "a call that lands after the worker has chosen another court is the one that stands" {
  at_the_club(() => {
    set_announcing(Behavior { response: :late(8s) })
    runner = start_command("run day.json")
    wait(2s)
    Peers.rain_on("Centre")
    wait(5s)
    set_announcing(Behavior {})
    wait(1m)
    expect Peers.heard() == "start SF1 on Centre, resume SF1 on Court 2"
    expect runner.stdout().contains("SF1: suspended on Centre")
  })
}

test "when another worker takes a number first, its call is the one that stands" {
  at_the_club(() => {
    set_announcing(Behavior { response: :slow(2s) })
    runner = start_command("run day.json")
    wait(1s)
    Peers.add_call(first_call("SF2", "Centre", "Cat", "Dee"))
    wait(1m)
    expect Peers.heard() == "start SF2 on Centre, start SF1 on Court 2"
    expect runner.stdout().lines().filter(line => line.contains("called to"))
      == ["09:00 SF2: called to Centre (Cat v Dee)", "09:00 SF1: called to Court 2 (Ann v Bea)"]
  })
}

test "a stop reports each call that may have been announced" {
  signal = each(unix.SignalKind.int, :term, :hup)
  at_the_club(() => {
    set_announcing(Behavior { response: :stall })
    runner = start_command("run day.json")
    wait(15s)
    Peers.rain_on("Centre")
    wait(7s)  // The third attempt is still under way.
    runner.signal(signal)
    expect runner.wait_for_exit(1s) == 1
    expect runner.stderr().lines()[1..] == [
      "unconfirmed: SF1 may have been called to Centre (Ann v Bea), as call 1",
      "unconfirmed: SF1 may have been called to Court 2 (Ann v Bea), as call 1",
      "order-of-play: the announcer didn't confirm every call",
    ]
  })
}

test "a closed pipe stops the worker, which still reports its call in doubt" {
  at_the_club(() => {
    set_announcing(Behavior { response: :status(500) })
    runner = start_command("run day.json")
    wait(2s)
    runner.close_output()
    Peers.rain_on("Court 2")
    expect runner.wait_for_exit(10s) == 1
    expect runner.stderr().contains("unconfirmed: SF1 may have been called to Centre")
  })
}

test "a call is shown as soon as it's confirmed, even if the scoring service then stalls" {
  at_the_club(() => {
    set_announcing(Behavior { response: :slow(2s) })
    runner = start_command("run day.json")
    wait(1s)
    set_peer("scoring", :stall)
    wait(2s)
    expect runner.stdout().lines().last() == "09:00 SF1: called to Centre (Ann v Bea)"
  })
}

// It leaves the unconfirmed list, so the referee has to hear of it some other way.
test "a call in doubt that turns up in the announcer's list is shown, with no new scoreboard" {
  at_the_club(() => {
    set_announcing(Behavior { response: :late(3s) })
    runner = start_command("run day.json")
    wait(2s)
    expect runner.stdout().lines().has("09:00 SF1: ready to be called")

    set_peer("scoring", :down)
    wait(10s)
    runner.signal(:term)
    expect runner.wait_for_exit(1s) == 0
    expect runner.stdout().lines().has("09:00 SF1: called to Centre (Ann v Bea)")
  })
}

test "a call that's still unconfirmed at the end of the day is reported" {
  at_the_club(() => {
    set_announcing(Behavior { response: :status(500) })
    runner = start_command("run day.json")
    wait(2s)
    for id in ["SF1", "SF2", "F", "D"] { Peers.finish(id, 1, Clock.now()) }
    expect runner.wait_for_exit(1m) == 1
    expect runner.stderr().contains("unconfirmed: SF1 may have been called to Centre")
  })
}

test "a worker that's started again carries on, and remembers who is resting" {
  at_the_club(() => {
    first = start_command("run day.json")
    wait(1m)
    first.signal(:int)
    expect first.wait_for_exit(1s) == 0
    expect first.stdout().ends_with("Stopped. Run the same command to carry on.\n")

    Peers.finish("SF1", 1, Clock.now())
    second = start_command("run day.json")
    wait(1m)
    expect Peers.heard() == "start SF1 on Centre, start SF2 on Court 2"
    expect second.stdout().contains("D: waiting for Bea, who rests until 10:01")
  })
}

// Both semi-finals are under way when rain closes every court, and only one of them reopens.
fn morning() {
  wait(12s)
  Peers.rain_on("Centre")
  Peers.rain_on("Court 2")
  wait(6s)
  Peers.reopen("Court 2")
  wait(12s)
  Peers.finish_all(Clock.now())
  wait(6s)
}

fn play_out_the_day() {
  runner = start_command("run day.json --poll 20m")
  for _ in 0..8 {
    wait(45m)
    Peers.finish_all(Clock.now())
  }

  expect runner.wait_for_exit(1m) == 0
  starts = Peers.calls.filter(call => call.purpose == :start)
  expect starts.map(call => call.match_id).sorted() == ["D", "F", "SF1", "SF2"]
}

test "whatever fails, each match is started once" {
  at_the_club(() => {
    simulate(() => {
      runner = start_command("run day.json")
      morning()
      runner.signal(:kill)
    })

    play_out_the_day()
  })
}

test "two workers at once, with flaky services, start each match once" {
  at_the_club(() => {
    for peer in ["scoring", "announcer"] { set_peer(peer, :flaky(20)) }
    simulate(only: [], () => {
      runners = [0, 1].map(_ => start_command("run day.json --poll 2s"))
      morning()
      for runner in runners { runner.signal(:kill) }
    })

    for peer in ["scoring", "announcer"] { set_peer(peer, :ok) }
    play_out_the_day()
  })
}

// This one is short, so that many more orders of the two workers' requests are tried.
test "two workers that race for the first calls make each of them once" {
  at_the_club(() => {
    runners = simulate(only: [], () => {
      sim.set_max_delay(10ms)  // Otherwise one may be held at its file until the race is over.
      started = [0, 1].map(_ => start_command("run day.json"))
      wait(2s)
      started
    })

    expect Peers.heard() == "start SF1 on Centre, start SF2 on Court 2"
    for runner in runners {
      runner.signal(:term)
      expect runner.wait_for_exit(1s) == 0
      expect runner.stderr() == ""
    }
  })
}

test "each call that's ever heard was reported, as made or as unconfirmed" {
  at_the_club(() => {
    set_peer("announcer", :flaky(40))
    runner = simulate(only: [], () => {
      started = start_command("run day.json --poll 1s")
      wait(1s * (1 + Sim.below(12)))

      // The simulator may still be holding it at its file, where a signal ends it as usual.
      while not Peers.was_asked { wait(100ms) }
      started.signal(:term)
      expect started.wait_for_exit(1s) is some(0 | 1)
      started
    })

    wait(1m)
    for call in Peers.calls {
      expect runner.stdout().contains("{call.match_id}: called to {call.court}")
        or runner.stderr().contains("{call.match_id} may have been called to {call.court}")
    }
  })
}
