// The scorers correct a result or a count of stoppages, and the referee is warned.
import server/scenarios { Peers, start_command, wait }
import ../fakes { Club }
import ../main { at_the_club, example_order, latest_line, status_has, use_order }
import ../samples { order_of, singles, two_matches_on_one_court }

with scenarios
with Peers = Club(example_order())

test "a called match says that its place has changed, when its feeder is corrected" {
  ladder = [singles("M1", "Ann", "Bea"), singles("M2", ">M1", "Cat"), singles("M3", ">M2", "Dee")]
  at_the_club(() => {
    use_order(order_of(["A", "B"], ladder))
    runner = start_command("run day.json --poll 5m")
    wait(1h)
    first_ended_at = Clock.now()
    Peers.finish("M1", 1, first_ended_at)
    wait(70m)
    expect latest_line(runner.stdout(), "M2") == "M2: called to A (Ann v Cat)"

    Peers.finish("M1", 2, first_ended_at)
    wait(20m)
    playing = "M2: called to A (Ann v Cat); place changed from Ann to Bea since the call"
    expect latest_line(runner.stdout(), "M2") == playing and status_has(playing)
    expect Peers.heard() == "start M1 on A, start M2 on A"

    Peers.finish("M2", 1, Clock.now())
    wait(61m)
    finished = "M2: won by Bea; place changed from Ann to Bea since the call"
    expect latest_line(runner.stdout(), "M2") == finished and status_has(finished)
    expect latest_line(runner.stdout(), "M3") == "M3: called to A (Bea v Dee)"
  })
}

test "a match whose result is withdrawn says who has been given its court" {
  at_the_club(() => {
    use_order(two_matches_on_one_court())
    Peers.add_raw_result("X", "null")
    runner = start_command("run day.json")
    wait(2s)
    Peers.finish("M1", 1, Clock.now())
    wait(10s)
    Peers.withdraw("M1")
    wait(10s)
    expect Peers.heard() == "start M1 on A, start M2 on A" and runner.stderr() == ""

    lines: List<Text> = [
      "M1: called to A (Ann v Bea); A has since been given to M2",
      "M2: called to A (Cat v Dee)",
    ]
    expect [latest_line(runner.stdout(), "M1"), latest_line(runner.stdout(), "M2")] == lines
    expect lines.all(line => status_has(line))
  })
}

test "a count of stoppages that falls earns no call, and holds nobody up" {
  at_the_club(() => {
    Peers.rain_on("Centre")
    Peers.reopen("Centre")
    runner = start_command("run day.json --poll 10m")
    wait(1m)
    Peers.take_back_stoppage("Centre")
    Peers.rain_on("Court 2")
    Peers.reopen("Court 2")
    wait(10m)
    expect Peers.heard() == "start SF1 on Centre, start SF2 on Court 2, resume SF2 on Court 2"
    expect runner.stdout()
      .lines()
      .has(
        "09:10 SF1: called to Centre (Ann v Bea); the court's count of stoppages has fallen, so a shower may be missed"
      )
  })
}

test "the warning of a fallen count outlasts the shower that it warns of, until a call back" {
  at_the_club(() => {
    use_order(two_matches_on_one_court())
    Peers.rain_on("A")
    Peers.reopen("A")
    runner = start_command("run day.json")
    wait(2s)
    Peers.take_back_stoppage("A")
    wait(10s)
    warned = "M1: called to A (Ann v Bea); the court's count of stoppages has fallen, so a shower may be missed"
    expect latest_line(runner.stdout(), "M1") == warned and status_has(warned)

    Peers.rain_on("A")
    wait(10s)
    expect latest_line(runner.stdout(), "M1") == "M1: suspended on A, waiting for a court"

    Peers.reopen("A")
    wait(10s)
    expect Peers.heard() == "start M1 on A"
    expect latest_line(runner.stdout(), "M1") == warned
    expect status_has("M1: called to A (Ann v Bea)")

    Peers.rain_on("A")
    wait(10s)
    Peers.reopen("A")
    wait(10s)
    expect Peers.heard() == "start M1 on A, resume M1 on A"
    expect latest_line(runner.stdout(), "M1") == "M1: called back to A (Ann v Bea)"
  })
}
