// The worker ends, and reports its calls in doubt. test/stops.py tries real terminals and pipes.
import unix
import server/scenarios { Behavior, Peers, start_command, wait }
import ../fakes { Club }
import ../main { at_the_club, example_order, set_announcing }

with scenarios
with Peers = Club(example_order())

test "a stop reports each call that may have been announced" {
  signal = each(unix.SignalKind.int, :term, :hup)
  at_the_club(() => {
    set_announcing(Behavior { response: :stall })
    runner = start_command("run day.json")
    wait(15s)
    Peers.rain_on("Centre")
    wait(7s)  // The third attempt is still under way.
    runner.signal(signal)
    expect runner.wait_for_exit(1s) == 1
    expect runner.stderr().lines()[1..] == [
      "unconfirmed: SF1 may have been called to Centre (Ann v Bea), as call 1",
      "unconfirmed: SF1 may have been called to Court 2 (Ann v Bea), as call 1",
      "order-of-play: the announcer didn't confirm every call",
    ]
  })
}

test "a closed pipe stops the worker, which still reports its call in doubt" {
  at_the_club(() => {
    set_announcing(Behavior { response: :status(500) })
    runner = start_command("run day.json")
    wait(2s)
    runner.close_output()
    Peers.rain_on("Court 2")
    expect runner.wait_for_exit(10s) == 1
    expect runner.stderr().contains("unconfirmed: SF1 may have been called to Centre")
  })
}

test "a call that's still unconfirmed at the end of the day is reported" {
  at_the_club(() => {
    set_announcing(Behavior { response: :status(500) })
    runner = start_command("run day.json")
    wait(2s)
    for id in ["SF1", "SF2", "F", "D"] { Peers.finish(id, 1, Clock.now()) }
    expect runner.wait_for_exit(1m) == 1
    expect runner.stderr().contains("unconfirmed: SF1 may have been called to Centre")
  })
}

test "a worker that's started again carries on, and remembers who is resting" {
  at_the_club(() => {
    first = start_command("run day.json")
    wait(1m)
    first.signal(:int)
    expect first.wait_for_exit(1s) == 0
    expect first.stdout().ends_with("Stopped. Run the same command to carry on.\n")

    Peers.finish("SF1", 1, Clock.now())
    second = start_command("run day.json")
    wait(1m)
    expect Peers.heard() == "start SF1 on Centre, start SF2 on Court 2"
    expect second.stdout().contains("D: waiting for Bea, who rests until 10:01")
  })
}
