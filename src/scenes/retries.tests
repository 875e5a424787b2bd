// Each call is made once and shown, though a reply is lost or another worker gets there first.
import server/scenarios { Behavior, Peers, set_peer, start_command, wait }
import ../day
import ../fakes { Club }
import ../main { at_the_club, example_order, set_announcing }
import ../samples { first_call }

with scenarios
with Peers = Club(example_order())

test "a call whose reply is lost, late or garbled is announced once" {
  fault =
    each(Behavior { delay: 20s }, Behavior { response: :late(12s) }, Behavior { body: "<html>" })
  at_the_club(() => {
    set_announcing(fault)
    runner = start_command("run day.json")
    wait(2m)
    expect Peers.heard() == "start SF1 on Centre, start SF2 on Court 2"
    expect runner.stderr().contains("SF1's call is unconfirmed")

    runner.signal(:term)
    expect runner.wait_for_exit(1s) == 0
    expect not runner.stderr().contains("may have been")
  })
}

test "a call that lands after the worker has chosen another court is the one that stands" {
  at_the_club(() => {
    set_announcing(Behavior { response: :late(8s) })
    runner = start_command("run day.json")
    wait(2s)
    Peers.rain_on("Centre")
    wait(5s)
    set_announcing(Behavior {})
    wait(1m)
    expect Peers.heard() == "start SF1 on Centre, resume SF1 on Court 2"
    expect runner.stdout().contains("SF1: suspended on Centre")
  })
}

test "a call is shown as soon as it's confirmed, even if the scoring service then stalls" {
  at_the_club(() => {
    set_announcing(Behavior { response: :slow(2s) })
    runner = start_command("run day.json")
    wait(1s)
    set_peer("scoring", :stall)
    wait(2s)
    expect runner.stdout().lines().last() == "09:00 SF1: called to Centre (Ann v Bea)"
  })
}

// It leaves the unconfirmed list, so the referee has to hear of it some other way.
test "a call in doubt that turns up in the announcer's list is shown, with no new scoreboard" {
  at_the_club(() => {
    set_announcing(Behavior { response: :late(3s) })
    runner = start_command("run day.json")
    wait(2s)
    expect runner.stdout().lines().has("09:00 SF1: ready to be called")

    set_peer("scoring", :down)
    wait(10s)
    runner.signal(:term)
    expect runner.wait_for_exit(1s) == 0
    expect runner.stdout().lines().has("09:00 SF1: called to Centre (Ann v Bea)")
  })
}

test "when another worker takes a number first, its call is the one that stands" {
  at_the_club(() => {
    set_announcing(Behavior { response: :slow(2s) })
    runner = start_command("run day.json")
    wait(1s)
    Peers.add_call(first_call("SF2", "Centre", "Cat", "Dee"))
    wait(1m)
    expect Peers.heard() == "start SF2 on Centre, start SF1 on Court 2"
    expect runner.stdout().lines().filter(line => line.contains("called to"))
      == ["09:00 SF2: called to Centre (Cat v Dee)", "09:00 SF1: called to Court 2 (Ann v Bea)"]
  })
}

// Against a scoreboard from during the rain, the other worker's call would look interrupted.
test "a match that another worker calls back between the two reads isn't called again" {
  at_the_club(() => {
    start = first_call("SF1", "Centre", "Ann", "Bea")
    Peers.add_call(start)
    Peers.rain_on("Centre")
    for peer in ["scoring", "announcer"] { set_peer(peer, :slow(2s)) }
    _ = start_command("run day.json")
    wait(3s)
    Peers.reopen("Centre")
    Peers.add_call(day.Call { ..start, number: 2, purpose: :resume, stoppages: 1 })
    wait(1m)
    expect Peers.heard() == "start SF1 on Centre, resume SF1 on Centre, start SF2 on Court 2"
  })
}
