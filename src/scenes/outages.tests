// A service fails or stalls.
import server/scenarios {
  Behavior, PeerResponse, Peers, run_command, set_peer, set_peer_behavior, start_command, wait,
}
import ../fakes { Club }
import ../main { at_the_club, example_order, failed_with, set_announcing }

with scenarios
with Peers = Club(example_order())

test "status says which service failed" {
  at_the_club(() => {
    set_peer("scoring", :stall)
    expect run_command("status day.json")
      == failed_with(3, "trouble with the scoring service: no response arrived in time")
  })
}

test "status gives up on a scoreboard that stalls after its headers, as if nothing had come" {
  at_the_club(() => {
    set_peer_behavior("scoring", Behavior { send_duration: 1h })
    began = Clock.now()
    expect run_command("status day.json")
      == failed_with(3, "trouble with the scoring service: no response arrived in time")
    expect 5s <= Clock.now() - began < 6s
  })
}

test "every request that times out has the same reason, however far its reply had got" {
  (peer, path, subject) = each(
    ("scoring", "/", "the scoring service"),
    ("announcer", "/days/riverside-saturday/calls?", "the announcer"),
    ("announcer", "/days/riverside-saturday/calls/", "the announcer: SF1's call is unconfirmed"),
  )
  fault = each(
    Behavior { response: :stall },
    Behavior { delay: 6s },
    Behavior { send_duration: 8s },
    Behavior { send_duration: 1h },
  )
  at_the_club(() => {
    set_peer_behavior(peer, Behavior { ..fault, path })
    runner = start_command("run day.json")
    wait(6s)
    expect runner.stderr()
      == "09:00 trouble with {subject}: no response arrived in time; will keep trying\n"
  })
}

test "nobody is called while a service fails, and the referee is told once" {
  (peer, title) = each(("scoring", "the scoring service"), ("announcer", "the announcer"))
  fault = each(PeerResponse.stall, :down, :drop, :status(500), :status(401))
  at_the_club(() => {
    set_peer(peer, fault)
    runner = start_command("run day.json")
    wait(1m)
    expect Peers.heard() == ""
    expect runner.stdout() == ""  // One service alone can't say where a match stands.

    set_peer(peer, :ok)
    wait(20s)
    expect Peers.heard() == "start SF1 on Centre, start SF2 on Court 2"
    [began, ended] = runner.stderr().lines() else panic("expected two lines: {runner.stderr()}")
    expect began.starts_with("09:00 trouble with {title}: ")
    expect ended == "09:01 {title} is answering again"
  })
}

// The last good scoreboard shows a match that's ready, since its call was refused.
test "nobody is called on old news, when a service fails after it has answered" {
  (peer, path) = each(("scoring", "/"), ("announcer", "/days/riverside-saturday/calls?"))
  fault = each(
    Behavior { response: :stall },
    Behavior { response: :drop },
    Behavior { response: :status(500) },
    Behavior { body: "<html>" },
  )
  at_the_club(() => {
    set_announcing(Behavior { response: :status(500) })
    _ = start_command("run day.json")
    wait(2s)
    set_announcing(Behavior {})
    set_peer_behavior(peer, Behavior { ..fault, path })
    Peers.rain_on("Centre")
    wait(1m)
    expect Peers.heard() == ""

    set_peer(peer, :ok)
    wait(20s)
    expect Peers.heard() == "start SF1 on Court 2"
  })
}

test "the day isn't over while its last match is suspended, or both services are down" {
  at_the_club(() => {
    for id in ["SF1", "SF2", "D"] { Peers.finish(id, 1, Clock.now() - 1h) }
    runner = start_command("run day.json")
    wait(2s)
    for court in ["Centre", "Court 2"] { Peers.rain_on(court) }
    wait(10s)
    for peer in ["scoring", "announcer"] { set_peer(peer, :down) }
    wait(10s)
    for peer in ["scoring", "announcer"] { set_peer(peer, :ok) }
    Peers.reopen("Centre")
    wait(10s)
    expect Peers.heard() == "start F on Centre, resume F on Centre"

    Peers.finish("F", 1, Clock.now())
    expect runner.wait_for_exit(10s) == 0
  })
}
