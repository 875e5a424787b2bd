// Faults are injected and tasks are reordered. The fake announcer checks each call as it's heard,
// and these tests check how the day ends.
import sim
import server/scenarios { Peers, set_peer, start_command, wait }
import ../fakes { Club }
import ../main { at_the_club, example_order }

with scenarios
with Peers = Club(example_order())

// Both semi-finals are under way when rain closes every court, and only one of them reopens.
fn morning() {
  wait(12s)
  Peers.rain_on("Centre")
  Peers.rain_on("Court 2")
  wait(6s)
  Peers.reopen("Court 2")
  wait(12s)
  Peers.finish_all(Clock.now())
  wait(6s)
}

fn play_out_the_day() {
  runner = start_command("run day.json --poll 20m")
  for _ in 0..8 {
    wait(45m)
    Peers.finish_all(Clock.now())
  }

  expect runner.wait_for_exit(1m) == 0
  starts = Peers.calls.filter(call => call.purpose == :start)
  expect starts.map(call => call.match_id).sorted() == ["D", "F", "SF1", "SF2"]
}

test "whatever fails, each match is started once" {
  at_the_club(() => {
    simulate(() => {
      runner = start_command("run day.json")
      morning()
      runner.signal(:kill)
    })

    play_out_the_day()
  })
}

test "two workers at once, with flaky services, start each match once" {
  at_the_club(() => {
    for peer in ["scoring", "announcer"] { set_peer(peer, :flaky(20)) }
    simulate(only: [], () => {
      runners = [0, 1].map(_ => start_command("run day.json --poll 2s"))
      morning()
      for runner in runners { runner.signal(:kill) }
    })

    for peer in ["scoring", "announcer"] { set_peer(peer, :ok) }
    play_out_the_day()
  })
}

// This one is short, so that many more orders of the two workers' requests are tried.
test "two workers that race for the first calls make each of them once" {
  at_the_club(() => {
    runners = simulate(only: [], () => {
      sim.set_max_delay(10ms)  // Otherwise one may be held at its file until the race is over.
      started = [0, 1].map(_ => start_command("run day.json"))
      wait(2s)
      started
    })

    expect Peers.heard() == "start SF1 on Centre, start SF2 on Court 2"
    for runner in runners {
      runner.signal(:term)
      expect runner.wait_for_exit(1s) == 0
      expect runner.stderr() == ""
    }
  })
}

test "each call that's ever heard was reported, as made or as unconfirmed" {
  at_the_club(() => {
    set_peer("announcer", :flaky(40))
    runner = simulate(only: [], () => {
      started = start_command("run day.json --poll 1s")
      wait(1s * (1 + Sim.below(12)))

      // The simulator may still be holding it at its file, where a signal ends it as usual.
      while not Peers.was_asked { wait(100ms) }
      started.signal(:term)
      expect started.wait_for_exit(1s) is some(0 | 1)
      started
    })

    wait(1m)
    for call in Peers.calls {
      expect runner.stdout().contains("{call.match_id}: called to {call.court}")
        or runner.stderr().contains("{call.match_id} may have been called to {call.court}")
    }
  })
}
