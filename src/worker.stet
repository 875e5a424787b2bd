// The worker's loop. A round looks at both services and then makes at most one call, so each call
// and each retry is decided on fresh facts, and calls are announced in order.
import system { Stdout }
import tasks
import unix { Stderr }
import ./day { Day }
import ./narrator { Narrator }
import ./schedule
import ./services { Services }
import ./watch { Trouble, Watch, is_latest_reply, is_running }

type Next = carry_on | pause | finish

pub type Ending = day_over | stopped

// Returns when every match has a result, when it's canceled, or when its output's pipe is closed.
pub fn run(edit view: Watch, edit voice: Narrator, poll: Duration) -> Ending {
  claim accounts_for_all_sent(view)
  claim result is :stopped or last round returned :finish

  while not tasks.is_canceled() {
    match round(edit view, edit voice) {
      :carry_on | :pause if voice.is_pipe_closed() => break
      :carry_on => {}
      :pause => _ = tasks.sleep(poll)
      :finish => return :day_over
    }
  }

  :stopped
}

fn round(edit view: Watch, edit voice: Narrator) -> Next {
  // The day is worked out from this round's replies, and what's sent is the rules' choice for it.
  claim before Services.announce(_, _, call) {
    last Services.calls_after(_, _, known) returned news
      and known == (old view).ledger.announced.size
      and last Day.new(play, calls, board) returned today
      and play == (old view).play
      and calls == (old view).ledger.announced + news
      and is_latest_reply(board, play)
      and schedule.next_call(today) == call
  }

  // The scoreboard was asked for once the calls had come, so it's no older than any of them.
  claim before Services.announce(_, _, _) {
    after Services.calls_after returned _ { Services.scoreboard returned _ }
  }

  // Nobody is called from a scoreboard whose clock has been seen to stop.
  claim before Services.announce(_, _, _) { is_running((old view).pulse) }

  // Nothing is printed before the call has gone, since a print waits for as long as nobody reads.
  claim before Services.announce(_, _, _) {
    not (Console.print called or Stdout.write called or Stderr.write called)
  }

  claim Services.announce.calls.size <= 1
  claim accounts_for_all_sent(view) and view.ledger.follows((old view).ledger)

  // A call that's due is sent, unless a read failed.
  claim Services.announce called
    or Watch.read_calls failed _
    or Watch.read_board failed _
    or (last Day.new(_, calls, board) returned today
      and calls == view.ledger.announced
      and is_latest_reply(board, view.play)
      and schedule.next_call(today) is none)

  // The worker doesn't leave while a match is still to be played.
  claim if result is :finish {
    last Day.new(_, _, board) returned _
      and every fixture in view.play.matches { board.results.has(fixture.id) }
  }

  var troubles = view.refresh()
  next = act(edit view, edit voice, edit troubles)
  voice.speak()

  // A request that was canceled says nothing about its service.
  if not tasks.is_canceled() { voice.warn(troubles) }
  next
}

fn act(edit view: Watch, edit voice: Narrator, edit troubles: List<Trouble>) -> Next {
  today = view.today() else return :pause

  // Nobody is called on old news, since it may have begun to rain.
  due = if troubles.is_empty() { schedule.next_call(today) } else { none }
  voice.note(today, is_calling: due is not none)
  call = due else return if today.is_over() { :finish } else { :pause }

  view.announce(call) catch trouble {
    troubles.push(trouble)
    voice.note(today, is_calling: false)
    return :pause
  }

  voice.note(view.today() else panic("both services have answered"), is_calling: true)
  :carry_on
}

// No call that was sent is forgotten, whether or not it got a reply.
spec fn accounts_for_all_sent(view: Watch) -> Bool {
  (every Services.announce(_, _, call) returned _ { view.ledger.accounts_for(call) })
    and every Services.announce(_, _, call) failed _ { view.ledger.accounts_for(call) }
}
