// The worker's loop. A round looks at both services and then makes at most one call, so each call
// and each retry is decided on fresh facts, and calls are announced in order.
import tasks
import ./narrator { Narrator }
import ./schedule
import ./watch { Trouble, Watch }

type Next = carry_on | pause | finish

pub type Ending = day_over | stopped

// Returns when every match has a result, or when it's canceled.
pub fn run(edit view: Watch, edit voice: Narrator, poll: Duration) -> Ending {
  while not tasks.is_canceled() {
    var troubles = view.refresh()
    next = act(edit view, edit voice, edit troubles)

    // A request that was canceled says nothing about its service.
    if not tasks.is_canceled() { voice.warn(troubles) }
    match next {
      :carry_on => {}
      :pause => _ = tasks.sleep(poll)
      :finish => return :day_over
    }
  }

  :stopped
}

fn act(edit view: Watch, edit voice: Narrator, edit troubles: List<Trouble>) -> Next {
  today = view.today() else return :pause

  // Nobody is called on old news, since it may have begun to rain.
  due = if troubles.is_empty() { schedule.next_call(today) } else { none }
  voice.tell(today, is_calling: due is not none)
  call = due else return if today.is_over() { :finish } else { :pause }

  view.announce(call) catch trouble {
    troubles.push(trouble)
    voice.tell(today, is_calling: false)
    return :pause
  }

  voice.tell(view.today() else panic("both services have answered"), is_calling: true)
  :carry_on
}
