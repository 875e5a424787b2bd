// order-of-play COMMAND FILE
//
// Runs a tennis tournament's day from the order of play in FILE. SCORING_URL and ANNOUNCER_URL say
// where the two services are.
import cli
import client
import io
import sockets { Signals }
import system
import zone { Zone }
import ./day { Call }
import ./ledger { Ledger }
import ./narrator { Narrator }
import ./order { Order, is_valid }
import ./order_file
import ./printer { Printer }
import ./report
import ./schedule
import ./services { Services }
import ./watch { Watch }
import ./worker

// Calls a tennis tournament's matches as courts clear and results arrive. SCORING_URL and
// ANNOUNCER_URL say where the two services are.
type Command =
  | check(file: cli.File)      // look for mistakes in an order of play
  | status(file: cli.File)     // show where each match stands, and why it waits
  | run(file: cli.File, Pace)  // call the matches, until the day is over

data Pace {
  poll: Interval = 5s,  // how long to wait between polls, and before a retry
}

type Interval = Duration where it > 0s, "must be more than 0s"

Command is cli.Cli
Pace is cli.Cli

// Nothing is sent to the announcer but the call that the rules have just chosen. That's always in a
// round, whose own claims say what it was chosen from.
claim before Services.announce(_, _, call) inside worker.round {
  last schedule.next_call returned due and due == call
}

claim never uses network except [Services.announce, Services.calls_after, Services.scoreboard]

// Only the announcer's replies go into the worker's copy of its list.
claim never uses Ledger.record except [Watch.announce, Watch.read_calls]

// No stop has a deadline, at which the worker would be killed with its report unwritten.
claim before sockets.until_signal(_, grace, _) { grace == forever }

// How a command ended. README.md lists the codes.
table Exit      | code: u8 {
  success       | 0
  call_in_doubt | 1
  bad_input     | 2
  no_answer     | 3
  output_lost   | 101
  pipe_closed   | 101
}

type Failure = bad_input(Text) | no_answer(Text)

fn read_order(file: cli.File) -> Order {
  source = io.read(file.path()) catch e { fail Failure.bad_input("{e}") }
  order_file.parse(source) catch e { fail Failure.bad_input("{e}") }
}

fn start_watch(play: Order) -> Watch {
  proved require is_valid(play)

  Watch(play, Services.from_env() catch e { fail Failure.bad_input("{e}") })
}

fn local_zone() -> Zone {
  zone.local(system.time_zone()) catch e { fail Failure.bad_input("{e}") }
}

fn check(play: Order) {
  matches = play.matches.size.with_noun("match", "matches")
  Console.print("{play.day}: {matches} on {play.courts.size.with_noun("court", "courts")}")
}

fn status(take view: Watch, local: Zone) {
  if view.refresh().first() is some(trouble) { fail Failure.no_answer("{trouble}") }
  today = view.today() else panic("both services have answered")
  Console.print("As of {report.clock_text(today.board.as_of, local)}")
  for court in today.courts { Console.print(report.court_line(today, court)) }
  for standing in today.matches { Console.print(report.match_line(today, standing, local)) }
}

fn run(take view: Watch, local: Zone, poll: Duration) -> Exit {
  // However the worker ends, each call that it leaves in doubt is printed, and it exits with 1.
  claim any worker.run(ended, _, _) returned _ {
    is_reported(ended.ledger.unconfirmed)
      and (result.code != 1) == ended.ledger.unconfirmed.is_empty()
  }

  // It exits with 0 only if the narrator's last word is that all of its lines were written.
  claim if result.code == 0 { last Narrator.finish returned :whole }

  // An ordinary print that nobody reads would keep a stop from being noticed.
  claim never uses Console.print except [Printer.flush]

  var voice = Narrator(local)

  // The report is made inside, where a repeated SIGTERM or a closed pipe can't cut it off.
  (exit, received) = sockets.until_signal([:int, :term, :hup], forever, () => {
    ending = worker.run(edit view, edit voice, poll)
    sign_off(edit voice, ending, view.ledger.unconfirmed)
  })

  // As with any command before `| head`, a closed pipe ends it by that signal, unless another came.
  if exit is :pipe_closed and received is none | some(:pipe) { Signals.exit_with_signal(:pipe) }
  exit
}

// Reports the calls in doubt, or else any lost output. It waits while standard error is paused.
fn sign_off(edit voice: Narrator, ending: worker.Ending, unconfirmed: [Call]) -> Exit {
  claim is_reported(unconfirmed)

  for call in unconfirmed { io.print_error(report.unconfirmed_line(call)) }
  delivery = voice.finish(match ending {
    :day_over => "Every match has a result."
    :stopped => "Stopped. Run the same command to carry on."
  })

  if not unconfirmed.is_empty() {
    io.print_error("order-of-play: the announcer didn't confirm every call")
    return :call_in_doubt
  }

  match delivery {
    :whole => :success
    :pipe_closed => :pipe_closed
    :lost => {
      io.print_error("The program couldn't write its standard output.")
      :output_lost
    }
  }
}

spec fn is_reported(calls: [Call]) -> Bool {
  every call in calls { io.print_error(report.unconfirmed_line(call)) called }
}

fn perform(command: Command) -> Exit {
  // The pool is quiet because each failure is reported in the referee's terms.
  with Http = client.new_pool(quiet: true) {
    match command {
      :check(file) => check(read_order(file))
      :status(file) => status(start_watch(read_order(file)), local_zone())
      :run(file, pace) => return run(start_watch(read_order(file)), local_zone(), pace.poll)
    }
  }

  :success
}

fn main() -> u8 {
  command = cli.read<Command>("order-of-play") catch e { return cli.report(e) }
  perform(command).code catch failure {
    (exit, message) = match failure {
      :bad_input(message) => (Exit.bad_input, message)
      :no_answer(message) => (Exit.no_answer, message)
    }

    io.report(exit.code, "order-of-play: {system.unquoted_line(message)}")
  }
}
