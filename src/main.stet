// order-of-play COMMAND FILE
//
// Runs a tennis tournament's day from the order of play in FILE.
import cli
import io
import system
import ./order { Order }

// Calls a tennis tournament's matches as courts clear and results arrive.
type Command =
  | check(file: cli.File)  // look for mistakes in an order of play

Command is cli.Cli

type Failure = bad_input(Text)

fn read_order(file: cli.File) -> Order {
  source = io.read(file.path()) catch e { fail Failure.bad_input("{e}") }
  order.parse(source) catch e { fail Failure.bad_input("{e}") }
}

fn check(play: Order) -> u8 {
  matches = play.matches.size.with_noun("match", "matches")
  Console.print("{play.day}: {matches} on {play.courts.size.with_noun("court", "courts")}")
  0
}

fn main() -> u8 {
  command = cli.read<Command>("order-of-play") catch e { return cli.report(e) }
  {
    match command {
      :check(file) => check(read_order(file))
    }
  } catch failure {
    :bad_input(message) = failure
    io.report(2, "order-of-play: {system.unquoted_line(message)}")
  }
}
