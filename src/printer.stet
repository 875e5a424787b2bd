// Standard output for a worker that may be stopped while nobody reads it. No byte is written twice,
// and it's known whether any was lost.
import io
import system { Stdout }
import tasks

// A stop waits for a slow reader in two ways, which add up. The line that's under way gets
// `begun_line_wait`, and then the rest share `last_lines_wait`. If one of those is under way when
// that runs out, it gets `begun_line_wait` too. The total has to stay below README.md's 10 seconds.
const begun_line_wait: Duration = 2s
const last_lines_wait: Duration = 2s

pub type Delivery = whole | lost | pipe_closed

// Output that's gone for good. Nothing is written after a torn line, since it would run into it.
type Loss = failed_write | closed_pipe | torn_line

pub type Printer { waiting: Deque<Text> = Deque(), latest_loss: Loss? = none }

pub fn Printer.new() -> Printer { Printer {} }

pub fn Printer.add_line(edit self, line: Str) { @waiting.push_back("{line}\n") }

// What has become of all the lines that were added, if the worker leaves now.
pub fn Printer.delivery(self) -> Delivery {
  match @latest_loss {
    some(:closed_pipe) => :pipe_closed
    some(:failed_write | :torn_line) => :lost
    none => if @waiting.is_empty() { :whole } else { :lost }
  }
}

// Waits for the reader, but gives way to a stop, and then keeps the lines that it hasn't begun.
// Each line is a write of its own, which a pipe takes whole or not at all unless it's very long.
pub fn Printer.flush(edit self) {
  while @latest_loss is not some(:torn_line) and @waiting.first() is some(line) {
    match Stdout.write_unbuffered(line, begun_line_wait.ms()) {
      :done => _ = @waiting.pop_front()
      :canceled | :timed_out => return
      :torn(_) | :malformed => {
        @latest_loss = :torn_line
        io.print_error("")  // If standard error goes to the same place, it starts on a new line.
      }
      :failed(reason) => {
        @latest_loss = if reason is :closed { :closed_pipe } else { :failed_write }

        // A full disk may have taken part of the line, and may have room for later ones.
        @waiting = Deque()
        @add_line("")
        return
      }
    }
  }
}

// Writes the last lines, whether the day is over or the worker was stopped.
pub fn Printer.finish(edit self) -> Delivery {
  // If there's no stop, the reader may take as long as it likes.
  @flush()

  // A stop cancels that flush, even if it came earlier. What's left then gets one short wait.
  tasks.uncanceled(last_lines_wait, () => @flush())
  @delivery()
}
