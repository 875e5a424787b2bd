// Standard output for a worker that may be stopped while nobody reads it. No byte is written twice,
// and it's known whether any was lost.
import io
import system { Stdout }

// How long a stop waits for the reader to take a line that has been begun.
const patience: Duration = 2s

pub type Delivery = whole | lost | pipe_closed

pub type Printer {
  unwritten: Deque<Text> = Deque(),
  so_far: Delivery = :whole,
  has_broken_off: Bool = false,
}

pub fn Printer.new() -> Printer { Printer {} }

pub fn Printer.add_line(edit self, line: Str) { @unwritten.push_back("{line}\n") }

// What has become of all the lines that were added.
pub fn Printer.delivery(self) -> Delivery {
  if @so_far is :whole and not @unwritten.is_empty() { :lost } else { @so_far }
}

// Waits for the reader, but gives way to a stop, and then keeps the lines that it hasn't begun.
// Each line is a write of its own, which a pipe takes whole or not at all unless it's very long.
pub fn Printer.flush(edit self) {
  while not @has_broken_off and @unwritten.first() is some(line) {
    match Stdout.write_unbuffered(line, patience.ms()) {
      :done => _ = @unwritten.pop_front()
      :canceled | :timed_out => return
      :torn(_) | :malformed => {
        @has_broken_off = true
        io.print_error("")  // If standard error goes to the same place, it starts on a new line.
      }
      :failed(reason) => {
        @so_far = if reason is :closed { :pipe_closed } else { :lost }

        // A full disk may have taken part of the line, and may have room for later ones.
        @unwritten = Deque()
        @add_line("")
        return
      }
    }
  }
}
