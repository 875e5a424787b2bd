import unix { Stderr }

// What the reader does with one write. A number says how much of it gets through.
type Reaction = takes | pauses | stalls(u8) | fills_up(u8)

shared type Reader {
  reactions: List<Reaction> = [],
  taken: List<u8> = [],
  has_failed: Bool = false,
}

Reader is Stdout {
  fn write(self, _data: [u8]) { panic("this would wait through a stop") }

  fn flush(self) -> Stdout.flush { :done }

  fn write_unbuffered(edit self, data: [u8], _more_ms: Int) -> Stdout.write_unbuffered {
    match @reactions.pop() else Reaction.takes {
      :takes => {
        @taken.extend(data)
        :done
      }
      :stalls(part) if Int(part) % data.size > 0 => {
        @taken.extend(data[..Int(part) % data.size])
        :torn(Int(part) % data.size)
      }
      :pauses | :stalls(_) => :canceled
      :fills_up(part) => {
        @taken.extend(data[..Int(part) % data.size])
        @has_failed = true
        :failed(:full)
      }
    }
  }
}

fn Reader.react(edit self, reactions: [Reaction]) { @reactions = reactions.reversed() }

type Elsewhere {}

Elsewhere is Stderr {
  fn write(self, _bytes: [u8]) -> Stderr.write { :done }
}

with Stdout = Reader {}, Stderr = Elsewhere {}

test "whatever the reader does, no line is repeated or run into another, and a loss is known" (
  reactions: List<Reaction>,
) {
  Stdout.react(reactions)
  var printer = Printer(), whole = ""
  for round in ["ab", "c", "", "def", ""] {
    for letter in round.chars {
      printer.add_line("{letter} line")
      whole.add("{letter} line\n")
    }

    printer.flush()

    // A failed write doesn't say how much got through, so it always counts as a loss.
    expect (printer.delivery() is :whole) == (Stdout.taken == whole.bytes and not Stdout.has_failed)
  }

  shown = Stdout.taken.utf8_lossy()
  expect whole.starts_with(shown) or reactions.any(reaction => reaction is :fills_up(_))
  lines = shown.lines().filter(line => not line.is_empty())
  for at, line in lines {
    expect " line".starts_with(line[1..]) and (at == 0 or lines[at - 1][0] < line[0])
  }
}

test "printing carries on after a pause, and on a new line after a full disk" {
  (reaction, expected) =
    each((Reaction.pauses, "one\ntwo\nthree\n"), (Reaction.fills_up(2), "one\ntw\nthree\n"))
  Stdout.react([:takes, reaction])
  var printer = Printer()
  for line in ["one", "two", "three"] {
    printer.add_line(line)
    printer.flush()
  }

  expect Stdout.taken == expected.bytes
}
