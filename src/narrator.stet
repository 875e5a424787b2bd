// The running commentary: a line for the referee whenever something changes.
import io
import zone { Zone }
import ./day { Day, Standing }
import ./order { Name }
import ./printer { Delivery, Printer }
import ./report
import ./watch { Trouble }

type Subject = court(Name) | fixture(Name)

pub type Narrator {
  local: Zone,
  output: Printer,
  latest: Map<Subject, Text> = Map(),
  warned_calls: Map<Name, Int> = Map(),
  troubles: List<Trouble> = [],
}

pub fn Narrator.new(local: Zone) -> Narrator { Narrator { local, output: Printer() } }

// Notes what has changed, for `speak` to print.
// While calls are going out, the reasons for waiting change with each one, so they're left out.
pub fn Narrator.note(edit self, today: Day, is_calling: Bool) {
  stamp = report.clock_text(today.board.as_of, @local)
  for court in today.courts {
    @note_line(stamp, :court(court), report.court_line(today, court))
  }

  for standing in today.matches {
    if is_calling and standing.phase is :uncalled { continue }
    @remember_fallen_count(today, standing)
    line = report.match_line(today, standing, @local, @warned_calls.get(standing.fixture.id))
    @note_line(stamp, :fixture(standing.fixture.id), line)
  }
}

// After the next shower, the scoreboard no longer shows that the count fell.
fn Narrator.remember_fallen_count(edit self, today: Day, standing: Standing) {
  match standing.phase {
    :playing(latest) => if report.has_count_fallen(today, latest) {
      @warned_calls[standing.fixture.id] = latest.number
    }
    :finished(_) => _ = @warned_calls.swap_remove(standing.fixture.id)
    :uncalled | :suspended(_) => {}
  }
}

fn Narrator.note_line(edit self, stamp: Str, subject: Subject, line: Text) {
  if @latest.get(subject) == line { return }
  @output.add_line("{stamp} {line}")
  @latest[subject] = line
}

// Prints what was noted. Unlike an ordinary print, it gives way to a stop if nobody is reading.
pub fn Narrator.speak(edit self) { @output.flush() }

pub fn Narrator.is_pipe_closed(self) -> Bool { @output.delivery() is :pipe_closed }

pub fn Narrator.finish(edit self, last_line: Str) -> Delivery {
  @output.add_line(last_line)
  @output.finish()
}

// Takes all of a round's troubles, and reports those that have begun or ended.
pub fn Narrator.warn(edit self, troubles: [Trouble]) {
  stamp = report.clock_text(Clock.now(), @local)
  for trouble in troubles {
    if not @troubles.has(trouble) { io.print_error("{stamp} {trouble}; will keep trying") }
  }

  for past in @troubles {
    if not troubles.any(trouble => trouble.service == past.service) {
      io.print_error("{stamp} {past.service.title} is answering again")
    }
  }

  @troubles = troubles
}
