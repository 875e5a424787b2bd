// The running commentary: a line for the referee whenever something changes.
import io
import zone { Zone }
import ./day { Day }
import ./order { Name }
import ./report
import ./watch { Service, Trouble }

type Subject = court(Name) | fixture(Name)

pub type Narrator {
  local: Zone,
  latest: Map<Subject, Text> = Map(),
  unsaid: List<Text> = [],
  troubles: List<Trouble> = [],
}

pub fn Narrator.new(local: Zone) -> Narrator { Narrator { local } }

// Notes what has changed, for `speak` to print.
// While calls are going out, the reasons for waiting change with each one, so they're left out.
pub fn Narrator.note(edit self, today: Day, is_calling: Bool) {
  stamp = report.clock_text(today.board.as_of, @local)
  for court in today.courts {
    @note_line(stamp, :court(court), report.court_line(today, court))
  }

  for standing in today.matches {
    if is_calling and standing.phase is :uncalled { continue }
    @note_line(stamp, :fixture(standing.id), report.match_line(today, standing, @local))
  }
}

fn Narrator.note_line(edit self, stamp: Str, subject: Subject, line: Text) {
  if @latest.get(subject) == line { return }
  @unsaid.push("{stamp} {line}")
  @latest[subject] = line
}

pub fn Narrator.speak(edit self) {
  for line in @unsaid { Console.print(line) }
  @unsaid.clear()
}

// Takes all of a round's troubles, and reports those that have begun or ended.
pub fn Narrator.warn(edit self, troubles: [Trouble]) {
  stamp = report.clock_text(Clock.now(), @local)
  for trouble in troubles {
    if not @troubles.has(trouble) { io.print_error("{stamp} {trouble}; will keep trying") }
  }

  for past in @troubles {
    if not troubles.any(trouble => trouble.service == past.service) {
      io.print_error("{stamp} {past.service.title} is answering again")
    }
  }

  @troubles = troubles
}
