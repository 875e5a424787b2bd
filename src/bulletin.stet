// The scoring service's reply, and how the day's scoreboard is read from it.
import json { Json, RawJson }
import ./day { Court, Outcome, Scoreboard }
import ./order { Name, Order }

// `results` is left unread, since those of other people's matches may hold anything.
pub data Bulletin { as_of: Moment, courts: Map<Name, Court>, results: RawJson }

pub Bulletin is Json

// Reads the results of the matches in the order of play, and no others.
pub fn Bulletin.scoreboard(self, play: Order) -> Scoreboard {
  claim if succeeds { result.as_of == @as_of and identical(result.courts, @courts) }

  // Someone else's result may repeat a name, or be nested to any depth.
  options = json.Options { allow_duplicates: true, max_depth: 1, keep_deeper_raw: true }
  listed = json.parse_with(@results.text(), options) catch _ { panic("a RawJson is JSON") }
  entries = listed.root().entries() catch _ { fail BadResults.not_an_object }

  ids = Map.of(play.matches, fixture => (Text(fixture.id), fixture.id))
  var results = Map<Name, Outcome>()
  for entry in entries {
    id = ids.get(entry.name) else continue
    if results.has(id) { fail BadResults.malformed(id, "appears twice") }
    results[id] = entry.value.raw().decode<Outcome>() catch e {
      place = if e.path.is_empty() { "" } else { "{e.path}: " }
      fail BadResults.malformed(id, "{place}{e.reason}")
    }
  }

  Scoreboard { as_of: @as_of, courts: @courts, results }
}

pub type BadResults = not_an_object | malformed(id: Name, reason: Text)

pub BadResults is Shown {
  fn text(self) -> Text {
    match self {
      :not_an_object => "its results aren't a JSON object"
      :malformed(id, reason) => "its result for {id} is malformed: {reason}"
    }
  }
}
