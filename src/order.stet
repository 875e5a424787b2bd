// The order of play: the referee's file of courts, rest periods and ranked matches.
import json { Json }
import ./spelling { court_key, player_key }

// The name of a player, a court or a match.
pub type Name = Text
  where not it.is_blank() and it.char_list().all(c => not c.is_unsafe_to_print()),
    "can't be blank or have control characters"

// The services know a day by this id, which is a part of their URLs.
pub type DayId = Text
  where it.size > 0 and it.bytes.all(b => b.is_letter() or b.is_digit() or b is '-' | '_'),
    "must be made of letters, digits, - and _"

pub type Minutes = Int where it >= 0, "can't be negative"

pub table Kind | players_per_side: Int {
  singles      | 1
  doubles      | 2
}

pub type Side = players(List<Name>) | winner_of(Name)

// A match, as the order of play lists it. Its `courts` are in order of preference. They're read as
// any text, so that even a blank one is refused with the name of its match.
pub data Fixture {
  id: Name,
  kind: Kind,
  sides: [Side; 2],
  not_before: Moment? = none,
  courts: List<Text>? = none,
  keep_from: Moment? = none,
}

pub data Rest { after_singles: Minutes, after_doubles: Minutes }

// `courts` is in order of preference, and `matches` in order of rank.
pub data Order { day: DayId, courts: List<Name>, rest_minutes: Rest, matches: List<Fixture> }

pub Order is Json

pub type Mistake =
  | no_courts
  | repeated_court(Name)
  | repeated_match(Name)
  | wrong_side_size(id: Name, kind: Kind)
  | feeder_not_earlier(id: Name, feeder: Name)
  | feeder_of_other_kind(id: Name, feeder: Name)
  | repeated_feeder(feeder: Name, first: Name, second: Name)
  | player_twice(id: Name, player: Name)
  | two_spellings(Name, Name)
  | empty_list(Name)
  | unknown_on_list(id: Name, court: Text)
  | repeated_on_list(id: Name, court: Text)
  | nothing_to_keep(Name)

pub Mistake is Shown {
  fn text(self) -> Text {
    match self {
      :no_courts => "there are no courts"
      :repeated_court(court) => "the court {court} is listed twice"
      :repeated_match(id) => "the match {id} is listed twice"
      :wrong_side_size(id, kind) => "{id} is {kind.name}, so each side needs {kind.players_per_side.with_noun("player", "players")}"
      :feeder_not_earlier(id, feeder) => "{id} waits on {feeder}, which isn't listed before it"
      :feeder_of_other_kind(id, feeder) => "{id} and its feeder {feeder} mix singles and doubles"
      :repeated_feeder(feeder, first, second) =>
        "the winner of {feeder} has places in both {first} and {second}"
      :player_twice(id, player) => "{player} could have two places in {id}"
      :two_spellings(first, second) => "\"{first}\" and \"{second}\" look like the same player"
      :empty_list(id) => "{id}'s list of courts is empty"
      :unknown_on_list(id, court) => "{id} lists \"{court}\", which isn't one of the file's courts"
      :repeated_on_list(id, court) => "{id} lists the court {court} twice"
      :nothing_to_keep(id) => "{id} has keep_from, but no list of courts"
    }
  }
}

// What the rules take for granted: there's a court, an id names one match, a feeder is listed
// before the match that waits on it, and a match's list has some of the file's courts.
pub spec fn is_playable(order: Order) -> Bool {
  not order.courts.is_empty()
    and is_draw(order.matches)
    and every fixture in order.matches { has_good_list(fixture, order.courts) }
}

spec fn has_good_list(fixture: Fixture, courts: [Name]) -> Bool {
  list = fixture.courts else return fixture.keep_from is none
  not list.is_empty() and every court in list {
    any known in courts { known == court }
  }
}

pub spec fn is_draw(matches: [Fixture]) -> Bool {
  every rank, fixture in matches {
    (every at in 0..rank { matches[at].id != fixture.id }) and every side in fixture.sides {
      match side {
        :players(players) => players.size == fixture.kind.players_per_side
        :winner_of(feeder) => any at in 0..rank {
          matches[at].id == feeder and matches[at].kind == fixture.kind
        }
      }
    }
  }
}

// One win never earns two places, so whoever loses the next match isn't called on to another.
pub spec fn has_one_place_per_win(matches: [Fixture]) -> Bool {
  every rank, fixture in matches {
    every at, side in fixture.sides {
      if side is :winner_of(_) {
        (at == 0 or fixture.sides[0] != side) and every earlier in 0..rank {
          matches[earlier].sides[0] != side and matches[earlier].sides[1] != side
        }
      }
    }
  }
}

pub fn parse(source: [u8]) -> Order {
  claim if succeeds { is_playable(result) }
  claim if succeeds { has_one_place_per_win(result.matches) }

  order = json.decode_strict<Order>(source)
  check_courts(order.courts)
  check_spellings(order.matches)
  check_draw(order.matches)
  for fixture in order.matches { check_list(fixture, order.courts) }
  check_feeders(order.matches)
  order
}

fn check_courts(courts: [Name]) {
  if courts.is_empty() { fail Mistake.no_courts }
  var seen = Set<Text>()
  for court in courts {
    if not seen.add(court_key(court)) { fail Mistake.repeated_court(court) }
  }
}

fn check_list(fixture: Fixture, courts: [Name]) {
  claim if succeeds { has_good_list(fixture, courts) }

  if fixture.courts is none and fixture.keep_from is not none {
    fail Mistake.nothing_to_keep(fixture.id)
  }

  list = fixture.courts else return
  if list.is_empty() { fail Mistake.empty_list(fixture.id) }
  for at, court in list {
    if not courts.any(known => known == court) { fail Mistake.unknown_on_list(fixture.id, court) }
    if list[..at].has(court) { fail Mistake.repeated_on_list(fixture.id, court) }
  }
}

// Players are told apart by name, so one with two spellings could be called to two courts.
fn check_spellings(matches: [Fixture]) {
  var spellings = Map<Text, Name>()
  for fixture in matches {
    for side in fixture.sides {
      :players(players) = side else continue
      for player in players {
        first = spellings.get_or_insert(player_key(player), player)
        if first != player { fail Mistake.two_spellings(first, player) }
      }
    }
  }
}

// Everyone who could play in a match, however its feeders end.
data Field { kind: Kind, players: Set<Name> }

fn check_draw(matches: [Fixture]) {
  claim if succeeds { is_draw(matches) }

  var fields = Map<Name, Field>()
  for rank, fixture in matches {
    invariant every id, field in fields {
      any at in 0..rank { matches[at].id == id and matches[at].kind == field.kind }
    }

    if fields.has(fixture.id) { fail Mistake.repeated_match(fixture.id) }
    var players = Set<Name>()
    for side in fixture.sides {
      for player in candidates(fixture, side, fields) {
        if not players.add(player) { fail Mistake.player_twice(fixture.id, player) }
      }
    }

    fields[fixture.id] = Field { kind: fixture.kind, players }
  }
}

fn candidates(fixture: Fixture, side: Side, earlier: Map<Name, Field>) -> List<Name> {
  match side {
    :players(players) => {
      if players.size != fixture.kind.players_per_side {
        fail Mistake.wrong_side_size(fixture.id, fixture.kind)
      }

      players
    }
    :winner_of(feeder) => {
      field = earlier.get(feeder) else fail Mistake.feeder_not_earlier(fixture.id, feeder)
      if field.kind != fixture.kind { fail Mistake.feeder_of_other_kind(fixture.id, feeder) }
      field.players.keys()
    }
  }
}

fn check_feeders(matches: [Fixture]) {
  claim if succeeds { has_one_place_per_win(matches) }

  var next_matches = Map<Name, Name>()
  for rank, fixture in matches {
    invariant every at in 0..rank {
      every side in matches[at].sides {
        if side is :winner_of(feeder) { next_matches.has(feeder) }
      }
    }

    for side in fixture.sides {
      :winner_of(feeder) = side else continue
      if next_matches.get(feeder) is some(first) {
        fail Mistake.repeated_feeder(feeder, first, fixture.id)
      }

      next_matches[feeder] = fixture.id
    }
  }
}
