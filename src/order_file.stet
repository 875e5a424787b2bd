// Reads the referee's file, and refuses one that has a mistake.
import json
import ./order {
  Fixture, Kind, Name, Order, Side, has_good_list, has_one_place_per_win, is_draw, is_valid,
}
import ./spelling { court_key, player_key }

pub type Mistake =
  | no_courts
  | repeated_court(Name)
  | repeated_match(Name)
  | wrong_side_size(id: Name, kind: Kind)
  | feeder_not_earlier(id: Name, feeder: Name)
  | feeder_of_other_kind(id: Name, feeder: Name)
  | repeated_feeder(feeder: Name, first: Name, second: Name)
  | player_twice(id: Name, player: Name)
  | two_spellings(Name, Name)
  | empty_list(Name)
  | unknown_on_list(id: Name, court: Text)
  | repeated_on_list(id: Name, court: Text)
  | nothing_to_keep(Name)

pub Mistake is Shown {
  fn text(self) -> Text {
    match self {
      :no_courts => "there are no courts"
      :repeated_court(court) => "the court {court} is listed twice"
      :repeated_match(id) => "the match {id} is listed twice"
      :wrong_side_size(id, kind) => "{id} is {kind.name}, so each side needs {kind.players_per_side.with_noun("player", "players")}"
      :feeder_not_earlier(id, feeder) => "{id} waits on {feeder}, which isn't listed before it"
      :feeder_of_other_kind(id, feeder) => "{id} and its feeder {feeder} mix singles and doubles"
      :repeated_feeder(feeder, first, second) =>
        "the winner of {feeder} has places in both {first} and {second}"
      :player_twice(id, player) => "{player} could have two places in {id}"
      :two_spellings(first, second) => "\"{first}\" and \"{second}\" look like the same player"
      :empty_list(id) => "{id}'s list of courts is empty"
      :unknown_on_list(id, court) => "{id} lists \"{court}\", which isn't one of the file's courts"
      :repeated_on_list(id, court) => "{id} lists the court {court} twice"
      :nothing_to_keep(id) => "{id} has keep_from, but no list of courts"
    }
  }
}

// Only one mistake is reported, so the order of the checks decides which the referee sees.
pub fn parse(source: [u8]) -> Order {
  claim if succeeds { is_valid(result) }

  play = json.decode_strict<Order>(source)
  check_courts(play.courts)
  check_spellings(play.matches)
  check_draw(play.matches)
  for fixture in play.matches { check_list(fixture, play.courts) }
  check_feeders(play.matches)
  play
}

fn check_courts(courts: [Name]) {
  if courts.is_empty() { fail Mistake.no_courts }
  var seen = Set<Text>()
  for court in courts {
    if not seen.add(court_key(court)) { fail Mistake.repeated_court(court) }
  }
}

// Players are told apart by name, so one with two spellings could be called to two courts.
fn check_spellings(matches: [Fixture]) {
  var spellings = Map<Text, Name>()
  for fixture in matches {
    for side in fixture.sides {
      :players(players) = side else continue
      for player in players {
        first = spellings.get_or_insert(player_key(player), player)
        if first != player { fail Mistake.two_spellings(first, player) }
      }
    }
  }
}

// Everyone who could play in a match, however its feeders end.
data Contenders { kind: Kind, players: Set<Name> }

fn check_draw(matches: [Fixture]) {
  claim if succeeds { is_draw(matches) }

  var earlier = Map<Name, Contenders>()
  for rank, fixture in matches {
    invariant every id, contenders in earlier {
      any at in 0..rank { matches[at].id == id and matches[at].kind == contenders.kind }
    }

    if earlier.has(fixture.id) { fail Mistake.repeated_match(fixture.id) }
    var players = Set<Name>()
    for side in fixture.sides {
      for player in candidates(fixture, side, earlier) {
        if not players.add(player) { fail Mistake.player_twice(fixture.id, player) }
      }
    }

    earlier[fixture.id] = Contenders { kind: fixture.kind, players }
  }
}

fn candidates(fixture: Fixture, side: Side, earlier: Map<Name, Contenders>) -> List<Name> {
  match side {
    :players(players) => {
      if players.size != fixture.kind.players_per_side {
        fail Mistake.wrong_side_size(fixture.id, fixture.kind)
      }

      players
    }
    :winner_of(feeder) => {
      contenders = earlier.get(feeder) else fail Mistake.feeder_not_earlier(fixture.id, feeder)
      if contenders.kind != fixture.kind { fail Mistake.feeder_of_other_kind(fixture.id, feeder) }
      contenders.players.keys()
    }
  }
}

fn check_list(fixture: Fixture, courts: [Name]) {
  claim if succeeds { has_good_list(fixture, courts) }

  if fixture.courts is none and fixture.keep_from is not none {
    fail Mistake.nothing_to_keep(fixture.id)
  }

  list = fixture.courts else return
  if list.is_empty() { fail Mistake.empty_list(fixture.id) }
  for at, court in list {
    if not courts.any(known => known == court) { fail Mistake.unknown_on_list(fixture.id, court) }
    if list[..at].has(court) { fail Mistake.repeated_on_list(fixture.id, court) }
  }
}

fn check_feeders(matches: [Fixture]) {
  claim if succeeds { has_one_place_per_win(matches) }

  var next_matches = Map<Name, Name>()
  for rank, fixture in matches {
    invariant every at in 0..rank {
      every side in matches[at].sides {
        if side is :winner_of(feeder) { next_matches.has(feeder) }
      }
    }

    for side in fixture.sides {
      :winner_of(feeder) = side else continue
      if next_matches.get(feeder) is some(first) {
        fail Mistake.repeated_feeder(feeder, first, fixture.id)
      }

      next_matches[feeder] = fixture.id
    }
  }
}
