// The order of play: the referee's file of courts, rest periods and ranked matches.
import json { Json }

// The name of a player, a court or a match.
pub type Name = Text
  where not it.is_blank() and it.char_list().all(c => not c.is_unsafe_to_print()),
    "can't be blank or have control characters"

// The services know a day by this id, which is a part of their URLs.
pub type DayId = Text
  where it.size > 0 and it.bytes.all(b => b.is_letter() or b.is_digit() or b is '-' | '_'),
    "must be made of letters, digits, - and _"

pub type Minutes = Int where it >= 0, "can't be negative"

pub table Kind | players_per_side: Int {
  singles      | 1
  doubles      | 2
}

pub type Side = players(List<Name>) | winner_of(Name)

// A match, as the order of play lists it. Its `courts` are in order of preference. They're read as
// any text, so that even a blank one is refused with the name of its match.
pub data Fixture {
  id: Name,
  kind: Kind,
  sides: [Side; 2],
  not_before: Moment? = none,
  courts: List<Text>? = none,
  keep_from: Moment? = none,
}

pub data Rest { after_singles: Minutes, after_doubles: Minutes }

// `courts` is in order of preference, and `matches` in order of rank.
pub data Order { day: DayId, courts: List<Name>, rest_minutes: Rest, matches: List<Fixture> }

pub Order is Json

// What order_file.parse guarantees. The proofs about calls need only its first half.
pub spec fn is_valid(order: Order) -> Bool {
  is_playable(order) and has_one_place_per_win(order.matches)
}

// What the rules take for granted: there's a court, an id names one match, a feeder is listed
// before the match that waits on it, and a match's list has some of the file's courts.
pub spec fn is_playable(order: Order) -> Bool {
  not order.courts.is_empty()
    and is_draw(order.matches)
    and every fixture in order.matches { has_good_list(fixture, order.courts) }
}

pub spec fn has_good_list(fixture: Fixture, courts: [Name]) -> Bool {
  list = fixture.courts else return fixture.keep_from is none
  not list.is_empty() and every court in list {
    any known in courts { known == court }
  }
}

pub spec fn is_draw(matches: [Fixture]) -> Bool {
  every rank, fixture in matches {
    (every at in 0..rank { matches[at].id != fixture.id }) and every side in fixture.sides {
      match side {
        :players(players) => players.size == fixture.kind.players_per_side
        :winner_of(feeder) => any at in 0..rank {
          matches[at].id == feeder and matches[at].kind == fixture.kind
        }
      }
    }
  }
}

// One win never earns two places, so whoever loses the next match isn't called on to another.
pub spec fn has_one_place_per_win(matches: [Fixture]) -> Bool {
  every rank, fixture in matches {
    every at, side in fixture.sides {
      if side is :winner_of(_) {
        (at == 0 or fixture.sides[0] != side) and every earlier in 0..rank {
          matches[earlier].sides[0] != side and matches[earlier].sides[1] != side
        }
      }
    }
  }
}
