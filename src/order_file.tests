import ./order { Rest }
import ./samples { doubles, only_on, order_of, singles }

const example: [u8] = embed "../example/day.json"

pub fn complaint(source: [u8]) -> Text {
  _ = parse(source) catch e { return "{e}" }
  "none"
}

pub fn draw_complaint(matches: [Fixture]) -> Text {
  complaint(json.encode(order_of(["A"], matches)))
}

test "the example is read" {
  read = parse(example)
  expect read.courts == ["Centre", "Court 2"]
  expect read.rest_minutes == Rest { after_singles: 60, after_doubles: 30 }
  expect read.matches[2..] == [singles("F", ">SF1", ">SF2"), doubles("D", "Bea/Eve", "Fay/Gil")]
}

test "there has to be a court, and each is listed once" {
  expect complaint(json.encode(order_of([], []))) == "there are no courts"
  expect complaint(json.encode(order_of(["A", "a"], []))) == "the court a is listed twice"
}

test "a draw that can't be played is refused" {
  first = singles("M1", "Ann", "Bea")
  expect draw_complaint([first, first]) == "the match M1 is listed twice"
  expect draw_complaint([doubles("M1", "Ann/Bea", "Cat")])
    == "M1 is doubles, so each side needs 2 players"
  expect draw_complaint([singles("M2", ">M1", "Cat"), first])
    == "M2 waits on M1, which isn't listed before it"
  expect draw_complaint([singles("M1", ">M1", "Cat")])
    == "M1 waits on M1, which isn't listed before it"
  expect draw_complaint([first, doubles("M2", ">M1", "Cat/Dee")])
    == "M2 and its feeder M1 mix singles and doubles"
}

test "nobody can have two places in a match, whoever wins its feeders" {
  expect draw_complaint([doubles("M1", "Ann/Ann", "Bea/Cat")]) == "Ann could have two places in M1"
  chain = [singles("M1", "Ann", "Bea"), singles("M2", ">M1", "Cat"), singles("M3", "Bea", ">M2")]
  expect draw_complaint(chain) == "Bea could have two places in M3"
  expect draw_complaint([chain[0], singles("M2", ">M1", ">M1")])
    == "Ann could have two places in M2"
}

test "a match's list has each of its courts once, spelled just as the file has it" {
  (list, expected) = each(
    (["Court 2", "Centre"][..], "none"),
    (["Centre"][..0], "F's list of courts is empty"),
    (["Centre", "Court 2", "Centre"][..], "F lists the court Centre twice"),
    (["Court 2", "centre"][..], `F lists "centre", which isn't one of the file's courts`),
    (["Centre "][..], `F lists "Centre ", which isn't one of the file's courts`),
    ([""][..], `F lists "", which isn't one of the file's courts`),
  )
  matches = [singles("SF", "Ann", "Bea"), only_on(list, singles("F", ">SF", "Cat"))]
  expect complaint(json.encode(order_of(["Centre", "Court 2"], matches))) == expected
}

test "a bad value or a misspelled field is refused where it stands" {
  (good, bad, place) = each(
    ("60", "-1", "after_singles"),
    ("riverside-saturday", "..", "day"),
    ("Ann", " ", "matches[0]"),
    ("Ann", `Ann\n`, "matches[0]"),
    (`"id": "F"`, `"id": "F", "court": "Centre"`, "matches[2]"),
  )
  expect complaint(example.replace(good, bad)).contains(place)
}
