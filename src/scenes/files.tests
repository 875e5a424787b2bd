// Which files and settings the commands take, and what they say of those that they refuse.
import server/scenarios { CommandResult, Peers, run_command, write_file }
import ../fakes { Club }
import ../main {
  at_the_club, example, example_order, failed_with, use_order, utc, without_services,
}
import ../order { Fixture, Order, Rest }
import ../samples { doubles, only_on, order_of, semi_finalists_in_doubles, singles, starting_at }

with scenarios
with Peers = Club(example_order())

// The example, with more fields for its final.
fn with_final(fields: Str) -> List<u8> { example.replace(`"id": "F"`, `"id": "F", ` + fields) }

fn check_order(play: Order) -> CommandResult {
  use_order(play)
  run_command("check day.json")
}

fn check_sunday(matches: [Fixture]) -> CommandResult {
  check_order(Order { ..order_of(["Centre", "Court 2"], matches), day: "sun" })
}

fn monday(courts: [Str], matches: [Fixture]) -> Order {
  Order { ..order_of(courts, matches), day: "mon" }
}

test "check sums up a good file, and says what's wrong with a bad one" {
  without_services(() => {
    expect run_command("check day.json")
      == CommandResult { stdout: "riverside-saturday: 4 matches on 2 courts\n" }

    write_file("day.json", example.replace(`"id": "SF2"`, `"id": "SF1"`))
    expect run_command("check day.json") == failed_with(2, "the match SF1 is listed twice")
    expect run_command("check x") == failed_with(2, `"x": no such file or folder`)
  })
}

test "check takes a day with no rest or no match, and players whose names are only alike" {
  one_match = monday(["A"], [singles("M1", "Ann", "Bea")])
  alike = [
    singles("M1", "Łukasz", "Lukasz"),
    singles("M2", "Ann Lee", "LEE Ann"),
    singles("M3", "Kim", "Kim+"),
  ]
  no_rest = Rest { after_singles: 0, after_doubles: 0 }
  (play, summary) = each(
    (Order { ..one_match, rest_minutes: no_rest }, "1 match on 1 court"),
    (monday(["A", "B"], []), "0 matches on 2 courts"),
    (monday(["A", "B"], alike), "3 matches on 2 courts"),
  )
  without_services(() => {
    expect check_order(play) == CommandResult { stdout: "mon: {summary}\n" }
  })
}

test "check takes a ladder, and a round robin whose players are listed by name" {
  matches = [
    singles("Q1", "Ann", "Bea"),
    singles("L1", ">Q1", "Cat"),
    singles("L2", ">L1", "Dee"),
    singles("R1", "Eve", "Fay"),
    singles("R2", "Eve", "Gil"),
    singles("R3", "Fay", "Gil"),
  ]
  at_the_club(() => {
    expect check_sunday(matches) == CommandResult { stdout: "sun: 6 matches on 2 courts\n" }
  })
}

test "check sums up a file with a start time and a kept court as it does any other" {
  fields = each(
    `"not_before": "2027-06-12T15:00:00+01:00", "courts": ["Centre"], "keep_from": "2027-06-12T12:30:00Z"`,
    `"not_before": "2027-06-14T12:00:00Z", "courts": ["Court 2"], "keep_from": "2027-06-14T15:00:00+01:00"`,
    `"courts": ["Court 2", "Centre"]`,
    `"not_before": null, "courts": null, "keep_from": null`,
  )
  at_the_club(() => {
    write_file("day.json", with_final(fields))
    expect run_command("check day.json")
      == CommandResult { stdout: "riverside-saturday: 4 matches on 2 courts\n" }
  })
}

test "check takes a player's singles and doubles in either order, but not in two spellings" {
  (single, double) = (singles("S", "Ann", "Bea"), doubles("D", "Ann/Eve", "Fay/Gil"))
  timed = [
    starting_at(utc("15:00:00"), single),
    starting_at(utc("11:00:00"), double),
    singles("M", "Hal", "Ivy"),
  ]
  at_the_club(() => {
    expect check_sunday(semi_finalists_in_doubles())
      == CommandResult { stdout: "sun: 5 matches on 2 courts\n" }
    expect check_sunday([double, single])
      == CommandResult { stdout: "sun: 2 matches on 2 courts\n" }
    expect check_sunday(timed) == CommandResult { stdout: "sun: 3 matches on 2 courts\n" }
    expect check_sunday([single, doubles("D", "ANN/Eve", "Fay/Gil")])
      == failed_with(2, `"Ann" and "ANN" look like the same player`)
  })
}

test "check refuses a respelled court or a mixed feeder, and names a bad list before a repeated feeder" {
  qualifier = singles("Q1", "Ann", "Bea")
  two_mistakes = [
    qualifier,
    singles("SF1", ">Q1", "Cat"),
    singles("SF2", ">Q1", "Dee"),
    only_on(["Annexe"], singles("M4", "Eve", "Fay")),
  ]
  (play, message) = each(
    (monday(["Court 2", "COURT2"], [qualifier]), "the court COURT2 is listed twice"),
    (
      monday(["A"], [qualifier, doubles("D1", ">Q1", "Cat/Dee")]),
      "D1 and its feeder Q1 mix singles and doubles",
    ),
    (monday(["A", "B"], two_mistakes), `M4 lists "Annexe", which isn't one of the file's courts`),
  )
  without_services(() => { expect check_order(play) == failed_with(2, message) })
}

test "a file that spells a player in two ways is neither checked, shown nor run" {
  command = each("check", "status", "run")
  at_the_club(() => {
    write_file("day.json", example.replace("Ann", "José Núñez").replace("Fay", "Jose Nunez"))
    expect run_command("{command} day.json")
      == failed_with(2, `"José Núñez" and "Jose Nunez" look like the same player`)
    expect not Peers.was_asked
  })
}

test "a file in which a feeder fills two places is neither checked, shown nor run" {
  command = each("check", "status", "run")
  qualifiers: List<Fixture> = [singles("Q1", "Ann", "Bea"), singles("Q2", "Cat", "Dee")]
  pairs: List<Fixture> = [doubles("DQ", "Ann/Bea", "Cat/Dee"), doubles("D1", ">DQ", "Eve/Fay")]
  round_robin = [
    singles("R1", ">Q1", "Eve"),
    singles("R2", ">Q2", "Fay"),
    singles("R3", ">Q2", ">Q1"),
  ]
  (matches, message) = each(
    (
      qualifiers + [singles("SF1", ">Q1", "Eve"), singles("SF2", ">Q1", "Fay")],
      "the winner of Q1 has places in both SF1 and SF2",
    ),
    (
      pairs + [singles("S", "Gil", "Hal"), doubles("D2", "Ivy/Joy", ">DQ")],
      "the winner of DQ has places in both D1 and D2",
    ),
    (qualifiers + round_robin, "the winner of Q2 has places in both R2 and R3"),
  )
  at_the_club(() => {
    use_order(order_of(["A", "B"], matches))
    expect run_command("{command} day.json") == failed_with(2, message)
    expect not Peers.was_asked
  })
}

test "a time that can't be read is refused by every command, which names the field" {
  command = each("check", "status", "run")
  field = each("not_before", "keep_from")
  value = each(`"15:00"`, `"2027-06-12T15:00:00"`, `"2027-06-31T15:00:00Z"`, "1500")
  at_the_club(() => {
    write_file("day.json", with_final(`"courts": ["Centre"], ` + "\"{field}\": {value}"))
    refusal = run_command("{command} day.json")
    expect refusal.exit_code == 2 and refusal.stdout == "" and not Peers.was_asked
    expect refusal.stderr.contains("matches[2].{field}")
  })
}

test "a bad or missing list of courts is refused by every command, which names the match" {
  command = each("check", "status", "run")
  (fields, message) = each(
    (`"courts": []`, "F's list of courts is empty"),
    (`"keep_from": "2027-06-12T13:30:00+01:00"`, "F has keep_from, but no list of courts"),
    (`"courts": ["Centre", "Centre"]`, "F lists the court Centre twice"),
    (`"courts": ["Court 2", "centre"]`, `F lists "centre", which isn't one of the file's courts`),
    (`"courts": ["Centre\n"]`, `F lists "Centre\x0a", which isn't one of the file's courts`),
  )
  at_the_club(() => {
    write_file("day.json", with_final(fields))
    expect run_command("{command} day.json") == failed_with(2, message)
    expect not Peers.was_asked
  })
}

test "the services have to be named" {
  without_services(() => {
    expect run_command("status day.json") == failed_with(2, "SCORING_URL isn't set")
  })
}

test "run refuses a poll of no time" {
  at_the_club(() => {
    use_order(monday(["A"], [singles("M1", "Ann", "Bea")]))
    refusal = run_command("run day.json --poll 0s")
    expect refusal.exit_code == 2 and refusal.stdout == "" and not Peers.was_asked
    expect refusal.stderr.contains("--poll") and refusal.stderr.contains("must be more than 0s")
  })
}
