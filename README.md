# Order of Play Runner
This program runs a day of a tennis tournament for its referee. You give it the *order of play*, which is the day's ranked list of matches. It asks a scoring service for results and rain, and has an announcing service call the next match whenever a court clears.

It calls nobody who is still playing or resting, and after rain it resumes suspended matches before it starts new ones. It also tells you why each match is waiting.

## Running a day
First write the order of play. This one is example/day.json:

    {
      "day": "riverside-saturday",
      "courts": ["Centre", "Court 2"],
      "rest_minutes": {"after_singles": 60, "after_doubles": 30},
      "matches": [
        {"id": "SF1", "kind": "singles", "sides": [{"players": ["Ann"]}, {"players": ["Bea"]}]},
        {"id": "SF2", "kind": "singles", "sides": [{"players": ["Cat"]}, {"players": ["Dee"]}]},
        {"id": "F", "kind": "singles", "sides": [{"winner_of": "SF1"}, {"winner_of": "SF2"}]},
        {"id": "D", "kind": "doubles", "sides": [{"players": ["Bea", "Eve"]}, {"players": ["Fay", "Gil"]}]}
      ]
    }

Give each day a new `day`. List `courts` in order of preference, and `matches` in order of rank. A side is either its `players` or the `winner_of` an earlier match, which is called its *feeder*. The highest-ranked match that's ready gets the first court that's open and empty.

Then say where the two services are, and start the worker. These commands use stand-in services, which play out a made-up day in a few seconds:

    stet build
    python3 example/services.py example/day.json 8400 &
    export SCORING_URL=http://127.0.0.1:8400 ANNOUNCER_URL=http://127.0.0.1:8400
    sleep 1
    tmp/main check example/day.json
    tmp/main status example/day.json
    TZ=UTC tmp/main run example/day.json --poll 200ms
    kill $!

`check` looks for mistakes in the file. `status` shows where each match stands, and calls nobody. `run` calls the matches, and polls every 5 seconds unless you give `--poll`. It prints a line in local time whenever something changes:

    10:10 SF1: called to Centre (Ann v Bea)
    10:15 SF2: called to Court 2 (Cat v Dee)
    10:20 F: waiting for the winner of SF1
    10:20 D: waiting for Bea, who is playing SF1
    10:40 Centre: closed
    …
    11:00 SF1: called back to Centre (Ann v Bea)
    …
    11:35 D: waiting for Bea, who rests until 12:35
    …
    13:45 F: won by Dee
    Every match has a result.

While either service fails, the worker says so on standard error, calls nobody, and tries again at each poll.

It ends when every match has a result, or at Ctrl-C, SIGTERM or SIGHUP, and then lists any call that was sent but never confirmed. It saves nothing, so to carry on, or to take up an edited file, start it again.

## What's proved
The compiler proves these for every input, within [the limits at the end](#where-the-proofs-stop). Some mention [start times and show courts](#start-times-and-show-courts), which are optional.

**Every call keeps these rules,** judged by the scoreboard and the list of calls that it was decided from (src/harms.stet).
- Someone who was called to a match isn't called again until it has a result and they've rested. But while that match is suspended, they can be called back to it, or to another suspended match. A walkover earns no rest.
- Someone who has a place in a match but had no call to it, as when it was started by hand, also gets their rest after its result. If a corrected result gives them a place in a match that's being played, they aren't called elsewhere.
- A call names the listed players or the feeders' winners, or those called before if a feeder's result was withdrawn.
- A match is started only if it has no call and no result, its feeders have results and known winners, its start time has come, and no match is suspended.
- A match is called back only if it has no result, and its court is closed or has a higher count of stoppages than at its latest call.
- The court is open and empty, and is on the match's list if it has one. No match is started on a court that's kept for a higher-ranked one.
- No doubles is started while one of its players has a place in a higher-ranked singles with no result.

**Matches are called, and in order** (src/progress.stet, src/schedule.stet, src/repeatable.stet).
- If a match could start or resume, then it or one of higher rank is called. The court is chosen as this page describes.
- Matches never wait on each other for good. If the courts are open and empty, everyone has rested and the start times have come, something is called, unless every match has a result.
- If a file lists nobody for both singles and doubles, no match waits for a singles to be played first, or says that it does. That may not hold once an edit takes someone out of the singles or the doubles after they were called to one.
- Once a scoreboard has been read, the order of its results and courts never changes the call, and nor does a result for a match that isn't in the file.

**The worker acts on those rules** (src/worker.stet, src/watch.stet, src/main.stet, src/order_file.stet).
- In each round, it reads the announcer's list of calls, and then the scoreboard. If either read fails, it calls nobody. Otherwise it sends the one call, if any, that the rules choose from them, before it prints anything.
- Only the announcer's replies go into its copy of that list.
- It accepts a scoreboard that comes in time just if its clock hasn't stopped, its results can be read, it has all of the file's courts, and it's no older than the last. Once its record shows that the clock has stood for over 60 seconds, it calls nobody until a later time comes.
- A call that was sent stays unconfirmed until it's known which call has its number. When the worker stops, it writes a line to standard error for each such call, and chooses exit code 1 just if there are any. It sets no deadline for that.
- It chooses exit code 0 only if its record of standard output says that every line was written.
- It declares the day over only if every match has a result.
- It only runs a file that has a court, unique match ids and sides of the right size. Each feeder is listed earlier, is of the same kind and fills just one place. No list of courts is empty or has an unknown court, and every `keep_from` has a list.

## What's only tested
- Retries, restarts and a second worker call no match twice. That's tested against fake services with injected faults.
- Tests cover the requests, their JSON and their timeouts. They check that each match gets its own result, that other people's results are passed over, and that a scoreboard that's read late is ignored.
- They check how the file and its times are read, that a good file is accepted, and that other mistakes are refused, such as two spellings of a name, two places in one match or a court that's on a list twice.
- They check that the record of the scoreboard's clock is kept from one round to the next, and that the record of standard output is right.
- They check the exit codes, and the wording of all that's printed. Calls, reasons for waiting and warnings are also compared with a model referee's, over randomly drawn days.
- test/stops.py stops the built program while real terminals and pipes are paused or closed, and checks that no line is repeated or run into another. test/run.py takes it through a day of 382 matches, with and without start times and show courts.

## More rules
### Singles before doubles
A doubles isn't started while any of its players has a place in a higher-ranked singles that has no result. A player has a place by being listed, or by winning a feeder, and a walkover is a result. It makes no difference why the singles is waiting, or that courts stand idle. Other matches overtake the doubles meanwhile, and a court that's kept for it stays kept.

**Rank a doubles above the singles if you want it played first.** A singles never waits for this reason, and a doubles doesn't wait for another doubles.

The doubles shows `waiting for Ann, who has F to play first`, unless it waits for a feeder or a player who's playing. That names the highest-ranked such singles, and the first of the doubles' players who's in it.

### Start times and show courts
A match may have three more fields:

    "not_before": "2027-06-12T15:00:00+01:00",
    "courts": ["Centre", "Court 2"],
    "keep_from": "2027-06-12T13:30:00+01:00"

A time needs its date, and Z or an offset. It has come when the scoreboard's clock is at or past it. A match is *uncalled* while it has no call and no result.

- **`not_before`** is the start time. The match isn't started until then, and others overtake it.
- **`courts`** lists the only courts that the match may have, best first. If it can have none, others overtake it. List at least one, each once and spelled exactly as in the file's `courts`. A match with no list tries first the courts that are on no uncalled match's list, and then the rest, each in the file's order.
- **`keep_from`** needs `courts`. From then on, while the match is uncalled, the first court on its list is kept for it, ready or not. No lower-ranked match is started there, even if it stands idle. Higher-ranked matches still may be, and one that's playing there carries on.

**Rank a final above whatever must keep off its court.** Its feeders have to be ranked above it, so to keep them off, give them lists of their own.

An uncalled match shows `waiting for its start time, 15:00`, unless it waits for a feeder, a player who's playing or has a singles to play first, or a rest that ends later. A start time or the end of a rest has its date, as in `2027-06-13 15:00`, if it's on another local day than the scoreboard's, so check the day when you see one.

A match with a list shows `waiting for Centre or Court 2` in place of `waiting for a court`. If it's uncalled, and waits only because the free courts that it's allowed are kept, either ends with `, since Centre is kept for F`.

### After rain
A call back ignores start times, kept courts and its players' higher-ranked singles, but obeys the list. A suspended match goes back to its own court, if that's free and it's allowed there. Otherwise it takes the first free one that it's allowed, in the order above, skipping any that another suspended match left and is still allowed.

New matches wait until it has resumed, even if only its courts are wet. **To get play going, widen its list and start the worker again.** Editing a list never moves a match that's playing.

### Feeders and names
A file is refused if two matches have the same feeder. **In a round robin, list a qualifier by name** in each of their matches.

Players are told apart by name, so a file is refused if two names differ only in case, spacing, invisible characters, punctuation or accents on Latin letters, as José and Jose do. Marks in other scripts still tell names apart. So do letters that Unicode doesn't split into a plain letter and an accent, such as Ł, ø, đ and æ. Names are also different players if they're in another order (Ann Lee, LEE Ann), have look-alike letters (a Latin A, a Cyrillic А), or are in Greek capitals that drop an accent (Σάκκαρη, ΣΑΚΚΑΡΗ).

### Warnings
In `run` and `status`, a match's line ends with any of these, in this order. They never change a call.
- `; place changed from Ann to Bea since the call` is shown while a side's players aren't those that the match's latest call named, as after a feeder's result is corrected. Bea keeps the place, and the match's result if it has one.
- `; A has since been given to M2` is shown while a match is playing or suspended and a call after its latest has given its court to another, as after its result is withdrawn or that court is taken off its list. It names the first such match.
- `; the court's count of stoppages has fallen, so a shower may be missed` is shown while a match is playing and its court's count is below what it was at the call. After the next shower that match gets no call back, so `run` goes on showing this whenever the match counts as playing, until it has a result or another call. A restart forgets that, and `status` only shows it while the count is low.

### Paused output and exit codes
Paused output, as after Ctrl-S, can't delay a call that's been chosen, but it holds up every later one.

If standard error is paused at a stop, the worker waits to list its unconfirmed calls, however long that takes, and calls nobody meanwhile. It also waits to say that a service failed or output was lost. A second Ctrl-C ends that wait, and a closed terminal or pipe isn't waited for. If only standard output is paused, it leaves within 10 seconds of the signal. That output may then break off, so use `status` to see the latest calls.

| Exit code | Meaning |
|-|-|
| 0 | It finished or was stopped, with no call in doubt and all of standard output written. |
| 1 | It finished or was stopped, with an unconfirmed call. |
| 2 | The command line, the file or a setting has a mistake. |
| 3 | `status` got no usable answer from a service. |
| 101 | It panicked, or lost output with no call in doubt, as on a full disk or at a stop while output is paused. |

## The services
A request times out after 5 seconds, with `no response arrived in time`, even if its reply had begun.

### Scoring
`GET /days/DAY/scoreboard` returns every court and all the day's results, as of one moment:

    {"as_of": "2027-06-12T11:35:00Z",
     "courts": {"Centre": {"is_open": true, "stoppages": 1}, "Court 2": {"is_open": false, "stoppages": 2}},
     "results": {"SF1": {"winner": 1, "ended_at": "2027-06-12T11:34:10Z", "is_walkover": false}}}

- `as_of` is the scoreboard's clock, and has to keep moving even when nothing happens. Once `run` has been given the same one for over 60 seconds of its own clock, it says that the service's clock has stopped, and calls nobody until it moves forward. A restart begins that minute again, and `status`, which asks only once, can't tell.
- `stoppages` goes up each time that a court closes, so even a shower between two polls is noticed. It must never go down.
- `winner` is side 1 or 2. `is_walkover` means that there was no play, and may be left out.
- `ended_at` is believed, however early or late it is. Rest is measured from it to `as_of`, and never by the worker's clock.

A result's id must be exactly the file's, spaces included, or it's ignored as someone else's, whatever it holds. A null `is_walkover` for one of the file's matches makes a scoreboard unusable. So does `results` that isn't an object, or a malformed court, even someone else's.

**To correct a result, scorers should replace it, and not take it down.** A match with no result counts as unfinished again, so its players may be called back to it.

### The announcer
The announcer keeps a numbered list of the day's calls, and must not lose it. `GET /days/DAY/calls?after=N` returns `{"calls": […]}`, with those above number N, in order. `PUT /days/DAY/calls/N` sends a call, whose `purpose` is `start` or `resume`:

    {"number": 3, "match_id": "SF1", "purpose": "resume", "court": "Centre", "sides": [["Ann"], ["Bea"]], "stoppages": 1}

It announces and keeps the first call that it gets for a number, drops any later one, and always replies with the one that it kept. The worker only uses a number once it knows every call before it. That's why a retry, a late request, a restart or a second worker can't call a match twice.

## Where the proofs stop
- They're about one run of one worker, and start from the file and the replies as it has read them.
- They only know that a match is being played if it was called. One that's started by hand holds neither its court nor its players.
- They take the services' word. They assume that a scoreboard is current when it's sent, so one that's stuck is believed for its first minute. They also assume that the announcer keeps its list and the first call for each number. NOTES.md says what happens if it loses that list, or if a count of stoppages falls.
- They take a player to be an exact name. Someone who is listed as both Łukasz and Lukasz can be called to two courts.
- They judge a call when it's decided, and not when it's heard. Rain can begin in between, and a stalled announcer can make that long. That match then counts as suspended, and is called back. Likewise, a call that's decided just before a `keep_from` can be heard after it.
- They don't rule out a panic or a wait that never ends. A worker that panics, is killed, or gets a second Ctrl-C before it has stopped lists no unconfirmed calls.
