# Order of Play Runner
A worker that runs a tennis tournament's day. It polls a scoring service for results and rain, and has an announcer call each match as a court clears. It protects players' rest, and resumes suspended matches first.

## Running it
Build it with `stet build`. To watch a made-up day go by in a few seconds:

    python3 example/services.py example/day.json 8400 &
    export SCORING_URL=http://127.0.0.1:8400 ANNOUNCER_URL=http://127.0.0.1:8400
    sleep 1
    tmp/main check example/day.json             # looks for mistakes in the file
    tmp/main status example/day.json            # shows why each match waits, and calls nobody
    tmp/main run example/day.json --poll 200ms  # calls the matches; the default is 5s
    kill $!

`run` prints a line in local time whenever something changes, such as `11:35 D: waiting for Bea, who rests until 12:35`. In `run` and `status`, a rest that ends on another local day than the scoreboard's has its date, as in `who rests until 2027-06-13 12:00`. A request times out after 5 seconds, with `no response arrived in time`, even if its reply had begun. While either service fails, the worker says so on standard error, calls nobody, and tries again at each poll.

It ends when every match has a result, or at Ctrl-C, SIGTERM or SIGHUP, and then lists any call that was sent but never confirmed. If standard error is paused, as after Ctrl-S, it waits to list them, however long that takes, and calls nobody meanwhile. A second Ctrl-C ends that wait, and a closed terminal or pipe isn't waited for. It also waits to say that a service failed or output was lost. If only standard output is paused, it leaves within 10 seconds of the signal. That output may then break off, so use `status` to see the latest calls.

It saves nothing, so to carry on, or to take up an edited file, start it again.

| Exit code | Meaning |
|-|-|
| 0 | Finished or stopped, with no call in doubt and all of standard output written |
| 1 | Finished or stopped, with an unconfirmed call |
| 2 | A mistake in the command line, the file or a setting |
| 3 | `status` got no usable answer from a service |
| 101 | A panic, or output was lost with no call in doubt, as on a full disk or at a stop while it's paused |

## The order of play
example/day.json shows every field that a file needs. List `courts` in order of preference, and `matches` in order of rank. A side is either its `players` or the `winner_of` an earlier match. `day` has to be new each day.

A file is refused if two matches have the same feeder. **In a round robin, list a qualifier by name** in each of their matches.

Players are told apart by name, so a file is refused if two names differ only in case, spacing, invisible characters, punctuation or accents on Latin letters, as José and Jose do. Marks in other scripts still tell names apart. So do letters that Unicode doesn't split into a plain letter and an accent, such as Ł, ø, đ and æ: Łukasz and Lukasz are two players. Names are also different players if they're in another order (Ann Lee, LEE Ann), have look-alike letters (a Latin A, a Cyrillic А), or are in Greek capitals that drop an accent (Σάκκαρη, ΣΑΚΚΑΡΗ).

The highest-ranked match that's ready gets the first court that's open and empty, of those that it may have.

### Singles before doubles
A doubles isn't started while any of its players has a place in a higher-ranked singles that has no result. A player has a place by being listed, or by winning a feeder. It makes no difference why the singles is waiting, or that courts stand idle. A walkover is a result. Other matches overtake the doubles meanwhile, and a court that's kept for it stays kept.

**Rank a doubles above the singles if you want it played first.** A singles never waits for this reason, and a doubles doesn't wait for another doubles or for a lower-ranked singles.

The doubles shows `waiting for Ann, who has F to play first`, unless it waits for a feeder or a player who's playing. That names the highest-ranked such singles, and the first of the doubles' players who's in it.

### Start times and show courts
A match may have three more fields:

    "not_before": "2027-06-12T15:00:00+01:00",
    "courts": ["Centre", "Court 2"],
    "keep_from": "2027-06-12T13:30:00+01:00"

A time needs its date, and Z or an offset. It has come when the scoreboard's `as_of` is at or past it. A match is *uncalled* while it has no call and no result.

- **`not_before`.** The match isn't started until then, and others overtake it.
- **`courts`.** The match goes only to these, and prefers them in this order. If it can have none, others overtake it. List at least one, each once and spelled exactly as in the file's `courts`. A match with no list tries first the courts that are on no uncalled match's list, and then the rest, each in the file's order.
- **`keep_from`** needs `courts`. From then on, while the match is uncalled, the first court on its list is kept for it, ready or not. No lower-ranked match is started there, even if it stands idle. Higher-ranked matches still may be, and one that's playing there carries on.

**Rank a final above whatever must keep off its court.** Its feeders have to be ranked above it, so to keep them off, give them lists of their own.

An uncalled match shows `waiting for its start time, 15:00`, in local time, unless it waits for a feeder, a player who's playing or has a singles to play first, or a rest that ends later. If that isn't today, it shows `2027-06-13 15:00`, so check the day. A match with a list shows `waiting for Centre or Court 2` in place of `waiting for a court`. If it's uncalled, and waits only because the free courts that it's allowed are kept, either ends with `, since Centre is kept for F`.

### After rain
A call back ignores start times, kept courts and its players' higher-ranked singles, but obeys the list. A suspended match goes back to its own court, if that's free and it's allowed there. Otherwise it takes the first free one that it's allowed, in the order above, skipping any that another suspended match left and is still allowed.

New matches wait until it has resumed, even if only its courts are wet. **To get play going, widen its list and start the worker again.** Editing a list never moves a match that's playing.

## Warnings
A match's line ends with any of these, in this order. They never change a call.
- `; place changed from Ann to Bea since the call`, in `run` and `status`, while a side's players aren't those that the match's latest call named, as after a feeder's result is corrected. Bea keeps the place, and the match's result if it has one.
- `; A has since been given to M2`, in `run` and `status`, while a match is playing or suspended and a call after its latest has given its court to another, as after its result is withdrawn or that court is taken off its list. It names the first such match.
- `; the court's count of stoppages has fallen, so a shower may be missed`, while a match is playing and its court's count is below what it was at the call. After the next shower that match gets no call back, so once `run` has shown this, it shows it whenever the match counts as playing, until it has a result or another call. A restart forgets that, and `status` only shows it while the count is low.

## The services
**Scoring.** `GET /days/DAY/scoreboard` returns every court and all the day's results, as of one moment:

    {"as_of": "2027-06-12T11:35:00Z",
     "courts": {"Centre": {"is_open": true, "stoppages": 1}, "Court 2": {"is_open": false, "stoppages": 2}},
     "results": {"SF1": {"winner": 1, "ended_at": "2027-06-12T11:34:10Z", "is_walkover": false}}}

`stoppages` goes up each time that a court closes, so even a shower between two polls is noticed. It must never go down. `winner` is side 1 or 2. `is_walkover` means that there was no play, and may be left out. Results for matches that aren't in the file are ignored, whatever they hold. Rest is measured from `ended_at` to `as_of`, and never by the worker's clock. `ended_at` is believed, however early or late it is.

A result's id must be exactly the file's, spaces included, or it's ignored as someone else's. A null `is_walkover` in a result for one of the file's matches makes a scoreboard unusable. So does `results` that isn't an object, or a malformed court, even someone else's.

**Scorers: to correct a result, replace it, and don't take it down.** A match with no result counts as unfinished again, so its players may be called back to it.

`as_of` has to keep moving, even when nothing happens. Once `run` has been given the same one for over 60 seconds of its own clock, it says that the service's clock has stopped, and calls nobody until `as_of` moves forward. A restart begins that minute again, and `status`, which asks only once, can't tell.

**Announcer.** It keeps a numbered list of the day's calls, and must not lose it. `GET /days/DAY/calls?after=N` returns `{"calls": […]}`, with those above number N, in order. `PUT /days/DAY/calls/N` sends a call:

    {"number": 3, "match_id": "SF1", "purpose": "resume", "court": "Centre", "sides": [["Ann"], ["Bea"]], "stoppages": 1}

`purpose` is `start` or `resume`. The announcer announces and keeps the first call that it gets for a number, drops any later one, and always replies with the one that it kept. The worker only uses a number once it knows every call before it. That's why a retry, a late request, a restart or a second worker can't call a match twice.

## What's proved
**Every call keeps these rules** (src/harms.stet, src/places.stet). Each call is judged by the scoreboard and the list of calls that it was decided from.
- Someone who was called to a match isn't called again until it has a result and they've rested. But while that match is suspended, they can be called back to it, or to another suspended match. A walkover earns no rest.
- Someone who has a place in a match but had no call to it, as when it was started by hand, also gets their rest after its result. If a corrected result gives them a place in a match that's being played, they aren't called elsewhere.
- A call names the listed players or the feeders' winners, or those called before if a feeder's result was withdrawn. A match is only started once its feeders have results and their winners are known.
- No new match is called while one is suspended.
- No match is started before its `not_before`, or called or called back to a court that its list leaves out.
- No match is started on a court that's being kept for a higher-ranked one.
- No doubles is started while one of its players has a place in a higher-ranked singles with no result.
- The court is open, and no other match is being played on it.
- A match is started only if it has no call and no result. It's called back only if it has no result, and its court is closed or has a higher count of stoppages than at its latest call.

**Matches are called, and in order** (src/progress.stet, src/schedule.stet, src/repeatable.stet).
- If a new match could start, or a suspended one could resume, then it or one of higher rank is called. The court is chosen as described above.
- Matches never wait on each other for good. If the courts are open and empty, everyone has rested and the start times have come, something is called, unless every match has a result. That holds whatever courts are listed or kept, and whoever plays both singles and doubles.
- If a file lists nobody for both singles and doubles, no match waits for a singles to be played first, or is given that as its reason. That may not hold once an edit takes someone out of the singles or the doubles after they were called to one.
- Once a scoreboard has been read, the order of its results and courts never changes the call, and nor does a result for a match that isn't in the file.

**The worker acts on those rules** (src/worker.stet, src/watch.stet, src/ledger.stet, src/main.stet).
- In each round, the worker reads the list of calls, and then the scoreboard. If either read fails, it calls nobody. Otherwise it sends the one call, if any, that the rules choose from them. Warnings have no part in that choice.
- A round prints nothing before its call is sent, so paused output can't delay a call that's been chosen. It does hold up the next round, and so every later call.
- Only the announcer's replies go into the worker's list of calls. A scoreboard that comes in time is accepted if its clock hasn't stopped, its results can be read, it has every court, and it is no older than the last. Any other is refused.
- Once the worker's record shows that an `as_of` has stood for over 60 seconds, nobody is called until a later one comes (src/pulse.stet). That the record is kept from one round to the next is only tested.
- A call that was sent stays on the unconfirmed list until it's known which call has its number. When the worker stops, it writes a line to standard error for each call on that list, and chooses exit code 1 just if there are any. It sets no deadline for stopping after a signal.
- `run` chooses exit code 0 only if its record of standard output says that every line was written. That the record is right is only tested.
- The day is declared over only if every match has a result.
- The worker only runs a file that has a court, unique match ids, sides of the right size, each feeder listed earlier, of the same kind and filling just one place, no list that's empty or has an unknown court, and no `keep_from` without a list (src/order.stet).

## Where the proofs stop
- They start from the file and the replies as the worker has read them. The reading is only tested, including that each match gets its own result, and that results for matches outside the file are passed over.
- They only know that a match is being played if it was called. One that's started by hand holds neither its court nor its players.
- They take the services' word, even for when a match ended. They assume that a scoreboard is current when it's sent, and that the announcer keeps its list and the first call for each number. NOTES.md says what happens if they don't, or if a count of stoppages falls. A scoreboard that's stuck is believed for its first minute.
- They take a player to be an exact name. Someone who is listed as both Łukasz and Lukasz can be called to two courts.
- They judge a call when it's decided, and not when it's heard. Rain can begin in between, and a stalled announcer can make that long. That match then counts as suspended, and is called back. Likewise, a call that's decided just before a `keep_from` can be heard after it.
- They're about one run of one worker.
- They don't rule out a panic or a wait that never ends. A worker that panics, is killed, or gets a second Ctrl-C before it has stopped lists no unconfirmed calls.

## What's only tested
- That retries, restarts and a second worker call no match twice, against fake services with injected faults.
- The requests, their JSON and their timeouts, and ignoring a scoreboard that's read late.
- Which warnings a match's line has, against a model referee's over drawn days of corrections.
- Stopping at a signal, with either output paused or closed, and that no line is then repeated or run into another. test/stops.py tries that on real terminals and pipes.
- The file's other checks, such as two spellings of a name, two places in one match or a court that's on a list twice, how its times are read, and that a good file is accepted.
- The exit codes, and the wording of all that's printed, including the unconfirmed calls and why a match waits, such as which singles and which player a doubles names.

Whole days of calls and reasons for waiting are also compared with a model referee's, and test/run.py runs the built program through a day of 382 matches, with and without start times and show courts.
