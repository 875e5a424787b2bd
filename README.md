# Order of Play Runner
A worker that runs a tennis tournament's day. It polls a scoring service for results and rain, and has an announcer call each match as a court clears. It protects players' rest, and resumes suspended matches first.

## Running it
Build it with `stet build`. To watch a made-up day go by in a few seconds:

    python3 example/services.py example/day.json 8400 &
    export SCORING_URL=http://127.0.0.1:8400 ANNOUNCER_URL=http://127.0.0.1:8400
    sleep 1
    tmp/main check example/day.json             # looks for mistakes in the file
    tmp/main status example/day.json            # shows why each match waits, and calls nobody
    tmp/main run example/day.json --poll 200ms  # calls the matches; the default is 5s
    kill $!

`run` prints a line in local time whenever something changes, such as `11:35 D: waiting for Bea, who rests until 12:35`. A request times out after 5 seconds. While either service fails, the worker says so on standard error, calls nobody, and tries again at each poll.

It ends when every match has a result, or at Ctrl-C, SIGTERM or SIGHUP, and then lists any call that was sent but never confirmed. It saves nothing, so to carry on, or to take up an edited file, start it again.

| Exit code | Meaning |
|-|-|
| 0 | Finished or stopped, with no call in doubt |
| 1 | Finished or stopped, with an unconfirmed call |
| 2 | A mistake in the command line, the file or a setting |
| 3 | `status` got no usable answer from a service |

## The order of play
example/day.json shows every field. List `courts` in order of preference, and `matches` in order of rank. A side is either its `players` or the `winner_of` an earlier match. Players are told apart by name, and `day` has to be new each day.

The highest-ranked match that's ready gets the first court that's open and empty. A suspended match goes back to its own court, or if that's still closed, to the first free one that no other suspended match is waiting for.

## The services
**Scoring.** `GET /days/DAY/scoreboard` returns every court and all the day's results, as of one moment:

    {"as_of": "2027-06-12T11:35:00Z",
     "courts": {"Centre": {"is_open": true, "stoppages": 1}, "Court 2": {"is_open": false, "stoppages": 2}},
     "results": {"SF1": {"winner": 1, "ended_at": "2027-06-12T11:34:10Z", "is_walkover": false}}}

`stoppages` goes up each time that a court closes, so even a shower between two polls is noticed. `winner` is side 1 or 2. `is_walkover` means that there was no play, and may be left out. Rest is measured from `ended_at` to `as_of`, and never by the worker's clock.

**Announcer.** It keeps a numbered list of the day's calls, and must not lose it. `GET /days/DAY/calls?after=N` returns `{"calls": […]}`, with those above number N, in order. `PUT /days/DAY/calls/N` sends a call:

    {"number": 3, "match_id": "SF1", "purpose": "resume", "court": "Centre", "sides": [["Ann"], ["Bea"]], "stoppages": 1}

`purpose` is `start` or `resume`. The announcer announces and keeps the first call that it gets for a number, drops any later one, and always replies with the one that it kept. The worker only uses a number once it knows every call before it. That's why a retry, a late request, a restart or a second worker can't call a match twice.

## What's proved
These hold for every call, judged by the scoreboard and the list of calls that it was decided from (src/harms.stet, src/schedule.stet):
- Someone who was called to a match isn't called again until it has a result and they've rested, except to resume a match while that one is suspended. A walkover earns no rest.
- No new match is called while one is suspended.
- The court is open, and no other match is being played on it.
- A match is started only if it has no call and no result, and is called back only if its court has been stopped since its latest call.
- Given where each match stands, a new match that could start isn't left waiting, or overtaken by one of lower rank.

The worker sends only the call that these rules last chose (src/main.stet). A call that fails stays on the unconfirmed list until it's known which call has that number (src/watch.stet, src/ledger.stet).

## What's only tested
Filling places from feeders, choosing among courts, the order in which suspended matches resume, and that the order of results makes no difference are tested by examples and against a model referee. Checking the file, keeping the scoreboard fresh, retrying, restarting, and what's printed, including the unconfirmed calls, are tested too, mostly against fake services with injected faults. test/run.py runs the built program through a day of 382 matches.

Rain can begin after a call is sent and before it's heard. That match then counts as suspended, and is called back.
