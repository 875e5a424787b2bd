# Reviews
The bugs below have since been fixed, and the owner has settled the questions. README.md and NOTES.md say what holds today.

## 2027-01-06, at 88e519c
A second review of the same code, which looked where the one below didn't. Two small bugs were found, both in stopping while output is paused. Neither is the bug below, which is still open. No wrong call was found.

### Bug 1: a stop on a paused terminal hides a call that was made, and exits with 0
**Input.** In a terminal, start `tmp/main run example/day.json`. Both services work, and SF1 and SF2 are called. Press Ctrl-S. The scoreboard moves to 11:30, with both semi-finals ended at 10:30. After a poll, send one SIGTERM. Press Ctrl-Q 3 seconds later.

**Right answer.** Either the line for F's call is shown, or the worker exits with 101, which README.md gives for "output was lost with no call in doubt". NOTES.md also says that the worker "calls nobody" while nobody takes its output.

**What it did.** It called F during the pause, and the announcer confirmed it. It then exited with 0, and wrote nothing more to either output. So the referee's last line for F is `F: waiting for the winner of SF1`, though its players have been called.

It's the same with standard error redirected, and a full pipe can also lose lines with exit code 0. If the pause ends half a second after the signal, the lines do come.

### Bug 2: a stop on a full pipe can garble the output, or kill the worker
**Input.** A file has courts A and B, and 300 singles, from M1 (a1 v b1) to M300 (a300 v b300). Standard output is a 64 KiB pipe that isn't being read, as with `| less`, and standard error isn't paused. Both courts close and reopen twice, which fills the pipe. Send one SIGTERM.

**Right answer.** Exit code 101, since output was lost, and no line printed twice or run into another.

**What it did.** After 5 seconds it died of the signal, with none of README.md's exit codes, and said `stopped: the grace period after a signal ran out`. The pipe held the line `10:00 M10:00 M3: waiting for a court`.

It depends on where the pipe fills. Of 32 sizes of day from 100 to 410 matches, one did this, 25 gave 101, and six gave bug 1's 0. With 382 matches, and a reader that came back 3 seconds after the signal, it gave 101, but broke off a line and began that round's lines again: `10:00 M258: waiting for M1, which is suspend10:00 A: closed`. In a separate run on a full pipe, an unconfirmed call was still reported.

### For the owner to decide
Each of these was seen, and none breaks a stated rule.
1. **Should one feeder be allowed to fill two places?** By a slip, SF1 and SF2 both have `"winner_of": "Q1"`. `check` accepts that, unless a later match joins the two. Q1's winner loses SF1, and is then called to SF2.
2. **Should a Greek name in capitals be the same player?** Greek drops its accents in capitals, and draws often put surnames in capitals. Μαρία Σάκκαρη and Μαρία ΣΑΚΚΑΡΗ were called to two courts at once. `check` also takes Рублёв and Рублев, and Ann Lee and LEE Ann, for two players.
3. **Should an id with a stray space be refused?** The file has `"M1 "`, and the scorer posts a result for `M1`. It's ignored as someone else's, so the match keeps its court, and nothing says why.
4. **Should a result with `"is_walkover": null` stop the day?** The field may be left out, and null counts as left out in the file, but on the scoreboard it makes the whole reply unusable. So do `"results": null` and `"results": []`, which some servers send for an empty map.

### What was tried
All of it was on the built program, against stand-in services.
- 300 stops at random moments during a burst of calls, by all three signals, with dropped requests and replies. Every call that the announcer kept was printed or reported, none was made twice, and each exit code was right.
- About 60 odd scoreboards, with half surrogates, bad UTF-8, extreme numbers, repeated fields and other ways to write a time. Each was read rightly or refused.
- Addresses with a path or a query, kept-alive connections, gzip, chunks, a body cut short, HTTPS with a trusted and an untrusted certificate, and a stop during a stalled handshake.
- 4,514 pairs of names, which cover Unicode 14's case pairs, accented Latin letters, punctuation, spaces and format characters. All were refused but 25 rare format characters, such as the Arabic number sign.
- 20 odd files, ten values of `--poll`, and outputs that are closed, shared in one file, or on a full disk.
- 47,000 polls with failures mixed in, over which memory stayed at 4 MB and no connection leaked. After rain on a day of 2,000 matches and 60 courts, 30 call backs took 0.3 seconds.

## 2027-01-06, at 46ec591
One bug was found, in stopping. No wrong call was found.

### Bug: a stop on a paused terminal loses the report of an unconfirmed call
**Input.** In a terminal, with nothing redirected, start `tmp/main run example/day.json`. Both courts are open, and the announcer takes call 1 but doesn't reply. After a second, press Ctrl-S, and send the worker one SIGTERM. Press Ctrl-Q over 6 seconds later.

**Right answer.** `unconfirmed: SF1 may have been called to Centre (Ann v Bea), as call 1`, once the terminal takes output again, and exit code 1. SPEC.md and rule 7 of NOTES.md promise that report at a stop, and README.md lists "stopping at a signal, even while the output is paused" as tested.

**What it did.** It died of the signal after 5.5 seconds, with none of README.md's exit codes. The line never came, even after Ctrl-Q, and nothing else had named SF1, though the announcer had its call.

SIGHUP does the same, and so does one Ctrl-C when both outputs go to a full pipe, as with `2>&1 | less`. With no call in doubt, it also dies of the signal, where 0 is due, if a service began to fail during the pause. The report does come if standard error goes to a file, or if the pause ends 2 seconds after the signal.

### For the owner to decide
Each of these was seen, and none breaks a stated rule.
1. **Should a rest that ends on another day show its date, as a start time does?** Ann wins at 11:00, but `ended_at` is keyed with tomorrow's date. At 15:00 her next match still shows `waiting for Ann, who rests until 12:00`, and nothing says why. An `ended_at` that's too early is believed too: with 09:00, an hour before the match was called, she's called again with no rest.
2. **Should a suspended doubles wait for a singles?** This is NOTES.md's open question. Bea is in a doubles when a correction puts her in the 13:00 final. After rain, the doubles is called back at 13:00, and the final waits for it.
3. **Should a `not_before` on another day hold up other matches?** A singles with tomorrow's date holds its players' lower-ranked doubles, and so any court that's kept for those. Only the singles' own line shows the date.
4. **Should someone else's court stop the day?** With `"Z": null` among the scoreboard's courts, and no Z in the file, the scoreboard is refused. The message says `courts.*`, and doesn't name Z. Someone else's result is ignored, whatever it holds.
5. **Should names that only look alike be refused?** `check` takes Ann and a full-width Ａnn for two players, and so too Ann with a Cyrillic А, and O'Neil with a full-width ｀.

These limits were settled earlier, and can still hurt as README.md and NOTES.md say:
- Łukasz and Lukasz are called to two courts at once.
- If the announcer loses its list, a restart calls every unfinished match again.
- After a count of stoppages falls, the next shower earns no call back, and `status` then shows no warning.
- A call that the announcer sits on is announced to a court that has since closed.
- A withdrawn result has its players called back after the next shower, ahead of the match that had taken their court.
- One scoreboard dated tomorrow has the true ones after it refused, until a restart.
- A match that's started by hand is unknown until it has a result. So if a doubles that waits for a singles is sent to an idle court by hand, its player is still called to the singles.

### What was tried
All of it was on the built program, against stand-in services.
- 600 drawn days of 12 matches, against a separate model of the rules. They had shared players, feeders, start times, lists, kept courts, rain, walkovers, corrected and withdrawn results, lost replies, restarts with edited lists, and two workers. All 5,072 calls and 125,507 reasons for waiting agreed, of which 13,654 were for a singles.
- An announcer that stalls, drips, redirects, fails or gives an empty reply, a stopped clock, a closed pipe or terminal, and `nohup`.
- Other people's results that are huge, deep or repeated, times from the year 1 to 9999, the largest rest, and eight settings of TZ.
- 27 pairs of names, and files that are empty, cut short, doubled, linked or piped.
- 3,070 matches on 60 courts, with lists and kept courts: `status` took 0.6 seconds, and the first 60 calls took 2.
