# Reviews

## 2027-01-06, at 46ec591
One bug was found, in stopping. No wrong call was found.

### Bug: a stop on a paused terminal loses the report of an unconfirmed call
**Input.** In a terminal, with nothing redirected, start `tmp/main run example/day.json`. Both courts are open, and the announcer takes call 1 but doesn't reply. After a second, press Ctrl-S, and send the worker one SIGTERM. Press Ctrl-Q over 6 seconds later.

**Right answer.** `unconfirmed: SF1 may have been called to Centre (Ann v Bea), as call 1`, once the terminal takes output again, and exit code 1. SPEC.md and rule 7 of NOTES.md promise that report at a stop, and README.md lists "stopping at a signal, even while the output is paused" as tested.

**What it did.** It died of the signal after 5.5 seconds, with none of README.md's exit codes. The line never came, even after Ctrl-Q, and nothing else had named SF1, though the announcer had its call.

SIGHUP does the same, and so does one Ctrl-C when both outputs go to a full pipe, as with `2>&1 | less`. With no call in doubt, it also dies of the signal, where 0 is due, if a service began to fail during the pause. The report does come if standard error goes to a file, or if the pause ends 2 seconds after the signal.

### For the owner to decide
Each of these was seen, and none breaks a stated rule.
1. **Should a rest that ends on another day show its date, as a start time does?** Ann wins at 11:00, but `ended_at` is keyed with tomorrow's date. At 15:00 her next match still shows `waiting for Ann, who rests until 12:00`, and nothing says why. An `ended_at` that's too early is believed too: with 09:00, an hour before the match was called, she's called again with no rest.
2. **Should a suspended doubles wait for a singles?** This is NOTES.md's open question. Bea is in a doubles when a correction puts her in the 13:00 final. After rain, the doubles is called back at 13:00, and the final waits for it.
3. **Should a `not_before` on another day hold up other matches?** A singles with tomorrow's date holds its players' lower-ranked doubles, and so any court that's kept for those. Only the singles' own line shows the date.
4. **Should someone else's court stop the day?** With `"Z": null` among the scoreboard's courts, and no Z in the file, the scoreboard is refused. The message says `courts.*`, and doesn't name Z. Someone else's result is ignored, whatever it holds.
5. **Should names that only look alike be refused?** `check` takes Ann and a full-width Ａnn for two players, and so too Ann with a Cyrillic А, and O'Neil with a full-width ｀.

These limits were settled earlier, and can still hurt as README.md and NOTES.md say:
- Łukasz and Lukasz are called to two courts at once.
- If the announcer loses its list, a restart calls every unfinished match again.
- After a count of stoppages falls, the next shower earns no call back, and `status` then shows no warning.
- A call that the announcer sits on is announced to a court that has since closed.
- A withdrawn result has its players called back after the next shower, ahead of the match that had taken their court.
- One scoreboard dated tomorrow has the true ones after it refused, until a restart.
- A match that's started by hand is unknown until it has a result. So if a doubles that waits for a singles is sent to an idle court by hand, its player is still called to the singles.

### What was tried
All of it was on the built program, against stand-in services.
- 600 drawn days of 12 matches, against a separate model of the rules. They had shared players, feeders, start times, lists, kept courts, rain, walkovers, corrected and withdrawn results, lost replies, restarts with edited lists, and two workers. All 5,072 calls and 125,507 reasons for waiting agreed, of which 13,654 were for a singles.
- An announcer that stalls, drips, redirects, fails or gives an empty reply, a stopped clock, a closed pipe or terminal, and `nohup`.
- Other people's results that are huge, deep or repeated, times from the year 1 to 9999, the largest rest, and eight settings of TZ.
- 27 pairs of names, and files that are empty, cut short, doubled, linked or piped.
- 3,070 matches on 60 courts, with lists and kept courts: `status` took 0.6 seconds, and the first 60 calls took 2.
