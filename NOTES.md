# Notes

## Rules that must always hold
1. Nobody is called while they're on another court, or still resting after singles or doubles.
2. After rain, suspended matches resume before any new match is called.
3. A match is only called once its feeders have winners, and it isn't started before its `not_before`.
4. A match is only called, or called back, to a court that's open, empty and on its list if it has one. It isn't started on a court that's being kept for a higher-ranked match.
5. No doubles is started while one of its players has a place in a higher-ranked singles with no result. A suspended doubles doesn't wait for that singles, which may be waiting for it to resume.
6. Matches never wait on each other for good.
7. No match is called twice, whatever is retried or restarted. Only a stoppage earns it another call.
8. The same events always produce the same calls: the highest-ranked match that's ready goes first. Neither a warning nor a result for a match outside the file ever changes a call.
9. Nobody is called from a scoreboard whose clock has been seen standing for over a minute.
10. When the worker stops, the referee is told of every call that may or may not have been announced. One stop signal never loses that report, however long output is paused.
11. `run` exits with 0 only if all of its standard output was written. No line is repeated or run into another.
12. A file is never run if one feeder fills two places, or if it spells one player in two ways. Two names are one player's if they differ only in case, spacing, invisible characters, punctuation or accents on Latin letters.

## Other rules
These are the rules that neither SPEC.md nor README.md gives.

### The file
- A file is refused if it has an unknown field, someone who could have two places in one match, or two courts whose names are the same but for case, spacing or invisible characters.
- A feeder that fills two places is reported only if the file has no other mistake. The first repeat is named, by rank and then side.
- What people type for an apostrophe or a hyphen counts as punctuation in a player's name, as in O`Neil, O´Neil and Kaʻiulani. Other symbols, such as +, tell names apart.
- A `not_before`, `courts` or `keep_from` that's null counts as left out. A `keep_from` may be later than its match's `not_before`.

### Calls and rest
- A match overtakes a higher-ranked one that has to wait even if the two share a player, unless a doubles would be overtaking a singles. The higher-ranked match then waits longer, perhaps past its start time.
- Rest goes by the kind of the last match, and not of the next. It doesn't carry over from another day's order of play.
- A suspension earns no rest. A suspended match still waits for a player who is in another match, or resting after one.
- Every match has to go on court by the worker's call.
- Calls go out one at a time, so one that the announcer keeps refusing holds up those behind it.
- A call never expires. One that the announcer sits on is announced however late, even to a court that has since closed.

### Corrections
- If a feeder's result is corrected after the next match was called, there's no new call. Both the old winner and the new one count as being in that match. A call back names the new one, since a correction is nearly always a keying slip, and only the new one is said to have that match to play first.
- A place has changed only if it has other players than were called, and not if a pair is listed the other way round.
- A match whose result is withdrawn holds its court and its players again, and they're called back if that court has closed since the call. If it's a feeder, and the next match was already called, the place stays with those who were called, so that match can still resume.
- A count of stoppages that falls isn't a stoppage, and the day goes on. The next shower then only returns it to the call's, so once that court reopens, its match counts as playing and holds up no new match. The warning on its line stays even if the count is put back by hand, which looks the same.
- With two workers, one may hear of the other's call before it sees the shower that came first. That looks like a fallen count too, so it shows the warning, and keeps it.

### The services
- If the announcer loses its list, a worker that's then started again calls every unfinished match a second time, with no warning.
- Nobody is called while the announcer's list names a match or a court that the file doesn't have. So a court that has been used is taken out of play by closing it on the scoreboard.
- A timeout while connecting is also `no response arrived in time`. A reply with an error status is reported as that error, even if its body then stalls.
- A malformed or repeated result for a match in the file makes the whole scoreboard unusable, and the message names that match.
- A scoreboard is ignored if over 5 seconds have passed on the worker's clock since it was asked for, as after Ctrl-Z or a laptop's sleep.
- If the scoring service's clock is put back a long way, start the worker again, since it ignores a scoreboard whose `as_of` is before the last one's.
- The minute that `as_of` may stand runs from the first reply that had it, even one that was refused for a missing court or a malformed result, but not one that came late or couldn't be read at all. Time that the worker spent frozen or its machine asleep counts, and so does putting its date forward. Results that come while the clock is stopped aren't shown until it moves.

### Output
- A list of three or more courts is shown as `waiting for A or B or C`.
- While nobody takes its standard output, as after Ctrl-S, the worker waits at the next line that it prints. One call may still go out before that, and no more. It then carries on from a fresh scoreboard.
- A closed pipe stops the worker, which ends quietly by SIGPIPE unless a call is in doubt or it had a stop signal too. A full disk doesn't stop it, and once there's room, printing carries on after a line break.
- After a stop, paused standard output is waited for about 2 seconds. If a line breaks off there, nothing more is printed to it, and standard error gets a line break, in case the two share a terminal or a pipe.
