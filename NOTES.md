# Notes

## Open questions
None.

## Rules that must always hold
1. Nobody is called while they're on another court.
2. Nobody is called while they're still resting, after singles or after doubles.
3. After rain, suspended matches resume before any new match is called.
4. A match is only called to a court that's open and empty, and once its feeders have winners.
5. No match is called twice, whatever is retried or restarted. Only a stoppage earns it another call.
6. The same events always produce the same calls: the highest-ranked match that's ready goes first.
7. When the worker stops, the referee is told of every call that may or may not have been announced. One stop signal never loses that report, however long output is paused.
8. A file that spells one player in two ways is never run. Two names are one player's if they differ only in case, spacing, invisible characters, punctuation or accents on Latin letters.
9. Neither a warning nor a result for a match outside the file ever changes a call.
10. Nobody is called from a scoreboard whose clock has been seen standing for over a minute.
11. No match is started before its `not_before`, or called or called back to a court that its list leaves out.
12. No match is started on a court that's being kept for a higher-ranked one.
13. Matches never wait on each other for good.
14. No doubles is started while one of its players has a place in a higher-ranked singles with no result.
15. Rule 14 changes no call and no line for a file that lists nobody for both singles and doubles.
16. `run` exits with 0 only if all of its standard output was written. No line is repeated or run into another.
17. A file in which one feeder fills two places is never run.
18. A suspended doubles doesn't wait for a singles to be played first. Rule 14 holds only for a start, or the two could wait on each other for good.

## Other rules
- A match overtakes a higher-ranked one that isn't ready, whose start time hasn't come, or that can have none of its courts. That holds even if the two share a player, whose higher-ranked match then waits longer, perhaps past its start time, unless a doubles would be overtaking a singles (rule 14).
- A suspended match changes courts if it can't have its own and another that it's allowed is free, so that one wet court doesn't hold up every new match.
- A list of three or more courts is shown as `waiting for A or B or C`.
- A `not_before`, `courts` or `keep_from` that's null counts as left out. A `keep_from` may be later than its match's `not_before`.
- Rest goes by the kind of the last match, and not of the next: one period after singles, and one after doubles.
- Every match has to go on court by the worker's call. One that's started by hand is unknown to the worker until it has a result, which then earns its players their rest. Until then they can be called elsewhere, as far as rule 14 allows, and another match to their court.
- If the announcer loses its list, a worker that's then started again calls every unfinished match a second time, with no warning.
- A call never expires. One that the announcer sits on is announced however late, even to a court that has since closed.
- Rest doesn't carry over from another day's order of play.
- A result for a match that isn't in the file is ignored, whatever JSON it holds. A malformed or repeated result for a match in the file makes the whole scoreboard unusable, and the message names that match.
- A count of stoppages that falls isn't a stoppage, and the day goes on. The next shower then only returns it to the call's, so once that court reopens, its match counts as playing, gets no call back and holds up no new match. The warning on its line stays even if the count is put back by hand, which looks the same.
- With two workers, one may hear of the other's call before it sees the shower that came first. That looks like a fallen count too, so it shows the warning, and keeps it.
- A suspension earns no rest. A suspended match still waits for a player who is in another match, or resting after one.
- Calls go out one at a time, so one that the announcer keeps refusing holds up those behind it.
- If a feeder's result is corrected after the next match was called, there's no new call. Both the old winner and the new one count as being in that match, and a call back names the new one. The new one keeps the place and its result, since a correction is nearly always a keying slip. So only the new one is said to have it to play first.
- A place has changed only if it has other players than were called, and not if a pair is listed the other way round.
- A match whose result is withdrawn is unfinished again. So it holds its court and its players, and if that court has closed since it was called, they're called back.
- If a feeder's result is withdrawn after the next match was called, the place stays with those who were called, so that match can still resume.
- Nobody is called while the scoreboard lacks one of the file's courts, or while the announcer's list names a match or a court that the file doesn't have. So a court that has been used is taken out of play by closing it on the scoreboard.
- A timeout while connecting is also `no response arrived in time`. A reply with an error status is reported as that error, even if its body then stalls.
- A scoreboard is ignored if over 5 seconds have passed on the worker's clock since it was asked for, as after Ctrl-Z or a laptop's sleep.
- While nobody takes its standard output, as after Ctrl-S, the worker waits at the next line that it prints. One call may still go out before that, and no more. It then carries on from a fresh scoreboard.
- A closed pipe stops the worker, which ends quietly by SIGPIPE unless a call is in doubt or it had a stop signal too. A full disk doesn't stop it, and once there's room, printing carries on after a line break.
- After a stop, paused standard output is waited for about 2 seconds. If a line breaks off there, nothing more is printed to it, and standard error gets a line break, in case the two share a terminal or a pipe.
- The minute that `as_of` may stand runs from the first reply that had it, even one that was refused for a missing court or a malformed result, but not one that came late or couldn't be read at all. Time that the worker spent frozen or its machine asleep counts, and so does putting its date forward. Results that come while the clock is stopped aren't shown until it moves.
- A scoreboard whose `as_of` is before the last one's is ignored. If the scoring service's clock is put back a long way, start the worker again.
- A file is refused if it has an unknown field, no court, a repeated court or match, a feeder of the other kind, someone who could have two places in one match, or two courts whose names differ only in case, spacing or invisible characters.
- A feeder that fills two places is reported only if the file has no other mistake. The first repeat is named, by rank and then side.
- What people type for an apostrophe or a hyphen counts as punctuation in a player's name, as in O`Neil, O´Neil and Kaʻiulani. Other symbols, such as +, tell names apart.
