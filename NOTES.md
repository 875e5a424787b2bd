# Notes

## Open questions
- May a match overtake a higher-ranked one that isn't ready? Here it may, so that no court stands idle. That holds even if the two share a player, whose higher-ranked match then waits longer.
- May a suspended match change courts? Here it does, if its own is still closed and another is free. Otherwise one wet court would hold up every new match.
- Does rest depend on the last match or on the next? Here it depends on the last: one period after singles, and one after doubles.

## Rules that must always hold
1. Nobody is called while they're on another court.
2. Nobody is called while they're still resting, after singles or after doubles.
3. After rain, suspended matches resume before any new match is called.
4. A match is only called to a court that's open and empty, and once its feeders have winners.
5. No match is called twice, whatever is retried or restarted. Only a stoppage earns it another call.
6. The same events always produce the same calls: the highest-ranked match that's ready goes first.
7. When the worker stops, the referee is told of every call that may or may not have been announced.
