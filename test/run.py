#!/usr/bin/env python3
# Checks the calls that the built program, $PROGRAM, makes over real sockets: through whole days, and
# after it has been held up. How it stops is left to stops.py.
import datetime
import os
import signal
import sys
import threading
import time

sys.dont_write_bytecode = True
from harness import DAY, FullDisk, PlayingClub, StillClub, Terminal, run_cases, running, services, wait_until


class CheckingClub(PlayingClub):
    """Notes each rule that a call breaks, as it's heard."""

    def __init__(self, order):
        super().__init__(order)
        self.matches = {match["id"]: match for match in order["matches"]}
        self.started = set()
        self.last_call = {}
        self.faults = []

    def announce(self, call):
        self.faults += [(fault, call) for fault in self.faults_of(call)]
        self.started.add(call["match_id"])
        for player in sum(call["sides"], []):
            self.last_call[player] = call
        return super().announce(call)

    def faults_of(self, call):
        match, players = self.matches[call["match_id"]], set(sum(call["sides"], []))
        for player in players:
            last = self.last_call.get(player)
            if last and last["match_id"] != match["id"] and not self.has_rested(last):
                yield f"{player} is in another match, or resting"
        if call["court"] not in match.get("courts", self.courts):
            yield "the court isn't on its list"
        if call["purpose"] != "start":
            return

        now = services.timestamp(self.minute)
        if match.get("not_before", now) > now:
            yield f"it's only {now}"
        for higher in self.order["matches"][:self.order["matches"].index(match)]:
            is_keeping = higher["id"] not in self.started and "keep_from" in higher and higher["keep_from"] <= now
            if is_keeping and higher["courts"][0] == call["court"]:
                yield f"the court is kept for {higher['id']}"
            goes_first = (match["kind"], higher["kind"]) == ("doubles", "singles") and higher["id"] not in self.results
            if goes_first and any(players.intersection(self.holders(side)) for side in higher["sides"]):
                yield f"a player has {higher['id']} to play first"

    def has_rested(self, call):
        result = self.results.get(call["match_id"])
        rest = datetime.timedelta(minutes=60 if len(call["sides"][0]) == 1 else 30)
        now = datetime.datetime.fromisoformat(services.timestamp(self.minute))
        return result and now >= datetime.datetime.fromisoformat(result["ended_at"]) + rest

    def holders(self, side):
        if "players" in side:
            return side["players"]
        result = self.results.get(side["winner_of"])
        return self.holders(self.matches[side["winner_of"]]["sides"][result["winner"] - 1]) if result else []


def knockout(kind, teams):
    sides, matches = [{"players": team} for team in teams], []
    while len(sides) > 1:
        matches.append({"id": f"{kind}{len(matches)}", "kind": kind, "sides": sides[:2]})
        sides = sides[2:] + [{"winner_of": matches[-1]["id"]}]
    return matches


def tournament(size):
    players = [f"Player {n}" for n in range(size)]
    singles = knockout("singles", [[player] for player in players])
    doubles = knockout("doubles", [players[n:n + 2] for n in range(0, size, 2)])
    return {**DAY, "courts": [f"Court {n}" for n in range(24)], "matches": singles + doubles}


def play_out(order):
    club = CheckingClub(order)
    with running(club, poll="1ms") as worker:
        out, err = worker.communicate()
    assert (worker.returncode, err) == (0, ""), (worker.returncode, err)
    assert out.endswith("Every match has a result.\n"), out[-500:]
    assert not club.faults, club.faults
    started = [call["match_id"] for call in club.calls if call["purpose"] == "start"]
    assert sorted(started) == sorted(match["id"] for match in order["matches"])
    assert any(call["purpose"] == "resume" for call in club.calls)
    return out


def test_a_whole_tournament_in_one_day():
    assert " to play first\n" in play_out(tournament(256))


def test_a_whole_tournament_with_start_times_and_show_courts():
    order = tournament(256)
    for rank, match in enumerate(order["matches"]):
        if rank % 3 == 0:
            match["courts"] = [f"Court {(rank + n) % 7}" for n in range(3)]
        if rank % 5 == 0:
            match["not_before"] = services.timestamp(8 * rank)
        if rank % 15 == 0:
            match["keep_from"] = services.timestamp(4 * rank)
    assert " is kept for " in play_out(order)


def test_a_full_disk_doesnt_stop_the_day():
    club = PlayingClub(DAY)
    with running(club, FullDisk(), poll="1ms") as worker:
        _, err = worker.communicate()
    assert len(club.results) == len(DAY["matches"]), club.results
    assert (worker.returncode, err) == (101, "The program couldn't write its standard output.\n"), err


class WetCentreClub(StillClub):
    """Notes the court of each call that comes once a test has made it rain on Centre."""

    def __init__(self, order):
        super().__init__(order)
        self.called_in_the_rain = []

    def rain(self):
        self.states["Centre"] = {"is_open": False, "stoppages": 1}

    def announce(self, call):
        if not self.states["Centre"]["is_open"]:
            self.called_in_the_rain.append(call["court"])
        return super().announce(call)


def expect_no_call_to_the_wet_court(club, worker):
    wait_until(lambda: club.called_in_the_rain)
    worker.terminate()
    worker.communicate(timeout=60)
    assert club.called_in_the_rain == ["Court 2"], club.called_in_the_rain


def test_a_paused_terminal_holds_no_call_back_until_the_rain():
    club, terminal = WetCentreClub(DAY), Terminal()
    terminal.pause()
    with running(club, terminal, poll="1ms") as worker:
        wait_until(lambda: club.polls)
        time.sleep(3)
        club.rain()
        terminal.resume()
        expect_no_call_to_the_wet_court(club, worker)


# As after Ctrl-Z. The dry scoreboard is waiting to be read when the worker wakes.
def test_a_frozen_worker_doesnt_act_on_what_it_asked_before():
    is_frozen = threading.Event()

    class SlowClub(WetCentreClub):
        def scoreboard(self):
            board = super().scoreboard()
            is_frozen.wait(60)
            return board

    club = SlowClub(DAY)
    with running(club, poll="1ms") as worker:
        wait_until(lambda: club.polls)
        time.sleep(0.2)
        worker.send_signal(signal.SIGSTOP)
        os.waitpid(worker.pid, os.WUNTRACED)
        is_frozen.set()
        club.rain()
        time.sleep(6)
        worker.send_signal(signal.SIGCONT)
        expect_no_call_to_the_wet_court(club, worker)


def cases():
    yield test_a_whole_tournament_in_one_day,
    yield test_a_whole_tournament_with_start_times_and_show_courts,
    yield test_a_full_disk_doesnt_stop_the_day,
    yield test_a_paused_terminal_holds_no_call_back_until_the_rain,
    yield test_a_frozen_worker_doesnt_act_on_what_it_asked_before,


if __name__ == "__main__":
    run_cases(cases(), at_once=1)
