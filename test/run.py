#!/usr/bin/env python3
# Runs the built program, $PROGRAM, over real sockets against the example's stand-in services.
import datetime
import json
import os
import pathlib
import pty
import signal
import subprocess
import sys
import termios
import threading
import time

EXAMPLE = pathlib.Path(__file__).resolve().parent.parent / "example"
sys.dont_write_bytecode = True
sys.path.insert(0, str(EXAMPLE))
import services


def start(club, order, port_offset, stdout=subprocess.PIPE):
    port = int(os.environ["PORT"]) + port_offset
    services.serve(club, port)
    pathlib.Path("day.json").write_text(json.dumps(order))
    url = f"http://127.0.0.1:{port}"
    return subprocess.Popen(
        [os.environ["PROGRAM"], "run", "day.json", "--poll", "1ms"],
        env={**os.environ, "SCORING_URL": url, "ANNOUNCER_URL": url, "TZ": "UTC"},
        stdout=stdout, stderr=subprocess.PIPE, text=True)


def finish(worker):
    try:
        return worker.communicate(timeout=120)
    finally:
        worker.kill()


def knockout(kind, teams):
    sides, matches = [{"players": team} for team in teams], []
    while len(sides) > 1:
        matches.append({"id": f"{kind}{len(matches)}", "kind": kind, "sides": sides[:2]})
        sides = sides[2:] + [{"winner_of": matches[-1]["id"]}]
    return matches


class CheckingClub(services.Club):
    """Notes any call to a player who is in another match or resting."""

    def __init__(self, courts):
        super().__init__(courts)
        self.last_call = {}
        self.wronged = []

    def announce(self, call):
        for player in sum(call["sides"], []):
            last = self.last_call.get(player)
            if last and last["match_id"] != call["match_id"] and not self.has_rested(last):
                self.wronged.append((player, call))
            self.last_call[player] = call
        return super().announce(call)

    def has_rested(self, call):
        result = self.results.get(call["match_id"])
        rest = datetime.timedelta(minutes=60 if len(call["sides"][0]) == 1 else 30)
        now = datetime.datetime.fromisoformat(services.timestamp(self.minute))
        return result and now >= datetime.datetime.fromisoformat(result["ended_at"]) + rest


class SinglesFirstClub(CheckingClub):
    """Also notes any doubles that's started while a player has a higher-ranked singles to play."""

    def __init__(self, order):
        super().__init__(order["courts"])
        self.matches = {match["id"]: match for match in order["matches"]}

    def announce(self, call):
        if call["purpose"] == "start" and self.matches[call["match_id"]]["kind"] == "doubles":
            players = set(sum(call["sides"], []))
            for other in self.matches.values():
                if other["id"] == call["match_id"]:
                    break
                if other["kind"] == "singles" and other["id"] not in self.results:
                    if any(players.intersection(self.holders(side)) for side in other["sides"]):
                        self.wronged.append((other["id"], call))
        return super().announce(call)

    def holders(self, side):
        if "players" in side:
            return side["players"]
        result = self.results.get(side["winner_of"])
        return self.holders(self.matches[side["winner_of"]]["sides"][result["winner"] - 1]) if result else []


def tournament(example, size):
    players = [f"Player {n}" for n in range(size)]
    singles = knockout("singles", [[player] for player in players])
    doubles = knockout("doubles", [players[n:n + 2] for n in range(0, size, 2)])
    return {**example, "courts": [f"Court {n}" for n in range(24)], "matches": singles + doubles}


def play_out(club, order, port_offset):
    worker = start(club, order, port_offset)
    out, err = finish(worker)
    assert (worker.returncode, err) == (0, ""), (worker.returncode, err)
    assert out.endswith("Every match has a result.\n"), out[-500:]
    assert not club.wronged, club.wronged
    started = [call["match_id"] for call in club.calls if call["purpose"] == "start"]
    assert sorted(started) == sorted(match["id"] for match in order["matches"])
    assert any(call["purpose"] == "resume" for call in club.calls)
    return out


def test_a_whole_tournament_in_one_day(example, size=256):
    order = tournament(example, size)
    assert " to play first\n" in play_out(SinglesFirstClub(order), order, 0)


class ShowCourtClub(SinglesFirstClub):
    """Also notes any call that's early, off its match's list, or to a kept court."""

    def __init__(self, order):
        super().__init__(order)
        self.uncalled = list(order["matches"])

    def announce(self, call):
        match, now = self.matches[call["match_id"]], services.timestamp(self.minute)
        is_wrong = call["court"] not in match.get("courts", self.courts)
        if call["purpose"] == "start":
            higher = self.uncalled[:self.uncalled.index(match)]
            kept = [other["courts"][0] for other in higher if "keep_from" in other and other["keep_from"] <= now]
            is_wrong = is_wrong or call["court"] in kept or match.get("not_before", now) > now
            self.uncalled.remove(match)
        if is_wrong:
            self.wronged.append((now, call))
        return super().announce(call)


def test_a_whole_tournament_with_start_times_and_show_courts(example, size=256):
    order = tournament(example, size)
    for rank, match in enumerate(order["matches"]):
        if rank % 3 == 0:
            match["courts"] = [f"Court {(rank + n) % 7}" for n in range(3)]
        if rank % 5 == 0:
            match["not_before"] = services.timestamp(8 * rank)
        if rank % 15 == 0:
            match["keep_from"] = services.timestamp(4 * rank)
    assert " is kept for " in play_out(ShowCourtClub(order), order, 6)


def test_a_stop_reports_the_call_in_flight(example):
    arrived, released = threading.Event(), threading.Event()

    class StalledClub(services.Club):
        def announce(self, call):
            arrived.set()
            released.wait(60)
            raise ConnectionError

    worker = start(StalledClub(example["courts"]), example, 1)
    arrived.wait(60)
    worker.send_signal(signal.SIGTERM)
    _, err = finish(worker)
    released.set()
    assert worker.returncode == 1, (worker.returncode, err)
    assert "unconfirmed: SF1 may have been called to Centre (Ann v Bea), as call 1\n" in err, err


class ShoweryClub(services.Club):
    """Its clock stands still, and it rains on Centre when a test says so."""

    def __init__(self, courts):
        super().__init__(courts)
        self.is_raining = False
        self.was_asked = threading.Event()
        self.was_called = threading.Event()
        self.called_in_the_rain = []

    def scoreboard(self):
        courts = {name: {"is_open": True, "stoppages": 0} for name in self.courts}
        if self.is_raining:
            courts["Centre"] = {"is_open": False, "stoppages": 1}
        self.was_asked.set()
        return {"as_of": services.timestamp(0), "courts": courts, "results": {}}

    def announce(self, call):
        if self.is_raining:
            self.called_in_the_rain.append(call["court"])
            self.was_called.set()
        return super().announce(call)


def paused_terminal():
    """Returns a terminal that takes no output, as after Ctrl-S."""
    _, terminal = pty.openpty()
    termios.tcflow(terminal, termios.TCOOFF)
    return terminal


def expect_no_call_to_the_wet_court(club, worker):
    club.was_called.wait(60)
    worker.terminate()
    finish(worker)
    assert club.called_in_the_rain == ["Court 2"], club.called_in_the_rain


def test_a_paused_terminal_holds_no_call_back_until_the_rain(example):
    club, terminal = ShoweryClub(example["courts"]), paused_terminal()
    worker = start(club, example, 2, stdout=terminal)
    club.was_asked.wait(60)
    time.sleep(3)
    club.is_raining = True
    termios.tcflow(terminal, termios.TCOON)
    expect_no_call_to_the_wet_court(club, worker)


# As after Ctrl-Z. The dry scoreboard is waiting to be read when the worker wakes.
def test_a_frozen_worker_doesnt_act_on_what_it_asked_before(example):
    is_frozen = threading.Event()

    class SlowClub(ShoweryClub):
        def scoreboard(self):
            board = super().scoreboard()
            is_frozen.wait(60)
            return board

    club = SlowClub(example["courts"])
    worker = start(club, example, 3)
    club.was_asked.wait(60)
    time.sleep(0.2)
    worker.send_signal(signal.SIGSTOP)
    os.waitpid(worker.pid, os.WUNTRACED)
    is_frozen.set()
    club.is_raining = True
    time.sleep(6)
    worker.send_signal(signal.SIGCONT)
    expect_no_call_to_the_wet_court(club, worker)


class DeafClub(services.Club):
    """Hangs up on every call."""

    def __init__(self, courts):
        super().__init__(courts)
        self.was_called = threading.Event()

    def announce(self, call):
        self.was_called.set()
        raise ConnectionError


def test_a_stop_reports_the_call_in_doubt_though_output_is_paused(example):
    club = DeafClub(example["courts"])
    worker = start(club, example, 4, stdout=paused_terminal())
    club.was_called.wait(60)
    time.sleep(0.5)
    worker.terminate()
    _, err = finish(worker)
    assert worker.returncode == 1, (worker.returncode, err)
    assert "unconfirmed: SF1 may have been called to Centre (Ann v Bea), as call 1\n" in err, err


def test_a_full_disk_doesnt_stop_the_day(example):
    with open("/dev/full", "w") as full:
        club = services.Club(example["courts"])
        worker = start(club, example, 5, stdout=full)
    _, err = finish(worker)
    assert len(club.results) == len(example["matches"]), club.results
    assert (worker.returncode, err) == (101, "The program couldn't write its standard output.\n"), err


if __name__ == "__main__":
    example = json.loads((EXAMPLE / "day.json").read_text())
    test_a_whole_tournament_in_one_day(example)
    test_a_whole_tournament_with_start_times_and_show_courts(example)
    test_a_stop_reports_the_call_in_flight(example)
    test_a_paused_terminal_holds_no_call_back_until_the_rain(example)
    test_a_frozen_worker_doesnt_act_on_what_it_asked_before(example)
    test_a_stop_reports_the_call_in_doubt_though_output_is_paused(example)
    test_a_full_disk_doesnt_stop_the_day(example)
