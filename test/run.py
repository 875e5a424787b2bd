#!/usr/bin/env python3
# Runs the built program, $PROGRAM, over real sockets against the example's stand-in services.
import datetime
import json
import os
import pathlib
import signal
import subprocess
import sys
import threading

EXAMPLE = pathlib.Path(__file__).resolve().parent.parent / "example"
sys.dont_write_bytecode = True
sys.path.insert(0, str(EXAMPLE))
import services


def start(club, order, port_offset):
    port = int(os.environ["PORT"]) + port_offset
    services.serve(club, port)
    pathlib.Path("day.json").write_text(json.dumps(order))
    url = f"http://127.0.0.1:{port}"
    return subprocess.Popen(
        [os.environ["PROGRAM"], "run", "day.json", "--poll", "1ms"],
        env={**os.environ, "SCORING_URL": url, "ANNOUNCER_URL": url, "TZ": "UTC"},
        stdout=subprocess.PIPE, stderr=subprocess.PIPE, text=True)


def finish(worker):
    try:
        return worker.communicate(timeout=120)
    finally:
        worker.kill()


def knockout(kind, teams):
    sides, matches = [{"players": team} for team in teams], []
    while len(sides) > 1:
        matches.append({"id": f"{kind}{len(matches)}", "kind": kind, "sides": sides[:2]})
        sides = sides[2:] + [{"winner_of": matches[-1]["id"]}]
    return matches


class CheckingClub(services.Club):
    """Notes any call to a player who is in another match or resting."""

    def __init__(self, courts):
        super().__init__(courts)
        self.last_call = {}
        self.wronged = []

    def announce(self, call):
        for player in sum(call["sides"], []):
            last = self.last_call.get(player)
            if last and last["match_id"] != call["match_id"] and not self.has_rested(last):
                self.wronged.append((player, call))
            self.last_call[player] = call
        return super().announce(call)

    def has_rested(self, call):
        result = self.results.get(call["match_id"])
        rest = datetime.timedelta(minutes=60 if len(call["sides"][0]) == 1 else 30)
        now = datetime.datetime.fromisoformat(services.timestamp(self.minute))
        return result and now >= datetime.datetime.fromisoformat(result["ended_at"]) + rest


def test_a_whole_tournament_in_one_day(example, size=256):
    players = [f"Player {n}" for n in range(size)]
    singles = knockout("singles", [[player] for player in players])
    doubles = knockout("doubles", [players[n:n + 2] for n in range(0, size, 2)])
    order = {**example, "courts": [f"Court {n}" for n in range(24)], "matches": singles + doubles}
    club = CheckingClub(order["courts"])
    worker = start(club, order, 0)
    out, err = finish(worker)
    assert (worker.returncode, err) == (0, ""), (worker.returncode, err)
    assert out.endswith("Every match has a result.\n"), out[-500:]
    assert not club.wronged, club.wronged
    started = [call["match_id"] for call in club.calls if call["purpose"] == "start"]
    assert sorted(started) == sorted(match["id"] for match in order["matches"])
    assert any(call["purpose"] == "resume" for call in club.calls)


def test_a_stop_reports_the_call_in_flight(example):
    arrived, released = threading.Event(), threading.Event()

    class StalledClub(services.Club):
        def announce(self, call):
            arrived.set()
            released.wait(60)
            raise ConnectionError

    worker = start(StalledClub(example["courts"]), example, 1)
    arrived.wait(60)
    worker.send_signal(signal.SIGTERM)
    _, err = finish(worker)
    released.set()
    assert worker.returncode == 1, (worker.returncode, err)
    assert "unconfirmed: SF1 may have been called to Centre (Ann v Bea), as call 1\n" in err, err


if __name__ == "__main__":
    example = json.loads((EXAMPLE / "day.json").read_text())
    test_a_whole_tournament_in_one_day(example)
    test_a_stop_reports_the_call_in_flight(example)
