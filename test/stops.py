#!/usr/bin/env python3
# Stops the built program, $PROGRAM, while real terminals and pipes hold up its output. The cases
# spend their time waiting, so many run at once.
import contextlib
import itertools
import os
import random
import re
import select
import signal
import subprocess
import sys
import time

sys.dont_write_bytecode = True
from harness import DAY, SIGNALS, Pipe, StillClub, Terminal, run_cases, running, services, wait_until

REPORT = "unconfirmed: SF1 may have been called to Centre (Ann v Bea), as call 1"
STOPPED = "Stopped. Run the same command to carry on."


class DeafClub(StillClub):
    """Takes each call, and hangs up without a reply."""

    silent_seconds = 0

    def __init__(self, order):
        super().__init__(order)
        self.unanswered = []

    def announce(self, call):
        self.unanswered.append(call["match_id"])
        time.sleep(self.silent_seconds)
        raise ConnectionError


class SilentClub(DeafClub):
    """Doesn't even hang up before the worker has given up."""

    silent_seconds = 6


class ShoweryClub(StillClub):
    """Closes or reopens its courts at every fourth poll, so each run prints the same lines."""

    def scoreboard(self):
        changes = self.polls // 4
        self.states = dict.fromkeys(self.courts, {"is_open": changes % 2 == 0, "stoppages": (changes + 1) // 2})
        return super().scoreboard()


class FailingClub(StillClub):
    """Hangs up on each request for the scoreboard, once a test says that it's down."""

    is_down, failures = False, 0

    def scoreboard(self):
        if self.is_down:
            self.failures += 1
            raise ConnectionError
        return super().scoreboard()


def expect_a_stop_to_report_the_call(worker):
    worker.terminate()
    _, errors = worker.communicate()
    assert worker.returncode == 1 and f"{REPORT}\n" in errors, (worker.returncode, errors)


def test_a_stop_reports_the_call_in_flight():
    club = SilentClub(DAY)
    with running(club, poll="1ms") as worker:
        wait_until(lambda: club.unanswered)
        expect_a_stop_to_report_the_call(worker)


def test_a_stop_reports_the_call_in_doubt_though_output_is_paused():
    club, terminal = DeafClub(DAY), Terminal()
    terminal.pause()
    with running(club, terminal, poll="1ms") as worker:
        wait_until(lambda: club.unanswered)
        time.sleep(0.5)
        expect_a_stop_to_report_the_call(worker)


def test_a_stop_on_a_paused_terminal_waits_to_report_the_call():
    club, terminal = SilentClub(DAY), Terminal()
    with running(club, terminal, terminal) as worker:
        wait_until(lambda: club.unanswered)
        time.sleep(1)
        terminal.pause()
        worker.terminate()
        time.sleep(15)
        terminal.resume()
        shown = terminal.read()
        assert (worker.wait(), shown.splitlines().count(REPORT)) == (1, 1), (worker.returncode, shown)
        assert club.unanswered == ["SF1"], club.unanswered


@contextlib.contextmanager
def waiting_to_report(kind, is_shared, stop):
    """Yields a worker that was stopped long ago with a call in doubt, and its paused standard error."""
    club, errors = SilentClub(DAY), kind()
    with running(club, errors if is_shared else Pipe(), errors) as worker:
        wait_until(lambda: club.unanswered)
        errors.pause()
        worker.send_signal(stop)
        time.sleep(12)
        assert worker.poll() is None, worker.returncode
        yield worker, errors
        assert club.unanswered == ["SF1"], club.unanswered


def test_the_report_comes_when_the_pause_ends(*setting):
    with waiting_to_report(*setting) as (worker, errors):
        errors.resume()
        shown = errors.read().strip()
        assert (worker.wait(), shown.splitlines().count(REPORT)) == (1, 1), (worker.returncode, shown)


def test_a_further_ctrl_c_ends_the_wait(*setting):
    with waiting_to_report(*setting) as (worker, _):
        worker.send_signal(signal.SIGINT)
        assert worker.wait(10) == -signal.SIGINT, worker.returncode


def test_closing_the_output_ends_the_wait(*setting):
    with waiting_to_report(*setting) as (worker, errors):
        os.close(errors.near)
        assert worker.wait(10) == 1, worker.returncode


def test_a_stop_that_loses_a_calls_line_exits_with_101():
    club, terminal = StillClub(DAY), Terminal()
    with running(club, terminal) as worker:
        terminal.read(until=lambda data: b"who is playing SF1\r\n" in data)
        terminal.pause()
        result = {"winner": 1, "ended_at": services.timestamp(30)}
        club.minute, club.results = 90, {"SF1": result, "SF2": result}
        wait_until(lambda: len(club.calls) == 3)
        time.sleep(2)
        worker.terminate()
        assert worker.wait(10) == 101, worker.returncode
        assert [call["match_id"] for call in club.calls] == ["SF1", "SF2", "F"], club.calls


def day_of_singles(size):
    matches = [
        {"id": f"M{n}", "kind": "singles", "sides": [{"players": [f"a{n}"]}, {"players": [f"b{n}"]}]}
        for n in range(1, size + 1)]
    return {**DAY, "courts": ["A", "B"], "matches": matches}


def test_a_full_pipe_holds_the_beginning_of_what_a_reader_would_get():
    order, read, unread = day_of_singles(300), Pipe(), Pipe()
    with running(ShoweryClub(order), read):
        whole = read.read(until=lambda data: len(data) > 65536)
    with running(ShoweryClub(order), unread) as worker:
        wait_until(unread.is_full)
        time.sleep(2)
        worker.terminate()
        assert worker.wait(10) == 101, worker.returncode
        held = unread.read()
        assert whole.startswith(held), held[-200:]


def test_a_stop_waits_for_a_paused_warning():
    club, terminal = FailingClub(DAY), Terminal()
    with running(club, terminal, terminal) as worker:
        terminal.read(until=lambda data: b"who is playing SF1\r\n" in data)
        terminal.pause()
        club.is_down = True
        wait_until(lambda: club.failures)
        time.sleep(2)
        worker.terminate()
        time.sleep(12)
        terminal.resume()
        shown = terminal.read()
        assert (worker.wait(), shown.splitlines()[1:]) == (0, [STOPPED]), (worker.returncode, shown)


MESSAGES = re.compile(
    r"unconfirmed: M1 may have been called to A \(a1 v b1\), as call 1"
    r"|order-of-play: the announcer didn't confirm every call"
    r"|The program couldn't write its standard output\."
    r"|\d\d:\d\d trouble with the announcer: [^;]*; will keep trying")


def test_a_drawn_stop_garbles_nothing_and_has_the_right_exit_code(kind, is_shared, is_in_doubt, seed):
    draw = random.Random(seed)

    # Only M1 can be called. Long ids fill the output, and the longest don't fit in one pipe write.
    size, padding = draw.choice([(3, 0), (draw.randrange(230, 400), 230), (20, draw.randrange(4096, 9000))])
    order = day_of_singles(size)
    lines = ["A: open", "B: open"] + ["M1: ready to be called"] * is_in_doubt
    for match in order["matches"][is_in_doubt:]:
        match.update(id=match["id"] + "x" * padding, not_before=services.timestamp(60))
        lines.append(f"{match['id']}: waiting for its start time, 11:00")
    whole = "".join(f"10:00 {line}\n" for line in lines) + STOPPED + "\n"

    output = kind()
    with running(DeafClub(order), output, output if is_shared else None) as worker:
        select.select([output.near], [], [])
        time.sleep(1)
        if kind is Terminal:
            output.pause()
        worker.send_signal(draw.choice(SIGNALS))
        pause = draw.choice([0.5, 3, 10])
        with contextlib.suppress(subprocess.TimeoutExpired):
            worker.wait(pause)
        assert is_shared or pause < 10 or worker.returncode is not None, "it didn't leave"
        output.resume()
        shown = output.read()
        errors = [line for line in shown.splitlines() if MESSAGES.fullmatch(line)]
        if is_shared:
            shown = "".join(line for line in shown.splitlines(True) if line[:-1] not in errors)
            if shown != whole:
                shown = shown.removesuffix("\n")  # A line that broke off is ended before a message.
        else:
            errors = worker.stderr.read().splitlines()

        assert whole.startswith(shown), shown[-200:]
        assert sum(line.startswith("unconfirmed: ") for line in errors) == is_in_doubt, errors
        assert worker.wait() == (1 if is_in_doubt else 0 if shown == whole else 101), worker.returncode


def test_a_stop_after_the_reader_has_gone_exits_with_101(kind, stop):
    output = kind()
    with running(StillClub(DAY), output) as worker:
        output.read(until=lambda data: re.search(rb"who is playing SF1\r?\n", data))
        os.close(output.near)
        worker.send_signal(stop)
        assert worker.wait(10) == 101, worker.returncode


def test_a_closed_pipe_alone_ends_the_worker_quietly():
    pipe = Pipe()
    os.close(pipe.near)
    order = {**DAY, "matches": [{**DAY["matches"][0], "not_before": services.timestamp(60)}]}
    with running(ShoweryClub(order), pipe) as worker:
        assert (worker.wait(), worker.stderr.read()) == (-signal.SIGPIPE, ""), worker.returncode


def test_a_closed_pipe_doesnt_count_as_the_first_signal(stop):
    pipe, terminal = Pipe(), Terminal()
    os.close(pipe.near)
    terminal.pause()
    club = SilentClub(DAY)
    with running(club, pipe, terminal) as worker:
        wait_until(lambda: club.unanswered)
        time.sleep(8)  # The call times out, and the worker finds the pipe closed.
        worker.send_signal(stop)
        time.sleep(1)
        terminal.resume()
        shown = terminal.read()
        assert (worker.wait(), shown.splitlines().count(REPORT)) == (1, 1), (worker.returncode, shown)


def test_a_closed_pipe_isnt_waited_for_with_a_call_in_doubt():
    pipe = Pipe()
    os.close(pipe.near)
    with running(DeafClub(DAY), pipe, pipe) as worker:
        assert worker.wait() == 1, worker.returncode


def cases():
    yield test_a_stop_reports_the_call_in_flight,
    yield test_a_stop_reports_the_call_in_doubt_though_output_is_paused,
    yield test_a_closed_pipe_isnt_waited_for_with_a_call_in_doubt,
    for stop in SIGNALS:
        yield test_a_closed_pipe_doesnt_count_as_the_first_signal, stop
    yield test_a_closed_pipe_alone_ends_the_worker_quietly,
    yield test_a_stop_that_loses_a_calls_line_exits_with_101,
    yield test_a_full_pipe_holds_the_beginning_of_what_a_reader_would_get,
    yield test_a_stop_waits_for_a_paused_warning,
    yield test_a_stop_on_a_paused_terminal_waits_to_report_the_call,
    for setting in itertools.product((Terminal, Pipe), (True, False), SIGNALS):
        yield test_the_report_comes_when_the_pause_ends, *setting
        yield test_a_further_ctrl_c_ends_the_wait, *setting
        yield test_closing_the_output_ends_the_wait, *setting
    for setting in itertools.product((Terminal, Pipe), SIGNALS):
        yield test_a_stop_after_the_reader_has_gone_exits_with_101, *setting
    for seed, setting in enumerate(8 * list(itertools.product((Terminal, Pipe), (True, False), (True, False)))):
        yield test_a_drawn_stop_garbles_nothing_and_has_the_right_exit_code, *setting, seed


if __name__ == "__main__":
    run_cases(cases(), at_once=48)
