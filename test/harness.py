"""What the scripts share: stand-in services, outputs that can be paused, and a way to run $PROGRAM."""
import concurrent.futures
import contextlib
import fcntl
import json
import os
import pathlib
import pty
import select
import signal
import subprocess
import sys
import tempfile
import termios
import threading
import time
import traceback

EXAMPLE = pathlib.Path(__file__).resolve().parent.parent / "example"
sys.path.insert(0, str(EXAMPLE))
import services

DAY = json.loads((EXAMPLE / "day.json").read_text())
SIGNALS = (signal.SIGINT, signal.SIGTERM, signal.SIGHUP)


class PlayingClub(services.Club):
    """Plays out `order` as the example's services do, on a fast clock and with one shower."""

    def __init__(self, order):
        super().__init__(order["courts"])
        self.order = order


class StillClub(PlayingClub):
    """Its scoreboard changes only when a test says so."""

    def __init__(self, order):
        super().__init__(order)
        self.states = {name: {"is_open": True, "stoppages": 0} for name in self.courts}
        self.polls = 0

    def scoreboard(self):
        board = {"as_of": services.timestamp(self.minute), "courts": dict(self.states), "results": self.results}
        self.polls += 1
        return board


class Output:
    """The worker writes to `far`, and the test reads from `near`."""

    def read(self, until=lambda data: False):
        """Takes all that comes, until it has enough or the worker has gone."""
        data = b""
        with contextlib.suppress(OSError):  # That's how a terminal ends.
            while not until(data) and (chunk := os.read(self.near, 65536)):
                data += chunk
        return data.decode().replace("\r\n", "\n")


class Terminal(Output):
    def __init__(self):
        self.near, self.far = pty.openpty()

    def pause(self):
        os.write(self.near, termios.tcgetattr(self.near)[6][termios.VSTOP])
        time.sleep(0.2)

    def resume(self):
        os.write(self.near, termios.tcgetattr(self.near)[6][termios.VSTART])


class Pipe(Output):
    def __init__(self):
        self.near, self.far = os.pipe()
        fcntl.fcntl(self.far, fcntl.F_SETPIPE_SZ, 65536)

    def writer(self):
        return open(os.open(f"/proc/self/fd/{self.near}", os.O_WRONLY | os.O_NONBLOCK), "wb", buffering=0)

    def is_full(self):
        with self.writer() as writer:
            return not select.select([], [writer], [], 0)[1]

    def pause(self):
        """Fills it with blank lines."""
        with self.writer() as writer:
            while writer.write(b"\n" * 4096) or writer.write(b"\n"):
                pass

    def resume(self):
        pass  # Reading it does that.


class FullDisk(Output):
    def __init__(self):
        self.far = os.open("/dev/full", os.O_WRONLY)


@contextlib.contextmanager
def running(club, stdout=None, stderr=None, poll="200ms"):
    """Yields the worker. An output that's left out is read from its `stdout` or `stderr`."""
    url = f"http://127.0.0.1:{services.serve(club, 0).server_port}"
    with tempfile.NamedTemporaryFile("w", dir=".", delete=False) as file:
        json.dump(club.order, file)
    worker = subprocess.Popen(
        [os.environ["PROGRAM"], "run", file.name, "--poll", poll],
        env={**os.environ, "SCORING_URL": url, "ANNOUNCER_URL": url, "TZ": "UTC"},
        stdout=stdout.far if stdout else subprocess.PIPE,
        stderr=stderr.far if stderr else subprocess.PIPE, text=True)
    for output in {stdout, stderr} - {None}:
        os.close(output.far)
    watchdog = threading.Timer(90, worker.kill)
    watchdog.start()
    try:
        yield worker
    finally:
        watchdog.cancel()
        worker.kill()


def wait_until(condition):
    deadline = time.monotonic() + 60
    while not condition():
        assert time.monotonic() < deadline, "it never happened"
        time.sleep(0.02)


def passes(case):
    test, *arguments = case
    try:
        test(*arguments)
    except Exception:
        print(f"FAILED {test.__name__}{arguments}\n{traceback.format_exc()}", file=sys.stderr)
        return False
    return True


def run_cases(cases, at_once):
    """Runs each case, which is a test and its arguments, and exits with 1 if any failed."""
    # A worker would inherit a signal that's ignored here, as under nohup or after a script's `&`.
    for number in SIGNALS:
        signal.signal(number, signal.SIG_DFL)
    with concurrent.futures.ThreadPoolExecutor(at_once) as pool:
        sys.exit(not all(list(pool.map(passes, cases))))
