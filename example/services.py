"""Stands in for both services, and plays a made-up day on a fast clock.

    python3 example/services.py ORDER_FILE PORT

It listens on this machine only, and stops after ten minutes.
"""
import datetime
import http.server
import json
import sys
import threading
import time

OPENING = datetime.datetime(2027, 6, 12, 10, tzinfo=datetime.timezone.utc)
MINUTES_PER_POLL = 5
MATCH_MINUTES = 60
SHOWER = range(40, 60)


def timestamp(minute):
    return (OPENING + datetime.timedelta(minutes=minute)).isoformat()


class Club:
    def __init__(self, courts):
        self.courts = courts
        self.minute = 0
        self.calls = []
        self.results = {}
        self.minutes_left = {}
        self.playing = set()

    def scoreboard(self):
        self.minute += MINUTES_PER_POLL
        if self.minute in SHOWER:
            self.playing.clear()
        for match in sorted(self.playing):
            self.minutes_left[match] -= MINUTES_PER_POLL
            if self.minutes_left[match] <= 0:
                self.playing.remove(match)
                self.results[match] = {"winner": 1 + len(self.results) % 2, "ended_at": timestamp(self.minute)}

        court = {"is_open": self.minute not in SHOWER, "stoppages": int(self.minute >= SHOWER.start)}
        courts = {name: court for name in self.courts}
        return {"as_of": timestamp(self.minute), "courts": courts, "results": self.results}

    def announce(self, call):
        if call["number"] == len(self.calls) + 1:
            self.calls.append(call)
            self.minutes_left.setdefault(call["match_id"], MATCH_MINUTES)
            self.playing.add(call["match_id"])
        return self.calls[call["number"] - 1]


def serve(club, port):
    lock = threading.Lock()

    class Handler(http.server.BaseHTTPRequestHandler):
        def do_GET(self):
            if self.path.endswith("/scoreboard"):
                self.reply(club.scoreboard)
            else:
                self.reply(lambda: {"calls": club.calls[int(self.path.split("?after=")[1]):]})

        def do_PUT(self):
            call = json.loads(self.rfile.read(int(self.headers["Content-Length"])))
            self.reply(lambda: club.announce(call))

        def reply(self, answer):
            try:
                with lock:
                    body = json.dumps(answer()).encode()
                self.send_response(200)
                self.send_header("Content-Length", str(len(body)))
                self.end_headers()
                self.wfile.write(body)
            except ConnectionError:
                pass  # The worker was stopped, or a test is losing this reply.

        def log_message(self, *_):
            pass

    server = http.server.ThreadingHTTPServer(("127.0.0.1", port), Handler)
    threading.Thread(target=server.serve_forever, daemon=True).start()
    return server


if __name__ == "__main__":
    with open(sys.argv[1]) as order:
        serve(Club(json.load(order)["courts"]), int(sys.argv[2]))
    time.sleep(600)
