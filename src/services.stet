// The two web services, which README.md describes. Each function makes one attempt, since it's the
// worker that retries, after a fresh look at the day.
import error
import json { Json }
import settings
import web
import ./bulletin { Bulletin }
import ./day { Call }
import ./order { DayId }

const timeout: Duration = 5s

pub type Services { scoring: web.Client, announcer: web.Client }

pub fn Services.from_env() -> Services {
  scoring = settings.url("SCORING_URL") else fail error.bad_request("SCORING_URL isn't set")
  announcer = settings.url("ANNOUNCER_URL") else fail error.bad_request("ANNOUNCER_URL isn't set")
  Services { scoring: client_for(scoring), announcer: client_for(announcer) }
}

fn client_for(url: Url) -> web.Client {
  web.Client { site: web.site(url), timeout, headers: [("cache-control", "no-cache")] }
}

// One request covers every court, so that a result is never seen without the rain that came first.
pub fn Services.scoreboard(self, day_id: DayId) -> Bulletin {
  asked_at = Clock.now()
  reply = exchange<Bulletin>(@scoring, "/days/{day_id}/scoreboard", get_request())

  // The client's timeout misses time that the worker spent frozen, or that its machine slept.
  if Clock.now() - asked_at > timeout { fail error.other("its scoreboard was read too late") }
  reply
}

data CallList is Json { calls: List<Call> }

pub fn Services.calls_after(self, day_id: DayId, number: Int) -> List<Call> {
  exchange<CallList>(@announcer, "/days/{day_id}/calls?after={number}", get_request()).calls
}

// Returns the call that was announced under this one's number. That's another if an earlier attempt
// or another worker got there first. The announcer uses each number once, so repeating is safe.
pub fn Services.announce(self, day_id: DayId, call: Call) -> Call {
  request = web.Request { method: "PUT", body: :json(json.encode(call)) }
  exchange<Call>(@announcer, "/days/{day_id}/calls/{call.number}", request)
}

fn get_request() -> web.Request {
  web.Request { headers: [("accept", "application/json")], decompress: true }
}

fn exchange<T: Json + Owned>(service: web.Client, path: Url, request: web.Request) -> T {
  answer = service.send(path, request)

  // The client's own words for these name limits that aren't ours. A bad status speaks for itself.
  if answer is :not_sent(:timed_out) | :truncated(200..=299, :timed_out | :stalled | :out_of_time) {
    fail error.other("no response arrived in time")
  }

  answer.require_success(request).parse_json<T>()
}
