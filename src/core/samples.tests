// Values that the core's tests share.
import json
import time { Date, TimeOfDay }
import tzdata
import ./calendar { Calendar }
import ./cycles { Cycle, CycleTime }
import ./schedule { Supply }
import ./terms { Terms }

pub fn date(text: Str) -> Date { Date.read(text) else panic("that's a date") }
pub fn clock_time(text: Str) -> TimeOfDay { TimeOfDay.parse(text) else panic("that's a time") }
pub fn moment(text: Str) -> Moment { time.parse(text) else panic("that's a timestamp") }

// North America's gas day, which begins at 09:00 Central time.
pub fn central() -> Calendar {
  zone = tzdata.load("America/Chicago") else panic("that's a zone")
  Calendar.of(zone, clock_time("09:00"), date("2000-01-01")) else panic("it moves by an hour")
}

pub const terms_json: Str = embed "../../examples/terms.json"

// The same, but the timely cycle closes a week ahead.
pub const weekly_terms_json: Text =
  terms_json.replace(`"day": -1, "at": "13:00"`, `"day": -7, "at": "13:00"`)

pub fn usual_terms() -> Terms {
  json.try_decode<Terms>(terms_json) else panic("those are terms")
}

pub fn injecting_terms() -> Terms {
  Terms { ..usual_terms(), max_injection_dth: 10_000, injection_usd_per_dth: 0.1 }
}

// A cycle whose times are in the small hours, near the end of its gas day.
pub fn night_cycle(deadline: Str, flows_from: Str) -> Cycle {
  Cycle {
    name: "night",
    deadline: CycleTime { day: 1, at: clock_time(deadline) },
    flows_from: CycleTime { day: 1, at: clock_time(flows_from) },
  }
}

pub fn supply(pipeline_dth: Int, storage_dth: Int = 0, injection_dth: Int = 0) -> Supply {
  Supply { pipeline_dth, storage_dth, injection_dth }
}
