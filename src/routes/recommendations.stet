// What to order before each coming day's next deadline. It's worked out afresh for each request.
import error
import json { Json }
import time { Date }
import server/db { Tx }
import server/http { SignedIn }
import server/verbs { Verbs }
import ../core/advice { Recommendation, Revision }
import ../core/calendar { GasDate, days_after }
import ../core/outlook { Cost, Day, Outlook }
import ../core/schedule { Supply }
import ../core/unadvised { UnadvisedDay }
import ../core/units { Usd }
import ./contract
import ./errors
import ./history
import ./orders { NewOrder }
import ./storage
import ./terms
import ./waiting { WaitingDay }

pub fn add_routes(edit router: http.Router<Text>) {
  router.read("GET /recommendations", show_recommendations)
}

// The outlook covers a week, and goes on to any later day whose deadline is within `notice`.
const usual_days_ahead = 7
const notice = 24h

// A deadline can be seven dates before its gas day, so no day beyond these has one that soon.
const max_days_ahead = 11

fn in_reach(days: [Day], now: Moment) -> [Day] {
  last_due = days.find_last_where(day => day.is_due_by(now + notice)) else 0
  days.first_items(max(usual_days_ahead, last_due + 1))
}

// The outlook stops before the first day whose burn is unknown, or it would advise canceling the
// orders of a day that just hasn't been planned yet.
fn load_outlook(edit tx: Tx, now: Moment) -> (Outlook, List<UnadvisedDay>) {
  station = contract.load(edit tx)
  (calendar, today) = (station.calendar(), station.current_day(now))
  entries = history.load(edit tx, station, days_after(today, max_days_ahead - 1), :expected)

  first = entries.size - max_days_ahead
  end = entries.find_where(entry => entry.burn.unknown_hours > 0) else entries.size
  if end <= first {
    fail errors.about_day(
      entries[end].day.date,
      error.conflict("That day has hours with neither a reading nor a plan.", code: "burn_unknown"),
    )
  }

  gas_days =
    entries[first..].map(entry => entry.day).filter(day => GasDate.of(day.date) is not none)
  schedules = orders.load_schedules(edit tx, gas_days)
  day_terms = terms.load_each(edit tx, gas_days.map(day => day.date))
  burns = entries[first..].map(entry => entry.burn)
  coming = List.filled_by(gas_days.size, at => {
    Day.of(schedules[at], day_terms[at], burns[at].total(), calendar, now)
  })

  days = in_reach(coming[..end - first], now)
  opening = history.balances(station, entries[..first + days.size])[first].opening
  counted = storage.load_within_limits(edit tx)
  ahead = Outlook { opening, available_storage: counted.available(), room: counted.room(), days }
  (ahead, unadvised.among(in_reach(coming, now), burns, covered: days.size))
}

data OrderView { day: Date, deadline: Moment, replaces: Supply, order: NewOrder }

fn OrderView.of(revision: Revision, ahead: Outlook) -> OrderView {
  day = ahead.days[revision.at]
  chance = day.chance else panic("only a day with a cycle left is revised")
  OrderView {
    day: day.gas_day.date,
    deadline: chance.deadline,
    replaces: day.expected,
    order: NewOrder {
      cycle: chance.window.cycle,
      pipeline_dth: revision.supply.pipeline_dth,
      storage_dth: revision.supply.storage_dth,
      injection_dth: revision.supply.injection_dth,
      stock_dth: day.stock,
    },
  }
}

data RecommendationView {
  orders: List<OrderView>,
  without_change: Cost,
  with_change: Cost,
  saving_usd: Usd,
  with_earlier_changes: Cost,
}

fn RecommendationView.of(
  found: Recommendation,
  ahead: Outlook,
  standing: Cost,
) -> RecommendationView {
  RecommendationView {
    orders: found.revisions.map(revision => OrderView.of(revision, ahead)),
    without_change: standing,
    with_change: found.alone,
    saving_usd: standing.total_usd - found.alone.total_usd,
    with_earlier_changes: found.with_earlier,
  }
}

data Report is Json {
  as_of: Moment,
  days: List<Date>,
  projected: Cost,
  recommendations: List<RecommendationView>,
  waiting: List<WaitingDay>,
  unadvised: List<UnadvisedDay>,
}

fn Report.is_in_time(self, now: Moment) -> Bool {
  @recommendations.all(each => each.orders.all(order => now < order.deadline))
    and @unadvised.filter_map(day => day.next_deadline).all(deadline => now < deadline)
}

// If one of its deadlines passes while a report is being worked out, that's done again.
fn show_recommendations(_: SignedIn<Text>, request: http.Request) -> Report {
  loop {
    as_of = Clock.now()
    ((ahead, withheld), waits) =
      db.snapshot(tx => (load_outlook(edit tx, as_of), waiting.load(edit tx, as_of)))
    report = Report.of(ahead, waits.days, withheld, as_of, request)
    now = Clock.now()
    if report.is_in_time(now) and waits.still_hold(now) { return report }
  }
}

fn Report.of(
  ahead: Outlook,
  waiting_days: List<WaitingDay>,
  withheld: List<UnadvisedDay>,
  now: Moment,
  request: http.Request,
) -> Report {
  found = request.compute(() => advice.recommend(ahead))
  projected = advice.cost_after(ahead, [])
  Report {
    as_of: now,
    days: ahead.days.map(day => day.gas_day.date),
    projected,
    recommendations: found.map(each => RecommendationView.of(each, ahead, projected)),
    waiting: waiting_days,
    unadvised: withheld,
  }
}
