// What to order before each coming day's next deadline. It's worked out afresh for each request.
import error
import json { Json }
import time { Date }
import server/db { Tx }
import server/http { SignedIn }
import server/verbs { Verbs }
import ../core/advice { Recommendation, Revision }
import ../core/calendar { Calendar }
import ../core/coverage { ComingDay, Coverage, UnadvisedDay }
import ../core/ledger { Entry }
import ../core/outlook { Cost, Day, Outlook }
import ../core/schedule { Supply }
import ../core/units { Usd }
import ./contract
import ./errors
import ./history
import ./orders { NewOrder }
import ./storage
import ./terms
import ./waiting { WaitingDay }

pub fn add_routes(edit router: http.Router<Text>) {
  router.read("GET /recommendations", show_recommendations)
}

fn load_outlook(edit tx: Tx, now: Moment) -> (Outlook, List<UnadvisedDay>) {
  station = contract.load(edit tx)
  today = station.current_day(now)
  entries = history.load(edit tx, station, coverage.furthest_day(today), :expected)
  coming = coverage.from_today(entries, today) catch e {
    fail errors.about_day(
      e.day,
      error.conflict("That day has hours with neither a reading nor a plan.", code: "burn_unknown"),
    )
  }

  Coverage { days, unadvised } =
    Coverage.of(load_days(edit tx, coming, station.calendar(), now), now)
  last = days.last() else panic("today is covered, since its burn is known")
  opening = history.opening_on(station, entries, today, checked_through: last.gas_day.date)
  counted = storage.load_within_limits(edit tx)
  ahead = Outlook { opening, available_storage: counted.available(), room: counted.room(), days }
  (ahead, unadvised)
}

// Adds each day's orders and terms to its burn.
fn load_days(edit tx: Tx, entries: [Entry], calendar: Calendar, now: Moment) -> List<ComingDay> {
  schedules = orders.load_schedules(edit tx, entries.map(entry => entry.day))
  day_terms = terms.load_each(edit tx, entries.map(entry => entry.day.date))
  List.filled_by(entries.size, at => ComingDay {
    day: Day.of(schedules[at], day_terms[at], entries[at].burn.total(), calendar, now),
    is_burn_known: entries[at].burn.unknown_hours == 0,
  })
}

data OrderView { day: Date, deadline: Moment, replaces: Supply, order: NewOrder }

fn OrderView.of(revision: Revision, ahead: Outlook) -> OrderView {
  day = ahead.days[revision.at]
  chance = day.chance else panic("only a day with a cycle left is revised")
  OrderView {
    day: day.gas_day.date,
    deadline: chance.deadline,
    replaces: day.expected,
    order: NewOrder {
      cycle: chance.window.cycle,
      pipeline_dth: revision.supply.pipeline_dth,
      storage_dth: revision.supply.storage_dth,
      injection_dth: revision.supply.injection_dth,
      stock_dth: day.stock,
    },
  }
}

data RecommendationView {
  orders: List<OrderView>,
  without_change: Cost,
  with_change: Cost,
  saving_usd: Usd,
  with_earlier_changes: Cost,
}

fn RecommendationView.of(
  found: Recommendation,
  ahead: Outlook,
  standing: Cost,
) -> RecommendationView {
  RecommendationView {
    orders: found.revisions.map(revision => OrderView.of(revision, ahead)),
    without_change: standing,
    with_change: found.alone,
    saving_usd: standing.total_usd - found.alone.total_usd,
    with_earlier_changes: found.with_earlier,
  }
}

data Report is Json {
  as_of: Moment,
  days: List<Date>,
  projected: Cost,
  recommendations: List<RecommendationView>,
  waiting: List<WaitingDay>,
  unadvised: List<UnadvisedDay>,
}

fn Report.of(
  as_of: Moment,
  ahead: Outlook,
  found: [Recommendation],
  waiting_days: List<WaitingDay>,
  unadvised: List<UnadvisedDay>,
) -> Report {
  projected = advice.cost_after(ahead, [])
  Report {
    as_of,
    days: ahead.days.map(day => day.gas_day.date),
    projected,
    recommendations: found.map(each => RecommendationView.of(each, ahead, projected)),
    waiting: waiting_days,
    unadvised,
  }
}

fn Report.is_in_time(self, now: Moment) -> Bool {
  @recommendations.all(each => each.orders.all(order => now < order.deadline))
    and @unadvised.filter_map(day => day.next_deadline).all(deadline => now < deadline)
}

// If one of its deadlines passes while a report is being worked out, that's done again.
fn show_recommendations(_: SignedIn<Text>, request: http.Request) -> Report {
  loop {
    as_of = Clock.now()
    ((ahead, unadvised), waits) =
      db.snapshot(tx => (load_outlook(edit tx, as_of), waiting.load(edit tx, as_of)))
    found = request.compute(() => advice.recommend(ahead))
    report = Report.of(as_of, ahead, found, waits.days, unadvised)
    now = Clock.now()
    if report.is_in_time(now) and waits.still_hold(now) { return report }
  }
}
