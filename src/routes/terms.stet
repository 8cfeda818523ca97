// Schedulers enter contract terms. Each entry holds from its gas day until the next entry.
import error
import json { Json }
import time { Date }
import server/db { Tx }
import server/http { SignedIn }
import server/verbs { Verbs }
import ../access { Scheduler }
import ../core/calendar { GasDate }
import ../core/terms { Terms }
import ./contract
import ./errors

pub fn add_routes(edit router: http.Router<Text>) {
  router.query("GET /terms/:day", show_terms)
  router.change("PUT /terms/:day", set_terms)
}

pub fn load(edit tx: Tx, day: Date) -> Terms { load_each(edit tx, [day])[0] }

pub fn load_each(edit tx: Tx, days: List<Date>) -> List<Terms> {
  found = find_each(edit tx, days)
  List.filled_by(
    days.size,
    at => found[at] else fail errors.about_day(
      days[at],
      error.conflict("Enter terms for that day first.", code: "no_terms"),
    ),
  )
}

fn find(edit tx: Tx, day: Date) -> Terms? { find_each(edit tx, [day])[0] }

fn find_each(edit tx: Tx, days: List<Date>) -> List<Terms?> {
  stored = tx.all<json.AsText<Terms>?>("""
    select (select content from {access.terms()}
      where from_day <= wanted.day order by from_day desc limit 1)
    from unnest({days}::date[]) with ordinality as wanted (day, position) order by position
    """)
  stored.map(content => content?.value)
}

fn show_terms(_: SignedIn<Text>, edit tx: Tx, day: GasDate) -> Terms {
  error.found(find(edit tx, day))
}

fn set_terms(scheduler: Scheduler, edit tx: Tx, day: GasDate, new: Terms) {
  (calendar, now) = (contract.load(edit tx).calendar(), Clock.now())

  // Otherwise a missed deadline could be moved, and then used.
  if find(edit tx, day) is some(current)
      and current.cycles != new.cycles
      and current.cycles.any(cycle => cycle.has_passed(calendar, day, now)) {
    fail error.conflict(
      "A day's cycles can't change once one of its deadlines has passed.",
      code: "cycles_fixed",
    )
  }

  tx.execute("""
    insert into {access.terms_for(scheduler)} (from_day, content) values ({day}, {json.AsText(new)})
    on conflict (from_day) do update set content = excluded.content
    """)
}
