// The running imbalance, as it was on past days and as it's projected for those to come.
import error
import json { Json }
import time { Date }
import server/db { Tx }
import server/http { SignedIn }
import server/verbs { Verbs }
import ../core/calendar { GasDate, days_after }
import ../core/ledger { Balance, Entry }
import ../core/penalties { DayImbalance, Penalty }
import ../core/schedule { Supply }
import ../core/units { Usd }
import ./contract
import ./history
import ./terms

pub fn add_routes(edit router: http.Router<Text>) { router.query("GET /imbalance", show_imbalance) }

type DayCount = Int where 1 <= it <= 366
data Period is http.Query { from: GasDate? = none, days: DayCount = 7 }

data Line {
  day: Date,
  opening_dth: Int,
  confirmed: Supply,
  settled: Bool,
  burn_dth: Int,
  closing_dth: Int,
  penalty_usd: Usd,
  metered_dth: Int,
  planned_dth: Int,
  unknown_hours: Int,
}

fn Line.of(entry: Entry, balance: Balance, tariff: [Penalty]) -> Line {
  // What's shown adds up as the ledger does.
  claim if balance.closing == balance.opening + ledger.net(entry) {
    result.closing_dth
      == result.opening_dth
        + result.confirmed.pipeline_dth
        + result.confirmed.storage_dth
        - result.confirmed.injection_dth
        - result.burn_dth
  }

  claim result.settled == (entry.settlement is not none)
  claim if entry.settlement is some(final) { result.confirmed == final }

  imbalance = DayImbalance {
    daily: balance.closing - balance.opening,
    running: balance.closing,
    burn: entry.burn.total(),
  }

  Line {
    day: entry.day.date,
    opening_dth: balance.opening,
    confirmed: entry.supply(),
    settled: entry.settlement is not none,
    burn_dth: entry.burn.total(),
    closing_dth: balance.closing,
    penalty_usd: penalties.total(tariff, imbalance),
    metered_dth: entry.burn.metered_dth,
    planned_dth: entry.burn.planned_dth,
    unknown_hours: entry.burn.unknown_hours,
  }
}

data Statement is Json {
  earlier_unknown_hours: Int,  // Their burn is missing from the first day's opening imbalance.
  days: List<Line>,
}

fn show_imbalance(_: SignedIn<Text>, edit tx: Tx, period: Period) -> Statement {
  station = contract.load(edit tx)
  first: Date = if period.from is some(from) { from } else { station.current_day(Clock.now()) }
  if first < station.first_day {
    fail error.with_field(error.bad_request("is before the contract's first day"), "from")
  }

  entries = history.load(edit tx, station, days_after(first, period.days - 1), :confirmed)
  balances = history.balances(station, entries)

  earlier = entries[..entries.size - period.days]
  var days = List<Line>()
  for at in earlier.size..entries.size {
    days.push(
      Line.of(entries[at], balances[at], terms.load(edit tx, entries[at].day.date).penalties)
    )
  }

  Statement { earlier_unknown_hours: earlier.sum(entry => entry.burn.unknown_hours), days }
}
