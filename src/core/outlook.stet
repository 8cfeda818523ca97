// The next few gas days, and what they would cost with a given supply on each.
import json { Json }
import ./calendar { Calendar, GasDay }
import ./penalties { DayImbalance }
import ./schedule { Chance, Schedule, Supply }
import ./terms { Terms }
import ./units { Dth, Imbalance, Usd }

pub data Day {
  gas_day: GasDay,
  terms: Terms,
  burn: Dth,
  confirmed: Supply,
  expected: Supply,  // The pending order if there's one, and otherwise what's confirmed.
  chance: Chance?,
}

pub fn Day.of(
  current: Schedule,
  day_terms: Terms,
  burn: Dth,
  calendar: Calendar,
  now: Moment,
) -> Day {
  claim if result.chance is some(chance) {
    now < chance.window.deadline
      and now < result.gas_day.hour_start(chance.window.first_hour)
      and chance.bounds.least.pipeline_dth
        == current.pipeline.hourly[..chance.window.first_hour].sum()
      and chance.bounds.least.storage_dth
        == current.storage.hourly[..chance.window.first_hour].sum()
  }

  Day {
    gas_day: current.day,
    terms: day_terms,
    burn,
    confirmed: current.confirmed(),
    expected: current.pending?.ordered else current.confirmed(),
    chance: current.next_chance(day_terms, calendar, now),
  }
}

pub fn Day.held_storage(self) -> Dth { max(@confirmed.storage_dth, @expected.storage_dth) }

// This leaves out the fees for intraday changes that are confirmed or past their deadline, since no
// choice can now avoid them.
fn Day.fees(self, supply: Supply) -> Usd {
  is_intraday = @chance is some(chance) and chance.window.first_hour > 0
  changed = if is_intraday { (supply.pipeline_dth - @confirmed.pipeline_dth).abs() } else { 0 }
  @terms.storage_usd_per_dth * supply.storage_dth + @terms.intraday_usd_per_dth * changed
}

pub data Outlook { opening: Imbalance, available_storage: Size, days: List<Day> }

pub data Cost is Json { penalties_usd: Usd, fees_usd: Usd, total_usd: Usd }

pub fn Outlook.expected(self) -> List<Supply> { @days.map(day => day.expected) }

pub fn Outlook.cost(self, supplies: [Supply]) -> Cost {
  var charged: Usd = 0, fees: Usd = 0, running: Int = @opening
  for at, day in @days {
    daily = supplies[at].total() - day.burn
    running += daily
    charged += penalties.total(day.terms.penalties, DayImbalance { daily, running, burn: day.burn })
    fees += day.fees(supplies[at])
  }

  Cost { penalties_usd: charged, fees_usd: fees, total_usd: charged + fees }
}

// Gas that one day gives up isn't available to another, since the pipeline has yet to confirm that.
pub fn Outlook.has_storage_for(self, supplies: [Supply]) -> Bool {
  var needed = 0
  for at, day in @days {
    needed += max(supplies[at].storage_dth - day.held_storage(), 0)
  }

  needed <= @available_storage
}
