// How the search ranks one set of orders against another.
import ../outlook { Outlook }
import ../schedule { Supply }

// Which of two equally cheap sets is better: the one that's nearer to what's expected to flow, or
// the one whose running imbalance stays nearer to zero.
pub type TieBreak = least_change | least_imbalance

// The cost, then the tie break, and then the gas that's injected. A lower score is better.
pub type Score = (Int, Int, Int)

pub fn score(ahead: Outlook, orders: [Supply?], tie_break: TieBreak) -> Score {
  var tie_score = 0, injected = 0, running: Int = ahead.opening
  for at, day in ahead.days {
    supply = day.supply_with(orders[at])
    running += supply.total() - day.burn
    injected += supply.injection_dth
    tie_score += match tie_break {
      :least_change => distance(day.expected, (supply.pipeline_dth, supply.net_withdrawal()))
      :least_imbalance => running.abs()
    }
  }

  (ahead.cost(orders).total_usd.units, tie_score, injected)
}

// Takes the other's pipeline gas and net withdrawal.
pub fn distance(supply: Supply, other: (Int, Int)) -> Int {
  (supply.pipeline_dth - other.0).abs() + (supply.net_withdrawal() - other.1).abs()
}
