// Carries the imbalance from each gas day to the next.
import ./burn { Burn }
import ./calendar { GasDay }
import ./schedule { Supply }
import ./units { Imbalance }

pub data Entry { day: GasDay, by_orders: Supply, settlement: Supply?, burn: Burn }

pub fn Entry.supply(self) -> Supply { @settlement else @by_orders }

pub data Balance { opening: Imbalance, closing: Imbalance }

pub data OutOfRange { day: GasDay }

pub fn balances(first_opening: Imbalance, entries: [Entry]) -> List<Balance> {
  claim if succeeds {
    result.size == entries.size and adds_up(first_opening, entries, result)
  }

  // No gas is lost or invented, however long the books run.
  claim if succeeds and result.last() is some(last) {
    last.closing == first_opening + entries.sum(entry => net(entry))
  }

  var rolled = List<Balance>(), opening = first_opening
  for at, entry in entries {
    invariant opening == if at == 0 { first_opening } else { rolled[at - 1].closing }

    closing = Imbalance.of(opening + entry.supply().total() - entry.burn.total())
      else fail OutOfRange { day: entry.day }
    rolled.push(Balance { opening, closing })
    opening = closing
  }

  rolled
}

pub spec fn net(entry: Entry) -> Int {
  burned = entry.burn.metered_dth + entry.burn.planned_dth
  gas = if entry.settlement is some(final) { final } else { entry.by_orders }
  gas.pipeline_dth + gas.storage_dth - gas.injection_dth - burned
}

pub spec fn adds_up(first_opening: Int, entries: [Entry], rolled: [Balance]) -> Bool {
  rolled.size <= entries.size and every at, balance in rolled {
    balance.closing == balance.opening + net(entries[at])
      and balance.opening == if at == 0 { first_opening } else { rolled[at - 1].closing }
  }
}
