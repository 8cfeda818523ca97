// One gas day's orders, oldest first: the schedule that they add up to, and the rules for entering
// the pipeline's answers to them.
import ./calendar { GasDay }
import ./cycles { Hour }
import ./schedule { Pending, Refusal, Schedule, Supply, no_supply }
import ./flow
import ./units { Dth }

pub type Answer = pending | confirmed(Supply) | replaced

pub data Placed {
  cycle: Text,
  deadline: Moment,
  first_hour: Hour,
  ordered: Supply,
  stock: Dth = 0,
  answer: Answer,
}

// The pipeline may have cut into what was meant as stock.
fn Placed.stock_left(self) -> Dth {
  match @answer {
    :pending => @stock
    :confirmed(supply) => min(@stock, supply.injection_dth)
    :replaced => 0
  }
}

// A settlement stands beside the orders, and changes none of their hourly flows.
pub fn replay(day: GasDay, orders: [Placed], settlement: Supply? = none) -> Schedule {
  claim result.day == day and result.settlement == settlement
  claim result.pipeline.hourly == deliveries(day, orders, :pipeline)
  claim result.storage.hourly == deliveries(day, orders, :storage)
  claim result.injection.hourly == deliveries(day, orders, :injection)

  // The SQL behind the imbalance and storage relies on this.
  claim result.confirmed() == last_confirmed(orders)

  // The rules for the next order are told of one that's still waiting for its answer.
  claim if orders.last() is some(last) and last.answer is :pending {
    result.pending is some(waiting)
      and waiting.cycle == last.cycle
      and waiting.deadline == last.deadline
      and waiting.ordered == last.ordered
      and waiting.first_hour == last.first_hour
  }

  claim if orders.is_empty() { result.stock == 0 }
  claim if orders.last() is some(last) and last.answer is :pending { result.stock == last.stock }
  claim if orders.last() is some(last) and last.answer is :confirmed(_) {
    result.stock == min(last.stock, result.injection.hourly.sum())
  }

  var rebuilt = Schedule.new(day, settlement)
  for done, order in orders {
    invariant rebuilt.day == day and rebuilt.confirmed() == last_confirmed(orders[..done])

    match order.answer {
      :confirmed(supply) => rebuilt.confirm(order.first_hour, order.ordered, supply) catch _ {
        panic("a confirmation is checked before it's stored")
      }
      :pending => rebuilt.pending = Pending {
        cycle: order.cycle,
        deadline: order.deadline,
        first_hour: order.first_hour,
        ordered: order.ordered,
      }
      :replaced => {}
    }
  }

  rebuilt.stock = orders.last()?.stock_left() else 0
  rebuilt
}

// Checks a first confirmation of the order at that position, or a correction of one.
pub fn check_confirmation(day: GasDay, orders: [Placed], at: Size, confirmed: Supply, now: Moment) {
  require at < orders.size
  claim succeeds
    == (at == orders.size - 1
      and (orders[at].answer is not :confirmed(_) or now < day.hour_start(orders[at].first_hour))
      and fits(day, orders[..at], orders[at], confirmed, :pipeline)
      and fits(day, orders[..at], orders[at], confirmed, :storage)
      and fits(day, orders[..at], orders[at], confirmed, :injection)
      and schedule.goes_one_way(
        deliveries(day, orders[..at], :storage),
        deliveries(day, orders[..at], :injection),
        orders[at].first_hour,
        confirmed,
      ))

  // An hour that has begun keeps its gas, unless it was waiting for this order's first answer.
  claim if succeeds {
    every hour in 0..day.hours {
      now < day.hour_start(hour)
        or (orders[at].answer is not :confirmed(_) and hour >= orders[at].first_hour)
        or has_same_gas(day, hour, orders, with_confirmation(orders, at, confirmed))
    }
  }

  order = orders[at]
  if at != orders.size - 1 { fail Refusal.superseded }

  // A first confirmation may be entered late, since it records what the pipeline has done. To
  // correct one late would rewrite gas that the books already show as flowed.
  if order.answer is :confirmed(_) and now >= day.hour_start(order.first_hour) {
    fail Refusal.too_late_to_correct
  }

  var before = replay(day, orders[..at])
  before.confirm(order.first_hour, order.ordered, confirmed)
}

// ## What the claims mean

pub type Source = pipeline | storage | injection

pub spec fn dth_from(source: Source, supply: Supply) -> Int {
  match source {
    :pipeline => supply.pipeline_dth
    :storage => supply.storage_dth
    :injection => supply.injection_dth
  }
}

// The gas that a source delivers in each hour.
pub spec fn deliveries(day: GasDay, orders: [Placed], source: Source) -> [Int] {
  claim result.size == day.hours

  last = orders.last() else return range_list(0, day.hours).map(_ => 0)
  before = deliveries(day, orders[..orders.size - 1], source)
  :confirmed(supply) = last.answer else return before
  flow.respread(before, last.first_hour, dth_from(source, supply))
}

pub spec fn last_confirmed(orders: [Placed]) -> Supply {
  last = orders.last() else return no_supply
  if last.answer is :confirmed(supply) { supply } else { last_confirmed(orders[..orders.size - 1]) }
}

pub spec fn fits(
  day: GasDay,
  earlier: [Placed],
  order: Placed,
  confirmed: Supply,
  source: Source,
) -> Bool {
  schedule.can_confirm(
    deliveries(day, earlier, source),
    order.first_hour,
    dth_from(source, order.ordered),
    dth_from(source, confirmed),
  )
}

pub spec fn with_confirmation(orders: [Placed], at: Size, confirmed: Supply) -> [Placed] {
  order = orders.get(at) else return orders
  orders.with_item_at(at, Placed { ..order, answer: :confirmed(confirmed) })
}

pub spec fn has_same_gas(day: GasDay, hour: Int, before: [Placed], after: [Placed]) -> Bool {
  deliveries(day, after, :pipeline).get(hour) == deliveries(day, before, :pipeline).get(hour)
    and deliveries(day, after, :storage).get(hour) == deliveries(day, before, :storage).get(hour)
    and deliveries(day, after, :injection).get(hour)
      == deliveries(day, before, :injection).get(hour)
}
