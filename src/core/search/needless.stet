// Finds the orders that can be left out at no cost.
import ../outlook { Outlook }
import ../schedule { Supply }
import ./scores { score }

// Leaves out an order that saves nothing, or a run of them that only make up for each other. It
// returns none if every order is needed.
pub fn fewer_orders(ahead: Outlook, orders: [Supply?]) -> List<Supply?>? {
  claim if result is none { are_needed(ahead, orders) }
  claim if result is some(rest) { is_among(rest, orders) }

  in_full = ahead.cost(orders).total_usd
  var choices = List<List<Supply?>>()
  for from in 0..orders.size {
    invariant every rest in choices { is_among(rest, orders) }
    invariant if choices.is_empty() {
      every done in 0..from {
        every to in done + 1..orders.size + 1 { is_needed(ahead, orders, done, to) }
      }
    }

    for to in from + 1..orders.size + 1 {
      invariant if choices.is_empty() {
        every done in from + 1..to { is_needed(ahead, orders, from, done) }
      }

      rest: List<Supply?> =
        List.filled_by(orders.size, at => if from <= at < to { none } else { orders[at] })
      if rest != orders and ahead.cost(rest).total_usd <= in_full { choices.push(rest) }
    }
  }

  choices.min_by(rest => {
    (cost, imbalance, injected) = score(ahead, ahead.with_repeats(rest), :least_imbalance)
    (cost, rest.count(order => order is not none), imbalance, injected)
  })
}

// ## What the claims mean

// It costs more to leave out any one of the orders, or any run of them.
pub spec fn are_needed(ahead: Outlook, orders: [Supply?]) -> Bool {
  every from in 0..orders.size {
    every to in from + 1..orders.size + 1 { is_needed(ahead, orders, from, to) }
  }
}

pub spec fn is_needed(ahead: Outlook, orders: [Supply?], from: Int, to: Int) -> Bool {
  rest = leaving_out(orders, from, to)
  rest == orders or outlook.total_due(ahead, rest) > outlook.total_due(ahead, orders)
}

pub spec fn leaving_out(orders: [Supply?], from: Int, to: Int) -> [Supply?] {
  range_list(0, orders.size).map(at => if from <= at < to { none } else { orders[at] })
}

pub spec fn is_among(rest: [Supply?], orders: [Supply?]) -> Bool {
  rest.size == orders.size and every at, order in rest { order is none or order == orders[at] }
}
