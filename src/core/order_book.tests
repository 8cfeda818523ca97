import ./samples { central, date, moment, supply }

fn gas_day() -> GasDay { central().day(date("2027-03-02")) }

fn placed(first_hour: Hour, dth: Int, answer: Answer) -> Placed {
  Placed {
    cycle: "from hour {first_hour}",
    deadline: gas_day().hour_start(first_hour) - 4h,
    first_hour,
    ordered: supply(dth),
    answer,
  }
}

test "only confirmations flow, each from its own first hour" {
  rebuilt = replay(gas_day(), [
    placed(0, 30_000, :confirmed(supply(24_000))),
    placed(5, 50_000, :replaced),
    placed(5, 6_900, :confirmed(supply(6_900))),
    placed(9, 40_000, :pending),
  ])
  expect rebuilt.pipeline.hourly == List.filled(5, 1_000) + List.filled(19, 100)
  expect rebuilt.pending?.ordered == supply(40_000)
}

test "a confirmation is final from the very moment that its gas flows" {
  orders = [placed(5, 1_000, :confirmed(supply(1_000)))]
  flows_from = gas_day().hour_start(5)
  expect check_confirmation(gas_day(), orders, 0, supply(900), flows_from - 1us) succeeds
  expect check_confirmation(
    gas_day(),
    orders,
    0,
    supply(900),
    flows_from,
  ) fails :too_late_to_correct
}

test "a confirmation is final once another order follows it" {
  later = placed(9, 2_000, each(Answer.pending, Answer.confirmed(supply(2_000))))
  orders = [placed(5, 1_000, :confirmed(supply(1_000))), later]
  expect check_confirmation(
    gas_day(),
    orders,
    0,
    supply(900),
    gas_day().starts_at,
  ) fails :superseded
}

test "a day's stock is its latest order's, as far as that's confirmed" {
  expect replay(gas_day(), []).stock == 0

  gas = supply(0, 0, 900)
  first = Placed { ..placed(0, 0, :confirmed(gas)), ordered: gas, stock: 800 }
  second = Placed { ..copy first, stock: 500, answer: :pending }
  expect replay(gas_day(), [first]).stock == 800
  expect replay(gas_day(), [first, second]).stock == 500
  for (injection, stock) in [(900, 500), (499, 499), (0, 0)] {
    answered = Placed { ..copy second, answer: :confirmed(supply(0, 0, injection)) }
    expect replay(gas_day(), [first, answered]).stock == stock
  }
}
