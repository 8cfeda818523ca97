// Schedulers enter orders, and the pipeline's confirmations of them. Only the orders are stored. A
// day's schedule is rebuilt from them.
import error
import json { Json }
import sql { Row }
import time { Date }
import server/db { Tx }
import server/http { Created, SignedIn }
import server/row
import server/row_ids { Id }
import server/verbs { Verbs }
import ../access { Orders, Scheduler }
import ../core/calendar { GasDate, GasDay }
import ../core/cycles { CycleName, Window }
import ../core/order_book { Answer, Placed }
import ../core/schedule { Chance, Refusal, Schedule, Supply }
import ../core/units { Dth }
import ./contract
import ./storage
import ./supplies
import ./terms

pub fn add_routes(edit router: http.Router<Text>) {
  router.query("GET /days/:day/orders", list_orders)
  router.change("POST /days/:day/orders", place_order)
  router.change("PUT /orders/:id/confirmation", confirm_order)
}

// ## Stored orders

type Status = pending | confirmed | replaced
Status is Json, Row

data Order is Json, Row {
  id: Id<Orders>,
  day: GasDate,
  cycle: Text,
  placed_at: Moment,
  deadline: Moment,
  flows_from: Moment,
  pipeline_dth: Dth,
  storage_dth: Dth,
  injection_dth: Dth = 0,
  stock_dth: Dth = 0,
  status: Status,
  confirmed_pipeline_dth: Dth?,
  confirmed_storage_dth: Dth?,
  confirmed_injection_dth: Dth?,
}

const order_columns: Sql = """
  id, day, cycle, placed_at, deadline, flows_from, pipeline_dth, storage_dth, injection_dth,
  stock_dth, status, confirmed_pipeline_dth, confirmed_storage_dth,
  {supplies.confirmed_injection} as confirmed_injection_dth
  """

fn Order.ordered(self) -> Supply {
  Supply { pipeline_dth: @pipeline_dth, storage_dth: @storage_dth, injection_dth: @injection_dth }
}

fn Order.confirmed(self) -> Supply? {
  Supply {
    pipeline_dth: try @confirmed_pipeline_dth,
    storage_dth: try @confirmed_storage_dth,
    injection_dth: try @confirmed_injection_dth,
  }
}

fn Order.answer(self) -> Answer {
  if @confirmed() is some(supply) { return :confirmed(supply) }
  if @status is :pending { :pending } else { :replaced }
}

fn book_of(day: GasDay, orders: [Order]) -> List<Placed> {
  orders.map(order => Placed {
    cycle: order.cycle,
    deadline: order.deadline,
    first_hour: (order.flows_from - day.starts_at) / 1h,
    ordered: order.ordered(),
    stock: order.stock_dth,
    answer: order.answer(),
  })
}

fn orders_of(edit tx: Tx, days: List<Date>) -> List<Order> {
  tx.all<Order>("select {order_columns} from {access.orders()} where day = any({days}) order by id")
}

fn schedules_from(edit tx: Tx, days: [GasDay], orders: [Order]) -> List<Schedule> {
  settled = supplies.settled_between(edit tx, days[0].date, days[days.size - 1].date)
  days.map(day => {
    book = book_of(day, orders.filter(each => each.day == day.date))
    order_book.replay(day, book, settled.get(day.date))
  })
}

// Takes one or more days, earliest first.
pub fn load_schedules(edit tx: Tx, days: [GasDay]) -> List<Schedule> {
  orders = orders_of(edit tx, days.map(day => day.date))
  schedules_from(edit tx, days, orders)
}

pub fn refuse_if_pending(edit tx: Tx, day: Date) {
  if orders_of(edit tx, [day]).any(order => order.status is :pending) {
    fail explain(:awaiting_confirmation)
  }
}

// main.stet claims that only these two write orders, and only what has been checked.
fn save_order(
  scheduler: Scheduler,
  edit tx: Tx,
  day: GasDay,
  window: Window,
  ordered: Supply,
  stock: Dth,
  now: Moment,
) -> Order {
  orders = access.orders_for(scheduler)
  tx.execute(
    "update {orders} set status = 'replaced' where day = {day.date} and status = 'pending'"
  )
  placed = row.required(tx.execute_one<Order>("""
    insert into {orders} (
      day, cycle, placed_at, deadline, flows_from,
      pipeline_dth, storage_dth, injection_dth, stock_dth)
    values (
      {day.date}, {window.cycle}, {now}, {window.deadline}, {day.hour_start(window.first_hour)},
      {ordered.pipeline_dth}, {ordered.storage_dth}, {ordered.injection_dth}, {stock})
    returning {order_columns}
    """))
  _ = storage.check_change(scheduler, edit tx)
  placed
}

fn save_confirmation(
  scheduler: Scheduler,
  edit tx: Tx,
  id: Id<Orders>,
  confirmed: Supply,
) -> Order {
  updated = row.required(tx.execute_one<Order>("""
    update {access.orders_for(scheduler)}
    set status = 'confirmed', confirmed_pipeline_dth = {confirmed.pipeline_dth},
      confirmed_storage_dth = {confirmed.storage_dth},
      confirmed_injection_dth = {confirmed.injection_dth}
    where id = {id} returning {order_columns}
    """))
  _ = storage.check_change(scheduler, edit tx)
  updated
}

// ## Routes

data NextCycle { cycle: Text, deadline: Moment, flows_from: Moment, least: Supply, most: Supply }

fn NextCycle.of(chance: Chance, day: GasDay) -> NextCycle {
  NextCycle {
    cycle: chance.window.cycle,
    deadline: chance.deadline,
    flows_from: day.hour_start(chance.window.first_hour),
    least: chance.bounds.least,
    most: chance.bounds.most,
  }
}

data DayOrders is Json {
  starts_at: Moment,
  confirmed: Supply,
  hourly_pipeline_dth: List<Dth>,
  hourly_storage_dth: List<Dth>,
  hourly_injection_dth: List<Dth>,
  next: NextCycle?,
  orders: List<Order>,
}

fn list_orders(_: SignedIn<Text>, edit tx: Tx, day: GasDate) -> DayOrders {
  station = contract.load(edit tx)
  orders = orders_of(edit tx, [day])
  current = schedules_from(edit tx, [station.day(day)], orders)[0]
  chance = current.next_chance(terms.load(edit tx, day), station.calendar(), Clock.now())
  DayOrders {
    starts_at: current.day.starts_at,
    confirmed: current.confirmed(),
    hourly_pipeline_dth: current.pipeline.hourly,
    hourly_storage_dth: current.storage.hourly,
    hourly_injection_dth: current.injection.hourly,
    next: chance.map(open => NextCycle.of(open, current.day)),
    orders,
  }
}

pub data NewOrder is Json {
  cycle: CycleName,
  pipeline_dth: Dth,
  storage_dth: Dth,
  injection_dth: Dth = 0,
  stock_dth: Dth = 0,  // The part of the injection that's meant to build up stock.
}

fn place_order(scheduler: Scheduler, edit tx: Tx, day: GasDate, new: NewOrder) -> Created<Order> {
  if new.stock_dth > new.injection_dth {
    fail error.with_field(error.bad_request("must be no more than injection_dth"), "stock_dth")
  }

  station = contract.load(edit tx)
  current = load_schedules(edit tx, [station.day(day)])[0]
  day_terms = terms.load(edit tx, day)

  // The clock is read after the rows, in case the deadline passes while the database is slow.
  now = Clock.now()
  ordered = Supply {
    pipeline_dth: new.pipeline_dth,
    storage_dth: new.storage_dth,
    injection_dth: new.injection_dth,
  }

  window = current.check_order(new.cycle, ordered, day_terms, station.calendar(), now) catch e {
    fail explain(e)
  }

  Created(save_order(scheduler, edit tx, current.day, window, ordered, new.stock_dth, now))
}

fn confirm_order(scheduler: Scheduler, edit tx: Tx, id: Id<Orders>, confirmed: Supply) -> Order {
  order =
    error.found(tx.one<Order>("select {order_columns} from {access.orders()} where id = {id}"))
  if order.confirmed() == confirmed { return order }

  day = contract.load(edit tx).day(order.day)
  orders = orders_of(edit tx, [order.day])
  at = orders.find_where(each => each.id == id) else panic("an order is among its day's")
  order_book.check_confirmation(day, book_of(day, orders), at, confirmed, Clock.now()) catch e {
    fail explain(e)
  }

  save_confirmation(scheduler, edit tx, id, confirmed)
}

fn explain(refusal: Refusal) -> error.Error {
  match refusal {
    :unknown_cycle => error.bad_request("That day has no such cycle.", code: "unknown_cycle")
    :deadline_passed => error.conflict("That cycle's deadline has passed.", code: "deadline_passed")
    :cycle_not_open =>
      error.conflict("That isn't the next cycle that can change the day.", code: "cycle_not_open")
    :awaiting_confirmation => error.conflict(
      "Enter the confirmation of the day's last order first.",
      code: "awaiting_confirmation",
    )
    :already_flowed(least) => error.conflict(
      "Before that cycle takes effect, {describe(least)} will have flowed.",
      code: "already_flowed",
    )
    :over_limit(most) => error.conflict("The most is {describe(most)}.", code: "over_limit")
    :both_ways => error.conflict("No hour can both withdraw and inject.", code: "both_ways")
    :superseded => error.conflict("A later order has been placed for that day.", code: "superseded")
    :too_late_to_correct =>
      error.conflict("That order's gas has begun to flow.", code: "already_flowed")
  }
}

fn describe(supply: Supply) -> error.Sentence {
  "{supply.pipeline_dth} Dth from the pipeline, {supply.storage_dth} from storage and {supply.injection_dth} into it"
}
