// Reads a report of recommendations as a client would. These types are kept apart from the
// server's, so that a change to the reply fails the tests.
import json { Json }
import server/scenarios { Reply, TestClient }
import ./core/samples { moment }
import ./core/units { Usd }

pub data Report is Json {
  as_of: Moment,
  days: List<Text>,
  projected: Cost,
  recommendations: List<Recommendation>,
  waiting: List<WaitingDay>,
  unadvised: List<UnadvisedDay>,
}

pub data Cost { penalties_usd: Usd, fees_usd: Usd, total_usd: Usd }

pub data Recommendation {
  orders: List<RecommendedOrder>,
  without_change: Cost,
  with_change: Cost,
  saving_usd: Usd,
  with_earlier_changes: Cost,
}

pub data RecommendedOrder { day: Text, deadline: Moment, replaces: Quantities, order: Order }
pub data Quantities { pipeline_dth: Int, storage_dth: Int, injection_dth: Int }

pub data Order is Json {
  cycle: Text,
  pipeline_dth: Int,
  storage_dth: Int,
  injection_dth: Int,
  stock_dth: Int,
}

pub data WaitingDay { day: Text, order_id: Int, next_deadline: Moment? }
pub data UnadvisedDay { day: Text, reason: Text, next_deadline: Moment? }

pub fn get_report(client: TestClient) -> Report {
  json.decode_strict<Report>(client.get("/recommendations").body)
}

pub fn Report.orders(self) -> List<RecommendedOrder> {
  @recommendations.flat_map(recommendation => recommendation.orders)
}

// Describes each recommended order, as in "2040-01-16 id1 [45000, 0, 5000] with stock 5000".
pub fn Report.advice(self) -> List<Text> { @orders().map(each => each.order.describe(each.day)) }

pub fn Order.gas(self) -> [Int; 3] { [@pipeline_dth, @storage_dth, @injection_dth] }

fn Order.describe(self, day: Str) -> Text {
  stock = if @stock_dth == 0 { "" } else { " with stock {@stock_dth}" }
  "{day} {@cycle} {@gas()}{stock}"
}

pub fn RecommendedOrder.post(self, scheduler: TestClient) -> Reply {
  scheduler.post("/days/{@day}/orders", json.encode(@order))
}

// Posts every recommended order. Each has to be taken just as it's shown.
pub fn Report.follow(self, scheduler: TestClient) {
  for each in @orders() {
    placed = each.post(scheduler)
    expect placed.status() == 201 and json.decode<Order>(placed.body) == each.order
  }
}

pub fn expect_no_advice(client: TestClient, projected_usd: Usd) {
  report = get_report(client)
  expect report.projected.total_usd == projected_usd
  expect report.recommendations == []
}

data Next { deadline: Moment }
data Offered is Json { next: Next? }

// The deadline that the day's list of orders offers, which a report has to agree with.
pub fn offered_deadline(client: TestClient, day: Str) -> Moment? {
  json.decode<Offered>(client.get("/days/{day}/orders").body).next?.deadline
}

// The day is in January 2040, and so is the deadline, such as 17T13:00.
pub fn listed_as(day: Int, reason: Str, deadline: Str) -> UnadvisedDay {
  UnadvisedDay {
    day: "2040-01-{day}",
    reason,
    next_deadline: moment("2040-01-{deadline}:00-06:00"),
  }
}

// How a report lists days of that month that have no plan, while their timely cycles are open.
pub fn unplanned(days: [Int]) -> List<UnadvisedDay> {
  days.map(day => listed_as(day, "burn_unknown", "{day - 1}T13:00"))
}
