# Gas Ordered and Gas Burned

An HTTP service on Postgres that tracks a power station's running imbalance with its gas pipeline. Operators enter generation plans and meter readings. Schedulers enter orders, settlements, heat content and contract terms. The service projects the surplus or shortfall, and recommends the orders, storage withdrawals and injections that would lower its cost before each day's next deadline.

## Running it
It needs Postgres 14 or later, and creates its own tables. With `DATABASE_URL` set to an empty database:

```sh
stet build
export ADMIN_TOKEN=$(openssl rand -hex 16)
tmp/main &
```

It listens on 127.0.0.1:8080, unless you set `HOST` and `PORT`. Once it's up, this sets up a station with North America's five cycles ([examples/terms.json](examples/terms.json)), plans a day and orders its gas:

```sh
api() { curl -sS -X "$2" "127.0.0.1:8080$3" -H "Authorization: Bearer $1" -H 'Content-Type: application/json' -d "${4-}"; echo; }
token() {
  id=$(api "$ADMIN_TOKEN" POST /accounts "{\"name\": \"$1\", \"role\": \"$2\"}" | jq .id)
  api "$ADMIN_TOKEN" POST "/accounts/$id/token" | jq -r .token
}
OLGA=$(token Olga operator) SAM=$(token Sam scheduler)

api "$SAM" PUT /contract '{"time_zone": "America/Chicago", "day_starts_at": "09:00", "first_day": "2040-01-16", "opening_imbalance_dth": 0}'
api "$SAM" PUT /terms/2040-01-16 @examples/terms.json
api "$OLGA" PUT /days/2040-01-16/plan "$(jq -n '{btu_per_kwh: 7000, hourly_mwh: [range(24) | 200]}')"

api "$SAM" GET /recommendations   # Order 33,600 Dth in the timely cycle, and save $158,640.
api "$SAM" POST /days/2040-01-16/orders '{"cycle": "timely", "pipeline_dth": 33600, "storage_dth": 0}'
api "$SAM" PUT /orders/1/confirmation '{"pipeline_dth": 33000, "storage_dth": 0}'
api "$SAM" GET '/imbalance?days=1'   # The pipeline cut the order, so the day closes at -600 Dth.
```

## Routes
Energy is in whole dekatherms (Dth), and volume in thousands of standard cubic feet (Mcf). A surplus is positive. A day's supply is its `pipeline_dth`, plus the `storage_dth` that it withdraws, minus the `injection_dth` that it stores. An injection that's left out is 0. `:day` is the date on which a gas day begins, and the day has 23 or 25 hours when the clocks change. Anyone who's signed in may read, but only an admin sees the accounts.

| Write | Who | Body | Read it back |
|-|-|-|-|
| `POST /accounts` | admin | `name`, `role` | `GET /accounts`, with each one's `id`, `name` and `role`, lowest id first |
| `POST /accounts/:id/token` | admin | None. It ends the last token that it gave that account, but never `ADMIN_TOKEN` | |
| `PUT /contract` | scheduler | As above | `GET /contract` |
| `PUT /terms/:day` | scheduler | See below. They hold from that day on | `GET /terms/:day` |
| `PUT /heat-content/:day` | scheduler | `btu_per_scf`, from that day on | `GET /heat-content/:day` |
| `POST /storage/adjustments` | scheduler | `dth` put into storage, or taken off if negative | `GET /storage` |
| `PUT /storage/capacity` | scheduler | `dth`, from 0 to a billion. Until it's set, there's no limit | The same |
| `POST /days/:day/orders` | scheduler | `cycle`, and the whole day's `pipeline_dth`, `storage_dth`, `injection_dth` and `stock_dth` | `GET /days/:day/orders`, with hourly flows and the next deadline |
| `PUT /orders/:id/confirmation` | scheduler | The three quantities that the pipeline confirmed | The same |
| `PUT /days/:day/settlement` | scheduler | The pipeline's final three quantities for the day | `GET /days/:day/settlement` |
| `PUT /days/:day/plan` | operator | `btu_per_kwh`, `hourly_mwh` | `GET /days/:day/plan` |
| `PUT /days/:day/readings/:hour` | operator | `volume_mcf` in that hour. The first is 1 | `GET /days/:day/readings` |

- **`GET /imbalance?from=DAY&days=7`** gives each day's opening imbalance, confirmed supply, burn, closing imbalance and penalty, and whether it's `settled`, from today by default. An hour's burn comes from its reading, or else from the plan. An hour with neither adds none, and is counted in its day's `unknown_hours`, or in `earlier_unknown_hours` if it's before the first day shown. Unless those are 0, the later balances may be too high.
- **`GET /recommendations`** gives each change's `orders`, ready to post, and the penalties and fees `without_change` and `with_change`. `with_earlier_changes` is the cost if those listed before it are made too. Every order is needed: leaving one out, and posting the rest as given, costs more than posting them all. `waiting` lists every day whose pending order can no longer be replaced, past days too, earliest first. Such a day gets no recommendation until its `order_id` is confirmed. `next_deadline` is the deadline that it would then be offered, and is left out if no cycle remains.
- **A report's `unadvised`** lists the days whose advice it withholds, earliest first. Each has a `day`, a `reason` and the `next_deadline` that its list of orders offers, which is left out if that offers none. A day may be `waiting` too.
  - The report stops before the first day with an unknown hour, and lists each day that would be in `days` if all burn were known, but isn't. The reason is `burn_unknown` if the day has an unknown hour itself, and otherwise `earlier_burn_unknown`. An unplanned day's deadline doesn't stretch `days`, so that reason can also mean that a later day's burn is unknown.
  - A day in `days` is listed with `stock_over_limit` if it's offered a cycle, but no allowed order would keep its stock. Its costs still count.
- **A settlement** takes the place of its day's orders in the imbalance, the recommendations and storage, so it's how a mistyped confirmation is mended. It's refused with `day_not_over` until the gas day has ended, then with `awaiting_confirmation` while the day has a pending order, and with `storage_short` or `storage_full` as below. It isn't held to the day's orders or the contract's limits, it may both withdraw and inject, and the day needn't have an order. It can be entered again, and the latest stands. The day's orders and hourly flows read as before. Even if the clock is set back, a settled day counts by its settlement and is offered no cycle, and an order for it is refused as it is after the day's end.
- **An injection** follows the same rules as the other two quantities, and may be more than both together, to store an older surplus. An order or a confirmation that both withdraws and injects more than will have flowed is refused with `both_ways`.
- **An order's `stock_dth`** is the part of its injection that's meant to build up stock. It's a whole number from 0 to `injection_dth`, is 0 if it's left out, and is always shown as ordered. Confirmations and settlements don't take it. A day's *stock* is its latest order's `stock_dth`, or that order's confirmed injection if it's less. A recommended order injects at least that, and has it as its own `stock_dth`. So a day gets no recommendation if a lowered limit allows no order that keeps its stock. The stock binds only the advice, and its injection's fee is still charged.
- **`GET /storage`** gives `stored_dth`: the adjustments, plus finished days' injections, minus their withdrawals. A day is *finished* once it has ended and has no pending order, and then counts by its settlement, or else by what's confirmed. Until then it holds the larger of its pending and confirmed withdrawal, and likewise of its injection. `available_dth` is what's stored minus the withdrawals that are held. If there's a `capacity_dth`, `room_dth` is that minus what's stored and the injections that are held. A write that would leave less than 0 available is refused with `storage_short`, and then one that would leave less than 0 room with `storage_full`.

An error has an `error` in words, and often a `code`, a `field` or a `day`. Send an `Idempotency-Key` header to retry a POST safely. `/healthz` is a readiness check, which doesn't ask the database.

### Terms
- `cycles` each have a `deadline` and a `flows_from`. Both are local times, on the calendar date that's `day` days from the gas day's.
- `max_pipeline_dth`, `max_storage_dth` and `max_injection_dth` limit a day's order.
- `storage_usd_per_dth` is the fee for a withdrawal, and `injection_usd_per_dth` for an injection. `intraday_usd_per_dth` is the fee for changing the pipeline's quantity from any hour but the day's first.
- While a pending order can be replaced, its intraday fee goes by the hour from which it flows itself, even if new terms have moved its cycle's. A recommended order's goes by the hour from which that would flow. So the same quantities may be recommended again. After such a move the search may miss a saving, though the costs that it shows are true.
- The injection's limit and fee are 0 if they're left out, so the example allows no injection.
- Each of the `penalties` charges `usd_per_dth` a day for the `daily` or `running` imbalance on its `side` (`surplus`, `shortfall` or `either`), beyond the larger of `tolerance_dth` and `tolerance_percent` of the day's burn. They add up, so a higher tier is one more penalty.

## What's checked
**Proved,** of the rules in src/core:
- An order is accepted only before its cycle's deadline, for hours that haven't begun, and for no less than will have flowed by then. It asks for no further gas beyond the contract's limits, and doesn't both withdraw and inject from then on. It replaces no order that's past its deadline, even if new terms have moved that. Any such order for the cycle that its day is offered passes these rules.
- Whatever the time, a settled day is offered no cycle, takes no order, and has its settlement as its supply in the projected cost.
- A confirmation passes these rules exactly when all of this holds. It's for the day's latest order. Each quantity is at least what flowed before that order, and at most the larger of the order and what stood before. It doesn't both withdraw and inject from then on, or correct gas that has begun to flow.
- A confirmation leaves the hours before its order takes effect as they were, and spreads the rest evenly. A correction changes no hour that has begun. A day's hours add up to its last confirmation, and none both withdraws and injects.
- Each closing imbalance is the opening one plus supply minus burn, and is the next day's opening one. A settled day's supply is its settlement.
- What's stored is the adjustments, plus finished days' injections, minus their withdrawals. Neither a day's end nor confirming a pending order leaves less gas available, or less room.
- A day's metered volume and its planned generation are each converted to the nearest dekatherm.
- Penalties, and the fees for withdrawing and injecting, are the amounts that the terms give. A penalty is never negative, and a day with no daily or running imbalance has none.
- The projected cost has a pending order's intraday fee exactly when its day is still offered a cycle, and that order flows from after the first hour. It has a recommended order's exactly when that would.
- A recommended order is for a day with a deadline still to come, and replaces no order that's past its deadline. Its quantities meet the rules for an order, above.
- A day's stock is its latest order's, or the confirmed injection if that's less, and no recommended order injects less than that. The same quantities have the same projected cost, whatever each day's stock.
- Of the days that a report would cover if all burn were known, it lists as `unadvised` each that it leaves out, and each that's offered a cycle whose limit is below its stock.
- A day with a pending order is `waiting` exactly when it's offered no cycle. Its `next_deadline` is the one that it's offered once that order is confirmed.
- A recommendation's `with_change` is the projected cost with its own orders, and `with_earlier_changes` is that with all the orders listed so far.
- All of the recommendations together change no day twice, and fit in storage's available gas and its room. They save as much as the search found, which isn't proved to be the most.
- Leaving any one order out of all the recommendations, and keeping the rest as they are, raises the projected cost.

It's also proved that no route saves an order or a confirmation unless those rules accepted its quantities in the same transaction, and that the route for settlements never writes to the orders. What passes those rules may still be refused for lack of gas or room in storage.

**The proofs stop** at the SQL, the clock, the time zone and the replies. They take as given the rows and the time that a route passes to the rules, and don't see what a statement writes. The projected cost covers only the report's `days`, usually a week, so advice that lowers it may raise a later day's penalties.

**Checked on every call:** a recommendation is only given if it lowers the projected cost, both alone and after those before it, and if its deadlines are still ahead once it's been worked out. A report is also worked out again if a deadline has changed its waiting days meanwhile, or an unadvised day's has passed.

**Checked by the database,** whichever route or program writes (src/database.stet):
- Storage is never overdrawn or overfilled, by orders, settlements, adjustments or a new capacity. It takes the days before `storage.today` to have ended. The server sets that date with each of those writes, and an import that withdraws its own injections may have to set it too.
- An order isn't dated at or after its deadline, and has no more stock than it injects. It's never deleted, and only its answer changes.
- No confirmation is corrected once its gas has begun to flow, or entered or corrected once a later order follows it.

The database does accept new order rows for hours that have begun, so that history can be imported, and doesn't check them against the gas that has flowed. One that takes gas back, or goes both ways, makes that day's orders unreadable, and recommendations too, from ten days before it until it ends.

**Only tested:**
- Loading and saving the right rows, writing the replies, and turning local times into gas days, deadlines and the hour from which an order flows. Drawn histories of orders, cuts, corrections, settlements, capacities and readings run against a plain model, with and without injections and stock, across both changes of the clocks. After each step the hourly flows, the imbalance and storage have to agree, and only a late first confirmation may have changed an hour that has begun.
- That a report's costs, and the penalties in `/imbalance`, are worked out from each day's own terms, burn and supply.
- That a day with a deadline to come is offered its next cycle, and has its pending order counted. That recommendations cover a day for at least the 24 hours before its deadline, if its burn and the earlier days' is known.
- That a pending order is recommended again if that avoids its fee. That leaving out needless orders gives up no saving, and that the rest still aim for balance.
- That a recommended order is taken right up to the deadline that's shown, and that all of a report's orders are taken in turn.
- That a recommended order has its day's stock as its `stock_dth`. That stock changes nothing in the imbalance, storage, or the quantities that the cost is projected from, and stops no later order or cut.
- When a day may be settled, that its latest settlement is the one that's used, and that recommendations start from it. Which refusal a settled day's order gets once the clock is set back.
- That a report finds every pending order, however far off its day, and lists those that wait, including all that are for days that have ended.
- Which days a report would cover if all burn were known, the reasons and order of those that it lists as `unadvised`, and that it lists no others.
- That a statement counts every unknown hour behind its balances.
- Roles, races and retries, and that the list of accounts is complete and shows no token.
- That the search finds the cheapest supply, or any saving at all. It's compared with trying every supply on small cases, of up to nine days where there are injections or stock. It can miss the cheapest where new terms leave a standing order out of bounds, or move the flow of a pending order's cycle. It never gives one day the stored gas or room that another day's order holds, even a pending one.
- Speed. With 27 years of hourly readings and the largest terms, recommendations took up to 2.7 seconds, and an order or a settlement about a tenth of one. With an order waiting on every day of the century, a report took under a second, or seven if each day had its own terms. Of 72 drawn sets of terms that needed storage every day, the slowest took over four seconds on a busy machine.
- Speed where the terms allow injections. On the same data, **the slowest report took 0.7 seconds,** with an order waiting on every day of the century. Of 100 drawn sets of the largest terms, the slowest took 0.3, and the search alone took at most 0.03 on 5,000 drawn outlooks. That was on a faster machine, where the report with no injections took 0.5.
- Speed with stock. On the same data, with stock on each of the outlook's nine days, a report took at most 0.7 seconds and an order 0.3, as they did without it on that machine.
