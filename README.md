# Gas Ordered and Gas Burned

A gas-fired power station has to tell its pipeline in advance how much gas it will take, and it never burns exactly that. The pipeline charges penalties for the difference. This HTTP service keeps track of that difference, projects what it will cost, and recommends the orders that would lower the cost while there's still time to place them. It keeps its data in Postgres.

*Operators* enter generation plans and meter readings. *Schedulers* enter orders, the pipeline's answers to them, and the contract. An *admin* adds their accounts.

## The words it uses
- A **dekatherm (Dth)** is a million Btu of energy, and all gas is counted in whole ones. Meters read volume, in thousands of standard cubic feet (Mcf), and the gas's **heat content** converts that to energy.
- A **gas day** begins at a fixed local time, such as 09:00, and is named by the date on which it begins. It has 23 or 25 hours when the clocks change.
- A day's **burn** is the gas that the station uses. An hour's burn comes from its meter reading, or else from the plan. An hour with neither is **unknown**.
- A day's **supply** is its gas from the pipeline, plus what it **withdraws** from storage, minus what it **injects** into storage.
- The **imbalance** is supply minus burn, so a surplus is positive. The *daily* imbalance is one day's, and the *running* one is carried from each day to the next.
- A **cycle** is one of the pipeline's chances to order for a day. It has a deadline, and a time from which its gas flows. A day is **offered** its next cycle, and only that one takes orders.
- An **order** gives a whole day's quantities. It's **pending** until a scheduler enters the pipeline's **confirmation**, which may be for less. Until its deadline, a new order can replace it.
- A **settlement** is the pipeline's final figures for a day that has ended.
- **Stock** is the part of an injection that's meant to build up storage, so the advice leaves it alone.
- The **terms** are the contract's cycles, limits, fees and penalties.

## Running it
It needs Postgres 14 or later, and creates its own tables. With `DATABASE_URL` set to an empty database, this builds and starts it:

```sh
stet build
export ADMIN_TOKEN=$(openssl rand -hex 16)
tmp/main &
```

It listens on 127.0.0.1:8080, unless you set `HOST` and `PORT`. Once it's up, the commands below set up a station with North America's five cycles ([examples/terms.json](examples/terms.json)), plan a day, and ask what to order. They need curl and jq.

```sh
api() { curl -sS -X "$2" "127.0.0.1:8080$3" -H "Authorization: Bearer $1" -H 'Content-Type: application/json' -d "${4-}"; echo; }
token() {
  id=$(api "$ADMIN_TOKEN" POST /accounts "{\"name\": \"$1\", \"role\": \"$2\"}" | jq .id)
  api "$ADMIN_TOKEN" POST "/accounts/$id/token" | jq -r .token
}
OLGA=$(token Olga operator) SAM=$(token Sam scheduler)

api "$SAM" PUT /contract '{"time_zone": "America/Chicago", "day_starts_at": "09:00", "first_day": "2040-01-16", "opening_imbalance_dth": 0}'
api "$SAM" PUT /terms/2040-01-16 @examples/terms.json
api "$OLGA" PUT /days/2040-01-16/plan "$(jq -n '{btu_per_kwh: 7000, hourly_mwh: [range(24) | 200]}')"

api "$SAM" GET /recommendations
```

The reply is a *report*. Here it has spacing added, and shows only the first of its six `unadvised` days. Its `as_of` is the time at which you ask.

```json
{
  "as_of": "2027-01-08T06:56:12.411805Z",
  "days": ["2040-01-16"],
  "projected": {"penalties_usd": 158640.0000, "fees_usd": 0.0000, "total_usd": 158640.0000},
  "recommendations": [{
    "orders": [{
      "day": "2040-01-16",
      "deadline": "2040-01-15T19:00:00.000Z",
      "replaces": {"pipeline_dth": 0, "storage_dth": 0, "injection_dth": 0},
      "order": {"cycle": "timely", "pipeline_dth": 33600, "storage_dth": 0, "injection_dth": 0, "stock_dth": 0}
    }],
    "without_change": {"penalties_usd": 158640.0000, "fees_usd": 0.0000, "total_usd": 158640.0000},
    "with_change": {"penalties_usd": 0.0000, "fees_usd": 0.0000, "total_usd": 0.0000},
    "saving_usd": 158640.0000,
    "with_earlier_changes": {"penalties_usd": 0.0000, "fees_usd": 0.0000, "total_usd": 0.0000}
  }],
  "waiting": [],
  "unadvised": [{"day": "2040-01-17", "reason": "burn_unknown", "next_deadline": "2040-01-16T19:00:00.000Z"}]
}
```

The plan burns 33,600 Dth, and nothing is ordered yet. That would cost $63,840 for the day's own shortfall and $94,800 for the running one, or $158,640 in all. The report recommends ordering 33,600 Dth in the cycle named timely, by 13:00 in Chicago on the 15th, which saves all of it. It has no advice for the later days, since they have no plans.

These commands place that order, record that the pipeline cut it to 33,000 Dth, and show that the day will then close at -600 Dth:

```sh
api "$SAM" POST /days/2040-01-16/orders '{"cycle": "timely", "pipeline_dth": 33600, "storage_dth": 0}'
api "$SAM" PUT /orders/1/confirmation '{"pipeline_dth": 33000, "storage_dth": 0}'
api "$SAM" GET '/imbalance?days=1'
```

## Reading a report
- **`days`** are the days that it covers. They're the seven from today, or from the contract's first day if that's later, and they go on to any later day whose next deadline is within 24 hours. They stop before the first day with an unknown hour. While today or an earlier day has one, the report is refused with `burn_unknown`.
- **`projected`** is what those days will cost if nothing changes, and each pending order is confirmed in full. It counts penalties, the fees for withdrawing and injecting, and the fees for intraday changes that can still be avoided.
- **`recommendations`** each have `orders` that are ready to post by their `deadline`, and say which expected quantities each one `replaces`. Most have one order, but orders that only pay together come as one recommendation. Every order is needed: leaving one out, and posting the rest as given, costs more than posting them all.
- **`without_change`** and **`with_change`** are the cost without and with that recommendation alone, and `saving_usd` is the difference. **`with_earlier_changes`** is the cost if those listed before it are made too.
- **`waiting`** lists every day whose pending order can no longer be replaced, past days too, earliest first. Such a day gets no recommendation until its `order_id` is confirmed. Its `next_deadline` is the one that it would then be offered, and is left out if no cycle remains.
- **`unadvised`** lists each day that would be in `days` if all burn were known but isn't, and each whose stock rules out any advice, earliest first. A day may be `waiting` too. Its `next_deadline` is the one that it's offered, and is left out if there's none. Its `reason` is one of these:
  - `burn_unknown` means that the day has an unknown hour itself.
  - `earlier_burn_unknown` means that another day's unknown hour keeps it out of `days`. That's usually an earlier day. It can also be a later one, since an unplanned day's deadline doesn't stretch `days`.
  - `stock_over_limit` means that the day is in `days` and is offered a cycle, but no allowed order would keep its stock. Its costs still count.

**If you skip a recommendation, ask for a new report** before you follow a later one. Each one lowers the cost alone, or after all of those before it. After only some of them, it may raise the cost.

## Routes
Anyone who's signed in may read, but only an admin sees the accounts. `:day` is a gas day's date. The *three quantities* are `pipeline_dth`, `storage_dth` for a withdrawal, and `injection_dth`, which is 0 if it's left out.

| Write | Who | Body | Read it back |
|-|-|-|-|
| `POST /accounts` | admin | `name`, `role` | `GET /accounts`, with each one's `id`, `name` and `role`, lowest id first |
| `POST /accounts/:id/token` | admin | None. It ends the last token that it gave that account, but never `ADMIN_TOKEN` | |
| `PUT /contract` | scheduler | As in the example | `GET /contract` |
| `PUT /terms/:day` | scheduler | See [Terms](#terms) | `GET /terms/:day` |
| `PUT /heat-content/:day` | scheduler | `btu_per_scf`, the energy in a standard cubic foot of gas | `GET /heat-content/:day` |
| `POST /storage/adjustments` | scheduler | `dth` put into storage, or taken off if negative | `GET /storage` |
| `PUT /storage/capacity` | scheduler | `dth`, from 0 to a billion. Until it's set, there's no limit | The same |
| `POST /days/:day/orders` | scheduler | `cycle`, and the whole day's `pipeline_dth`, `storage_dth`, `injection_dth` and `stock_dth` | `GET /days/:day/orders`, with hourly flows and the next deadline |
| `PUT /orders/:id/confirmation` | scheduler | The three quantities that the pipeline confirmed | The same |
| `PUT /days/:day/settlement` | scheduler | The pipeline's final three quantities for the day | `GET /days/:day/settlement` |
| `PUT /days/:day/plan` | operator | `btu_per_kwh`, `hourly_mwh` | `GET /days/:day/plan` |
| `PUT /days/:day/readings/:hour` | operator | `volume_mcf` in that hour. The first is 1 | `GET /days/:day/readings` |

An entry of terms or heat content holds from its day until the next entry's day, whichever of them was entered first.

An error has an `error` in words, and often a `code`, a `field` or a `day`. Send an `Idempotency-Key` header to retry a POST safely. `/healthz` is a readiness check, which doesn't ask the database.

### The imbalance
`GET /imbalance?from=DAY&days=7` gives a *statement*, from today by default. It has each day's opening imbalance, confirmed supply, burn, closing imbalance and penalty, and whether it's `settled`. A pending order doesn't count in it.

An unknown hour adds no burn. It's counted in its day's `unknown_hours`, or in `earlier_unknown_hours` if it's before the first day shown. Unless those are 0, the later balances may be too high.

### Settlements
A settlement takes the place of its day's orders in the imbalance, the recommendations and storage, so it's how a mistyped confirmation is mended. The day's orders and hourly flows read as before.
- It's refused with `day_not_over` until the gas day has ended, then with `awaiting_confirmation` while the day has a pending order, and with `storage_short` or `storage_full` as below.
- It isn't held to the day's orders or the contract's limits, it may both withdraw and inject, and the day needn't have an order.
- It can be entered again, and the latest stands.
- Even if the clock is set back, a settled day counts by its settlement and is offered no cycle, and an order for it is refused as it is after the day's end.

### Storage, injections and stock
`GET /storage` gives `stored_dth`, which is the adjustments, plus finished days' injections, minus their withdrawals. A day is *finished* once it has ended and has no pending order, and then counts by its settlement, or else by what's confirmed. Until then it *holds* the larger of its pending and confirmed withdrawal, and likewise of its injection.

`available_dth` is what's stored minus the withdrawals that are held. If there's a `capacity_dth`, `room_dth` is that minus what's stored and the injections that are held. A write that would leave less than 0 available is refused with `storage_short`, and then one that would leave less than 0 room with `storage_full`.

An injection follows the same rules as the other two quantities, and may be more than both together, to store an older surplus. An order or a confirmation that both withdraws and injects more than will have flowed is refused with `both_ways`.

An order's `stock_dth` is a whole number from 0 to its `injection_dth`. It's 0 if it's left out, and is always shown as ordered. Confirmations and settlements don't take it. A day's stock is its latest order's `stock_dth`, or that order's confirmed injection if it's less. A recommended order injects at least that, and has it as its own `stock_dth`. The stock binds only the advice, and its injection's fee is still charged.

### Terms
- `cycles` each have a `deadline` and a `flows_from`. Both are local times, on the calendar date that's `day` days from the gas day's.
- `max_pipeline_dth`, `max_storage_dth` and `max_injection_dth` limit a day's order.
- `storage_usd_per_dth` is the fee for a withdrawal, and `injection_usd_per_dth` for an injection. `intraday_usd_per_dth` is the fee for changing the pipeline's quantity from any hour but the day's first.
- While a pending order can be replaced, its intraday fee goes by the hour from which it flows itself, even if new terms have moved its cycle's. A recommended order's goes by the hour from which that would flow. So the same quantities may be recommended again.
- The injection's limit and fee are 0 if they're left out, so the example allows no injection.
- Each of the `penalties` charges `usd_per_dth` a day for the `daily` or `running` imbalance on its `side` (`surplus`, `shortfall` or `either`), beyond the larger of `tolerance_dth` and `tolerance_percent` of the day's burn. They add up, so a higher tier is one more penalty.

## Known limits
The costs in a report are true for the days that it covers, but its advice isn't always the best.
- The projected cost covers only the report's `days`, so advice that lowers it may raise a later day's penalties.
- The search may miss some or all of a saving after new terms leave a standing order out of bounds, or move the flow of a pending order's cycle.
- The advice never gives one day the stored gas or room that another day's order holds, even a pending one. You may do better by replacing that order first.
- Stored gas has no value in the projected cost. So if withdrawals are free, the advice may drain storage, stock and all, where the pipeline would cost the same.

Some entries are hard to put right.
- A confirmation that leaves out `injection_dth` cuts the injection to 0, and the stock with it. Once its gas flows it can't be corrected, so the advice acts on a surplus that isn't there until the day is settled.
- If the pipeline keeps an order that a smaller one has replaced, that can't be confirmed. It's refused with `superseded` for the first order, and `over_limit` for the second.
- A settlement with the pipeline's true figures is refused if storage can't cover it, as when a later order already withdraws what the day was thought to inject.
- Terms with a mistyped deadline are taken even if it's already past, and that day's cycles can't then be changed.
- No route lists the entries of terms or heat content, or removes one. To change something for all later days, enter it again for each later entry's day.

The build from before stock still starts on today's database, and advises canceling an injection that's all stock. Don't roll back to it, or run it beside this one.

## What's checked
A *proved* rule holds for every input, and `stet prove` checks it. A *tested* one has held on the cases that `stet test` tries.

The proofs are about the rules in src/core, and stop at the SQL, the clock, the time zone and the replies. They take as given the rows and the time that a route passes to the rules, and don't see what a statement writes.

### Proved
**Orders**
- An order is accepted only before its cycle's deadline, for hours that haven't begun, and for no less than will have flowed by then.
- It asks for no further gas beyond the contract's limits, and doesn't both withdraw and inject from then on.
- It replaces no order that's past its deadline, even if new terms have moved that.
- Any such order for the cycle that its day is offered passes these rules. It may still be refused for lack of gas or room in storage.
- Whatever the time, a settled day is offered no cycle and takes no order.

**Confirmations**
- A confirmation passes the rules exactly when all of this holds, though storage may still refuse a correction:
  - It's for the day's latest order.
  - Each quantity is at least what flowed before that order, and at most the larger of the order and what stood before.
  - It doesn't both withdraw and inject from then on, or correct gas that has begun to flow.
- It leaves the hours before its order takes effect as they were, and spreads the rest evenly. A correction changes no hour that has begun.
- A day's hours add up to its last confirmation, and none both withdraws and injects.

**The imbalance and storage**
- Each closing imbalance is the opening one plus supply minus burn, and is the next day's opening one. A settled day's supply is its settlement.
- A day's metered volume and its planned generation are each converted to the nearest dekatherm.
- What's stored is the adjustments, plus finished days' injections, minus their withdrawals.
- Neither a day's end nor confirming a pending order leaves less gas available, or less room.

**Costs**
- Penalties, and the fees for withdrawing and injecting, are the amounts that the terms give. A penalty is never negative, and a day with no daily or running imbalance has none.
- The projected cost has a pending order's intraday fee exactly when its day is still offered a cycle, and that order flows from after the first hour. It has a recommended order's exactly when that would flow from after the first hour.
- A settled day has its settlement as its supply in the projected cost.
- The same quantities have the same projected cost, whatever each day's stock.
- A recommendation's `with_change` is the projected cost with its own orders, and `with_earlier_changes` is that with all the orders listed so far.

**Recommendations**
- A recommended order is for a day with a deadline still to come, and replaces no order that's past its deadline. Its quantities meet the rules for an order, above.
- A day's stock is its latest order's, or the confirmed injection if that's less, and no recommended order injects less than that.
- All of the recommendations together change no day twice, and fit in storage's available gas and its room.
- They save as much as the search found, which isn't proved to be the most.
- Leaving any one order out of all the recommendations, and keeping the rest as they are, raises the projected cost.

**Days that get no advice**
- Of the days that a report would cover if all burn were known, it lists as `unadvised` each that it leaves out, and each that's offered a cycle whose limit is below its stock.
- A day with a pending order is `waiting` exactly when it's offered no cycle. Its `next_deadline` is the one that it's offered once that order is confirmed.

Two things are also proved of the routes. None saves an order or a confirmation unless the rules accepted its quantities in the same transaction, and the route for settlements never writes to the orders.

### Checked on every call
- A recommendation is only given if it lowers the projected cost, both alone and after those before it.
- A report is worked out again if, in the meantime, one of its orders' or unadvised days' deadlines has passed, or a deadline has changed its waiting days.

### Checked by the database
These hold whichever route or program writes (src/database.stet).
- Storage is never overdrawn or overfilled, by orders, settlements, adjustments or a new capacity. It takes the days before `storage.today` to have ended. The server sets that date with each of those writes, and an import that withdraws its own injections may have to set it too.
- An order isn't dated at or after its deadline, and has no more stock than it injects. It's never deleted, and only its answer changes.
- No confirmation is corrected once its gas has begun to flow, or entered or corrected once a later order follows it.

The database does accept new order rows for hours that have begun, so that history can be imported, and doesn't check them against the gas that has flowed. One that takes gas back, or goes both ways, makes that day's orders unreadable, and recommendations too, from ten days before it until it ends.

### Only tested
**The books**
- The routes load and save the right rows, write their replies correctly, and turn local times into gas days, deadlines and the hour from which an order flows.
- Drawn histories of orders, cuts, corrections, settlements, capacities and readings agree with a plain model after each step, in the hourly flows, the imbalance and storage. Only a late first confirmation changes an hour that has begun. They run with and without injections and stock, across both changes of the clocks.
- A statement counts every unknown hour behind its balances.
- A day is settled only when it may be, its latest settlement is the one that's used, and recommendations start from it. Once the clock is set back, its orders get the same refusals as before.
- Stock changes nothing in the imbalance, storage, or the quantities that the cost is projected from, and stops no later order or cut.

**Reports**
- A report's costs, and the penalties in `/imbalance`, come from each day's own terms, burn and supply.
- A day with a deadline to come is offered its next cycle, and has its pending order counted.
- A report covers the right days, and so covers a day for at least the 24 hours before its deadline, if its burn and the earlier days' is known.
- It lists `unadvised` days in order, with the right reasons, and lists no others.
- It finds every pending order, however far off its day, and lists those that wait, including all that are for days that have ended.
- A recommended order is taken right up to the deadline that's shown, and has its day's stock as its `stock_dth`. All of a report's orders are taken in turn.

**The search**
- It finds the cheapest orders, or any saving at all, apart from the known limits. It's compared with trying every supply on small cases, of up to nine days where there are injections or stock.
- A pending order is recommended again if that avoids its fee.
- Leaving out needless orders gives up no saving, and the rest still aim for balance.

**Callers**
- Each role can do only its own job, writes that race don't both take the same gas, and a retried order counts once.
- The list of accounts is complete, and shows no token.

## Speed
test/largest.py runs the built server with the largest terms, and 27 years of hourly readings and daily orders. It goes on to add settlements, injections, stock, and a waiting order for every day of the century. In three runs on a four-core Xeon with Postgres 15, in January 2027, the slowest report took 0.9 seconds, a year's statement 0.4, and an order or a settlement 0.3.
