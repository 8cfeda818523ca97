# Notes

## Rules that must always hold
1. A revision never changes gas that has already flowed. So a confirmation can't be corrected once its gas flows, or once a later order follows it, and a settlement changes no order and no hour's flow.
2. No order is taken, or recommended, for a deadline that has passed.
3. No order asks for more than the contract allows, and no hour both withdraws and injects.
4. Each day's closing imbalance is its opening one plus confirmed supply minus burn, in whole dekatherms, and the next day opens with it. Supply is pipeline gas plus withdrawal minus injection, and may be negative. A settled day's confirmed supply is its latest settlement.
5. No gas is lost or counted twice: what a finished day's injection takes from the imbalance is just what it adds to storage.
6. Storage is never overdrawn or overfilled, by an order, a settlement or any other write, whichever pending orders the pipeline confirms, cuts or refuses.
7. A recommended change always lowers the projected cost, whether it's made alone or after those listed before it. Each order's fee goes by its own flow time, and each settled day by its settlement.
8. A report's orders, taken together, save as much as the search found, and none can be left out at no cost. They're all accepted if they're posted in time and nothing else has changed.
9. No recommendation cuts into a day's stock. For the same three quantities, `stock_dth` changes nothing in the imbalance, storage or the projected cost.
10. A report lists every day that it passes over, whether that's to wait for a confirmation, for unknown burn or for stock.
11. Only operators enter plans and readings, and only schedulers enter orders, settlements, heat content and contract terms. Only an admin can list the accounts, and the list shows nothing of any token.

## Other rules
- One database holds one station, with one meter and one pipeline contract.
- An account is never closed. Its access is ended by replacing its token, and it stays in the list. One that was added with a leaked `ADMIN_TOKEN` outlasts a change of that setting, until its own token is replaced.
- Only a day's next cycle takes orders. A deadline has passed from its very moment.
- An order takes effect from the first whole hour at or after its cycle's flow time. What hasn't flowed is spread evenly over the remaining hours, with the odd dekatherms first.
- A local time that the clocks show twice means the first. One that they skip means an hour later. A zone whose clocks move by other than an hour is refused.
- A new order replaces the day's pending one until that one's deadline, or until new terms close its cycle earlier or drop it. After that, the confirmation has to be entered before the day gets another order or a recommendation. So if new terms close the cycle later, the deadline that's shown for the day is still the pending order's.
- A confirmation may be anything from what has flowed up to the larger of the order and what stood before. To record a refusal, confirm what stood before. A correction has to be in time by both the server's clock and the database's.
- A first confirmation may be entered after its gas has begun to flow, since it only records what the pipeline did from that order's first hour. A mistake that's found after that hour has begun is mended by settling the day.
- An order holds its storage gas, or its room, from when it's placed. What's been confirmed is only freed once a smaller order is confirmed, or the day is settled for less. An adjustment to storage doesn't affect the imbalance.
- If the server's clock is set back past a day's end, that day is unfinished again, unless it's settled. Should that leave too little gas or room for what's been ordered since, recommendations are refused as orders are, until the clock catches up.
- A settled day stays finished, even if a pending order is imported for it by SQL. That order is `waiting`, with no deadline. While the clock is set back before its end, the day can't be settled again.
- Lowering a limit changes no standing order, and an order for just what has flowed is never over the limit.
- A reading is taken only once its hour has ended. Readings, plans, heat content, prices and the opening imbalance can be corrected at any time, and every later balance follows. No day is ever locked.
- A day's cycles can't change once one of its deadlines has passed. The time zone, the day's start and the first day can't change once there's a plan, a reading, an order or a settlement.
- A day's metered and planned burn are each rounded once, with a half going up. A tolerance in percent is rounded down. Dollars keep four places, and aren't rounded.
- Recommendations are refused while today or an earlier day has an unknown hour, which is one with neither a reading nor a plan.
- Recommendations cover seven days from today, or from the contract's first day if that's later, and go on to any later day whose next deadline is within 24 hours. They stop before the first day with an unknown hour.
- A day also counts as waiting if new terms leave it no cycle in which to replace its pending order.
- Among equally cheap choices, orders that needn't change are left alone, and those that do aim for a running imbalance of zero. If that still leaves a choice, they inject as little as they can. An order needn't change if leaving it out, alone or with the orders next to it, costs no more with the rest posted as given.
- A pending order that's worth placing again for its flow time is one that changes, so it too aims for a running imbalance of zero.
- A recommendation's `replaces` is the three quantities that are expected to flow. It isn't an order, so it has no `stock_dth`.
- If the pipeline refuses an order, the stock of the one before it doesn't come back, though its injection does.
- Gas days are in the years 2000 to 2099. Terms have at most 48 cycles and 12 penalties, and a statement 366 days. src/core/units.stet has each quantity's range. An imbalance past a billion Dth is reported as an error.

### Decided by the owner
- The projected cost is penalties, storage withdrawal and injection fees, and fees for changing an order that can still be avoided. The price of gas is left out, since what's burned is paid for whichever day it's ordered on.
- Stored gas has no value in the projected cost, and the fee is charged on the whole injection. So recommendations only leave alone an injection that's meant to build up stock if its order says so, with `stock_dth`. That binds only the advice: a later order, or the pipeline, may still cut it.
- A day whose stock is over a lowered `max_injection_dth` gets no recommendation, unless that stock will already have flowed. Its costs still count, and other days may make up for it. Placing its order again with less stock brings its recommendations back.
- An unconfirmed order doesn't count in the imbalance. Recommendations assume that it will be confirmed in full, or they would ask for the same gas twice.
- A recommended change is usually one order. If one day's order only lowers the cost along with earlier or later days', they're one recommendation, with any orders between them and one cost for all.
- Recommendations may miss some or all of a saving after a limit is lowered below standing orders, or after new terms move the flow of a pending order's cycle.
- Nobody is alerted as a deadline nears. A scheduler, or a program of theirs, has to ask for recommendations.
- New terms don't change the hour from which a standing order flows. To take a new flow time, the order has to be placed again before its deadline.
- History may be imported by SQL. So a program that writes to the database can add an order for gas that has flowed, and a wrong one can't be deleted.
- While recommendations are refused, as for an unknown hour, the reply is just that error, with no waiting days. `GET /days/:day/orders` still shows a day's pending order.
- A settlement can be entered again, but not withdrawn. A day that's settled by mistake can be given its orders' figures back, but stays `settled`, and the calendar stays fixed.
