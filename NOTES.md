# Notes

## Rules that must always hold
1. A revision never changes gas that has already flowed. So a confirmation can't be corrected once its gas flows, or once a later order follows it, and a settlement changes no order and no hour's flow.
2. No order is taken, or recommended, for a deadline that has passed.
3. No order asks for more than the contract allows, and no hour both withdraws and injects.
4. Each day's closing imbalance is its opening one plus confirmed supply minus burn, in whole dekatherms, and the next day opens with it. Supply is pipeline gas plus withdrawal minus injection, and may be negative. A settled day's confirmed supply is its latest settlement.
5. No gas is lost or counted twice: what a finished day's injection takes from the imbalance is just what it adds to storage.
6. Storage is never overdrawn or overfilled, by an order, a settlement or any other write, whichever pending orders the pipeline confirms, cuts or refuses.
7. A recommended change always lowers the projected cost, whether it's made alone or after those listed before it. Each order's fee goes by its own flow time, and each settled day by its settlement.
8. A report's orders, taken together, save as much as the search found, and none can be left out at no cost. They're all accepted if they're posted in time and nothing else has changed.
9. No recommendation cuts into a day's stock. For the same three quantities, `stock_dth` changes nothing in the imbalance, storage or the projected cost.
10. A report lists every day that it passes over, whether that's to wait for a confirmation, for unknown burn or for stock.
11. Only operators enter plans and readings, and only schedulers enter orders, settlements, heat content and contract terms. Only an admin can list the accounts, and the list shows nothing of any token.

## Other rules
### The station and its accounts
- One database holds one station, with one meter and one pipeline contract.
- An account is never closed. Its access is ended by replacing its token, and it stays in the list. One that was added with a leaked `ADMIN_TOKEN` outlasts a change of that setting, until its own token is replaced.
- Gas days are in the years 2000 to 2099. Terms have at most 48 cycles and 12 penalties, and a statement 366 days. src/core/units.stet has each quantity's range. An imbalance past a billion Dth is reported as an error.

### Time
- A deadline has passed from its very moment.
- A local time that the clocks show twice means the first. One that they skip means an hour later. A zone whose clocks move by other than an hour is refused.
- A day's cycles can't change once one of its deadlines has passed. The time zone, the day's start and the first day can't change once there's a plan, a reading, an order or a settlement.
- If the server's clock is set back past a day's end, that day is unfinished again, unless it's settled. Should that leave too little gas or room for what's been ordered since, recommendations are refused as orders are, until the clock catches up.

### Orders and confirmations
- An order takes effect from the first whole hour at or after its cycle's flow time, and new terms don't move that hour. Where its gas doesn't spread evenly, the odd dekatherms go first.
- A pending order can't be replaced after its own deadline, even if new terms close its cycle later. Nor can it once they've closed that cycle earlier, dropped it, or left the day no cycle. The day then takes no order until that one is confirmed.
- Lowering a limit changes no standing order, and an order for just what has flowed is never over the limit.
- To record a refusal, confirm what stood before. The earlier order's injection then comes back, but its stock doesn't.
- A first confirmation may be entered after its gas has begun to flow, since it only records what the pipeline did. A correction has to be in time by both the server's clock and the database's.

### The books
- A reading is taken only once its hour has ended. Readings, plans, heat content, prices and the opening imbalance can be corrected at any time, and every later balance follows.
- A day's metered and planned burn are each rounded once, with a half going up. A tolerance in percent is rounded down. Dollars keep four places, and aren't rounded.
- An adjustment to storage doesn't affect the imbalance.
- A settlement can't be withdrawn, and can't be entered again while the clock is set back before its day's end.
- A settled day stays finished, even if a pending order is imported for it by SQL. That order is `waiting`, with no deadline.

### Recommendations
- The projected cost leaves out the price of gas, since what's burned is paid for whichever day it's ordered on.
- Among equally cheap choices, orders that needn't change are left alone, and those that do aim for a running imbalance of zero. If that still leaves a choice, they inject as little as they can.
- An order needn't change if leaving it out, alone or with the orders next to it, costs no more with the rest posted as given. A pending order that's worth placing again for its flow time counts as one that changes.
- When orders that only pay together make one recommendation, it also has any orders between them.
- Stock that will already have flowed is never over the limit. Otherwise other days may make up for a day that's `stock_over_limit`, and placing its order again with less stock brings its advice back.
- While recommendations are refused, the reply is just that error, with no waiting days.
- Nobody is alerted as a deadline nears. A scheduler, or a program of theirs, has to ask for a report.
