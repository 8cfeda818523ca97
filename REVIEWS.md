# Reviews

## 2027-01-08, of 4d01e48
One bug was found. Unless a case says otherwise, it has README.md's contract and examples/terms.json, dates are in January 2040, and no deadline has passed. Plans are at 7,000 Btu per kWh, and a *planned* day has 200 MWh in each hour, which burns 33,600 Dth. Orders are timely. Three quantities are pipeline, withdrawal and injection. Where a case injects, the limit is 10,000 and the fee is $0.10.

### Bug: after new terms move a pending order's flow time, the advice raises the cost
**Input.** Plan the 16th, order (33,600, 0, 0) and leave that pending. The projected cost is 0. Enter the terms again for the 16th, with timely's and evening's `flows_from` at 10:00 in place of 09:00. Ask for recommendations.

**Right answer.** A cost of 0, and no recommendation. New terms don't change the hour from which a standing order flows (NOTES.md), and the order still shows 09:00. That's the day's first hour, which has no intraday fee (README.md).

**What it did.** It projected $16,800 of fees, and recommended (31,920, 0, 0) to "save" $840. Posting that replaces the free order with one that flows from 10:00 and costs **$15,960**. Confirming the first order instead costs 0. SPEC.md says that a recommended change always lowers the cost.

It also goes wrong the other way. An order placed under the 10:00 terms projects its $16,800 fee. Enter the 09:00 terms, and the report shows 0 and recommends nothing, though the order still flows from 10:00. It should show the fee, and advise placing the order again.

### Gaps for the owner to decide
Each was seen, and is allowed by the rules as they're written.
1. **Advice can raise the penalties of planned days beyond its week.** With `max_pipeline_dth` 35,000, plan the 16th to the 25th, but the 23rd at 240 MWh. Confirm 33,600 a day, and 35,000 from the 20th. The advice cuts the 20th to 32,200 to save $3,000. Once that's confirmed, the ten days' penalties in `/imbalance` go from $9,608 to $13,928.
2. **A free withdrawal drains storage for no gain.** With `storage_usd_per_dth` 0, 50,000 stored and seven planned days with no orders, the advice withdraws 30,000. The pipeline alone would cost the same. Stock is only kept on the day that it's injected, so this would spend it before the cold spell.
3. **Gas that a pending order holds is never moved to the day that needs it.** With `storage_usd_per_dth` 0 and 10,000 stored, plan the 16th, and the 17th at 416 MWh. Leave (23,600, 10,000, 0) and (60,000, 0, 0) pending. The advice stops at $31,092. Yet (33,600, 0, 0) and then (60,000, 9,888, 0) are both taken at once, and cost 0.
4. **Stock over a lowered limit silences its day,** as NOTES.md asks. Confirm (38,600, 0, 5,000), all stock, and plan 250 MWh. Lowering `max_injection_dth` to 4,999 removes advice worth $31,800, and the report doesn't say why.
5. **A refused order loses the stock.** Plan the 16th, and confirm (38,600, 0, 5,000), all stock. Order (33,600, 0, 0), and record its refusal. The advice is to cancel the injection.
6. **A confirmation that leaves out `injection_dth` cuts it to 0,** and the stock with it. If it's entered once the gas flows, it can't be corrected, and the advice acts on a surplus that isn't there.
7. **The pipeline's true figures can be refused.** Settle a past day with 5,000 injected, and confirm a withdrawal of 5,000 for a coming one. Settling again at 4,990 is refused with `storage_short`.

Two gaps that the owner has already accepted are still there. After a lowered limit, the advice left $10,000 where $8,000 was possible. An imported order that takes back gas makes its day's orders and the report answer 500.

### What was tried, and held
All of this ran over HTTP, against the server and Postgres.
- 1,460 drawn stations, with days of up to four million Dth, a day under way, readings, cuts, pending orders, stock, and scarce gas and room. Burn, balances, penalties and storage matched a separate model, and the advice reached the optimum of a linear program with the same rules. Every recommended order kept its stock and was accepted, and together they cost what was shown.
- 847 more with lowered limits. Every recommended order kept its stock and was accepted.
- Misspelled, repeated, null and oversized fields, odd names, zones and times, and the last gas day.
- The days around both changes of the clocks, in five zones with five starts of the day. A deadline and a day's end passing on the real clock.
- A stranger and each role on every write. Races for the last gas and room, for one day's order, and between an order and a confirmation. One `Idempotency-Key` from 12 callers at once.
- Killing a server during 400 adjustments, and retrying them all. Each counted once.
- test/largest.py, whose slowest timed request took 0.9 seconds.

Setting the clock back, and losing the database, weren't tried.

## 2027-01-08, of ae7161b
This looked where the review above didn't, and found two lesser bugs. The code is the same, so that review's bug and gaps still stand. Cases are written as they are there.

### Bug 1: the advice changes orders that needn't change
**Input.** Plan the 16th and the 17th. Order and confirm (32,600, 0, 0) for the 16th, which is within both tolerances. Leave the 17th with no order, and ask for recommendations.

**Right answer.** One recommendation, for the 17th. That order alone brings the cost to 0, and "among equally cheap choices, orders that needn't change are left alone" (NOTES.md).

**What it did.** It first recommended replacing the 16th's confirmed order with (33,600, 0, 0), to "save" $3,000, and then (33,600, 0, 0) for the 17th. Posting only the second leaves a cost of 0 and no recommendation. So the scheduler is sent to revise a good order, and to get it confirmed again, for nothing.

It's common. In 553 of 6,389 drawn stations, a recommended order could be left out at no cost.

### Bug 2: once the clock is set back, the advice ignores a settlement
This needs the server's clock to go back past the end of a settled day. It was seen in a test of the whole server, on a simulated clock.

**Input.** Plan the 16th and the 17th, and order and confirm 30,000 and 33,600 Dth. At 09:30 on the 17th, settle the 16th at (33,600, 0, 0). The projected cost is 0. Set the clock back to 18:30 on the 16th, and ask for recommendations.

**Right answer.** A cost of 0 and no recommendation, or else a refusal. A settlement takes the place of its day's orders in the recommendations (README.md), and `/imbalance` still shows the day as settled and closing at 0.

**What it did.** It projected $13,440 of penalties from the 30,000, and recommended an id3 order of (31,920, 0, 0) for the settled day. That order and its confirmation were taken, and changed the day's last 11 hourly flows.

### Gaps for the owner to decide
Each was seen.
1. **Skipping one recommendation can make a later one raise the cost.** Open at -5,000 Dth. Plan the 16th to the 18th at 200, 250 and 100 MWh, and confirm 33,600, 46,000 and 17,800. There are three recommendations, and each shows a saving. Skip the first, and post the second. Posting the third, which "saves" $320, then takes the cost from $12,320 to $15,000. NOTES.md's rule 4 allows that, but SPEC.md says "always", and the report gives no warning.
2. **Terms and heat content only hold until the next entry,** though README.md says "from that day on". Enter a new fee for the 20th, and then lower `max_pipeline_dth` to 30,000 from the 16th. An order of 33,600 is refused for the 19th, but taken for the 20th. No route lists the entries or removes one.
3. **A mistyped deadline can't be put right if it's already past.** At 09:00 on the 15th, enter the 16th's terms with timely closing at 01:00 in place of 13:00. They're taken. The right terms are then refused with `cycles_fixed`, and a timely order with `deadline_passed`.
4. **One unplanned day hides the advice for the planned days after it.** Plan the 16th and the 18th, and confirm the 16th's gas. At 08:00 on the 17th, five hours before the 18th's deadline, the report has a cost of 0 and no recommendation. Only its short list of `days` hints at why. With a plan of 0 for the 17th, it shows $158,640 to save.
5. **The pipeline can't be recorded as keeping a replaced order.** Order 33,600, and replace it with 30,000 while it's pending. If the pipeline keeps the first, confirming 33,600 is refused for that order with `superseded`, and for the second with `over_limit`. Confirming 30,000 brings advice to buy gas that's already coming.
6. **The build from before stock still runs on today's database,** and advises canceling an injection that's all stock. That matters in a rollback, or while both builds run. The build from before injections refuses to start.

### What was tried, and held
All of this ran over HTTP, against the server and Postgres.
- On those 6,389 stations, the projected cost matched a separate model before and after posting the advice, and no further advice followed.
- 5,112 more, with each day's own terms, extreme rates, lowered limits, stock, and scarce gas and room. The slowest report took 0.04 seconds.
- Cutting the database's connections at random, also at a commit, during 450 writes that were retried. Each counted once. With the database gone or silent, requests got 503, and the server recovered by itself.
- Upgrading from the builds before injections and before stock, with a retry across each upgrade. Restoring a dump, a database with another time zone and date style, and six servers starting at once on an empty one.
- A replaced token on a second server, one `Idempotency-Key` for two callers and for two requests, and days that start at a fraction of a second.
