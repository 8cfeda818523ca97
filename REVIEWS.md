# Reviews

## 2027-01-08, of 4d01e48
One bug was found. Unless a case says otherwise, it has README.md's contract and examples/terms.json, dates are in January 2040, and no deadline has passed. Plans are at 7,000 Btu per kWh, and a *planned* day has 200 MWh in each hour, which burns 33,600 Dth. Orders are timely. Three quantities are pipeline, withdrawal and injection. Where a case injects, the limit is 10,000 and the fee is $0.10.

### Bug: after new terms move a pending order's flow time, the advice raises the cost
**Input.** Plan the 16th, order (33,600, 0, 0) and leave that pending. The projected cost is 0. Enter the terms again for the 16th, with timely's and evening's `flows_from` at 10:00 in place of 09:00. Ask for recommendations.

**Right answer.** A cost of 0, and no recommendation. New terms don't change the hour from which a standing order flows (NOTES.md), and the order still shows 09:00. That's the day's first hour, which has no intraday fee (README.md).

**What it did.** It projected $16,800 of fees, and recommended (31,920, 0, 0) to "save" $840. Posting that replaces the free order with one that flows from 10:00 and costs **$15,960**. Confirming the first order instead costs 0. SPEC.md says that a recommended change always lowers the cost.

It also goes wrong the other way. An order placed under the 10:00 terms projects its $16,800 fee. Enter the 09:00 terms, and the report shows 0 and recommends nothing, though the order still flows from 10:00. It should show the fee, and advise placing the order again.

### Gaps for the owner to decide
Each was seen, and is allowed by the rules as they're written.
1. **Advice can raise the penalties of planned days beyond its week.** With `max_pipeline_dth` 35,000, plan the 16th to the 25th, but the 23rd at 240 MWh. Confirm 33,600 a day, and 35,000 from the 20th. The advice cuts the 20th to 32,200 to save $3,000. Once that's confirmed, the ten days' penalties in `/imbalance` go from $9,608 to $13,928.
2. **A free withdrawal drains storage for no gain.** With `storage_usd_per_dth` 0, 50,000 stored and seven planned days with no orders, the advice withdraws 30,000. The pipeline alone would cost the same. Stock is only kept on the day that it's injected, so this would spend it before the cold spell.
3. **Gas that a pending order holds is never moved to the day that needs it.** With `storage_usd_per_dth` 0 and 10,000 stored, plan the 16th, and the 17th at 416 MWh. Leave (23,600, 10,000, 0) and (60,000, 0, 0) pending. The advice stops at $31,092. Yet (33,600, 0, 0) and then (60,000, 9,888, 0) are both taken at once, and cost 0.
4. **Stock over a lowered limit silences its day,** as NOTES.md asks. Confirm (38,600, 0, 5,000), all stock, and plan 250 MWh. Lowering `max_injection_dth` to 4,999 removes advice worth $31,800, and the report doesn't say why.
5. **A refused order loses the stock.** Plan the 16th, and confirm (38,600, 0, 5,000), all stock. Order (33,600, 0, 0), and record its refusal. The advice is to cancel the injection.
6. **A confirmation that leaves out `injection_dth` cuts it to 0,** and the stock with it. If it's entered once the gas flows, it can't be corrected, and the advice acts on a surplus that isn't there.
7. **The pipeline's true figures can be refused.** Settle a past day with 5,000 injected, and confirm a withdrawal of 5,000 for a coming one. Settling again at 4,990 is refused with `storage_short`.

Two gaps that the owner has already accepted are still there. After a lowered limit, the advice left $10,000 where $8,000 was possible. An imported order that takes back gas makes its day's orders and the report answer 500.

### What was tried, and held
All of this ran over HTTP, against the server and Postgres.
- 1,460 drawn stations, with days of up to four million Dth, a day under way, readings, cuts, pending orders, stock, and scarce gas and room. Burn, balances, penalties and storage matched a separate model, and the advice reached the optimum of a linear program with the same rules. Every recommended order kept its stock and was accepted, and together they cost what was shown.
- 847 more with lowered limits. Every recommended order kept its stock and was accepted.
- Misspelled, repeated, null and oversized fields, odd names, zones and times, and the last gas day.
- The days around both changes of the clocks, in five zones with five starts of the day. A deadline and a day's end passing on the real clock.
- A stranger and each role on every write. Races for the last gas and room, for one day's order, and between an order and a confirmation. One `Idempotency-Key` from 12 callers at once.
- Killing a server during 400 adjustments, and retrying them all. Each counted once.
- test/largest.py, whose slowest timed request took 0.9 seconds.

Setting the clock back, and losing the database, weren't tried.
