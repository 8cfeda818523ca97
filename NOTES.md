# Notes

## Open questions
SPEC.md is silent on these. Each says what the service does until the owner decides.
- **What is in "the projected cost"?** Penalties, storage withdrawal fees and fees for changing an order. The price of gas is left out, since what's burned is paid for whichever day it's ordered on.
- **May the pipeline's confirmation be entered after its gas has begun to flow?** Yes, once. The order was placed in time, and the confirmation only records what the pipeline did from that order's first hour. It can't be corrected after that hour has begun, so a typing mistake that's found later stays in the books.
- **Does an order count before it's confirmed?** Not in the imbalance. Recommendations assume that it will be confirmed in full, or they would ask for the same gas twice.

## Rules that must always hold
1. A revision never changes gas that has already flowed.
2. No order is taken, or recommended, for a deadline that has passed.
3. Each day's closing imbalance is its opening one plus confirmed supply minus burn, in whole dekatherms, and the next day opens with it.
4. A recommended change always lowers the projected cost, whether I make it alone or after those listed before it.
5. We never order more than the contract allows, or withdraw gas that isn't in storage.
6. Only operators enter plans and readings, and only schedulers enter orders, heat content and contract terms.
