# Notes

## Open questions about the spec
None.

## Who may see and do what
One server is one class. Anyone who can reach it may join as a cook, unless invitations are switched on.
- **A visitor** can sign in or join, and sees nothing else.
- **A cook** sees the orders that are open or closed, hands in plans for the open ones, and sees their own attempts, with the trainers' notes on them.
- **A trainer** writes, opens, closes and deletes orders, sees every cook's email address, attempts and fastest clean plan, and writes notes on attempts. They can invite and disable cooks. They can try an order, but don't hand in plans.
- **An admin** is a trainer who also gives out roles.

## Rules that must always hold
1. An order is served when its last item finishes.
2. A plan is clean only if no station is ever overfull and no item waits beyond its limit. Any such plan is clean.
3. A cook sees classmates' plans for an order only after handing in a clean one for it themselves. Until then they can't even tell whether anyone has tried. After that they see only each classmate's fastest clean plan, for that order alone.
4. A cook's fastest clean plan is clean, and none of their clean attempts is faster.
5. Only a cook hands in a plan, only in their own name, and only while the order is open. It has a start for every item.
6. An attempt is never changed or removed.
7. Once a plan has been handed in, the order's stations and items never change, and the order stays where cooks can see it.
8. Only a trainer changes an order or writes a note.
9. Every saved order has a clean plan, so nobody is set one that can't be done.
10. Cooks never see a draft, or a note that was written to someone else.
11. A cook's attempts at an order are numbered from 1, without a gap.
12. A note is on an attempt that exists, and belongs to that attempt's cook.
13. Some clean plan takes an order's best possible time, and none is faster. No order is refused as impossible if it has a clean plan.
14. Every fault in a plan is both marked on the timeline and listed under it, even a wait that's one minute too long. A clean plan has nothing marked or listed as a fault.
15. The address that a trainer sees is that of the cook whose results are beside it.
16. No cook or visitor is ever sent anyone else's address.

## Other rules that a user would notice
- Times are whole minutes. An item cooks for 1 to 120 and can wait for 0 to 120, and a plan starts it from minute 0 to 240. Waiting for exactly the limit is allowed.
- The clock starts at minute 0, when the order comes in, so a plan that stands idle for three minutes is three minutes slower.
- Finished food waits on the pass and takes no room, so a station that's emptied at minute 5 can be filled again at minute 5.
- An order has 1 to 6 stations, each with room for 1 to 12 items, and 1 to 12 items. No two of its stations, and no two of its items, have the same name.
- Cooks see their faults as they plan, before they hand in.
- While a start is blank or out of range, its field is marked and the plan can't be handed in. The timeline and the verdict go by the last start that fit.
- A plan needn't be clean to be handed in, but the same plan isn't taken twice from one cook.
- After 50 attempts at an order, a cook can only hand in a clean plan that beats their best.
- Of two clean plans that are equally fast, the earlier counts as a cook's fastest. Cooks with equal times share a rank, and whoever handed that plan in first is listed first.
- A cook is told an order's best possible time once they have a clean plan. Only trainers see the app's own plan for it.
- Closing an order unlocks nothing, and a closed order can be opened again.
- A plan in progress starts with everything at minute 0. It's kept on the device, and nobody else sees it. Any change to it can be undone, until the page is reloaded or another browser tab changes it.
- An order or a note that a trainer hasn't saved is put back in its form when they return, unless they pressed Cancel.
- Plans in progress and unsaved typing are erased from a device when their owner signs out or someone else signs in, and may be once the session has expired.
- An attempt has at most one note, which any trainer can rewrite, or remove by saving it blank.
- Names may repeat, and anyone may change theirs. So trainers see every cook's address with their name: in an order's Results, on the Class screen, and at the head of that cook's attempts. Class plans show only names.
- In a table that's sorted by name, in either direction, equal names go by address from A to Z, whatever its case. "Find a cook" matches an address as well as a name.
- A long address wraps, so it doesn't stretch a phone's screen or crowd out the results. A table shows its first three lines. All of it is at the head of the cook's attempts, and under the pointer on the Class screen.
- The Class screen has every order that isn't a draft, so closing one loses no results.
- A cook who has been disabled or promoted leaves the Class screen, but stays in the results, with their address, and in the class plans of the orders that they tried.
- A new order, or a copy, is saved as a draft. The sample orders are open at once.
- It doesn't matter that a cook could guess how many drafts there are, from how long the list of orders takes.
