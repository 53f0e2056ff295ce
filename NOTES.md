# Notes

There are no open questions about the spec.

## Rules that must always hold
**Plans**

1. An order is served when its last item is done. An item is done when it has cooked and rested.
2. A plan is clean exactly when no station is ever overfull, no step starts until everything that goes into it is done, and no item waits beyond its limit.
3. Every fault in a plan can be seen on the timeline and is listed under it, even one that lasts a minute. A clean plan has nothing marked or listed as a fault.

**Orders**

4. Every item reaches the pass, by itself or through its next steps. Steps never go in a circle.
5. Every saved order has a clean plan that takes its best possible time, and none is faster.
6. An order is refused as impossible only if it has no clean plan. That refusal begins "No plan can be clean", and gives no false reason.
7. Only an order with steps or rests can be too tangled to check, and it's then neither called impossible nor given a time. The same order always gets the same answer.
8. Once a plan has been handed in, the order's stations and items never change, nor their rests and next steps, and the order stays where cooks can see it.
9. Only a trainer changes an order or writes a note.

**Attempts**

10. Only a cook hands in a plan, only in their own name, and only while the order is open. It has a start for every item.
11. A cook's attempts at an order are numbered from 1 without a gap, and none is ever changed or removed.
12. A note is on an attempt that exists, and belongs to that attempt's cook.
13. A cook's fastest clean plan is clean, and none of their clean attempts is faster.
14. A class best on a card is the time of a clean plan that the named cook handed in for that order, and nobody has handed in a faster clean one. A cook counts once in a tie, however many plans of that time they've handed in.

**What people see**

15. A cook sees classmates' plans for an order only after handing in a clean one for it themselves. Until then they can't even tell whether anyone has tried. After that they see only each classmate's fastest clean plan, for that order alone.
16. No cook or visitor is ever sent a draft, a note that was written to someone else, or anyone else's address.
17. The address that's shown with a person's name or results is their own, and reads as it's spelled. On every screen, nothing in a person's name changes how the text around it reads.

## Other rules that a user would notice
These are the ones that neither SPEC.md nor README.md gives.
- Waiting for exactly the limit is allowed.
- The clock starts at minute 0, when the order comes in, so a plan that stands idle for three minutes is three minutes slower.
- Food that's resting or waiting takes no room, so a station that's emptied at minute 5 can be filled again at minute 5.
- An item rests straight after cooking, and its wait counts from the end of its rest. It waits on the pass until the order is served, or else until its next step starts, and then it never reaches the pass.
- An item goes into the pass or one other item, and several may go into one. A step may start in the minute that they're all done. Moving one start moves no other.
- The verdict counts overfull stations, then steps that start too early, each once, and then items that wait too long. The list has a line for each item that a step starts ahead of, and the step's one mark runs until the last of them is done.
- An item whose next step started too early has no wait, and the walkthrough stops showing it once it's done.
- A timeline names each item's next step and that step's station, and what goes into it. The steps of one dish share a letter. An order without steps or rests says nothing about them.
- Renaming an item keeps its links, and removing one sends whatever went into it to the pass. If someone else's edit removes the item that a trainer has just chosen, the form isn't saved until they choose again.
- A refusal only names a station if the order has no steps or rests.
- In any window from 320 wide, each fault shows at least 3 pixels of its own color on every timeline, at its place, with nothing hiding it. So a short fault's mark may be wider than its minutes. The list of faults has the exact ones.
- In a light or a dark contrast theme, every timeline shows cooking, resting, waiting and each kind of fault, each unlike the others and like its swatch. The plan is in the theme's colors, and faults keep their own.
- No two of an order's stations, and no two of its items, have the same name.
- Cooks see their faults as they plan, before they hand in.
- While a start is blank or out of range, its field is marked and the plan can't be handed in. The timeline and the verdict go by the last start that fit.
- A plan needn't be clean to be handed in.
- A cook is told an order's best possible time once they have a clean plan. Only trainers see the app's own plan for it.
- On the card of an order that's open or closed, the class best is a line under the cook's result, such as "Class best: 20 min, by Bo". It links to the Class plans, keeps up as plans come in, and wraps inside the card.
- A class best says "by you" to a cook who has that time, and ends with the rest who have it, as in "and 1 other" or "and 2 others".
- If a classmate's name has the whole word "you" in it, in any case, a card calls them: a classmate named “you”. Class plans put such a name in those quotation marks, in the list and over the plan, and for trainers too. A cook's own name is never quoted. A word is a run of letters, accents and digits, and characters that can't be seen don't count.
- A closed order is just for practice. Closing it unlocks nothing, and it can be opened again.
- A copy's title ends in " (copy)" if that fits in a title's 60 characters, and is otherwise the same.
- A trainer is only offered the samples while there are no orders, not even drafts.
- A plan in progress starts with everything at minute 0. It's kept on the device, and nobody else sees it. Any change to it can be undone, until the page is reloaded or another browser tab changes it.
- An order or a note that a trainer hasn't saved is put back in its form when they return, unless they pressed Cancel. That includes an order that was stored without rests and next steps.
- Plans in progress and unsaved typing are erased from a device when their owner signs out or someone else signs in, and may be once the session has expired.
- An attempt has at most one note, which any trainer can rewrite, or remove by saving it blank. It's signed by the last trainer who changed its text.
- Names may repeat, and anyone may change theirs. So trainers see every cook's address with their name: in an order's Results, on the Class screen, and at the head of that cook's attempts. Class plans show only names.
- The People screen has each person's whole name, and their whole address on a line of its own under it.
- No name is refused for its characters, and it's saved as it was typed. It's shown in the direction of its own letters, without Unicode's direction controls, and with a space for each line break.
- In a table that's sorted by name, in either direction, equal names go by address from A to Z, whatever its case. "Find a cook" matches an address as well as a name.
- A long address wraps, so it doesn't stretch a phone's screen or crowd out the results. A table shows its first three lines. All of it is at the head of the cook's attempts, and under the pointer on the Class screen.
- The Class screen shows every title and result in full, and scrolls sideways if it has to. In a window 1,280 wide, an ordinary address such as annabel.martinez@example.com fits on one line, even with 12 orders.
- A cook who has been disabled or promoted leaves the Class screen, but stays in the results, with their address, and in the class plans and class bests of the orders that they tried.
