# Reviews

## 2027-01-09, at ed382b8
One bug, in the drawing. No wrong verdict or best time, lost data, leak or panic was found.

### Bug: on a phone, a long order's timeline doesn't mark a station that's overfull for one minute
- **Input.** An order has an Oven and a Pan, each with room for 1, and the items below. A cook enters these starts in a window 390 wide.

  | Item | Station | Cooks | Rests | Can wait | Start |
  |-|-|-|-|-|-|
  | Roast | Oven | 120 | 30 | 20 | 0 |
  | Gravy | Pan | 15 | 0 | 15 | 126 |
  | Greens | Pan | 10 | 0 | 2 | 140 |

- **Right answer.** The Pan is marked as overfull from minute 140 to 141. SPEC.md has the timeline mark overloaded stations, and rule 14 in NOTES.md says that every fault is both marked and listed, even one of a minute.
- **What it did.** The Pan's line has no red at all. That minute is a white gap between two gray stretches, so the Pan looks empty just when it's overfull. The pale band behind the two bars is a sliver that can hardly be seen. The verdict and the list of faults are right. A second order, served at 219, did the same at 390 wide, and had its red mark at 1,280. Both were seen in Chromium's screenshots.

### For the owner to decide
1. **Some ordinary kinds of order are too tangled far more often than one time in a hundred.** NOTES.md doesn't say which mix of orders its limit is for, and README.md's table doesn't show these kinds. Each row is 1,000 random orders with 8, 2 and 2 items at three stations, one rest of 5 minutes, and no steps.

   | Room at each station | Cooking times | Can wait | Too tangled |
   |-|-|-|-|
   | 2 | 4, 6, 8 or 10 | 30 | 176 |
   | 1 to 4 | 4, 6, 8 or 10 | 20, 25 or 30 | 55 |
   | 2 | 4 to 10 | 30 | 14 |
   | 1 to 4 | 1 to 30 | 0 to 30 | 0 |

   For example, three stations have room for 2 each, and every item can wait 30. The first station's items cook for 4, 4, 4, 6, 6, 8, 8 and 10, the second's for 4 and 6, and the third's for 8 and 4. Its best time is 26. Give the third's 8-minute item a rest of 5, and it can't be saved, though 10, 10, 14, 20, 14, 18, 2, 0, 22, 20, 13, 22 is clean in 26. With waits of 20 it's solved again. Should the limit hold for each kind of order?
2. **A name can pass for "you".** Ann has 22 minutes and Bo has 20. He changes his name to "you", and her card says "Clean in 22 min" and "Class best: 20 min, by you".
3. **A copied plan counts like any other.** A cook who idled for 200 minutes in a clean plan was shown the class's fastest, handed that in unchanged, and then shared the class best. Anyone may join by default, so a stranger can do that too.
4. **A cook's first plan undoes a trainer's edit in progress.** The trainer had added an item when the plan came in. The row went, and only "Peas 3 20" was quoted, so the edit has to be typed again in a copy.
5. **A cook with no clean plan gets no class best,** though the ticket asks for one on each card. That's the open question in NOTES.md.

### What was tried
- **On the built server:** 1,500 small orders against a brute-force search, with steps, rests and starts near 240. A hunt for the slowest order without steps, which took 0.11 seconds. 500 hand-ins by six cooks, with two kills, against a separate model of best times, locks and class bests. The same plan eight times at once, 70 plans at once across the limit of 50, and malformed plans. Drafts and trainers' calls, as a cook and as a visitor. Joining or inviting over an invitation. A class of 30 with 18,000 attempts, where a list of orders and the Class screen's data each took 0.06 seconds.
- **On the page:** odd starts, undo, two tabs on one plan, full storage, and two cooks on one device. Unsaved notes and orders while other data changed, two trainers editing one order, the editor offline, and an order taken down in mid-plan. Sorting and searching, random presses, and screenshots at 390 and 1,280 wide.
- **Not tried:** data or drafts saved by an earlier release, a real mail relay, and what a reply's timing gives away.

## 2027-01-09, a second review, at b496b89
The code is the same as above, so that bug and those questions stand. This review looked where that one didn't, and found one more bug in the drawing. No wrong verdict or best time, lost data, leak or panic was found.

### Bug: in a high-contrast theme, the timeline has no bars, and a short fault has no mark
- **Input.** The browser uses forced colors, as it does under a Windows contrast theme. An order has an Oven and a Pan, each with room for 1, and the items below. A cook enters these starts in a window 1,280 wide.

  | Item | Station | Cooks | Can wait | Start |
  |-|-|-|-|-|
  | Chicken | Oven | 50 | 10 | 0 |
  | Greens | Pan | 2 | 1 | 46 |

- **Right answer.** The Greens have a bar from minute 46 to 48, and are marked as waiting too long from 49 to 50. SPEC.md has the app draw the timeline and mark food that waited too long, and rule 14 in NOTES.md says that every fault is both marked and listed, even one of a minute.
- **What it did.** The Greens' line is blank, with no bar, wait or mark. The Chicken's has only the figures "0–50", and the legend has no swatches. The verdict and the list of faults are right. In the duck sample with everything at 0, the bars, the long waits and the early steps are only floating figures, and an overfull station differs from a full one only by its figures. Both were seen in Chromium's screenshots, with `forced-colors: active` emulated, and not on Windows itself.

### For the owner to decide
1. **A trainer isn't told when an invitation can't be sent.** The relay refused one address with a 550, and couldn't take josé@example.com since it had no SMTPUTF8. Both invitations were reported as successes, and only the server's log said that it had given up. With invitations switched on, those cooks have no way in.
2. **A name can imitate someone else's line on the People screen, where roles are given out.** mallory@example.com takes the name "Odile (odile@example.com)", followed by U+202E, which reverses the text after it. The line then reads "Odile (odile@example.com)(moc.elpmaxe@yrollam)", beside "Make admin" and above the real Odile's.
3. **On a tablet, the Class screen still squeezes the Cook column.** With four orders in a window 820 wide, "ann@example.com" breaks before its last letter, and "Annabel Martinez" is cut to "Annabel Marti…". With five orders at 800 wide, that name and its address each fit on a line. The ticket only asks about 1,280.

### What was tried
- **Upgrades:** from builds of 788f2fe and cef8eac, with tabs left open. Attempts, notes, class plans, plans in progress and whatever unsaved typing each release kept all carried over.
- **Mail,** through a small relay on this machine: refused, deferred and hanging addresses among good ones, odd addresses, 30 people joining from one address, and a kill with mail waiting, which went out five minutes later.
- **Secrets:** a locked cook's live updates were silent when a classmate handed in or a draft was made. Their attempts and class plans took the same time, to 0.01 ms, at an order with 1,000 attempts as at one with none.
- **The solver:** 20,000 orders of 12 items, each built around a known clean plan, with times up to 120, and each solved again with its rows shuffled. None was called impossible or given a slower time, each pair agreed, and one was too tangled.
- **The server:** two admins demoting each other at once, and a promotion racing a hand-in, an edit and a delete, 200 times each. A build with invitations on, a second server on one folder, and a linked folder. A damaged journal stops it, and one that's cut short loses its end, as the log warns. With 60 cooks, 155 orders and 36,000 attempts, the Class screen was drawn in 2.5 seconds.
- **In Chromium, against the built server:** removing rows that have links, an unsaved order whose stations have changed meanwhile, two trainers on one note, typing during a slow save, a session that ends in mid-note, and Back after signing out. Dragging by touch, dark mode, and widths from 320 to 1,220.
- **Not tried:** `stet deploy docker`, its backup and the second check of `stet release --verify`, whose tools aren't installed here. Nor a relay with TLS or a login, or any browser but Chromium.
