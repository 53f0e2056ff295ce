# Reviews

## 2027-01-09, at ed382b8
One bug, in the drawing. No wrong verdict or best time, lost data, leak or panic was found.

### Bug: on a phone, a long order's timeline doesn't mark a station that's overfull for one minute
- **Input.** An order has an Oven and a Pan, each with room for 1, and the items below. A cook enters these starts in a window 390 wide.

  | Item | Station | Cooks | Rests | Can wait | Start |
  |-|-|-|-|-|-|
  | Roast | Oven | 120 | 30 | 20 | 0 |
  | Gravy | Pan | 15 | 0 | 15 | 126 |
  | Greens | Pan | 10 | 0 | 2 | 140 |

- **Right answer.** The Pan is marked as overfull from minute 140 to 141. SPEC.md has the timeline mark overloaded stations, and rule 14 in NOTES.md says that every fault is both marked and listed, even one of a minute.
- **What it did.** The Pan's line has no red at all. That minute is a white gap between two gray stretches, so the Pan looks empty just when it's overfull. The pale band behind the two bars is a sliver that can hardly be seen. The verdict and the list of faults are right. A second order, served at 219, did the same at 390 wide, and had its red mark at 1,280. Both were seen in Chromium's screenshots.

### For the owner to decide
1. **Some ordinary kinds of order are too tangled far more often than one time in a hundred.** NOTES.md doesn't say which mix of orders its limit is for, and README.md's table doesn't show these kinds. Each row is 1,000 random orders with 8, 2 and 2 items at three stations, one rest of 5 minutes, and no steps.

   | Room at each station | Cooking times | Can wait | Too tangled |
   |-|-|-|-|
   | 2 | 4, 6, 8 or 10 | 30 | 176 |
   | 1 to 4 | 4, 6, 8 or 10 | 20, 25 or 30 | 55 |
   | 2 | 4 to 10 | 30 | 14 |
   | 1 to 4 | 1 to 30 | 0 to 30 | 0 |

   For example, three stations have room for 2 each, and every item can wait 30. The first station's items cook for 4, 4, 4, 6, 6, 8, 8 and 10, the second's for 4 and 6, and the third's for 8 and 4. Its best time is 26. Give the third's 8-minute item a rest of 5, and it can't be saved, though 10, 10, 14, 20, 14, 18, 2, 0, 22, 20, 13, 22 is clean in 26. With waits of 20 it's solved again. Should the limit hold for each kind of order?
2. **A name can pass for "you".** Ann has 22 minutes and Bo has 20. He changes his name to "you", and her card says "Clean in 22 min" and "Class best: 20 min, by you".
3. **A copied plan counts like any other.** A cook who idled for 200 minutes in a clean plan was shown the class's fastest, handed that in unchanged, and then shared the class best. Anyone may join by default, so a stranger can do that too.
4. **A cook's first plan undoes a trainer's edit in progress.** The trainer had added an item when the plan came in. The row went, and only "Peas 3 20" was quoted, so the edit has to be typed again in a copy.
5. **A cook with no clean plan gets no class best,** though the ticket asks for one on each card. That's the open question in NOTES.md.

### What was tried
- **On the built server:** 1,500 small orders against a brute-force search, with steps, rests and starts near 240. A hunt for the slowest order without steps, which took 0.11 seconds. 500 hand-ins by six cooks, with two kills, against a separate model of best times, locks and class bests. The same plan eight times at once, 70 plans at once across the limit of 50, and malformed plans. Drafts and trainers' calls, as a cook and as a visitor. Joining or inviting over an invitation. A class of 30 with 18,000 attempts, where a list of orders and the Class screen's data each took 0.06 seconds.
- **On the page:** odd starts, undo, two tabs on one plan, full storage, and two cooks on one device. Unsaved notes and orders while other data changed, two trainers editing one order, the editor offline, and an order taken down in mid-plan. Sorting and searching, random presses, and screenshots at 390 and 1,280 wide.
- **Not tried:** data or drafts saved by an earlier release, a real mail relay, and what a reply's timing gives away.
