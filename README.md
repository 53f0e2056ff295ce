# All Plates Up Together

Trainee line cooks choose when to start each part of a table's order, and see what would sit cooling or crowd the grill.

- **A cook** types each start or drags its bar, and the timeline marks overfull stations, steps that start too early and food that waits too long. They can walk through the plan a minute at a time, and hand it in. A clean plan unlocks their classmates' plans for that order, and puts the class's best time on its card.
- **A trainer** writes orders, and is shown as they type whether one can be done, and how fast. An item can rest after cooking, and go into another as its next step. They see each cook's attempts and fastest clean plan, and can leave a note on an attempt. Each cook's email address is under their name, to tell two Sams apart.

NOTES.md has the rules.

A classmate whose name has the word "you" in it is put in quotation marks, so that they can't pass for the cook who is reading. Letters that only look alike, such as a Cyrillic "о", aren't caught.

## When an order is too tangled
An order with steps or rests gets 25,000 tries of the search (`max_tries` in src/step_solver.stet). If those don't settle it, it's refused as too tangled to check. The limit is a count, so an order always gets the same answer, and using it all up took under 0.3 seconds where this was written. An order without steps or rests has no such limit.

The search first packs each station by itself, for a time that no plan can beat, and stops if it matches that. So it takes a very crowded station to use up the tries.

NOTES.md's limit of one in a hundred is checked for the kinds of order below, each by itself, and isn't promised for any other. The tests draw 500 of each, and these figures are from larger runs.

With eight, two and two items at three stations, room for 2 at each, waits of 30, no steps, and a rest of 5 on any one item:

| Cooking times drawn from | Too tangled |
|-|-|
| 5 and 10 | 0 of 20,000 |
| 4, 6, 8 and 10 | 0 of 20,000 |
| 4 to 10 | 0 of 20,000 |
| 6 and 10 | 0 of 20,000 |
| 3, 6 and 9 | 0 of 20,000 |

With 12 items, random steps and rests, times up to 30 minutes, and room for 1 to 4 at each station:

| Items at each station | Too tangled | The same, with all times in fives |
|-|-|-|
| At random among three | 0 of 2,000 | 0 of 2,000 |
| 4, 4 and 4 | 0 of 2,000 | 0 of 2,000 |
| 8, 2 and 2 | 0 of 2,000 | 0 of 2,000 |
| 8, 3 and 1 | 0 of 2,000 | 0 of 2,000 |

The tests also check items at random among four stations, and among six. The limit isn't checked for more crowded orders. With 10, 1 and 1 items, none of 2,000 was too tangled, in fives or not. With all 12 at one station, 2 were, and 5 in fives.

## Starting it

    ADMIN_EMAIL=you@example.com ADMIN_PASSWORD=a-long-password stet run --watch

Open http://127.0.0.1:8081, sign in as that admin, and load the sample orders. Cooks create their own accounts, with a code that's mailed to them, and `stet run` prints the mail. The server also starts with no settings, but then nobody can write an order. Admins make people trainers on the People screen, and can demote or disable each other.

`stet prove --thorough` and `stet test --thorough --scripts` check it. They need Node 22.15 or later, Python 3 and Chromium. Run `stet accept` after changing a saved type.

Start reading at share/schedule.stet, which judges a plan for both the page (site/) and the server (src/). src/state.stet has the saved data and its rules, and src/access.stet says who may see what. src/facts.stet has the words that claims about saved rows use, and src/proofs/ has the lemmas.

## What's proved
These rules are about the answers that the app gives and the data that it saves, and they trust Stet's store. Unless a rule says otherwise, it's only tested that a call isn't wrongly refused, and doesn't crash. How the page draws and words an answer is only tested too.

**Judging a plan** (share/schedule.stet, site/src/stretches.stet)
- An order is served when its last item has cooked and rested.
- A plan is called clean exactly when no station is overfull in any minute, no step starts before everything that goes into it has cooked and rested, and no item waits beyond its limit, on the pass or for its next step.
- An order without steps or rests is judged just as it was before they were added.
- The timeline and the list of faults are given just the minutes when a station is overfull, each with its real count of items. They're given no fault of any kind exactly when the plan is clean. That a mark can be seen is only tested.

**The best possible time** (src/plain_solver.stet, src/step_solver.stet, src/authoring.stet)
- No clean plan is faster than an order's best possible time, and an order that can be done is never called impossible. That some clean plan takes that time is checked on every save.
- An order without steps or rests is never too tangled, and solving it can't crash, short of running out of stack. Any other order may be refused as too tangled, even if it can be done. How often that happens, and how long solving takes, are only tested.
- If an order is refused because an item would have to start after minute 240, then more room at the stations wouldn't help. The wording of each refusal is only tested.
- Every order is saved with its true best time, and that's the time that's sent with the class's plans. The "Best possible" in a trainer's results, cards and stars is only tested. The time isn't worked out again for orders that an earlier release saved.

**Opening and closing** (src/authoring.stet)
- A new order or a copy is saved as a draft. Writing, copying or editing an order never opens or closes one, or shows one to cooks. That the order is saved as the trainer typed it is only tested.
- Opening or closing an order, or taking it back to a draft, gives it the status that was asked for, and changes no other order's.

**Attempts** (src/attempts.stet, src/access.stet, src/leaderboard.stet, src/notes.stet)
- A plan is saved as it was sent, and only if the order's stations and items are still those that its cook saw.
- A cook's first clean plan for an open order is never refused, unless its stations or items have changed meanwhile.
- A repeated plan is refused, and after 50 attempts so is any but a clean one that beats the cook's best. The check itself is proved. That a hand-in is checked against all the cook's earlier attempts is only tested.
- A cook's history at an order has all of their attempts and nobody else's, in order, each with its own note. The one that's called their fastest is clean, none is faster, and of two that tie it's the earlier. The count of attempts and the best time on a cook's card are right too.
- Saving a note changes the note on that attempt, and on no other. That it has the text that the trainer typed, and their name, is only tested.
- The class's plans go only to a trainer, or to a cook who has handed in a clean plan for that order. They're each cook's fastest clean plan and nothing more, fastest first and then earliest, and equal times share a rank. The names beside them, and which one is marked "(you)", are only tested.

**The class best on a card** (src/leaderboard.stet, src/orders.stet)
- A cook's card has one exactly when they have a clean plan for that order, and a trainer's never does. The list of cards is never refused to someone who is signed in.
- It's the time of a clean plan that the named cook handed in for that order, and nobody has handed in a faster clean one. The name is that cook's present one.
- It's marked as the cook's own exactly when they have that time. Otherwise it names whoever handed that time in first. Each other cook who has it is counted once.

**What trainers are sent** (src/progress.stet)
- In an order's results, on the Class screen and with one cook's attempts, the address is that of the cook whose results come with it. In both tables, the count of attempts and the best time are that cook's true ones.
- The Class screen is sent every order that isn't a draft, and no other.

**Secrets** (src/privacy.stet, src/main.stet)
- When a cook lists or opens orders, looks at their attempts or the class's plans, hands in a plan, or reads or changes their name, the reply or refusal gives away nothing about:
  - drafts, notes to others, or the app's own plan;
  - classmates' attempts, or the best possible time, at an order where they have no clean plan;
  - any of a classmate's attempts but their fastest clean one, even after that.
- That proof trusts the server to say who is calling. It doesn't cover email addresses, the live updates that keep a screen fresh, the calls for accounts or for trainers, or a new call until it's added there. The access test fails if cooks are given a call that it doesn't list.
- No code can look inside a saved attempt or note, except to give people their own, to answer a trainer, to work out the class's plans and class bests, or to check a save.

**Saved data** (src/state.stet). No mutation can break these, and each is also checked on every save:
- Only a trainer changes an order or writes a note.
- Only a cook hands in a plan, in their own name, for an open order, and with a start for each item.
- An attempt is never changed or removed.
- An order with attempts isn't deleted or taken back to a draft, and its stations and items don't change.
- A cook's attempts are numbered from 1 without a gap, and are owned by that cook. A note is on an attempt that exists, and is owned by that attempt's cook. The proofs about attempts and secrets rest on these, so a new release also checks them on all the saved rows, and won't start if one is false.

## What's checked as it runs
- That a saved order has a clean plan, and that a plan that's found for an order with steps or rests is clean, in the time that the search expects.
- That each next step is on the ticket, and that steps don't go in a circle. Finding a circle is only tested.
- That only a trainer sets someone else's name.
- That each cook in a trainer's table has an account, and so an address.

## What's only tested
- That cooks are refused the trainers' calls, and that no other route gives away a draft, a classmate's attempts, a note or anyone else's email address. Each scene is played with the secret and without it, and every route's replies are compared.
- Who is listed in the trainers' tables, under what name and in what order, the search, and the totals and stars.
- Everything that the page draws, including where the bars and marks fall on the axis, that the longest name and address fit, and that an ordinary address takes one line on the Class screen. That every fault is both marked and listed is compared with a plain count, for 30 plans with steps and 30 without.
- That no name changes how the text around it reads, or covers an address. test/names.py reads the letters as Chromium places them, for 24 odd names on eight screens. Which names are quoted for having "you" in them is only tested too.
- That each fault shows 3 pixels of its color and a clean plan has none, for 29 plans in windows from 320 wide (test/marks.py). That every timeline matches its legend in light and dark contrast themes (test/contrast.py). Both read Chromium's pixels, and its contrast themes are emulated.
- That an order that had a best time before the search packed each station still has it. That's compared with the bare search, for 1,000 orders. That the time is the same follows from the proofs, so what's only tested is that it isn't too tangled.
- That unsaved notes, edits and plans outlast an interruption, and that a trainer's are erased at sign-out.
- That orders left unsaved before there were steps are put back. site/src/old_drafts.stet rewrites what Stet stored for them, in a format that Stet doesn't document, so a new Stet may fail that test.
- That the editor answers within two seconds, and that checking or saving a tangled order holds up nobody else.
- That a cook's list of orders takes under a second with 30 cooks, 12 orders and 50 attempts by each at each. A class best isn't saved, so the list judges all those attempts again. That took 0.06 seconds where this was written, or 0.3 with plans as long as they can be, and 0.005 with five attempts each.
- Stale screens, lost replies, people acting at once, crashes and restarts.

Nothing checks what could be learned from how long a reply takes. NOTES.md has the one such leak that's known.

## Stet's parts
It uses the starter's look, data_table, tabs, menus, dialog, toasts, relative_time, avatar, icons, undo, and sortable's drag helper. These were left:
- sortable's lists, since a bar moves to a minute and not to a place in a list.
- data_table for the timeline and the lists of plans beside it, which are a drawing and its picker, and for the order form, whose rows are saved together as one draft.
- zoomable and panes, since a timeline always fits its width.
- combobox and range_slider, since a plain select holds six stations or twelve items, and the one slider has one thumb.

## Putting it online
Stet's pages are experimental.

**Switch on invitations first.** One server is one class, and anyone who can reach it may join. A stranger who solves an order would see the names of the cooks who have, and dozens of made-up accounts could slow the Class screen until they're disabled. So set `anyone_may_join` to `false` in share/joining.stet, before you build the release. Trainers then invite each cook on the People screen, which needs the mail settings below. Those who have already joined keep their accounts.

The release that added steps opens older data, but an older release can't open what it has saved, so take a backup before upgrading.

For a hosting service, run `stet release --verify --target x86_64-linux-gnu` and then `stet deploy docker`, which adds a Dockerfile and out/backup. Ship everything in out/, and give it these settings. `stet doc DEPLOY BACKUPS` has the rest.
- HOST=0.0.0.0 serves other machines, and PORT is 8080 by default. HOSTS lists the names that people call it by, separated by commas, such as notes.example.com or a router's nas.lan or nas.fritz.box. The server refuses any other, apart from an address or a local name such as localhost.
- STET_BEHIND_PROXY=https says that a proxy in front of it handles TLS. With no proxy, as on a local network, set it to `none`. Passwords and cookies then travel unencrypted.
- DATA is the folder that it saves in, which has to be on a disk that lasts. After the first start, set DATA_THERE=1, so that it won't start empty if that disk is missing. Back it up with `out/backup --from FOLDER --to NEW_FOLDER`, and never with cp.
- ADMIN_EMAIL and ADMIN_PASSWORD add an admin. Use an address that's yours, since its mail can reset the password. If no admin can sign in, a new address adds another.
- SMTP is the mail relay's HOST:PORT, and SMTP_LOGIN is user:password@HOST if it needs a login. MAIL_FROM is the sender's address, and SITE_URL is where a mail's links lead.
