# All Plates Up Together

This is a web app in which trainee line cooks practice timing a table's order. A cook chooses the minute at which to start each item, and a timeline shows what would sit cooling or crowd the grill.

Each item cooks at a station that has room for only so many. It may then rest, and it may go into another item as its next step. The order is served when its last item is done. A plan is **clean** if no station is ever overfull, no step starts too early and no item waits beyond its limit.

One server is one class. A visitor can only sign in or join, and everyone else has one of three roles.
- **A cook** sees the orders that are open or closed, and hands in plans for the open ones. They can drag each bar, walk through a plan a minute at a time, and look back at their attempts and the notes on them. A clean plan unlocks their classmates' plans for that order, and puts the class's best time on its card.
- **A trainer** writes, opens, closes and deletes orders, and is shown as they type whether one can be done, and how fast. They see each cook's email address, attempts and fastest clean plan, and can leave a note on an attempt. They can invite and disable cooks. They can try an order, but they don't hand in plans.
- **An admin** is a trainer who also gives out roles, on the People screen. Admins can demote or disable each other.

## Try it
With Stet installed, start the server from this folder:

    ADMIN_EMAIL=chef@example.com ADMIN_PASSWORD=a-long-password stet run

Those two settings add the first admin, without whom nobody can write an order. The server saves everything in the folder data/, and Ctrl-C stops it. Once it prints `ready 8080`, do this:

1. Open http://127.0.0.1:8080, and sign in as `chef@example.com` with `a-long-password`.
2. Press **Load five sample orders**, which opens them to cooks. Then press **Sign out**.
3. Press **Create an account**. Enter `ann@example.com`, the name `Ann` and the password `another-long-password`, and press **Join**.
4. The server prints its mail instead of sending it. Find the code in the terminal, on the line under "Your code to join". Enter it, and press **Join** again.
5. Open **Steak frites for one**. Everything starts at minute 0, so the verdict is "2 items wait too long".
6. The Ribeye takes 9 minutes, so count back from that. Leave it at 0, start the Frites at 4, and start the Green beans at 6. The verdict changes to "Clean in 9 min".
7. Press **Hand in**, and you're told "Attempt 1 is in. Clean in 9 min." **Class plans** is now unlocked, and says "The best possible is 9 min. You've matched it."

To serve a real class, read [Putting it online](#putting-it-online).

## Limits
**Orders and plans**
- An order has 1 to 12 items, and 1 to 6 stations that each have room for 1 to 12.
- Times are whole minutes. An item cooks for 1 to 120, rests for 0 to 120 and can wait for 0 to 120. A plan starts it from minute 0 to 240, so an order that needs a later start can't be done.
- An order with steps or rests may be refused as [too tangled to check](#when-an-order-is-too-tangled), even if it can be done. It then can't be saved.
- A cook's first plan undoes a trainer's unsaved changes to that order's stations and items.
- After 50 attempts at an order, a cook can only hand in a clean plan that beats their best.
- A copied plan counts like any other, and can share the class best.

**People**
- Anyone who can reach the server may join, unless invitations are switched on. A stranger who solves an order would see the names of the cooks who have. Dozens of made-up accounts could slow the Class screen until they're disabled.
- A trainer isn't told when the mail relay refuses an invitation. Only the log says so.
- A cook could guess how many drafts there are from how long the list of orders takes, which is accepted. Nothing checks what else could be learned from how long a reply takes.

**The page**
- The names of stations and items are shown as typed, so one in Arabic can swap places with the figure after it.
- A classmate whose name has the word "you" in it is put in quotation marks, so that they can't pass for the reader. Letters that only look alike, such as a Cyrillic "о", aren't caught.
- On a tablet, with fewer than five orders, the Class screen can cut a name short or wrap an ordinary address.
- In a window 320 wide, a trainer's "Show the fastest plan" button can stick out a little.
- Stet's pages are experimental. This one has only been tried in Chromium, with its contrast themes emulated.

### When an order is too tangled
An order with steps or rests gets 25,000 tries of the search (`max_tries` in src/step_solver.stet), and is refused if those don't settle it. Using them all took under 0.3 seconds where this was written. It takes a very crowded station to use them up.

This must happen to under one in a hundred orders of each kind below, taking each kind by itself. That isn't promised for any other kind. All of them have 12 items, and the tests draw 500 of each.
- **A busy grill.** Three stations have eight, two and two items, and room for 2 each. Every item can wait 30, any one of them rests for 5, and there are no steps. The cooking times are drawn from one of five sets: 5 and 10; 4, 6, 8 and 10; 4 to 10; 6 and 10; or 3, 6 and 9. In larger runs, none of 20,000 from each set was refused.
- **Random steps and rests.** Times go up to 30 minutes, either freely or all in fives, and each station has room for 1 to 4. The items fall at random among three, four or six stations, or three stations have 4, 4 and 4 of them, or 8, 2 and 2, or 8, 3 and 1. In larger runs of the kinds with three stations, none of 2,000 of each was refused.

More crowded orders of that second sort were only measured. With 10, 1 and 1 items, none of 2,000 was refused. With all 12 at one station, 2 were, and 5 with times in fives.

## What's proved, and what's only tested
Stet's prover has shown that the main rules hold for every input. They cover how a plan is judged, each order's best time, whose results are whose, what's kept from cooks, and what can be saved.

The proofs are about the answers that the app gives and the data that it saves, and they trust Stet's store. How the page draws and words an answer is only tested. Unless a rule below says otherwise, it's also only tested that a call isn't wrongly refused, and doesn't crash.

### Judging a plan
These are proved, in share/schedule.stet and site/src/stretches.stet:
- An order is served when its last item has cooked and rested.
- A plan is called clean exactly when no station is overfull in any minute, no step starts before everything that goes into it has cooked and rested, and no item waits beyond its limit. With no steps or rests, only the stations' room and the waits on the pass count.
- The timeline and the list of faults are given just the minutes when a station is overfull, each with its real count of items. They're given no fault of any kind exactly when the plan is clean.

It's checked on every call that each next step is on the ticket, and that steps don't go in a circle. Finding a circle is only tested.

### The best possible time
These are proved, in src/plain_solver.stet, src/step_solver.stet, src/packing.stet and src/authoring.stet:
- No clean plan is faster than an order's best possible time, and an order that can be done is never called impossible.
- Every order is saved with that time, and it's the one that's sent with the class's plans. It isn't worked out again for orders that an earlier release saved.
- An order without steps or rests is never too tangled, and solving it can't crash, short of running out of stack.
- If the step solver finds that an item would have to start after minute 240, then more room at the stations wouldn't help.

It's checked on every save that some clean plan really takes the best possible time. The step solver also checks each plan that it finds.

It's only tested how long solving takes, how often an order is too tangled, and how each refusal is worded. So is the "Best possible" in a trainer's results, cards and stars.

### Opening and closing orders
These are proved, in src/authoring.stet:
- A new order or a copy is saved as a draft. Writing, copying or editing an order never opens or closes one, or shows one to cooks.
- Opening or closing an order, or taking it back to a draft, gives it the status that was asked for, and changes no other order's.

It's only tested that an order is saved as the trainer typed it.

### Attempts and notes
These are proved, in src/attempts.stet, src/access.stet and src/notes.stet:
- A plan is saved as it was sent, and only if the order's stations and items are still those that its cook saw.
- A cook's first clean plan for an open order is never refused, unless its stations or items have changed meanwhile.
- The check on a new plan refuses a repeat, and after 50 attempts it refuses any but a clean one that beats the cook's best.
- A cook's history at an order has all of their attempts and nobody else's, in order, each with its own note.
- The attempt that's called their fastest is clean, none is faster, and of two that tie it's the earlier. The count of attempts and the best time on a cook's card are right too.
- Saving a note changes the note on that attempt, and on no other.

It's only tested that a new plan is checked against all the cook's earlier attempts, and that a note has the trainer's text and name.

### Class plans and the class best
These are proved, in src/leaderboard.stet and src/orders.stet:
- The class's plans go only to a trainer, or to a cook who has handed in a clean plan for that order.
- They're each cook's fastest clean plan and nothing more, fastest first and then earliest, and equal times share a rank.
- A cook's card has a class best exactly when they have a clean plan for that order, and a trainer's never does. The list of cards is never refused to someone who is signed in.
- A class best is the time of a clean plan that the named cook handed in, and nobody has handed in a faster clean one. The name is that cook's present one.
- It's marked as the cook's own exactly when they have that time. Otherwise it names whoever handed that time in first. Each other cook who has it is counted once.

The names beside the class's plans, and which one is marked "(you)", are only tested.

### What trainers are sent
These are proved, in src/progress.stet:
- In an order's results, on the Class screen and with one cook's attempts, the address is that of the cook whose results come with it. In both tables, the count of attempts and the best time are that cook's true ones.
- The Class screen is sent every order that isn't a draft, and no other.

It's checked on every call that each cook in those tables has an account, and so an address. Who is listed, under what name and in what order is only tested, as are the search, the totals and the stars.

### Secrets
A cook can list and open orders, look at their attempts and the class's plans, hand in a plan, and read or change their name. It's proved, in src/privacy.stet, that no reply or refusal to those calls gives away:
- a draft, a note to someone else, or the app's own plan;
- classmates' attempts, or the best possible time, at an order where the cook has no clean plan;
- any of a classmate's attempts but their fastest clean one, even after that.

That proof trusts the server to say who is calling. It doesn't cover email addresses, the live updates that keep a screen fresh, the calls for accounts or for trainers, or a new call until it's added there.

The compiler also checks, by src/main.stet, that no code can look inside a saved attempt or note, except to give people their own, to answer a trainer, to work out the class's plans and class bests, or to check a save.

It's only tested that cooks are refused the trainers' calls, and that no other route gives away one of those secrets or anyone else's address. Each such scene is played with the secret and without it, and every route's replies are compared. The access test fails if cooks are given a call that it doesn't list.

### Saved data
It's proved, in src/state.stet, that no mutation can break these rules. Each is also checked on every save.
- Only a trainer changes an order or writes a note.
- Only a cook hands in a plan, in their own name, for an open order, and with a start for each item.
- An attempt is never changed or removed.
- An order with attempts isn't deleted or taken back to a draft, and its stations and items don't change.
- A cook's attempts are numbered from 1 without a gap, and are owned by that cook. A note is on an attempt that exists, and is owned by that attempt's cook.

The proofs about attempts and secrets rest on that last rule. So a new release checks it on all the saved rows, and won't start if it's false.

That only a trainer sets someone else's name is checked on every save, and isn't proved.

### Everything else is only tested
- **The drawing.** Scenes check where the bars and marks fall, and that the longest name and address fit. The marks and the list of faults are compared with a plain count, for 30 plans with steps and 30 without.
- **Colors.** test/marks.py reads Chromium's pixels for 29 plans, to see that each fault shows and that a clean plan has none. test/contrast.py compares every timeline with its legend, in light and dark contrast themes.
- **Names.** test/names.py checks that no name changes how the text around it reads, or covers an address, for 24 odd names on eight screens. Scenes check which names are quoted.
- **The step solver's shortcut.** For 1,000 orders, packing each station first costs the search no tries, and doesn't change its plan.
- **Unsaved work.** Notes, edits and plans outlast an interruption, and a trainer's are erased at sign-out. Orders that were left unsaved before there were steps are put back too. site/src/old_drafts.stet does that in a format that Stet doesn't document, so a new Stet may fail that test.
- **Speed.** The editor answers within two seconds, and neither checking an order nor saving it holds up anyone else. A cook's list of orders takes under a second with 30 cooks, 12 orders and 50 attempts by each at each. It judges all those attempts again, which took 0.06 seconds where this was written, or 0.3 with the longest plans.
- **Things going wrong.** Scenes cover stale screens, lost replies, people acting at once, crashes and restarts.

## Working on it
These two commands check everything. They need Node 22.15 or later, Python 3 and Chromium.

    stet prove --thorough
    stet test --thorough --scripts

When they're run as root, the scripts start Chromium without its sandbox, since it won't start otherwise.

Use `stet run --watch` while you edit, which serves the app at http://127.0.0.1:8081. Run `stet accept` after you change a saved type, or the code that judges a plan.

NOTES.md has the rules that aren't here, and AGENTS.md has the project's habits. Start reading the code at share/schedule.stet, which judges a plan for both the page (site/) and the server (src/). After that:
- src/state.stet has the saved data and its rules, and src/access.stet says who may see what.
- src/plain_solver.stet finds the best plan for an order without steps or rests, and src/step_solver.stet does the others. Both pack single stations with src/packing.stet.
- src/facts.stet has the words that claims about saved rows use, and src/proofs/ has the lemmas.

## Stet's parts
The page uses the starter's look, data_table, tabs, menus, dialog, toasts, relative_time, avatar, icons, undo, and sortable's drag helper. These were left:
- sortable's lists, since a bar moves to a minute and not to a place in a list.
- data_table for the timeline and the lists of plans beside it, which are a drawing and its picker, and for the order form, whose rows are saved together as one draft.
- zoomable and panes, since a timeline always fits its width.
- combobox and range_slider, since a plain select holds six stations or twelve items, and the one slider has one thumb.

## Putting it online
**Switch on invitations first,** or anyone who can reach the server may join. Set `anyone_may_join` to `false` in share/joining.stet, before you build the release. Trainers then invite each cook on the People screen, which needs the mail settings below. Those who have already joined keep their accounts.

Take a backup before you upgrade, since an older release may not open what a newer one has saved.

For a hosting service, run `stet release --verify --target x86_64-linux-gnu` and then `stet deploy docker`, which adds a Dockerfile and out/backup. Ship everything in out/, and give it these settings. `stet doc DEPLOY BACKUPS` has the rest.
- HOST=0.0.0.0 serves other machines, and PORT is 8080 by default. HOSTS lists the names that people call it by, separated by commas, such as notes.example.com or a router's nas.lan or nas.fritz.box. The server refuses any other, apart from an address or a local name such as localhost.
- STET_BEHIND_PROXY=https says that a proxy in front of it handles TLS. With no proxy, as on a local network, set it to `none`. Passwords and cookies then travel unencrypted.
- DATA is the folder that it saves in, which has to be on a disk that lasts. After the first start, set DATA_THERE=1, so that it won't start empty if that disk is missing. Back it up with `out/backup --from FOLDER --to NEW_FOLDER`, and never with cp.
- ADMIN_EMAIL and ADMIN_PASSWORD add an admin. Use an address that's yours, since its mail can reset the password. If no admin can sign in, a new address adds another.
- SMTP is the mail relay's HOST:PORT, and SMTP_LOGIN is user:password@HOST if it needs a login. MAIL_FROM is the sender's address, and SITE_URL is where a mail's links lead.
