# All Plates Up Together

Trainee line cooks choose when to start each part of a table's order, and see what would sit cooling or crowd the grill.

- **A cook** types each start or drags its bar, and the timeline marks overfull stations and food that waits too long. They can walk through the plan a minute at a time, and hand it in. A clean plan unlocks their classmates' plans for that order.
- **A trainer** writes orders, and is shown as they type whether one can be done, and how fast. They see each cook's attempts and fastest clean plan, and can leave a note on an attempt.

NOTES.md has the rules, and the questions that the brief left open.

## Starting it

    ADMIN_EMAIL=you@example.com ADMIN_PASSWORD=a-long-password stet run --watch

Open http://127.0.0.1:8081, sign in as that admin, and load the sample orders. Cooks create their own accounts, with a code that's mailed to them, and `stet run` prints the mail. The server also starts with no settings, but then nobody can write an order. Admins make people trainers on the People screen, and can demote or disable each other.

`stet prove --thorough` and `stet test --thorough --scripts` check it. They need Node 22.15 or later, Python 3 and Chromium. Run `stet accept` after changing a saved type.

Start reading at share/schedule.stet, which judges a plan for both the page (site/) and the server (src/). src/state.stet has the saved data and its rules, and src/access.stet says who may see what.

## What's proved
- An order is served when its last item finishes. A plan is called clean exactly when no station is overfull in any minute, and no item waits beyond its limit.
- Of the attempts that are found for a cook, the one that's picked as their fastest is clean, no clean one is faster, and one is picked if any is clean. Finding the attempts is only tested.
- The function that gives out the class's plans gives them only to a trainer, or to a cook who has a clean plan among the attempts that are found for them at that order. Only two functions in src/access.stet, and the store's rules, can look inside a saved attempt or note.
- A cook's first clean plan is never turned away as a repeat, or for the limit on attempts.
- No mutation can break these, and each is also checked on every save:
  - Only a trainer changes an order or writes a note.
  - Only a cook hands in a plan, in their own name, for an open order, and with a start for each item.
  - An attempt is never changed or removed.
  - An order with attempts isn't deleted or taken back to a draft, and its stations and items don't change.

That an order has a clean plan is checked each time one is saved.

## What's only tested
- That the "best possible" time really is, and that no order which can be done is refused. The search is compared with trying every plan, on small orders.
- That no reply gives away a draft, a classmate's attempts or a note. Each scene is played with the secret and without it, and the replies are compared.
- Ranks, totals, and everything that the page draws, including where the bars and marks fall on the axis.
- Stale screens, lost replies, people acting at once, crashes and restarts.

## Stet's parts
It uses the starter's look, data_table, tabs, menus, dialog, toasts, relative_time, avatar, icons, undo, and sortable's drag helper. These were left:
- sortable's lists, since a bar moves to a minute and not to a place in a list.
- data_table for the timeline and the lists of plans beside it, which are a drawing and its picker, and for the order form, whose rows are saved together as one draft.
- zoomable and panes, since a timeline always fits its width.
- combobox and range_slider, since a plain select holds six stations, and the one slider has one thumb.

## Putting it online
Stet's pages are experimental.

For a hosting service, run `stet release --verify --target x86_64-linux-gnu` and then `stet deploy docker`, which adds a Dockerfile and out/backup. Ship everything in out/, and give it these settings. `stet doc DEPLOY BACKUPS` has the rest.
- HOST=0.0.0.0 serves other machines, and PORT is 8080 by default. HOSTS lists the names that people call it by, separated by commas, such as notes.example.com or a router's nas.lan or nas.fritz.box. The server refuses any other, apart from an address or a local name such as localhost.
- STET_BEHIND_PROXY=https says that a proxy in front of it handles TLS. With no proxy, as on a local network, set it to `none`. Passwords and cookies then travel unencrypted.
- DATA is the folder that it saves in, which has to be on a disk that lasts. After the first start, set DATA_THERE=1, so that it won't start empty if that disk is missing. Back it up with `out/backup --from FOLDER --to NEW_FOLDER`, and never with cp.
- ADMIN_EMAIL and ADMIN_PASSWORD add an admin. Use an address that's yours, since its mail can reset the password. If no admin can sign in, a new address adds another.
- SMTP is the mail relay's HOST:PORT, and SMTP_LOGIN is user:password@HOST if it needs a login. MAIL_FROM is the sender's address, and SITE_URL is where a mail's links lead.
