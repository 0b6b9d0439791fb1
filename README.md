# Use-By

A restaurant kitchen's container list. It carries use-by dates through splitting and mixing, and names the ingredient behind each date.

The chef lists foods and how long each keeps. Cooks record deliveries, split and mix them, and mark them used up or thrown out. The first screen says what to discard, what to use first, and which labels a correction has made wrong. Each container has a label to print, a history, and a list of all that was made from it. A waste report shows what was lost, and to which ingredient.

## Starting it

    ADMIN_EMAIL=you@example.com ADMIN_PASSWORD=a-long-password stet run --watch

Open http://127.0.0.1:8081 and sign in with those, as the manager. Set the time zone, list some foods, and invite the chefs and cooks from People, in the account menu. With no mail settings, each invitation's link is printed instead of sent. Managers can demote or disable each other.

    stet prove             # proves the claims
    stet test --scripts    # runs the tests, which need Node 22.15 or later, Chromium and Python 3
    stet accept            # records the saved types, after they change
    stet release           # writes a release of the server, with the page in it, to out/

## What's proved and what's tested

NOTES.md has the rules. The proofs take Stet's store on trust, including that it makes one change at a time.

**Proved for every mutation,** and checked again as each is saved:

- Every gram that leaves a container is on record, and every gram that's poured into one left another.
- When food is poured from one container to another, the second counts every delivery and mixture that the first does. That a delivery or a mixture counts itself is only tested.
- Food that's past its last good day is never used, split or mixed. Which day it is in the kitchen is only tested.
- Containers, draws and corrections are signed by whoever made them, and are never erased. Only its author or a chef takes an entry back.
- Only a chef or a manager changes the foods or the time zone.

**Proved of the code that does the job:**

- A container's date is the earliest limit among the deliveries and mixtures that it counts, and the one that's named has that limit. So a mixture never outlasts an ingredient, whatever is corrected later.
- A delivery's limit is its day plus the food's days, or the date on the pack if that's sooner. A listed mixture's own limit is only tested, and so is that a correction saves what was typed.
- If a split is accepted, each portion holds what was asked for and has the container's date, and the container is lighter by exactly their sum. An accepted mixture weighs what went into it. That a fair request is accepted is only tested.
- Dividing evenly loses no gram.
- The server puts each container on the shelves on the discard list if its day has passed, and otherwise on the use-first list. Finding those containers, and their order, is only tested.

**Checked on every call:** nobody takes more than a container holds, and no delivery is dated after the day it was recorded. Both are conditions on the container's type.

**Only tested:** everything that the page shows, who may read what, labels, the list of what was made from a container, and the waste report. The tests include cooks racing for one container, lost replies, crashes, midnight, a comparison with a plain model, and 17,000 containers in the built server.

## Reading it

- src/ is the server. Start with records.stet for the data, dates.stet for how a date is worked out, and state.stet for the rules. Each feature then has a file, with its tests beside it.
- site/src/ is the page, which starts in app.stet. share/ has what both sides use.
- No table is private, since everyone in the kitchen may see every row.

The page uses Stet's look, data tables, comboboxes, dialogs, menus, tabs, toasts and icons. It leaves these:

- tree_view, because food can reach a mixture by two ways, so what was made from a container isn't a tree.
- MultiSelect, because each of a mixture's ingredients needs a row for its weight.
- A data table for the day's lists and the history, which are read in one order and never searched or paged.
- A combobox for places, where the browser's own suggestions serve four forms from one list.

## Putting it online
Stet's pages are experimental, and `stet doc KNOWN.pages` lists their known bugs.

For a hosting service, run `stet release --verify --target x86_64-linux-gnu` and then `stet deploy docker`, which adds a Dockerfile and out/backup. Ship everything in out/, and give it these settings. `stet doc DEPLOY BACKUPS` has the rest.
- HOST=0.0.0.0 serves other machines, and PORT is 8080 by default. HOSTS lists the names that people call it by, separated by commas, such as notes.example.com or a router's nas.lan or nas.fritz.box. The server refuses any other, apart from an address or a local name such as localhost.
- STET_BEHIND_PROXY=https says that a proxy in front of it handles TLS. With no proxy, as on a local network, set it to `none`. Passwords and cookies then travel unencrypted.
- DATA is the folder that it saves in, which has to be on a disk that lasts. After the first start, set DATA_THERE=1, so that it won't start empty if that disk is missing. Back it up with `out/backup --from FOLDER --to NEW_FOLDER`, and never with cp.
- ADMIN_EMAIL and ADMIN_PASSWORD add a manager. Use an address that's yours, since its mail can reset the password. If no manager can sign in, a new address adds another.
- SMTP is the mail relay's HOST:PORT, and SMTP_LOGIN is user:password@HOST if it needs a login. MAIL_FROM is the sender's address, and SITE_URL is where a mail's links lead.
