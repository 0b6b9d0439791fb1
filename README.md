# Use-By

A restaurant kitchen's container list. It carries use-by dates through splitting, mixing, freezing and thawing, and names the ingredient behind each date.

The chef lists foods and how long each keeps, fresh, frozen and thawed. Cooks record deliveries, split, mix, freeze and thaw them, and mark them used up or thrown out. A freezing or a thawing can be entered up to three days late, with its real day. The first screen says what to discard, what to use first, and which labels have the wrong food or date after a correction. Each container has a label to print, a history, and a list of all that was made from it. A waste report shows what was lost, and to which ingredient.

## Starting it

    ADMIN_EMAIL=you@example.com ADMIN_PASSWORD=a-long-password stet run --watch

Open http://127.0.0.1:8081 and sign in with those, as the manager. Give your name, set the time zone, list some foods, and invite the chefs and cooks from People, in the account menu. With no mail settings, each invitation's link is printed instead of sent. Managers can demote or disable each other.

    stet prove             # proves the claims
    stet test --scripts    # runs the tests, which need Node 22.15 or later, Chromium and Python 3
    stet accept            # records the saved types, after they change
    stet release           # writes a release of the server, with the page in it, to out/

## Two things to watch for

- **Set the time zone before the first entry.** The app takes entries without it, and counts days in UTC until then. A new zone leaves the days of earlier entries alone. So west of UTC, a listed mixture that's made in the evening, before the zone is set, keeps a day too long.
- **Press "Relabeled" whenever you rewrite a label.** Printing one doesn't tell the app. Without that press it goes by the old label, so if the correction is then undone, it won't warn you that the new one is wrong.

## What's proved and what's tested

NOTES.md has the rules. A container *counts* a delivery or a mixture if its date takes account of that one's limit, as it is in that container: fresh, frozen or thawed.

**Proved for every mutation,** and checked again as each is saved:

- Every gram that leaves a container is on record, and every gram that's poured into one left another. Food is only poured into a new container.
- A delivery or a mixture counts itself. A container also counts all that's counted by the containers that were poured into it, and nothing else. If it was filled by freezing or thawing, it counts them all as frozen or thawed on one day, and otherwise just as they were. A pour is only taken back along with the container that it filled. So the ingredient that's named for a container on the shelves is really in it.
- Every delivery is of a listed food, and every container has a label.
- Food that's past its last good day on the day of entry is never used, split, mixed, frozen or thawed.
- A freezing or a thawing is dated on its day of entry, or up to three days before, and that's never changed.
- Food is only frozen if nothing in it has been frozen or thawed before. Only frozen food is thawed, and it's never mixed.
- Once the day on which a mixture, a freezing or a thawing was entered is over, no cook undoes it.
- Containers, draws and corrections are signed with the account that made them and the real time, whichever day was chosen, and are never erased. Only its author or a chef takes an entry back.
- A new loss that's "Past its date" is saved with the delivery or mixture that sets its container's date, and that's never changed afterward.
- Only a chef or a manager changes the foods or the time zone.

**Proved of the code that does the job:**

- A container's date is the earliest limit that it counts. The ingredient that's named has that limit, and of several it's the first entered. So a mixture never outlasts an ingredient, whatever is corrected later.
- Unfrozen, a delivery's limit is its day plus the food's days, or the date on the pack if that's sooner. A mixture that's given a listed food's name has the day of mixing plus that food's days, and any other has no limit of its own. A food is saved with the days that the chef sent, frozen and thawed too, and retiring it changes neither its name nor its days.
- A frozen or thawed ingredient's limit follows the rules in NOTES.md, including those for one that arrived frozen, was frozen or thawed too late or for an earlier day, or has no days frozen.
- Whatever is corrected later, thawed food and all that's made from it have at most the days that the container had left when it was frozen, or its ordinary days if it arrived frozen. They count from the thawing, or from the freezing if a new time zone has put that later.
- An ingredient that was frozen for an earlier day has at most its ordinary days once it's thawed. They count from the thawing, or from its own first day if that's later.
- If a container was past its date when it was frozen or thawed, nothing that comes of that outlasts that date. Whatever gets any thawed food is thawed too, and so is never frozen.
- A freezing or a thawing moves just its grams into a new container of the same food, with the day and the new date that were sent. The server shows that date for that day. That the form sends the day that the cook chose is only tested. What stays behind counts what it did, and no other container changes.
- Recording or correcting a delivery saves the food, weight and dates that were sent, and changes no other container's row. A delivery is saved as frozen just when it was marked so, and no correction changes that. After a correction, nothing that counts that delivery outlasts the corrected limit that it has there.
- In a split, each portion holds what was asked for, is part of the same delivery or mixture as the container and has its date, and the container is lighter by exactly their sum. A mixture weighs what went into it, and each ingredient's container is lighter by its own grams. Neither changes any other container.
- A use or a loss takes just its grams from just its container, and taking it back returns them once. "Used up", "Thrown out" and taking back a container only work on the weight and the date that the cook saw. Taking back a container takes back all that was poured into it, and no other entry.
- A delivery, a correction, a split, a mix, a freezing, a thawing, a use, a loss and a take-back are each refused just when they should be. Two things there are only tested: that whoever made a container also signed its pours, and so may take it back, and that a fair new or edited food is accepted.
- Every container that holds anything is on the server's discard list if its day has passed, and otherwise on its use-first list. It's there once, with its weight, date and ingredient, and the soonest come first. No empty one is listed.
- The server gives a container's true date and ingredient when a delivery is recorded, on its own screen, and on each label to print, and says whether it's frozen or has anything thawed in it. A new label is taken to say that date, and its container's food.
- On the day's lists and on its own screen, the server marks a container as mislabeled just when its label names another food or date. "Relabeled" saves the food and the date that were sent, and changes no other label. That the page lists the marked ones that are in date, and names the old food, is only tested.
- A loss that has its blame saved is put down to that delivery's or mixture's present food. Adding those up for the waste report is only tested.
- A name can be given just when the account is called "Manager" and the new name doesn't read that way. That account then has it, can't give another, and no other's changes.
- When a mixture is forecast, its date is the earliest of its ingredients' limits and its own.
- Dividing evenly loses no gram.

**Where the proofs stop.** They take Stet's libraries and its store on trust, including that it makes one change at a time. They begin at a call's arguments and end at its result, so they don't cover the page. They say nothing of a call that panics, which saves nothing. They take as given which day it is in the kitchen, how text is trimmed, and which names read the same, which are only tested.

**Checked on every call:** no container is saved with more taken from it than it held, and no delivery is dated after the day it was recorded. Both are conditions on the container's type, so they cover any mutation that's added later. Two rules of the store are also checked and not proved: no label names an unlisted food, and only an account that's called "Manager" changes its own name.

**Checked by the compiler:** no change skips the rules' proofs, and none of the kitchen's routes looks up an account, which is where email addresses are kept. That no route gives an address away to a cook or a visitor is tested, by comparing its replies for two different addresses.

**Only tested:** everything that the page shows and sends, who may read what, who may invite and disable whom, that a chef can't rename someone who has joined, giving older labels their food at an upgrade, moving a container, the name that it's shown by, histories and the earlier day that they give, the list of what was made from a container, how long each part keeps, which freezing rule is given as the reason for a date, the words of a refusal, converting older containers at an upgrade, and the waste report's totals. The tests include people racing for one container, lost replies, crashes, midnight, and 17,000 containers and a frozen tonne in the built server. src/model.tests has four people work in the server and in a plain model, and compares their refusals, lists, wrong labels, histories, each part's date, and totals and blame of waste.

## Reading it

- src/ is the server. Start with records.stet for the data, shelf_life.stet for an ingredient's date, dates.stet for a container's, and state.stet for the rules. Each feature then has a file, with its claims at the top of each export and its tests beside it. freezer_safety.stet has what must never come of freezing, facts.stet has the terms that those claims share, and rule_lemmas.stet only helps the prover.
- site/src/ is the page, which starts in app.stet. share/ has what both sides use.
- No table is private, since everyone in the kitchen may see every row.

The page uses Stet's look, data tables, comboboxes, dialogs, menus, tabs, toasts and icons. It leaves these:

- tree_view, because food can reach a mixture by two ways, so what was made from a container isn't a tree.
- MultiSelect, because each of a mixture's ingredients needs a row for its weight.
- A data table for the day's lists and the history, which are read in one order and never searched or paged.
- A combobox for places, where the browser's own suggestions serve five forms from one list.

## Putting it online
Stet's pages are experimental, and `stet doc KNOWN.pages` lists their known bugs.

For a hosting service, run `stet release --verify --target x86_64-linux-gnu` and then `stet deploy docker`, which adds a Dockerfile and out/backup. Ship everything in out/, and give it these settings. `stet doc DEPLOY BACKUPS` has the rest.
- HOST=0.0.0.0 serves other machines, and PORT is 8080 by default. HOSTS lists the names that people call it by, separated by commas, such as notes.example.com or a router's nas.lan or nas.fritz.box. The server refuses any other, apart from an address or a local name such as localhost.
- STET_BEHIND_PROXY=https says that a proxy in front of it handles TLS. With no proxy, as on a local network, set it to `none`. Passwords and cookies then travel unencrypted.
- DATA is the folder that it saves in, which has to be on a disk that lasts. After the first start, set DATA_THERE=1, so that it won't start empty if that disk is missing. Back it up with `out/backup --from FOLDER --to NEW_FOLDER`, and never with cp. Do that before an upgrade, since an earlier release may refuse what this one saves.
- ADMIN_EMAIL and ADMIN_PASSWORD add a manager, who is called "Manager" until they give their name. Use an address that's yours, since its mail can reset the password. If no manager can sign in, a new address adds another.
- SMTP is the mail relay's HOST:PORT, and SMTP_LOGIN is user:password@HOST if it needs a login. MAIL_FROM is the sender's address, and SITE_URL is where a mail's links lead.
