# Use-By

A restaurant kitchen's container list. It carries use-by dates through splitting, mixing, freezing and thawing, and names the ingredient behind each date.

The chef lists foods and how long each keeps, fresh, frozen and thawed. Cooks record deliveries, split, mix, freeze and thaw them, and mark them used up or thrown out. A freezing or a thawing can be entered up to three days late, with its real day. The first screen says what to discard, what to use first, and which labels have the wrong food or date after a correction. Each container has a label to print, a history, and a list of all that was made from it. A waste report shows what was lost, and to which ingredient.

## Starting it

    ADMIN_EMAIL=you@example.com ADMIN_PASSWORD=a-long-password stet run --watch

Open http://127.0.0.1:8081 and sign in with those, as the manager. Give your name, set the time zone, list some foods, and invite the chefs and cooks from People, in the account menu. With no mail settings, each invitation's link is printed instead of sent. Managers can demote or disable each other, which ends the open invitations that the person could no longer give.

    stet prove             # proves the claims
    stet test --scripts    # runs the tests, which need Node 22.15 or later, Chromium and Python 3
    stet accept            # records the saved types, after they change
    stet release           # writes a release of the server, with the page in it, to out/

## Three things to watch for

- **Set the time zone before the first entry.** The app takes entries without it, and counts days in UTC until then. A new zone leaves the days of earlier entries alone. So west of UTC, a listed mixture that's made in the evening, before the zone is set, keeps a day too long. So does a delivery whose day is left alone.
- **Press "Relabeled" whenever you rewrite a label.** Printing one doesn't tell the app. Without that press it goes by the old label, so if the correction is then undone, it won't warn you that the new one is wrong.
- **Invitations from before the app saved their senders stay open,** even if whoever sent one is disabled or demoted. So after that upgrade, look under People, and delete or send again any that's marked "invited".

## What's proved and what's tested

NOTES.md has the rules in full. Here, a container's *ingredients* are all the deliveries and mixtures whose food is in it, including itself.

### Proved

**Dates**

- A container has all the ingredients of the food that went into it, and no others but itself. Nothing is added to it once it's made.
- Its date is the earliest of its ingredients' dates. The ingredient that's named is really in it and ends on that day, and of several it's the first entered. So a mixture never outlasts an ingredient, whatever is corrected later.
- An unfrozen delivery's date is its day of delivery plus its food's days, or the date on its pack if that's sooner. Every delivery is of a listed food.
- A mixture has days of its own only if its name was a listed food when it was mixed. They count from that day.
- The date that's forecast for a mixture is the earliest of its ingredients' and its own.
- A delivery or a correction is saved with the food, weight and dates that were sent. A correction reaches all that's made from that delivery, whether fresh, frozen or thawed, and rewrites no other entry.
- A food is saved with the days that the chef sent. Retiring it changes neither its name nor its days.
- Food that's past its date on the day of entry is never used, split, mixed, frozen or thawed.

**Freezing and thawing**

- Frozen and thawed ingredients are dated by the rules in NOTES.md.
- Clearing a food's days frozen and thawed makes no container last longer, if its ordinary days are left as they were. The cleared days are kept until it's given others.
- A freezing or a thawing is saved with the day that was sent, which is the day of entry or up to three days before, and is never changed. The new container has the date that the server gave for that day.
- Food that has been frozen or thawed is never frozen again, however it was split or mixed. An entry that was taken back doesn't count.
- Only frozen food is thawed, and frozen food is never mixed.
- Thawed food, and all that's made from it, has at most the days that it had left on the day that's saved for its freezing.
- Once thawed, an ingredient that arrived frozen, or was frozen for an earlier day, has at most its ordinary days.
- Both of those count from the thawing. If a correction or a new time zone has put the delivery, the mixing or the freezing after that, they may count from the later day.
- If food turns out to have been past its date when it was frozen or thawed, nothing that's made from it outlasts that date.
- A delivery is saved as frozen just when it was marked so, and no correction changes that.

**Weights**

- Every gram that leaves a container is on record, and every gram that's poured into one left another.
- Splitting, mixing, freezing, thawing, using and throwing out move just the grams that were asked for, and change no other container. Dividing evenly loses no gram.
- A portion has its container's food and date. What's frozen or thawed is still the same food, and what stays behind keeps its ingredients.
- Taking back a use or a loss returns its grams once. Taking back a container returns all that went into it, and undoes no other entry. One ingredient is never taken back out by itself.
- "Used up", "Thrown out" and taking back a container only work on the weight and the date that the cook saw.

**Lists, labels and waste**

- Every container that holds anything is on the server's discard list if its day has passed, and otherwise on its use-first list. It's there once, with its weight, date and ingredient, and the soonest come first. No empty one is listed.
- The server also gives the true date and ingredient, and says whether the food is frozen or thawed, for a new delivery, a container's screen and each label to print.
- The server lists a container under "Made from it" whenever it holds food and a chain of splits, mixtures, freezings or thawings leads to it, none of them taken back.
- Every container has a label, which is taken to say its true food and date when it's made. "Relabeled" saves the food and the date that were sent, for that label alone. That nothing else changes a label is only tested.
- On the day's lists and on its own screen, the server marks a container as mislabeled just when that saved food or date is wrong.
- A new loss that's "Past its date" is blamed for good on the ingredient that set the date then, and is put down to that one's present food.

**The record, and who may do what**

- Every delivery, split, mixture, freezing, thawing, use, loss and correction is saved with the account that made it and the real time, and is never erased. Moves, relabelings and changes to a food have no such record.
- Only its author, a chef or a manager takes an entry back. No cook takes back a mixture, a freezing or a thawing after its day of entry.
- Only a chef or a manager changes the foods or the time zone.
- An invitation's sender is only ever saved as the chef or manager who is making that change.
- Each kind of entry, and taking one back, is accepted just when the rules allow it. One step is only tested: that a cook who made a container counts as the author of what was poured into it, and so may take it back.
- An account that's called "Manager" can give its name once, if the new one doesn't read as "Manager". Nobody else's name changes.

The rules in src/state.stet, which include those on signatures, take-backs, old food and lost grams, are proved for any mutation that's added later too. They're also checked as each change is saved.

### Where the proofs stop

- **They cover the server, and not the page.** So it's only tested that a form sends what the cook chose or saw, such as the day of a thawing, and that a screen shows what the server said.
- **They go by the deliveries and the foods' days as they stand now.** Any cook's correction, or a chef's change to a food, can make a date later and take food off the discard list.
- They take as given which day it is in the kitchen, how text is trimmed, and which names read the same. Those are only tested.
- They trust Stet's libraries and its store, including that it makes one change at a time. They say nothing of how long a call takes, or of one that panics, which saves nothing.

### Checked, and not proved

**On every call:** nobody takes more than a container holds, no delivery is dated after the day it was recorded, no label names an unlisted food, and only an account that's called "Manager" changes its own name.

**By the compiler:** no change skips the rules' proofs, and none of the kitchen's routes looks up an account, which is where email addresses are kept.

### Only tested

- That disabling or demoting someone ends the invitations that they could no longer give, and no others. src/invitations_model.tests tries that on random work.
- Who may read what, who may invite and disable whom, that a chef can't rename someone who has joined, and that no reply gives an email address to a cook or a visitor.
- Histories, including the earlier day of a freezing or a thawing, and the waste report's totals and rows.
- The lists of deliveries, of emptied containers, and of how long each part keeps.
- The rest of "Made from it": that it lists no unrelated container, its order, and the count and the pages of its empty ones.
- The rule and the days that are given as the reason for a date, and the ingredient that's named before a freezing or a thawing is confirmed.
- The name that a container is shown by, the old food and date that are given for a wrong label, and the words of a refusal.
- That the page warns someone who leaves it just when a change hasn't been confirmed.
- Moving a container, that a fair new or edited food is accepted, and converting older containers and labels at an upgrade.

The tests include people racing for one container, lost replies, crashes, midnight, and 17,000 containers and a frozen tonne in the built server. test/recall.py times the server, but not a browser, on a delivery that has gone into 25,200 containers. slow/topped_up_bin.py, which is run by hand, does that for a bin that was topped up for a year. src/model.tests has four people work in the server and in a plain model, and compares their refusals, lists, wrong labels, histories, each part's date, and totals and blame of waste.

## Reading it

- src/ is the server. Start with records.stet for the data, shelf_life.stet for an ingredient's date, dates.stet for a container's, and state.stet for the rules. Each feature then has a file, with its claims at the top of each export and its tests beside it. freezer_safety.stet has what must never come of freezing, facts.stet has the terms that those claims share, and rule_lemmas.stet only helps the prover.
- site/src/ is the page, which starts in app.stet. share/ has what both sides use.
- No table is private, since everyone in the kitchen may see every row.

The page uses Stet's look, data tables, comboboxes, dialogs, menus, tabs, toasts and icons. It leaves these:

- tree_view, because food can reach a mixture by two ways, so what was made from a container isn't a tree.
- MultiSelect, because each of a mixture's ingredients needs a row for its weight.
- A data table for the day's lists and the history, which are read in one order and never searched or paged. Nor is "Made from it" a table, though it uses that part's page buttons.
- A combobox for places, where the browser's own suggestions serve five forms from one list.

## Putting it online
Stet's pages are experimental, and `stet doc KNOWN.pages` lists their known bugs.

For a hosting service, run `stet release --verify --target x86_64-linux-gnu` and then `stet deploy docker`, which adds a Dockerfile and out/backup. Ship everything in out/, and give it these settings. `stet doc DEPLOY BACKUPS` has the rest.
- HOST=0.0.0.0 serves other machines, and PORT is 8080 by default. HOSTS lists the names that people call it by, separated by commas, such as notes.example.com or a router's nas.lan or nas.fritz.box. The server refuses any other, apart from an address or a local name such as localhost.
- STET_BEHIND_PROXY=https says that a proxy in front of it handles TLS. With no proxy, as on a local network, set it to `none`. Passwords and cookies then travel unencrypted.
- DATA is the folder that it saves in, which has to be on a disk that lasts. After the first start, set DATA_THERE=1, so that it won't start empty if that disk is missing. Back it up with `out/backup --from FOLDER --to NEW_FOLDER`, and never with cp. Do that before an upgrade, since an earlier release may refuse what this one saves.
- ADMIN_EMAIL and ADMIN_PASSWORD add a manager, who is called "Manager" until they give their name. Use an address that's yours, since its mail can reset the password. If no manager can sign in, a new address adds another.
- SMTP is the mail relay's HOST:PORT, and SMTP_LOGIN is user:password@HOST if it needs a login. MAIL_FROM is the sender's address, and SITE_URL is where a mail's links lead.
