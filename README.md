# Use-By

Use-By is a web app that keeps a restaurant kitchen's list of containers. One delivery soon becomes a dozen tubs, so the app carries its use-by date through splitting, mixing, freezing and thawing, and names the ingredient behind each date.

The chef lists foods and how long each keeps. Cooks record deliveries and what they do with them. The first screen, Today, says what to discard, what to use first, and which labels a correction has made wrong. Each container has a label to print, a history, and a list of all that was made from it. A waste report shows what was lost, and to which ingredient.

## Trying it

Start the server from this folder. The first build can take a minute or two.

    ADMIN_EMAIL=you@example.com ADMIN_PASSWORD=a-long-password stet run --watch

The dates below are for Monday, March 1, and yours will count from today.

1. Open http://127.0.0.1:8081, and sign in with that address and password. You're the manager.
2. Press "set the kitchen's time zone", choose yours, and press "Save".
3. Under **Foods**, add Cream, which keeps 5 days, and Dill, which keeps 3.
4. Under **Deliveries**, record 2 kg of Cream and then 0.2 kg of Dill. The app tells you what to write on each:

       Label it Cream #1, last good day Sat Mar 6
       Label it Dill #2, last good day Thu Mar 4

5. Under **Mix**, add 600 g of Cream #1 and 40 g of Dill #2. Name it Green sauce, and press "Record mixture". The screen for Green sauce #3 opens, and shows that it ends with the dill:

       Last good day   Thu Mar 4
       Because of      Dill #2, delivered Mar 1, keeps 3 days

6. Now suppose that the cream really came four days ago. Type 1 in "Go to #" and press Enter. Press "Correct", set "Delivered on" four days back, and press "Save".
7. Open Green sauce #3, under "Made from it". It has a new date, and a new ingredient to blame:

       Last good day   Tue Mar 2
       Because of      Cream #1, delivered Feb 25, keeps 5 days

   **Today** now lists both the cream and the sauce under "Relabel".

For a real kitchen, give your name, and invite the chefs and cooks from People, in the account menu. With no mail settings, each invitation's link is printed instead of sent. NOTES.md has the rest of the rules, including who may do what.

## Three things to watch for

- **Set the time zone before the first entry.** The app takes entries without it, and counts days in UTC until then. A new zone leaves the days of earlier entries alone. So west of UTC, a listed mixture that's made in the evening, before the zone is set, keeps a day too long. So does a delivery whose day is left alone.
- **Press "Relabeled" whenever you rewrite a label.** Printing one doesn't tell the app. Without that press it goes by the old label, so if the correction is then undone, it won't warn you that the new one is wrong.
- **Invitations from before the app saved their senders stay open,** even if whoever sent one is disabled or demoted. So after that upgrade, look under People, and delete or send again any that's marked "invited".

## Known limits

- **Some changes give food more time, and no chef is told.** Any cook's correction can take food off the discard list. So can a chef's change to a food, which leaves no record. Taking back a thawing makes the food frozen again. A mixture can be frozen for a day before it was mixed, and the form doesn't point that out.
- **Some slips can't be corrected.** A mixture has its own shelf life only if its name was listed when it was mixed, and "Aioli" isn't "Aïoli". To change its name, or a delivery's "Arrived frozen", you have to take it back and enter it again, after taking back all that came from it. Food that was frozen on its last evening can't be entered the next morning.
- **Names can mislead.** Renaming a food flags no label, even if it's now another food, and two people can have one name.
- **The forms have rough edges.** The mixing picker can't find a name with a # in it, so type the container's number or the words before the #. A half-entered mixture that began with "Mix with…" only comes back by that button on the same container. A delivery form that was touched before midnight keeps yesterday's day. On a phone, the Undo notices can cover the lists and the navigation bar.
- **A huge stock runs out of memory.** The day's lists were refused with 7,300 containers in stock that averaged 730 ingredients each.

## What's proved and what's tested

These are proved of the server, for every input:

- **Dates.** A container's date is the earliest of its ingredients' dates, and the ingredient that's named is really in it and ends on that day. So a mixture never outlasts an ingredient, and a correction reaches all that was made from the delivery. Food that's past its date is never used, split, mixed, frozen or thawed.
- **Freezing.** Frozen and thawed food is dated as NOTES.md says. A freezing or a thawing is saved with the day that was sent, gives the date that was confirmed, and revives no food that was past its date. Frozen food is never mixed, and nothing is frozen twice, leaving aside entries that were taken back. Clearing a food's days frozen and thawed, and changing no other days, makes no container last longer.
- **Weights.** Splitting, mixing, freezing, thawing, using and throwing out move just the grams that were asked for, and every gram that leaves a container is on record.
- **Lists.** Every container that holds food is on the discard list if its day has passed, and otherwise on the use-first list. It's marked as mislabeled just when its saved label has the wrong food or date. "Made from it" leaves out no container that still holds that food.
- **The record.** Every delivery, split, mixture, freezing, thawing, use, loss and correction is saved with its author and its time, and is never erased. Only its author, a chef or a manager takes an entry back, and only a chef or a manager changes the foods or the time zone.

It's checked on every call, and not proved, that nobody takes more than a container holds, and that no delivery is dated after the day it was recorded.

These are only tested:

- Everything that the page does, such as sending what the cook chose and showing what the server said.
- Which day it is in the kitchen, and which names read the same.
- Who may read what, who may invite or disable whom, and which invitations then end.
- Histories, searches, the waste report's totals, the rest of "Made from it", and the rule and the words that explain a date or a refusal.
- Opening data that an earlier release saved, and how long anything takes.

The proofs trust Stet's libraries and its store, including that it makes one change at a time. They say nothing of a call that panics, which saves nothing. The tests include cooks racing for one container, lost replies, crashes, midnight, a year's containers in the built server, and random work that's compared with a plain model.

## Working on it

    stet prove             # proves the claims
    stet test --scripts    # runs the tests, which need Node 22.15 or later, Chromium and Python 3
    stet accept            # records the saved types, after they change
    stet release           # writes a release of the server, with the page in it, to out/

- The server is in src/. Start with records.stet for the data, shelf_life.stet for an ingredient's date, dates.stet for a container's, and state.stet for the rules that every change has to pass. Each feature then has a file, with its claims at the top of each export and its tests beside it. freezer_safety.stet has what must never come of freezing, facts.stet has the terms that the claims share, and rule_lemmas.stet only helps the prover.
- The page is in site/src/, and starts in app.stet. share/ has what both sides use.
- The tests get their kitchens from src/helpers.tests, and their people from src/account_helpers.tests. The scripts in test/ load the built server, and slow/topped_up_bin.py is run by hand.
- No table is private, since everyone in the kitchen may see every row.

The page uses Stet's look, data tables, comboboxes, dialogs, menus, tabs, toasts and icons. It leaves these:

- tree_view, because food can reach a mixture by two ways, so what was made from a container isn't a tree.
- MultiSelect, because each of a mixture's ingredients needs a row for its weight.
- A data table for the day's lists and the history, which are read in one order and never searched or paged. Nor is "Made from it" a table, though it uses that part's page buttons.
- A combobox for places, where the browser's own suggestions serve five forms from one list.

## Putting it online

Stet's pages are experimental.

For a hosting service, run `stet release --verify --target x86_64-linux-gnu` and then `stet deploy docker`, which adds a Dockerfile and out/backup. Ship everything in out/, and give it these settings.

- HOST=0.0.0.0 serves other machines, and PORT is 8080 by default. HOSTS lists the names that people call it by, separated by commas, such as notes.example.com or a router's nas.lan or nas.fritz.box. The server refuses any other, apart from an address or a local name such as localhost.
- STET_BEHIND_PROXY=https says that a proxy in front of it handles TLS. With no proxy, as on a local network, set it to `none`. Passwords and cookies then travel unencrypted.
- DATA is the folder that it saves in, which has to be on a disk that lasts. After the first start, set DATA_THERE=1, so that it won't start empty if that disk is missing. Back it up with `out/backup --from FOLDER --to NEW_FOLDER`, and never with cp. Do that before an upgrade, since an earlier release may refuse what this one saves.
- ADMIN_EMAIL and ADMIN_PASSWORD add a manager, who is called "Manager" until they give their name. Use an address that's yours, since its mail can reset the password. If no manager can sign in, a new address adds another.
- SMTP is the mail relay's HOST:PORT, and SMTP_LOGIN is user:password@HOST if it needs a login. MAIL_FROM is the sender's address, and SITE_URL is where a mail's links lead.
