# Reviews

## 2027-01-08, at b8481d9

I read the server and the page, and tried them in scenes and in the built server with Chromium. I found three bugs. None gives a wrong date, or loses a gram or an entry.

These all held:

- Freezing and thawing for an earlier day: the three-day limit, pack dates, later corrections, half-typed days, a lost reply, and midnight while offline.
- A stranger, a cook who calls a chef's routes, a disabled cook, a chef who changes others' invitations, and a repeated call.
- Two cooks thawing from one container on eight threads while the server was killed. A second server on the same data, a linked folder, and a log that was cut short, which is reported.
- Odd weights, years and time zones, mistyped foods, a half-entered mixture, and printing 41 labels.

### Bugs, worst first

1. **A delivery that has gone into many containers takes over half a minute to open.**
   - Input: list Flour and Yeast at 400 days, and record 20 kg of Yeast (#1) and 25 kg of Flour (#2). Then, 365 times: mix two 10 kg doughs from the flour bin and #1, split each into 40 and use those up, and top up the bin with a new delivery. Open #2.
   - Right: it opens in a second or two. Just one container that was made from it still holds food, and this is the screen for correcting or recalling a delivery.
   - Seen: it took 33 to 37 s on eight cores, of which the server took 13 to 15 s to list 30,295 containers under "Made from it". Opening "Correct" and typing one letter took 10 s more, and saving 16 s. Other callers weren't held up.
   - It needs no topping up. A bag of salt that had gone into 300 batches of 20 portions, all used up, took 5 s to open. At 1,200 batches it took 15 s, and at 2,400 it took 38 s.
2. **The waste report divides one mixture among its spellings.**
   - Input: make three mixtures of 300 g, called "House sauce", "house sauce" and "House&nbsp;&nbsp;sauce" (two spaces), which isn't a listed food. Throw them out, and 700 g of Cream too.
   - Right: "By food" begins with House sauce, at 900 g. NOTES.md says that such names are one name, "for a food and for a mixture".
   - Seen: Cream is first at 700 g, followed by three rows of 300 g, two of which look just the same. "Chef's dip" and "Chef’s dip" also get a row each.
3. **The mixing picker can't find a food by its name if that has a # in it.**
   - Input: list "Tomatoes #10 can", record a delivery of it, and type that name into "Add a container".
   - Right: the delivery is offered, since it's in date and has just that name.
   - Seen: "Nothing that's still good matches that." Typing only "Tomatoes" finds it.

### For the owner to decide

Each follows NOTES.md or README.md, and could hurt someone. I tried them all. The worst is first.

1. **Clearing a food's days frozen makes its thawed food last longer.** Butter keeps 20 days, and 5 once thawed. Some that came and was frozen on March 1, and thawed on March 2, is on the discard list on March 10. A chef who wants no more butter frozen clears both fields. That tub is then good through March 21, and a cook can use it. Should thawed food keep the shorter date?
2. **Any cook can take food off the discard list by a correction.** Thawed Salmon that had ended the day before got over a year when another cook corrected it to Flour, which can't be frozen. It's in the history, and no chef is told. Should a correction that brings food back need a chef?
3. **A mixture can be frozen for a day before it was mixed, and so gains days.** Dill butter was mixed on the dill's last day. Frozen for that day and thawed, it ended that day. Frozen for two days earlier and thawed, it had two more days. That's right if the mixing was entered late too, but the form doesn't point out that the day is before the mixing.
4. **A mixture that's made before its name is listed never gets that shelf life.** "Dough" kept its butter's 20 days after the chef had listed Dough at 1 day. The next batch got 1 day.
5. **Taking back a thawing makes the food frozen again.** A cook thawed Salmon for three days back, which went to the discard list, and then took that back. It had its 50 frozen days again. The ticket needs this to mend a wrong day, and it can't be told from refreezing.
6. **A printed label can be wrong with no warning.** If a delivery is corrected, its label is printed without pressing "Relabeled", and the correction is undone, the container isn't listed for relabeling.
7. **Entries from before the time zone is set can keep a day too long.** README.md warns of listed mixtures, but it's true of deliveries too, if their day is left alone. Cream that came at 7 pm on March 1 in Los Angeles ends on March 7, and not March 6.
8. **Food that was frozen on its last evening can't be entered the next morning,** so good food is thrown out. This is the first open question in NOTES.md.

One limit that I wouldn't expect a kitchen to meet: with 7,300 containers in stock at once, which had 730 ingredients each on average, the day's lists were refused for lack of memory.

## 2027-01-08, a second review, at 7c25111

The code is the same as above, so I looked where that review didn't, in scenes and in the built server with Chromium. I found one small bug, and no wrong date or lost entry.

These all held:

- Double clicks and double taps on the discard list, and a row that moves just before it's pressed.
- Weights with commas and points in six browser languages, two foods that differ only in an accent, and searches with a curly apostrophe.
- A half-typed delivery through a reload and Back. Lost replies to a delivery, a use, a split and a freezing. Two people editing one delivery or one food.
- A screen that's offline, or whose server is down, which says so. Another cook signing in over an open form. Eight screens left open.
- Inviting someone again, disabling them before they accept, and ADMIN_EMAIL naming an existing account, which gains nothing.
- Data that was saved by a build of 2e39fe6, from before the freezer, which opens with the same lists, histories and waste. The day in 598 time zones.
- A year of 30,000 containers: searches, the waste report and a restart each took under 2 s. With 2,000 in stock, each screen that I opened took at most 2.2 s.

I didn't try a release, out/backup or a real mail relay.

### Bug

1. **For ten seconds after "Used up" or "Thrown out", the page acts as if that hadn't been saved.**
   - Input: record a delivery of Cream, and press its "Used up" on the first screen. Once it says "Cream #1 is used up", and while Undo is still offered, reload the page or sign out.
   - Right: it reloads or signs out at once, with no warning. The entry is already saved, and the page has said so.
   - Seen: at a reload, the browser asks whether to leave, and the page then says "Your last change may not have been saved before you left. Please check." Signing out took 8 s, under "Please keep this page open while your changes are sent", and is otherwise done within a second. Nothing is lost, but it's a false alarm after the commonest press, in the words that are used for a real one.

### For the owner to decide

None breaks a rule in NOTES.md or README.md, and each could hurt someone. I tried them all. The worst is first.

1. **A manager who has been disabled can come back by an invitation that they sent earlier.** One invited a second address as a manager, and was then disabled. The link still worked, and that account signed in as a manager. A disabled chef's invitation to a cook still worked too. People lists open invitations, but not who sent them. Should disabling someone end theirs?
2. **A change to a food takes food off the discard list, and leaves no record.** A manager changed Salmon from 3 days to 30. Some that had ended two days before had 25 more, and a cook used it. It's listed for relabeling, but nothing says who changed the days, when, or from what. Should that be kept, as a correction is?
3. **A missing accent costs a mixture its shelf life.** With Aïoli listed at 1 day, a batch that was named "Aioli" got its garlic's 20 days. The form only says "not a listed food", and a mixture's name can't be corrected. Should it ask whether the listed food was meant?
4. **A wrong tick in "Arrived frozen" gives fresh Salmon 60 days, and is soon hard to undo.** The mark can't be corrected, and once another cook had used 100 g, the delivery couldn't be taken back. That use has to be taken back first, by its author or a chef, and then entered again.
5. **Renaming a food to another food flags no label.** After Cream was renamed "Almond cream", a tub that was labeled Cream was shown as Almond cream, and wasn't listed for relabeling. That suits a spelling, but not an allergen.
6. **Two people can have one name.** A second "Ann" was invited with no warning, and a history showed both as just "Ann". Neither name can be changed once they've joined.
7. **A delivery form that has been touched keeps yesterday's day.** Typing in Supplier before midnight and erasing it was enough, though an untouched form moves on. The next delivery then ends a day early, unless the cook notices the date.
8. **A half-entered mixture that began with "Mix with…" isn't put back under Mix.** It's only quoted there, under "These couldn't be put back", with Discard as the one choice. It does come back by "Mix with…" on the same container, but nothing says so.
9. **On a phone, the Undo notices cover the discard list and the navigation bar.** After six quick presses of "Thrown out", they hid every row but the first, and each Undo was in the same column as the "Thrown out" buttons.
