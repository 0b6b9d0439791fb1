# Reviews

## 2027-01-08, at b8481d9

I read the server and the page, and tried them in scenes and in the built server with Chromium. I found three bugs. None gives a wrong date, or loses a gram or an entry.

These all held:

- Freezing and thawing for an earlier day: the three-day limit, pack dates, later corrections, half-typed days, a lost reply, and midnight while offline.
- A stranger, a cook who calls a chef's routes, a disabled cook, a chef who changes others' invitations, and a repeated call.
- Two cooks thawing from one container on eight threads while the server was killed. A second server on the same data, a linked folder, and a log that was cut short, which is reported.
- Odd weights, years and time zones, mistyped foods, a half-entered mixture, and printing 41 labels.

### Bugs, worst first

1. **A delivery that has gone into many containers takes over half a minute to open.**
   - Input: list Flour and Yeast at 400 days, and record 20 kg of Yeast (#1) and 25 kg of Flour (#2). Then, 365 times: mix two 10 kg doughs from the flour bin and #1, split each into 40 and use those up, and top up the bin with a new delivery. Open #2.
   - Right: it opens in a second or two. Just one container that was made from it still holds food, and this is the screen for correcting or recalling a delivery.
   - Seen: it took 33 to 37 s on eight cores, of which the server took 13 to 15 s to list 30,295 containers under "Made from it". Opening "Correct" and typing one letter took 10 s more, and saving 16 s. Other callers weren't held up.
   - It needs no topping up. A bag of salt that had gone into 300 batches of 20 portions, all used up, took 5 s to open. At 1,200 batches it took 15 s, and at 2,400 it took 38 s.
2. **The waste report divides one mixture among its spellings.**
   - Input: make three mixtures of 300 g, called "House sauce", "house sauce" and "House&nbsp;&nbsp;sauce" (two spaces), which isn't a listed food. Throw them out, and 700 g of Cream too.
   - Right: "By food" begins with House sauce, at 900 g. NOTES.md says that such names are one name, "for a food and for a mixture".
   - Seen: Cream is first at 700 g, followed by three rows of 300 g, two of which look just the same. "Chef's dip" and "Chef’s dip" also get a row each.
3. **The mixing picker can't find a food by its name if that has a # in it.**
   - Input: list "Tomatoes #10 can", record a delivery of it, and type that name into "Add a container".
   - Right: the delivery is offered, since it's in date and has just that name.
   - Seen: "Nothing that's still good matches that." Typing only "Tomatoes" finds it.

### For the owner to decide

Each follows NOTES.md or README.md, and could hurt someone. I tried them all. The worst is first.

1. **Clearing a food's days frozen makes its thawed food last longer.** Butter keeps 20 days, and 5 once thawed. Some that came and was frozen on March 1, and thawed on March 2, is on the discard list on March 10. A chef who wants no more butter frozen clears both fields. That tub is then good through March 21, and a cook can use it. Should thawed food keep the shorter date?
2. **Any cook can take food off the discard list by a correction.** Thawed Salmon that had ended the day before got over a year when another cook corrected it to Flour, which can't be frozen. It's in the history, and no chef is told. Should a correction that brings food back need a chef?
3. **A mixture can be frozen for a day before it was mixed, and so gains days.** Dill butter was mixed on the dill's last day. Frozen for that day and thawed, it ended that day. Frozen for two days earlier and thawed, it had two more days. That's right if the mixing was entered late too, but the form doesn't point out that the day is before the mixing.
4. **A mixture that's made before its name is listed never gets that shelf life.** "Dough" kept its butter's 20 days after the chef had listed Dough at 1 day. The next batch got 1 day.
5. **Taking back a thawing makes the food frozen again.** A cook thawed Salmon for three days back, which went to the discard list, and then took that back. It had its 50 frozen days again. The ticket needs this to mend a wrong day, and it can't be told from refreezing.
6. **A printed label can be wrong with no warning.** If a delivery is corrected, its label is printed without pressing "Relabeled", and the correction is undone, the container isn't listed for relabeling.
7. **Entries from before the time zone is set can keep a day too long.** README.md warns of listed mixtures, but it's true of deliveries too, if their day is left alone. Cream that came at 7 pm on March 1 in Los Angeles ends on March 7, and not March 6.
8. **Food that was frozen on its last evening can't be entered the next morning,** so good food is thrown out. This is the first open question in NOTES.md.

One limit that I wouldn't expect a kitchen to meet: with 7,300 containers in stock at once, which had 730 ingredients each on average, the day's lists were refused for lack of memory.
