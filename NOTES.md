# Notes

There are no open questions. SPEC.md and README.md give the rules that aren't here.

## Rules that must always hold

### Who may do what

- A visitor sees nothing of the kitchen. People get in by invitation, and never by one that its sender could no longer give, unless it was sent before senders were saved.
- A **cook** sees everything about the food, records and corrects any delivery, and works with any container. They take back only their own entries, and a mixture, a freezing or a thawing only until the end of the kitchen's day on which it was entered.
- A **chef** also keeps the list of foods, sets the time zone, takes back anyone's entry, and invites and disables cooks. A **manager** also gives out roles, and can demote or disable another manager. Only these two see email addresses.
- An account that's called just "Manager" can give its own name, once. No other account can change its name.

### Dates and labels

- A mixture never outlasts its earliest ingredient, and a portion has its container's date. The ingredient that's named is really in there, and really runs out on that day.
- Correcting a delivery corrects everything that was made from it, however many steps away. It's never dated later than the day it was first recorded.
- Food that's past its last good day on the day of entry is never used, split, mixed, frozen or thawed.
- Every container that holds anything is on the discard list or the use-first list. One that's in date is listed for relabeling just when its label names another food or date.

### Freezing

- Freezing never buys time out of the freezer: thawed food has at most the days that it had left when frozen, whatever is corrected later. Food that was past its date when frozen or thawed is never good again by that, nor is anything made from it.
- Nothing is frozen, or recorded as arriving frozen, unless each of its ingredients has days frozen at the time. Clearing a food's days frozen and thawed never makes any container last longer.
- Frozen food is never mixed, and only frozen food is thawed. Nothing that has been thawed is frozen again, however it was split or mixed.
- A freezing or a thawing is saved with the day that the cook chose, which is the day of entry or up to three days before. The new container has the date that they were shown.

### Weights and the record

- Splitting, mixing, freezing and thawing keep the weight to the gram, and nobody takes more than a container holds, even when two cooks draw from it at once. Every gram that has left is on record: in another container, used, thrown out or found missing.
- Every delivery, split, mixture, freezing, thawing, use, loss and correction has the name of the person who made it, and the time when they really did.
- Every other container that still holds any of a delivery's food is listed under that delivery's "Made from it".
- Nothing is erased. An entry that's taken back stays in the history, and so does what a delivery said before it was corrected. No container's number is given to another, and no later change moves the blame that's saved with a loss.

## Other rules

### Foods and dates

- A food that keeps 3 days and comes on Monday is good through Thursday, until midnight in the kitchen. A date on the supplier's pack can shorten that, and never lengthens it. A listed mixture's own days count from its day of entry.
- An ingredient is a delivery or a listed mixture. If it's in a container twice, it's shown once, with the earlier date. Of several that end on one day, the first entered is named.
- A food has both its days frozen and its days thawed, each from 0 to 3,650, or neither. New days, longer or shorter, reach every container that it's in.
- Names that differ only in case, spacing, invisible characters or a curly apostrophe are one name, and two foods can't share one.
- A retired food takes no new deliveries. It can still be frozen, and still dates what it's in, and any mixture that's given its name.

### Frozen and thawed dates

- Frozen, an ingredient is good through the day of freezing plus its days frozen, even if that's sooner than its unfrozen date, or later than its pack's. Thawed, it has the days that it had left when frozen, but at most its days thawed, counted from the thawing. If it turns out to have been past its date at either step, it keeps that date.
- A delivery that arrived frozen counts as frozen on its delivery day, with all its ordinary days left, and its pack's date caps it, frozen or thawed. It stays frozen even if it's corrected to a food that can't be.
- If a freezing was entered for an earlier day, and that's before an ingredient's own first day, its days left count from that first day.
- If its food has no days frozen, a frozen or thawed ingredient has its unfrozen date, or the one that the food's cleared days would give if that's earlier. Its reason says which. Any days that a chef gives later replace the cleared ones, and days that were cleared before the app saved them don't count.

### Entries

- Deliveries are weighed in kilograms, and everything else in grams. A container holds at most 1,000 kg.
- A delivery, a freezing or a thawing whose date has already passed is accepted, and goes straight to the discard list. The form says so.
- A delivery's weight can't be corrected to less than has been taken from it. Raising a used-up one's puts the difference back on the lists.
- A split makes 1 to 40 portions, and the rest stays where it was.
- A mixture takes food from at least two containers, and always goes into a new one, even to top up a tub. In its picker a number finds only that container, and frozen food isn't offered, with the reason. A half-entered one is kept on the device, for that account, until it's recorded or discarded.
- Freezing or thawing moves a weight, all by default, into a new container of the same food, whose place starts blank. It's neither use nor waste. A refusal names each food that can't be frozen once.
- Frozen food can be used, thrown out, moved and split, and its portions are frozen. The total weight that's frozen includes what's past its date.
- "Freeze" and "Thaw" have a day, which follows the kitchen's midnight until one is chosen, and can't be corrected afterwards. An earlier day is refused, with the reason, if it's before an ingredient's delivery, for a freezing, or before the food was frozen, for a thawing. It may be before a portion or a mixture was entered. Splits, mixtures, uses and losses have no such choice.
- Food that's gone with no record is entered as "Found missing", even if it's past its date, and counts as waste.
- A container can be taken back only while nothing has been taken from it. Its food goes back where it came from, in the condition and with the date that it had there. A cook who's too late isn't offered that, and is told to ask a chef if they try.
- "Used up", "Thrown out" and taking back a container are stopped if its weight or date has changed since the cook saw it. So are "Freeze" and "Thaw" if the new date has, and "Relabeled" if the food or the date has. The cook can then press again.
- Once the page has said that a change is done, reloading and signing out work at once, even while Undo is offered. A change that hasn't been confirmed, including an Undo, gives a warning.

### Lists, labels and waste

- The first screen's use-first list covers today and the next six days. The rest are under Containers.
- A history is in the order of entry. If a freezing or a thawing was for an earlier day, both containers' histories give that day too.
- "Made from it" lists what holds food by number, and then counts the empties and shows them 25 at a time, highest first. It leaves out what was taken back. A delivery that has gone into 30,000 containers opens, and takes a correction, within about two seconds.
- A label says "Frozen", or "Don't refreeze" if anything in it was thawed. It's taken to have its container's first food and date, until "Relabeled" saves those that the cook saw. Its small print isn't tracked. One from before labels had a food names the food that its container was at that upgrade.
- A wrong label is listed once on the first screen, with what to change and with its food's present name, and its container's screen warns of it. Correcting a delivery's food makes the labels of all its parts wrong, but a mixture that it went into is still the same food.
- The waste report counts a loss on its day of entry, and gives each name one row. That has the listed food's spelling, even a retired one's, or else that of the lowest-numbered container that lost food in that row.
- A loss that's "Past its date" is blamed on the ingredient that set the date then, even if that date hadn't passed, and is shown under its present name. A loss from before the blame was saved goes to whatever sets the date now.

### People

- Anyone who's called just "Manager", whatever their role, is reminded on the first screen to give their name, and can work meanwhile. It follows the rules for a name in an invitation, can't still read as "Manager", and then shows on their earlier entries.
- An invitation belongs to whoever sent it last. Disabling them ends it for good, as if it had been deleted, and so does demoting them if they could then no longer give its present role. People who have joined are unaffected.
- A manager who raises an open invitation beyond what its sender could give sends it again, as their own. The old link ends, and a new one is mailed.
- Signed-in accounts have no limit on their calls.
