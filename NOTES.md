# Notes

## Open questions

There are none.

## Rules that must always hold

### Who may do what

- A visitor sees nothing of the kitchen. People get in by invitation.
- A **cook** sees everything about the food. They record and correct deliveries, and split, mix, freeze, thaw, use, throw out, move and relabel containers. They can take back their own entries, but a mixture, a freezing or a thawing only until the end of the kitchen's day on which they entered it.
- A **chef** also keeps the list of foods, sets the kitchen's time zone, can take back anyone's entry, and invites and disables cooks.
- A **manager** also gives out roles.
- Nobody joins by an invitation that its sender could no longer give, unless it was sent before senders were saved.
- Only chefs and managers see email addresses.
- An account that's called just "Manager" can give its own name, once. No other account can change its name.

### Dates

- A mixture never outlasts its earliest ingredient, and a portion has the same date as the container that it came from.
- Correcting a delivery corrects everything that was made from it, however many steps away.
- The ingredient that's named for a date is really in that container, and really runs out on that day.
- A delivery is never dated later than the day it was first recorded, so old food can't be passed off as new.
- Food that's past its last good day is never used, split, mixed, frozen or thawed. That goes by the day of entry, whichever day is chosen.
- Once the day of mixing is over, no cook can get a mixture's ingredients back out of it.
- Every container that holds anything is on the discard list or the use-first list.

### Freezing

- Freezing never buys time out of the freezer: thawed food has at most the days that it had left when frozen, whatever is corrected later.
- Food that was past its date when frozen or thawed is never good again by that, nor is anything made from it.
- Clearing a food's days frozen and thawed never makes any container last longer.
- Nothing that has been thawed is frozen again, however it was split or mixed.
- Frozen food is never mixed, and only frozen food is thawed.
- Nothing is frozen, or recorded as arriving frozen, unless each of its ingredients has days frozen at the time.
- Once the day on which a freezing or a thawing was entered is over, no cook can undo it.
- A freezing or a thawing is dated on its day of entry, or up to three days before.
- The day that the cook chose is the day that's saved, and the new container has the date that they were shown.

### Labels

- Every container that's in date and holds food is listed for relabeling just when its label names another food or date.

### Weights

- Splitting, mixing, freezing and thawing keep the weight to the gram.
- Nobody takes more from a container than it holds, even when two cooks draw from it at once.
- Every gram that has left a container is on record: in another container, used, thrown out or found missing.

### The record

- Every delivery, split, mixture, freezing, thawing, use, loss and correction has the name of the person who made it, and the time when they really made it, whichever day they chose.
- Every container that still holds any of a delivery's food is listed under that delivery's "Made from it", other than the delivery itself.
- Nothing is erased. An entry that's taken back stays in the history, and so does what a delivery said before it was corrected.
- A container's number is never given to another.
- No later change to a date or a shelf life moves the blame that's saved with a loss.

## Other rules

- A container is good through the whole of its last good day. Days end at midnight in the kitchen's time zone, which is UTC until a chef sets it.
- A new time zone leaves the days of earlier entries alone, and entries may be made before it's set.
- The day of delivery isn't counted. A food that keeps 3 days and comes on Monday is good through Thursday.
- A food's new days reach what's on the shelves, and every mixture that it's in, whether they're longer or shorter.
- A mixture has its own shelf life only if its name was listed when it was mixed. Those days count from the day that it's entered.
- A use-by date on the supplier's pack can shorten a delivery's life, and never lengthens it.
- A food has both its days frozen and its days thawed, each from 0 to 3,650, or neither.
- An ingredient is a delivery or a listed mixture, and has its own date in each container that it's in. If it's in one twice, the earlier date counts, and it's shown once.
- Frozen, an ingredient is good through the day of freezing plus its days frozen, even if that's sooner than its unfrozen date, or later than the date on its pack.
- Thawed, it has the days that it had left when frozen, but at most its days thawed, counted from the day of thawing.
- An ingredient that turns out to have been past its date when frozen keeps its unfrozen date, even after thawing. One that was past its frozen date when thawed keeps that date.
- Once a food's days frozen and thawed are cleared, an ingredient that's frozen or thawed, even afterwards, has the earlier of its unfrozen date and the one that the cleared days would give. Its reason says which, and on a tie gives the unfrozen one. No more can be frozen, and any days that a chef gives later replace the cleared ones.
- If a food never had days frozen, or lost them before cleared days were saved, what's frozen or thawed of it has its unfrozen date.
- A delivery that arrived frozen counts as frozen on its delivery day, with all its ordinary days left. A date on its pack caps it, frozen or thawed.
- That mark can't be corrected. Such a delivery can be corrected to a food that can't be frozen, and is then still marked as frozen, with its unfrozen date or any earlier one from that food's cleared days.
- Freezing or thawing moves a weight, all by default, into a new container of the same food, whose place starts blank. It's neither use nor waste.
- "Freeze" and "Thaw" each have a day, which starts as today in the kitchen. It follows midnight if it's left alone, and stays once it has been chosen. It can't be corrected. Splits, mixtures, uses and losses have no such choice.
- The new date and its reason follow that day. If the date has already passed, the form says so, and the entry goes straight to the discard list.
- A day after today, or more than three days back, is refused with the reason. So is an earlier day that's before an ingredient's delivery, for a freezing, or before the food was frozen, for a thawing.
- A portion or a mixture can be frozen for a day before it was entered, since it may have been entered late too.
- If a freezing was entered for an earlier day, and that's before an ingredient's own first day, its days left count from that first day. That happens to a listed mixture that was entered late, and to a delivery that's corrected to a later day.
- Where the day isn't the day of entry, both containers' histories give it, with who entered it and when. A history is in the order of entry.
- "Freeze" and "Thaw" are stopped if the new date has changed since the cook saw it, as at midnight, and they can then press again.
- Taking back a thawing says that it never happened, so its food is frozen as it was. Taking back a freezing gives its food its unfrozen date again.
- If several ingredients can't be frozen, the refusal names each such food once. A retired food can still be frozen.
- Frozen food can be used, thrown out, moved and split, and its portions are frozen. It isn't offered for a mixture, and the picker says why.
- A label says "Frozen", or "Don't refreeze" if anything in it was thawed. The total weight of the frozen containers includes those that are past their date.
- If several ingredients run out on one day, the one that was entered first is named.
- A delivery that's already past its date can be recorded, and goes straight to the discard list.
- Deliveries are weighed in kilograms, and everything else in grams. A container holds at most 1,000 kg.
- A split makes 1 to 40 portions, and what isn't portioned out stays where it was.
- A mixture takes food from at least two containers, and always goes into a new one. Topping up a tub is a mixture too.
- In picking a mixture's ingredients, a number finds only the container that has it.
- A half-entered mixture is kept on the device, for that account, until it's recorded or discarded.
- Food that's gone with no record is entered as "Found missing", even if it's past its date, and counts as waste.
- "Used up", "Thrown out" and taking back a container are refused if its weight or date has changed since the cook saw it.
- Once the page has said that a change is done, reloading and signing out work at once, with no warning, even while Undo is offered. A change that hasn't been confirmed warns, and that includes an Undo.
- Any cook may correct any delivery, even if that takes food off the discard list.
- A delivery's weight can't be corrected to less than has been taken from it. Raising a used-up delivery's weight puts the difference back on the lists.
- A container can be taken back only while nothing has been taken from it. What went into it goes back where it came from.
- A cook isn't offered to take back their mixture, freezing or thawing after its day of entry, and is told to ask a chef if they try. That day is the one it was entered under, in whatever time zone the kitchen has now.
- Names that differ only in case, spacing, invisible characters or a curly apostrophe are one name, for a food and for a mixture. Accents count.
- Two foods can't have one name. A retired food takes no new deliveries, and still dates what it's in, and any mixture that's given its name.
- The first screen's use-first list covers today and the next six days. The rest are under Containers.
- "Made from it" first lists every container that still holds food, by number. It then says how many are empty, and shows those 25 at a time, highest number first. A container that was taken back is in neither.
- A delivery that has gone into 30,000 containers opens, and takes a correction, within about two seconds.
- A label is taken to say the food and the date that its container had when it was made, until someone presses "Relabeled". That counts only for the food and the date that the cook saw, and is stopped if either has changed on their screen.
- A wrong label is listed once on the first screen, with what to change, and its container's screen warns of it.
- Correcting a delivery's food makes its own label wrong, and those of its portions and of what was frozen or thawed from it. A mixture that it went into is still the same food.
- Renaming a food makes no label wrong, and the food on a wrong label is shown by its present name. The small print isn't tracked.
- A label from before labels had a food is taken to name the food that its container was at that upgrade.
- Only "Relabeled" tells the app that a label was rewritten. Printing doesn't.
- The waste report counts a loss on the day that it was entered.
- In that report, names that are one name get one row. It's shown by the listed food's name if there is one, even a retired one, and otherwise as the lowest-numbered container that lost food in that row spells it.
- A loss that's entered as "Past its date" stays with the delivery or mixture that set the container's date then, even if that date hadn't passed, and is shown under that one's present name. A loss from before the blame was saved goes to whatever sets the date now.
- Anyone who's called just "Manager", whatever their role, is reminded on the first screen until they give their name, and can work meanwhile. Their earlier entries then show it.
- That name follows the rules for one in an invitation. But one that still reads as "Manager", such as "manager", is refused, so that it doesn't use up their one change.
- An invitation belongs to whoever sent it last. Disabling them ends it, as if it had been deleted, and so does demoting them if they could then no longer give its present role. Enabling or promoting them brings none back, and people who have joined are unaffected.
- A manager who raises an open invitation beyond what its sender could give sends it again, as their own. The old link ends, and a new one is mailed.
- Signed-in accounts have no limit on their calls.
