# Last Seen Inside What

Tracking says that a parcel reached the depot, but only its truck was scanned. This page takes packing, unpacking and location scans, sets the real sightings apart from the assumed ones, and gives an ordered list of places to search. It has no server, and your scans stay in your browser. It's written in Stet, whose pages are experimental.

    stet run --watch       # serves it at http://127.0.0.1:8080
    stet test              # needs Node 22.15 or later, and Chromium
    stet test --scripts    # also times a big day, and needs Python 3.10 or later
    stet prove

## Using it

It opens on a sample day with five missing parcels.

1. **Paste new scans,** and add the labels of the missing parcels. Enter adds just what you typed, and takes an offered label only once you've moved to it with the arrow keys.
2. **Move the slider** to see what was inside what. A solid green box was really scanned, and a dashed amber one is only assumed. Click anything for its trail.
3. **Read the clues:** where the parcels parted company, which containers they shared, and which scans don't add up.
4. **Keep or dismiss the suggestions,** which are on the Theories tab. The page makes them where a container was counted high, and a clue's card leads to its own. The sample has one, P-103 in BAG-14 from 06:12.
5. **Drag a parcel into another bag** to test a theory of your own against the later scans, or pick the bag in the parcel's trail.
6. **Work down the list of places,** ticking them off, or copy it for someone else. When a customer rings, choose their parcel above the list, to see its places alone.

The inquiry is saved as you go, and is the same in every tab. The page asks before an edit or an Undo replaces later work, and before a reload drops an edit that isn't saved.

Scans go one to a line, in any order, with spaces, commas or tabs between the words.

    2027-01-08
    06:05 pack P-1 into BAG-1 at Leeds
    06:40 pack BAG-1 into TRUCK-7
    09:30 seen TRUCK-7 at Derby
    09:40 unpack BAG-1 from TRUCK-7
    09:45 count BAG-1 1
    09:50 empty TRUCK-7

## Its rules

A *clue* says where a missing parcel, or a container that it was in, was lost. A *lead* is one reason to look for one parcel at one place, and has points. *Straying* and a count's *room* have their own sections below.

### Proved

These hold for any list of scans. The proofs begin once the pasted text has been read as scans, and end before anything is drawn. They don't show that the page finds the right clues, suggestions or evidence, which is [only tested](#only-tested).

Scans and sightings:

- **The history has your scans and no others, in order of time.** None is there more often than it was pasted, and one is only left out if another that says the same is kept. The only change to a scan is a guess at a missing place, which is marked as one.
- **A parcel is in at most one container at a time,** which is the one that its scans last put it in.
- **It inherits a container's scans only while it's recorded as inside,** at any depth. Its trail has every scan that reaches it.
- **An inherited sighting is always marked as assumed.** A sighting is real only if the parcel's own label was read.
- **The outline has everything that's been scanned, in its container, with its latest sighting that still stands.** That's never assumed from a container that it has left. It's the last in its trail, unless a container around it has since been found empty, or a theory has since moved something.

Theories and suggestions:

- **Testing a theory never alters the scan history.** A theory is tried on a copy, and can't make anything look really scanned. Adding or discarding one changes only your list of theories.
- **A theory is "Supported" only if it's found to explain a scan, and nothing is found against it.** One that "Doesn't fit" gives no lead.
- **A count with room for N things never backs more than N with a "Supported" theory or a 9-point suggestion.** If your theories outnumber its room, they're all "Mixed evidence". Otherwise their verdicts stand.
- **Where there's room for all, each theory that the page finds is suggested, with no rival.** The exceptions are one that you've dismissed, and one about a thing for which a high count already supports a theory of yours.
- **A suggestion's lead is always marked as suggested.** It has 9 points only if the first container that it names has no rival, and is "Supported" when it's tested alone.
- **Until you keep it, a suggestion changes no scan, sighting or saved theory.** Dismissing or restoring one changes only your list of dismissals.

The list of places:

- **The list is in order of points, with searched places last.** It has each lead's place once, and no other. A parcel counts once at a place, by its strongest lead there.
- **One parcel's list has every place that the whole list has for it, once, and no other, with the same reason and points.** It has no other parcel's reason, and it's ordered in the same way.
- **Choosing a parcel changes nothing that's saved.**
- **A place that's shown as searched lists no parcel or theory that it wasn't ticked for,** in the whole list or one parcel's. It does stay ticked when a new scan gives the same parcel a better reason there.
- **Ticking or unticking in one parcel's list changes nothing for any other parcel or place.** A place that's searched in the whole list is searched for each of its parcels.
- **If just one parcel is missing, and its clue says that it or its container strayed, that place is first.** That's with no theory, suggestion or tick, and unless a later scan has overtaken the stray. Only a supported theory's lead has more points than a stray's. But points add up, so with several missing, another place can come first.
- **Once a parcel's own label is scanned at a named place, no clue sends you back to an earlier one,** unless the parcel or a container around it has been scanned there since. That later scan counts even if its place is a guess. A theory can still send you back.
- **A clue's reason gives the place and time of the scan that it speaks of.** "May still be in" gives the lost thing's last sighting, and "last really scanned" the parcel's own last scan. Any other gives one of the clue's own scans, which include the later strays that were found for it, a stop between those, or a real scan of the parcel or a container around it.

### Only tested

These rules must always hold too. They're tested on random histories, some of which are pasted into the page itself.

- When the only missing parcel has strayed, or a container that still holds it has, and there's no theory and nothing is ticked off, the place of that real scan is first on the list. If the stray has been overtaken, the later scan's place is. Unlike the proof above, this includes finding the stray, and that it gets no suggestion.
- A parcel joins or leaves your saved missing parcels only when you name or pick it, or open another inquiry. It's proved that saving a change touches no other parcel, but which labels the box passes on is only tested.
- The clues never say for certain that more things left at one count than it lacked.
- Pasting all the scans twice gives the same outline, clues and list as pasting them once.

The proved rules depend on these jobs, and none of them is proved.

- **Reading the text,** which includes each scan's day and place, and whether a label is a parcel's. So too which repeats count, which place is guessed, and the order of scans with the same time.
- **Finding the clues:** partings, strays, shared containers and scans that don't add up.
- **Finding every lead,** so a place that's worth searching could be left off. That includes listing a parcel's later scan in place of an earlier one, and not going back past a later scan of its bag when its cage is lost.
- **Weighing a theory:** which scans bear on it, what's for it and against it, and where it leads.
- **Finding suggestions:** which theories to try, how much room a count has, and who gets room that's short.
- **Saving.** The compiler checks which steps may save, that only the scan editor, loading the sample and their Undo call for the scans to be replaced, that only the "Missing parcels" box, a trail's switch and a warning's button call for a parcel to be added or removed, and that only "Keep", "Test from" and making a theory by hand add one. That each step saves the right thing and leaves the rest alone is tested, and so is what an old inquiry's ticks cover.
- **All that's drawn or copied.** That includes the words "assumed" and "suggested", the place that the outline lists a thing under, the order of places with equal points, showing the chosen parcel's list and going back to all, and keeping a suggestion out of the outline, trails and lanes.

Random tests compare strays, short counts, leads, theories, suggestions, ticks and the outline with slow, plain models. The page tests compare the sample's clues and list with answers worked out by hand, and include days of 4,000 and 18,000 scans. REVIEWS.md has the bugs that reviews found, and says which are still open.

test/big_day.py times the day of 18,000 scans in Chromium. Opening it with 160 missing takes about one and a half times as long as with one, and the 30th "Keep" no longer than the first. A day is slower if thousands of parcels are loose in one container, since a theory about one of them is tried on the scans of them all.

## When the outline and the trail differ

A thing's trail has every scan that ever reached it. The outline shows the latest one that still stands, which is usually the last in the trail.

**Once a container is found empty, the outline falls back to an earlier sighting** for all that was recorded inside it, **while the trail keeps the assumed ones.** Say that a parcel's bag is loaded at Leeds, and its truck is seen at York and then found empty. The outline lists the bag as unaccounted for, and goes back to the parcel's being assumed from the bag at Leeds. The parcel's trail and its lane still have York, and the trail gives it as "Last assumed", with a warning that the truck was then found empty.

The outline falls back in the same way while it shows a theory, since the thing that's moved has left its old container.

## Things that stray

Scans can't always settle whether two things traveled together, so the page goes by this rule. A thing has *strayed* if a scan reads its label and names a place, while the container that it was then recorded in had last been seen, really or by assumption, somewhere else. It hasn't strayed if that container's next sighting is at the same place, or a later count of that container comes out right. Only its last scan with a named place counts. A later scan with no place changes nothing, unless it packs or unpacks the thing itself.

- When a missing parcel has strayed, or a container around it has, the place of that scan is the parcel's strongest lead, below only a supported theory. If several have strayed, the innermost leads.
- When a container around a strayed thing strays later, that place is listed too, with 4 points, unless that stray is overtaken or a count shows the thing to have left, as below. Scans with the same time go by their order. The clue's card is still the innermost stray's.
- A container's straying is *overtaken* if the parcel, or a container in between, was really scanned at a later time and another named place. It then gives no lead for that parcel. If it was the innermost stray, the list starts from the last scan to name a place for one of those. The clue's card stays.
- A strayed container gives no such lead for a parcel that a short count or an empty scan shows to have left it, or to have left a container inside it. A count that's only a doubt shows no such thing.
- A scan that packs or unpacks a thing never shows it to have strayed, since it's then in the container that was read with it, or in none.
- A container was last seen where the outline says. So once its truck is found empty, it's no longer assumed to have been where the truck was.
- A count only vouches for what's still recorded inside, so finding a bag empty twice clears nothing.
- A theory leads to the place where its container strayed, or one around that did. If that's been overtaken, it leads to the later scan, and its card stays too.
- The outline and the trail still have a strayed thing in its container. The parcel's lane marks "Parted company" at the stray scan.

**The limit:** the rule can be wrong both ways. A bag that's scanned on its truck, at a stop where the truck itself isn't scanned, is taken to have strayed. A real stray is missed if its old container is next seen at the same place, or if something else makes up the count. The innermost stray still leads once it's overtaken, and a later one further out keeps its 4 points. Nothing says that the strayed thing was back in the container that strayed later, so that place may be a wasted trip. It's listed even if a count came up short before the thing strayed, since only counts after its last scan show it to have left. A theory has one place, and doesn't lead to later strays.

## Counts that come up short

A short count shows that a parcel has left the container, unless the count has another explanation. It has one if exactly as many other things as it lacked, all recorded directly inside at that count, have been *scanned away* from the container, before or after. The same goes for a bag or a cage in a container that's counted short.

- A thing is scanned away if its label is read at a named place where the container wasn't last seen, while it's still recorded in it. Packing it into something else there counts, and unpacking it from the container doesn't.
- A scan that reads the container too, or one around it, is never away, since the container is then seen there. If the container's place isn't known, nothing is away from it.
- An explained count is a doubt, like an opened container. The clue says "may have parted", and the container's last place is listed too.
- An empty scan is never explained, since it lacks the parcel as well.

**A count that would show more things to have left than it lacked is only a doubt for each,** just like an explained count. The code calls it *overdrawn*. The things are the missing parcels, and the bags and cages that they're in, which were recorded directly inside at the count.

- A thing isn't one of them if the count is explained for it, or if it's been scanned or counted right since. A stray goes by the scan at which it strayed.
- Nor is a container whose missing parcels have all strayed, or been shown to have left it. No clue names it, though the count can still cut those parcels off from a later stray or a theory further out.
- One that an earlier count shows to have left is one of them, since it's still recorded inside. That earlier count stands.
- A later count that lacks enough, or an empty scan, still shows that they've all left.

**The limit:** the rule goes by numbers, and can't tell which thing a count lacked. The other thing may have been there for the count, having left later or come back, or have been scanned just ahead of its container. A parcel that did leave is then only said to be in doubt. And a count still stands if more things were scanned away than it lacked, or if the one that it lacked is never scanned. An overdrawn count did lose something, but the page can't say which, so it doubts them all. And it only knows of the parcels on your list. So a parcel that's said to have "parted" may still be in its bag, if the one that left isn't listed, and adding or removing a missing parcel can change another's clue and places.

## Counts that come up high

A parcel that falls into the wrong bag makes that bag count one over. The page finds these theories itself, and shares out each count among them.

**Candidates.** The thing that each clue names as lost, unless it has strayed, is paired with each container that it fits in. Their theory starts at the first moment, from the clue's "Last together" or "Last scanned" on, at whose end both were last placed at one place, really or by assumption. If a count or an empty scan shows the thing to have left, that moment can't be later than that scan. A moment is no start if the thing is then placed by a scan that's older than "Last together", and at another place. So a right count rules out an earlier place, though the outline falls back to it once the container is found empty. A scan with the same time isn't older, and a "Last together" with no place, not even a guess, rules out none. The theory is a *candidate* if a high count supports it when it's tested alone. A thing may have several, but has none while a high count supports a theory of yours about it.

**Room.** A high count has *room* for its surplus, less one for each thing that's later unpacked from that container without then being recorded in it, at any depth. Among the things that it supports, room goes first to your theories, then to candidates that are shown to have left their container, and then to other candidates.

- Each thing counts once. So two theories about one parcel take the room of one. And if a count supports your theory about a thing that's later unpacked unrecorded, that thing counts as your theory's, and isn't taken off the room as well. The scan that proves the theory right would otherwise make it mixed.
- If your theories outnumber a count's room, each is at best "Mixed evidence", and its card says why.
- A candidate is dropped if earlier groups leave no room at any count that supports it. If its group outnumbers the room that's left at any such count, they're *rivals*. Every count is worked out before any is dropped, so a rival can be the only one left on its card. Those that remain are *suggestions*.

**Leads.** A suggestion leads where the same theory of yours would, for the same parcels. It has 9 points if it's "Supported" alone and has no rival, and otherwise 4. Where it's a parcel's best reason at a place, it counts once, and the reason names every container that's suggested for the parcel there. A clue or a theory of yours with as many points is listed in its stead.

**Keep and dismiss.** "Keep" makes a suggestion your theory, and shows it in the outline. Discarding that theory brings the suggestion back. "Dismiss" takes that thing and container out of the candidates, whatever the start, and frees their room until you restore them. Dismissals outlast an edit of the scans, and go with a new inquiry, as theories do.

**The limit:** a count gives a number and no label. The surplus may be somebody else's parcel, or a miscount, and a suggestion with no rival only means that nothing else on your missing list fits. A thing that fell into a container that's never counted, or whose count came out right because it lost something too, gets no suggestion. Nor does one that was never placed where the container was. Only a pair's first moment is tried, so a container that's emptied after that and counted high on a later trip isn't suggested. An unrecorded unpacking takes room however much later it comes.

## One parcel's places

Above the list, choose any one missing parcel, or all of them. Typing any part of a label narrows the choices. With one chosen, the list has just the places that list that parcel, each with that parcel's reason and that reason's points. They're in order of those points, with searched places last, and ties keep the whole list's order. "Copy the list" copies what's shown.

The choice isn't saved, and each tab has its own. It goes back to all on a reload, when the tab opens another inquiry, and when the parcel is no longer missing. It has no effect on the clues, theories, suggestions, outline or lanes.

**The limit:** a tab can't tell another tab's loading the sample, or its Undo, from an edit. So it keeps its choice if that parcel is missing there too.

## Ticking off places

A tick covers the parcels and theories that its place listed when it was ticked. While the place lists any other, it's unticked, ranked as usual with all its reasons, and says which parcels it was searched for. So does the copied list.

- With all chosen, ticking again covers all that the place then lists, and replaces its earlier ticks. Unticking clears them all.
- With one parcel chosen, a place lists only that parcel, so **ticking or unticking it is for that parcel alone.** Nobody has been sent there for the others, and their ticks stay as they were. The whole list shows the place as searched once every parcel there is covered, and until then says which it was searched for.
- One parcel's list shows a place as searched if a tick covers that parcel and its theories there, whichever list it was ticked in.
- A place lists one reason for each parcel, its strongest. A theory that's weaker there isn't listed, so it doesn't untick the place.
- A theory that's moved to another moment is another theory.
- Each suggestion that a reason names is a theory, and the same one once it's kept.
- A tick from before ticks had parcels covers the missing parcels and theories that were saved with it.

## Which day a scan is on

A time belongs to the last date above it, so scans that run past midnight need a date for each day, including the first. If the whole text is pasted again, the copy starts again from the first date. The editor and the main page warn in two cases, and nothing is skipped or reordered for either.

- The text has a date, but a scan has none on it or above it. That scan is taken to be on the text's first date. The warning names the first such line, and that day.
- The text has no date, and two scans that are next in order of time are more than 12 hours apart.

**The limit:** the page can't tell an undated scan's day, so the first warning also shows when the day that it gave is right, and the list may be wrong until you add the date. There's no warning if the first day is dated and a later one isn't, as when an undated export is added below a dated one. A date in a `#` comment doesn't count.

## Scans with the same time

**Unpacking comes first.** A thing is unpacked from the container that it's recorded directly in before it's packed into a different one, and before that container is found empty. Other ties keep their pasted order. So a parcel that goes into a bag and out again within a minute needs those two lines oldest first, or times with seconds.

**A scan that's pasted twice counts once.** A repeated line only counts if it moves the thing back into a container or back out of it, as in pack, unpack, pack. Even then, a run of one thing's scans that comes straight after the same run is taken for a copy.

**The limit:** a real pack, unpack, pack, unpack of one parcel and one bag, all with one time, counts as one pack and one unpack. And if just the pack of a pack and unpack is pasted again, it's taken as real. Times with seconds settle the first, and the second needs the extra line deleted.

## Lines that are skipped

The rest of a line is its place, so these are skipped with a warning, since they'd make up a place.

- A line with another scan, a date or a `#` comment on the end of it, as when an export is pasted with no line break before it. A second copy of the whole text is just read once.
- A line with a word too many before `at`, as in `seen P1 in BAG1 at York`.
- A line with no `at` whose place begins with a label that has a digit, as in `seen P1 in BAG1`.
- A scan with no `at` whose place follows a bare "bag", "cage", "parcel" or the like, as in `pack P1 into bag ABC Leeds`. With the line `bag ABC`, that's read as the bag ABC.

These are skipped too, since they'd make up a parcel or a container.

- A line that gives labels a kind, if some of its labels have a digit and some have none, as in `Cage CAGE-3 damaged`.
- A scan whose one word between the time and the verb begins with + or -, or has no digit and isn't a container's label, as in `08:00 CET seen P1 York`. "am", "pm", "UTC" and "GMT" are part of the time.

**The limit:** these go by how words look, and can be wrong both ways.

- Some good lines are skipped. `bag 7731 ABC` needs to be two lines, `08:00 ABC seen York` needs the parcel after the verb, and `seen van Leeds` needs an `at`.
- A note still gives a kind if all its other words have a digit, or none has, as in `Cage CAGE-3 P-120` or `Bag torn open`. A zone with a digit and no sign in front, such as `UTC+1`, can still pass for a parcel. `into bag LS1 hub` is the bag BAG-LS1, at "hub".
- Other words still pass for part of the place, such as a column after it, `#checked` with no space after the `#`, or a row of headings that runs on from the line above. A scan that runs on from a comment is part of the comment.

If the scans make a missing parcel a container, as the line `cage P-120` would, the main page says so. It isn't searched for meanwhile. It stays saved, and is searched for again when that line goes, unless you take it off with the warning's button.

## Where the brief was silent

- A container only holds smaller kinds: parcel, bag, cage, truck. A bag in a bag is refused. A label's kind comes from how it begins, or from a line such as `bag 7731`. Labels ignore the case of A to Z, but not of other letters.
- A packing or unpacking scan reads both labels. Packing something takes it out of its old container, and so does finding that container empty. A location scan never does, but it's flagged if it disagrees with the container's place.
- `count` and `empty` are additions, and are optional. They're often the only later scans that can bear on a parcel that's never seen again.
- A scan with no place takes the last one known for its labels, and is marked as a guess.
- Times are shown as written, except that one such as `2027-01-08T09:00:00+01:00` is turned into UTC.
- A container is shared if two missing parcels were ever in it, even at different times.
- A theory about a container is a lead for the missing parcels recorded inside it, but not for one that a short count or an empty scan shows to have left it, or to have left a container inside it. That has no bearing on the verdict.
- A theory starts at the moment that's shown, and each is judged by itself. A short count in the old bag isn't support, since it fits any other bag as well. A container that a theory moves is taken to stay where it was until it's next seen.
- A high count supports a theory only if the theory makes it come out right, or its surplus on the record is at most the number of missing parcels, including any that were never scanned. Otherwise a count that the theory brings closer is neither for nor against, and the card says why.
- If an edit leaves a theory's labels unscanned at its moment, as adding a first date does, it's listed but not tested.
- A later scan of something that a theory moves fits if its container was last seen, or is next seen, at that place. A container with no known place is no evidence either way. A count's number is weighed apart from its place.
- A clue goes by the scans of the thing that was lost. If the parcel, or a container in between, was really scanned later and elsewhere, the list starts from that scan, and the clue stays as it is.
- The points that order the places are a rule of thumb, and not probabilities. Each parcel counts once at each place. The table is in site/src/rules/leads.stet.

## The code

site/src/rules/ has no vars or views. Begin with meaning.stet, which says what scans mean, and harms.stet, which says what must never happen. model.tests has the slow model. Suggestions go from rooms.stet and candidates.stet to suggestions.stet. Your theories and the candidates are judged by the same trial, on just the scans that bear on them (excerpts.stet). Candidates are tried once for all that must fare alike (likeness.stet). So a change to what a trial looks at has to be made in those two as well, and their drawn tests should fail until it is. desk.stet holds what's saved, viewing.stet what's being looked at, and views/ draws them.

The page uses Stet's look, tree_view, data_table, code_view, uploads, icons, dialog, toasts, tabs, tooltips and combobox. It leaves out these parts.

- sortable, since tree_view does the dragging, and the order within a bag means nothing.
- data_table for a card's rivals, since they're a list of one-line choices with nothing to sort by, and on a phone it would make a card of each of 160.
- combobox's SearchableSelect for choosing a parcel, since it's for a form's field. The plain Combobox is used.
- panes, since the columns have to wrap on a small screen, where panes would scroll.
- zoomable, since the lanes have to stay in line with the slider.
- shortcuts, since the slider and the outline already take the arrow keys.
