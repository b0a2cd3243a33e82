# Last Seen Inside What

Tracking says that a parcel reached the depot, but only its truck was scanned. This page is for the clerk who has to find that parcel. You paste in the packing, unpacking and location scans, and it sets the real sightings apart from the assumed ones and gives you an ordered list of places to search. It has no server, so your scans stay in your browser.

## Finding a parcel

The page is written in Stet, whose pages are experimental. Run `stet run --watch` in this folder, and open http://127.0.0.1:8080. It opens on a sample day with five missing parcels.

1. Press **Paste new scans**, paste these lines, and press **Start a new inquiry**.

       2027-01-08
       06:05 pack P-1 into BAG-1 at Leeds
       06:10 seen BAG-2 at Leeds
       06:40 pack BAG-1 into TRUCK-7
       09:30 seen TRUCK-7 at Derby
       09:40 unpack BAG-1 from TRUCK-7 at Derby
       09:45 empty BAG-1 at Derby
       10:00 count BAG-2 1 at York

2. Type `P-1` under **Missing parcels**, and press Enter.
3. Read the list under **Where to search**. Point at a place's bar for its points.

   | Place | Points | Reason |
   |-|-|-|
   | York | 9 | P-1: look in BAG-2. That's only suggested, by a count that's too high. |
   | Leeds | 5 | P-1: last known to be in BAG-1 here, at 06:05. |
   | Derby | 3 | P-1: didn't turn up in BAG-1 at 09:45. |

BAG-2 was beside P-1's bag at Leeds, and reached York with a parcel that nobody had recorded, so York comes first. Work down the list and tick the places off, or copy it for someone else. The rest of the page helps you to check that answer.

- **The slider** shows what was inside what at any moment. In the outline, a solid green box was really scanned, and a dashed amber one is only assumed. Click anything for its trail.
- **The Clues tab** says where the parcels parted company, which containers they shared, and which scans don't add up.
- **The Theories tab** has the page's suggestions, and a clue's card leads to its own. Keep the one for P-1 in BAG-2, and York rises to 20 points.
- **Dragging a parcel into another bag** tests a theory of your own against the later scans. You can also pick the bag in the parcel's trail.

## What is proved

These statements hold for any list of scans, and so do the finer ones that are marked **Proved** among the rules below. The proofs begin once the pasted text has been read as scans, and end before anything is drawn.

- **The history has your scans and no others, in order of time.** None is there more often than it was pasted, and one is only left out if another that says the same is kept. The only change to a scan is a guess at a missing place, which is marked as one.
- **A parcel is in at most one container at a time,** which is the one that its scans last put it in.
- **A parcel inherits a container's scans only while it's recorded as inside,** at any depth. Its trail has every scan that reaches it.
- **An inherited sighting is always marked as assumed.** A sighting is real only if the parcel's own label was read.
- **Testing a theory never alters the scan history,** and can't make anything look really scanned. Adding or discarding one changes only your list of theories.
- **A suggestion changes no scan, sighting or saved theory until you keep it,** and its reason is always marked as suggested. Dismissing or restoring one changes only your list of dismissals.
- **The list is in order of points, with searched places last.** It has each place that the page found a reason for, once, and no other. A parcel counts once at a place, by its strongest reason there.
- **A place that's shown as searched lists no parcel or theory that it wasn't ticked for.**

## What is only tested

The proofs don't show that the page finds the right places. They depend on these jobs, which are only tested.

- **Reading the text** includes each scan's day, its place or the guess at one, each label's kind, which repeats count, and the order of scans with the same time.
- **Finding the clues and the reasons to search** could leave off a place that's worth searching. It includes listing a later scan in place of an earlier one.
- **Weighing a theory** decides what's for it and against it, and where it leads.
- **Finding suggestions** decides which theories to try, and how a count is shared among them.
- **Saving** has to store the right thing, and open old inquiries. The compiler does check which controls may save at all, replace the scans, change the missing parcels or add a theory.
- **Drawing and copying** include the words "assumed" and "suggested", the place that the outline lists a thing under, the order of equal places, and which parcel's list is shown.

Random tests compare the page's answers with slow, plain models. Page tests compare them with answers worked out by hand, and include the example above. The four rules marked **Tested** below must always hold, but are only tested on random cases.

    stet prove
    stet test              # needs Node 22.15 or later, and Chromium
    stet test --scripts    # also times a big day, and needs Python 3.10 or later

## The rules

A *thing* is a parcel or a container. A *clue* says where a missing parcel, or a container that it was in, was lost. A *lead* is one reason to look for one parcel at one place, and has points. A container is *shared* if two missing parcels were ever in it, even at different times.

### Containers and scans

Scans go one to a line, in any order, with spaces, commas or tabs between the words.

- A container only holds smaller kinds: parcel, bag, cage, truck. A bag in a bag is refused.
- A label's kind comes from how it begins, or from a line such as `bag 7731`. Labels ignore the case of A to Z, but not of other letters.
- `pack` and `unpack` read both labels. Packing a thing takes it out of its old container, and so does finding that container empty.
- `seen` takes nothing out of a container, but it's flagged if it disagrees with the container's place.
- `count` and `empty` are optional checks of what's directly inside.
- A scan with no place takes the last one known for its labels, as a guess.

### Days and times

A time belongs to the last date above it, so each day needs a date, including the first. A date in a `#` comment doesn't count. Times are shown as written, except that one such as `2027-01-08T09:00:00+01:00` is turned into UTC. One "am", "pm", "UTC" or "GMT" may follow a time.

The editor and the main page warn in two cases, but skip or reorder nothing.

- The text has a date, but a scan has none on it or above it. That scan gets the text's first date. The warning names the first such line, and that day.
- The text has no date, and two scans that are next in order of time are more than 12 hours apart.

**Limits.** The first warning also shows when the day that it gave is right. There's no warning if the first day is dated and a later one isn't, or for a mix of times with and without a zone, which can swap their order.

### Ties and copies

Among scans with the same time, a thing is unpacked from the container that it's recorded directly in before it's packed into a different one, and before that container is found empty. Other ties keep their pasted order.

A scan that's pasted twice counts once. A repeated line only counts if it moves the thing back into a container or back out of it, as in pack, unpack, pack. Even then, a run of one thing's scans that comes straight after the same run is taken for a copy. A second copy of the whole text starts again from the first date, and needs no line break before it.

**Tested.** Pasting all the scans twice gives the same outline, clues and list as pasting them once.

**Limits.** A parcel that goes into a bag and out again within a minute needs those two lines oldest first. If it does so twice, that counts as once. Times with seconds settle both. If just the pack of a pack and unpack is pasted again, it's taken as real, so delete the extra line.

### Lines that are skipped

The rest of a line is its place. These lines are skipped with a warning, since they'd make up a place or a label.

- A line with another scan, a date or a `#` comment on the end of it.
- A line with a word too many before `at`, as in `seen P1 in BAG1 at York`. With no `at`, that's one whose place begins with a label that has a digit.
- A line with no `at` whose place follows a bare "bag", "cage", "parcel" or the like, as in `pack P1 into bag ABC Leeds`. With the line `bag ABC`, that's read as the bag ABC.
- A line that gives labels a kind, if some of them have a digit and some have none, as in `Cage CAGE-3 damaged`.
- A line whose one word between the time and the verb begins with + or -, or has no digit and isn't a container's label, as in `08:00 CET seen P1 York`.

**Limits.**

- Some good lines are skipped. `bag 7731 ABC` needs to be two lines, `08:00 ABC seen York` needs the parcel after the verb, and `seen van Leeds` needs an `at`.
- A note still gives a kind if all its other words have a digit, or none has, as in `Cage CAGE-3 P-120` or `Bag torn open`. A zone such as `UTC+1` can still pass for a parcel. `into bag LS1 hub` is the bag BAG-LS1, at "hub".
- Other words still pass for part of the place, such as a column for who scanned, or a row of headings that runs on from the line above. `load BAG1 onto TRUCK1 to Bristol` is read as a scan at Bristol, and `BAG1 arrived from Hull` as one at Hull. A scan that runs on from a comment is part of the comment.

### The inquiry and its missing parcels

The inquiry is saved as you go, and is the same in every tab. The page asks before an edit or an Undo replaces later work, and before a reload drops an edit that isn't saved.

In "Missing parcels", Enter adds just what you typed. It takes an offered label only once you've moved to it with the arrow keys.

If the text makes a missing parcel a container, as the line `cage P-120` would, the page warns you and doesn't search for it. It stays saved unless you take it off with the warning's button. If no scan reads that label, it also counts as a missing parcel that was never scanned.

**Tested.** A parcel joins or leaves your saved missing parcels only when you name or pick it, or open another inquiry. It's proved that saving a change touches no other parcel.

### The outline and the trail

A thing's trail keeps every scan that ever reached it. The outline shows the latest one that still stands, which is where these rules say that it was *last seen*. Once a container is found empty, the outline lists what was recorded inside as unaccounted for, and falls back to an earlier sighting. The trail and the lane keep the assumed ones, and the trail warns that the container was then found empty. The outline also falls back for a thing that's moved by the theory that it's showing.

**Proved.** The outline has everything that's been scanned, in its container, with that sighting, which is never assumed from a container that it has left. It's the last in its trail, unless a container around it has since been found empty, or a theory has since moved something.

**Limits.** A long label loses its end in the outline and the lanes, so two tracking numbers can look alike.

### Counts that come up short

A short count or an empty scan *shows that a thing has left* its container, and the clue says "parted". In two cases a short count is *only a doubt*, like an opened container. The clue then says "may have parted", and the container's last place is listed too. An empty scan is never only a doubt. A parcel *may still be in* a container that it's recorded inside, unless it or a container in between is shown to have left.

**The count is explained** if exactly as many other things as it lacked, all recorded directly inside at that count, have been *scanned away* from the container, before or after.

- A thing is scanned away if its label is read at a named place where the container wasn't last seen, while it's still recorded in it. Packing it into something else there counts.
- A scan that reads the container too, or one around it, is never away, so unpacking it from the container doesn't count. If the container's place isn't known, nothing is away from it.

**The count is overdrawn** if it would show more things to have left than it lacked. The things are the missing parcels, and the bags and cages that they're in, which were recorded directly inside at the count.

- A thing isn't one of them if the count is explained for it, or if it's been scanned or counted right since. A stray goes by the scan at which it strayed.
- Nor is a container whose missing parcels have all strayed, or been shown to have left it. No clue names it, though the count can still cut those parcels off from a later stray or a theory further out.
- A thing that an earlier count shows to have left is one of them, since it's still recorded inside. That earlier count stands, and so does a later one that lacks enough.

**Tested.** The clues never say for certain that more things left at one count than it lacked.

**Limits.**

- The thing that explains a count may have been there for it, having left later, come back, or been scanned just ahead of its container. A parcel that did leave is then only in doubt, as it is after an overdrawn count.
- A count still stands if more things were scanned away than it lacked, or if the one that it lacked is never scanned.
- The page only knows of the parcels on your list. So one that "parted" may still be in its bag, and adding or removing a missing parcel can change another's clue and places.
- A parcel that's scanned where its bag was just counted short is taken to be in the bag again, though it may be lying loose there.

### Things that stray

A thing has *strayed* if a scan reads its label and names a place, while the container that it was then recorded in had last been seen somewhere else.

- It hasn't strayed if that container's next sighting is at the same place, or if a later count comes out right while it's still recorded inside.
- Only its last scan with a named place counts. A later scan with no place changes nothing, unless it packs or unpacks the thing itself.
- A scan that packs or unpacks a thing never shows it to have strayed.

When a missing parcel has strayed, or a container around it has, the place of that scan is a lead. If several have, the innermost leads and has the clue's card. When a container further out strays later, that place is listed too, with 4 points, and scans with the same time go by their order. A container's stray only leads for a parcel that may still be in it.

The outline and the trail keep a stray in its container, and the lane marks "Parted company" at its scan.

**Proved.** Only a supported theory's lead has more points than a stray's. If just one parcel is missing and its clue has a stray that isn't overtaken, as below, that place is first, unless there's a theory, suggestion or tick. With several missing, points add up, so another place can come first.

**Tested.** In that case the page does find the stray, so its place is first, or the later scan's if it's overtaken.

**Limits.**

- A bag that's scanned on its truck, at a stop where the truck itself isn't scanned, is taken to have strayed.
- A real stray is missed if its old container is next seen at the same place, or if something else makes up the count.
- Nothing says that a strayed thing was back in the container that strayed later, so that place may be a wasted trip. It's listed even if a count came up short before the thing strayed.

### A later scan takes over

A clue goes by the scans of the thing that was lost. One of those is *overtaken*, and gives no lead for a parcel, if the last scan to name a place for that parcel or a container in between is later and elsewhere. A stray is overtaken by any such scan, and not just the last. If the clue's main lead is overtaken, or the stray that a theory leads to, that last scan leads instead. The card stays as it is.

**Proved.** Once a parcel's own label is scanned at a named place, no clue sends you back to an earlier one, unless the parcel or a container around it has been scanned there since. That later scan counts even if its place is a guess. A theory can still send you back.

**Limits.** The innermost stray still has the clue once it's overtaken, so a later one further out keeps its 4 points.

### Theories

A theory says that a thing was in another container from the moment that's shown. Each is judged by itself, against the later scans. If an edit leaves its labels unscanned at its moment, as adding a first date does, it's listed but not tested.

- A high count supports a theory only if the theory makes it come out right, or its surplus on the record is at most the number of missing parcels, including any that were never scanned. Otherwise a count that the theory brings closer is neither for nor against, and the card says why.
- A short count in the old bag isn't support, since it fits any other bag too.
- A later scan of something that the theory moves fits if its container was last seen, or is next seen, at that place. A container with no known place is no evidence either way. A count's number is weighed apart from its place.
- A container that the theory moves is taken to stay where it was until it's next seen.

A theory leads to where its container went. If that strayed, or one around it did, it leads to the stray. A theory about a container is a lead for each missing parcel that may still be in it, which has no bearing on the verdict.

**Proved.** A theory is "Supported" only if it's found to explain a scan, and nothing is found against it. One that "Doesn't fit" gives no lead.

**Limits.** A theory has one place. So it doesn't lead to later strays, or to where its bag was counted high once the bag has moved on. "Test from" can offer a moment that a right count rules out, and it replaces the theory with no Undo.

### Suggestions

A parcel that falls into the wrong bag makes it count one over, and the page suggests such theories.

**Candidates.** The thing that each clue names as lost, unless it has strayed, is paired with each container that it fits in. Their theory is a *candidate* if a high count supports it when it's tested alone. A thing may have several, but has none while a high count supports a theory of yours about it.

- The theory starts at the first moment, from the clue's "Last together" or "Last scanned" on, at whose end both were last seen at one place. If the thing is shown to have left, that moment can't be later than the scan that shows it.
- A moment is no start if the thing is then placed by a scan that's older than "Last together", and at another place. So a right count rules out an earlier place. A "Last together" with no place, not even a guess, rules out none.

**Room.** A high count has *room* for its surplus, less one for each thing that's later unpacked from that container without then being recorded in it, at any depth. Among the things that it supports, room goes first to your theories, then to candidates that are shown to have left their container, and then to other candidates. A theory's card says so if room is short.

- Each thing counts once, even if two of your theories are about it, or one is and it's later unpacked unrecorded.
- A candidate is dropped if earlier groups leave no room at any count that supports it. If its group outnumbers the room that's left at any such count, they're *rivals*. Every count is worked out before any is dropped, so a rival can be the only one left on its card. Those that remain are *suggestions*.

**Leads.** A suggestion leads where the same theory of yours would, for the same parcels. It's *strong*, with 9 points, if it's "Supported" alone and has no rival, and otherwise has 4. Its reason names every container that's suggested for the parcel at that place, and gives way to any other with as many points.

**Keep and dismiss.** "Keep" makes a suggestion your theory, and shows it in the outline. Discarding that theory brings the suggestion back. "Dismiss" takes that thing and container out of the candidates, whatever the start, and frees their room until you restore them. Dismissals outlast an edit of the scans, and go with a new inquiry, as theories do.

**Proved.**

- A count with room for N things never backs more than N with a "Supported" theory or a strong suggestion. If your theories outnumber its room, they're all "Mixed evidence". Otherwise their verdicts stand.
- Where there's room for all, each candidate that's found, and isn't ruled out by a dismissal or a theory of yours, is suggested with no rival.
- A suggestion's lead has 9 points only if the first container that it names is a strong one's.

**Limits.** A surplus may be somebody else's parcel, or a miscount, and having no rival only means that nothing else on your missing list fits. A container isn't suggested if it's never counted, or if its count came out right because it lost something too. Only a pair's first moment is tried, so a container that's emptied after that and then counted high isn't suggested. An unrecorded unpacking takes room however much later it comes.

### The list of places

The points are a rule of thumb, and not probabilities. Their table is in site/src/rules/leads.stet.

Above the list, you can choose one missing parcel to see its places alone, and typing any part of a label narrows the choices. "Copy the list" copies what's shown. The choice has no effect on the clues, theories, suggestions, outline or lanes, and each tab has its own. It goes back to all on a reload, when the tab opens another inquiry, and when the parcel is no longer missing. In one parcel's list, ties keep the whole list's order.

**Proved.**

- A clue's reason gives the place and time of the scan that it speaks of. "May still be in" gives the lost thing's last sighting, and "last really scanned" the parcel's own last scan. Any other gives one of the clue's own scans or the later strays that were found for it, a stop between its scans, or a real scan of the parcel or a container around it.
- One parcel's list has every place that the whole list has for it, once, and no other, with just that parcel's reason and points. It's ordered by those points, with searched places last.
- Choosing a parcel changes nothing that's saved.

**Limits.** If a parcel's trail ends with a truck, the place where its bag changed trucks isn't listed, even if the bag was last really scanned there. A tab can't tell another tab's loading the sample, or its Undo, from an edit, so it keeps its choice if that parcel is missing there too.

### Ticking off places

A tick covers the parcels and theories that its place listed when it was ticked, in whichever list that was. While the place lists any other, it's unticked, ranked as usual with all its reasons, and says which parcels it was searched for. So does the copied list.

- In the whole list, ticking again covers all that the place then lists, and replaces its earlier ticks. Unticking clears them all.
- A theory that isn't a parcel's strongest reason at a place isn't listed there, so it doesn't untick the place.
- A theory that's moved to another moment is another theory. Each suggestion that a reason names is a theory, and the same one once it's kept.
- In an inquiry that was saved with only the names of its ticked places, a tick covers the missing parcels and theories that were saved with it.

**Proved.** Ticking or unticking in one parcel's list is for that parcel alone, and changes nothing for any other parcel or place. A place is searched in the whole list once every parcel and theory there is covered, and it's then searched in each of their lists.

**Limits.** A place stays ticked when a new scan gives the same parcel a better reason there, even a later real scan of the parcel itself.

## Known faults

- **A theory or a suggestion follows a van that its bag has left.** Though a short count shows that, the list sends you to the van's last place, and not the bag's.
- **A tick is lost when an edit spells its place in another case,** as when "Leeds Hub" is added above "Leeds hub".
- **A comment with no space after the `#` passes for part of the place.** `seen BAG1 York #checked` is read as a scan at "York #checked", with no warning.
- **"All scans" cuts off the minutes when the scans cover more than one day,** so 06:05 and 06:08 can both show as "28 Jan 06:0".

## The code

In site/src/, desk.stet holds what's saved, viewing.stet what's being looked at, and views/ draws them. rules/ has no vars or views. Begin there with meaning.stet, which says what scans mean, and harms.stet, which says what must never happen.

| To change | Look in rules/ at |
|-|-|
| how text is read | reading.stet for the whole text, lines.stet for one line, and misreadings.stet for the lines that are skipped |
| the clues | partings.stet for one thing and its container, and losses.stet for all the missing parcels together |
| how a theory is weighed | trials.stet |
| the suggestions | rooms.stet, candidates.stet and suggestions.stet |
| the list | clue_leads.stet, theory_leads.stet, overtaking.stet and search.stet |

The spec functions in meaning.stet and lead_specs.stet, and the slow model in model.tests, repeat the code's rules on purpose, so don't merge them with it. Test helpers are in helpers.tests and rules/examples.tests.

Your theories and the candidates are judged by the same trial, on just the scans that bear on them (excerpts.stet). Candidates are tried once for all that must fare alike (likeness.stet). So a change to what a trial looks at has to be made in those two as well, and their drawn tests should fail until it is.

test/big_day.py times a day of 18,000 scans. Opening it with 160 missing takes about one and a half times as long as with one, and the 30th "Keep" no longer than the first. A day is slower if thousands of parcels are loose in one container, since a theory about one of them is tried on the scans of them all.

The page uses Stet's look, tree_view, data_table, code_view, uploads, icons, dialog, toasts, tabs, tooltips and combobox. It leaves out these parts.

- sortable, since tree_view does the dragging, and the order within a bag means nothing.
- data_table for a card's rivals, since they're a list of one-line choices with nothing to sort by, and on a phone it would make a card of each of 160.
- combobox's SearchableSelect for choosing a parcel, since it's for a form's field. The plain Combobox is used.
- panes, since the columns have to wrap on a small screen, where panes would scroll.
- zoomable, since the lanes have to stay in line with the slider.
- shortcuts, since the slider and the outline already take the arrow keys.
