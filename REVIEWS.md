# Reviews

Bugs 4, 6 and 8 are still open, and so is the `#checked` half of bug 5. The others are fixed. The owner has changed the rule in question 1, and keeps the page as it is on the other questions.

## 2027-01-09, at 812388d

I read the code and its claims, and drove the page in Chromium. I tried odd and repeated pastes, edits after ticks and theories, Undo, full storage, a phone's screen and the day of 18,000 scans. On 150 drawn days with theories, each parcel's list matched the whole list, choosing saved nothing, and one parcel's tick left another's list alone. On 20,000 more, the candidates matched the slow model. I found no proved rule broken, and no bug in choosing a parcel.

A slash separates lines, and P1 alone is missing unless a case says otherwise.

### Bugs, worst first

**1. Giving a date when the day changes puts the earlier day's scans last, with no warning.**

- Input: paste `23:40 pack P1 BAG1 Leeds / 2027-01-09 / 00:10 seen BAG1 York`.
- Right: York 8, Leeds 2, as with `2027-01-08` on top, or else a warning that the first line has no date. The editor's help says "A time belongs to the last date above it, so give a date when the day changes", and this does just that.
- Seen: "2 scans read", and the list is Leeds 8 alone. 23:40 is taken to be on the 9th, after 00:10. Adding the date also removes the overnight warning, so the mistake looks mended. Adding the next day to an undated inquiry goes the same way: `14:00 pack P1 BAG1 Leeds / 16:00 seen BAG1 York / 2027-01-09 / 09:00 seen BAG1 Hull` lists York and Leeds, and not Hull.

**2. A note that begins with "Bag", "Cage" or "Truck" drops a missing parcel from the search, with no warning.**

- Input: in the sample, edit the scans to add the line `Cage CAGE-3 damaged, P-120 crushed`.
- Right: the line is reported as skipped, like other text that isn't a scan, and P-120 is still missing.
- Seen: "57 scans read", and nothing skipped. P-120 has become a cage. It's gone from the missing parcels and the clues, and Exeter garage is gone from the list. Add P-999 as missing and then delete the note, and P-120 doesn't come back.
- `Truck TRUCK-7 left Derby without CAGE-3` is accepted too. The good lines 40 and 44 are then skipped, with "A truck doesn't go inside a truck."

**3. On a real day, working through the suggestions freezes the page for minutes.**

- Input: the day in hundreds.tests, with 18,000 scans and 160 missing, built by `stet build`. Press the first "Keep" on the Theories tab, again and again. The day has 40 cards.
- Right: each takes a second or two, as the first does.
- Seen, in one run: the 1st took 2 s, the 10th 15 s, the 20th 23 s and the 27th 36 s. Those 27 took over 8 minutes in all, and I stopped there.
- Taking one found parcel off the missing list, with no theories, froze the page for 18 s. Opening took 19 to 23 s, against 2 s with one parcel missing.
- On one core, or in a busy gate, opening takes over the 30 s that a test's browser waits for a load, and that failed both tests in hundreds.tests. They now paste the missing parcels after the page has loaded, so no test opens that day with them saved. Whoever fixes this should put that back.

**4. A tick is lost when an edit spells its place in another case.**

- Input: in the sample, tick Leeds hub. Edit the scans to add `2027-01-08 05:00 seen P-200 at Leeds Hub` as the first line.
- Right: it's still ticked and last. The page takes both spellings for one place, and that lists no new parcel or theory.
- Seen: "Leeds Hub" is second, with 16 points. It's unticked, and doesn't say that it was searched.

**5. Two kinds of line that README.md says are skipped make up a place instead.**

- Input: `06:00 pack P1 BAG1 Leeds / 09:00 seen BAG1 York #checked / 09:05 seen P1 York`, or README.md's own example in `08:00 CET seen P1 York / 09:00 CET seen P1 Hull`.
- Right: the line with a comment is skipped with a warning, as it is with `# checked`, and so are both CET lines.
- Seen: no warning for either. The first says that P1 strayed from BAG1, which is at "York #checked". The second has a parcel CET at "P1 Hull", and "No scan mentions P1."

### For the owner to decide

Each follows a rule or a limit in README.md, and each could hurt a clerk.

1. **Should a count that lacks one thing show that several have left?** `06:00 pack P1 BAG1 Leeds`, the same for P2 and P3, and `08:00 count BAG1 2 York / 10:00 seen BAG1 Hull`, with all three missing. Each is said to have "parted from BAG1", though two were counted in it. The list is Leeds 15, York 9, and Hull, where the bag is, isn't on it. Without the count, Hull is first with 24. This one matters most.
2. **Should a tick outlast a later real scan at that place?** With `06:00 pack P1 BAG1 York / 09:00 seen BAG1 Hull`, tick York, and then add `15:00 seen P1 York`. York is the only place, and is still shown as searched, with its reason hidden.
3. **Should other words still pass for the place?** With a column for who scanned, `06:00,pack,P1,BAG1,Leeds,Ann / 09:00,seen,BAG1,York,Bob / 09:05,seen,P1,York,Cy` has P1 stray from "York Bob" to "York Cy". `06:30 load BAG1 onto TRUCK1 to Bristol` is read as a real scan at Bristol, and `09:00 BAG1 arrived from Hull` as one at Hull. None gets a warning.
4. **Should the midnight warning cover a text with one date?** `2027-01-08 / 23:40 pack P1 BAG1 Leeds / 00:10 seen BAG1 York` gets none, and lists Leeds alone.
5. **Should a bag that's emptied before it leaves still be suggested?** `06:00 pack P1 BAG1 Leeds / 06:00 seen BAG2 Leeds / 06:30 empty BAG2 Leeds / 09:00 empty BAG1 Hull / 10:00 count BAG2 1 York` has no suggestion, and York isn't listed. By hand, P1 in BAG2 from 06:30 is "Supported", and York is first.
6. **Should the place where a bag was counted high be listed once the bag moves on?** `06:00 pack P1 BAG1 Leeds / 06:00 pack P2 BAG2 Leeds / 09:00 empty BAG1 Hull / 10:00 count BAG2 2 York / 10:05 unpack P2 BAG2 York / 18:00 seen BAG2 Derby` lists Leeds, Derby and Hull. York, where the extra parcel was counted and the bag opened, isn't listed.

I also tried three limits that the owner has already accepted, and they're as README.md says: a repasted pack, a bag that's scanned where its van isn't, and an outer stray behind an overtaken one.

## 2027-01-09, a second review, at 77e9d0a

I drove the built page in Chromium, where the first review hadn't: adding missing parcels by keyboard, where a theory leads, "Test from", long labels, several days, zones and far dates, and added files. The numbers go on from that review's, and its bugs are still open. A slash separates lines, and P1 alone is missing unless a case says otherwise.

I found nothing wrong with a double click, two new inquiries and then Undo, a saved inquiry that's cut short, ticks in two tabs by turns, a file that isn't UTF-8, 5,000 places, or the editor and slider on the day of 18,000 scans. On 60 drawn days, 1,500 random clicks and drags caused no panic and changed no scan, and each list was the same after a reload.

### Bugs, worst first

**6. A suggestion or theory follows the van after a count shows that its bag has left the van.**

- Input: `06:00 pack P1 BAG1 Leeds / 06:00 seen BAG2 Leeds / 08:00 empty BAG1 Derby / 09:00 count BAG2 1 York / 09:30 load BAG2 VAN1 York / 09:30 load BAG3 VAN1 York / 11:00 count VAN1 1 Ripon / 11:05 unload BAG3 VAN1 Ripon / 15:00 seen VAN1 Hull`.
- Right: P1 in BAG2 leads to York, where BAG2 was last known to be, as it does with `empty VAN1` in place of that count. README.md says that a short count shows a bag to have left, and the van's one bag was BAG3.
- Seen: Hull 9, Leeds 5, Derby 3, with "look in BAG2" at Hull. Neither York nor Ripon is listed. Once it's kept, it's "Supported", Hull has 20, and its card doesn't mention the van's count.
- The page can contradict itself. Change the second line to `06:00 pack P2 BAG2 Leeds` and BAG2's count to 2, with P2 missing too. A clue then says "BAG2 parted from VAN1" by Ripon, while the first place is Hull, to "look in BAG2".

**7. Typing a missing parcel's whole label and pressing Enter can add another parcel.**

- Input: `06:00 pack P12 BAG1 Leeds / 06:05 pack P1 BAG2 Leeds / 09:00 seen BAG1 York / 09:00 seen BAG2 Hull`, with none missing. Type or paste `P1` in "Missing parcels", and press Enter.
- Right: P1 is missing, and the list is Hull 8, Leeds 2, as it is after a comma or Tab.
- Seen: P12 is saved as missing and P1 isn't. The list is York 8, Leeds 2. Entering a label that's already missing can add a longer one too.
- Enter after a pasted list adds a parcel that nobody named. With the sample's scans and none missing, paste `P-103, P-105, P-106, P-107, P-120` and press Enter. P-101, which arrived, is now missing too, and Bristol depot is first with 23, in place of Derby cross-dock.

**8. With more than one day, "All scans" cuts off the minutes.**

- Input: in the sample, change the date to `2027-01-28`, and add `2027-01-29 / 09:00 seen TRUCK-7 at Plymouth`. Open "All scans", in a window 1,440 pixels wide.
- Right: each scan's time can be read.
- Seen: 06:05 and 06:08 both show as "28 Jan 06:0", with half of that last digit gone.

### For the owner to decide

7. **Should a parcel that's scanned just after its bag was counted short be taken as back in the bag?** `06:00 pack P1 BAG1 Leeds / 06:00 pack P2 BAG1 Leeds / 09:00 count BAG1 1 York / 09:05 seen P1 York / 12:00 seen BAG1 Hull` lists Hull 8, to "look in BAG1", and York 2. Nothing packed P1 again, and it may be lying loose at York. Without the scan of P1, it "parted from BAG1", and Hull isn't listed. This one matters most.
8. **Should the last place where a parcel's bag was really scanned be listed?** `06:00 pack P1 BAG1 Leeds / 07:00 pack BAG1 TRUCK1 Leeds / 09:00 unpack BAG1 TRUCK1 York / 09:30 pack BAG1 TRUCK2 York / 12:00 seen TRUCK2 Hull` lists Hull 8 and Leeds 2. Only the truck was scanned at Hull, as in SPEC.md's opening, and York, where the bag changed trucks, isn't listed.
9. **Should "Test from" offer a moment that the scans rule out?** In `06:00 pack P1 BAG1 Leeds / 06:00 pack P2 BAG1 Leeds / 06:00 seen BAG2 Leeds / 09:00 count BAG1 2 Derby / 10:00 seen BAG2 Derby / 12:00 count BAG1 1 Hull / 13:00 count BAG2 1 York`, keep the suggestion, which is "Supported" from 10:00. Its card offers "Test from 06:00", before P1 was counted at Derby. That replaces the theory, with no Undo, and York drops from 20 to 8.
10. **Should a mix of times with and without a zone get a warning?** In `2027-01-08T06:00:00-05:00 pack P1 BAG1 Leeds / 09:00 seen BAG1 York`, the first becomes 11:00 and the second stays, so their order is swapped and Leeds is the only place. That's what a clerk gets by typing a local time under an export.
11. **Should a long label keep its end?** On a phone, RR123456703GB and RR123456705GB are both "RR1234567…" in the outline when they're missing, and "RR12345…" in the lanes. Tracking numbers of 22 digits look alike in a window 1,440 pixels wide too.
