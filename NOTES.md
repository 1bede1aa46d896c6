# Notes

## Rules that must always hold
1. A case is approved only if a certificate covers its plant and its production date, and the
   kitchen accepts that certificate for this event.
2. A withdrawn lot is never approved, whatever certificate covers it.
3. No possible reading of a code is overlooked, and if the readings disagree, the case comes to me.
4. A missing fact is never approval: not a blank cell, a missing file, a code that can't be read,
   or a mark that I haven't yet seen.
5. A case that meets all of these is approved, so good food isn't sent back.
6. What I'm offered in its place is approved for this event too.
7. Before I choose a product or an event, and whenever I'm given an answer, I can read just which
   one it is.
8. A carton of a product that's withdrawn altogether is always refused, whatever I type.
9. Until I remove it, a delivery that the files would now refuse, or that has a withdrawn reading,
   never shows as standing.
10. Nothing is let in that the files refuse at that moment.
11. A delivery that I was told is recorded is never lost.
12. A move never loses or doubles a delivery, or changes another one.
13. Once I'm told that it's moved, neither a crash nor a second copy of the program loses the move.
14. No mark is answered while I can't read its question.
15. My acceptance never stands under another policy, or against an unacceptable meat or dairy
    certificate that I wasn't shown.
16. Removing a delivery never changes another one, and never fails silently.

## Other rules
- If two certificates cover a lot, and one says pareve and the other dairy, a case that one of them
  would approve is referred, even if the kitchen doesn't accept the other's agency.
- A date after today isn't a possible reading, since the carton is already at the door. So the
  computer's date has to be right, and the screen always shows it.
- Readings have to agree on approved or not approved. They may get there by different certificates,
  and then the marks of each have to be seen.
- A lot with no certificate is refused. It's referred when a fact is missing: the code can't be read,
  its plant isn't on file, or a certificate leaves a blank.
- At a referral, the screen shows each reading and how it was judged, and her answers about marks.
  The decision is her own. It's recorded only if she accepts the carton.
- A referral opens every certificate that could cover the carton, in the sense that a notice could.
  Its reasons begin with each of them that says meat or dairy and that the event doesn't accept,
  whether for its status, its agency or a standard that it lacks. So a dairy certificate can be
  unacceptable even at a dairy event, and likewise for meat. In case the reasons are out of view, `+`
  says again that the carton may be meat or dairy.
- A notice that's saved while she's checking the marks doesn't change that answer, since the files
  are read when its code is entered. It counts once she lets the carton in, or presses Ctrl-R and Enter.
- At a mark's question, any letter or digit but y, n and p ends the questions. Until she leaves that
  answer, no letter does anything, not even `p`, since it may be part of a code.
- Only the production date counts, so a certificate that has run out still covers what was made
  under it. The first and last days of a certificate or a notice are included.
- One good certificate is enough. If its mark isn't on the carton, another's marks are asked for.
- A certificate with blanks refers the case only if no other approves it, and only if what it does
  say is acceptable. A blank in its `standards` means that it certifies none.
- A certificate that needs a mark she found missing can't approve or refer the case, even if it has
  blanks or is disputed. It still disputes another that gives a different status.
- A year of one or two digits stands for every such year since the pattern's `used_from`. A week or
  a month stands for each of its days, and a code with no date for every day.
- A product whose maker has no pattern on file is referred, unless a notice names its code or
  withdraws it altogether.
- Enter does nothing while the code is blank, unless the product was withdrawn altogether when the
  files were last read. Then it's refused.
- It takes one notice to withdraw a product altogether. Several narrower ones don't, even if they
  leave no day between them. If there are two that do, the first in the file is the one that's shown.
- A plant and day are offered as an alternative only if a pattern on file could read a carton as
  from there and then. So a plant with no code isn't offered, unless a pattern lists it.
- An alternative is still offered if its code would have other readings, as one with no date does,
  or if its only lot is withdrawn by name, which is then listed beside it.
- Alternatives include the same product's other plants and dates. Those whose approval runs latest
  come first.
- The search for a product ignores capitals but not accents, so `creme` doesn't find Crème.
- A whole stock code puts its product first and highlights it, even if that's only just been added
  by a reload. The arrows can still choose another.
- Any event can be chosen. Today's are listed first, and one on another day is shown in yellow.
- A highlight stays on its event or product when the list is reordered, at midnight or by a reload.
  If that's no longer in the list, the highlight goes to the top.
- If the chosen event or product is renamed or removed meanwhile, it has to be chosen again.
- Names in the files are compared without regard to capitals, and extra columns are ignored.
- In the files and in what's typed, every kind of space, dash, apostrophe or double quote counts as
  the plain one, and is shown so from the files. Invisible characters are dropped.
- A withdrawn lot that none of its maker's patterns reads as made by today, at a plant on file, is a
  mistake in the file, since it would withdraw nothing. So is a plant or a product that isn't on
  file. If the maker has no pattern, any code is taken.
- So a notice can't name a lot that hasn't been made yet. To withdraw production ahead of time, give
  its plant and dates.
- Once a maker has any pattern with a `[P]`, a plant code that none of its patterns prints is taken
  for a mistyped one, such as 7 for 07. Add the pattern first.

### Letting cartons in
- `+` lets in 1 to 999 cartons at APPROVED. At REFERRED it also needs a reason that isn't blank, and
  the delivery is ACCEPTED, which changes no later look-up. At any other verdict it does nothing.
- A carton can't be accepted if any of its readings is withdrawn, or if it has none and any notice
  names its product. `+` then gives those notices.
- A plant code that isn't on file could be any plant, so that carton can't be accepted either if a
  notice withdraws that day's production at any plant. Its verdict doesn't change.
- One answer makes one delivery at most. A count that isn't taken is cleared, to be typed again.
- Just before recording, the carton is judged again by the files, with her answers about the marks.
  If the verdict has changed, even for the better, or her acceptance wouldn't stand, nothing is
  recorded and she's shown the new answer.
- If a delivery can't be saved she's told so, and can press `+` again at the same answer.

### Judging deliveries again
- Whenever the files are read, each delivery is judged for its own event, with the marks as she
  answered, and as on the day that it came in. The first of these that applies is what it shows:
  1. LOOK AGAIN, if its event or product has been renamed or removed, or the event's date has changed.
  2. PULL, if it would now be NOT APPROVED.
  3. LOOK AGAIN, if it was approved and would now be referred or need an unseen mark, or if it was
     accepted under another policy or an unrecorded one, or a notice could now cover it, or a meat
     or dairy certificate could that the event doesn't accept and that she wasn't shown.
  4. APPROVED or ACCEPTED, as it was recorded. APPROVED names the certificates that approve it now,
     one for each reading. The sheet and the line about when it came in keep those that it came in by.
- A policy is known by its name, whatever its capitals. So renaming one puts its acceptances in doubt,
  and changing what it accepts doesn't by itself. Back under that name, an acceptance stands again.
- She was shown a certificate only if the referral's reasons warned that it's meat or dairy, and not if
  it was merely opened. It's known by its number, agency and status, whatever their capitals, so if one
  of those changes, it's a new one.
- A product counts as renamed if its stock code, name or maker has changed, other than in capitals.
- Every screen warns how many are PULL or LOOK AGAIN for events today or later. If its event's row
  is gone, a delivery stays in the warning while an event of that name is still to come.
- While a file has a mistake the list isn't shown, and the warning is as the files last stood.
- The list has those in the warning first, PULL before LOOK AGAIN, and then the rest. In each group
  the latest recorded is first, which is the one lowest in the sheet.
- A REMOVED delivery stays in the sheet and the list, with the day that it was first removed, and is
  no longer judged or counted.

### Moving a delivery
- `m` reads the files, and offers the events that are today or later, nearest first, other than the
  delivery's own. If there's none she's told so. It does nothing on a REMOVED delivery.
- Esc cancels the question, and so do Ctrl-L and Ctrl-R.
- A move changes only the event and its date in the delivery's row.
- It goes ahead even if the new event doesn't take the cartons. The delivery is then judged and warned
  of like any other for that event.
- Nothing moves, and she's told why, if the sheet can't be saved, or if since she was asked the
  delivery has been changed or removed, or the event has been renamed, removed, given another date or
  policy, or has passed.
- Rows that are alike in all but their event and removal are told apart by their order. If one of
  them is edited or deleted by hand after the list is read, or one with another event or other notes
  in her own columns is sorted into its place, nothing moves, and she can try again.

### Removing a delivery
- It's removed only if it and each row that's like it read as they did when the list was read, in the
  same order and with the same notes in her own columns. Other rows don't matter, and nor does a new
  one that's the same in every cell. Otherwise nothing changes, she's told, and she can choose it again.
- That holds even if it was another copy that moved or removed a twin, since the sheet would read the
  same had it been hers, and the two been swapped.
