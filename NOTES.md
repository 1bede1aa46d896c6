# Notes

## Rules that must always hold
1. A case is approved only if a certificate covers its plant and its production date, and the
   kitchen accepts that certificate for this event.
2. A withdrawn lot is never approved, whatever certificate covers it. A carton of a product that's
   withdrawn altogether is always refused, whatever I type.
3. No possible reading of a code is overlooked, and if the readings disagree, the case comes to me.
4. A missing fact is never approval: not a blank cell, a missing file, a code that can't be read,
   or a mark that I haven't yet seen.
5. A case that meets all of these is approved, so good food isn't sent back.
6. What I'm offered in its place is approved for this event too.
7. Before I choose a product or an event, and whenever I'm given an answer, I can read just which
   one it is. No mark is answered while I can't read its question.
8. Nothing is let in that the files refuse at that moment. Until I remove it, a delivery that the
   files would now refuse, or that has a withdrawn reading, never shows as standing.
9. My acceptance never stands under another policy, or against an unacceptable meat or dairy
   certificate that I wasn't shown.
10. Once I'm told that a delivery is recorded or moved, that's never lost, even to a crash or a
    second copy of the program.
11. Moving or removing a delivery never changes another one. A move never loses or doubles a
    delivery, and a removal never fails silently.

## Other rules
README.md gives the main rules, and defines *reading* and *could cover*. These are the rest.

### Reading the files and the codes
- Names in the files are compared without regard to capitals, and extra columns are ignored.
- In the files and in what's typed, every kind of space, dash, apostrophe or double quote counts as
  the plain one, and is shown so from the files. Invisible characters are dropped.
- It's a mistake for a certificate or a notice to name a plant or a product that isn't on file.
- A notice can't name a lot that hasn't been made yet, so to withdraw production ahead of time she
  gives its plant and dates. If the maker has no pattern, a notice may name any code.
- Once a maker has any pattern with a `[P]`, a plant code that none of its patterns prints is taken
  for a mistyped one, such as 7 for 07. So the pattern has to be added first.
- A date after today isn't a possible reading, since the carton is already at the door. So the
  computer's date has to be right, and the screen always shows it.
- A year of one or two digits stands for every such year since the pattern's `used_from`. A week or
  a month stands for each of its days, and a code with no date for every day. If the maker has no
  pattern, no code can be read.

### Choosing an event and a product
- Any event can be chosen. Today's are listed first, and one on another day is shown in yellow.
- The search for a product ignores capitals but not accents, so `creme` doesn't find Crème.
- A highlight stays on its event or product when the list is reordered, at midnight or by a reload,
  and goes to the top if that's gone. But it goes to a product that a reload has just added, if she
  has typed its whole stock code. The arrows can still choose another.
- If the chosen event or product is renamed or removed meanwhile, it has to be chosen again.
- Enter does nothing while the code is blank, unless the product was withdrawn altogether when the
  files were last read.

### Judging a carton
- Only the production date counts, so a certificate that has run out still covers what was made
  under it. The first and last days of a certificate or a notice are included.
- One good certificate is enough for a reading, and if its mark isn't on the carton, another's marks
  are asked for. Readings may be approved by different certificates, and then the marks of each have
  to be seen.
- A certificate with blanks refers the case only if no other approves it, and only if what it does
  say is acceptable. A blank in its `standards` means that it certifies none.
- If certificates disagree on whether a lot is meat, dairy or pareve, a case that one of them would
  approve is referred, even if the kitchen doesn't accept the other's agency.
- A certificate that needs a mark she found missing can't approve or refer the case, even if it has
  blanks or is disputed. It still disputes another that gives a different status.
- A meat or dairy certificate is unacceptable if the policy refuses its status or its agency, or
  needs a standard that it lacks. So a dairy one can be unacceptable even at a dairy event, and
  likewise for meat.
- It takes one notice to withdraw a product altogether. Several narrower ones don't, even if they
  leave no day between them. If there are two that do, the first in the file is the one that's
  shown.
- A notice that's saved while she's checking the marks counts only once she lets the carton in, or
  enters its code again.
- Once a stray key has ended the questions about marks, no letter does anything until she leaves
  that answer, not even `p`, since it may be part of a code.

### Alternatives
- Every plant and day up to today that's approved on paper is offered, if a pattern on file could
  read a carton as from there and then. So a plant with no code isn't offered, unless a pattern
  lists it.
- They include the same product's other plants and dates, and those whose approval runs latest come
  first. A product's lots that are withdrawn by name are listed beside it.

### Letting cartons in
- `+` does nothing at NOT APPROVED or CHECK THE MARKS, and one answer makes one delivery at most.
- A count that isn't taken is cleared, to be typed again, and a reason can't be blank.
- If the referral warned of a meat or dairy certificate, `+` says so again, in case the reasons are
  out of view.
- Just before recording, the carton is judged again by the files, with her answers about the marks.
  If the verdict has changed, even for the better, or her acceptance wouldn't stand, nothing is
  recorded and she's shown the new answer.
- If a delivery couldn't be saved, she can press `+` again at the same answer.
- An acceptance changes no later look-up.

### Judging deliveries again
- A delivery is judged for its own event, with the marks as she answered, and as on the day that it
  came in. The first of these that applies is what it shows:
  1. LOOK AGAIN, if its event has been renamed, removed or given another date, or its product has
     been removed or given another stock code, name or maker, other than in capitals.
  2. PULL, if it would now be NOT APPROVED.
  3. LOOK AGAIN, if it was approved and would now be referred or need an unseen mark, or if it was
     accepted and her acceptance no longer holds.
  4. APPROVED or ACCEPTED, as it was recorded. APPROVED names the certificates that approve it now,
     one for each reading. The sheet and the line about when it came in keep those that it came
     in by.
- A policy is known by its name. So renaming one puts its acceptances in doubt, and changing what it
  accepts doesn't by itself. Back under that name, an acceptance stands again.
- She was shown a certificate only if the referral's reasons warned that it's meat or dairy, and not
  if it was merely opened. It's known by its number, agency and status, so if one of those changes,
  it's a new one.
- If its event's row is gone, a delivery stays in the top row's warning while an event of that name
  is still to come. While a file has a mistake, that warning is as the files last stood.
- The list has those in the warning first, PULL before LOOK AGAIN, and then the rest. In each group
  the one lowest in the sheet is first.
- A REMOVED delivery stays in the sheet and the list, with the day that it was first removed. It's
  no longer judged or counted, and can't be moved.

### Moving and removing
- `m` reads the files, and offers the events nearest first, leaving out the delivery's own. If
  there's none she's told so. Esc, Ctrl-L and Ctrl-R each cancel the question.
- A move is refused if since she was asked the delivery has been changed or removed, or the event
  has been renamed, removed, given another date or policy, or has passed.
- Twins are rows that are alike in all but their event, their removal and the notes in her own
  columns, and they're told apart by their order. A move is refused if a twin has been deleted, or
  edited so that it's no longer one, or if a row with another event or other notes has been sorted
  into the delivery's place.
- A removal is refused unless the delivery and each twin read as they did when the list was read, in
  the same order and with the same notes, even if it was another copy that changed a twin. Other
  rows don't matter, and nor does a new one that's the same in every cell.
