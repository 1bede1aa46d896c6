# Notes

## Open questions
None.

## Rules that must always hold
1. A case is approved only if a certificate covers its plant and its production date, and the
   kitchen accepts that certificate for this event.
2. A withdrawn lot is never approved, whatever certificate covers it.
3. No possible reading of a code is overlooked, and if the readings disagree, the case comes to me.
4. A missing fact is never approval: not a blank cell, a missing file, a code that can't be read,
   or a mark that I haven't yet seen.
5. A case that meets all of these is approved, so good food isn't sent back.
6. What I'm offered in its place is approved for this event too.
7. Before I choose a product or an event, and whenever I'm given an answer, I can read just which
   one it is.
8. A carton of a product that's withdrawn altogether is always refused, whatever I type.

## Other rules
- If two certificates cover a lot, and one says pareve and the other dairy, a case that one of them
  would approve is referred, even if the kitchen doesn't accept the other's agency.
- A date after today isn't a possible reading, since the carton is already at the door. So the
  computer's date has to be right, and the screen always shows it.
- Readings have to agree on approved or not approved. They may get there by different certificates,
  and then the marks of each have to be seen.
- A lot with no certificate is refused. It's referred when a fact is missing: the code can't be read,
  its plant isn't on file, or a certificate leaves a blank.
- A referral isn't recorded. The screen shows each reading and how it was judged, and the decision
  is the supervisor's own.
- A notice that's saved while she's checking the marks doesn't count for that carton, since the files
  are read when its code is entered. Ctrl-R and Enter judge it again.
- Only the production date counts, so a certificate that has run out still covers what was made
  under it. The first and last days of a certificate or a notice are included.
- One good certificate is enough. If its mark isn't on the carton, another's marks are asked for.
- A certificate with blanks refers the case only if no other approves it, and only if what it does
  say is acceptable. A blank in its `standards` means that it certifies none.
- A year of one or two digits stands for every such year since the pattern's `used_from`. A week or
  a month stands for each of its days, and a code with no date for every day.
- A product whose maker has no pattern on file is referred, unless a notice names its code or
  withdraws it altogether.
- Enter does nothing while the code is blank, unless the product was withdrawn altogether when the
  files were last read. Then it's refused.
- It takes one notice to withdraw a product altogether. Several narrower ones don't, even if they
  leave no day between them. If there are two that do, the first in the file is the one that's shown.
- A plant and day are offered as an alternative only if a pattern on file could read a carton as
  from there and then. So a plant with no code isn't offered, unless a pattern lists it.
- An alternative is still offered if its code would have other readings, as one with no date does,
  or if its only lot is withdrawn by name, which is then listed beside it.
- Alternatives include the same product's other plants and dates. Those whose approval runs latest
  come first.
- The search for a product ignores capitals but not accents, so `creme` doesn't find Crème.
- Any event can be chosen. Today's are listed first, and one on another day is shown in yellow.
- A highlight stays on its event or product when the list is reordered, at midnight or by a reload.
  If that's no longer in the list, the highlight goes to the top.
- If the chosen event or product is renamed or removed meanwhile, it has to be chosen again.
- Names in the files are compared without regard to capitals, and extra columns are ignored.
- In the files and in what's typed, every kind of space, dash, apostrophe or double quote counts as
  the plain one, and is shown so from the files. Invisible characters are dropped.
- A withdrawn lot that none of its maker's patterns reads as made by today, at a plant on file, is a
  mistake in the file, since it would withdraw nothing. So is a plant or a product that isn't on
  file. If the maker has no pattern, any code is taken.
- So a notice can't name a lot that hasn't been made yet. To withdraw production ahead of time, give
  its plant and dates.
- Once a maker has any pattern with a `[P]`, a plant code that none of its patterns prints is taken
  for a mistyped one, such as 7 for 07. Add the pattern first.
