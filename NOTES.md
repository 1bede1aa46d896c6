# Notes

## Open questions
The spec is silent on these. Each has the answer that the program uses until the owner gives another.

- **What if two certificates cover a lot, and one says pareve and the other dairy?** A case that one of
  them would approve is referred, even if the kitchen doesn't accept the other's agency.
- **Is a date after today a possible reading?** No, since the carton is already at the door. So the
  computer's date has to be right, and the screen always shows it.
- **May a notice name a lot that hasn't been made yet?** No, that's taken for a mistyped code. To
  withdraw production ahead of time, give its plant and dates.
- **May a plant have a code that none of its maker's patterns prints?** No, that's taken for a
  mistyped code, such as 7 for 07, once the maker has any pattern with a `[P]`. Add the pattern first.
- **What must readings agree on?** On approved or not approved. They may get there by different
  certificates, and then the marks of each have to be seen.
- **Is a lot with no certificate refused or referred?** Refused. It's referred when a fact is
  missing: the code can't be read, its plant isn't on file, or a certificate leaves a blank.
- **Should a notice that withdraws all of a product refuse a carton whose code can't be read?** It's
  referred, like any such code, and the notice is listed below the verdict.
- **Does a withdrawn lot take in other codes for the same plant and day?** No, only that very code.
  With `SA 26230B` withdrawn, `S1 26230B` from the same plant is approved, and so is a code that
  differs only in its time of day. To withdraw them all, give the plant and date.
- **Should an alternative be left out if its cartons still wouldn't be approved?** Only if they
  can't be read at all. It's offered if its code would have other readings, as one with no date does,
  or if its only lot is withdrawn by name, which is then listed beside it.
- **Does a notice that's saved while she's checking the marks count for that carton?** No, the files
  are read when its code is entered. Ctrl-R and Enter judge it again.
- **Should a notice that vanishes from withdrawals.csv be pointed out?** No. A file that has lost
  whole rows, or is replaced by an older copy, is taken as it is, so those lots are approved again.
- **Does a referral need recording?** Nothing is saved. The screen shows each reading and how it was
  judged, and the decision is the supervisor's own.

## Rules that must always hold
1. A case is approved only if a certificate covers its plant and its production date, and the
   kitchen accepts that certificate for this event.
2. A withdrawn lot is never approved, whatever certificate covers it.
3. No possible reading of a code is overlooked, and if the readings disagree, the case comes to me.
4. A missing fact is never approval: not a blank cell, a missing file, a code that can't be read,
   or a mark that I haven't yet seen.
5. A case that meets all of these is approved, so good food isn't sent back.
6. What I'm offered in its place is approved for this event too.

## Other rules
- Only the production date counts, so a certificate that has run out still covers what was made
  under it. The first and last days of a certificate or a notice are included.
- One good certificate is enough. If its mark isn't on the carton, another's marks are asked for.
- A certificate with blanks refers the case only if no other approves it, and only if what it does
  say is acceptable. A blank in its `standards` means that it certifies none.
- A year of one or two digits stands for every such year since the pattern's `used_from`. A week or
  a month stands for each of its days, and a code with no date for every day.
- A product whose maker has no pattern on file is referred, unless a notice names its code.
- A plant and day are offered as an alternative only if a pattern on file could read a carton as
  from there and then. So a plant with no code isn't offered, unless a pattern lists it.
- Alternatives include the same product's other plants and dates. Those whose approval runs latest
  come first.
- The search for a product ignores capitals but not accents, so `creme` doesn't find Crème.
- Any event can be chosen. Today's are listed first, and one on another day is shown in yellow.
- A highlight stays on its event or product when the list is reordered, at midnight or by a reload.
  If that's no longer in the list, the highlight goes to the top.
- If the chosen event or product is renamed or removed meanwhile, it has to be chosen again.
- Names in the files are compared without regard to capitals, and extra columns are ignored.
- In the files and in what's typed, every kind of space, dash, apostrophe or double quote counts as
  the plain one, and is shown so from the files. Invisible characters are dropped.
- A withdrawn lot that none of its maker's patterns reads as made by today, at a plant on file, is a
  mistake in the file, since it would withdraw nothing. So is a plant or a product that isn't on
  file. If the maker has no pattern, any code is taken.
