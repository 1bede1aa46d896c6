# Notes

## Open questions
The spec is silent on these. Each has the answer that the program uses until the owner gives another.

- **What if two certificates cover a lot, and one says pareve and the other dairy?** The case is
  referred, even if the kitchen doesn't accept one of the two agencies.
- **Is a date after today a possible reading?** No, since the carton is already at the door. So the
  computer's date has to be right, and the screen always shows it.
- **What must readings agree on?** On approved or not approved. They may get there by different
  certificates, and then the marks of each have to be seen.
- **Is a lot with no certificate refused or referred?** Refused. It's referred when a fact is
  missing: the code can't be read, its plant isn't on file, or a certificate leaves a blank.

## Rules that must always hold
1. A case is approved only if a certificate covers its plant and its production date, and the
   kitchen accepts that certificate for this event.
2. A withdrawn lot is never approved, whatever certificate covers it.
3. No possible reading of a code is overlooked, and if the readings disagree, the case comes to me.
4. A missing fact is never approval: not a blank cell, a missing file, a code that can't be read,
   or a mark that I haven't yet seen.
5. A case that meets all of these is approved, so good food isn't sent back.
6. What I'm offered in its place is approved for this event too.
