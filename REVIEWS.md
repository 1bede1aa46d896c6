# Reviews

## 2027-01-09, after "Move a delivery to another event"
Read all of the program's code, and ran the built program on pseudo-terminals. Each case starts from
a copy of the sample kitchen on 2027-01-10, and cartons are let in for the wedding unless it says
otherwise.

These went as they should: moves with the delivery, the event, the policy or a notice changed
meanwhile; 20 rounds of three copies moving at once while one was killed; 26 reasons full of quotes
and formula signs; sheets with blank rows, own columns, line breaks in cells or a last row cut short;
a sheet linked outside the folder (refused); keys typed ahead, a paste, and 60 events; and 10,000
deliveries of a product with 1,000 certificates (0.4 s for a look-up). No move lost or doubled a
delivery.

### Bugs
Both need two deliveries that are alike, and rows that shift in the sheet while the list is open.
Begin each by letting in 1 carton of the chips `L6310-N2`, and then 3 cartons of `L6307-N2` twice, so
that rows 3 and 4 of deliveries.csv are alike. Press Ctrl-L, which highlights row 4.

1. **`x` `y` removes a different delivery, with no warning.** Delete row 2 (`L6310-N2`) from the sheet
   by hand. In a second copy, press Ctrl-L, `m` and Enter, which moves the highlighted delivery to the
   breakfast. In the first copy, press `x` and `y`.
   - Right: nothing is removed, and she's told why. NOTES.md says "A delivery isn't removed if another
     copy has moved it since the list was read."
   - Seen: the other delivery, which is still for the wedding, is marked REMOVED, so no later notice
     would warn of it. The one that she chose is APPROVED for the breakfast. There's no message.
2. **`x` `y` removes nothing, but shows REMOVED.** Press `x` and `y`, as for a delivery that was entered
   twice, and then Down, to highlight the twin that's still APPROVED. Delete row 2 from the sheet by
   hand, and press `x` and `y`. This needs no second copy. A sort that swaps the two twins, in place of
   the deletion, does the same.
   - Right: the highlighted delivery is marked REMOVED, as README.md says, or she's told that it wasn't.
   - Seen: the sheet is unchanged, byte for byte, and there's no message. The highlight jumps to the
     twin that was already removed, so the screen says `Status REMOVED on 2027-01-10`. The one that she
     chose is still APPROVED, or still PULL if it was.

### For the owner to decide
Each was tried, and does what NOTES.md or README.md says. Those that could hurt most are first.

1. **Should an ACCEPTED delivery be asked about when it moves to another policy?** Accept the heavy
   cream `36-26??` for the breakfast, and move it to the wedding, or on to the seder. It's a green
   ACCEPTED with a plain `Moved`, though its only certificate says dairy. Nor do marks count: accept
   the bars `2646X1`, add `X` to Ghent's codes, and move them to the seder. They're ACCEPTED, with the
   Passover hologram never seen.
2. **Should a plant code that isn't on file be barred by a withdrawn lot of that day?** `SA 26230B` is
   withdrawn by name. Misread as `5A 26230B`, those tomatoes are referred and can be accepted, and the
   lot is mentioned only under the alternatives. `S1 26230B`, from the same plant and day, is approved.
3. **Should the program notice rows that vanish while it's running?** With the notice's row gone, a
   PULL is APPROVED again. With an older deliveries.csv saved over it, a move is undone. With the file
   deleted, the list says "Nothing has been let in yet." None of these gives a warning.
4. **Should a delivery stay in the warning if its event is both renamed and postponed?** Change the
   wedding to `Adler-Katz wedding,2027-01-17`, and withdraw the chips. From 2027-01-11 there's no warning.
5. **Should a move be refused if the new event doesn't take the cartons?** The whipping cream
   `03NOV26 10:15` moves from the breakfast to the wedding and is PULL, and she's told so. The bars
   `2646G1` are LOOK AGAIN at the seder, and the only way to answer for its marks is to enter them again.
6. **Should a moved delivery name the certificate that approves it now?** If a second certificate
   covers the chunks `A020127` for Passover, at the seder they're "APPROVED by LK-4410", whose agency
   that event doesn't accept.
7. **Should her own columns tell twins apart?** If they differ only there (`cellar`, `attic`), and a
   sort swaps them while `m` is asking, the other one moves, with a plain `Moved`.
8. **Is the wait for codes with no date acceptable?** README.md's 2 s for 10,000 such deliveries holds
   for one plant and a pattern used since 2021. With three plants and a pattern used since 2000, every
   look-up of any product takes 16 s, though all those deliveries are for a past event.
9. **Should "Moved to …, but there it's PULL" go when the highlight does?** It stays below an APPROVED
   delivery after Down, and on the code screen after Esc.

## 2027-01-09, a second review of the same code
The first review was mostly of moves and the sheet, so this one is of the look-up at the door: what
an answer shows, certificates that overlap, the other seven files, the clock and the terminal. Cases
start as they do above. The two bugs above weren't tried again, and no code has changed since.

These went as they should: the folder replaced, or its link pointed elsewhere, while in use; a sheet
with CR line ends (refused); midnight on the real clock, with a count half typed; time zones; the
years 0000 and 9999; signals, and a closed terminal; a removal undone by hand; escape codes in a
notice; 300 kitchens with odd names and marks, each let in and moved; 40 runs of 900 random keys,
resizes and file edits (no panic); 3,000 alternatives (0.2 s); and a notice that names 1,000 lots of
100 products (2.5 s for each look-up).

### Bugs
1. **A referral hides the certificate that says the lot is dairy, if another has a blank.** Add
   `LK-4420,Lakeside Kashrus,CHUNK-5,Reno,2026-06-01,2027-05-31,dairy,none,Lakeside Kashrus symbol` to
   certificates.csv. For the wedding, which is a meat meal, look up the chunks `R121226`.
   - Right: the answer opens LK-4420, and says that it's dairy. SPEC.md says "The program opens the
     applicable certificate", and that's the only one that names this plant and covers this day. The
     decision is hers, and this is the fact that she most needs. `R111126`, made a month earlier, does
     show it.
   - Seen: REFERRED, and the only reason is "LK-4415 doesn't say which plants it covers." The only
     certificate that's opened is LK-4415, which says **pareve**. Neither LK-4420 nor the word dairy
     is anywhere in the answer. `+` accepts the cartons for the wedding, and they're listed as ACCEPTED.
   - Another kind of blank does the same. Add only
     `HV-2700,Harbor Vaad,CHIP-10,Lille,2026-01-01,2026-12-31,,none,Harbor Vaad symbol`, and the chips
     `L6307-F1` are referred with no mention of CB-0877, which says that they're dairy.

### For the owner to decide
Each was tried, and NOTES.md and README.md don't rule it out. Those that could hurt most are first.

1. **Should an ACCEPTED delivery be warned of when a new certificate says that it's dairy?** Accept the
   chunks `R121226` for the wedding, and only then add LK-4420, as in the bug. It stays ACCEPTED, with
   no warning, and the list doesn't mention LK-4420.
2. **Should a carton be refused if it lacks a mark that every certificate needs?** In the sample as it
   is, look up the chunks `A121226`, and answer `n` to the Lakeside Kashrus symbol. It's REFERRED, and
   can be accepted, because LK-4415 has a blank, though LK-4415 needs that same symbol. Her "no" is
   gone from the answer, which says "The papers on file don't settle it." `A111126` is refused.
3. **Should an alternative show its stock code?** Add a `CHIP-10D` with the same name, maker and kind
   as the chips, certified as dairy from Newark. Its `L6307-N2` is refused, and just below is "Approved
   alternative: Dark chocolate chips, 10 kg, by Alder Cocoa", from Newark, with dates that include this
   carton's. That means CHIP-10, but it reads as the carton in her hand.
4. **Should a plant whose maker has no product or pattern be a mistake in the file?** Mistype Tema's
   maker as `Alder Coca` in plants.csv, and nothing is reported. The uncertified chips `L6307-T4` are
   then referred, not refused. If Tema also prints `N2`, `L6307-N2` is approved, not referred.
5. **Should README.md warn of a certificates.csv that's cut short?** It warns only of lost notices and
   deliveries. Cut the file just after HV-2611's first mark, and the chips `L6307-N2` are APPROVED
   without the word PAREVE being asked for.
6. **Can a certificate have two agencies?** With `Harbor Vaad; Lakeside Kashrus` as HV-2611's agency,
   the file loads and the chips `L6307-N2` are refused, though the wedding accepts both.
7. **Should a deliveries.csv that's a broken link be reported?** The list says "Nothing has been let in
   yet", as for a deleted file in question 3 of the first review. A save does fail, and says so.
