# Reviews

## 2027-01-08, of b2dc250

No wrong key, note, capo or conflict turned up. There's one minor bug, and some gaps for the owner to decide.

### What was tried

All of it was on the built page, in Chromium. Nobody listened to the sound, or used a real phone or the print dialog.

- 300 made-up services, with 893 pieces, against a model written for this review. They had both modes, up to seven sharps or flats, odd spellings, gaps between singers, both ends of the piano, picks and every limit for the organist. The ranking, the overview, the key in the verdict, the starting notes, the written keys, the capo and the notices all agreed, on screen and copied.
- 60 random sessions of 70 steps, by mouse and keyboard, 390 and 1280 wide. Undo and Redo brought back each saved service and its picks, across fresh starts and removed pieces.
- Odd text for a note, Ctrl+Z in a field, a drag that ends outside the chart, two tabs, a damaged save, full storage, the frequencies that are played, and PDFs of both sheets, from dark mode and with eight parts.
- Thirty pieces with eight parts and 200 singers, where a tick takes about 50 ms.

### Bugs

1. **Minor: Undo forgets all but the last 1,000 steps, and nothing says so.**
   - Input: rename Amara, choose Start over and "With the example", click her tick 1,001 times, and press Undo until it's disabled.
   - Right answer: the roll from before the fresh start. README.md says that changes can be undone until you leave the page, and the page says "Until you leave the page, Undo brings back what you had."
   - What it did: Undo stopped after 1,000 presses, short of the fresh start, and the old roll was gone. Few users would go back that far.

### For the owner to decide

These keep to README.md, and some are as a ticket asked, but each could hurt a user. The worst is first.

1. **Start over can lose the whole roll for good.** It doesn't ask first, and nothing keeps a copy. Rename Amara, start over and reload: Undo is disabled, and the old service is nowhere in storage. One tick in a second tab does the same, though the first has just promised Undo "until you leave the page". It's also the only way to clear last Sunday's pieces at once.
2. **A sheet can rest on notes that she tried to replace, with no warning.** Type "C" as Ben's highest note, meaning C4, and press Enter. The sheet warns that it's still using C3 to F4, but that warning is missing after a reload, and from a sheet that's copied in another tab. It's also missing if the browser prints before the field is left. After such a mistake in a part, New piece copies the old notes, and the copy has no warning.
3. **A new singer can be left out of a piece unnoticed.** Choose "everyone", add a piece and rename its Tenor "Tenors". In the anthem, add a tenor with C3 to C4. The anthem's row says that no key fits, while the other says "Comfortable", with no warning. He's under "Not singing this piece" there, which she only sees by opening it.
4. **Correcting the original key changes a picked key.** Pick F major, and then make the original key A major. The cue sheet is now for G major, since a pick is a move. The pitches are the same, but every player's key is new, and nothing points that out.
5. **The verdict and the cue sheet don't say when nobody can sing a whole line.** Give Ben C3 to A3, and Idris B♭3 to A4. The verdict is "Sing it in F major", where each tenor can reach about half of the part, and the sheet has no word of it. The ranking and the sentence under the keyboard name both as stretched.
6. **A tab that hasn't heard of a change can put back an old note.** Lower Ben's highest note to D4 in storage without telling the tab, as if it were frozen, and then change his lowest note there. His highest is F4 again, with no warning.

## 2027-01-08, second review, of 75a783d

This looked where the review above didn't. Again, no wrong key, note, capo or conflict turned up. There are three bugs in how the page is worked or drawn, and three more gaps for the owner.

### What was tried

All of it was on the built page, in Chromium. Touch and high contrast were emulated. Nobody listened to the sound, or used a real phone, a screen reader or the print dialog.

- 400 made-up choirs against a model written for this review, for what's drawn and worded: the sentences for every kind of conflict, where the bars and dots lie over the piano, the numbers on the bars, the staves' signatures and notes, and the guitar's chords and fingering. All agreed, as did the rankings and notices in the ticket's cases.
- Touch: dragging, scrolling and pinching on the bars, reordering pieces, and tapping Copy straight from a mistyped note.
- Pressing a control twice, quickly and slowly, in windows from 390 to 1920 wide. Sorting the ranking, the instrument picker, and Undo in the middle of moving a piece.
- Back after another tab's changes, a restart of the browser, blocked storage, and hand-made saves in both older formats.
- Names with emoji, control characters and an input method, a window 320 wide, and high contrast.

### Bugs

1. **Pinching to zoom on the bars changes the piece's key, and saves it.**
   - Input: on a touch screen 390 wide, open the example, and pick F major. Put two fingers on the bars, 40 pixels apart, and spread them by 60 pixels each.
   - Right answer: the page zooms, as it does for the same pinch on the verdict or the piano, and the pick stays. A pinch isn't a drag, and the bars have small print that she may well want to enlarge.
   - What it did: it didn't zoom, and picked E major, up 9 semitones. That replaced her pick and outlasted a reload, and Undo didn't bring F major back. With no earlier pick, the cue sheet went from E♭ major to D major, up 7.
2. **Minor: on the untouched example, pressing New piece twice can remove the anthem.**
   - Input: in a window 1280 or 1920 wide, click the middle of New piece, and a second later click again without moving the mouse. Or double-click there, and type the title "Ave Maria".
   - Right answer: two or three pieces, with the anthem among them. She asked only to add one.
   - What it did: only an untitled piece was left, with no message. After the first click, the anthem's ✕ is under the pointer. A double click doesn't press it, but moves the focus there, so the title is lost and its space removes the anthem. At 390 wide, a second tap after 0.3 s picks G major for the new piece, which is out of range. Undo brings a removed piece back, and the removal didn't happen with a choir of her own.
3. **Minor: in high contrast, the bars and the black keys aren't drawn.**
   - Input: open the example with `forced-colors: active`, as a Windows contrast theme sets it, and press As written.
   - Right answer: bars along a keyboard, as SPEC.md asks.
   - What it did: there are no bars, shading, black keys or starting-note dots, and four of the legend's swatches are blank. The overview's chosen column is black on dark blue. The note names, the numbers beside the bars, the verdict and the cue sheet can still be read.

### For the owner to decide

1. **A pick can't be undone, and trying undoes something else.** Untick Idris, pick a key by mistake, and press Undo. The pick stays, and Idris is ticked again, with no message. On a phone his row is off the screen, and a tap on the bars that slips 5 pixels is enough to pick a key. README.md says that "every change can be undone", and doesn't except picks.
2. **Damaged picks are dropped without a word.** Make the saved `pick` unreadable, and reload. The piece goes back to the suggested key, with no notice, though a damaged service gets one.
3. **The instrument search misses everyday names.** "Bb trumpet", "French horn" and "alto saxophone" find nothing, though all three are on the list.
