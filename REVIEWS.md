# Reviews

## 2027-01-08, of b2dc250

No wrong key, note, capo or conflict turned up. There's one minor bug, and some gaps for the owner to decide.

### What was tried

All of it was on the built page, in Chromium. Nobody listened to the sound, or used a real phone or the print dialog.

- 300 made-up services, with 893 pieces, against a model written for this review. They had both modes, up to seven sharps or flats, odd spellings, gaps between singers, both ends of the piano, picks and every limit for the organist. The ranking, the overview, the key in the verdict, the starting notes, the written keys, the capo and the notices all agreed, on screen and copied.
- 60 random sessions of 70 steps, by mouse and keyboard, 390 and 1280 wide. Undo and Redo brought back each saved service and its picks, across fresh starts and removed pieces.
- Odd text for a note, Ctrl+Z in a field, a drag that ends outside the chart, two tabs, a damaged save, full storage, the frequencies that are played, and PDFs of both sheets, from dark mode and with eight parts.
- Thirty pieces with eight parts and 200 singers, where a tick takes about 50 ms.

### Bugs

1. **Minor: Undo forgets all but the last 1,000 steps, and nothing says so.**
   - Input: rename Amara, choose Start over and "With the example", click her tick 1,001 times, and press Undo until it's disabled.
   - Right answer: the roll from before the fresh start. README.md says that changes can be undone until you leave the page, and the page says "Until you leave the page, Undo brings back what you had."
   - What it did: Undo stopped after 1,000 presses, short of the fresh start, and the old roll was gone. Few users would go back that far.

### For the owner to decide

These keep to README.md, and some are as a ticket asked, but each could hurt a user. The worst is first.

1. **Start over can lose the whole roll for good.** It doesn't ask first, and nothing keeps a copy. Rename Amara, start over and reload: Undo is disabled, and the old service is nowhere in storage. One tick in a second tab does the same, though the first has just promised Undo "until you leave the page". It's also the only way to clear last Sunday's pieces at once.
2. **A sheet can rest on notes that she tried to replace, with no warning.** Type "C" as Ben's highest note, meaning C4, and press Enter. The sheet warns that it's still using C3 to F4, but that warning is missing after a reload, and from a sheet that's copied in another tab. It's also missing if the browser prints before the field is left. After such a mistake in a part, New piece copies the old notes, and the copy has no warning.
3. **A new singer can be left out of a piece unnoticed.** Choose "everyone", add a piece and rename its Tenor "Tenors". In the anthem, add a tenor with C3 to C4. The anthem's row says that no key fits, while the other says "Comfortable", with no warning. He's under "Not singing this piece" there, which she only sees by opening it.
4. **Correcting the original key changes a picked key.** Pick F major, and then make the original key A major. The cue sheet is now for G major, since a pick is a move. The pitches are the same, but every player's key is new, and nothing points that out.
5. **The verdict and the cue sheet don't say when nobody can sing a whole line.** Give Ben C3 to A3, and Idris B♭3 to A4. The verdict is "Sing it in F major", where each tenor can reach about half of the part, and the sheet has no word of it. The ranking and the sentence under the keyboard name both as stretched.
6. **A tab that hasn't heard of a change can put back an old note.** Lower Ben's highest note to D4 in storage without telling the tab, as if it were frozen, and then change his lowest note there. His highest is F4 again, with no warning.
