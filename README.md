# A Key Everyone Can Sing

This page helps a choir director to move a piece up or down to suit the singers who have come today. It finds the keys in which every part stays in range, and gives the starting notes, each instrument's written key and the guitar's capo. It can plan a whole service from one roll call. It runs in the browser, with no server, and saves as you type.

To start it, you need Stet. Run the first of these commands in this folder, and open the address that it prints. Stet's pages are experimental, and this one has only been tried in Chromium.

    stet run --watch    # serves the page
    stet test           # runs the tests, some of them in Chromium. --scripts adds those in site/test
    stet prove          # proves the claims
    stet release        # writes the site to site/dist

## Finding a key

The page opens on an example. To enter a hymn of your own, for a day when the tenors can't sing above F4:

1. Press **Start over**, and choose **With my own choir**. That gives you four parts, each with one row of singers that stands for the whole section and has its usual range.
2. Under **The music**, type the title `Evening hymn`, choose G major as the original key, and type these notes. Middle C is C4, a sharp is `#` and a flat is `b`.

   | Part | Lowest | Highest | Starting |
   |-|-|-|-|
   | Soprano | `E4` | `E5` | `B4` |
   | Alto | `B3` | `B4` | `G4` |
   | Tenor | `G3` | `F#4` | `D4` |
   | Bass | `A2` | `C4` | `G3` |

3. Under **Today's singers**, change the highest note for Tenors to `F4`.

The verdict at the top now says:

    Sing it in F major
    That’s down 2 semitones, and the best of 4 comfortable keys. In G major, Tenor goes 1 semitone too high.

The **cue sheet** is further down. It can give the notes aloud or be printed, and its **Copy** button gives you this:

    Evening hymn, down 2 semitones from G major
    Key: F major
    Soprano starts on A4
    Alto starts on F4
    Tenor starts on C4
    Bass starts on F3
    Trumpet in B♭ reads in G major
    Guitar: Capo 1, E shapes

From there, you can do more.

- Add each singer by name, and tick who's here. A singer's menu moves them to another part, or has them sit the piece out. Under the roll, say how many sharps or flats the organist can play.
- To *pick* another key, drag the bars along the keyboard, use the arrows, or click the key in the overview or the ranking. The cue sheet follows, and **Best key** goes back to the suggestion.
- To hear a note, click it on the piano, or Tab there, choose it with the arrows and press Enter.
- **New piece** adds to the service, and a summary then has a row that opens each piece. To move one, drag its handle, tap the handle and then the new place, or press Space on it and use the arrows. The whole service can be copied or printed from there.

## Rules that must always hold

- Every part moves by the same whole number of semitones, up to an octave either way, and notes are spelled to suit the new key.
- A key is called *comfortable* only if all parts fit. When none is, the conflicting parts are named.
- A singer counts only if they're ticked, sing the piece and have a range that the director gave or started over with.
- Nobody is taken out of range for the organist's sake, and a key that's hard for the organist is never handed out without a notice.
- A row of notes with a mistake in it changes nothing.
- No change to the music, the roll or a setting alters a pick.
- Start over never clears the director's work without keeping a copy.
- Undo and Redo never erase what another tab has left changed.
- A service is always *sound*. It has a piece, every piece has a part, whoever sings a piece is on the roll and on one of its parts, and no two pieces, singers or parts of a piece share an id.
- Whatever an earlier version saved still opens. A plan from before there were pieces opens as one piece, with its pick.

## The other rules

### Which keys fit

- A note is in reach if **someone** on the part can sing it, so a key can be comfortable though no one tenor can sing the whole line. A setting asks that **everyone** can.
- A part fits if every pitch from its lowest note to its highest is in reach. A gap between two singers' ranges is out of reach, and a part with nobody here fits nowhere. A part's *room* is the semitones that it has to spare at its tighter end.
- A singer who can't reach all of their part is *stretched*, and each row of the roll counts as one singer. A list of more than four gives the first three and how many more, except that the sentence under the keyboard has every name.
- The comfortable keys that aren't hard are ranked, and numbered from 1. They go by the fewest stretched singers, then the tightest part's room, counted up to two semitones, then the smallest move, and then down before up. The first is the best key, and is suggested.
- When the written key is comfortable but isn't first, the verdict says whom it stretches, if that's more singers than the best key does, and otherwise that it has less room.
- When no key is comfortable, the page names each part that fits nowhere, and each pair of the others that share no key. If there are none of those, it names a larger group that shares no key. It suggests the key that misses the fewest notes, whatever the organist can play.

### The organist

- The organist can play any key, or up to 1 to 5 sharps or flats, and a key with more is *hard*. It's the choir's key that counts, major or minor, and never an instrument's. A piece's original key is never hard, in any octave.
- The setting is "any key" in the example, after Start over, and in what was saved before there was such a setting.
- The verdict says how many comfortable keys were left out as hard. As in the ranking, a key that fits in two octaves counts twice. The overview has the word "hard" under each hard key, comfortable or not.
- A hard key can be picked, and is called comfortable if it fits. Whenever a piece is to be sung in one, its row in the summary and its cue sheet say so, and give the sharps or flats. That goes for the printed and copied sheets too.
- If every comfortable key is hard, the ranking is empty, the verdict says why, and the best of those keys is suggested. **Best key** then reads **Best hard key**.

### Spelling, instruments and the capo

- A pitch of the new key's scale takes the scale's name, however it was typed. Any other stays raised or lowered as it was typed, so that a leading note is still one. If that would need three sharps or flats, it takes its everyday name. A piece that isn't moved keeps the typed names.
- A new key takes the name with fewer sharps or flats. Between six of each, only a key that had sharps gets sharps. An instrument's key is named in the same way, and if that isn't the key that its interval spells, its card says which key it stands for.
- The capo goes on the lowest fret that allows C, G, D, A or E shapes, or in a minor key Am, Em or Dm.

### Typing notes

- A good note counts as soon as it's typed. It's taken back if it turns into a mistake before its field is left, as F5 does in F54.
- A new singer's two notes start empty, and one good note is saved while it waits for the other. Until both are good, the row says that the singer isn't counted, and they have no line on the chart and are never stretched. An empty field is a mistake only once a range has been given.
- A mistake's message says which range is still in use, if there is one, and shows under both **The music** and **Today's singers**. It stays until you mend the row, press Escape in it, start over or bring back, or the row is removed or its notes are changed from elsewhere.
- A mistake doesn't hold up the answer. While its message shows, the verdict and the cue sheet, on screen, printed and copied, warn of the row and the notes that are in use. A part's are in the original key, and include its starting note. They also name each singer who isn't counted yet. A singer who's away, or sits the piece out, brings no warning.
- A part's mistake belongs to its piece, and waits there while another is open. It goes when the piece does, and Undo doesn't bring it back. A singer's shows in every piece.

### Picks

- A pick stays until you press **Best key**, undo it or start over.
- A drag is shown as it goes, and is picked and saved when it's let go.
- A pinch on the bars zooms, and neither a pinch nor a scroll changes a pick. A second finger, anywhere on the page, calls off a drag. A finger picks nothing until it has gone 10 pixels along the bars. On a phone the next key is nearer than that, so go past it and come back.

### A service of several pieces

- Each piece has its own title, original key, parts, instruments, pick and choice of who sings what. They share the singers, their ranges and ticks, and the two settings.
- **New piece** goes at the end, and copies the open one, except for its title, starting notes and pick. Any piece but the only one can be removed. If it was open, the one after it opens, or else the one before.
- A second press at New piece's spot adds another piece or does nothing, and typing still goes into the title. In a wide window the button stays where it is. In a narrow one the page scrolls to the title, so that spot ignores presses for a second and a half, or until you type or press elsewhere.
- Among several pieces, one with no title is called "Untitled piece 2" or the like, on the page and on its sheets. The number stays with it when the order changes.
- Moving a singer changes the open piece alone. One who sits it out is listed under **Not singing this piece**, and removing a part puts its singers there. Removing a singer takes them out of every piece.
- A new singer joins the part where they're added. In each other piece they join the first part of that name, ignoring case and outer spaces, or else sit out. A blank name matches nothing, and renaming a part moves nobody.
- With two or more pieces, the summary gives each one's key, which is the pick or else the suggestion. A row that's out of range says so. It names the best key, or says that only hard keys fit, or names every part that's in a conflict.
- The **service sheet** is every piece's own cue sheet, in order. A piece that fits on one sheet of paper isn't split. The browser's own Print command gives the open piece, unless **Print the service** was the last thing pressed.

### Saving and starting over

- The browser keeps one service, which all its tabs share. A row's notes are saved together, so if two tabs change them, the later one wins.
- Each tab has its own open piece, which outlasts a reload. A new tab opens the first, as does a tab whose piece another has removed.
- **Start over** clears every piece and the singers, and its menu says so. While there's a *copy* of what was cleared, with its picks and settings, the menu offers **Bring back what I had**, in every tab and after a reload. That opens the copy's first piece.
- Whatever either command replaces becomes the copy. But an untouched example or fresh start, picks aside, never does. The old copy then stays, even when it has just been brought back.
- If storage is too full for the copy, or is blocked, nothing is cleared, and the page says why. The same goes for bringing back, and for an Undo or Redo that would change the copy.

### Undo and Redo

- Each change to the service or to a pick is one step, and can be undone until you leave the page. All the typing in one field is one step, as is a whole drag, going back to the suggestion, starting over or bringing back. Opening a piece is no step, nor is anything that leaves a pick as it was.
- Undo in the middle of a drag takes back just the drag. A removed piece comes back with its pick. Undo and Redo of starting over or bringing back put the copy back as it was.
- Undo and Redo open the piece that they change or whose pick they change, or for a new singer the piece where they were added. Any other change to the roll leaves the same piece open.
- Both stop, and skip nothing, when another tab has left the service changed. They also stop at a step that would alter another tab's pick or take away its piece, and at starting over or bringing back if another tab has left the copy or any pick changed. Any other step can still be taken, and leaves that pick alone.

### Contrast themes

With the system's contrast theme on, the chart is drawn in the theme's colors. A part is solid, its reach is shaded and has a line at each end, and notes that are out of reach are hatched. The piano is black and white.

## Limits

- Undo keeps 1,000 steps, and only one copy of cleared work is kept.
- A mistake's warning is only in the tab where it was typed, and a reload ends it. New piece doesn't copy a part's warning.
- Damaged picks, or a damaged copy, are dropped without a notice.
- A pick is a move, so correcting the original key renames the picked key.
- A new singer sits out any piece that has no part of that name, without a notice.
- The instrument search goes by the names as listed, so "French horn" finds nothing.

## What's proved

The proofs are about the calculations in site/src/rules, and hold whenever one of those gives an answer.

- **Notes and keys.** A moved note sounds exactly the chosen number of semitones away, and takes the new scale's name if it's in that scale. A note of the old scale keeps its degree, as does one that's raised or lowered a semitone to a pitch outside it. A new key is named as the rules say. An instrument's key, any key that it stands for, and each capo position sound in the choir's key, and the capo is as low as it can be.
- **Which keys fit.** A key is comfortable exactly when every pitch of every part is in reach of the singers who count. The room to spare, the stretched singers and the conflicts are as the rules say, and no part is blamed needlessly.
- **The best key.** The hard keys, the ranking and the suggestion are as the rules say. A key is named as best only if it's comfortable and isn't hard. The finding is that only hard keys fit, or that none does, only when that's so.
- **The sheets.** A piece gets the key and the warnings that it would get alone, and its row in the summary agrees with its cue sheet. A sheet has a notice just when its key is out of range or hard, and a warning just when it's given a mistake or has an uncounted singer. The lines for Copy include the warnings and the notice of a hard key.
- **Edits.** Every edit keeps the service sound, gives nobody a range unasked, and alters no piece, part or singer that it isn't about. Ticking, moving or removing a singer does what it asks, as does setting a range, a part's notes, the original key or a setting. Setting one piece's pick changes no other's.
- **Mistakes.** A row with a mistake keeps the notes from before the typing began, and typing never takes a range away.
- **One step of Undo.** A step is refused rather than erase another tab's service, pick or copy, and isn't refused if nothing has changed. The step for starting over or bringing back makes what it replaces the copy, unless that's untouched, and its reverse puts the copy back.
- **Saved text.** A sound service reads back the same, and no text is read as an unsound service or copy.

A few things are checked as the page runs, wherever the compiler hasn't proved them. A note is on the piano, a range isn't upside down, a starting note is within its part, and a service that's started over with, brought back or undone to is sound.

## What's only tested

Everything else is only tested, much of it against plain models that call none of the code that they check.

- **The tables that the proofs rest on.** Those give the letters' pitches, the everyday names, the key signatures, the organist's limits, the instruments and the guitar's chords.
- **Reading what you do.** That's which note your typing means, which rows have a mistake showing, which change a control or a gesture asks for, and a second press on New piece.
- **Showing the answers.** That's all that the page says, draws, plays, copies and prints, including that it gives every part the one shift, fits the window and is legible in a contrast theme.
- **The rest of what an edit does.** That includes what a new piece copies, the order of the pieces, which part a new singer joins, and that an edit spares the rest of its own row and its piece's title, key and instruments.
- **Keeping your work.** That's storage, the older formats, telling what's untouched, which steps Undo and Redo are given, which piece is open, two tabs hearing each other, and that a pick outlasts an edit.

No test sees the print dialog or where the sheets of paper break, and none times the page. By hand, a service of twelve printed to A4 with no piece split. With thirty pieces and 200 singers, a tick or a pick took about 30 ms, and bringing them back about 70. Nobody has listened to the sound, and touch and contrast themes were only emulated.

## The code

No files import each other in a ring, so the code can be read in this order.

**site/src/rules** has the music and the wording, with no vars or views.

- A `Service` is what's saved, with its pieces and one roll of `Singer`s. example.stet and voices.stet have the two that it can start as, and changes.stet has every edit.
- Each piece gives a `Plan`, which is that piece alone with a `Seat` for each who sings it. ranking.stet ranks a plan's keys and gives its `Finding`. A `Sheet` adds the key to be sung and the warnings. None of these is saved.
- A `Work` is a service with its picks, which is what the copy holds. A `Step` leads from one to another, and a `History` is one tab's steps.
- saved_text.stet reads what's saved, in today's format or an older one. After changing a saved type, run `stet accept`.

**site/src** has the page's state. Each file here imports only those above it.

| File | What it has |
|-|-|
| store.stet | The service, the picks and the copy, and the one function that saves a step |
| current.stet | The open piece |
| drag.stet | A drag of the bars |
| session.stet | The commands, including Undo and Start over, and this tab's history |
| drafts.stet | The notes that are being typed, and their mistakes |
| choice.stet | The key that's showing |
| speaker.stet, pitch_pipe.stet | The sound, and the notes that are sounding |

**site/src/views** has a file for each part of the page, with its styles beside it, and app.stet puts them together.

Tests are beside the file that they test, or are named for what they cover, as undo.tests, start_over.tests and old_saves.tests are. They share the two helpers.tests. rules/model.tests is a plain model of the rules, which like the spec functions has to stay apart from the code that it checks. site/test has Node scripts that drive the built page in Chromium, for what a page test can't set up or see.

The page uses Stet's look, icons, tabs, menus, tooltips, toasts, shortcuts, MultiSelect, extra/data_table and extra/sortable. It leaves out these, which might seem to fit:

- **extra/data_table, for the overview and the summary.** In the overview a column is what's picked, while the table's unit is a row. The summary's rows have to be dragged into order.
- **extra/sortable, for parts and singers.** Their order makes no difference to which keys are comfortable.
- **extra/undo.** It can't show the next step without taking it, and the page has to check that step against other tabs' work first.
- **widgets/range_slider.** A slider can't tell F♯ from G♭, and 88 keys are too many to pick from in a narrow row.
- **widgets/dialog.** Nothing asks "Are you sure?", since a change can be undone, and Start over keeps a copy.
