# A Key Everyone Can Sing

A transposition calculator for a choir director. It finds the keys in which every part stays within the range of today's singers, and gives the starting notes, each instrument's written key and the guitar's capo. It can plan a whole service from one roll call. It runs in the browser, with no server.

It's written in Stet, whose pages are experimental. It has only been tried in Chromium.

    stet run --watch    # serves the page, and prints its address
    stet test           # runs the tests, some of them in Chromium. --scripts adds those in site/test
    stet prove          # proves the claims
    stet release        # writes the site to site/dist

## Using it

It opens on an example. **Start over** gives you four plain parts to fill in, and its menu can bring back what it last cleared. Only one copy is kept.

1. Under **The music**, choose the original key, and type each part's lowest, highest and starting notes, such as `F#3` or `Bb4`. Middle C is C4.
2. Under **Today's singers**, give each singer's range, and tick who's here. One row can stand for a whole section, and a singer's menu moves them to another part, or has them sit the piece out. Under the roll, say how many sharps or flats **the organist can play**.
3. The page names the best key. To look at another, drag the bars along the keyboard, use the arrows, or click it in the overview or the ranking. A move that you pick stays until you press **Best key**, undo it or start over.
4. The **cue sheet** is for the key that's showing. It can give the notes aloud, and be copied or printed.
5. To hear any other note, click it on the piano, or Tab there, choose it with the arrows and press Enter.
6. **New piece** adds another to the service, and a summary then has a row that opens each. To move one, drag its handle, tap the handle and then the new place, or press Space on it and use the arrows. The whole service can be copied or printed from there.

The browser keeps one service, and saves it as you type. Your last 1,000 changes, picks included, can be undone until you leave the page, so long as no other tab has left the service changed. All that you type in one field is one step. A row's notes are saved together, so if two tabs change them, the later one wins.

## The rules

- Every part moves by the same whole number of semitones, up to an octave either way.
- A note is in reach if **someone** on the part can sing it, so a key can be comfortable though no one tenor can sing the whole line. A setting under the roll call asks that **everyone** can. A singer who can't reach all of their part is *stretched*, and each row of the roll counts as one singer.
- A new singer's two notes start empty. Until both are good, that singer counts for nothing, under either setting: no reach, no line on the chart, and never stretched. The row says so. A field that's still empty is no mistake, but once a range has been given, emptying one is. One good note is saved while it waits for the other. A fresh start's four rows have their usual ranges.
- A part fits if every pitch from its lowest note to its highest is in reach. A gap between two singers' ranges is out of reach, and a part with nobody here fits nowhere.
- A key is called comfortable only if all parts fit. Those keys, less any that are hard for the organist, are ranked by the fewest stretched singers, then by the tightest part's room, counted up to two semitones, then by the smallest move, and then down before up.
- When the written key is comfortable but isn't first, the verdict says whom it stretches, if that's more singers than the best key does, and otherwise that it has less room.
- A list of more than four stretched singers gives the first three, and how many more. The one exception is the sentence under the keyboard, which has every name for the key that's showing.
- When no key is comfortable, the page names each part that fits nowhere, and each pair of the others that share no key. If there are none of those, it names a larger group that shares no key. The bars show the key that misses the fewest notes.
- Notes are spelled to suit the new key, and a pitch of its scale takes the scale's name, however it was typed. A pitch outside the scale stays raised or lowered as it was typed, so that a leading note is still one. If that would need three sharps or flats, it takes its everyday name. A piece that isn't moved keeps the typed names.
- A new key takes the name with fewer sharps or flats. Between six of each, only a key that had sharps gets sharps. An instrument's key is named in the same way. If that isn't the key that its interval spells, its card says which key it stands for.
- The capo goes on the lowest fret that allows C, G, D, A or E shapes, or in a minor key Am, Em or Dm.
- A row of notes with a mistake in it changes nothing, and says which range is still in use, if it has one. A good note counts as soon as it's typed, but is taken back if it turns into a mistake before its field is left, as F5 does in F54.
- That message shows under both **The music** and **Today's singers**. It stays until you mend the row, press Escape in it, start over or reload, or the row is removed or its notes are changed from elsewhere.
- A mistake doesn't hold up the answer. For as long as its message shows, the verdict and the cue sheet, on screen, printed and copied, name the row and the notes that are still in use. A part's are in the original key, and include its starting note. They also name each singer who is ticked but isn't counted yet. A singer who's away gets neither warning there.
- **Start over** clears every piece and the singers, and its menu says so.
- With the system's contrast theme on, the chart is drawn in the theme's colors. A part is solid, its reach is shaded and has a line at each end, and notes that are out of reach are hatched. The piano stays black and white.

### Bringing back what was cleared

- The browser keeps one copy of what Start over last cleared, with its pieces, picks, singers and settings. While there is one, the menu offers **Bring back what I had**, in every tab and after a reload. That opens the copy's first piece, and is one step for Undo.
- Whatever either command replaces becomes the copy, and the older copy is gone. But an untouched example or fresh start, picks aside, never becomes the copy. The old one then stays, even when it has just been brought back.
- Undo and Redo of either command put the copy back as it was. They stop there if another tab has left the copy or any pick changed.
- If the browser's storage is too full for the copy, or is blocked, nothing is cleared, and the page says why. The same goes for bringing back, and for an Undo or Redo that would change the copy.

### Picks and Undo

- Each change of a pick is one step for Undo, by whichever control, and so is going back to the suggestion. Whatever leaves the pick as it was is no step. Undo and Redo open the piece whose pick they change.
- A drag is shown as it goes, and is picked and saved when it's let go, as one step. Undo in the middle of one takes back just the drag.
- A pinch on the bars zooms, and neither a pinch nor a scroll changes a pick. A second finger, anywhere on the page, calls off a drag. A finger picks nothing until it has gone 10 pixels along the bars. On a phone the next key is nearer than that, so go past it and come back.
- Undo and Redo never erase a pick that another tab has left changed. They stop at a step that would alter that pick or take away its piece, and skip nothing. Any other step can still be taken, and leaves that pick alone.

### A service of several pieces

- Each piece has its own title, original key, parts, instruments, pick and choice of who sings what. They share the singers, their ranges and ticks, and the settings for whose reach counts and what the organist can play. The rules above are about the open piece, and those who sing it.
- **New piece** goes at the end, and copies the open one, except for its title, starting notes and pick. Any piece but the only one can be removed. If it was open, the one after it opens, or else the one before.
- A second press at New piece's spot adds another piece or does nothing, and typing still goes into the title. In a wide window the button stays where it is. In a narrow one the page scrolls to the title, so that spot ignores presses for a second and a half, or until you type or press elsewhere.
- Among several pieces, one with no title is called "Untitled piece 2" or the like, on the page and on its sheets. The number stays with it when the order changes.
- Moving a singer changes the open piece alone. One who sits it out counts for nothing in it, brings it no warning, and is listed under **Not singing this piece**. Removing a part puts its singers there. Removing a singer takes them out of every piece.
- A new singer joins the part where they're added. In each other piece they join the first part of that name, ignoring case and outer spaces, or else sit out. A blank name matches nothing, and renaming a part moves nobody.
- With two or more pieces, the summary gives each one's key, which is the pick or else the suggestion. A change to the roll never alters a pick. A row that's out of range says so, and names the best key, or if there's none, every part that's in a conflict.
- The **service sheet** is every piece's own cue sheet, in order. A piece that fits on one sheet of paper isn't split. The browser's own Print command gives the open piece, unless **Print the service** was the last thing pressed.
- A mistake in a part belongs to its piece, and waits there while another is open. It goes when the piece does, and Undo doesn't bring it back. One in a singer's row shows in every piece, and is warned of in those that they sing.
- Adding, moving and removing a piece can be undone, and a piece comes back with its pick. Opening one isn't a step. Undo and Redo open the piece that they change, or for a new singer the piece where they were added. Any other change to the roll leaves the same piece open.
- Each tab has its own open piece, which outlasts a reload. A new tab opens the first, as does a tab whose piece another has removed.
- A plan that was saved before there were pieces opens as one piece, with its pick.

### Keys that the organist can play

- The organist can play any key, or up to 1 to 5 sharps or flats. A key with more is *hard*. It's the choir's key that counts, major or minor, and never an instrument's. A piece's original key is never hard, in any octave.
- Hard keys are left out of the ranking. The rest keep their order and are numbered from 1, and the first is the best key. The verdict says how many comfortable keys were left out. As in the ranking, a key that fits in two octaves counts twice.
- The overview has the word "hard" under each hard key, whether or not it's comfortable. A hard key that fits is still called comfortable.
- A hard key can still be picked. Whenever a piece is to be sung in one, picked or not, its row in the summary and its cue sheet say so and give the sharps or flats: on screen, printed and copied, and on the service sheet.
- If every comfortable key is hard, the ranking is empty, and the verdict says why. The page then suggests the best of those keys, and not one that someone can't sing. **Best key** reads **Best hard key**, and a row that's out of range says that only hard keys fit.
- If no key is comfortable, the nearest miss is the same whatever the organist can play.
- The setting is saved with the service, is one step for Undo, and never alters a pick. It's "any key" in the example, after Start over, and in whatever was saved before there was such a setting. With "any key", no key is hard.

## Limits

- Undo keeps 1,000 steps, and only one copy of cleared work is kept.
- A mistake's warning is only in the tab where it was typed, and a reload ends it. New piece doesn't copy a part's warning.
- Damaged picks, or a damaged copy, are dropped without a notice.
- A pick is a move, so correcting the original key renames the picked key.
- A new singer sits out any piece that has no part of that name, without a notice.
- The instrument search goes by the names as listed, so "French horn" finds nothing.

## What's proved

The proofs are about the calculations in site/src/rules, and hold whenever one of those gives an answer. Three gaps apply to the whole list, and are only tested:

- **Showing the answers.** That includes the verdict, the ranking's table, the numbers on the bars, the key and notes that a cue sheet gives, and the words of every warning and notice.
- **Reading what you do.** That's which note your typing means, and which change a control asks for.
- **Keeping your work.** That's the browser's storage, which steps Undo and Redo are given, and two tabs hearing each other. Picks are kept apart from the service, so it's also only tested that they outlast a change to the roll, the pieces or the organist's setting.

### Notes and keys

- A moved note sounds exactly the chosen number of semitones away. The keynote moves with it, and the key stays major or minor.
- If a moved note's pitch is in the new key's scale, it takes the scale's name.
- A note of the scale keeps its degree, as does one that's raised or lowered a semitone to a pitch outside it. Any other keeps its degree, or takes the scale's name or its everyday one.
- A new key has at most six sharps or flats, unless it's the original. If it has six, they're sharps just when the old key had sharps.
- An instrument's written key sounds in the choir's key. Where the instrument's interval leads to another letter, and only there, the key that it stands for has that letter and the same sound.
- Each capo position sounds in the choir's key. Every key has one, and no lower fret than the first would do.

### Which keys fit

- A part is judged by just those singers who are here, are on that part and have a range. The stretched singers are just those of them who can't reach all of it.
- A singer with no range changes neither which keys are comfortable nor their order.
- A key is comfortable exactly when every pitch of every part is in reach. So it never has a note that nobody can sing, and with "everyone", it takes nobody out of their range.
- The semitones to spare above or below a note are all in reach, and the next one isn't. A part that fits has the room of its tighter end.
- There's a conflict exactly when no key is comfortable. No key fits all the parts in a conflict, and some key would without any one of them.
- Each part that fits nowhere is a conflict, and so is each pair of the others that share no key. A larger group is given only when there are none of those.

### The best key, and the organist

- A key is hard just when it has more sharps or flats than the organist can play, and isn't the original key.
- The ranking lists just the comfortable keys that aren't hard, each once, in the order that the rules give. None of them stretches fewer singers than the first. The keys that count as left out are just the comfortable ones that are hard.
- The suggested key is the first in the ranking. If every comfortable key is hard, it's the best of those, so nobody is taken out of range for the organist's sake. If no key is comfortable, it misses the fewest notes, and a tie goes to the smaller move, and then down.
- With "any key", no key is hard or left out, and the singers alone decide the ranking and the suggestion.
- A cue sheet has a notice of a hard key just when its key is hard, picked or not. The lines that are gathered for Copy include it.

### The service

- A piece gets the key and the warnings that it would get alone, with just those who sing it. That key is its pick if it has one, and otherwise the suggestion.
- The summary agrees with each piece's cue sheet on the title, key and move, and on whether it's picked, comfortable, hard or has a warning. The service sheet is made of each piece's own, in order.
- A key that the summary names as best is the suggested one, and is comfortable and not hard. It reports that only hard keys fit, or that no key does, only when that's so.
- Every change keeps the service *sound*: it has a piece, every piece has a part, whoever sings a piece is on the roll and on one of its parts, and no two pieces, singers or parts of a piece share an id.
- A sound service reads back the same from its saved text, and no text is read as an unsound one.
- These changes do what they ask: ticking, moving or removing a singer, having one sit out, and setting a singer's range, a part's notes, the original key, whose reach counts or what the organist can play.
- No change alters or loses a part or a singer that it isn't about, or moves another singer. It's only tested that an edit spares the rest of its own row, and its piece's title, key and instruments.
- Adding, changing, moving or removing a piece leaves the roll and every other piece as they were, so removing a piece or a part never loses a singer. The pieces' order after adding, moving or removing one is only tested.
- Adding or removing a singer changes nothing in a piece but that singer's place. Picking a key for one piece changes no other's pick.
- A singer gets a range only when you set it or start over. The same goes for what the organist can play, and setting that changes nothing else in the service.

### Undo, and the copy

These are about a single step. That each change is recorded as one, that Undo takes the latest, and that its result is saved are only tested.

- The step for starting over or bringing back makes what it replaces the copy, unless that's untouched, and then the copy stays. Telling what's untouched is only tested. In reverse, it puts the copy back.
- A step is refused if another tab has left the service changed, or for those two commands the copy. If nothing has changed since, it isn't refused.
- Taking a step never erases a pick that another tab has left changed, or takes away its piece. The service and every other pick become what they were on the step's other side.
- No text is read as a copy whose service is unsound.

### Mistakes and warnings

- While a row has a mistake, it keeps the notes from before the typing began, and has a message ready to show. With no mistake, it uses just the notes in its fields.
- Typing never leaves a row without a range once it has one. Until then, an empty field is no mistake.
- A piece has a warning for each of its parts and ticked singers whose mistake is showing, and one for its ticked singers who have no range. If there are none of those, it has no warning. The lines that are gathered for Copy include every warning.

## What's checked as it runs

A note is on the piano, a range isn't upside down, a starting note is within its part, and a service to start over with, bring back or undo to is sound. These are conditions on types, which are tested wherever the compiler hasn't proved them.

## What's only tested

- The tables that those claims rest on: the letters' pitches and everyday names, the key signatures, the organist's limits, the instruments and the guitar's chords.
- Reading typed notes, when the typing in a row begins and ends, and showing a mistake's message. One test types at random, and compares what's saved and said with a plain model.
- Finding the rows whose message is showing, the words of the warnings, and that the verdict and the sheet draw them. One test types, ticks and undoes at random, and compares both places and the copied text with the roll.
- That each control asks for the right change, that the other changes do what they ask, and that an edit spares the rest of its row.
- That the browser keeps the service and the picks, that an old saved service, plan or pick opens, Undo, which piece is open, and two tabs at once, even if one doesn't hear the other.
- That a pick is one step, and that what was cleared comes back. Two tests take turns at random with another tab, and compare the page with plain models. One picks by each control, adds, removes and undoes. The other starts over, brings back, undoes, reloads and fills storage. A script tries the browser's real limit on storage, where a save can fail halfway.
- That a pinch, a scroll or a slip picks nothing, with gestures drawn at random, and that one finger reaches every key. A script checks that a pinch zooms.
- That a second press at New piece's spot does no harm, in windows from 390 to 1920 wide.
- That a light or dark contrast theme leaves the chart's shapes visible and the page's text legible. A script measures that in the pixels.
- What a new piece copies, where a moved one lands, which part a new singer joins in the other pieces, and which parts a row names when no key fits.
- That the summary and the service sheet draw each piece's own sheet. One test adds, removes, picks, ticks, seats and undoes at random, and compares the rows and the copied text with a model that keeps each piece as a plan of its own. The printed service is compared with each piece's own printout, for one example.
- That the page draws and prints the notice of a hard key, marks the overview, and gives the count of keys left out, and that the control for the setting leaves the saved picks alone. The comparison with rules/model.tests, below, is also run on 17 choirs whose organist has a limit, and the random test of a service is also run with the limit changing.
- That twelve pieces with long titles and forty singers fit windows 390 and 1280 wide.
- All that the page says, draws and plays, including that it gives every part the one shift. On 40 made-up choirs of one to seven parts, choice.tests compares the verdict, the names in a conflict, the ranking, who isn't counted, the overview, the badge, the bars, the cue sheet and the copied text with rules/model.tests, which calls none of the program's functions. The reason for leaving a comfortable written key is compared with it too, as is each instrument's card in every key. The rest of the wording, the staves and the frequencies are read back for chosen examples.
- That the ranking's columns all show in a window 1280 wide, with up to twelve parts and long names.
- That with the print styles on, the page is just the cue sheet or the service sheet, and keeps its warnings.

No test sees the print dialog open, or where the sheets of paper break, and none times the page. By hand, a service of twelve printed to A4 with no piece split, and a tick with forty singers took under 30 ms. With thirty pieces and 200 singers, a pick took about 70 ms, and bringing them back about 200. Nobody has listened to the sound. Touch and contrast themes were only emulated.

## The code

- site/src/rules has the music and the wording, with no vars or views. A `Service` is what's saved. Each of its pieces gives a `Plan`, which is that piece alone with those who sing it, and a `Sheet`, which adds its key and its warnings. A `Work` is a service with its picks, which is what the copy holds, and a `Step` leads from one to another.
- session.stet keeps the service, the picks, the copy, the history and which piece is open, drafts.stet the notes that are being typed, drag.stet a drag of the bars, choice.stet the key that's showing, and pitch_pipe.stet the notes that are sounding.
- site/src/views has a file for each piece of the page, with its styles and tests beside it.
- site/test has Node scripts that drive the built page in Chromium, for what a page test can't set up or see.

The page uses Stet's look, icons, tabs, menus, tooltips, toasts, shortcuts, MultiSelect, extra/data_table, extra/sortable and extra/undo. It leaves out these, which might seem to fit:

- **extra/data_table, for the overview.** That's a row of 25 buttons, in which a column is what's picked, while the table's unit is a row. The ranking does use it.
- **extra/data_table, for the summary.** Its rows can't be dragged into order, so the summary is an extra/sortable list.
- **widgets/range_slider.** A slider can't tell F♯ from G♭, and 88 keys are too many to pick from in a narrow row.
- **widgets/dialog.** Nothing asks "Are you sure?", since a change can be undone, and Start over keeps a copy.
- **extra/sortable, for parts and singers.** Their order makes no difference to which keys are comfortable.
