# A Key Everyone Can Sing

A transposition calculator for a choir director. It finds the keys in which every part stays within the range of today's singers, and gives the starting notes, each instrument's written key and the guitar's capo. It runs in the browser, with no server.

It's written in Stet, whose pages are experimental. It has only been tried in Chromium.

    stet run --watch    # serves the page, and prints its address
    stet test           # runs the tests, some of them in Chromium
    stet prove          # proves the claims
    stet release        # writes the site to site/dist

## Using it

It opens on an example. **Start over** gives you four plain parts to fill in.

1. Under **The music**, choose the original key, and type each part's lowest, highest and starting notes, such as `F#3` or `Bb4`. Middle C is C4.
2. Under **Today's singers**, give each singer's range, and tick who's here. One row can stand for a whole section, and a singer's menu moves them to another part.
3. The page names the best key. To look at another, drag the bars along the keyboard, use the arrows, or click it in the overview or the ranking. A key that you pick stays until you press **Best key**.
4. The **cue sheet** is for the key that's showing. It can give the notes aloud, and be copied or printed.

The browser keeps one plan. Changes can be undone until you leave the page, or another tab changes the plan.

## An open question

The spec doesn't say how several singers' ranges make one part's. Here **a note is in reach if someone on the part can sing it**, since that's the reading in which losing the best tenor costs anything. The page names each singer who can't reach all of their part, and a setting under the roll call asks that **everyone** reach every note.

## The rules

- Every part moves by the same whole number of semitones, up to an octave either way.
- A part fits if every pitch from its lowest note to its highest is in reach. A gap between two singers' ranges is out of reach, and a part with nobody here fits nowhere.
- A key is called comfortable only if all parts fit. Those keys are ranked by the tightest part's room, counted up to two semitones, then by the smallest move, and then down before up.
- When no key is comfortable, the page names each part that fits nowhere, and each pair of the others that share no key. If there are none of those, it names a larger group that shares no key. The bars show the key that misses the fewest notes.
- Notes are spelled to suit the new key, by keeping their place in the scale. So a note that's typed as A♯ where the score has B♭ stays oddly spelled. One that would need three sharps or flats takes its everyday name.
- A new key takes the name with fewer sharps or flats. Between six of each, only a key that had sharps gets sharps. An instrument's key is named in the same way.
- The capo goes on the lowest fret that allows C, G, D, A or E shapes, or in a minor key Am, Em or Dm.
- A row of notes with a mistake in it changes nothing, and says which range is still in use.

## What's proved

These are claims about the functions in site/src/rules, and hold for every call that returns.

- A transposed note sounds exactly the shift away from the original, and the new keynote is that far from the old one, in the same mode.
- A note of the scale, or one a semitone from it on the same letter, keeps its degree of the scale. A note that needed no accidental still needs none. A new key has at most six sharps or flats, unless it's the original.
- A part is judged by the ranges of just those singers who are here and on that part.
- A key is comfortable exactly when every pitch of every part is in reach. So it never has a note that nobody can sing, and with "everyone", it takes nobody out of their range.
- The ranking has every comfortable key and no other, in order of room and then of distance. The suggested key is comfortable whenever any is.
- The semitones to spare above or below a note are all in reach, and the next one isn't.
- Conflicts are found exactly when no key is comfortable, and no key suits all the parts of any group that's found.
- An instrument's written key sounds in the choir's key, given its row in the table of instruments. So does each capo position that's offered.

## What's only tested

- The tables that those claims rest on: the letters' pitches, the key signatures, the instruments and the guitar's chords.
- That no part is named in a conflict needlessly, that every conflicting pair is named, and that every key has a capo position.
- That a part's room is that of its tighter end, which key wins a tie, and which is the nearest miss.
- Reading typed notes, changing the plan, saving it and Undo.
- All that the page says, draws and plays, including that it gives every part the one shift. Page tests read back the sentences, figures, bars, staves and frequencies, and compare the comfortable keys with a plain model on generated choirs.

Printing has no test, and nobody has listened to the sound.

## The code

- site/src/rules has the music and the wording, with no vars or views.
- session.stet keeps the plan, choice.stet the key that's showing, and pitch_pipe.stet the notes that are sounding.
- site/src/views has a file for each piece of the page, with its styles and tests beside it.

The page uses Stet's look, icons, tabs, menus, tooltips, toasts, shortcuts, MultiSelect, extra/data_table and extra/undo. It leaves out these, which might seem to fit:

- **extra/data_table, for the overview.** That's a row of 25 buttons, in which a column is what's picked, while the table's unit is a row. The ranking does use it.
- **widgets/range_slider.** A slider can't tell F♯ from G♭, and 88 keys are too many to pick from in a narrow row.
- **widgets/dialog.** Nothing asks "Are you sure?", since every change can be undone.
- **extra/sortable.** The order of parts and singers makes no difference to which keys are comfortable.
