# Two Tunes Get Married

Enter a tune from each of two families, and the page finds how they can be played together with the fewest changes to either. It's written in Stet, whose pages are experimental, and it has been tried only in Chromium.

    stet run --watch    # serves it at http://127.0.0.1:8080, with Node 22.15 or later
    stet test           # some of the tests need Chromium
    stet prove

## Using it

1. **Enter each tune** on the piano, from the keyboard, by typing its notes, or from the songbook.
2. **Set the terms.** Close the padlock under any note that nobody may touch. Say how many notes may be altered, and whether the tune may change key or slow down.
3. **Listen to the five best pairings.** Each loops on flute alone, on strings alone, and then together. A gold ring marks each altered note, and the tally beside the score has a button to lock it instead.
4. **Keep one** as a recording, a MIDI file or a printed score.

The tunes are saved in the browser, and "Copy a link" sends them to someone else.

## What a pairing costs

| | Points |
|-|-|
| An altered note | 2 |
| A tune in a new key | 1 |
| A tune at half speed | 2 |
| Every full four beats that a tune waits | 1 |
| A note outside the shared key | 1 |
| A minor second, tritone or major seventh on a strong beat | 4 |
| A major second or minor seventh on a strong beat | 3 |
| A fourth on a strong beat | 1 |

Each tune keeps its own meter, and the strong beats of both count. A clash costs double on the first beat of either's bar.

The brief left these to decide:

- A locked note keeps its place *in its own melody*. It still changes key, slows down and waits when the whole tune does, and only altered notes count against an allowance.
- A repair moves a note that clashes by one step of the scale. Rhythms are never changed. Among repairs that cost the same, the search takes the fewest, then the most evenly shared, then the smallest.
- The tunes have to overlap for two thirds of the shorter, or taking turns would always win. One's first downbeat comes within sixteen beats of the other's.
- Only the best pairing for each timing is shown, so short tunes may have fewer than five.
- A tune has up to 96 notes from C3 to C6, and an allowance of up to 8. Lengths are in sixteenths, so there are no triplets, except by writing in 6/8. A "beat" is always a quarter note.

## The rules that it keeps

These are **proved**, for every search that returns:

- **Locked notes keep their place.** In any pairing, every note has its written order and rhythm, and a locked note has its written pitch, apart from what's done to the whole tune. No other note moves by more than a whole tone.
- **Every altered note is marked, and the tallies match.** In the list of notes that the score is drawn from, a note has a mark exactly when its pitch was altered, and the mark names the old pitch. A family's tally is the number of its marks, and it's charged 2 for each.
- **Neither tune exceeds its allowance.** The locks and allowances in each pairing are those that the search was given.
- **Pairings are in order of their total cost,** lowest first.

These are **only tested**:

- That the page draws those marks and shows those figures. Page tests count the rings, add up the displayed costs, and check their order.
- That clashes and the other costs are counted as the table says, and that a family's refusal to change key or speed is honored.
- That the search finds pairings, and finds the cheapest. On small generated tunes, the repairs are compared with every possible choice, and the search with one that takes no shortcuts.
- The engraving, editing, saving, links and files.
- The sound. Tests read back the notes that are played, and measure the pitches in a real recording. Nobody has judged it by ear.

The search runs after every edit. It took about 30 ms for the sample, 150 ms for two tunes of 96 notes, and just over a second for the worst case tried, which was 96 long, random notes on each side.

## The code

In site/src, `music/` has tunes and keys, `matching/` has the search, and `engraving/` lays out the staves. None of those has vars or views, and the main claims are in `matching/part.stet`. `sound/` has the instruments and the files, `state/` has what the page remembers, and `views/` draws it.

It uses Stet's look, icons, tabs, menus, dialog, toasts, tooltips, shortcuts and undo. It leaves out extra/data_table, since the pairings are five tabs whose order mustn't be changed by sorting, and a tally is a short list of labels and points. It leaves out combobox, since twelve songs fit in a menu, and extra/zoomable, since the score is broken into lines to fit the window.
