# Two Tunes Get Married

This is a web page for a couple who want both of their families' songs in one wedding processional. They enter the two tunes, and the page finds how a flute and strings can play them together with the fewest changes to either. It then makes the way that they choose into a whole piece, fitted to their walk down the aisle, which they can hear, print and save.

## Running it

The page is written in Stet, whose pages are experimental. It has no server of its own, and it synthesizes its own sound.

    stet run --watch    # serves it at http://127.0.0.1:8080, with Node 22.15 or later
    stet test --scripts # runs the tests, some of which need Chromium, and one Python
    stet prove          # proves the claims

## An example

A fresh page has a sample, in which the Lins have Jasmine Flower and the Bakers have London Bridge. These steps start from there, and site/src/app.tests follows them too.

1. Press "Type the notes" for the Lins, and put this in place of what's there. A number after a colon is a length in beats, and `!` locks a note so that the search can't alter it.

       E4! D! C! D | E E E:2 | D D D:2 | E G G:2 | E D C D | E E E E | D D E D | C:4!

2. Press "Use these notes", and then "Replace the tune", since the old tune's locks will be lost. Change the title to Mary Had a Little Lamb.
3. The page now proposes five ways to play the tunes together, which cost 1, 4, 5, 6 and 6. No. 1 is "Side by side". It alters no note, and its one point is for taking the Bakers' tune down 2 semitones.
4. Choose No. 2, "The Lins lead by 4 beats", and press Play to hear it. The Lins have the flute, and give up nothing. The Bakers pay 2 for "Note 11: F♯3 → G3" and 1 for waiting, and the one clash that's left costs 1, which makes 4.
5. Type `1:30` in "The walk", and press Enter. At the pace of 104, Together is played 3 times, and the closing bar begins at 1:39.
6. Press "Fit the pace". The pace becomes 112, the closing bar begins at 1:32, and the whole lasts 1:34.
7. Under "Move the piece", choose "Up 2 (3 sharps)". The score is now headed "Moved up 2 semitones".
8. Press "Save as MIDI". The browser saves processional.mid, which has 105 notes for the flute and 97 for the strings. The buttons beside it save a recording and print the score.

## The rules

### Tunes and their terms

A family enters its tune on the piano, from the keyboard, by typing its notes, or from the songbook. It also sets its *terms*, which are the notes that are locked, its *allowance* of notes that may be altered, and whether the tune may change key or slow down.

- A tune has up to 96 notes from C3 to C6, and an allowance of up to 8.
- A "beat" is always a quarter note. Lengths are in sixteenths, so there are no triplets, except by writing in 6/8.
- A locked note keeps its place *in its own melody*. It still changes key, slows down and waits when the whole tune does.
- A lock also guards its note against the editor's tools and keys. It doesn't stop the whole tune from being replaced, by Clear, the songbook, typed notes, a link or Undo.
- A blank title is shown as its family's name, and a blank name as "The first family" or "The second family".

### Pairings and their costs

A *pairing* is one way to play the two tunes together. It gives one tune to the flute and the other to the strings, and may put a tune in a new key or alter a few notes. Its *timing* is when each tune enters, and whether it goes at half speed. The page proposes the five cheapest, by these prices.

| | Points |
|-|-|
| An altered note | 2 |
| A tune in a new key | 1 |
| A tune at half speed | 2 |
| Every full four beats that a tune waits | 1 |
| A note outside the key that the tunes share | 1 |
| A minor second, tritone or major seventh on a strong beat | 4 |
| A major second or minor seventh on a strong beat | 3 |
| A fourth on a strong beat | 1 |

The last three rows are *clashes*. Each tune keeps its own meter, and the strong beats of both count. A clash costs double on the first beat of either's bar.

- A *repair* alters a note that clashes by one step of the scale, and never changes a rhythm. Only repairs count against an allowance. Among repairs that cost the same, the search takes the fewest, then the most evenly shared, then the smallest.
- Both tunes sound at once for at least two thirds of the smaller sounding time, or taking turns would always win. A tune's sounding time is the total length of its notes as played, so it doubles at half speed, and leaves out rests.
- One tune's first downbeat comes on a strong beat of the other, within sixteen beats of that one's first downbeat.
- At most one tune changes key, and at most one slows down.
- The flute's range is C4 to C7, and the strings' is C2 to C6, ends included. A tune is placed by its average pitch, and then shifted by the fewest octaves that bring it into range, which costs nothing and isn't a change of key. If it can't fit an instrument in some key, it isn't offered there in that key. No repair may leave the range.
- The shared key is chosen before the repairs, and is the one with the fewest notes outside it. A tie goes to the key whose major, or else minor, keynote ends the second tune, and then to the simplest signature.
- Of two pairings that cost the same, the one with the shorter wait comes first.
- Only the best pairing for each timing is shown, so short tunes may have fewer than five. If both tunes have a note and there's no pairing, the page says that they can't sound together for long enough, and what to try.
- Each pairing's card names the family that leads, and any that's at half speed. The leader is the one whose tune starts first, even with a rest.

In the chosen pairing's score, each staff keeps its own bar lines, and a wait is written as rests. A *ring* is the gold circle round an altered note, and the note that was given up is drawn in gray before it. A bolt marks each clash that's left. Beside the score, each family's *tally* lists what it gives up, with a button to lock each altered note instead, and the clashes can be listed too.

### The processional

The processional has three *sections*, which are Flute alone, Strings alone and Together, and then a closing bar, end to end. The tunes are played as in the chosen pairing, repairs included.

- A section's *host* is the tune whose meter and bar lines both staves take, so 4/4 at half speed is 4/2. A solo's host is its own tune. Together's is the tune that ends last, counting its rests, or the flute's on a tie.
- A section is the fewest whole bars that hold its tunes, with rests filling both ends.
- The closing bar is in Together's meter. Both players hold the last pitch that Together's host played, each in the octave nearest their own last pitch that's in their range, the lower on a tie. It has no ring and no cost.

### The walk and the pace

The *walk* is how long the couple take to go down the aisle. The *pace* is from 60 to 160 beats a minute, and a fresh page has 104.

- A walk is minutes:seconds, from 0:20 to 5:00, or blank for none. Its seconds have two digits, so `1:5` is refused. The page explains anything that it refuses, and changes nothing.
- A walk is entered with Enter, or by leaving the field. One press of a button both enters it and does the button's job, with the new walk.
- Together is played the fewest times, at least once, for the closing bar to begin no earlier than the walk's end. The times that are shown are rounded down to seconds.
- "Fit the pace" needs a walk. It sets the nearest pace on the slider at which the closing bar begins at most three seconds after the walk's end, the slower on a tie, or says that there's none.

### Moving the piece

A *move* puts the whole processional in another key, to suit the hymn that follows.

- "Move the piece" runs from down 6 semitones to up 6, and starts at no move. Each step shows the key signature that it gives, which has the fewest sharps or flats, and six sharps rather than six flats.
- Both tunes, the closing bar and the key signature move together. No rhythm, ring, bar, repeat or time changes, and a ring's title, such as "Note 20 was B♭5", names the old pitch in the new key.
- The full score, the parts, their printouts, "Hear the processional", the recording and the MIDI file all follow the move. The score and the parts name it in their heading, if there is one.
- A move costs nothing. The tunes as entered, the proposals, and the pairing's own score, tallies and sound stay as they are.
- A step can't be chosen if it would take any note out of its instrument's range, even in the closing bar, or if either tune may not change key. The page says why.
- If another pairing, an edit or a link leaves such a step chosen, the piece isn't moved, and the page says so. The step is remembered, and applies again once it can.

### Playing and stopping

Listen plays one tune as it was entered. Play starts the *loop*, which goes round the chosen pairing's three sections. "Hear the processional" plays the whole piece once, in place of the loop.

- The processional stops if the pairing, the move or the number of times that Together is played changes. An edit that leaves the sound as it was, such as a new name, doesn't stop it. Nor does a new pace that keeps that number.
- While the processional plays, the page scrolls to the line that's being heard, until you scroll, click or press a key.
- A button that plays or stops does what it said when it was pressed, even if the music ends before it's let go. After Stop, nothing plays until someone asks for it.
- After the browser has suspended sound, as a phone does for a call, the processional, the loop and Listen all play when they're asked to, whatever rest they open with. Music that was cut off doesn't come back by itself.

### Scores, printouts and files

The processional is written out as a full score, and as a part for each player.

- Each section begins a new line, and the closing bar follows Together's. A bar that's too wide for a line goes on to the next, under its number in parentheses.
- Every silence is written as rests, and a tune's own rests join the silence round them. In a part, two or more silent bars in a row within a section are one rest with their number.
- A note that crosses a bar line is tied. Together is written once, with repeat signs if it repeats.
- An altered note is ringed both alone and in Together, and counts once in its tally. A tied note has one ring. The players get no gray notes or bolts, which they might take for something to play.
- In every score, the pairing's included, every dot can be seen. It's outside its note's ring, and clear of the next note, its sharp, flat or natural, and a double bar.
- Each Print button prints its own score, laid out for paper even from a phone. The browser's own Print command gives the pairing's score and tallies, or the processional if that was printed or had its tabs used since.
- The recording and the MIDI file hold the processional with its repeats played out. The MIDI file has the key signature and each change of meter, and calls every key major, since a signature doesn't say.
- A recording lasts up to six minutes. If there's a walk, the refusal of a longer one also suggests a shorter walk.

### What's saved, and links

The couple's *choice* is their pairing, pace, walk and move. The browser saves it with the tunes, and all of its tabs share both.

- A choice remembers its pairing by its timing, so it outlasts an edit that changes the ranks. No. 1 stands in while no proposed pairing has that timing.
- "Play each pairing in turn" moves the saved choice on to the next pairing each time that the loop's Together ends. The switch itself isn't saved.
- "Copy a link" sends someone the tunes and the choice. The link brings its choice even if its tunes are the same as the reader's own.
- An older save or link may lack the move, the walk or the whole choice. It opens with what a fresh page has in their place.

### Undo, and questions before work is lost

- Changing the choice isn't a step for Undo. So undoing a link brings back your tunes, but not your choice.
- Clear and the songbook ask first, naming the family, unless its tune is empty or has exactly the notes and locks of a songbook song.
- Typed notes ask only if a lock would be lost. None is lost if the old locked notes, with their pitches and lengths, are all among the new locked notes, in order.
- A link asks first if your tunes, names or terms are neither the sample's nor the link's, or if your choice differs from a fresh page's. A link that would change nothing at all doesn't ask. What counts is the pairing that's shown, so No. 1 is no difference, whether you clicked it or it stands in for another.
- Declining any of these questions changes nothing, and keeps what was typed. Agreeing to replace a tune is one step for Undo.
- Escape in "Type the notes" asks before dropping text that was changed. Cancel drops it at once.

## What is proved

These are proved of the code that works out the music, whenever it gives an answer. No proof covers what the page then draws, such as the rings and the key signature, or what a button passes to that code. Some of the search's sums and indexes are only checked at run time, so it isn't proved that the search as a whole never panics.

- **Locked notes keep their place.** In any pairing, every note has its written order and rhythm, and a locked note has its written pitch, apart from what's done to the whole tune. No other note moves by more than a whole tone.
- **The editor's tools leave each locked note as it was.** Adding, deleting, raising, lowering or resizing a note touches no other, and the locked notes keep their pitches, lengths and order. A padlock or a tally's Lock button changes just that lock, and a new meter changes no note.
- **Typed notes are checked for lost locks.** The check passes exactly when the old locked notes are all among the new ones, still locked and in order. That the page then asks is only tested.
- **A link is checked for lost work.** The check lets it open unasked only if your tunes, names and terms are the sample's or the link's, and your pairing, pace, walk and move are a fresh page's. It passes over a link exactly when that would change none of them, and calls for a question in every other case. That the page then asks is only tested.
- **A refusal is honored.** A tune that may not slow down keeps its written lengths. One that may not change key moves only by octaves, apart from its marked repairs, and its processional is never moved.
- **Every altered note is marked, and the tallies match.** In a pairing, a note has a mark, which the page draws as a ring, exactly when its pitch was altered, and the mark names the old pitch. A family's tally is the number of its marks, and it's charged for those, its key, its speed and its wait as the table says.
- **Neither tune exceeds its allowance.** Each pairing keeps to the locks, allowances and refusals that the search was given.
- **The tunes sound together.** In every pairing, both sound at once for at least two thirds of the smaller sounding time, and some note of one staff is heard during a note of the other.
- **Every note can be played.** Each note of a pairing, repaired or not, is within its instrument's range. So is each note of its processional, moved or not.
- **Pairings are in order of their total cost,** lowest first. A total is the sum of the clashes, the notes outside the key and both families' concessions. Counting those clashes and notes is only tested.
- **The search comes back with a full list.** It always ends. If each tune has a note that isn't a rest, there are five pairings with different timings, or else one for every timing that's allowed. Tunes without rests get at least one, if either lasts five beats or their pickups are equal.
- **The search is given every allowed delay, speed and key.** That's exactly the timings that are allowed above, and every allowed change of key that fits the instrument, with either family on the flute. Any tune fits either instrument in its own key. That the search then finds the cheapest is only tested.
- **The processional has its form.** Before any move, each section has its tunes' notes, repairs and marks as the pairing does, in the fewest whole bars of its host, on the host's bar lines. Working out where those bar lines fall, after a pickup and a wait, is only tested. The closing bar has one unmarked note for each player, at the pitch described above. There's a processional whenever both tunes have a note.
- **The closing bar never begins before the walk ends, and Together is never repeated needlessly.** With any fewer times it would begin too early, and with no walk it's played once.
- **"Fit the pace" finds the nearest pace that fits,** the slower on a tie, and finds none only if none on the slider fits.
- **A move gives the same music in another key.** Every pitch of every section and of the closing bar moves by the same semitones, as does the old pitch of each ring. No rhythm, rest, ring, meter, bar, repeat or time changes. The new signature has the moved scale, with at most five flats or six sharps.
- **A move is refused only if it has to be:** when a note would leave its range, or a tune may not change key. Then, as with no move, the processional is exactly as it was.
- **In the processional, every bar is exactly full, and both staves share every bar line.** A staff's notes and rests leave no gap or overlap, and only a rest of whole bars crosses a bar line. Each note is written at its own time, and a rest only where there's no note. That the lines on the page cover the whole staff is only tested.
- **What's played has exactly the score's notes.** In each section of the loop, an instrument that plays is given the pitches, starts and lengths of its staff, repairs included, and nothing else. The processional's staves and its sound have the same notes: each solo, Together with its repeats, and the closing bar, end to end.
  - The MIDI file's bytes spell out just those notes, the pace, the key signature and each change of meter.
  - A recording hands the synthesizer each note once, in order, with its pitch and instrument.
  - While the pace is unchanged, the notes that do reach the speaker have those pitches and instruments, in order, with none skipped, repeated or added. That playing starts at the top, keeps time and gets to the end is only tested.
- **The room for a note holds what's drawn round it.** Each figure that the spacing uses is enough for the ring, accidental, gray note or dot that it's for. Giving each note the right figure, and drawing by it, is only tested.

## What is only tested

- **The page's figures and controls.** Page tests count the rings, add up the displayed costs, check their order, and read back the loop and the MIDI file note by note. They also work the editor, typed notes, Undo and the questions before work is lost, and read the advice when there's no pairing.
- **The counting of costs.** Clashes, notes outside the key, the octaves and the shared key are compared with models that don't call that code.
- **Finding the cheapest.** The search's repairs are compared with every possible choice on small tunes, and with a model on tunes of up to 96 notes, with any allowance. The search is compared with one that takes no shortcuts and lists its own timings and keys, on generated tunes of up to 40 notes, six pairs from the songbook, and one pair of 96 notes each.
- **The walk and the times.** Tests cover reading a walk, the times and bar numbers that are shown, and the notes' times in seconds in the loop, the processional and a recording. The processional's form is also compared with a model that works a tick at a time.
- **The move on the page.** Tests check that the page offers just the steps that are allowed, names their signatures, and gives the moved piece to just the scores, sound and files that follow it. The model's notes and keys are compared with the MIDI file for every step.
- **Playing and stopping.** Tests check that the processional plays once, is followed on its score, stops when it should and never overlaps the loop. Each Stop is pressed with a mouse, a finger and a key, and the press that enters a walk with a mouse and a finger. Playing after an interruption is tested on a fake speaker and, in test/interruption.py, on Chromium's own.
- **The engraving.** A model musician reads the played and given-up pitches back from generated scores, wherever the lines break. It also counts out the full score and each part, with their ties, long rests and repeats, and has to play the model's processional, moved or not. Dots are measured against rings, and against all that's drawn after them.
- **The files and printouts.** A reader of our own reads the MIDI bytes back. For the synthesizer, the mixing and the WAV file, tests measure the pitches in real recordings, including a repaired note's, and every note of two tunes of 96. Tests check what the print styles show, and a few PDFs from Chromium were looked at.
- **Saving and links.** Tests check that a reload or an accepted link shows and plays the same choice, and that older saves and links open.

## What nobody has tried

The page has been run only in Chromium, and never on a real phone or with a real printer. Nobody has judged the sound by ear, and no other program has read the MIDI file.

## How fast it is

The search runs after every edit. It took about 30 ms for the sample, 150 ms for two tunes of 96 notes, and nearly four seconds for the worst case tried, which was 96 random notes of five or six beats on each side, in 6/8 with allowances of 8.

A recording took 3 seconds for the sample, and 12 for five minutes of two 96-note tunes. Five minutes of one bar repeated took 23 seconds with three notes to the bar, and 67 with nothing but sixteenths at 160.

Drawing a newly chosen pairing and its processional took about 30 ms for the sample, and half a second for two tunes of 96 long notes at a phone's width.

## The code

The code is in site/src. Each folder imports only from those above it in this table, apart from its tests.

| Folder | What it has |
|-|-|
| `music/` | Tunes, keys, time signatures and the pace, with the songbook and the editor's rules |
| `matching/` | Pairings, their costs and the search |
| `processional/` | The whole piece, its fit to the walk and its move |
| `wedding/` | The couple's tunes and choice, and the links that carry them |
| `engraving/` | The layout of the staves, with every note's room in `room.stet` |
| `sound/` | What the instruments play, the synthesizer and the files |
| `state/` | What the page remembers, and the player |
| `views/` | What the page draws |

The code uses the words above, and a few more. A *tick* is a sixteenth note. A `Part` is a tune as it's played in a pairing, and its *stretch* is 2 at half speed. An *alteration* is the semitones of one repair, and a `Plan` is a set of repairs. A `Segment` is the bars of a section or the closing bar, and a `Passage` is some music that's ready to be played.

The main claims are in `matching/part.stet`, `matching/search.stet`, `music/editing.stet`, `music/losses.stet`, `wedding/opening.stet`, `processional/segment.stet`, `processional/walk.stet`, `processional/moving.stet`, `engraving/pieces.stet`, `sound/looping.stet` and `sound/whole_piece.stet`. The tests' models are `matching/model.tests`, `matching/pricing.tests`, `processional/model.tests`, `engraving/sight_reading.tests` and `sound/reading_back.tests`. Those and the spec functions have their own numbers, and have to stay apart from the code that they check. The page tests' shared helpers are the .tests files beside `app.tests`.

The page uses Stet's look, icons, tabs, menus, dialog, toasts, tooltips, shortcuts and undo. It leaves out extra/data_table, since the pairings are five tabs whose order mustn't be changed by sorting, and a tally or the processional's times are a short list of labels and figures. It leaves out combobox, since twelve songs fit in a menu and thirteen moves in a select, and extra/zoomable, since the score is broken into lines to fit the window.
