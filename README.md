# Two Tunes Get Married

Enter a tune from each of two families, and the page finds how they can be played together with the fewest changes to either. It's written in Stet, whose pages are experimental, and it has been tried only in Chromium.

    stet run --watch    # serves it at http://127.0.0.1:8080, with Node 22.15 or later
    stet test --scripts # some of the tests need Chromium, and one needs Python
    stet prove

## Using it

1. **Enter each tune** on the piano, from the keyboard, by typing its notes, or from the songbook.
2. **Set the terms.** Close the padlock under any note that nobody may touch. Say how many notes may be altered, and whether the tune may change key or slow down.
3. **Listen to the five best pairings.** Each loops on flute alone, on strings alone, and then together. A gold ring marks each altered note, and the tally beside the score has a button to lock it instead. A bolt marks each clash that's left, and the tally can list them.
4. **Fit the processional to the walk.** It's the whole piece, made from the chosen pairing. Move it up or down to suit the hymn that follows.
5. **Keep it** as a recording, a MIDI file, a printed score or a part for each player.

The tunes are saved in the browser, and "Copy a link" sends them to someone else.

## Before work is lost

- A whole tune can be replaced, locks included.
- Clear and the songbook ask first, naming the family, unless its tune is empty or has exactly the notes and locks of a songbook song.
- Typed notes ask only if a lock would be lost: that is, unless the old locked notes, with their pitches and lengths, are all among the new locked notes, in order.
- Declining changes nothing, and keeps what was typed. Agreeing is one step for Undo.
- Escape in "Type the notes" asks before dropping text that was changed. Cancel drops it at once.

## The couple's choice

- The chosen pairing, the pace, the walk and the move survive a reload and travel in a link, even one whose tunes are the same as the reader's own.
- Declining a link keeps your own choice, pace, walk and move. Older saves and links have no move, still older ones have no walk, and the oldest open at No. 1 and 104.
- Choosing, and changing the pace, the walk or the move, aren't steps for Undo. So undoing a link brings back your tunes, but not your choice, pace, walk or move.
- A link asks first if your tunes, names or terms are neither the sample's nor the link's, or if your pairing, pace, walk or move differs from a fresh page's. A link that would change nothing at all doesn't ask.
- For that, your pairing is the one that's shown. So No. 1 is no difference, whether you clicked it or it stands in for one that's no longer proposed.
- All of a browser's tabs share one choice, pace, walk and move, as they do the tunes.
- A choice is remembered by its timing, which is when each tune enters and at what speed. No. 1 stands in while no proposed pairing has that timing.
- "Play each pairing in turn" moves the saved choice on to the next pairing each time that Together ends. The switch itself isn't saved.
- Each card names the family that leads, and any that's at half speed. The leader is the one whose tune starts first, even with a rest.

## The processional

It's Flute alone, Strings alone, Together and a closing bar, end to end. The tunes are played as in the pairing, repairs included.

- Each section has a host, whose meter and bar lines both staves take, so 4/4 at half speed is 4/2. A solo's host is its tune. Together's is the tune that ends last, counting its rests, or the flute's on a tie.
- A section is the fewest whole bars that hold its tunes, with rests filling both ends.
- The closing bar is in Together's meter. Both players hold the last pitch that Together's host played, each in the octave nearest their own last pitch that's in their range, the lower on a tie. It has no ring and no cost.
- A walk is minutes:seconds, from 0:20 to 5:00, or blank for none. Anything else is explained and changes nothing.
- Together is played the fewest times, at least once, for the closing bar to begin no earlier than the walk's end. The times that are shown are rounded down to seconds.
- "Fit the pace" needs a walk. It sets the nearest pace on the slider at which the closing bar begins at most three seconds after the walk's end, the slower on a tie, or says that there's none.
- Every silence is written as rests, and a note that crosses a bar line is tied. Together is written once, with repeat signs if it repeats. In a part, two or more silent bars in a row within a section are one rest with their number.
- An altered note is ringed both alone and in Together, and counts once in its tally.
- "Hear the processional" plays it once, in place of the loop. It stops if the pairing, the count or the move changes.
- The recording and the MIDI file hold it with its repeats played out, and the MIDI file has the key signature and each change of meter. A recording lasts up to six minutes, and if there's a walk, the refusal of a longer one also suggests a shorter walk.

These were left open, and are decided so:

- Each section begins a new line, and the closing bar follows Together's. A bar that's too wide for a line goes on to the next, under its number in parentheses.
- The players' score has rings but no gray notes or bolts, which they might take for something to play. A tied note has one ring. A tune's own rests join the silence round them.
- A walk's seconds have two digits, so `1:5` is refused. It's entered with Enter, or by leaving the field. One press of a button both enters it and does the button's job, with the new walk.
- An edit that leaves the sound as it was, such as a new name, doesn't stop the processional. Nor does a new pace that keeps the count.
- While it plays, the page scrolls to the line that's being heard, until you scroll, click or press a key.
- Each Print button prints its own score, laid out for paper even from a phone. The browser's Print command gives the pairing's score and tallies, or the processional if that was printed or had its tabs used since.
- The MIDI file calls every key major, since a signature doesn't say.

In the pairing's own score, each staff keeps its own bar lines, and a wait is written as rests. In every score, every dot can be seen: it's outside its note's ring, and clear of the next note, its sharp, flat or natural, and a double bar.

## Playing and stopping

- After the browser has suspended sound, as a phone does for a call, the processional, the loop and Listen all play when they're asked to, whatever rest they open with. Music that was cut off doesn't come back by itself.
- A button that plays or stops does what it said when it was pressed, even if the music ends before it's let go. After Stop, nothing plays until someone asks for it.

## Moving the piece

- "Move the piece" runs from down 6 semitones to up 6, and starts at no move. Each step shows the key signature that it gives.
- Both tunes and the closing bar move together. No rhythm, ring, bar, repeat or time changes.
- The key signature moves too. It has the fewest sharps or flats, and six sharps rather than six flats.
- The full score, the parts, their printouts, "Hear the processional", the recording and the MIDI file all follow the move. The score and the parts name it in their heading, if there is one.
- A move costs nothing. The tunes as entered, the proposals, and the pairing's own score, tallies and loop stay as they are.
- A step can't be chosen if it would take any note out of its instrument's range, even in the closing bar, or if either tune may not change key. The page says why.

These were left open, and are decided so:

- If another pairing, an edit or a link leaves such a step chosen, the piece isn't moved, and the page says so. The step is remembered, and applies again once it can.
- A ring's "Note 20 was …" names the old pitch in the new key.

## What a pairing costs

| | Points |
|-|-|
| An altered note | 2 |
| A tune in a new key | 1 |
| A tune at half speed | 2 |
| Every full four beats that a tune waits | 1 |
| A note outside the shared key | 1 |
| A minor second, tritone or major seventh on a strong beat | 4 |
| A major second or minor seventh on a strong beat | 3 |
| A fourth on a strong beat | 1 |

Each tune keeps its own meter, and the strong beats of both count. A clash costs double on the first beat of either's bar.

The search keeps to these rules:

- A locked note keeps its place *in its own melody*. It still changes key, slows down and waits when the whole tune does, and only altered notes count against an allowance.
- A lock also guards its note against the editor's tools and keys. It doesn't stop the whole tune from being replaced, by Clear, the songbook, typed notes, a link or Undo.
- A repair moves a note that clashes by one step of the scale. Rhythms are never changed. Among repairs that cost the same, the search takes the fewest, then the most evenly shared, then the smallest.
- Both tunes sound at once for at least two thirds of the smaller sounding time, or taking turns would always win. A tune's sounding time is the total length of its notes as played, so it doubles at half speed, and leaves out rests.
- One tune's first downbeat comes on a strong beat of the other, within sixteen beats of that one's first downbeat.
- At most one tune changes key, and at most one slows down.
- The flute's range is C4 to C7, and the strings' is C2 to C6, ends included. A tune is placed by its average pitch, and then moved by the fewest octaves that bring it into range, which costs nothing and isn't a change of key. If it can't fit an instrument in some key, it isn't offered there in that key. No repair may leave the range.
- A tie in cost goes to the shorter wait, since the price list already weighs altered notes.
- The shared key is chosen before the repairs, and is the one with the fewest notes outside it. A tie goes to the key whose major, or else minor, keynote ends the second tune, and then to the simplest signature.
- Only the best pairing for each timing is shown, so short tunes may have fewer than five. If both tunes have a note and there's no pairing, the page says that they can't sound together for long enough, and what to try.
- A tune has up to 96 notes from C3 to C6, and an allowance of up to 8. Lengths are in sixteenths, so there are no triplets, except by writing in 6/8. A "beat" is always a quarter note.

## The rules that it keeps

These are **proved** of the code that works out the music, whenever it gives an answer. No proof covers what the page then draws, such as the rings and the key signature, or what a button passes to that code.

- **Locked notes keep their place.** In any pairing, every note has its written order and rhythm, and a locked note has its written pitch, apart from what's done to the whole tune. No other note moves by more than a whole tone.
- **The editor's tools leave each locked note as it was.** Adding, deleting, raising, lowering or resizing a note touches no other, and the locked notes keep their pitches, lengths and order. A padlock or a tally's Lock button changes just that lock, and a new meter changes no note.
- **Typed notes are checked for lost locks.** The check passes exactly when the old locked notes are all among the new ones, still locked and in order. That the page then asks is only tested.
- **A link is checked for lost work.** The check lets it open unasked only if your tunes, names and terms are the sample's or the link's, and your pairing, pace, walk and move are a fresh page's. It passes over a link exactly when that would change none of them, and calls for a question in every other case. That the page then asks is only tested.
- **A refusal is honored.** A tune that may not slow down keeps its written lengths. One that may not change key moves only by octaves, apart from its marked repairs, and its processional is never moved.
- **Every altered note is marked, and the tallies match.** In a pairing, a note has a mark exactly when its pitch was altered, and the mark names the old pitch. A family's tally is the number of its marks, and it's charged for those, its key, its speed and its wait as the table says.
- **Neither tune exceeds its allowance.** Each pairing keeps to the locks, allowances and refusals that the search was given.
- **The tunes sound together.** In every pairing, both sound at once for at least two thirds of the smaller sounding time, and some note of one staff is heard during a note of the other.
- **Every note can be played.** Each note of a pairing, repaired or not, is within its instrument's range. So is each note of its processional, moved or not.
- **Pairings are in order of their total cost,** lowest first. A total is the sum of the clashes, the notes outside the key and both families' concessions. Counting those clashes and notes is only tested.
- **The search comes back with a full list.** It always ends. If each tune has a note that isn't a rest, there are five pairings with different timings, or else one for every timing that's allowed. Tunes without rests get at least one, if either lasts five beats or their pickups are equal.
- **The search is given every allowed delay, speed and key.** That's exactly the timings that are allowed above, and every allowed change of key that fits the instrument, with either family on the flute. Any tune fits either instrument in its own key. That the search then finds the cheapest is only tested.
- **The processional has its form.** Before any move, each section has its tunes' notes, repairs and marks as the pairing does, in the fewest whole bars of its host, on the host's bar lines. Working out where those bar lines fall, after a pickup and a wait, is only tested. The closing bar has one unmarked note for each player, at the pitch described above. There's a processional whenever both tunes have a note.
- **The closing bar never begins before the walk ends, and Together is never repeated needlessly.** With any fewer times it would begin too early, and with no walk it's played once.
- **"Fit the pace" finds the nearest pace that fits,** the slower on a tie, and finds none only if none on the slider fits.
- **A move gives the same music in another key.** Every pitch of every section and of the closing bar moves by the same semitones, as does the old pitch of each ring. No rhythm, rest, ring, meter, bar, repeat or time changes. The new signature has the moved scale, with at most five flats or six sharps.
- **A move is refused only if it has to be:** when a note would leave its range, or a tune may not change key. Then, as with no move, the processional is exactly as it was.
- **In the processional, every bar is exactly full, and both staves share every bar line.** A staff's notes and rests leave no gap or overlap, and only a rest of whole bars crosses a bar line. Each note is written at its own time, and a rest only where there's no note. That the lines on the page cover the whole staff is only tested.
- **What's played has exactly the score's notes.** In each section of the loop, an instrument that plays is given the pitches, starts and lengths of its staff, repairs included, and nothing else. The processional's staves and its sound have the same notes: each solo, Together as many times as the count says, and the closing bar, end to end.
  - The MIDI file's bytes spell out just those notes, the pace, the key signature and each change of meter.
  - A recording hands the synthesizer each note once, in order, with its pitch and instrument.
  - While the pace is unchanged, the notes that do reach the speaker have those pitches and instruments, in order, with none skipped, repeated or added. That playing starts at the top, keeps time and gets to the end is only tested.

These are **only tested**:

- That the page draws those marks and shows those figures, that its controls make the right edits, and that it plays and saves the chosen pairing. Page tests count the rings, add up the displayed costs, check their order, and read back the loop and the MIDI file note by note.
- That clashes and notes outside the key are counted as the table says, and that the octaves and the shared key are chosen as above. They're compared with models that don't call that code.
- That the search goes through all of its lists, and finds the cheapest. Its repairs are compared with every possible choice on small tunes, and with a model on tunes of up to 96 notes, with any allowance. The search is compared with one that takes no shortcuts and lists its own timings and keys, on generated tunes of up to 40 notes, six pairs from the songbook, and one pair of 96 notes each.
- The notes' times in seconds, in the loop, the processional and a recording.
- That the processional plays once, is followed on its score, stops when it should and never overlaps the loop.
- That each Stop leaves silence, whether it's pressed with a mouse, a finger or a key.
- Playing after an interruption, on a fake speaker and, in test/interruption.py, on Chromium's own. No real phone has been tried.
- That the page offers just the steps that are allowed, names their signatures, and gives the moved piece to the score, its heading, the speaker and the files, but not to the pairing's score or loop. The model's notes and keys are compared with the MIDI file for every step.
- That one press enters a typed walk and then saves, prints or plays, with a mouse or a finger.
- Reading a walk, the times that are shown, and the bar numbers. The form is also compared with a model that works a tick at a time.
- That the MIDI bytes are in the right format. A reader of our own reads them back, and no other program has.
- The synthesizer, the mixing of the batches and the WAV file. Tests measure the pitches in real recordings, including a repaired note's, and every note of two tunes of 96. Nobody has judged the sound by ear.
- The engraving. A model musician reads the played and given-up pitches back from generated scores, wherever the lines break. It also counts out the full score and each part, with their ties, long rests and repeats, and has to play the model's processional, moved or not. Dots are measured against rings, and against all that's drawn after them.
- What's printed. Tests check what the print styles show, and a few PDFs from Chromium were looked at.
- The questions before work is lost, and the advice when there's no pairing.
- Typed notes, undo, saving and links, including that a reload or an accepted link shows and plays the same pairing at the same pace, with the same walk and move.

The rest of the search's sums and indexes are **checked at run time**, so it isn't proved that the search as a whole never panics.

The search runs after every edit. It took about 30 ms for the sample, 150 ms for two tunes of 96 notes, and nearly four seconds for the worst case tried, which was 96 random notes of five or six beats on each side, in 6/8 with allowances of 8. A recording took 3 seconds for the sample, and 12 for five minutes of two 96-note tunes. Five minutes of one bar repeated took 23 seconds with three notes to the bar, and 67 with nothing but sixteenths at 160. Drawing a newly chosen pairing and its processional took about 30 ms for the sample, and half a second for two tunes of 96 long notes at a phone's width.

## The code

In site/src, `music/` has tunes and keys, `matching/` has the search, `processional/` has the whole piece, its fit to the walk and its move, and `engraving/` lays out the staves. None of those has vars or views. `sound/` has the instruments and the files, `state/` has what the page remembers, and `views/` draws it.

The main claims are in `matching/part.stet`, `matching/search.stet`, `music/editing.stet`, `music/losses.stet`, `music/opening.stet`, `processional/movement.stet`, `processional/walk.stet`, `processional/moving.stet`, `engraving/pieces.stet` and `sound/passage.stet`. The tests' models are `matching/model.tests`, `matching/pricing.tests`, `processional/model.tests`, `engraving/sight_reading.tests` and `sound/reading_back.tests`, which have to stay apart from the code that they check.

It uses Stet's look, icons, tabs, menus, dialog, toasts, tooltips, shortcuts and undo. It leaves out extra/data_table, since the pairings are five tabs whose order mustn't be changed by sorting, and a tally or the processional's times are a short list of labels and figures. It leaves out combobox, since twelve songs fit in a menu and thirteen moves in a select, and extra/zoomable, since the score is broken into lines to fit the window.
