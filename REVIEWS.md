# Reviews

## 2027-01-08, of commit 93c21a3

Two small bugs. I found no wrong finger, join or mark.

### What I tried

All of it was on the built page, in Chromium.

- The ticket's seven cases, which all hold.
- 2,500 generated passages with repeats, pins, lifts and blanks, for either hand, against a separate
  model that tries every mix of the fingers on the map. Each kept its pins, broke as seldom as it
  could, marked each break and listed no join at one. Repeats followed as nearly as they could, their
  words were right, and the sheet had the screen's fingers. All 1,969 ways out worked.
- Full-width and mistyped notes, both ends of the piano, double clicks, shortcuts in menus and
  dialogs, a second tab, damaged storage, and a yes and a no to Delete and to Print.
- The sheet in dark mode, and the page at a phone's width. With 1,500 notes no click or key took 2 s.
- I didn't listen to the sound, or use a printer.

### Bugs

Each starts from a new passage, for the right hand and the 7–9 reach.

1. **A bar line at the start of a phrase is missing from the sheet.**
   - Input: add `| C4 D E F` with A `1234`, and then `| G F E D |` with A `5432`. Print.
   - Right: two bars of four crotchets. README.md says that `|` is a bar line, and she typed one
     between the F and the G.
   - It did: printed one bar of eight crotchets, with no warning. The screen starts each phrase on a
     new line, so the music looks right there. The `|` is also gone when the phrase is edited.
2. **Her lift is lost without a word, if a rest is put there and then taken out.**
   - Input: add `C4 D E` with A `453` and B `423`, and press “Lift before note 3”. Edit the notes to
     `C4 D r E`, and save. Edit them back to `C4 D E`, and save.
   - Right: the lift is still there, or the page says that it's lost. README.md says that an edited
     note “keeps its pin and its lift”, and “If an edit loses a pin or a lift, the page says so”.
   - It did: dropped the lift with no message, and notes 1 to 3 were marked again. With
     `C4 D E F G`, A `12345` and B `12312`, a lift before note 3 goes the same way, and nothing
     turns red to show it.

### For the owner to decide

These look deliberate, but could hurt a teacher. I saw each one.

- **Should a repeat ever change its original?** The ticket says that it doesn't, and README.md makes
  an exception. Add `C4 D E D` twice, with A `1232` and B `2343`, and connect the second. “All from
  B” in phrase 2 turns phrase 1 from `1232` into `1243`, and nothing says so. The other choice is to
  keep phrase 1 and mark the step between them.
- **Should a pin on an implied finger hold the number?** With `C4 E G C5` and `1--5` in both
  editions, pin the 3 on note 3. Choose Age 5–6, and that pinned note has 5.
- **Should a guess be able to block her own finger?** With `C4 D E` and A `1--`, give note 1 her own
  2. The page shows `223` and blames her pin, though `234` is playable and changes no printed finger.
  It does add that some of the fingers are implied.
- **Should a repeat be allowed no fingers?** Editions often number only a phrase's first appearance,
  and such a repeat can't be saved. Giving it one finger isn't enough to follow: after `C4 D E F G`
  picked as `12312`, a repeat with just A `1----` gets `12345`.
- **Should “All from B” do anything where B prints no finger?** It frees her pins to A in that
  phrase, with no message. Undo brings them back.
- **Should another tab end Undo just by opening a passage?** Delete a phrase, which asks nothing, and
  open Für Elise in a second tab. Undo is now off in the first, and the phrase is gone for good.
- **Should one damaged passage hide them all?** I changed one saved finger to 9. The page showed only
  the examples, and has no way to bring back the passages that were sound.
- **Should a length carry into the next phrase, as the octave does?** After `C4/8 D E F`, a phrase
  `G F E D` is in crotchets. README.md says “A length holds until the next”.
