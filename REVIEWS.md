# Reviews

The four bugs below are fixed, and Edit now keeps the octaves and lengths that were typed. The owner
has settled the other questions as the page behaves, and README.md gives those limits.

## 2027-01-08, of commit 93c21a3

Two small bugs. I found no wrong finger, join or mark.

### What I tried

All of it was on the built page, in Chromium.

- The ticket's seven cases, which all hold.
- 2,500 generated passages with repeats, pins, lifts and blanks, for either hand, against a separate
  model that tries every mix of the fingers on the map. Each kept its pins, broke as seldom as it
  could, marked each break and listed no join at one. Repeats followed as nearly as they could, their
  words were right, and the sheet had the screen's fingers. All 1,969 ways out worked.
- Full-width and mistyped notes, both ends of the piano, double clicks, shortcuts in menus and
  dialogs, a second tab, damaged storage, and a yes and a no to Delete and to Print.
- The sheet in dark mode, and the page at a phone's width. With 1,500 notes no click or key took 2 s.
- I didn't listen to the sound, or use a printer.

### Bugs

Each starts from a new passage, for the right hand and the 7–9 reach.

1. **A bar line at the start of a phrase is missing from the sheet.**
   - Input: add `| C4 D E F` with A `1234`, and then `| G F E D |` with A `5432`. Print.
   - Right: two bars of four crotchets. README.md says that `|` is a bar line, and she typed one
     between the F and the G.
   - It did: printed one bar of eight crotchets, with no warning. The screen starts each phrase on a
     new line, so the music looks right there. The `|` is also gone when the phrase is edited.
2. **Her lift is lost without a word, if a rest is put there and then taken out.**
   - Input: add `C4 D E` with A `453` and B `423`, and press “Lift before note 3”. Edit the notes to
     `C4 D r E`, and save. Edit them back to `C4 D E`, and save.
   - Right: the lift is still there, or the page says that it's lost. README.md says that an edited
     note “keeps its pin and its lift”, and “If an edit loses a pin or a lift, the page says so”.
   - It did: dropped the lift with no message, and notes 1 to 3 were marked again. With
     `C4 D E F G`, A `12345` and B `12312`, a lift before note 3 goes the same way, and nothing
     turns red to show it.

### For the owner to decide

These look deliberate, but could hurt a teacher. I saw each one.

- **Should a repeat ever change its original?** The ticket says that it doesn't, and README.md makes
  an exception. Add `C4 D E D` twice, with A `1232` and B `2343`, and connect the second. “All from
  B” in phrase 2 turns phrase 1 from `1232` into `1243`, and nothing says so. The other choice is to
  keep phrase 1 and mark the step between them.
- **Should a pin on an implied finger hold the number?** With `C4 E G C5` and `1--5` in both
  editions, pin the 3 on note 3. Choose Age 5–6, and that pinned note has 5.
- **Should a guess be able to block her own finger?** With `C4 D E` and A `1--`, give note 1 her own
  2. The page shows `223` and blames her pin, though `234` is playable and changes no printed finger.
  It does add that some of the fingers are implied.
- **Should a repeat be allowed no fingers?** Editions often number only a phrase's first appearance,
  and such a repeat can't be saved. Giving it one finger isn't enough to follow: after `C4 D E F G`
  picked as `12312`, a repeat with just A `1----` gets `12345`.
- **Should “All from B” do anything where B prints no finger?** It frees her pins to A in that
  phrase, with no message. Undo brings them back.
- **Should another tab end Undo just by opening a passage?** Delete a phrase, which asks nothing, and
  open Für Elise in a second tab. Undo is now off in the first, and the phrase is gone for good.
- **Should one damaged passage hide them all?** I changed one saved finger to 9. The page showed only
  the examples, and has no way to bring back the passages that were sound.
- **Should a length carry into the next phrase, as the octave does?** After `C4/8 D E F`, a phrase
  `G F E D` is in crotchets. README.md says “A length holds until the next”.

## 2027-01-08, a second review, of commit 8d9ffcc

Two more small bugs. The code hasn't changed since the first review, so its two are still open.

### What I tried

All of it was on the built page, in Chromium, where the first review didn't look.

- Edits that add or remove a note beside one of the same pitch, deleting a phrase between two others,
  and adding a repeat to several hundred generated phrases.
- Shortcuts after a click on most kinds of control, Escape pressed again and again, and a Chinese input
  method in the middle of composing. No typing was lost.
- Full storage and blocked storage, where the page says that it couldn't save. It holds about 36,000
  notes, and with 285 passages a pin took 0.7 s. A single phrase of 400 notes saved in under 2 s.
- A three-page sheet as an A4 PDF, with dots, beams, rests, naturals and both ends of the piano.
- The pitch, start and length of each tone that Play asks the browser for. I didn't listen to them.
- Over 1,300 random clicks, keys and edits. Nothing panicked, the sheet always had the screen's
  fingers, and saving a phrase unchanged never changed it.

### Bugs

1. **Her finger and her lift move to another note, with no message, if an edit adds or removes the
   same pitch just before.**
   - Input: in a new passage, add `C4 D E | G/2 E |` with A `1-- --`. Give note 4, the minim G, her
     own finger 5, and lift before it. Then put in a crotchet that she'd missed: edit the notes to
     `C4 D E G | G/2 E |` and A to `1--- --`, and save.
   - Right: the minim, now note 5, has her finger and her lift. She didn't touch it, and its length
     and its bar tell it from the new note. README.md says that a note “keeps its pin and its lift”.
   - It did: put both on the new crotchet, and left the minim free and connected. So the hand lifts
     a beat early, before the bar line. Nothing turns red.
   - Removing does it too. With `C4 D E G | G/2 E |`, give the crotchet G her own 4, and edit that
     note out. The minim gets her 4, where the page should say that the pin is lost.
2. **← and → stop stepping once she clicks a join or a way out.**
   - Input: in a fresh browser, click the join “A → B Note 9, E5, smoothly”, and press →.
   - Right: note 10. README.md and Help say that ← and → step through the notes, and the join has
     just taken her to the place that she wants to step through.
   - It did: stayed on note 9, for either key. It's the same after “Unpin note 4” in Für Elise. The
     keys work again after a click on the score.

### For the owner to decide

These look deliberate, but could hurt a teacher. I saw each one, in a new passage for the right hand
and the 7–9 reach unless it says otherwise.

- **Should Edit keep the octaves that she typed?** Add `C4 D4 E4 G4 C5 B4 A4`. Edit shows it as
  `C4 D E G C B A`. Correct the G to F, and the last three notes drop an octave, to C4 B3 A3. Only
  the preview shows it. Lengths that she typed are left out in the same way.
- **Should a repeat get other implied fingers than its original?** Add `A4 B G` twice, with A `--1`.
  The fingers are `121 231`, and “All from A” in phrase 1 doesn't help, so only her own fingers can
  make them agree. The ticket says that the editions' lines stay as they are. It happened to 21 of
  327 playable phrases that I generated with one edition and few printed fingers.
- **Should adding a phrase change the one before it, across a lift?** `B4 A F#`, with A `321` and
  B `412`, gets `321`, with the thumb on the black key. Add it again, and both get `412`, with no
  message. A phrase that's no repeat changes it too.
- **Should a phrase stay connected when what it was connected to goes?** Add `C4 D E r` with `123`,
  `C5 B A` with `543`, and a connected `G4 F E` with `213`. Delete phrase 2. The last phrase is now
  connected to the first, across its rest, and notes 3 and 4 are marked as unplayable. Likewise, a
  rest that's added to the end of a phrase is slurred over if the next is connected.
- **Is a five-finger position at the pupil's limit a stretch?** README.md says that a stretch is “a
  spread at or very near the limit”. At Age 5–6, 2 to 4 reaches just C–E, yet `C4 E` with `24` has no
  mark, and “lies under the hand”. A test asks for that, and README.md doesn't give the exception.
- **Should a digit pin a finger while she's setting the reach?** In the Minuet, click the “1 to 5”
  slider and type 4, as if to set it. Note 1 gets her own finger 4, with no message.
