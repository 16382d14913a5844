# Reviews

## 2027-01-08, at 32c4436

**Tried in Chromium,** on the built site, by mouse, keys and emulated touch: making, naming, sharing
and taking down a picture; keys while a dialog is open; damaged links, and Back after a take-down;
two tabs on one picture; full storage; a saved tower that borrows a larger table; and an album of 30
whole-drawer pictures. No real phone was used.

**Tried on the rules,** from a scratch program, with nothing found:

- 20,000 random towers of up to 32 pieces all ended, and none panicked.
- A search played about 77,000 straight towers with every cup in place, and none won one of our
  pictures. It never got the cups into place on 6, 9 or 14.
- Our solutions win with their pieces put down in other orders.
- 520 towers that pass the homemade check end the same colors when they're squeezed in taps or with
  rests.

Positions below are distances from the table's middle, in the order that the pieces are put down.

### Bugs

1. **On a phone, tapping a piece to pick it can remove, move or turn it.**
   - Input: a touch screen of 360 × 740. On the blank page, tap the tray's ruler, and then the bare
     wall, so that nothing is picked. Tap the ruler once, at 60 across and halfway up it.
   - Right answer: the ruler is picked and the tower stays as it is, as with a mouse. The player
     pressed no button, and none was showing.
   - What it did: the ruler went back in the tray, and the empty table was saved. Undo brings it
     back, but not after a reload.
   - On that screen, a tap on the ruler's center moves it from 0 to 4, and a tap at 20 on a spoon
     at 0 turns it around. With picture 14's solution built, a tap on the foot of the cup at 104
     removes that cup. At 390 × 844, it takes a tap on the ruler's lower edge. At 820 × 1180, taps
     on these pieces did no harm.
2. **A title that can't be seen is accepted.** This one is small.
   - Input: make a picture of cup 48, cork -48, cork -44, cup -24, and give it the title U+2800, the
     blank Braille character that people paste to get an empty name.
   - Right answer: a refusal. README.md says that a character that can't be seen is refused.
   - What it did: it hung the picture, whose heading is blank.

### For the owner to decide

1. **Should a homemade picture that never leans be refused?** Cup with soda -120, cork -104, cup -48
   passes as "A fair puzzle!", though nothing in it leans. The two cups alone, flat on the table,
   then win it. SPEC.md says that a straight tower gets you nowhere, and README.md names the gap. It
   isn't rare: in 59 of the 520 towers that passed, no piece ever leaned three degrees.
2. **May a scroll bar shrink a homemade scene?** In a desktop window of 640 × 1050, case 1's scene
   is 605 pixels wide and picture 1's is 620. README.md allows that, but TICKET.md asks for the same
   size on any screen. They matched in the 27 other windows that were tried.
3. **Should a spare cork cost a picture its small table?** Case 1's tower with a cork at 244 gets
   the middling table. TICKET.md goes by the cups alone, and would give the small one. README.md
   gives the reason, which is that Peek's tower has to fit.
4. **May a leaning piece pass through another?** Cork 96, cup 32, cup -20, cork 108, cup with soda
   -100, cork 80, sponge -112, cork 156, ruler -112, at pace 10, ends with the ruler right through
   the sponge. README.md had "No piece is inside another" as proved, which holds only as the tower
   is built.
5. **Is the twelve-second cutoff all right on our own pictures?** On picture 3, cup -48, cup 52,
   cork 56, cup 36, cork -60, cork -84, cork -84, cup -36, at pace 20, is still pouring then, and 22
   drops fall to the table through whatever is under them. It happened in 44 of 40,828 near misses
   of our solutions.
6. **Should a slightly shaky tap on the tray add its piece?** A finger that slides 5 pixels on the
   button adds nothing and gets no message, though Chromium counts it as a tap. At 3 pixels it works.

## 2027-01-08, a second review, at c10b2bc

The code is as it was for the review above, so its two bugs still stand. Positions are given as
they are there, and pieces are dragged from the tray in the order listed.

**Tried in Chromium,** with nothing found: playing by keys as buttons become disabled; the slider
under a second finger during a squeeze; a double tap and a held Enter on "Take it down"; a link that
arrives while that question is open; a tab that's frozen, or brought back by Back, after another has
changed its tower; blocked storage; a worker that won't load; plain HTTP; links with a query,
capitals or bad escapes; very wide and right-to-left titles; dark mode; and 300 turns of the page.
Touch and screen sizes were emulated.

**Tried on the rules,** from a scratch program, which gave bug 1 and question 1. Nothing else was
found:

- About 3,000 random towers that pass the homemade check still win with their pieces in other orders
  that give the same tower.
- Our solutions win at pace 10 after any one press of Nudge, and in 12 rhythms of squeezing and
  resting.
- A search for the least lean that wins each of our pictures found none under 6 degrees.

### Bugs

1. **A homemade picture can pass the check, and then lose after one nudge.**
   - Input: on the blank page, cup 4, cup -92, cork -48, cup -4, cup -44. Squeeze at pace 10, make it
     a picture, and hang it. Press Peek and "Build it for me", which wins. Try again, pick the cup at
     -92, press "Nudge right" once, and squeeze at pace 10.
   - Right answer: the tower is refused for that slip, or else the picture forgives it. The ticket for
     homemade pictures says that every picture in the album forgives one piece a notch left or
     right, and README.md has that as proved.
   - What it did: it said "A fair puzzle!". The nudged cup went up onto the cork, to -88 and 48 up,
     and the try ended "Not quite: 3 of 4 right. A pink cup is missing from its place." Dragging the
     cup one notch did the same.
   - The very same tower is refused for a slip if the cork is put down before the cup at -92.
   - Of 1,029 random towers that passed, put together as drags would, 35 lose at pace 10 after one
     nudge.
2. **In a very large window, the scene is squashed, and the pointer misses what's drawn.** This one
   needs a rare screen.
   - Input: a window of 3840 × 2050 at a pixel ratio of 2, as on an 8K screen at 200%. On picture 1,
     build cup 48, cork -48, cork -44, cup -24, and click the middle of the lower cup.
   - Right answer: the cup is picked, and the table fills the scene, as in a smaller window.
   - What it did: nothing was picked. The scene is drawn at 82% of its height, over a blank band, and
     the cup is picked by a click 255 pixels below where it's seen. At 3360 × 1780 it's 46 pixels
     out, and at 3008 × 1600 it's right.

### For the owner to decide

1. **May a rest lose a homemade picture?** Cup 28, cup 148, turned spoon 88, cup 256, cup with soda
   40 passes the check. Its own solution, at pace 10, held for 1.27 seconds at a time with a second's
   rest between, ends "A cup that should be blue-green is purple". All the while the page says "You
   can rest whenever you like". README.md names the gap, and the ticket asks only for steady paces.
   It's rare: 3 of the 3,000 towers lost in one of the 12 rhythms.
2. **Should a player be told when their saved game can't be read?** With the last five characters cut
   from the `leaning-pink-tower` entry in storage, the page opens with no towers or solved marks, and
   says nothing. The next move starts a new save. The old text is kept under
   `leaning-pink-tower.unread`, but the page offers no way back to it.
3. **Should the ? key open the help?** README.md gives **?** beside the keys **[** and **]**, as the
   way to list the keys. Only the button does that, and the key does nothing.
