# Reviews

## 2027-01-08, at 32c4436

**Tried in Chromium,** on the built site, by mouse, keys and emulated touch: making, naming, sharing
and taking down a picture; keys while a dialog is open; damaged links, and Back after a take-down;
two tabs on one picture; full storage; a saved tower that borrows a larger table; and an album of 30
whole-drawer pictures. No real phone was used.

**Tried on the rules,** from a scratch program, with nothing found:

- 20,000 random towers of up to 32 pieces all ended, and none panicked.
- A search played about 77,000 straight towers with every cup in place, and none won one of our
  pictures. It never got the cups into place on 6, 9 or 14.
- Our solutions win with their pieces put down in other orders.
- 520 towers that pass the homemade check end the same colors when they're squeezed in taps or with
  rests.

Positions below are distances from the table's middle, in the order that the pieces are put down.

### Bugs

1. **On a phone, tapping a piece to pick it can remove, move or turn it.**
   - Input: a touch screen of 360 × 740. On the blank page, tap the tray's ruler, and then the bare
     wall, so that nothing is picked. Tap the ruler once, at 60 across and halfway up it.
   - Right answer: the ruler is picked and the tower stays as it is, as with a mouse. The player
     pressed no button, and none was showing.
   - What it did: the ruler went back in the tray, and the empty table was saved. Undo brings it
     back, but not after a reload.
   - On that screen, a tap on the ruler's center moves it from 0 to 4, and a tap at 20 on a spoon
     at 0 turns it around. With picture 14's solution built, a tap on the foot of the cup at 104
     removes that cup. At 390 × 844, it takes a tap on the ruler's lower edge. At 820 × 1180, taps
     on these pieces did no harm.
2. **A title that can't be seen is accepted.** This one is small.
   - Input: make a picture of cup 48, cork -48, cork -44, cup -24, and give it the title U+2800, the
     blank Braille character that people paste to get an empty name.
   - Right answer: a refusal. README.md says that a character that can't be seen is refused.
   - What it did: it hung the picture, whose heading is blank.

### For the owner to decide

1. **Should a homemade picture that never leans be refused?** Cup with soda -120, cork -104, cup -48
   passes as "A fair puzzle!", though nothing in it leans. The two cups alone, flat on the table,
   then win it. SPEC.md says that a straight tower gets you nowhere, and README.md names the gap. It
   isn't rare: in 59 of the 520 towers that passed, no piece ever leaned three degrees.
2. **May a scroll bar shrink a homemade scene?** In a desktop window of 640 × 1050, case 1's scene
   is 605 pixels wide and picture 1's is 620. README.md allows that, but TICKET.md asks for the same
   size on any screen. They matched in the 27 other windows that were tried.
3. **Should a spare cork cost a picture its small table?** Case 1's tower with a cork at 244 gets
   the middling table. TICKET.md goes by the cups alone, and would give the small one. README.md
   gives the reason, which is that Peek's tower has to fit.
4. **May a leaning piece pass through another?** Cork 96, cup 32, cup -20, cork 108, cup with soda
   -100, cork 80, sponge -112, cork 156, ruler -112, at pace 10, ends with the ruler right through
   the sponge. README.md had "No piece is inside another" as proved, which holds only as the tower
   is built.
5. **Is the twelve-second cutoff all right on our own pictures?** On picture 3, cup -48, cup 52,
   cork 56, cup 36, cork -60, cork -84, cork -84, cup -36, at pace 20, is still pouring then, and 22
   drops fall to the table through whatever is under them. It happened in 44 of 40,828 near misses
   of our solutions.
6. **Should a slightly shaky tap on the tray add its piece?** A finger that slides 5 pixels on the
   button adds nothing and gets no message, though Chromium counts it as a tap. At 3 pixels it works.
