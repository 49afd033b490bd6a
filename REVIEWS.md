# Reviews

## 2027-01-09, at cfd6b7d

**No bug found.**

### For the owner to decide

Each of these was seen in Chromium. None breaks SPEC.md, the ticket or README.md.

1. **On a phone, tapping a chore again can spend the other chore.** At 390 by 844, start Mountain
   99999, accept Olive and Ivo, and tap the middle of "Bathe them". The buttons jump up 56 pixels.
   A tap on the same spot half a second later does "Part their wool", which ends the visit's chores
   and can't be undone. A quicker double tap is ignored, and at 1280 by 800 the second click
   stays on "Bathe them".
2. **Crosses and pencil marks go without a warning.** In a new browser, cross out Elm and pencil
   plain for Bram. Then open `?level=meadow&litter=161`, which is the link to this very litter. The
   dialog has no warning and opens on "Meet the kits", so Enter erases both notes. README.md says
   that notes don't count as having played, but they can be a whole fair's work.
3. **A link that's all in capitals opens the wrong litter with no notice.** `?LEVEL=MOOR&LITTER=54`
   shows Meadow 161, and so does `?level%3Dmoor%26litter%3D54`. README.md says that parameters by
   other names are ignored.
4. **Some of a mail program's additions spoil a link.** `?level=moor&litter=54.`,
   `?level=moor&litter=54?utm_source=x` and `?level=moor&amp;litter=54` each get "That link doesn't
   name a litter." The ticket asks both for digits alone and for additions to be ignored.
5. **A click beside a link's dialog drops the link.** The friend is left on Meadow 161, and since the
   query has left the address, a reload doesn't bring the dialog back.
6. **A game from before the names changed links to other names.** With
   old_saves/mountain_172_first_fair.json loaded, the founders are Ada and Colt, but the link to
   Mountain 172 gives Bess and Pip. Entering the level and number would too.

### What was tried

- 105 whole games of the built page in Chromium, at all three levels, in windows from 320 to 1920
  pixels wide, with reloads. A separate model of heredity agreed with every accepted pair, the genes
  blamed in 1,675 refusals, and 1,320 findings. The ribbons added up, and no fair ran off the side.
- 4,500 more games through the rules alone. Each reached its album with no panic or repeated name.
- 32 odd addresses, with broken escapes, huge numbers, other scripts' digits and a path of `//`.
  Back and Forward after a link, and a link's dialog left open while another tab played.
- Storage that's blocked or full, saves that are cut short or nonsense, several damaged saves in a
  row, and a move and a cross in a tab that had missed a save.
- Double clicks on "Propose this pair", a chore, "Meet the kits" and "Meet another litter". Copying
  with no clipboard API, both where the browser can still copy and where it can't.

Other browsers weren't tried, and nor were the gaps that README.md lists as settled by the owner.

## 2027-01-09, a second review, at 1f198a7

**No bug found.** The program hasn't changed since the review above, so its six points stand.

### For the owner to decide

None of these breaks SPEC.md, the ticket or README.md. All but the fourth were seen in Chromium.

1. **A pair can lose the ribbon to a rule that's never put in words.** On Mountain 5, accept Opal and
   Gus, and then Rue and Hob. The third fair says "The father has to be the founders' grandson", and
   both founders are lop. Wren and Digby are refused: "Digby would be the founders' grandson, and
   would have to be perky. The founders can't hand that down." But a lop couple can have a perky
   grandson, through a son and his perky mate, and then this pair would fit. The game has already
   fixed that the line runs through a daughter. Only the tree's dotted line shows that, by ending at
   the left one of two "?" circles. The refusal, the field guide and a phone's panel of founders
   don't say it. In one playing of each of Mountain 1 to 3000, 371 games had such a pair.
2. **A browser that crashes loses the last moves, with no notice.** Start Moor 54, wait 7 seconds,
   accept Edie and Tam, and do both chores. With Chromium killed 1, 8 or 30 seconds later, the game
   reopened at the first fair. Nothing was lost after 70 seconds, or on an ordinary quit.
3. **Enter twice on the second chore skips its finding.** On Mountain 99999, accept Olive and Ivo,
   bathe them, and press Enter twice on "Part their wool". The focus has moved to "Tuck them in", so
   the paddock is gone for good, even with the presses 80 ms apart. The tree's beads keep the finding.
4. **The right pair tend to look the most ordinary.** Pick from each pen the animal that shares the
   most looks with its neighbors, without reading the kits. That wins 21% of the Mountain's first
   fairs and 15% of the Moor's, where a guess wins 6%, and 24% of the Meadow's, against 11%.
5. **The prompt can hide the keyboard's focus.** At 1024 by 600, propose Clover and Osric on Mountain
   99999, and tab along the does. Holly, Olive and Poppy take the focus behind the refusal.
6. **Two display settings cost a little.** On a phone 390 pixels wide with a default font of 24
   pixels, "Propose this pair" runs 31 pixels off the side once a pair is chosen. It fits at 20. With
   forced colors, as in a high contrast theme, the beads' gold rings don't show.

### What was tried

- The opening of all 299,997 litters, through the rules alone, against a separate model of heredity.
  Each had its spotted, horned and curly kit, from one to four right pairs, and no repeated name or
  twins in a pen. No stall is favored, and no deal took over 0.2 seconds.
- 45 whole games of the page that `stet release` writes. The model agreed with 570 penciled squares
  and their odds, the beads and captions of 180 album pages, and 537 sentences that trace a trait.
- The album's timing and buttons, also while another tab replaces the game and finishes a new one.
- 740 random clicks, taps and keys in two tabs, which always agreed on the tree, crosses and marks.
- A whole visit by keyboard, 25 odd entries for the litter number in three locales, a dark theme, a
  phone on its side, a processor six times slower, and two presses of "Tuck them in".
- Each of the eight old saves, played to its album.
- Three gaps that the owner has settled, which are as README.md says. Of two pairs accepted in the
  same millisecond, both tabs end up with one. A hand-edited save can mark a right pair as refused,
  with no reason given. A debt that was found through the founders gets the founders' reason.

Other browsers and a real screen reader weren't tried.
