# Reviews

## 2027-01-09, at cfd6b7d

**No bug found.**

### For the owner to decide

Each of these was seen in Chromium. None breaks SPEC.md, the ticket or README.md.

1. **On a phone, tapping a chore again can spend the other chore.** At 390 by 844, start Mountain
   99999, accept Olive and Ivo, and tap the middle of "Bathe them". The buttons jump up 56 pixels.
   A tap on the same spot half a second later does "Part their wool", which ends the visit's chores
   and can't be undone. A quicker double tap is ignored, and at 1280 by 800 the second click
   stays on "Bathe them".
2. **Crosses and pencil marks go without a warning.** In a new browser, cross out Elm and pencil
   plain for Bram. Then open `?level=meadow&litter=161`, which is the link to this very litter. The
   dialog has no warning and opens on "Meet the kits", so Enter erases both notes. README.md says
   that notes don't count as having played, but they can be a whole fair's work.
3. **A link that's all in capitals opens the wrong litter with no notice.** `?LEVEL=MOOR&LITTER=54`
   shows Meadow 161, and so does `?level%3Dmoor%26litter%3D54`. README.md says that parameters by
   other names are ignored.
4. **Some of a mail program's additions spoil a link.** `?level=moor&litter=54.`,
   `?level=moor&litter=54?utm_source=x` and `?level=moor&amp;litter=54` each get "That link doesn't
   name a litter." The ticket asks both for digits alone and for additions to be ignored.
5. **A click beside a link's dialog drops the link.** The friend is left on Meadow 161, and since the
   query has left the address, a reload doesn't bring the dialog back.
6. **A game from before the names changed links to other names.** With
   old_saves/mountain_172_first_fair.json loaded, the founders are Ada and Colt, but the link to
   Mountain 172 gives Bess and Pip. Entering the level and number would too.

### What was tried

- 105 whole games of the built page in Chromium, at all three levels, in windows from 320 to 1920
  pixels wide, with reloads. A separate model of heredity agreed with every accepted pair, the genes
  blamed in 1,675 refusals, and 1,320 findings. The ribbons added up, and no fair ran off the side.
- 4,500 more games through the rules alone. Each reached its album with no panic or repeated name.
- 32 odd addresses, with broken escapes, huge numbers, other scripts' digits and a path of `//`.
  Back and Forward after a link, and a link's dialog left open while another tab played.
- Storage that's blocked or full, saves that are cut short or nonsense, several damaged saves in a
  row, and a move and a cross in a tab that had missed a save.
- Double clicks on "Propose this pair", a chore, "Meet the kits" and "Meet another litter". Copying
  with no clipboard API, both where the browser can still copy and where it can't.

Other browsers weren't tried, and nor were the gaps that README.md lists as settled by the owner.
