# Reviews

## 2027-01-08, at e388198

I drove the built page in Chromium, by mouse, keys and the clipboard, at 1400 × 1000 and 390 × 844.

- 90 drawn drafts with extras, contests, bad prices and withdrawals. Each had a duplicate, a rename, a
  reorder and the removal of an option. Its prices and what's offered always matched a model of my own.
- Odd prices, weights and names, and the largest values through to the download.
- Double clicks, fast typing in the grid, typing down a filtered grid, and pasting its own copy back.
- Two tabs, closing a tab in mid-entry, and Start over.
- Three shapes of 250 variants, where no step that I timed took a second.

I found two bugs. In both, one mistake is shown as several errors. Neither gets into the download.

### Bugs

**1. One mistyped price in a contest becomes an error for each variant, if one variant is withdrawn.**

- Input: on the fan, add the voltages `Bivolt, 12 V`. In Problems, under "Which price is right for
  50 cm · Copper?", type `329,900` as another price, and press Enter. 50 cm · Copper · 220 V is
  withdrawn, as the fan comes.
- Right: one error that lists the three offered variants, since SPEC.md says that a single bad shared
  answer appears as one error. The same slip for 40 cm · Copper does give one. Or else nothing changes
  and a message says why, as README.md has it for a bad value that would have to include extras.
- Seen: three errors, "The price for 50 cm · Copper · 127 V isn't valid" and the same for Bivolt and
  12 V, each affecting one variant. There's no message. Each variant now has `329,900` as its own
  answer, to be mended separately unless the seller undoes it.

**2. One bad shared price is two errors in a listing that has a discount.**

- Input: on the fan, press "Make Copper an extra of +R$ 80,00", make the weight for 50 cm `4,1`, and the
  barcode for 30 cm · Black · 220 V `4006381333931`. Make Black's price `-20`. Problems says "Nothing
  left to fix". Now make the price for 220 V `10`, as a seller would who forgot the `+`.
- Right: one error that lists the six variants that it spoils. SPEC.md asks for that, and README.md
  says that one more price in a sound draft makes at most one error, which lists all that it spoils.
- Seen: "The price for 220 V competes with another", with five variants, and "The price comes to zero
  or less", with 30 cm · Black · 220 V at −R$ 10,00. README.md's rule for extras also makes such totals
  an error of their own, so its two rules disagree here.

### For the owner to decide

README.md allows each of these. I saw them all, and each could hurt a seller. The first three can put a
wrong price or barcode in a listing that has no error.

1. **A settled contest stops following an extra, if one of its variants is withdrawn.** On the fan,
   make 127 V's price `+5`. Settle 40 cm · Copper at `280` and 50 cm · Copper at `330`, and then make
   127 V's price `+20`. In 127 V, the first goes up to R$ 300,00, but the second stays at R$ 335,00, as
   "its own". Both questions said "Extras are added to it", and nothing says that they were settled
   in different ways.
2. **A removal can lose an extra without a message.** With sizes, the colors White and Copper, and no
   price but `+30` for Copper, remove Color and keep Copper. The extra is gone. A price of `100` for
   everything then gives R$ 100,00, where the same steps in the other order give R$ 130,00.
3. **A duplicate can end up with its original's barcodes.** On the T-shirt, add the option Sleeve with
   just `Short`, and duplicate that as `Long`. The message says "Barcodes aren't copied", but there are
   11 repeated barcodes, and nothing is left in the preview. The form asks which sleeve they were for.
   Remove Short without answering, and the listing is complete, with Short's barcodes on Long.
4. **A barcode that lost its last digit can pass as a UPC,** about one time in ten. `789000123017`,
   cut from the fan's 7890001230178, is taken as 0789000123017 with no error.
5. **A second contest can move the blame to a good answer.** Duplicate the fan's Copper as `Bronze`.
   The two bad prices make three errors. The largest blames 40 cm, and offers to make that an extra.
   Copper's error lists one variant, though its price competes in three.
6. **Copying the grid and pasting it straight back changes the draft.** On the fan, the one bad weight
   becomes five errors. A variant with no total loses its own extra, such as `+5` typed for
   40 cm · Copper · 127 V, since it's copied as a blank.
7. **Start over doesn't ask, and a reload then loses the last listing for good.** Its message says that
   Undo brings the listing back, but not that this ends at a reload.
8. **Some lists of choices become one choice.** `36,37` and `127,220 V` are one each. So is a column
   of sizes that's pasted from a spreadsheet, which gives the size "36 37 38".

## 2027-01-08, a second review, at 5f04c24

I drove the released page in headless Chromium, and looked where the review above didn't.

- The question about whose barcodes they were, once some variants have barcodes of their own.
- The grid's search, ticks, sorting and hidden columns. Scrolling, sorting or changing tabs while a cell
  is open, and an input method.
- Pasting by name with inch marks, quotes, `·` and option names in the choices, and with fewer cells
  than columns.
- Reordering by keyboard, cancelling that, undoing in the middle of it, and dragging a choice onto
  another option. No value moved.
- 63 random sessions, with about 7,400 clicks, keys and pastes in all. Nothing panicked. Undoing each
  gave the first draft, and redoing it gave the last.
- About 250 variants with 750 errors, or with 750 contests. No step took a second.
- Full storage, which the page reports, and markup in names, which stays text.
- Editing the grid by touch, and a screen 320 wide, where each step is 14 pixels too wide.

I found three bugs. The first two can put a wrong value in the download, with no error.

### Bugs

**1. Barcodes that the seller says are for Short can go to Long.**

- Input: on the T-shirt, add the option Sleeve with `Short, Long`. In the grid, make the barcode for
  P · Yellow · Short `4006381333931`, as a seller would who's correcting it. In Problems, answer "Which
  Sleeve were your barcodes for?" with Short, and press "Make 10 in-store codes".
- Right: P · Yellow · Long needs a barcode of its own, like the other ten, or the form says that it has
  kept the old one. The question says "The rest will need their own", and README.md says that the
  answer goes for every barcode that names none of the option's choices.
- Seen: "Nothing left to fix". The download gives P · Yellow · Long 7890004560012, which the seller has
  just said was for Short. There's no message.
- Also seen: with `Short, Long, None`, and `7890004560012` typed for P · Yellow · Short, the question
  stays after it's answered, and pressing Short again does nothing.
- The test "a split barcode never replaces one that the choice already has" expects the old barcode to
  stay with the other choices, so it disagrees with README.md too.

**2. After a look at another tab in mid-entry, the grid ignores what's typed.**

- Input: on the T-shirt, click M · Yellow's price in the grid and type `64`. Go to another browser tab,
  as to check a spreadsheet, and come back. Type `,90` and Enter, and then `65,90` and Enter for the
  next line.
- Right: the entry carries on, and the prices are R$ 64,90 and R$ 65,90. At the least, the cell that
  has the cursor takes keys, since README.md says that what's typed into the grid becomes that
  variant's own. It does if the tab is changed between two entries.
- Seen: the half-typed `64` is saved. The cell still shows the cursor, but digits, Enter, F2, Delete and
  the down arrow do nothing until a cell is clicked. A paste still lands there. The download has
  R$ 64,00 for M · Yellow and R$ 59,90 for M · Green.

**3. The preview draws the product in a color that the buyer didn't pick.**

- Input: on the T-shirt, add the option Print with the one choice `Black`. In Preview, pick Yellow.
- Right: a yellow shirt, since README.md says that the drawing is in the buyer's color.
- Seen: a black shirt for Yellow and for Green, but a navy one for Navy. The dots in the grid are the
  same. With the suggested option Material and the choice `Steel`, Green is drawn in silver. The
  listing's values aren't affected.

### For the owner to decide

README.md allows each of these, or is silent. I saw them all. The first three can put a wrong price or
barcode in a listing that has no error.

1. **A sheet of names and barcodes, or names and weights, is pasted as prices.** On the T-shirt, paste
   `P · Yellow`, a tab and `4006381333931` in the Variant column. Its price is R$ 4.006.381.333.931,00,
   and it's Ready. A weight of `0,19` is R$ 0,19. The message is only "Pasted 2 lines by name", and the
   download has both. With Price hidden, a price of `64,90` becomes 64,9 kg.
2. **An in-store code is given out again, to a different product.** On the T-shirt, add Red, make its
   codes and download. Remove Red, add the size XG and make its codes. XG · Yellow gets 2000000000015,
   which was P · Red's, and may be on its labels.
3. **The down arrow doesn't end an entry in the grid,** as it would in a spreadsheet. `15`, down, `16`,
   down, `17` and Enter give one variant the price R$ 151.617,00.
4. **Searching the fan for `30 cm` finds all 18 variants,** since every barcode has a 30 in it. Ticking
   all that show and pressing "Withdraw ticked" then withdraws every size.
5. **A withdrawal that was taken back can return.** On the T-shirt, add Sleeve with `Short, Long`, and
   offer all 24 variants. Add the sleeve `None`. P · Navy · None isn't offered, with no message.
6. **Changing tabs in the middle of a new choice's name makes two choices.** Type `Azul `, look at
   another tab, and finish with `marinho` and Enter. The colors gain Azul and marinho.
