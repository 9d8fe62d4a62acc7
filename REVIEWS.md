# Reviews

## 2027-01-08, at e388198

I drove the built page in Chromium, by mouse, keys and the clipboard, at 1400 × 1000 and 390 × 844.

- 90 drawn drafts with extras, contests, bad prices and withdrawals. Each had a duplicate, a rename, a
  reorder and the removal of an option. Its prices and what's offered always matched a model of my own.
- Odd prices, weights and names, and the largest values through to the download.
- Double clicks, fast typing in the grid, typing down a filtered grid, and pasting its own copy back.
- Two tabs, closing a tab in mid-entry, and Start over.
- Three shapes of 250 variants, where no step that I timed took a second.

I found two bugs. In both, one mistake is shown as several errors. Neither gets into the download.

### Bugs

**1. One mistyped price in a contest becomes an error for each variant, if one variant is withdrawn.**

- Input: on the fan, add the voltages `Bivolt, 12 V`. In Problems, under "Which price is right for
  50 cm · Copper?", type `329,900` as another price, and press Enter. 50 cm · Copper · 220 V is
  withdrawn, as the fan comes.
- Right: one error that lists the three offered variants, since SPEC.md says that a single bad shared
  answer appears as one error. The same slip for 40 cm · Copper does give one. Or else nothing changes
  and a message says why, as README.md has it for a bad value that would have to include extras.
- Seen: three errors, "The price for 50 cm · Copper · 127 V isn't valid" and the same for Bivolt and
  12 V, each affecting one variant. There's no message. Each variant now has `329,900` as its own
  answer, to be mended separately unless the seller undoes it.

**2. One bad shared price is two errors in a listing that has a discount.**

- Input: on the fan, press "Make Copper an extra of +R$ 80,00", make the weight for 50 cm `4,1`, and the
  barcode for 30 cm · Black · 220 V `4006381333931`. Make Black's price `-20`. Problems says "Nothing
  left to fix". Now make the price for 220 V `10`, as a seller would who forgot the `+`.
- Right: one error that lists the six variants that it spoils. SPEC.md asks for that, and README.md
  says that one more price in a sound draft makes at most one error, which lists all that it spoils.
- Seen: "The price for 220 V competes with another", with five variants, and "The price comes to zero
  or less", with 30 cm · Black · 220 V at −R$ 10,00. README.md's rule for extras also makes such totals
  an error of their own, so its two rules disagree here.

### For the owner to decide

README.md allows each of these. I saw them all, and each could hurt a seller. The first three can put a
wrong price or barcode in a listing that has no error.

1. **A settled contest stops following an extra, if one of its variants is withdrawn.** On the fan,
   make 127 V's price `+5`. Settle 40 cm · Copper at `280` and 50 cm · Copper at `330`, and then make
   127 V's price `+20`. In 127 V, the first goes up to R$ 300,00, but the second stays at R$ 335,00, as
   "its own". Both questions said "Extras are added to it", and nothing says that they were settled
   in different ways.
2. **A removal can lose an extra without a message.** With sizes, the colors White and Copper, and no
   price but `+30` for Copper, remove Color and keep Copper. The extra is gone. A price of `100` for
   everything then gives R$ 100,00, where the same steps in the other order give R$ 130,00.
3. **A duplicate can end up with its original's barcodes.** On the T-shirt, add the option Sleeve with
   just `Short`, and duplicate that as `Long`. The message says "Barcodes aren't copied", but there are
   11 repeated barcodes, and nothing is left in the preview. The form asks which sleeve they were for.
   Remove Short without answering, and the listing is complete, with Short's barcodes on Long.
4. **A barcode that lost its last digit can pass as a UPC,** about one time in ten. `789000123017`,
   cut from the fan's 7890001230178, is taken as 0789000123017 with no error.
5. **A second contest can move the blame to a good answer.** Duplicate the fan's Copper as `Bronze`.
   The two bad prices make three errors. The largest blames 40 cm, and offers to make that an extra.
   Copper's error lists one variant, though its price competes in three.
6. **Copying the grid and pasting it straight back changes the draft.** On the fan, the one bad weight
   becomes five errors. A variant with no total loses its own extra, such as `+5` typed for
   40 cm · Copper · 127 V, since it's copied as a blank.
7. **Start over doesn't ask, and a reload then loses the last listing for good.** Its message says that
   Undo brings the listing back, but not that this ends at a reload.
8. **Some lists of choices become one choice.** `36,37` and `127,220 V` are one each. So is a column
   of sizes that's pasted from a spreadsheet, which gives the size "36 37 38".
