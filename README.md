# Product listing with variants

This page is a working model of a marketplace's hardest form, the listing for a product that comes in
several sizes, colors or voltages. A seller gives each price, weight and barcode once, for as many
variants as share it, and adds only the exceptions. The form finds what's wrong, groups the errors by
their cause, and ends with a buyer's preview and a listing to download.

It has no server. It's written in Stet, whose pages are experimental, and has been tried only in
Chromium.

## Running it

    stet run --watch    # serves it at http://127.0.0.1:8080, and needs Node 22.15 or later
    stet prove          # proves the claims
    stet test --scripts # runs the tests, and needs Chromium
    stet release        # writes the site to site/dist

The form has five steps. **Options** sets up the variants, beside a map whose tiles each open one
variant's sheet. **Answers** takes the values, and **Variants** is a grid for typing or pasting
exceptions. **Problems** lists the errors, each with a way to mend it, and **Preview** shows the
product as a buyer would see it.

### From the fan to a listing

The page first opens on a table fan that has three problems. **Start over** brings it back, and also
offers a finished T-shirt and a blank form.

1. Open **Problems**.
2. The price for Copper competes with those for 40 cm and 50 cm. Press **Make Copper an extra of
   +R$ 80,00**.
3. The weight for 50 cm is `9 lb`, which isn't valid. Replace it with `4,1`, and press Enter.
4. Two variants have the same barcode. Replace the one for 30 cm · Black · 220 V with `4006381333931`,
   and press Enter. The page says "Nothing left to fix".
5. Press **Next: Preview**, and pick 50 cm, Copper and 127 V. The price is R$ 379,90.
6. Press **Download the listing**. The file listing.json has 17 variants, and this is the last:

```json
{
  "choices": ["50 cm", "Copper", "127 V"],
  "price_centavos": 37990,
  "weight_grams": 4100,
  "barcode": "7890001230178"
}
```

## The rules

### The words

- An *option*, such as Color, has *choices*, such as Copper. A *variant* takes one choice from each
  option that has any.
- A variant is *offered* for sale until the seller *withdraws* it. A *withdrawal* keeps its answers.
- An *answer* is a price, weight or barcode for everything, for one choice or for a combination. It
  applies to the variants that have all the choices that it names. It's *bad* if it isn't valid.
- A price or weight that starts with `+`, `-` or `−` is an *extra*, wherever it's typed or pasted, and
  in a saved draft too. Any other answer is a *full answer*.
- A full answer *beats* another answer if it names all of that one's choices and more. The answers
  that apply to a variant and aren't beaten *stand*.
- Full answers that stand and differ are *rivals* in a *contest*, which the seller has to settle. So a
  size's price doesn't beat a color's. Contests and bad answers are a variant's *open questions*.

### Options and choices

- A listing has at most 5 options and 250 variants.
- A name can't be blank, or repeat another but for capitals and invisible characters. Where two options
  have a choice of the same name, the form says which it means, as in `Lens: Black`.
- Commas separate new choices, unless one could be a decimal mark. That's a comma between two digits,
  with no other such comma in its run of digits and commas. So `36,37,38` is three choices, and
  `1,5 L,2,5 L` is two.
- Adding, renaming or reordering never moves a value, an open question or a withdrawal.

### Values

- Numbers are read as in Brazil (`1.299,90`), or with a decimal point where it could be one. They're
  never rounded, and have to be above zero after any sign.
- A whole number needs `kg` or `g` to be a weight. One with decimals is in kilograms unless it says
  `g`, so `1.250` and `1.250 kg` are both 1,25 kg.
- A variant's value is the full answer that stands, plus each extra that stands. Extras beat nothing
  and compete with nothing, and by themselves they leave the value missing. An extra for everything is
  bad.
- A bad answer that stands never falls back on a wider one. Once an option is added, a variant's own
  answer is one for a combination like any other.
- A total is *out of range*, and isn't a value, if it's zero or less, or over 2⁶³ − 1 centavos or grams.
- The map and the grid show totals, and mark those that include an extra. Their notes put − before an
  extra that takes some off, and + before any other, as in "for everything − White + 220 V". A
  variant's sheet shows the sum. Copying, the preview and the download give totals only.

### Errors

- Each cause is one error, which lists the offered variants that it affects. A bad answer that reaches
  none of them is marked, but doesn't block the listing.
- A bad answer or a repeated barcode hides any contest over that value until it's mended.
- A contest is *blamed* on the rival that competes in the most variants, or on the newest in a tie. So
  one answer that clashes with several is one error.
- A total that's out of range is listed with its sum. If its full answer is blamed for a contest, it
  goes under that error, which then has a field for correcting the answer. If several of its full
  answers are blamed, it goes under the newest.
- Any other totals of zero or less are one error for prices and one for weights, and so are any that
  are too large.
- The listing is *complete* once it has a title, an offered variant and no error. The download then
  lists just the choices that are on sale.
- The preview leaves out the variants that have an error. It never picks a choice for the buyer, and
  keeps their earlier picks where it can.

### Settling a contest

- The seller chooses the full value, and each of the contest's variants gets that plus the extras that
  stood for it. No other variant changes.
- The new answer includes the extras that it beats or replaces. It's refused if it can't, as when the
  sum is zero or less, or if it's bad or is itself an extra. Nothing then changes, a message says why,
  and the text stays in its field.
- The error offers to make the blamed answer an extra, if it names one choice and differs from a good
  answer for everything. It doesn't if that would change any settled value, even a withdrawn variant's.

### Barcodes

- A barcode is an EAN-13 or a 12-digit UPC with the right check digit, so one of 8 or 14 digits is
  refused. A UPC is the same barcode with or without a zero before it.
- No two offered variants may share a barcode, but a withdrawn one may share an offered one's.
- The form can make *in-store codes* where barcodes are missing. They count up from 2000000000015, and
  differ from all the others in the draft.
- A new option leaves several variants with each barcode, so the form asks which choice they were for.
  One reply ends the question. It goes for every barcode that names none of that option's choices, even
  a withdrawn variant's, and no other choice inherits one.
- Where the picked choice already has a barcode, it keeps that, even if it's bad. The older one is
  dropped, and if the two differ, a message gives it and stays until it's dismissed. A barcode that only
  competed with the older one, as Short's would with P · Yellow's, is overridden by it.

### Duplicating a choice

- **Duplicate** asks for one name, commas and all, and puts the new choice just after the original. If
  the name is refused, or there would be too many variants, the question stays open.
- Each new variant is priced, weighed and offered like its *twin*, which has the original in place of
  the new choice. Each price and weight that names the original is copied, even if it's an extra, is bad
  or competes. A copy counts as given just after its original.
- Barcodes aren't copied. One that doesn't name the original reaches the new variants too.
- From then on the two are independent. Changing an answer that names one of them, or renaming or
  removing that choice, never changes the other's variants.
- It's one step of Undo. A message names both choices, counts the new variants and says that barcodes
  weren't copied.

### Removing a choice or an option

- Removing one of several choices takes away its variants and all that names it. Removing an option
  *keeps* one choice, which the seller picks if there are several. What was said about that choice goes
  to the variants that remain.
- Removing an option's last choice asks first, if any answer or withdrawal names it. **Keep** keeps it in
  the same way, so they also reach any choice that's added later. **Drop** takes them away, and is never
  refused.
- A removal that keeps a choice is refused if it would change a value or an open question, even a
  withdrawn variant's. For example, once Copper is the only color, its price is for everything, and
  would lose its contest with 40 cm's. The refusal lists each variant and field that's in the way, and
  marks those that aren't offered. Picking one opens its sheet.
- An open question is the same afterward if each rival comes to the same total, and the same bad
  answers stand. A missing value doesn't stop a removal.
- A kept choice's extras lose its name. Each is added into the full answers that would now beat or
  replace it, and one that named only that choice goes. Two that land on the same choices are summed,
  and both go if that comes to zero.
- An extra can't be added into a bad answer, or bring a full answer to zero or less, so that answer is
  left as it is. A bad extra goes if it lands on another answer. In either case, the removal is refused
  if a variant would change.

### The grid and the map

- A value that's typed or pasted into the grid becomes that variant's own answer, even if it's the one
  that it inherited. A blank takes its own answer away, and a cell that's only opened is left alone.
- A variant with no total is copied as a blank, since a negative sum would paste back as an extra.
- A paste that starts in the Variant column goes by the names there, wherever the cursor is, and even to
  a variant that's withdrawn or hidden. The other cells fill the columns that show, apart from Status,
  and a message says which. A paste that starts in another column goes by position.
- A pasted name has one choice of each option, with `·` between them. Their order, capitals and outer
  spaces don't count. `Lens: Black` may be just `Black`, if only one variant then fits.
- A paste by name changes nothing if a line is blank, has more cells than there are columns or doesn't
  name exactly one variant, or if two lines name the same one. A message says why, and gives any names
  that are at fault.
- It also changes nothing if it would put a valid barcode in Price or Weight. A message gives the first
  such line's name, and says to hide the columns that the sheet doesn't have.
- The grid and the map say "More lines below" whenever their last line is cut off or out of view.
- At 1400 × 1000, the map fits four columns, even of barcodes, and the grid shows the whole of the fan's
  price notes, with up to two extras. A longer note takes a second line, and ends in "…" past that.

### Saving and Undo

- The draft is saved in the browser. So is a field that's still being typed in when its sheet or the
  page is closed, unless it has a button of its own, such as **Set**.
- A look at another tab or window doesn't end an entry. The field keeps its text and its caret, and is
  saved when the seller ends the entry or closes the page, even from behind another tab.
- Undo goes back up to 200 changes, until the page is reloaded or another tab changes the draft. A tab
  that has missed such a change catches up, and asks the seller to try again.
- If a saved draft can't be read, the page opens on the fan and says so.

## Known limits

These can put a wrong value in a listing that has no error.

- The down arrow doesn't end an entry in the grid, so `15`, down and `16` give one price of R$ 1.516,00.
- A paste by name can't tell a price from a weight, or from a mistyped barcode. Each goes by its column.
- A contest may be settled by giving each variant its own total, as when one of them is withdrawn. Those
  no longer follow the extras, and nothing says so.
- A kept choice's extra goes without a message when its option is removed, if there's no full answer
  yet to add it into.
- Duplicating an option's only choice shares the barcodes that don't name it. If the original is then
  removed before the seller says whose they were, the duplicate has them.
- A barcode that has lost its last digit passes as a UPC about one time in ten.
- In-store codes are unique only within one listing, so two products can have the same one. One that's
  been dropped or removed can be given out again, to another variant.

These can mislead the seller, or lose their work.

- The drawing and the grid's dots can take their color from any choice's name. With a Print named
  Black, a yellow shirt is drawn in black.
- A second contest can move the blame to a good answer. If the fan's Copper is duplicated, 40 cm is
  blamed too.
- Copying the grid and pasting it back changes the draft. One bad shared answer becomes an error for
  each variant, and a variant with no total loses its own extra.
- A search looks in barcodes too, so `30 cm` finds all of the fan's variants.
- A withdrawal that was taken back for each of a new option's choices returns for one that's added later.
- `36,37` and `127,220 V` are one choice each, and so is a column that's pasted from a spreadsheet. For
  two, write `36, 37`.
- **Start over** doesn't ask, and a reload then loses the last listing for good.
- A half-typed entry is lost if the browser kills the tab without telling the page.
- On a touch screen that's 320 pixels wide, the page is a little too wide.

## What's proved and what's tested

The proofs are about the functions in site/src/rules, for the calls that return. The page itself is only
tested: that it reads what's typed, tells an extra from a full answer, calls those functions with the
right values, and draws what they return.

Below, a variant is *unchanged* if it's offered or not as before, and has the same values and open
questions. Its errors may still change. Once there are extras, what counts as the same open question is
only tested.

These things are proved.

- Each combination is a variant exactly once, and a rename or a reorder leaves them all unchanged.
- A variant has a value exactly when full answers stand and agree, nothing bad stands, and the total is
  in range. That total counts each extra that stands once. A good full answer for one variant is its
  value.
- An answer changes only the variants that it applies to, and withdrawing a variant withdraws no other.
- No error's cause is reported twice or left out. A bad answer, a repeated barcode, a missing value or
  a total that's out of range lists just the offered variants that it affects. Each contest is listed
  under one rival, which competes in the most variants.
- Only a valid full value settles a contest. That a valid one does settle it is only tested.
- Once the seller says which choice the barcodes were for, no other choice inherits one. That the
  picked choice gets them, and which are dropped, are only tested.
- A duplicate's variants are priced, weighed and offered like their twins. No barcode is copied, and the
  other variants are unchanged.
- A removal leaves the variants that remain unchanged, apart from **Drop**, which takes away just what
  names the choice. A missing value may lose an extra that was waiting for it. Which variants remain,
  and how extras are merged, are only tested.
- A removal that keeps a choice is refused exactly when it would change one of that choice's variants.
  That's checked on every call, by a comparison that finds just the variants and fields in the way.
- A rename, duplicate, removal or settlement that's refused changes nothing.
- Pasted lines give their values to just the variants that were found for their names, and never give a
  valid barcode as a price or weight. Finding a name's variants is only tested.
- The listing exists exactly when it's complete. It has each offered variant once and nothing else, with
  its settled price and weight and a barcode that no other there uses.
- The download reads back as that listing, with each choice's name under the right option. The JSON's
  keys and a barcode's leading zeros are only tested.
- The preview has exactly the offered variants whose values are settled, and whose barcode isn't another
  offered variant's settled one. Its range of prices runs from the lowest that matches the buyer's picks
  to the highest, and picking a choice that's on sale always leaves something to buy.

Three things are checked as the page runs. A shared answer settles a contest only if it disturbs no
other variant, and otherwise each of the contest's variants gets its own. An extra is offered only once
it's been tried against the settled variants. A saved draft is read only if no id or name is wrongly
repeated.

Take every other rule as only tested. Series of edits are tried on generated drafts, and totals, merged
extras, settled contests and the offer of an extra are compared with a slow model.

In particular, it's only tested that one bad shared answer is exactly one error. The tests add a price or
barcode of any age to a sound draft, or a new price or weight to one that has extras. The one known
exception needs extras of about 2⁶³, where a full answer that competes nowhere can bring one total to
zero or less and make another too large.

## The code

site/src/rules has the rules and their claims, with no vars or views, and the longer lemmas are in
rules/proofs. Start with scopes.stet, and then read answers.stet, outcomes.stet, problems.stet and
listing.stet. draft.stet duplicates and removes choices, and merging.stet merges a kept choice's answers.
settling.stet and barcode_fixes.stet mend errors, and pasting.stet reads a paste by name.

In site/src, editor.stet holds the draft, navigation.stet says what's being looked at, and views/ draws
them. typing.stet looks after an entry that hasn't ended, and views/grid_entries.stet turns the grid's
entries into answers.

rules/ and views/ each have a helpers.tests. rules/generated.tests makes the series of edits, and
rules/model.tests is the slow model, which stays apart from the code that it checks. A page test's tab
never loses the focus, so test/another_tab.mjs drives Chromium itself.

The page uses Stet's look, data_table and its grid, sortable, undo, icons, dialog, toasts, tabs, menus,
tooltips and shortcuts. It leaves out these parts.

- combobox's MultiSelect would treat a renamed choice as a removed one, since a typed chip's text is
  its identity.
- tree_view can't show inheritance, since a variant inherits from several choices at once.
- panes fill a box, where this form scrolls as a page.
- uploads isn't needed, since the brief has no photos. A drawing stands in for them.
