# Product listing with variants

A working model of a marketplace's hardest form. Sizes, colors and voltages multiply into variants,
which inherit shared answers and keep their own exceptions as the options change. It opens on a
table fan that has three mistakes to find. **Start over** has a finished T-shirt and a blank form.

1. **Options.** Add, rename and drag options and their choices, or duplicate a choice. The map beside
   them shows each variant's value and where it came from. Pick a tile to edit or withdraw it.
2. **Answers.** Give a price, weight or barcode for everything, for one choice or for a combination.
   A price or weight with a sign, such as `+80`, is an extra.
3. **Variants.** Type exceptions into a grid, or paste from a spreadsheet.
4. **Problems.** Each cause appears once, with every variant that it affects and a way to mend it.
5. **Preview.** Shop as a buyer would, and download the complete listing as JSON.

There's no server. The draft is saved in the browser, along with a field that's still being typed in
when its sheet or the page is closed, unless that field has a button of its own, such as **Set**. Undo
goes back up to 200 changes, until the page is reloaded or another tab changes the draft. A tab that
has missed such a change catches up, and asks the seller to try again.

A look at another tab or window doesn't end an entry. The field keeps its text and its caret, and isn't
saved until the seller ends the entry or closes the page, even from behind another tab. So the entry
is lost if the browser kills the tab without telling the page.

It's written in Stet, whose pages are experimental. It has been tried only in Chromium.

    stet run --watch    # serves it on port 8080, and needs Node 22.15 or later
    stet prove          # proves the claims
    stet test --scripts # runs the tests, and needs Chromium
    stet release        # writes the site to site/dist

## The rules

### Duplicating a choice

- **Duplicate asks for one name,** commas and all. A blank or repeated name is refused, and the question
  stays open. The new choice goes just after the original.
- **Each new variant has the price and the weight of its *twin*,** which has the original in place of the
  new choice, and is offered just when its twin is. Each price and weight that names the original is
  copied, as a full answer or an extra. The others aren't, since they reach the new variants anyway.
- **From then on the two are independent.** Changing an answer that names one of them, or renaming or
  removing that choice, never changes the other's variants.
- **It's one step of Undo.** A message names both choices, and says how many variants were added.

Where the ticket for duplicating was silent:

- **Barcodes aren't copied,** since no two offered variants may share one. The message says so. One that
  doesn't name the original reaches the new variants, as it does when a choice is added bare.
- **A bad or competing price or weight is copied too,** so a new variant has its twin's open question,
  and doesn't fall back on a wider answer. The copy is an answer of its own, to be mended separately.
- **A copy counts as given just after its original,** wherever it matters which is the newest.
- **A duplicate that would make more than 250 variants is refused,** and the question stays open.

### Extras

- **A price or weight that starts with `+`, `-` or `−` is an *extra*,** wherever it's typed or pasted,
  and in a saved draft too. Any other is a *full answer*. The rest is read as usual, so `+0` and the
  weight `+20` are bad extras. So is any extra for everything. Barcodes have no extras.
- **A variant's value is its settled full answer plus each extra that stands for it.** An extra beats
  nothing and competes with nothing. A full answer beats one by naming all of its choices and more.
- **Extras alone leave the value missing, and a total of zero or less isn't a value.** Such totals are
  one error for prices and one for weights, which lists each offered variant with its sum.
- **If such a total's full answer is blamed for a contest, it's listed under that error instead,** with
  its sum. The error then has a field for correcting the blamed answer.
- **Settling a contest chooses the full value,** and each of its variants gets that plus the extras
  that stood for it.
- **A contest's error offers to make the blamed answer an extra,** if it names one choice and differs
  from a good answer for everything, unless that would change any variant's settled value.
- **When a removal keeps a choice, its extras lose its name.** Each is added into the full answers that
  would now beat or replace it, two that land on the same choices are summed, and one that named only
  that choice goes. If a value or an open question would still change, the removal is refused.
- **The map and the grid show totals, and mark those that include an extra.** Their notes put − before
  an extra that takes some off, and + before any other, as in "for everything − White + 220 V". A
  variant's sheet shows the sum. Copying, the preview and the download give totals only.

Where the ticket for extras was silent:

- **An open question is the same after a removal** if each rival still comes to the same total, and the
  same bad answers stand. So a contest doesn't stop an extra from being added into all of its rivals.
- **An extra can't be added into a bad answer, or bring a full answer to zero or less.** That answer is
  left as it is, so the removal is refused if any variant relies on it. A bad extra goes if it lands on
  another answer, which is refused in the same way.
- **A missing value doesn't stop a removal.** An extra that named only the kept choice goes even if
  there's no full answer to add it into. Two extras that sum to zero both go.
- **The answer that settles a contest includes the extras that it beats or replaces.** If it can't, as
  when the sum is zero or less, nothing changes and a message says why. An extra that's typed there is
  refused too, since it would settle nothing.
- **A withdrawn variant's settled value counts** against the offer of an extra.
- **A total that's too large to hold is an error of its own.** That's over 2⁶³ − 1 centavos or grams,
  the most that could be typed. It too goes under a contest that its full answer is blamed for.
- **If a total's full answers agree and several are blamed,** it's listed under the newest of those.
- **A variant with no total is copied as a blank,** since a negative sum would paste back as an extra.

### Where the brief is silent

- **A size's price doesn't beat a color's.** A full answer beats another only if it names all of that
  one's choices and more. Otherwise both *stand*, and if they differ, the seller has to decide.
- **A withdrawn variant may share an offered one's barcode.** Only offered variants are checked, so a
  bad answer that reaches none of them is marked but doesn't block the listing.
- **A contest's cause is the rival that competes in the most variants,** so that one answer that
  clashes with several is one error. If that's a tie, it's the newest.
- **A price, weight or barcode that isn't valid never settles a contest.** Nothing changes, a message
  says what's wrong with it, and the text stays in its field.
- **Removing an option never ends a contest.** Once Copper is the only color, its price is the price
  for everything, and would lose to the one for 40 cm. So the removal is refused until the seller has
  decided, and so is one that would pass over a bad answer. A withdrawn variant counts too, since it
  may be offered again. The refusal lists every variant that's in the way, with the fields in question,
  and marks those that aren't offered. Picking one opens its sheet, which has its fields either way.
- **Removing an option's last choice asks first,** if any answer or withdrawal names it. **Keep**
  leaves those to the variants that remain, and so to any choice that's added later, and may be
  refused like the removal of an option. **Drop** takes them away, and is never refused.
- **A paste that starts in the Variant column goes by the names there,** wherever the cursor is, and
  even to a variant that's withdrawn or hidden. A name has one choice of each option, with `·` between
  them. Their order, capitals and outer spaces don't count. The other cells fill the columns that
  show, and Status is ignored. If a line is blank or doesn't name exactly one variant, or two lines
  name the same one, nothing changes and a message gives those names. A paste that starts in another
  column goes by position.
- **A paste by name that would put a valid barcode in Price or Weight changes nothing.** A message gives
  the first such line's name, and says to hide the columns that the sheet doesn't have. The limit is
  that a number like `0,19` could be a price or a weight, so it goes by the columns that show, and so
  does a mistyped barcode. The message after a paste by name says which columns it filled, even with
  blanks.
- **A new option leaves several variants with each barcode, so the form asks which choice they were
  for.** One answer ends the question. It goes for every barcode that names none of that option's
  choices, even a withdrawn variant's, and no other choice inherits one.
- **Where the picked choice already has a barcode, it keeps that,** even if it's bad. The older one is
  dropped, and if the two differ, a message gives it and stays until it's dismissed. A barcode that
  only competed with the older one, as Short's would with P · Yellow's, is overridden by it.
- **In-store barcodes are unique only within one listing.** Each listing starts again from
  2000000000015, so two of a seller's products can have the same code. One that's been dropped or
  removed can be given out again.
- **A whole number needs `kg` or `g` to be a weight,** since `180` could be either. A number with
  decimals is in kilograms unless it says `g`. In kilograms, a dot is a decimal point where it could be
  one, so `1.250` and `1.250 kg` are both 1,25 kg.
- **Commas separate new choices, unless one could be a decimal mark.** That's a comma between two
  digits, with no other such comma in its run of digits and commas. So `36,37,38` is three choices,
  and `1,5 L,2,5 L` is two. The limit is that `36,37` is one choice. For two, write `36, 37`.
- **Barcodes of 8 or 14 digits are refused.**

### Proved

The proofs are about the functions in site/src/rules, for the calls that return. Three limits hold for
all that follows.

- **The page itself is only tested:** that it reads what's typed or pasted, tells an extra from a full
  answer, calls those functions with the right values, and draws what they return.
- **A variant is *unchanged*** if it's offered or not as before, and has the same values and the same
  *open questions*, which are its contests and bad answers. Its errors may still change, since another
  variant may come to share its barcode, or move the blame for a contest.
- **Once there are extras, what counts as the same open question is only tested.**

Changing the options:

- **The variants are all the ways to take one choice from each option that has any,** and none is
  there twice, even in another order.
- **Renaming or reordering never moves a value.** The draft has the same variants, all unchanged. A
  rename changes just the one name, or nothing if it's refused. Which names are refused, and where a
  moved item lands, are only tested.
- **Each of a duplicate's variants has its twin's price and weight,** or the same open question, and is
  offered just when its twin is. The new choice is just after the original, and the other variants are
  unchanged. No barcode is copied, but one that doesn't name the original reaches the new variants too.
  A refusal changes nothing. When it's refused, and which answers are shown as the new choice's own,
  are only tested.
- **Removing a choice or an option leaves the variants that remain unchanged,** unless the seller drops
  an option's last choice. A value that's missing stays missing, but may lose an extra that was waiting
  for it. Which variants remain, and how extras are merged, are only tested.
- **A removal that keeps a choice is refused exactly when it would change one of that choice's
  variants.** That's checked on every call, by comparing each before and after. The check finds every
  variant and field that would change, and no other, and a refusal changes nothing. With no extras,
  it's refused exactly when it would decide an open question for the seller, by letting one of its
  answers beat another.
- **Drop takes away the choice, and just the answers and withdrawals that name it.** So no choice
  that's added later can get one of those. When the question is asked, and its counts, are only tested.

Answers:

- **A variant's value is its full value plus each extra that stands, counted once.** It's settled
  exactly when a full answer stands, all that stands is readable, the full answers agree, and the total
  is above zero and not too large. It's missing exactly when nothing but good extras applies.
- **A variant never gets a full value that was given for other variants.** A bad answer never falls
  back on a wider one, and no extra is a rival in a contest.
- **An answer changes only the variants that have all of its choices.** Giving, changing or clearing it
  leaves the other variants unchanged, and the other answers alone. With the rules for renames and
  removals, that keeps a duplicate and its original independent. Withdrawing a variant withdraws no
  other.
- **A readable full answer that's given for one variant is its value,** whatever is answered for
  anything else, before or after. Once an option is added, it's an answer for a group like any other.
- **A contest is settled only with a valid full value,** and a refusal changes nothing. That a valid
  one does settle it is only tested.
- **Once the seller has said which choice their barcodes were for, no other choice inherits one.** Each
  barcode that's left names that choice, or was already there and names another of its option's. Those
  that already named the picked choice stay, and so does every price and weight.
- **Lines that are pasted by name give their values to the variants that were found for those names,**
  and to no others. They're refused exactly when a name finds no variant or several, two names find
  the same one, or a price or weight reads as a valid barcode. Finding a name's variants, and which
  line a refusal names, are only tested.

Errors:

- **An unreadable answer is one error,** which lists just the offered variants that rely on it. They
  aren't also reported as missing or competing in that field, so a contest there shows only once the
  answer is mended.
- **No cause of an error is reported twice or left out.** A repeated barcode, a missing value or a total
  that's out of range lists just the offered variants that it affects. A variant that's listed for a
  repeated barcode isn't also listed for a contest over it. A total that's out of range is listed once:
  under a contest if one of its full answers is blamed for one, and otherwise with the other such totals.
- **Each offered variant's contest is listed under one rival,** the one that competes in the most
  variants. So an error lists the variants where its answer takes the blame, which may be fewer than
  those where it competes.
- **The wider rule, that any one bad shared answer is exactly one error, is only tested.**

The listing and the preview:

- **In the complete listing, each offered combination appears once,** with its settled price and
  weight, and a barcode that no other there uses. Nothing else is in it. The listing exists exactly
  when there's a title, an offered variant and no problem.
- **The downloaded text reads back as that listing.** It has the title, and a line for each item with
  its values and the names of its choices, each under the right option. No two lines have the same
  names or barcode, and each option lists just the choices that some line has. The JSON's keys, and
  a barcode's leading zeros, are only tested.
- **The buyer's preview has exactly the offered variants** whose three values are settled, and whose
  barcode isn't another offered variant's settled one. Each is there once, with those values, so once
  the listing is complete, the two have the same items. A range of prices runs from the lowest that
  matches the buyer's picks to the highest. Writing it in reais is only tested.
- **A buyer who picks a choice that's on sale** is left with picks that match something for sale, and
  nothing is picked for them. That their earlier picks stay where they can is only tested.

### Checked as the page runs

- Settling a contest doesn't disturb other variants. One answer for the rivals' overlap is tried
  against every other variant, and if it would disturb one, the contest's variants each get their own.
- An extra is offered for a contest only once it's been tried against the settled variants that it
  would reach.
- A saved draft is read only if its options' ids and names don't repeat, and nor do its choices' ids,
  or their names within an option. Otherwise the page opens on the fan, and says so.

### Only tested

- One more price or barcode in a sound draft makes at most one error, which lists every variant that
  it spoils, whenever it was given. With extras, so does a price or weight that's just been given.
  There's one known exception. A full answer that competes nowhere can bring one total to zero or less
  and make another too large to hold, if the extras come to about 2⁶³. Those are two errors.
- Adding an option or a choice leaves the existing variants' values, open questions and what's
  offered as they were. Generated series of edits try this, along with every kind of rename, move and
  removal, on prices, weights and barcodes that are good, bad, missing or competing, with and without
  extras.
- Twins, and the independence of the two choices, are also tried on generated drafts. A duplicate's
  variants have the barcodes that they'd have had if it were added bare.
- Totals, the merging of a kept choice's extras, the settling of contests and the offer of an extra
  agree with a slow model, on generated drafts.
- A value that's pasted or typed into the grid becomes that variant's own, even if it's the one that
  it inherited. A blank takes its own answer away, and a cell that's only opened is left alone.
- When the form asks which choice the barcodes were for, that the picked choice gets them, and which
  are dropped and reported.
- Settling a contest settles all its variants, and new in-store barcodes, which start with 2, differ
  from all the others in the draft.
- Numbers are read as in Brazil (`1.299,90`), or with a decimal point where it could be one, and are
  never rounded. They have to be above zero after any sign, and a whole weight has to have its unit.
- A barcode is an EAN-13 or a 12-digit UPC with the right check digit. A UPC is the same barcode with
  or without a zero before it.
- A name can't be blank, or repeat another but for capitals and invisible characters.
- A typed list is split into choices at the commas that aren't decimal marks.
- Where two options have a choice of the same name, the form says which it means, as in `Lens: Black`.
  A pasted name may leave the option out, if only one variant then fits.
- There are at most 5 options and 250 variants.
- A look at another tab changes nothing that's entered, in each kind of field that saves by itself,
  whether the entry ends by a key, a click or closing the page.
- The grid and the map say "More lines below" whenever their last line is cut off or out of view.
- At 1400 × 1000, the map fits four columns, even of barcodes, and the grid shows the whole of the fan's
  price notes, with up to two extras. A long note there takes a second line, and ends in "…" past that.
- All that the page draws, such as the labels of variants, along with saving and Undo.

## The code

site/src/rules has the rules and their claims, with no vars or views. Start with scopes.stet, and
then read answers.stet, problems.stet and listing.stet. rearranging.stet, draft.stet and
document.stet have the claims about renames, duplicates, removals and the download, and merging.stet
moves a kept choice's extras. The longer lemmas are in rules/proofs, the generated edits in
edits.tests, and the slow model of extras in model.tests. editor.stet holds the draft, navigation.stet
says what's being looked at, and site/src/views draws them. typing.stet saves a field that's about to
go, and keeps its entry open while the page lacks the focus. A page test's tab never loses the focus,
so test/another_tab.mjs drives Chromium itself.

The page uses Stet's look, data_table and its grid, sortable, undo, icons, dialog, toasts, tabs,
menus, tooltips and shortcuts. The grid reports only cells whose text changes, so variant_grid.stet
gives it a field of its own and repeats each paste. The grid pastes only by position, so a paste that
starts at the names is taken from it, and read by rules/pasting.stet. These parts were left:

- **combobox's MultiSelect,** for an option's choices. A typed chip's text is its identity, so a
  rename would look like a removal and lose the choice's answers.
- **tree_view,** for inheritance. A variant inherits from several choices at once, which isn't a tree.
- **panes,** for the form and the map. They fill a box, where this form scrolls as a page.
- **uploads.** The brief has no photos, so a drawing in the buyer's color stands in for them.
