# Product listing with variants

A working model of a marketplace's hardest form. Sizes, colors and voltages multiply into variants,
which inherit shared answers and keep their own exceptions as the options change. It opens on a
table fan that has three mistakes to find. **Start over** has a finished T-shirt and a blank form.

1. **Options.** Add, rename and drag options and their choices. The map beside them shows each
   variant's value and where it came from. Pick a tile to edit that variant or withdraw it.
2. **Answers.** Give a price, weight or barcode for everything, for one choice or for a combination.
3. **Variants.** Type exceptions into a grid, or paste a column from a spreadsheet.
4. **Problems.** Each cause appears once, with every variant that it affects and a way to mend it.
5. **Preview.** Shop as a buyer would, and download the complete listing as JSON.

There's no server. The draft is saved in the browser, and Undo goes back up to 200 changes, until
the page is reloaded or another tab changes the draft.

It's written in Stet, whose pages are experimental. It has been tried only in Chromium.

    stet run --watch    # serves it on port 8080, and needs Node 22.15 or later
    stet prove          # proves the claims
    stet test           # runs the tests, and needs Chromium
    stet release        # writes the site to site/dist

## Questions that the brief leaves open

- **Does a size's price beat a color's?** Here, no. An answer beats another only if it names all of
  that one's choices and more. Otherwise both *stand*, and if they differ, the seller has to decide.
- **May a withdrawn variant share an offered one's barcode?** Here, yes. Only offered variants are
  checked, so a bad answer that reaches none of them is marked but doesn't block the listing.
- **Which answer causes a contest?** Here, the newest, so that one answer that clashes with several
  is one error.

## The rules

### Proved

- **Renaming or reordering never moves a value.** A rename changes one name at most, and a reorder
  changes only the order. Answers are tied to choices' ids, and a variant's settled values don't
  depend on the order of its choices. A new choice's id isn't that of any other choice. Turning ids
  back into names is only tested.
- **A variant's value is settled exactly when** at least one answer stands for it, and all that do
  are readable and agree. It never gets a value that was given for other variants, and a bad answer
  never falls back on a wider one. Giving an answer leaves the other answers alone, and withdrawing a
  variant withdraws no other. Reading what was typed is only tested.
- **In the complete listing, each offered combination appears once,** with its settled price and
  weight, and a barcode that no other there uses. Nothing else is in it. The listing exists exactly
  when there's a title, an offered variant and no problem. Multiplying groups of choices misses no
  combination, but sorting the choices into those groups is only tested.
- **A bad shared answer is one error.** No cause is reported twice or left out, and each lists all
  the offered variants that it affects, and no others. An unreadable answer doesn't also show up as
  a missing or competing value. A readable barcode for a group can be both repeated and competing,
  and those are two causes.
- **A buyer who picks a choice that's on sale** is left with picks that match something for sale, and
  nothing is picked for them.

### Only tested

- Adding or removing an option or a choice leaves the remaining variants' settled prices, and what's
  offered, as they were. This is tried on generated series of edits. Removing a choice drops its
  answers, and removing an option asks whose values to keep.
- A new option leaves several variants with each barcode, so the form asks which choice keeps them.
- Settling a contest doesn't disturb other variants, and new in-store barcodes, which start with 2,
  differ from all the others in the draft.
- Numbers are read as in Brazil (`1.299,90`), or with a decimal point where it could be one, and are
  never rounded. They have to be above zero. A weight is in kilograms unless it says `g`.
- A barcode is an EAN-13 or a 12-digit UPC with the right check digit. A UPC is the same barcode with
  or without a zero before it.
- A name can't be blank, or repeat another but for capitals. Commas separate new choices, except
  between two digits, so `1,5 L` is one choice and `36, 37` is two.
- There are at most 5 options and 250 variants.
- All that the page draws and downloads, along with saving and Undo.

## The code

site/src/rules has the rules and their claims, with no vars or views. Start with scopes.stet, and
then read answers.stet, problems.stet and listing.stet. editor.stet holds the draft,
navigation.stet says what's being looked at, and site/src/views draws them.

The page uses Stet's look, data_table and its grid, sortable, undo, icons, dialog, toasts, tabs,
menus, tooltips and shortcuts. These parts were left:

- **combobox's MultiSelect,** for an option's choices. A typed chip's text is its identity, so a
  rename would look like a removal and lose the choice's answers.
- **tree_view,** for inheritance. A variant inherits from several choices at once, which isn't a tree.
- **panes,** for the form and the map. They fill a box, where this form scrolls as a page.
- **uploads.** The brief has no photos, so a drawing in the buyer's color stands in for them.
