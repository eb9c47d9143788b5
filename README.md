# Cell Identity Code Planner

A page for giving identity codes to mobile antennas. It flags a **collision**, where two neighbors
share a code, and a **confusion**, where an antenna has two neighbors that do, and so can't tell
where to hand a call. It plans all of a network's frequency layers together. It has no server, and
keeps the plan in your browser.

It's written in Stet, whose pages are experimental. It has only been tried in Chromium.

    stet run --watch    # serves it at http://127.0.0.1:8080
    stet prove --thorough && stet test --thorough --scripts
    stet release        # writes the site to site/dist

## Decisions and limits

The owner has settled these:

- **A fill never gives a sector's code that's reserved, outside the pool or in conflict.** The blank
  gets its best suggestion, and the message after the fill names it. A code that conflicts can still
  be assigned by hand.
- **A neighbor with no row counts as a hop,** once it's kept as an outside antenna.
- **Antennas on one tower are always neighbors,** whatever their layers.
- **Only antennas on one layer conflict.** The layers share one pool and its reserved codes.
- **A table of handovers is known by its headings,** and only its sources and targets are read.
- **A code that's typed under Edit data or Add tower is what's on the air.** The dialog warns that it
  won't be exported.
- **A fill goes row by row.** So it can leave a blank, and say so, where another choice for an earlier
  antenna would have filled it.
- **Degrees under `x` and `y` get a warning,** and a ranking that means nothing. They aren't refused.
- **Saves are guarded as they are.** One that's edited by hand to repeat a name is loaded, and both
  antennas are exported under it. A browser that's killed may lose its last minute of saves.
- **A save needn't open in an older page.**

These limits remain:

- **An outside antenna's own code isn't known,** so a conflict with that code can't be seen. Nor can
  one through a link that no pasted list has. A typing slip that's kept hides the link that was meant.
- **Lists that aren't a table of handovers are read as nothing but names.** An extra column there
  becomes links, with no error if its values are also antennas' names. That's so with no headings,
  with only two, or with two that fit, as in `Source,Target,Target PCI`.
- **Under a table of handovers, a list that looks like a row is read as one.** Under
  `ID,Source,Target`, the line `N,A,B` links A to B, and N to nothing.
- **A list that's wrapped with none of the signs given below** is misread, with no error.
- **A stand-in for a tower's name, such as `N/A`, is one tower,** whose antennas are all neighbors.
  Leave the cell empty instead. More than 60 antennas on one tower, on all layers together, stop a
  paste.
- **The diagram's edge, the legend, the caption and the zoom buttons can hide a badge** of a tower
  that isn't selected, until you pan.
- **Saves aren't checked for that limit of 60.** An older one with hundreds on a tower can stall the
  page as it opens, for 20 seconds with 363 of them and for minutes with 675. Edit data and Add tower
  refuse such a network until the tower is corrected.

## Using it

The first visit shows a made-up town, with a new tower and three conflicts to mend.

1. **Paste network** takes your antennas, their neighbor lists, the pool of codes and those that
   are reserved. **Edit data** corrects them later.
2. Click an antenna on the diagram, or look it up under **Find**. **Assign** ranks its free codes,
   and pointing at one draws a ring out to its nearest user. Click one to take it, or have the page
   fill the tower's blanks.
3. **Conflicts** lists what's still wrong, and **Export** gives the changes as CSV.

An antenna whose own code is in a conflict has a red or amber badge. One whose neighbors share a
code has a warning triangle, and Find says that it **can't hand over**. A tower with no room for its
badges is a dot, but the selected one always has its badges and its name, with nothing covering them.
No two badges overlap at any zoom, and a click on one selects its antenna.

The lists may name antennas that have no row, as those over a district's border. Such an **outside
antenna** has a name and links, but no position, code or tower. It counts as a hop, so two of its
neighbors that share a code are a confusion, listed under its name. It's counted apart, and is never
drawn, selected, filled, exported or shown under Find. Assign names the selected antenna's outside
neighbors, whose own codes couldn't be checked. Give one a row, and it's an ordinary antenna.

**Add tower** sketches three antennas where you click, and guesses their neighbors for you to check.
Ctrl+Z undoes a change, even a paste, unless the cursor is in a text field.

The antennas look like this, with a blank code for a new one:

```
antenna, latitude, longitude, code, bearing, tower
Mill-1,  52.401,   -1.531,    17,   0,       Mill
Mill-2,  52.401,   -1.531,    18,   120,     Mill
New-1,   52.409,   -1.520,    ,     240,     New
```

Columns can be in any order, with commas, semicolons or tabs between them, and under usual headings
such as `pci`, `azimuth` and `site`. Only the name and the position are needed, and `x` and `y` in
meters will do for that. A line of the neighbor lists has nothing but names: an antenna, and then
one or more of its neighbors, as in `New-1: Mill-1, Mill-2` or `New-1,Mill-1`. In either text, a line
that begins with `#` and a space is a comment.

The neighbors can also be a **table of handovers**, such as one under `ID,Source,Target,Attempts`.
The first line heads a table if it names no antenna and has three cells or more, of which just one
has "source" or "serving", and just one other has "target", "neighbor" or "neighbour", in any case.
Only those two columns are then read, and the dialog names the rest as unused. A row with anything
beyond the last heading stops the paste. So does a list, such as `N: A, B` or `N,A`, which is a line
whose first cell has a colon that ends a word, or that has a source but ends before the target's
column. Write one row of the table for each neighbor instead.

### Frequency layers

A column can give each antenna's **layer**. Its headings, first preferred, are `layer`, `earfcn`,
`nrarfcn`, `arfcn`, `frequency` and `band`. A layer is any text, compared as names are, and spelled as
in its first row. If no row has one, the network is a single layer, and the page shows none. If only
some rows have one, the paste stops, and names the lines without.

- Links may join layers. A collision is two neighbors with the same code and layer. A confusion is an
  antenna, on any layer or outside, whose neighbors share both. Each code and layer there is one
  conflict, and every conflict names the layer of those that share the code.
- A code is free unless an antenna of the same layer has it within two hops, through any layer or
  outside antenna. Reuse distance, "Unused", the ring, the board and Assign's verdict count only that
  layer's codes.
- A **sector** is the antennas of one tower that have the same bearing, where 360 is the same as 0. An
  antenna with no bearing is in no sector.
- A fill covers the tower's blanks on every layer, row by row, as one step of Undo. Each blank gets
  its sector's code, which is that of the sector's first row, on another layer, that has one. Planned
  codes count, as does one given earlier in the same fill. If there's no such code, or it isn't among
  the blank's suggestions, the blank gets its best suggestion.
- After a fill, one message names each antenna that it filled whose code differs from another in its
  sector, on another layer.
- Assign warns, and names the selected antenna's layer, if no list links any of the tower's antennas
  on that layer to another tower or an outside antenna.
- The diagram shows one layer at a time. The switch above it lists the layers in pasted order, each
  with its count of conflicts. Switching keeps the view's place and zoom, and clears a selection on
  another layer. Selecting an antenna anywhere shows its layer.
- A line to another layer ends at that antenna's tower, which is a dot if it has nothing on the shown
  layer.
- Conflicts, Export and Find always cover every layer. Find shows and searches the layer, and Assign
  groups the tower's antennas and the neighbors by it.
- Add tower puts its antennas on the shown layer, and guesses their neighbors from that layer.
- The export has a last column, `layer`. A change of layer alone is never exported.
- A new paste drops the planned change of an antenna that moved from one layer to another, and the
  dialog says so. Going from no layers to layers, or back, keeps it.

## The rules that it keeps

The proofs start from the network as the page has read it. They take as given each row's tower cell,
layer, bearing and lists, the distances, which positions are the same, and which spellings are one
name. So a paste that's misread can still hide a conflict, and so can an outside antenna's unknown
code. Nor do the proofs rule out a panic.

These are **proved**, for any network, of the functions in site/src/rules that the page calls:

- An antenna is on the tower that its row names. If it names none, it's on the first that's named at
  its exact position, or else on one with just the antennas at that position. So its own name never
  joins it to a tower.
- Two antennas are neighbors exactly when either one lists the other, or they're on one tower.
- Every collision and every confusion among known codes is found and listed once, with just the
  antennas that share its code, and nothing else is. Here and below, an outside antenna is a neighbor
  like any other, with no code.
- Antennas on different layers never conflict: those that are listed as sharing a code are all on the
  conflict's layer.
- A tower that has one code twice on a layer is always marked. So are two antennas that have one code
  and layer and are linked to one outside antenna, whichever end lists each link.
- An antenna is marked exactly when a neighbor has its code and layer, a neighbor's neighbor does, or
  two of its own neighbors share both. Its state in Find is then never "Fine", "Changed" or "Needs a
  code".
- A suggested code is in the pool, isn't reserved, and is on no neighbor or neighbor's neighbor of
  the same layer. Every such code is suggested once, and the board of codes calls just those free.
- Codes that nobody else on the layer uses are suggested first. The rest go by the distance to their
  nearest other user there, farthest first. Of two that tie, the lower comes first. The codes on
  other layers make no difference.
- A fill gives each blank, in turn, its sector's code if that's among its suggestions, and otherwise
  its best suggestion. With no layers or no bearings, it's always the best suggestion. A blank is left
  only if no code is free for it, though another order of turns might have filled more.
- Taking a suggestion never creates a conflict. Nor does filling, which also never uses a reserved
  code or one outside the pool, and changes only the blanks that it's given.
- The check after a fill finds exactly the filled antennas whose code differs from another in their
  sector, on another layer.
- A tower counts as unlinked on a layer exactly when none of its antennas there is linked to another
  tower or an outside antenna, whichever end lists the link.
- The list of changes has exactly the antennas whose code differs from the pasted one, once each,
  with the old code and the new.
- If you keep your changes through a new paste, a planned code is kept exactly when its antenna has
  the same name and old code, and hasn't moved between layers. No other code changes. That assumes
  that no two antennas have one name, which only a save that was edited by hand could break.

And these, of the functions in site/src/formats:

- Unless a problem is reported, there are as many antennas as lines that aren't blank, comments or
  the header, and either all have a layer or none does. No two have one name.
- Of the names that were read from the neighbor lists, just those with no row become outside
  antennas. Each line links its first name to the others that were read from it, and no other link
  is made from the lists. Which names are read from a line is only tested.
- If any of those names has no row and hasn't been kept, at least one is reported as unknown.
  Otherwise none is. That every such name is reported is only tested.
- The record that's saved gives back the same antennas, layers, outside antennas, lists, pool and
  codes.

These are **only tested**:

- Splitting the text into lines, cells and names, telling headings and comments from data, finding
  each column, and reading numbers, the pool and a table of handovers. That includes refusing a list
  under a table, and a thousands comma in the reserved codes.
- Whether a tower's cell is empty, whether two positions are the same, and what a tower is called.
- Setting bad lines aside, numbering the outside antennas, and putting each list on its antenna.
- Writing the antennas and the lists back for Edit data and Add tower. Generated corrections are
  compared with a fresh paste.
- The cautions about a paste, that a reported problem stops it, and that a good table has none.
- A layer's spelling, the layers' order and the limit of 60 on a tower.
- That a fill, and the check after it, get just the selected tower's blanks, in the order of their
  rows. Also the words of the fill's message and of Assign's warnings.
- The formula for a distance, which is compared with another one for generated places.
- Writing the changes as CSV, and the save as JSON. Thousands of generated sessions, which also
  paste again and reload, are compared with a plain model, from the text to the file.
- That no badges overlap, and that each takes its own clicks, for generated towers and zooms.
- All that the page draws and does, including the switch and its counts, two tabs at once and a
  network of 9,216 antennas on three layers. Twelve random sessions in the page, four of them with
  layers, are compared with that model, with Undo, Redo and reloads.

A save is **checked at run time** as it's loaded, and one that's damaged is reported, as is one in
which only some antennas have a layer. Its names aren't checked.

## Smaller decisions

- Antennas on one tower are always neighbors, and otherwise only the lists say who is. The page
  doesn't write a tower's links into the lists, even for Add tower, so they go when an antenna moves
  to another. One that you listed yourself stays. Neither is called listed in only one direction.
- An antenna whose row names no tower is on the tower at its exact position, so it's those antennas'
  neighbor. If several are named there, that's the first. If none is, the tower goes by its first
  antenna's name. If another tower has that name, the two stay apart, and the page and the export
  call this one `101 (unnamed)`, say.
- Edit data and Add tower show an empty tower cell wherever the row had none, so correcting a row
  gives the same towers and links as pasting the corrected rows afresh. A plan that an older page
  saved has a name in every tower cell, and keeps those towers until you empty the cells.
- At the exact position of an antenna that names no tower, Add tower stands a centimeter to the east,
  so that the antenna stays on the tower that it was on.
- Assign warns if no list links the selected antenna's tower to any other. With layers, the far end
  of a link can be on any layer, and a tower's only antenna gets the same warning as any other.
- Bearings have to match exactly, so 90 and 90.5 are two sectors.
- If a sector's code can't be taken, a fill doesn't try the codes of the sector's later rows. Nor does
  it hold a code back for a later blank's sector.
- The message after a fill goes by the codes as the fill leaves them. A blank differs from nothing.
  Like the one about blanks that are left, it goes after five seconds unless the pointer is on it.
- A tower or a layer of `-`, or of a no-break space, is an empty cell. A table with no header has no
  layers.
- Rows with no layer are reported like other bad lines: the first four by number, and all by a mark.
- A crowded tower is reported at its sixty-first row. The lists aren't read until it's corrected.
- A conflict's line is drawn if either of its ends is on the shown layer. So an antenna that can't hand
  over has its lines, though the switch counts that conflict on its neighbors' layer.
- Add tower's rows go at the top, but the switch keeps its order, from then until the next Paste
  network. Which layer is shown isn't saved.
- "Show all" fits every layer at once, and leaves room round the selected tower. Elsewhere that tower
  is painted over the legend, the caption and the zoom buttons, and its badges take the clicks there.
  If it has masts that would cover each other, they're drawn as one.
- A tower has room for its badges when the circle round them meets no other tower's on its layer. So
  one with many antennas, or with close bearings, needs more zoom, and so do those next to it. A
  tower whose badges would be under the selected one's name is a dot too. Other names go under badges.
- The diagram's patches show which antenna is nearest, and aren't a prediction of coverage.
- Reserved codes stop a paste if they have a lone `1`, a comma with no space, and then three digits
  that begin with 0, since `1,003` may be one code or two. Write `1003` or `1, 003`.
- Codes go up to 1007, as in 5G. The page knows nothing of rules such as LTE's "mod 3".
- Reuse distance is along the ground, to the meter.
- `x` and `y` are always meters. If none is beyond 360, the dialog and the ranking warn that they
  look like degrees. A position that's headed with another usual unit, as in `x (km)`, is refused.
- Find shows one state for an antenna, the first that's true of Collision, Confusion, Can't hand
  over, Needs a code, Changed and Fine.
- A code that conflicts can be assigned by hand, as half of a swap, and is flagged. A reserved one
  can't. A pasted code is left as it is, even if it's reserved.
- Conflicts don't stop an export, but it warns of any that a new code is in.
- A name that isn't among the antennas may be a typing slip, so it stops a paste until you choose to
  keep it as an outside antenna. Edit data and Add tower ask only about new names. Paste network
  starts afresh, and asks about them all.
- A line whose first cell is empty can only be left out. A name that the lists couldn't write back
  stops the paste: one with a comma, a colon that ends a word, or `#` as its first word.
- An outside antenna lasts while some list names it. Its links are in the count of links. Add tower
  won't take its name.
- Spaces separate the names in the lists only if nothing else does anywhere in that text, and no
  antenna's name has a space. So `Old: Old Mill` names one neighbor, and `A: B C` needs its comma.
- Each list is on one line. A line that seems to go on with the one above stops a paste: one with an
  unmatched quotation mark, or one with no colon under a list that has one, if it's indented or that
  list ends in a comma or the colon. Under a list with no colon, it takes both the comma and the indent.
- A row can have more cells than there are columns only if they're empty, and every row has as many.
- Spaces can separate the antennas' cells too, with `-` for an empty one.
- The lists can begin with plain headings, such as `Source,Target`. The dialog says when it has
  passed over those, or any comments. A row for an antenna named `#1` is refused.
- A colon with no space after it only ends a name that's known. So until Far is kept, `Far:New` is
  reported as one name.
- In a table of handovers, the first line's separator is every row's, and an empty cell counts, so
  `Source,Target,` heads one. A target's cell may have several names. A row with no source can only
  be left out. Where spaces separate the cells, a row with too few stops the paste.
- Names ignore case. In the export, one that a spreadsheet would run as a formula gets a `'` first.
- A new paste can keep your planned changes, by name, unless the antenna has gone, been recoded or
  moved to another layer.
- If another tab changes the network or the pool while the dialog is open, the dialog asks before it
  replaces them.
- If the save can't be read, a tab that's open keeps its plan and a new one shows the example, and
  each says which. The message goes once a plan has been saved over the damage.
- A tab that couldn't save says so, and tries again at its next change, unless another tab has saved
  since. The browser asks before it leaves such a tab, or a dialog with something entered in it.

## The code

In site/src, rules/ has the rules and their claims, formats/ reads and writes text, and diagram/ has
the geometry. None of those has vars or views. state/ has the page's vars, and views/ draws them.

The page uses Stet's look, data_table, code_view, gestures, undo, uploads, icons, dialog, tabs,
toasts, tooltips and shortcuts. Four parts that might have fitted were left out:

- zoomable, apart from its buttons, enlarges a whole picture. Here the badges have to stay one size,
  and be drawn only where there's room, so the diagram uses gestures directly.
- tabs isn't used for the layer switch, since the diagram is no tab's panel when there are no layers.
  The switch is the look's segmented buttons.
- combobox would repeat the search in the table under Find.
- panes keeps its panes in one direction, and on a phone the panel has to go under the diagram and
  scroll with the page.
