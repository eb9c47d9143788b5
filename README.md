# Cell Identity Code Planner

Phones tell nearby antennas apart by short codes, which a carrier has to reuse. This page helps an
engineer choose them. You paste your antennas and their neighbor lists, give codes to a new tower's
antennas on a diagram, and export the changes.

The page flags two kinds of conflict. In a **collision**, two neighbors share a code. In a
**confusion**, an antenna has two neighbors that share one, so it can't tell where to hand a call.

## Starting it

Run this in the project's folder, and open http://127.0.0.1:8080.

    stet run --watch

The first visit shows a made-up town, with a new tower and three conflicts to mend. The page has no
server, and keeps your plan in the browser. It's written in Stet, whose pages are experimental, and
has only been tried in Chromium. To host it, run `stet release`, which writes it to site/dist.

## An example

1. Click **Paste network**, and paste these rows under **Antennas**. The tower New has no codes yet.

   ```
   antenna, x,    y,   code, bearing, tower
   Mill-1,  0,    0,   1,    0,       Mill
   Mill-2,  0,    0,   2,    180,     Mill
   Park-1,  3000, 0,   3,    270,     Park
   Hill-1,  9000, 0,   4,    270,     Hill
   New-1,   1000, 500, ,     0,       New
   New-2,   1000, 500, ,     180,     New
   ```

2. Paste these under **Neighbor lists**.

   ```
   New-1: Mill-1
   Park-1: Hill-1
   ```

3. Set **Pool of codes** to `1-4`, leave **Reserved codes** empty, and click **Use this network**.
4. The page selects New-1, and **Assign** offers it 4 and then 3. It can't have 1, which is on its
   neighbor, or 2, which is two hops away. The best is 4, whose nearest user is 8.02 km off.
5. Click **Fill 2 blanks**, then **Export**, and then **Download CSV**. You get code-changes.csv:

   ```
   antenna,tower,old_code,new_code
   New-1,New,,4
   New-2,New,,3
   ```

To choose a code yourself, click an antenna on the diagram or look it up under **Find**, and click
one of its codes under Assign. Pointing at a code draws a ring out to its nearest user.
**Conflicts** lists what's still wrong, **Edit data** corrects what you pasted, and **Add tower**
sketches a new tower. Ctrl+Z undoes a change, even a paste, unless the cursor is in a text field.

## The rules

### The table of antennas

- A row needs only a name and a position. A new antenna's code is blank.
- Columns can be in any order, under usual headings such as `pci`, `azimuth` and `site`. With no
  header, they're read as antenna, latitude, longitude, code, bearing and tower.
- A tower or a layer of `-`, or of a no-break space, is an empty cell.
- Commas, semicolons or tabs separate the cells. Spaces can too, with `-` for an empty cell. A row
  can have more cells than there are columns only if they're empty, and every row has as many.
- A position is a latitude and a longitude, or `x` and `y`, which are always meters. If none is
  beyond 360, the page warns that they look like degrees, and that its ranking means nothing. A
  heading with another usual unit, as in `x (km)`, is refused.
- Names ignore case, and no two rows may have the same one. A name can't begin with `#`, or have a
  comma, a semicolon, a quotation mark or a colon that ends a word.
- Here and in the lists, a line that begins with `#` and a space is a comment. The dialog counts
  them.
- A bad line stops the paste. The dialog marks them all, and explains the first four.

### Neighbor lists

- Two antennas are neighbors if either one lists the other. Otherwise only a tower makes them so.
- A line has nothing but names: an antenna and then its neighbors, as in `New-1: Mill-1, Mill-2` or
  `New-1,Mill-1`. The first line can be plain headings, such as `Source,Target`, and the dialog says
  when it has taken it so.
- Spaces separate names only if nothing else does anywhere in the text, and no antenna's name has a
  space. So `Old: Old Mill` names one neighbor, and `A: B C` needs its comma.
- A colon with no space after it only ends a name that's known. So until Far is known, `Far:New` is
  reported as one name.
- Each list is on one line. A line that seems to go on with the one above stops the paste. That's
  one with an unmatched quotation mark, or one with no colon under a list that has one, if it's
  indented or that list ends in a comma or the colon. Under a list with no colon, it takes both the
  comma and the indent.
- A line that lacks its antenna stops the paste, unless you choose to leave it out.

### Tables of handovers

The neighbors can also come as a table, such as one under `ID,Source,Target,Attempts`.

- The first line heads a table if it names no antenna and has three cells or more. Just one of them
  must have "source" or "serving", and just one other "target", "neighbor" or "neighbour", in any
  case. An empty cell counts, so `Source,Target,` heads a table.
- Only those two columns are read, and the dialog names the rest as unused. A target's cell may have
  several names, and a row with no source lacks its antenna.
- The first line's separator is every row's. A row with anything beyond the last heading stops the
  paste, and so does one with too few cells if spaces separate them.
- A list under the table, such as `N: A, B` or `N,A`, stops the paste too. That's a line whose first
  cell has a colon that ends a word, or that has a source but ends before the target's column. Write
  one row of the table for each neighbor instead.

### Unknown names and outside antennas

- An **unknown name** is one in the lists that has no row. It may be a typing slip, so it stops the
  paste until you choose to keep it as an **outside antenna**, such as one over a district's border.
  Paste network asks about every such name, while Edit data and Add tower ask only about new ones.
- A name can't be kept if it has a comma, a colon that ends a word, or `#` as its first word.
- An outside antenna has a name and links, but no position, code, layer or tower. It counts as a
  hop, and a confusion can be listed under its name.
- It's counted apart from the other antennas, though its links are in the count of links. It's never
  drawn, selected, filled, exported or shown under Find.
- Assign names the selected antenna's outside neighbors, whose own codes couldn't be checked.
- An outside antenna lasts while some list names it, or until you give it a row.

### Towers

- An antenna is on the tower that its row names.
- An antenna that names no tower is on the first that's named at its exact position. If none is, the
  antennas there make a tower that goes by the first one's name. If another tower has that name, the
  two stay apart, and the page and the export call this one `101 (unnamed)`, say.
- An empty tower cell stays empty under Edit data and Add tower. So correcting a row gives the same
  towers and links as pasting the corrected rows afresh.
- A tower's antennas are all neighbors, whatever their layers, and their links are never called
  one-way. Unless you listed it yourself, such a link goes when an antenna moves to another tower.
- More than 60 antennas on one tower, on all layers together, stop the paste. The tower is reported
  at its sixty-first row, and the lists aren't read until it's corrected.
- A tower is **unlinked** on a layer if no list links any of its antennas there to another tower, on
  any layer, or to an outside antenna. Assign warns of that for the selected antenna's tower and
  layer.

### Frequency layers

- A column can give each antenna's **layer**. Its headings, with the preferred first, are `layer`,
  `earfcn`, `nrarfcn`, `arfcn`, `frequency` and `band`. A table with no header has no layers.
- A layer is any text. It's compared as names are, and spelled as in its first row.
- If no row has a layer, the network is a single layer, and the page shows none. If only some rows
  have one, the others are bad lines.
- Links may join layers, and all layers share one pool and its reserved codes.
- Conflicts, Export and Find always cover every layer. Find shows and searches the layer, and Assign
  groups the tower's antennas and the neighbors by it.

### Codes and conflicts

- Codes go up to 1007, as in 5G. The pool is one range, and reserved codes are written as `0-5, 17`.
- Reserved codes stop the paste if they have a lone `1`, a comma with no space, and then three
  digits that begin with 0, since `1,003` may be one code or two. Write `1003` or `1, 003`.
- Only antennas on one layer conflict, though the antenna that they confuse can be on any layer, or
  outside. Each code and layer among its neighbors is one confusion. A conflict names its layer.
- A code is **free** unless an antenna of the same layer has it within two hops, through any layer
  or outside antenna. Assign suggests the free codes that are in the pool and aren't reserved.
- Unused codes come first. The rest go by the distance to their nearest user, farthest first, which
  is measured along the ground, to the meter. Of two that tie, the lower comes first. The ranking,
  the ring, the board of codes and Assign's verdict count only the selected antenna's layer.
- You can assign a code that conflicts, as half of a swap, and it's flagged. You can't assign one
  that's reserved or outside the pool, but a pasted code is left as it is.
- Find shows one state for an antenna: the first that's true of Collision, Confusion, Can't hand
  over, Needs a code, Changed and Fine. An antenna **can't hand over** if its neighbors share a
  code.

### Filling a tower

- A fill covers the selected tower's blanks on every layer, row by row, as one step of Undo.
- A **sector** is the antennas of one tower that have exactly the same bearing, where 360 is the
  same as 0. So 90 and 90.5 are two sectors, and an antenna with no bearing is in none.
- Each blank gets its sector's code, which is that of the sector's first row, on another layer, that
  has one. Planned codes count, as does one that was given earlier in the same fill.
- If there's no such code, or it's reserved, outside the pool or not free, the blank gets its best
  suggestion. The codes of the sector's later rows aren't tried.
- A fill doesn't hold a code back for a later blank or its sector. So it can leave a blank that
  another choice for an earlier antenna would have filled.
- Afterward, one message names the blanks that are left. Another names each filled antenna whose
  code now differs from another in its sector, on another layer. A blank differs from nothing. Each
  message goes after five seconds, unless the pointer is on it.

### The diagram

- Each antenna has a badge with its code, which is red or amber if that code is in a conflict. One
  that can't hand over has a warning triangle. The patches only show which antenna is nearest, and
  aren't a prediction of coverage.
- No two badges overlap at any zoom, and a click on one selects its antenna.
- A tower is a dot until you zoom in so far that the circle round its badges meets no other's on its
  layer. Many antennas or close bearings make that circle larger.
- The selected tower always has its badges and its name, even over the legend, the caption and the
  zoom buttons, where its badges take the clicks. If it has masts that would cover each other,
  they're drawn as one.
- A tower whose badges would be under the selected one's name is a dot. Other names go under badges.
- "Show all" fits every layer at once, and leaves room round the selected tower.
- The diagram shows one layer at a time. The switch above it lists the layers in pasted order, each
  with its count of conflicts. Switching keeps the view's place and zoom, and clears a selection on
  another layer. Selecting an antenna anywhere shows its layer.
- A line to another layer ends at that antenna's tower, which is a dot if it has nothing on the
  shown layer. A conflict's line is drawn if either end is on the shown layer, though the switch
  counts the conflict on the layer of those that share the code.

### Changing the network

- **Add tower** sketches three antennas where you click, on the shown layer, and guesses their
  neighbors on that layer for you to check. It won't take an outside antenna's name.
- At the exact position of an antenna that names no tower, the new tower stands a centimeter to the
  east, so that the antenna stays on the tower that it was on.
- The new rows go at the top, but the layer switch keeps its order until the next Paste network.
- A code that's typed under Edit data or Add tower counts as being on the air, and the dialog warns
  that it won't be exported.
- A new paste can keep your planned changes, by name. It drops a change, and says so, if the antenna
  has gone, has been recoded or has moved from one layer to another. Going from no layers to layers,
  or back, keeps it.

### The export

- The file has exactly the antennas whose code differs from the pasted one. A change of layer alone
  is never exported. If there are layers, the file has a last column, `layer`.
- Conflicts don't stop an export, but the page warns of any that a new code is in.
- A name that a spreadsheet would run as a formula gets a `'` before it.

### Saves and tabs

- The plan is saved at each change, and all of a browser's tabs share it. Which layer is shown isn't
  saved. A browser that's killed may lose its last minute of saves.
- If another tab changes the network or the pool while the dialog is open, the dialog asks before it
  replaces them.
- A tab that couldn't save says so, and tries again at its next change, unless another tab has saved
  since. The browser asks before it leaves such a tab, or a dialog with something entered in it.
- If the save is damaged, a tab that's open keeps its plan and a new one shows the made-up town, and
  each says which. The message goes once a plan has been saved over the damage.
- Plans that older pages saved still open, though a new save needn't open in an older page. An old
  one may have a name in every tower cell, and keeps those towers until you empty the cells.
- A save isn't held to the limit of 60 on a tower, but Edit data and Add tower refuse such a network
  until the tower is corrected. In Chromium, one with 363 antennas on a tower opened in 0.2 to 0.9
  seconds, taking longer the more conflicts it had. One with 675 took up to 3 seconds.

## Limits

The page can't see everything:

- An outside antenna's own code isn't known, so a conflict with it can't be seen. Nor can one
  through a link that no list has. A typing slip that's kept hides the link that was meant.
- It knows nothing of rules such as LTE's "mod 3".
- Antennas that stand a few meters apart and name no tower aren't neighbors. Add tower guesses no
  neighbors among them, and their dots are hard to click.

The table of antennas can be misread, with no error:

- `X (ftUS)` is read as meters.
- `code` wins over `pci`, `layer` over `earfcn`, and `site name` over `site id`. The dialog only
  says that the other column isn't used.
- A mistyped layer, or `1300.0` beside `1300`, is another layer, and hides conflicts.
- A stand-in for a tower's name, such as `N/A`, is one tower. Leave the cell empty instead.
- A name with a space can shift a row whose cells are separated by spaces.
- A row that's cut short in its code is accepted.

The neighbors can be misread too:

- Outside a table of handovers, an extra column becomes links, with no error if its values are also
  antennas' names. That's so with no headings, with only two, or with two that fit, as in
  `Source,Target,Target PCI`.
- Under a table, a list that looks like a row is read as one. Under `ID,Source,Target`, the line
  `N,A,B` links A to B, and N to nothing.
- A list that's wrapped with none of the signs given above is read as two.
- A `Source` column that says where a link came from, or a `-` that pads a list, gives unknown
  names.

A few other things may surprise you:

- A planned code follows its name into another network, unless you choose not to keep the changes.
- Another tab's change empties this tab's Undo.
- A save that's edited by hand to repeat a name is loaded, and both antennas are exported under it.
- The diagram's edge, the legend, the caption and the zoom buttons can hide a badge of a tower that
  isn't selected, until you pan.

## What's proved, and what's only tested

This runs the proofs and the tests:

    stet prove --thorough && stet test --thorough --scripts

The proofs start from the network as the page has read it. They take as given each row's tower cell,
layer, bearing and lists, the distances, which positions are the same, and which spellings are one
name. So a paste that's misread can still hide a conflict. Nor do the proofs rule out a panic.

These are **proved**, for any network, of the functions in site/src/rules that the page calls:

- An antenna is on the tower that its row names, or else on the one that its position gives, so its
  own name never joins it to a tower.
- Two antennas are neighbors exactly when either lists the other, or they're on one tower. Below, an
  outside antenna is a neighbor like any other, with no code.
- Every conflict among known codes is listed once, with just the antennas that share its code and
  layer, and nothing else is. Lists that leave out a tower's links or run one way don't hide one.
- An antenna is marked exactly when it's in a conflict or can't hand over, and Find then never calls
  it "Fine", "Changed" or "Needs a code".
- The suggestions are exactly those given under "Codes and conflicts", once each and in that order.
  The board calls just those free, and other layers' codes make no difference.
- A fill gives each blank, in turn, the code given under "Filling a tower", and leaves one only if
  it has no suggestion. It changes only the blanks that it's given. The check afterward finds
  exactly the filled antennas that differ from their sector on another layer.
- Neither a suggestion nor a fill ever creates a conflict, or uses a code that's reserved or outside
  the pool.
- A tower counts as unlinked on a layer exactly when no list links it as described under "Towers".
- The list of changes has each changed antenna once, with its old code and its new, and no other.
- If you keep your changes through a new paste, one is kept exactly when its antenna has the same
  name and old code, and hasn't moved between layers. No other code changes. That assumes that no
  two antennas have one name.

These are **proved** of the functions in site/src/formats:

- Unless a problem is reported, there are as many antennas as lines that aren't blank, comments or
  the header, and either all have a layer or none does. No two have one name.
- Of the names that were read from the neighbor lists, just those with no row become outside
  antennas. Each line links its first name to the others that were read from it, and no other link
  is made from the lists.
- If any of those names has no row and hasn't been kept, at least one is reported as unknown.
  Otherwise none is. Reading the names, and reporting every unknown one, are only tested.
- The record that's saved gives back the same antennas, layers, outside antennas, lists, pool and
  codes.

A save is **checked at run time** as it's loaded. One in which only some antennas have a layer
counts as damaged, but its names aren't checked.

Everything else is **only tested**:

- The tests cover reading the text: its lines, cells, headings, numbers and tables of handovers, the
  pool, and which problems and cautions are reported. That includes whether a tower's cell is empty,
  whether two positions are the same, the limit of 60, the towers' and layers' names, and putting
  each list on its antenna.
- Generated corrections under Edit data are compared with a fresh paste, and distances with a second
  formula.
- Thousands of generated sessions are compared with a plain model, from the pasted text through
  saves and reloads to the exported file. Twelve more are played in the page, with Undo and Redo.
- Generated towers and zooms check that no badges overlap, and that each takes its own clicks.
- Other tests read back what the page draws and says, and check that a fill gets just the selected
  tower's blanks, in order. They include the example above, two tabs at once and 9,216 antennas on
  three layers.

## The code

In site/src, rules/ has the rules and their claims, formats/ reads and writes text, and diagram/ has
the geometry. None of those has vars or views. state/ has the page's vars, and views/ draws them.

A module's tests are beside it, and those of a whole subject, such as towers or layers, are at the
top of site/src. The page's tests share the steps in views/steps.tests.

The page uses Stet's look, data_table, code_view, gestures, undo, uploads, icons, dialog, tabs,
toasts, tooltips and shortcuts. Four parts that might have fitted were left out:

- zoomable, apart from its buttons, enlarges a whole picture. Here the badges have to stay one size,
  and be drawn only where there's room, so the diagram uses gestures directly.
- tabs isn't used for the layer switch, since the diagram is no tab's panel when there are no
  layers. The switch is the look's segmented buttons.
- combobox would repeat the search in the table under Find.
- panes keeps its panes in one direction, and on a phone the panel has to go under the diagram and
  scroll with the page.
