# Reviews

## 2027-01-09, of cdfdc27

I tried the built page in Chromium, and found three bugs. All are about an antenna whose row names no
tower. Below, a slash separates lines.

### Bugs, worst first

**1. Correcting a position under Edit data hides a conflict, if the paste named no towers.**

- Input: paste `antenna,x,y,code` / `A-1,1000,0,0` / `A-2,100,0,` / `B,2000,0,1` / `C,3000,0,2`, with
  the lists `A-1: C` / `A-2: B` and the pool 0-2. Under Edit data, correct A-2's `100` to `1000`,
  change nothing else, and use the network. Then fill.
- Right: no code is free for A-2. README.md says that an antenna with no tower is on the tower at its
  exact position, so A-2 is now A-1's neighbor, and two hops from C. Pasting the corrected rows afresh
  gives that answer.
- Seen: A-2 is offered 2, and 0 as "also on A-1, 0 m". The fill exports `A-2,A-2,,2`, so A-1 has two
  neighbors with 2. Conflicts is 0, nothing warns, and the diagram draws A-1 and A-2 on one mast. The
  dialog does show a `tower` column, with names that the user never gave.

**2. An antenna with no tower joins a distant tower that has the same name as the antenna.**

- Input: `antenna,x,y,code,bearing,tower` / `1011,0,0,5,0,101` / `1012,0,0,,120,101` /
  `101,40000,0,5,,`, with no lists. Cells and sites that are both numbered can meet like this.
- Right: antenna 101 stands alone, 40 km from tower 101, and there's no conflict. By README.md its
  position gives its tower, and otherwise only the lists make neighbors. Naming it 102 gives that.
- Seen: a collision of 1011 and 101, and a confusion at 1012. With 101's code left blank, a fill of
  tower 101 fills it too, and exports `101,101,,1`. TICKET.md says that a fill changes only the blanks
  of its own tower.

**3. A tower's cell that has only a no-break space isn't taken for empty.**

- Input: `antenna,x,y,code,tower` / `A,0,0,1,␣` / `B,40000,0,1,␣` / `T-1,900,0,2,T` / `T-2,900,0,2,␣`,
  with no lists. Each `␣` is U+00A0, as an empty cell of a table on a web page often is.
- Right: one collision, of T-1 and T-2, which stand at one position. The cells look empty, and truly
  empty ones give that answer.
- Seen: that collision is missed. The page lists a collision of A and B, which are 40 km apart, and a
  confusion at T-2. Nothing says why.

### For the owner to decide

Each of these follows README.md, and each could hurt a user. I saw them all.

- **A list that's added under a table of handovers is lost.** A new tower has no handovers yet, so an
  engineer may well add its list by hand. Take `antenna,x,y,code` / `A,0,0,0` / `B,1000,0,1` /
  `C,2000,0,2` / `N,500,500,`, the pool 0-2, and the lists `ID,Source,Target,Attempts` / `1,A,B,40` /
  `2,N,C,12` / `N: A, B`. The last line makes no link and no error, and a fill gives N the 0 that A
  has. `N: A, B, C` would link B to C. The dialog only says that ID and Attempts aren't used. The same
  line stops the paste if Source is the first column. Should it always?
- **A layer that's mistyped, or a stand-in, hides every conflict.** With A on `L800` and its blank
  neighbor N on `L 800` or `?`, a fill gives N A's code, with no warning. So it does with `1300` and
  `1300.0`. The only sign is the extra layer's name. `?` means a blank in the code's column.
- **`layer` wins over `earfcn`.** Two neighbors with the layers `Macro` and `Small` and one EARFCN are
  given one code. The dialog says that `earfcn` isn't used.
- **A fill can take the code that a later row's sector needs.** With `A8-1,0,0,0,0,A,L800` /
  `A18-2,0,0,,120,A,L1800` / `A18-1,0,0,,0,A,L1800`, A18-2 takes 0, so A18-1 gets 1, though other
  codes were free. The message names A18-1. Bearings of 90 and 90.5 get different codes with no message.
- **A wrapped list loses links.** `N: A` / `B, C` is read as two lists with no error, and N is offered
  B's code and C's.
- **An extra column of numbers becomes links,** if antennas are numbered. `Source,Target` / `1,2,3`
  links 1 to 3, and reports a collision if they share a code.
- **A tower named `N/A`** makes a collision of two antennas that are 40 km apart.
- **Another tab's change empties this tab's Undo,** without a word. So if one tab pastes over a plan,
  and the other then changes a code, neither can get that plan back. README.md doesn't mention this.

### What held

- 110 random networks agreed with a separate model on the best five offers, fills, the message about
  sectors, the warning by layer, the count of conflicts and the export. They had up to three layers,
  outside antennas, reserved codes, odd names, three separators and three forms of list. They were
  reloaded after each fill, and half went through Edit data first.
- Clicks on badges, double clicks, Add tower, Undo of a paste, Ctrl+Z in the dialog, two tabs, full
  storage, a save cut short, files in three encodings, names like formulas, and a phone's screen.
- With 9,216 antennas, no step took four seconds, even with every code 0 or with degrees under `x`
  and `y`. A save with 363 antennas on one tower opened in a second, where README.md says 20.

## 2027-01-09, a second look, of a4a75c0

I tried the built page in Chromium, mainly where the review above didn't: crowded diagrams, headings,
the pool's fields and larger pastes. I found five bugs, all smaller than those above. The window was
1440 by 900, and a slash separates lines.

### Bugs, worst first

**1. One tower's badge covers another's, and a click on it selects the hidden antenna.**

- Input: `antenna,x,y,code,bearing,tower` / `A-1,0,0,1,50,A` / `A-2,0,0,2,90,A` / `B-1,1000,0,3,270,B` /
  `B-2,1000,0,4,310,B` / `C,6000,0,2,0,C`, with the list `A-2: C`. Without zooming, click the middle of
  the badge that shows 3.
- Right: B-1 is selected, since that's its badge. Or A and B are dots, as README.md says of a tower
  with no room for its badges.
- Seen: A-2 is selected, so the next code that's clicked goes to the wrong tower. Before the click,
  A-2's red badge is almost wholly under B-1's white one. Ordinary bearings do it too. Ten by ten
  towers, 1 km apart, each with three antennas on each of 0, 120 and 240 and no layers, open with 180
  such pairs.

**2. If antennas stand a few meters apart and name no towers, Add tower guesses no neighbors, and the
dots can hardly be clicked.**

- Input: 20 by 20 sites, 1 km apart, under `antenna,x,y,code,bearing`. Each has three antennas, at x,
  x + 2 and x + 4, as a survey of a roof gives them. Click a dot. Then add a tower among the sites.
- Right: the click selects an antenna, as the caption says it will, and the new tower lists those
  around it. With each site's antennas at one position, both happen, and it gets 10 links.
- Seen: of nine clicks within a pixel of a dot's middle, eight did nothing. The new tower has no lists,
  though the dialog's title asks for its guessed neighbors to be checked. No patches can be seen.
  Assign does warn that no list links the tower.

**3. Positions that are headed as feet can be read as meters.**

- Input: `antenna,X (ftUS),Y (ftUS),code` / `A,0,0,0` / `N,1000,0,`, with the pool 0-0. `ftUS` is the
  usual label of American state plane grids. `usft`, `US-ft` and `ft.` are accepted too.
- Right: the paste stops, as it does for `X (ft)`. README.md says that another usual unit is refused.
- Seen: no word about units, and N is offered 0 at "1.00 km", where A is 305 m away. The ranking's
  order is right, but every distance is 3.28 times too long.

**4. `0.0` and `-0.0` are two positions.**

- Input: `antenna,lat,lon,code` / `A,51.5,0.0,1` / `B,51.5,-0.0,1`, with no lists. Rounding can write
  that for a site on the Greenwich meridian, so it's rare.
- Right: a collision, since an antenna with no tower is on the tower at its exact position.
- Seen: no conflict. Edit data then shows both at `51.5,0`, on two towers.

**5. A large tower that's selected near the diagram's edge is left without its name.**

- Input: four by four towers, 1 km apart, with 12 antennas each and no layers. Drag the diagram until a
  tower's center is 53 pixels above the bottom. Select one of its antennas under Find.
- Right: README.md says that the selected tower always has its badges and its name.
- Seen: the view doesn't move, and the name is wholly below the window.

### For the owner to decide

Each of these follows README.md, and each could hurt a user. I saw them all.

- **Reserved codes with a thousands comma aren't reserved.** `1,000-1,003` is read as 1, 0-1 and 3,
  with no error. With the pool 1000-1007, a fill then exports 1000. A position with such a comma is
  refused.
- **A planned code follows its name into another network.** Add a tower to the example and fill it.
  Then paste `antenna,lat,lon,code` / `New-1,40.7,-74,` / `A,40.71,-74,100`. "Keep 1 planned change" is
  already ticked, so New-1 is exported with the code that was chosen in the made-up town, an ocean
  away. Add tower and the dialog's sample both use that name. The example's pool and reserved codes
  come along too.
- **`site name` wins over `site id`.** Sites 101 and 202, both named Water Tower and 90 km apart, become
  one tower. They get false conflicts, and one fill covers both. The dialog only says that `site id`
  isn't used. Should a tower that's kilometers wide get a warning?
- **`code` wins over `pci`.** With `cell,code,x,y,pci` / `A,101,0,0,0` / `N,,1000,0,` and `N: A`, a fill
  gives N the PCI that A has. The dialog says that `pci` isn't used.
- **A column that's headed `Source` may mean where a link came from.** `Cell,Neighbor,Source` /
  `N,A,ANR` / `N,B,Manual` asks to keep ANR and Manual, and N then has no links. `Resource` counts as
  a source too. The dialog says that Cell isn't used, and Assign warns.
- **A `-` that pads a list is kept as an outside antenna,** along with the real ones. It then makes a
  confusion of any two padded rows that share a code, 40 km apart in my case. The dialog names only the
  first four unknown names, so it may never mention this one.
- **Where spaces separate the cells, a name with a space can shift a row.** Under `antenna x y code`,
  the new antenna `Mill 1 500 400` is read as Mill, at 1 and 500, with the code 400.
- **A file that's cut short in its last code is accepted,** since a row may leave off its last cells.
  `B,1000,0,1`, among rows of six cells, gives B the code 1.

### What held

- 1,260 random steps, in pairs of tabs, gave no panic, and each pair ended with the same counts. They
  pasted 156 networks, with antennas at the poles, on the date line, centimeters apart and at the
  grid's limits. They mixed in Undo, Redo, Add tower and every panel.
- With 30,000 antennas, or a table of 270,000 handovers, no step took seven seconds.
- Going back to the page after another tab had changed the plan, and a tab that couldn't save while
  another did. Neither lost work.
- Escape pressed again and again in the dialog, double clicks under Find and Conflicts, Add tower by
  touch, Undo with Find sorted by layer, and scrolling through 405 conflicts with long names.
- Pasting from the clipboard, and names and towers with colons, quotes, tabs and unusual spaces, through
  Edit data and a reload.
