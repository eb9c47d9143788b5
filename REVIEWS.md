# Reviews

## 2027-01-09, of cdfdc27

I tried the built page in Chromium, and found three bugs. All are about an antenna whose row names no
tower. Below, a slash separates lines.

### Bugs, worst first

**1. Correcting a position under Edit data hides a conflict, if the paste named no towers.**

- Input: paste `antenna,x,y,code` / `A-1,1000,0,0` / `A-2,100,0,` / `B,2000,0,1` / `C,3000,0,2`, with
  the lists `A-1: C` / `A-2: B` and the pool 0-2. Under Edit data, correct A-2's `100` to `1000`,
  change nothing else, and use the network. Then fill.
- Right: no code is free for A-2. README.md says that an antenna with no tower is on the tower at its
  exact position, so A-2 is now A-1's neighbor, and two hops from C. Pasting the corrected rows afresh
  gives that answer.
- Seen: A-2 is offered 2, and 0 as "also on A-1, 0 m". The fill exports `A-2,A-2,,2`, so A-1 has two
  neighbors with 2. Conflicts is 0, nothing warns, and the diagram draws A-1 and A-2 on one mast. The
  dialog does show a `tower` column, with names that the user never gave.

**2. An antenna with no tower joins a distant tower that has the same name as the antenna.**

- Input: `antenna,x,y,code,bearing,tower` / `1011,0,0,5,0,101` / `1012,0,0,,120,101` /
  `101,40000,0,5,,`, with no lists. Cells and sites that are both numbered can meet like this.
- Right: antenna 101 stands alone, 40 km from tower 101, and there's no conflict. By README.md its
  position gives its tower, and otherwise only the lists make neighbors. Naming it 102 gives that.
- Seen: a collision of 1011 and 101, and a confusion at 1012. With 101's code left blank, a fill of
  tower 101 fills it too, and exports `101,101,,1`. TICKET.md says that a fill changes only the blanks
  of its own tower.

**3. A tower's cell that has only a no-break space isn't taken for empty.**

- Input: `antenna,x,y,code,tower` / `A,0,0,1,␣` / `B,40000,0,1,␣` / `T-1,900,0,2,T` / `T-2,900,0,2,␣`,
  with no lists. Each `␣` is U+00A0, as an empty cell of a table on a web page often is.
- Right: one collision, of T-1 and T-2, which stand at one position. The cells look empty, and truly
  empty ones give that answer.
- Seen: that collision is missed. The page lists a collision of A and B, which are 40 km apart, and a
  confusion at T-2. Nothing says why.

### For the owner to decide

Each of these follows README.md, and each could hurt a user. I saw them all.

- **A list that's added under a table of handovers is lost.** A new tower has no handovers yet, so an
  engineer may well add its list by hand. Take `antenna,x,y,code` / `A,0,0,0` / `B,1000,0,1` /
  `C,2000,0,2` / `N,500,500,`, the pool 0-2, and the lists `ID,Source,Target,Attempts` / `1,A,B,40` /
  `2,N,C,12` / `N: A, B`. The last line makes no link and no error, and a fill gives N the 0 that A
  has. `N: A, B, C` would link B to C. The dialog only says that ID and Attempts aren't used. The same
  line stops the paste if Source is the first column. Should it always?
- **A layer that's mistyped, or a stand-in, hides every conflict.** With A on `L800` and its blank
  neighbor N on `L 800` or `?`, a fill gives N A's code, with no warning. So it does with `1300` and
  `1300.0`. The only sign is the extra layer's name. `?` means a blank in the code's column.
- **`layer` wins over `earfcn`.** Two neighbors with the layers `Macro` and `Small` and one EARFCN are
  given one code. The dialog says that `earfcn` isn't used.
- **A fill can take the code that a later row's sector needs.** With `A8-1,0,0,0,0,A,L800` /
  `A18-2,0,0,,120,A,L1800` / `A18-1,0,0,,0,A,L1800`, A18-2 takes 0, so A18-1 gets 1, though other
  codes were free. The message names A18-1. Bearings of 90 and 90.5 get different codes with no message.
- **A wrapped list loses links.** `N: A` / `B, C` is read as two lists with no error, and N is offered
  B's code and C's.
- **An extra column of numbers becomes links,** if antennas are numbered. `Source,Target` / `1,2,3`
  links 1 to 3, and reports a collision if they share a code.
- **A tower named `N/A`** makes a collision of two antennas that are 40 km apart.
- **Another tab's change empties this tab's Undo,** without a word. So if one tab pastes over a plan,
  and the other then changes a code, neither can get that plan back. README.md doesn't mention this.

### What held

- 110 random networks agreed with a separate model on the best five offers, fills, the message about
  sectors, the warning by layer, the count of conflicts and the export. They had up to three layers,
  outside antennas, reserved codes, odd names, three separators and three forms of list. They were
  reloaded after each fill, and half went through Edit data first.
- Clicks on badges, double clicks, Add tower, Undo of a paste, Ctrl+Z in the dialog, two tabs, full
  storage, a save cut short, files in three encodings, names like formulas, and a phone's screen.
- With 9,216 antennas, no step took four seconds, even with every code 0 or with degrees under `x`
  and `y`. A save with 363 antennas on one tower opened in a second, where README.md says 20.
