# Notes

## Rules that must always hold
1. Every stall of my pitch is mine alone. Together they're wide enough, and have the power and water
   that I need.
2. No stall of mine is ever next to, or joined to, a stall of a competitor's, whichever of README.md's
   separators and capitals are typed.
3. I get my preferences ahead of vendors who are junior to me, unless those who are guaranteed a
   place couldn't then all be fitted in. They need power, or else they'd have lost their place to a
   junior's guarantee when there was room for all. A guarantee holds against each of my choices, so
   that a lower one can't undo what a higher one was given up for. I give way at no other time.
4. If I need power, I'm never left waiting when the placed vendors who are senior to me could be
   rearranged to fit me in. So I never wait for a junior's sake, even one who needs power too.
5. If I'm left out or miss my first choice, I'm told why, and the reason is true.
6. The same files always give the same layout.
7. A line of competing products that names only one always gets a warning.
8. Nothing that the manager types in the stall or vendor file is ignored, unless it's invisible or
   under a heading of their own.
9. I never get more stalls than my width calls for, and those I get are joined in one row: at most
   three, with no single stall or smaller joined pair among them that's wide enough.
10. I'm never given a closed stall, alone or as part of a pitch.

Rules 3 and 4 hold as far as the search limit allows. README.md describes that, and says exactly who
is guaranteed a place.

## Other rules that a user would notice
### Who gets what
- Needing power doesn't by itself put a vendor ahead in the queue. Nor does a senior give up a choice
  for a vendor who needs water or a wide pitch, even if that leaves a stall empty, except as rule 3 says.
- A place that's saved for power goes to the vendor who needs power, even if a senior who needs none
  then waits, and even if fewer vendors are placed in all. Say that Al prefers the only stall with power
  and water, Bo needs its water and Cy, the most junior, needs its power. Al takes a plain stall, Cy gets
  that one, and Bo waits, as Bo would have if Al had kept it.
- A senior keeps a choice if two who need power are after the same room, even if more vendors would
  fit without it. Say that Al's choice shuts out Bo, which frees a stall for Cy, who needs power. Cy
  then leaves no room for Di, a junior competitor who needs power too. Al keeps the choice, since Di
  loses to Cy by seniority.
- The last tie-break, for fewer powered stalls and then fewer stalls, settles both for one vendor before
  the next. So a senior gets one plain stall and not two, even if that puts a junior in a powered stall.
- Competing isn't transitive: `coffee,tea` and `tea,juice` let coffee stand next to juice.
- Joins may form a ring. In a ring of three, every two of the stalls are a joined pair.

### Reading the files
- Headings are compared as the names of stalls, vendors and products are. In all of them, spaces at
  either end don't count, nor does the number or kind of spaces between words, nor a dot above an `i` or
  an `I` that's typed as a character of its own. A product is printed with one space between words and
  no invisible characters, and a capital `Σ` at the end of a word becomes `ς`.
- Each column is there once, in any order. A heading is blank when a cell would be. Blank rows are
  ignored, and any other row needs as many cells as the heading.
- An item that's repeated in a list, or on a line of competing products, counts once. Blank cells on
  such a line don't count.
- `y`, `true` and `1` also mean yes, and `n`, `false` and `0` mean no.

### Mistakes and warnings
- A repeated stall or vendor, a stall that's its own neighbor or is joined to itself, and a neighbor,
  join or preference that names no stall are mistakes. Only one mistake is reported, with no layout and
  no warnings.
- Of the cells that hold something under a blank heading, the mistake names the leftmost in the
  first such row, counting columns from 1. If that row also has the wrong number of cells, it says
  that instead.
- A stall that's joined to more than two others is reported on the first such stall's own line, and
  only if no row of the stall file has another mistake. A join that both stalls list counts once,
  and so does one with a closed stall, so that reopening a stall never brings up a mistake.
- The warnings about lines with one product come first, in the file's order. Then each product that
  nobody sells gets one warning, even if it was also alone on a line.

### The report
- The assignment is in the stall file's order, and so are the stalls of a pitch. Pitches are listed by
  first stall and then by the next. The missed choices and the waiting list are by rank.
- A placed vendor gets a reason for each choice above the one that they got. A waiting vendor gets
  one reason, for having no stall at all. It says "pitch" for "stall" if they're too wide for some stall
  with a join.
- If a chosen stall is free and clear of competitors, and seniors block only the rest of every pitch
  around it, the reason is "would cost Al a place or a choice".
- An open choice that doesn't suit the vendor is told what that stall lacks, unless it has a join and is
  too narrow alone. Then it "is in no pitch with" their needs, or "is in no open pitch with" them if only
  closed pitches around it would do.
- Closed stalls still count in the reasons. A closed choice keeps its number and "is closed", whatever
  else it lacks, so a vendor who prefers `A2;A3` is told "Choice 1: A2 is closed." and gets "choice 2". A
  waiting vendor's reason names the closed stalls or pitches that would have met their needs, as in "is
  taken (A1) or closed (A2)", and "No stall has" means none at all, open or closed. There, a pitch is
  closed if any of its stalls is, or else taken if any is.
