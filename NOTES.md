# Notes

## Open questions about the spec
None.

## Rules that must always hold
1. Every stall of my pitch is mine alone. Together they're wide enough, and have the power and water
   that I need.
2. No stall of mine is ever next to, or joined to, a stall of a competitor's, whichever of README.md's
   separators and capitals are typed.
3. I get my preferences ahead of vendors who are junior to me, unless those who are guaranteed a
   place couldn't then all be fitted in. They need power, or else they'd have lost their place to a
   junior's guarantee when there was room for all. A guarantee holds against each of my choices, so
   that a lower one can't undo what a higher one was given up for. I give way at no other time.
4. If I need power, I'm never left waiting when the placed vendors who are senior to me could be
   rearranged to fit me in. So I never wait for a junior's sake, even one who needs power too.
5. If I'm left out or miss my first choice, I'm told why, and the reason is true.
6. The same files always give the same layout.
7. A line of competing products that names only one always gets a warning.
8. Nothing that the manager types in the stall or vendor file is ignored, unless it's invisible or
   under a heading of their own.
9. I never get more stalls than my width calls for, and those I get are joined in one row: at most
   three, with no single stall or smaller joined pair among them that's wide enough.
10. I'm never given a closed stall, alone or as part of a pitch.

Rules 3 and 4 hold as far as the search limit allows. README.md describes that, and says exactly who
is guaranteed a place.

## Other rules that a user would notice
- Two vendors of the same product compete, even if no line says so.
- When there aren't enough places, they go by seniority. Needing power doesn't by itself put a vendor
  ahead in the queue.
- A senior vendor doesn't give up a preference for a vendor who needs water or a wide pitch, even if
  that leaves a stall empty. Rule 3 has the one case in which saving room for power protects such a
  vendor too.
- A stall that's given up for power goes to the vendor who needs power. Say that Al prefers the only
  stall with power and water, Bo needs its water and Cy, the most junior, needs its power. Al takes a
  plain stall, Cy gets that one, and Bo waits, as Bo would have if Al had kept it. Likewise, a vendor
  who needs power and would be placed if nobody had a preference keeps that place against a senior
  who doesn't need power, if there's no room for both.
- A senior keeps a choice if two who need power are after the same room, even if more vendors would
  fit without it. Say that Al's choice shuts out Bo, which frees a stall for Cy, who needs power. Cy
  then leaves no room for Di, a junior competitor who needs power too. Al keeps the choice, since Di
  loses to Cy by seniority.
- A choice that strands a vendor who needs power is refused, even if fewer vendors are then placed.
  Say that Al's choice would strand Cy, who would also wait if Al had no preference. Al is refused
  and Cy is placed, even if two others then wait, one of them senior to Cy.
- A vendor's product that's in no competing group gets no warning, even if it's misspelled.
- Names of stalls, vendors, products and columns are compared without regard to case, to invisible
  characters, to spaces at either end, or to the number and kind of spaces between words. A dot
  above an `i` or an `I` doesn't count, even if it's typed as a character of its own.
- A product is printed without its invisible characters, and with one space between words. A capital
  `Σ` at the end of a word becomes `ς`.
- Every column has to be there once, in any order, though `joins` and `closed` may be left out. Blank
  rows are ignored, and any other row needs as many cells as the heading. A heading or a cell is blank
  if it has only spaces and invisible characters.
- Of the cells that hold something under a blank heading, the mistake names the leftmost in the
  first such row, counting columns from 1. If that row also has the wrong number of cells, it says
  that instead.
- An item that's repeated in a list counts once.
- `y`, `true` and `1` also mean yes, and `n`, `false` and `0` mean no.
- A repeated stall or vendor, a stall that's its own neighbor or is joined to itself, and a neighbor,
  join or preference that names no stall are mistakes. Only one mistake is reported, and no layout is
  printed.
- A stall that's joined to more than two others is reported on the first such stall's own line, and
  only if no row of the stall file has another mistake. A join that both stalls list counts once,
  and so does one with a closed stall, so that reopening a stall never brings up a mistake.
- Joins may form a ring. In a ring of three, every two of the stalls are a joined pair.
- On a line of competing products, a repeated product counts once, and blank cells don't count.
- The warnings about lines with one product come first, in the file's order. Then each product that
  nobody sells gets one warning, even if it was also alone on a line. If a file has a mistake, there
  are no warnings.
- Competing isn't transitive: `coffee,tea` and `tea,juice` let coffee stand next to juice.
- The last tie-break settles powered stalls and then stalls for one vendor before the next. So a senior
  gets one plain stall and not two, even if that puts a junior in a powered stall.
- The assignment is in the stall file's order. The missed choices and the waiting list are by rank.
- A placed vendor gets a reason for each choice above the one that they got. A waiting vendor gets
  one reason, for having no stall at all.
- A pitch is written in the stall file's order, as in `A3+A4`. Pitches are listed by first stall and
  then by the next, and one is closed if any of its stalls is, or else taken if any is.
- If a chosen stall is free and clear of competitors, and seniors block only the rest of every pitch
  around it, the reason is "would cost Al a place or a choice".
- A closed choice keeps its number. A vendor who prefers `A2;A3` while A2 is closed gets "choice 2",
  and is told "Choice 1: A2 is closed."
- A chosen stall that's closed "is closed", whatever else it lacks. An open one "is in no open pitch
  with" the vendor's needs if some pitches around it would meet them, but those are all closed.
- A chosen stall that has a join, is too narrow alone and is in no pitch that meets the vendor's needs
  "is in no pitch with" those needs. Any other unsuitable choice is told what that stall lacks.
- A waiting vendor's reason names the closed stalls or pitches that would have met their needs, as in
  "is taken (A1) or closed (A2)". "No stall has" means none at all, open or closed.
- A waiting vendor's reason says "pitch" for "stall" if they're too wide for some stall with a join.
