# Notes

## Open questions about the spec
- **Do two vendors of the same product compete if the manager doesn't say so?** We assume that
  they do, since a forgotten line shouldn't put two honey sellers side by side.
- **Who gets a place when there aren't enough?** The spec only ranks preferences. We give places by
  seniority too, so needing power doesn't by itself put a vendor ahead in the queue.
- **Does a senior vendor give up a preference for a vendor who needs water or a wide stall?** The
  spec makes an exception only for power, so they don't, even if that leaves a stall empty. Rule 3
  has the one case in which saving room for power protects such a vendor too.
- **What if the exception for power and seniority contradict each other?** Say that Al prefers the
  only stall with power and water, Bo needs its water and Cy, the most junior, needs its power. Al
  would strand Cy, so Al takes a plain stall. We give the stall to Cy, for whom it was given up, and
  Bo waits, as Bo would have if Al had kept it. Likewise, a vendor who needs power and would be
  placed if nobody had a preference keeps that place against a senior who doesn't need power, if
  there's no room for both.
- **Should a senior give up a choice so that more vendors fit, if two who need power are after the
  same room?** Say that Al's choice shuts out Bo, which frees a stall for Cy, who needs power. Cy then
  leaves no room for Di, a junior competitor who needs power too. Without Al's choice, Bo and Di would
  be placed, and Cy would wait. We let Al keep it, since Di loses to Cy by seniority.
- **Should a choice that's refused still change who is placed?** Say that Al's choice would strand
  Cy, who needs power, but Cy would also wait if Al had no preference. We refuse the choice and place
  Cy, even if two others then wait, one of them senior to Cy. The alternative is to let Al have it,
  since it isn't Al's choice that keeps Cy out.
- **Should a product that's in no competing group get a warning?** We give none, since most such
  products are fine. So a vendor whose row says `cofee` can be put beside one who sells `coffee`.

## Rules that must always hold
1. My stall is mine alone, is wide enough, and has the power and water that I need.
2. I'm never next to a competitor.
3. I get my preferences ahead of vendors who are junior to me, unless those who are guaranteed a
   place couldn't then all be fitted in. They need power, or else they'd have lost their place to a
   junior's guarantee when there was room for all. A guarantee holds against each of my choices, so
   that a lower one can't undo what a higher one was given up for. I give way at no other time.
4. If I need power, I'm never left waiting when the placed vendors who are senior to me could be
   rearranged to fit me in. So I never wait for a junior's sake, even one who needs power too.
5. If I'm left out or miss my first choice, I'm told why, and the reason is true.
6. The same files always give the same layout.
7. A line of competing products that names only one always gets a warning.
8. Nothing that the manager types in the stall or vendor file is ignored, unless it's under a heading
   of their own.

Rules 3 and 4 hold as far as the search limit allows. README.md describes that, and says exactly who
is guaranteed a place.

## Other rules that a user would notice
- Names of stalls, vendors, products and columns are compared without regard to case, to invisible
  characters, to spaces at either end, or to the number and kind of spaces between words. Products
  are printed in lower case.
- Every column has to be there once, in any order. Blank rows are ignored, and any other row needs
  as many cells as the heading. A heading or a cell is blank if it has only spaces and invisible
  characters.
- Of the cells that hold something under a blank heading, the mistake names the leftmost in the
  first such row, counting columns from 1. If that row also has the wrong number of cells, it says
  that instead.
- A list in a cell may be separated by semicolons, commas or line breaks, so a stall's name can't
  contain one. An item that's repeated counts once.
- `y`, `true` and `1` also mean yes, and `n`, `false` and `0` mean no.
- A repeated stall or vendor, a stall that's its own neighbor, and a neighbor or preference that
  names no stall are mistakes. Only one mistake is reported, and no layout is printed.
- On a line of competing products, a repeated product counts once, and blank cells don't count.
- The warnings about lines with one product come first, in the file's order. Then each product that
  nobody sells gets one warning, even if it was also alone on a line. If a file has a mistake, there
  are no warnings.
- Competing isn't transitive: `coffee,tea` and `tea,juice` let coffee stand next to juice.
- The assignment is in the stall file's order. The missed choices and the waiting list are by rank.
- A placed vendor gets a reason for each choice above the one that they got. A waiting vendor gets
  one reason, for having no stall at all.
