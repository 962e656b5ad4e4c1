# Market Stall Allocator

This command lays out market day for the manager of a street market. It gives each vendor a stall
with the width, power and water that they need, serves senior vendors first, keeps competitors apart,
and saves powered stalls for those who need them. It prints who goes where and who has to wait, with a
reason for everyone who was left out or missed a first choice.

## Laying out a market day
Save three files from a spreadsheet, as comma-separated UTF-8. The first describes the stalls, as
example/stalls.csv does:

```
stall,frontage,power,water,neighbors
A1,3,yes,yes,A2
A2,3,yes,no,A1;A3
A3,3,no,no,A2;A4
A4,4.5,no,no,A3
B1,3,no,yes,B2
B2,3,no,no,B1;B3
B3,2,no,no,B2
```

The second lists the vendors, as example/vendors.csv does:

```
vendor,sells,frontage,power,water,seniority,prefers
Hill Farm,vegetables;eggs,4,no,no,14,A4
Rosa's Bakery,bread,3,no,no,11,A2;B2
Bean There,coffee,3,yes,yes,8,A1
Green Acre,vegetables,3,no,no,6,A3;B1
Cake Box,cakes,2,no,no,4,B3
Crepe Cart,crepes,3,yes,no,2,
Leaf & Pot,tea,3,yes,no,1.5,A2
Rug World,rugs,6,no,no,1,
```

The third says which products compete, as example/competing.csv does:

```
coffee,tea
bread,cakes
```

From this folder, build the program once, and then give it the three files in that order:

    stet release -o out/stalls
    out/stalls example/stalls.csv example/vendors.csv example/competing.csv

```
STALL ASSIGNMENT (6 of 8 placed)
Stall  Vendor         Sells             Got
A1     Bean There     coffee            choice 1
A2     Crepe Cart     crepes            no preference
A3     Cake Box       cakes             none of their choices
A4     Hill Farm      vegetables, eggs  choice 1
B1     Green Acre     vegetables        choice 2
B2     Rosa's Bakery  bread             choice 2
B3     (empty)

MISSED FIRST CHOICES
Rosa's Bakery has B2
  Choice 1: A2 would strand Bean There or Crepe Cart (needs power).
Green Acre has B1
  Choice 1: A3 is next to a competitor, Hill Farm (more senior).
Cake Box has A3
  Choice 1: B3 is next to a competitor, Rosa's Bakery (more senior).

WAITING LIST
1. Leaf & Pot
  Every stall with a frontage of 3 and power is taken (A1 and A2).
  Making room would cost Bean There (more senior) a place or a choice.
2. Rug World
  No stall has a frontage of 6.
```

It exits with 0 once it has printed a layout, even if some vendors wait. It exits with 1 for a
mistake in a file, which it names by line, with 2 for a wrong command line or a file that can't be
read, and with 3 if the output couldn't be written.

## What goes in the files
| File | Column | Holds |
|-|-|-|
| Stalls | `stall` | its name |
| | `frontage` | its width along the aisle, in any one unit, with up to two decimals |
| | `power`, `water` | `yes` if it has the hookup, and otherwise `no` or nothing |
| | `neighbors` | the stalls beside it, as in `A1;A3`. It's enough for one of two to list the other |
| | `joins` | the stalls that it can be joined to along the aisle, written like `neighbors`. This column may be left out |
| | `closed` | `yes` if it can't be used today, and otherwise `no` or nothing. This column may be left out |
| Vendors | `vendor` | their name |
| | `sells` | one or more products, as in `vegetables;eggs` |
| | `frontage`, `power`, `water` | what they need |
| | `seniority` | years at the market, or any score in which more is senior |
| | `prefers` | stalls, best first, or nothing |

Each line of the third file is a group of products that all compete. That file has no heading, and may
be empty. Two vendors of the same product always compete.

Joined stalls are also neighbors, listed or not. Neighbors aren't thereby joined, since a gangway may
lie between. A stall can be joined to at most two others.

A closed stall goes to nobody, and vendors are placed as they would be in a market without it. It
leaves a gap, so the stalls on either side don't become neighbors, or joined. Its row is still checked
for mistakes, and any list in either file may still name it. The assignment shows it as `(closed)`, and
a vendor who misses it as a choice is told that it's closed.

You can add columns with headings of your own, such as `notes`, and they're ignored. So is a wholly
blank column. But anything in a column with no heading is a mistake, since it's probably a list that
ran into the next cell.

### Slips to watch for
These three get no warning:
- **A misspelled heading for `joins` or `closed`,** such as `close`, counts as a column of your own and
  is ignored. A stall that you meant to close can then be given out.
- **A vendor's misspelled product** counts as another product, so a seller of `cofee` can be put beside
  a seller of `coffee`.
- **Products that aren't written as a list,** such as `coffee/tea` or `cakes and coffee`, count as one
  product, whose seller can be put beside a seller of `coffee`.

Two slips in the third file do get a warning on standard error, which changes neither the layout nor
the exit code. One is a line that names only one product, as when `coffee` and `tea` are typed down a
column, since such a line has no effect. The other is a product that no vendor sells, in case it's
misspelled.

## How it decides
- A vendor gets a pitch: one stall, or two or three joined in a row. Its frontage is the sum, and it
  has power or water if any of its stalls does. Each of its stalls has a row in the assignment, and
  elsewhere it's written as `A3+A4`.
- Stalls are joined only for width, and never to reach a hookup. They aren't a pitch for a vendor if a
  single stall or a joined pair among them is wide enough.
- A choice is met by any pitch that includes that stall. The rest of the pitch isn't promised, and
  shifts to either side to give a junior a place or a choice.
- Vendors take turns by seniority, and a tie goes to whoever is listed first. Each gets a place if
  there's any way to fit them in, and then their best choice that costs no senior vendor a place or
  a choice. Those who didn't get a choice are moved around to make room.
- A choice gives way to juniors exactly when the vendors who are guaranteed a place couldn't all be
  fitted in with it. So does the place of a vendor who has no guarantee.
- Once places and choices are settled, each vendor by rank gets as few powered stalls as possible, and
  then as few stalls. That costs nobody a place or a choice.

Guarantees are how stalls are saved for power. A vendor gets one in three cases. The first is settled
before anyone's turn. The others come up at the vendor's own turn, and then the turns start again.
1. They need power, and would get a place if nobody had a preference.
2. They need power and would have to wait, but would fit if their placed seniors gave up their
   choices. If that leaves no room for the juniors who have guarantees, the senior vendor wins. The
   juniors' guarantees are then worked out again as in case 1, with this vendor and those seniors
   already in, and all guarantees of case 3 lapse until they come up again.
3. They don't need power and would have to wait only because of juniors' guarantees, but there's room
   for them, their placed seniors and those juniors if choices are given up.

A guarantee holds against every choice, and not only the one that led to it. Say that A has power,
B has power and water, and C has neither. Al prefers A and then B, Bo needs water, and Cy, the most
junior, needs power. With Al in A, Cy would take B from Bo, so Bo is guaranteed a place and Al gives
up A. Taking B would undo that, so Al gets C, and all three fit. If Al lists B first or alone, Al
gets it and Bo waits, since then Bo loses to a senior's choice and not to a guarantee.

## Fine points of spelling
In all three files, the items of a list are separated by a line break, by `;` or `,`, by the Chinese
`；`, `，` or `、`, or by the Arabic `؛` or `،`. Nothing else separates them, and a stall's name can't
contain one of these. Only the plain comma separates cells, so a cell that holds one, or a line break,
needs quotes, which a spreadsheet adds.

Capitals don't matter in any name. The files don't give a language, so `I`, `İ`, `i` and `ı` are one
letter. That makes `BALIK` and `balık` one product, but also `kır` and `kir`, and vendors or stalls whose
names differ only in that way are refused as repeats. Other accents count, so `cafe` isn't `café`.

Each product is printed as that vendor first spelled it, in lower case. Letters that are already lower
case stay, as in `süßwaren` and `καφές`. `İ` and `I` both become a plain `i`, so `BALIK` is printed as
`balik`, and one product can be printed differently for two vendors. A warning uses the third file's
spelling, in lower case too: that line's for a lone product, and the first for an unsold one.

Invisible characters, such as a pasted zero-width space, are ignored in a name, a yes, a no or a number.
A cell with only those and spaces is blank, so it means no, or is a mistake where a number is needed.

## When a market is too hard
Keeping competitors apart can take an enormous search, so each search has a fixed limit. A market of up
to 32 open stalls then gets about five seconds more in all, to try every arrangement. If a search still
gives up, a vendor can miss a place or a choice that was possible. They never miss a pitch that they
could simply walk into, because it's empty or held by juniors with no guarantee. Needs are still met,
and competitors are still apart.

A reason that rests on a search that gave up says so. Any search for a place or a choice can affect
the guarantees, so once one has given up, every reason that names a guaranteed vendor says so, as
does the reason for any vendor who needs power and waits for lack of room. A search for fewer powered
stalls, or fewer stalls, gives up silently, since it costs nobody a place or a choice.

### Measured figures
**No test in the project reproduces any figure in this section,** or the five seconds above. They come
from trials on drawn markets, and neither those markets nor the solver that judged them was kept. The
scripts in test/ run fewer markets of similar kinds, against the bounds that the last section gives.

- **Ordinary** markets have equal stalls, joined in rows of ten, with power at three in each row. There
  are five vendors for every four stalls, and 15 to 40 products in groups of five. One vendor, or a
  fifth of them, needs two stalls.
- **Crowded** markets have rows of 4 to 8 that face each other, most of them joined. There are 4 to 16
  products, in groups that overlap, and up to 15 more vendors than stalls. Up to three in ten are wide.

| Kind | Stalls | Markets | Reached the limit | Had a miss | Slowest |
|-|-|-:|-:|-:|-:|
| Crowded | 12 to 15 | 6,000 | 0 | 0 | 1 s |
| Crowded | 16 to 20 | 400 | 1 | at least 1 | 4 s |
| Crowded | 21 to 32 | 200 | 29 | at least 11 | 8 s |
| Crowded | 40 | 100 | 67 | at least 30 | 17 s |
| Ordinary | 30 | 400 | 3 | at least 1 | 5 s |
| Ordinary | 40 | 400 | 5 | none found | 1 s |
| Ordinary | 100 | 400 | 3 | none found | 1 s |

The first row was held against a separate exact solver. In the others, a miss was counted if reversing
the stall file's rows changed someone's place or choice, which shows that one of the two runs was wrong.
That can't find every miss.

Even 15 stalls can be too hard. Of 1,200 such markets with up to 60 vendors, whose products competed in
up to some 260 pairs drawn at random, 2 reached the limit. Six took over five seconds, and one took 30.

Most markets take under a second. With 500 joined stalls and up to 700 vendors, of whom one or a fifth
were wide, trials took 1 to 4 seconds, and one four times that size took 50. With only a few groups of
competitors, 100 stalls took up to 10 seconds, 200 up to 30, and 500 about a minute. Mixed widths and
hookups, with many wide vendors, are much harder. There, markets of 100 stalls often reach the limit,
and took up to about a minute. A harder one can take longer.

## What's proved, and what's only tested
### Checked on every run
A check that's proved to match these rules looks at every layout. If the search ever broke one, the
program would stop and print no layout.
- Every vendor is either placed or waiting, and no stall is shared.
- Each pitch has the frontage, power and water that its vendor needs.
- Each pitch is one joined row, with no more stalls than its vendor's width calls for.
- Nobody is given a closed stall, or one that's next to a competitor's.

### Proved
- The market is read from the three files that the command line names, each in its own role.
- A row that's accepted gives its stall or vendor the name, frontage, power, water and seniority that
  it states, and closes a stall exactly if it says so. No neighbor, join, preference or product in
  its lists is dropped. Where a yes or a no belongs, any other word is refused.
- A product counts as unsold exactly if it's in a competing group and no vendor lists it. Printing
  the warning is only tested.
- Ranking the vendors loses none, never puts one ahead of someone more senior, and keeps ties in
  their order.
- The report is made from a layout that obeys the rules above. Each stall's row names the vendor who
  was given it, or says that it's closed or empty.
- Everyone who waits has a line for their reason. Everyone who's placed has one for each choice above
  what they got.
- A run that reads a market and exits with 0 has printed that report on standard output, and nothing
  else.

The compiler also checks that turning the files' text into a report uses no clock or other outside
input, so that the same files give the same layout.

### Only tested
The check and the proofs leave out the following three jobs.

**Deciding who gets a place or a choice** includes serving seniors first and saving powered stalls.
- In 40,000 small markets, some with joins or closed stalls, the places and choices agree with a slow
  model of "How it decides" that tries every arrangement. Other tests judge the final layout alone, for
  who waits and whom a choice gives way for. In 10,000 with joins, nobody could have fewer powered
  stalls, or then fewer stalls, but at a senior's expense or by costing someone a place or a choice.
- When searches are made to give up early, no place or choice changes unless a reason says so. The
  other reasons stay true, and nobody misses a pitch that they could walk into. In over 500 markets,
  the search that tries every arrangement takes over, and agrees with the model.
- Closing stalls gives the same pitches as deleting them, in 10,000 small markets and 33 larger ones.
- Nobody is refused anything in 45 markets of 40 to 100 stalls that have room for every first choice.
- In 150 crowded markets of 12 to 15 stalls, no search for a place or a choice gives up, and reversing
  the stall file changes nobody's place or choice.
- In five markets of 100 to 500 stalls, the hard rules hold, two runs agree, and nobody goes without a
  stall that's empty or plainly a junior's. The rest of seniority and the reasons aren't checked there.
- Where a fifth of the vendors are wide, at most 3 of 60 markets with 40 stalls may reach the limit, and
  each of 6 with 100 has 20 seconds. Nine of 500 stalls with one wide vendor have 10 or 20 seconds each,
  and mustn't reach it.
- Only examples cover what happens to other guarantees when one is withdrawn.

**Reading the files** means accepting a good file, splitting it into rows, cells and lists, finding each
column, telling what's blank and which names are the same, keeping every row and the order of
preferences, and reading the competing products. The check can't see a slip there. If two spellings of
a product are read as two products, their sellers can end up side by side.
- Files that spell 6,000 markets in different ways read back the same. Separators, capitals and
  invisible characters are also tried one by one.
- In 120 markets, a word that's added to any cell but a heading changes the market or is refused,
  unless it's in a column of your own.
- The warnings are exactly right for 400 drawn files of competing products.
- Only examples cover the messages about mistakes, with their files and lines, and the exit codes.

**Wording the report** means what a reason says and whether it's true, the Sells and Got columns, how a
pitch is written, and putting the lines together. For 12,000 markets, each printed row and sentence is
read back and held against the market. Of those, 400 go through the whole command, and so does the
example above.
