# Market Stall Allocator

Lays out market day. It assigns vendors to stalls by frontage, utilities and seniority, keeps
competitors apart, and saves powered stalls for those who need them. It prints the assignment and a
waiting list, with a reason for everyone who was left out or missed a first choice.

    stet release -o out/stalls
    out/stalls example/stalls.csv example/vendors.csv example/competing.csv

```
STALL ASSIGNMENT (6 of 8 placed)
Stall  Vendor         Sells             Got
A1     Bean There     coffee            choice 1
A2     Crepe Cart     crepes            no preference
A3     Cake Box       cakes             none of their choices
A4     Hill Farm      vegetables, eggs  choice 1
B1     Green Acre     vegetables        choice 2
B2     Rosa's Bakery  bread             choice 2
B3     (empty)

MISSED FIRST CHOICES
Rosa's Bakery has B2
  Choice 1: A2 would strand Bean There or Crepe Cart (needs power).
Green Acre has B1
  Choice 1: A3 is next to a competitor, Hill Farm (more senior).
Cake Box has A3
  Choice 1: B3 is next to a competitor, Rosa's Bakery (more senior).

WAITING LIST
1. Leaf & Pot
  Every stall with a frontage of 3 and power is taken (A1 and A2).
  Making room would cost Bean There (more senior) a place or a choice.
2. Rug World
  No stall has a frontage of 6.
```

It exits with 0 once it has printed a layout, even if some vendors wait. It exits with 1 for a
mistake in a file, which it names by line, with 2 for a wrong command line or a file that can't be
read, and with 3 if the output couldn't be written.

## The files
All three are comma-separated UTF-8, as a spreadsheet saves them. example/ has one of each.

| File | Column | Holds |
|-|-|-|
| Stalls | `stall` | its name |
| | `frontage` | its width along the aisle, in any one unit, with up to two decimals |
| | `power`, `water` | `yes` if it has the hookup, and otherwise `no` or nothing |
| | `neighbors` | the stalls beside it, as in `A1;A3`. It's enough for one of two to list the other |
| | `joins` | the stalls that it can be joined to along the aisle, written like `neighbors`. This column may be left out |
| | `closed` | `yes` if it can't be used today, and otherwise `no` or nothing. This column may be left out |
| Vendors | `vendor` | their name |
| | `sells` | one or more products, as in `vegetables;eggs` |
| | `frontage`, `power`, `water` | what they need |
| | `seniority` | years at the market, or any score in which more is senior |
| | `prefers` | stalls, best first, or nothing |

In all three files, the items of a list are separated by a line break or by any of these, so a stall's
name can't contain one:

| | Semicolon | Comma | List comma |
|-|-|-|-|
| Plain | `;` | `,` | |
| Chinese | `；` | `，` | `、` |
| Arabic | `؛` | `،` | |

Only the plain comma separates cells, so a cell that holds one, or a line break, needs quotes, which a
spreadsheet adds. **Nothing else separates products.** `coffee/tea` and `cakes and coffee` are each one
product, whose seller can be put beside a seller of `coffee` with no warning.

Capitals don't matter in any name. The files don't give a language, so `I`, `İ`, `i` and `ı` are one
letter. That makes `BALIK` and `balık` one product, but also `kır` and `kir`, and vendors or stalls whose
names differ only in that way are refused as repeats. Other accents count, so `cafe` isn't `café`.

Each product is printed as that vendor first spelled it, in lower case. Letters that are already lower
case stay, as in `süßwaren` and `καφές`. `İ` and `I` both become a plain `i`, so `BALIK` is printed as
`balik`, and one product can be printed differently for two vendors. A warning uses the third file's
spelling, in lower case too: that line's for a lone product, and the first for an unsold one.

Invisible characters, such as a pasted zero-width space, are ignored in a name, a yes, a no or a number.
A cell with only those and spaces is blank, so it means no, or is a mistake where a number is needed.

Joined stalls are also neighbors, listed or not. Neighbors aren't thereby joined, since a gangway may
lie between. A stall can be joined to at most two others.

A closed stall goes to nobody, and vendors are placed as they would be in a market without it. It
leaves a gap, so the stalls on either side don't become neighbors, or joined. Its row is still checked
for mistakes, and any list in either file may still name it. The assignment shows it as `(closed)`, and
a vendor who misses it as a choice is told that it's closed.

You can add columns with headings of your own, such as `notes`, and they're ignored. So is a wholly
blank column. But anything in a column with no heading is a mistake, since it's probably a list that
ran into the next cell.

**Check the spelling of the headings `joins` and `closed`.** A misspelled one, such as `join` or
`close`, counts as your own, so its column is ignored with no warning. A stall that you meant to close
can then be given out.

Each line of the third file is a group of products that all compete, as in `coffee,tea`. It has no
heading, and may be empty. Two vendors of the same product always compete.

Two slips in that file get a warning on standard error, which changes neither the layout nor the exit
code. One is a line that names only one product, as when `coffee` and `tea` are typed down a column,
since such a line has no effect. The other is a product that no vendor sells, in case it's misspelled.

A vendor's misspelled product gets no warning, since that would be a guess. So a vendor whose row says
`cofee` can be put beside one who sells `coffee`.

## How it decides
- A vendor gets a pitch: one stall, or two or three joined in a row. Its frontage is the sum, and it
  has power or water if any of its stalls does. Each of its stalls has a row in the assignment, and
  elsewhere it's written as `A3+A4`.
- Stalls are joined only for width, and never to reach a hookup. They aren't a pitch for a vendor if a
  single stall or a joined pair among them is wide enough.
- A choice is met by any pitch that includes that stall. The rest of the pitch isn't promised, and
  shifts to either side to give a junior a place or a choice.
- Vendors take turns by seniority, and a tie goes to whoever is listed first. Each gets a place if
  there's any way to fit them in, and then their best choice that costs no senior vendor a place or
  a choice. Those who didn't get a choice are moved around to make room.
- A choice gives way to juniors exactly when the vendors who are guaranteed a place couldn't all be
  fitted in with it. So does the place of a vendor who has no guarantee.
- Once places and choices are settled, each vendor by rank gets as few powered stalls as possible, and
  then as few stalls. That costs nobody a place or a choice.

A vendor is guaranteed a place in three cases. The first is settled before anyone's turn. The others
come up at the vendor's own turn, and then the turns start again.
1. They need power, and would get a place if nobody had a preference.
2. They need power and would have to wait, but would fit if their placed seniors gave up their
   choices. If that leaves no room for the juniors who have guarantees, the senior vendor wins. The
   juniors' guarantees are then worked out again as in case 1, with this vendor and those seniors
   already in, and all guarantees of case 3 lapse until they come up again.
3. They don't need power and would have to wait only because of juniors' guarantees, but there's room
   for them, their placed seniors and those juniors if choices are given up.

A guarantee holds against every choice, and not only the one that led to it. Say that A has power,
B has power and water, and C has neither. Al prefers A and then B, Bo needs water, and Cy, the most
junior, needs power. With Al in A, Cy would take B from Bo, so Bo is guaranteed a place and Al gives
up A. Taking B would undo that, so Al gets C, and all three fit. If Al lists B first or alone, Al
gets it and Bo waits, since then Bo loses to a senior's choice and not to a guarantee.

Keeping competitors apart can take an enormous search, so each search has a fixed limit. A market of up
to 32 open stalls then gets about five seconds more in all, to try every arrangement. If a search still
gives up, a vendor can miss a place or a choice that was possible. They never miss a pitch that they
could simply walk into, because it's empty or held by juniors with no guarantee. Needs are still met,
and competitors are still apart.

A reason that rests on a search that gave up says so. Any search for a place or a choice can affect
the guarantees, so once one has given up, every reason that names a guaranteed vendor says so, as
does the reason for any vendor who needs power and waits for lack of room. A search for fewer powered
stalls, or fewer stalls, gives up silently, since it costs nobody a place or a choice.

### How often the limit costs a place or a choice
These figures are from drawn markets.
- **Ordinary** ones have equal stalls, joined in rows of ten, with power at three in each row. There are
  five vendors for every four stalls, and 15 to 40 products in groups of five. One vendor, or a fifth
  of them, needs two stalls.
- **Crowded** ones have rows of 4 to 8 that face each other, most of them joined. There are 4 to 16
  products, in groups that overlap, and up to 15 more vendors than stalls. Up to three in ten are wide.

| Kind | Stalls | Markets | Reached the limit | Had a miss | Slowest |
|-|-|-:|-:|-:|-:|
| Crowded | 12 to 15 | 6,000 | 0 | 0 | 1 s |
| Crowded | 16 to 20 | 400 | 1 | at least 1 | 4 s |
| Crowded | 21 to 32 | 200 | 29 | at least 11 | 8 s |
| Crowded | 40 | 100 | 67 | at least 30 | 17 s |
| Ordinary | 30 | 400 | 3 | at least 1 | 5 s |
| Ordinary | 40 | 400 | 5 | none found | 1 s |
| Ordinary | 100 | 400 | 3 | none found | 1 s |

The first row was held against a separate exact solver. In the others, a miss was counted if reversing
the stall file's rows changed someone's place or choice, which shows that one of the two runs was wrong.
That can't find every miss.

Even 15 stalls can be too hard. Of 1,200 such markets with up to 60 vendors, whose products competed in
up to some 260 pairs drawn at random, 2 reached the limit. Six took over five seconds, and one took 30.

### How long it takes
Most markets take under a second. With 500 joined stalls and up to 700 vendors, of whom one or a fifth
were wide, trials took 1 to 4 seconds, and one four times that size took 50. With only a few groups of
competitors, 100 stalls took up to 10 seconds, 200 up to 30, and 500 about a minute. Mixed widths and
hookups, with many wide vendors, are much harder. There, markets of 100 stalls often reach the limit,
and took up to about a minute. A harder one can take longer.

## What's proved, and what's tested
**Checked on every run,** by a check that's proved to match these rules. If the search ever broke one,
the program would stop and print no layout.
- Every vendor is either placed or waiting, and no stall is shared.
- Each pitch has the frontage, power and water that its vendor needs.
- Each pitch is one joined row, with no more stalls than its vendor's width calls for.
- Nobody is given a closed stall, or one that's next to a competitor's.

The check doesn't say who should get a place or a choice. Serving seniors first and saving powered
stalls are only tested.

**Proved:**
- The market is read from the three files that the command line names, each in its own role.
- A row that's accepted gives its stall or vendor the name, frontage, power, water and seniority that
  it states, and closes a stall exactly if it says so. No neighbor, join, preference or product in
  its lists is dropped. Where a yes or a no belongs, any other word is refused.
- A product counts as unsold exactly if it's in a competing group and no vendor lists it. Printing
  the warning is only tested.
- Ranking the vendors loses none, never puts one ahead of someone more senior, and keeps ties in
  their order.
- The report is made from a layout that obeys the rules above. Each stall's row names the vendor who
  was given it, or says that it's closed or empty.
- Everyone who waits has a line for their reason. Everyone who's placed has one for each choice above
  what they got.
- A run that reads a market and exits with 0 has printed that report on standard output, and nothing
  else.

The check and the proofs leave out the first steps and the last, which are only tested:
- **Reading the files.** That's accepting a good file, splitting it into rows, cells and lists, finding
  each column by its heading, telling what's invisible or blank and which names are the same, keeping
  every row and the order of preferences, and reading the competing products. The check can't see a slip
  there. If two spellings of a product are read as two products, their sellers can end up side by side.
- **Wording the report.** That's what a reason says and whether it's true, the Sells and Got columns,
  how a pitch is written, and putting all the rows and lines together.

The compiler also checks that turning the files' text into a report uses no clock or other outside
input, so that the same files give the same layout.

**Only tested,** by trying every arrangement of 40,000 small markets. A quarter are drawn with joins,
and another quarter with closed stalls, half of those with joins too:
- Who is placed, and which choice they get, agrees with a slow model of "How it decides".
- Judged by the final layout alone, nobody who needs power waits if they'd fit among their placed
  seniors. A choice only gives way for vendors who need power, or for one whom it or an earlier lost
  choice would have squeezed out.
- In the quarter with joins, nobody could have fewer powered stalls, or then fewer stalls, without
  costing anyone a place or a choice, or giving a senior more.
- When searches are made to give up early, no place or choice changes unless a reason says so, and
  the reasons that don't say so are still true. Nobody goes without a pitch that's empty, or held by
  juniors who can't have a guarantee against them.

**Only tested,** on over 500 small markets in which the usual search is made to give up: trying every
arrangement gives the slow model's places and choices, with true reasons. In 150 crowded markets of 12
to 15 stalls, no search for a place or a choice gives up, and reversing the stall file changes neither.

**Only tested,** on 10,000 small markets and 33 of 40 or 100 stalls: closing stalls gives every vendor
the same pitch as deleting them from both files.

**Only tested,** on 45 markets of 40 to 100 stalls that are built to have room for every vendor and
every first choice: nobody is refused either.

**Only tested,** from files to printed text: 6,000 markets read back the same from files that spell
them in different ways. For 12,000, each printed row and sentence is read back and held against the
market, and 400 of those go through the whole command.

**Only tested,** character by character: which punctuation marks, symbols and spaces separate a list,
that each letter makes the same name as its capital, how each is printed, and that no invisible
character changes a yes, a no or a number.

**Only tested,** for slips in the files: 400 drawn files of competing products get exactly the right
warnings, in order, and the same layout as without their lines of one product. In the stall and vendor
files of 120 markets, a word that's added to any cell below the heading, or in a blank row above it,
changes the market or is refused, unless it's under a heading of your own.

**Only tested,** by examples: the messages about mistakes, with their files and lines, the exit
codes, and what happens to other guarantees when one is withdrawn. Five markets of 100 to 500 stalls
go through the built program. That test checks the hard rules, that two runs agree, and that nobody
goes without a stall that's empty or plainly a junior's. It doesn't check the rest of seniority, or
the truth of the reasons. Markets with joins, in which a fifth of the vendors are wide, go through it
too: at most 3 of 60 with 40 stalls may reach the limit, and each of 6 with 100 has 20 seconds. Nine
of 500 stalls with one wide vendor have 10 or 20 seconds each, and mustn't reach it.
