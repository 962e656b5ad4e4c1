# Reviews

## 2027-01-06, after the `closed` column
Two bugs, both in product names outside English. None was found in the search or in closed stalls.

### What was tried
All of it went through the built program.
- 40,000 drawn markets of 3 to 8 stalls, with ties, joins, rings and closed stalls, against a
  separate brute-force check of the hard rules, rule 4, and the vendors whom each reason blames.
  Closing stalls always gave the same layout as deleting them.
- 2,000 such markets of 12 to 35 stalls, with all the checks that need no brute force.
- 504 markets of 20 to 100 joined stalls, built to have room for everyone. Nobody was refused a place
  or a choice. About 60 more, of 30 to 2,000 stalls, were timed.
- By hand: empty files, a file pasted twice, a file in the wrong role, pipes, a full disk, byte-order
  marks, line endings, other encodings, stray quotes, odd and huge numbers, control characters,
  names in several scripts, and every stall closed.

### Bugs
Both use an empty file of competing products, and these stalls:

    stall,frontage,power,water,neighbors
    A,3,,,B
    B,3,,,
    C,3,,,

**1. Two sellers of one product are put side by side if one writes it with a Turkish capital.**

    vendor,sells,frontage,power,water,seniority,prefers
    Al,İçecek,3,,,2,
    Bo,içecek,3,,,1,

- Right: Al in A and Bo in C, as when both write `içecek` (drinks). `İ` is the capital of that `i`.
  NOTES.md compares products without regard to case, and SPEC.md keeps competitors apart.
- Seen: Al in A and Bo next door in B, with no warning and exit code 0. The Sells column shows
  `i̇çecek` and `içecek`. `BALIK` and `balık` (fish) are put side by side too.

**2. A product's spelling is changed when it's printed.** This one doesn't affect the layout.

    vendor,sells,frontage,power,water,seniority,prefers
    Al,Süßwaren,3,,,2,
    Bo,καφές,3,,,1,

- Right: `süßwaren` and `καφές`. NOTES.md says that products are printed in lower case, and `ß` and
  `ς` already are.
- Seen: `süsswaren` and `καφέσ`, though a Greek word can't end in `σ`. Warnings do it too: an unsold
  `Klöße` in the third file gives `no vendor sells "klösse"`, which isn't in that file.

### For the owner to decide
Each was seen, and could hurt a user. README.md or NOTES.md names all but the last two.
- **A misspelled heading gives out a closed stall.** With `yes` under `Closed?`, the stall went to a
  vendor with no warning. The last ticket accepted this.
- **A vendor's misspelled product puts competitors side by side** with no warning, as with `cofee`
  and `coffee`. So does a difference that's hard to see: `kid's toys` and `kid’s toys`.
- **A list that runs into your own column is dropped.** `Bo,y,3,,,1,A,B` under `…,prefers,notes`
  loses the choice of B with no warning.
- **The search limit costs places and choices in small, crowded markets.** Of the 2,000 with 12 to 35
  stalls, 242 reached it. They had at most 12 products, and half had neighbors outside their rows.
  Of 85 that were run again with the stall file's rows reversed, 25 gave someone a different place
  or choice, the smallest with 17 stalls. In each, the most senior vendor affected was told of the
  limit. README.md calls such a miss rare.
- **A large market with joins can take minutes.** With 200 stalls of mixed widths and hookups in rows
  of ten, and 210 vendors of whom a fifth were wide, one market took 20 seconds and another 130. In
  the second, 54 of the 57 who waited were told only that room "might be possible".
- **A senior can lose a choice for a junior who needs no power.** In README.md's example, Al is
  refused B for Bo's sake, though Al in B leaves A for Cy. SPEC.md's only exception is for power.
  This came up in about 3% of the 40,000 small markets.
- **A vendor can wait while stalls are empty:** one who needs water when a senior prefers the only
  tap, one who needs four stalls, and one who needs power and water that are in two joined stalls.
- **Ditto marks typed in a text editor lose a vendor.** If two rows in a row have just `"` under
  `notes`, the second vendor is neither placed nor waiting, with no warning. It's valid CSV for a
  note of two lines, and a spreadsheet wouldn't save the marks that way.
- **A year under `seniority` reverses the ranking.** A vendor with `2020` goes ahead of one with
  `1998`, since more is senior.

## 2027-01-07, a second look at the same program
Two more bugs: one in reading lists, and one in speed. The two above are still there. No layout was
found to be wrong unless a search had reached its limit.

### What was tried
All of it went through the built program. The drawn markets had vendors with several products,
competing lines that overlap or come in pairs, facing rows, rings, closed stalls, up to three vendors
for each stall, and vendors who rank every stall.
- 22,800 markets of 8 to 18 stalls, against a separate exact solver for "How it decides": who is
  placed, which choice they get, and the last tie-break, with and without joins.
- 7,400 markets of 8 to 45 stalls, for panics, for the hard rules, and for pitches that someone could
  simply walk into. There were no faults, and the slowest took 21 seconds.
- 744 markets of 30 to 100 stalls, each written in two ways that should give the same places and
  choices. About 50 more, of 60 to 500 stalls, were timed with and without wide vendors.
- By hand: other scripts' punctuation, lists written as prose, tabs and line breaks in cells, numbers
  as stall names, vendors named `(empty)`, a file cut short, a link, and the report fed back in.

### Bugs
**1. Competitors are put side by side if a list has a Chinese or Arabic comma or semicolon.**
Use the stalls A, B and C of the review above, an empty file of competing products, and these vendors:

    vendor,sells,frontage,power,water,seniority,prefers
    Al,咖啡，茶,3,,,2,
    Bo,咖啡,3,,,1,

- Right: Al in A and Bo in C, as with `咖啡;茶`, or else a mistake on Al's line. Both sell 咖啡
  (coffee). NOTES.md lets commas and semicolons separate a list, and `，` is what the comma key types
  in Chinese.
- Seen: Al in A and Bo next door in B, with no warning and exit code 0. The Sells column shows
  `咖啡，茶`, so it looks as if both products were understood.
- The same happens with `；`, with the list comma `、`, and with the Arabic `،` and `؛`. Under
  `prefers`, `，` is refused, and in the third file it gets a warning. Under `sells` it's silent.

**2. One wide vendor turns a tenth of a second into two minutes.** This writes 500 equal stalls in rows
of ten, 701 vendors, and ten groups of competing products, listed pair by pair. Nobody needs a hookup.

    def write(name, lines): open(name, "w").write("\n".join(lines) + "\n")
    write("stalls.csv", ["stall,frontage,power,water,neighbors,joins"]
        + [f"S{s},3,,,," + (f"S{s - 1}" if s % 10 else "") for s in range(500)])
    write("vendors.csv", ["vendor,sells,frontage,power,water,seniority,prefers", "Rugs,rugs,6,,,9,S0"]
        + [f"V{v},p{v % 100},3,,,1," for v in range(700)])
    write("competing.csv", [f"p{a},p{b}" for a in range(100) for b in range(a) if a // 10 == b // 10])

- Right: an answer in seconds. Rugs is the most senior and can only have S0+S1, and the rest fill the
  market in order. With those two written as one stall of 6, and the other joins as neighbors, the
  program gives the same waiting list in 0.1 seconds. It takes 0.2 if Rugs needs only 3.
- Seen: the right waiting list, after 118 seconds. With 200 stalls and 281 vendors it took 7.
- Unlike the slow market in the review above, this one isn't hard, and no reason mentions the search
  limit. README.md gives about 10 seconds for 500 joined stalls with many more wide vendors.

### For the owner to decide
Each was seen. README.md or NOTES.md gives the rule behind each, but a user could still be hurt.
- **The search limit can strand a vendor who needs power in a market of just 13 stalls.** There, the
  search gave up within a fifth of a second, and a junior was placed instead. The vendor was told of
  the limit. A scratch copy with a higher limit placed them in about the same time. In all, 16 of the
  22,800 small markets had a wrong place or choice, and each of those reports mentioned the limit.
- **Such misses aren't rare in ordinary markets.** The 744 had equal stalls in rows of ten, power at
  three in each row, 15 to 40 products in groups of five, and one wide vendor. Writing that vendor's
  pitch as one stall changed someone's place or choice in 15 of 188 with 30 stalls, and in 54 of 177
  with 100. README.md says "rare".
- **The last tie-break can be missed with no word of it.** In 3 of the 22,800, the smallest with 13
  stalls, a vendor who needs no power had a powered stall that the tie-break should have spared them.
  README.md says that this search gives up silently.
- **A wide vendor can't ask for a pair of stalls.** With A2, A3 and A4 joined and free, one who needs
  two and prefers `A3;A4` gets A2+A3 as "choice 1", and A4 stays empty. `A3+A4`, as the report writes
  it, is refused as no such stall.
- **Products written as prose put competitors side by side** with no warning. A seller of `coffee` was
  put next to `bread, cakes and coffee`, and one of `tea` next to `coffee/tea`. So was a seller of
  `ice cream` next to one whose cell has a line break between the two words.
