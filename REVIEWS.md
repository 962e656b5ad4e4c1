# Reviews

## 2027-01-06, after the `closed` column
Two bugs, both in product names outside English. None was found in the search or in closed stalls.

### What was tried
All of it went through the built program.
- 40,000 drawn markets of 3 to 8 stalls, with ties, joins, rings and closed stalls, against a
  separate brute-force check of the hard rules, rule 4, and the vendors whom each reason blames.
  Closing stalls always gave the same layout as deleting them.
- 2,000 such markets of 12 to 35 stalls, with all the checks that need no brute force.
- 504 markets of 20 to 100 joined stalls, built to have room for everyone. Nobody was refused a place
  or a choice. About 60 more, of 30 to 2,000 stalls, were timed.
- By hand: empty files, a file pasted twice, a file in the wrong role, pipes, a full disk, byte-order
  marks, line endings, other encodings, stray quotes, odd and huge numbers, control characters,
  names in several scripts, and every stall closed.

### Bugs
Both use an empty file of competing products, and these stalls:

    stall,frontage,power,water,neighbors
    A,3,,,B
    B,3,,,
    C,3,,,

**1. Two sellers of one product are put side by side if one writes it with a Turkish capital.**

    vendor,sells,frontage,power,water,seniority,prefers
    Al,İçecek,3,,,2,
    Bo,içecek,3,,,1,

- Right: Al in A and Bo in C, as when both write `içecek` (drinks). `İ` is the capital of that `i`.
  NOTES.md compares products without regard to case, and SPEC.md keeps competitors apart.
- Seen: Al in A and Bo next door in B, with no warning and exit code 0. The Sells column shows
  `i̇çecek` and `içecek`. `BALIK` and `balık` (fish) are put side by side too.

**2. A product's spelling is changed when it's printed.** This one doesn't affect the layout.

    vendor,sells,frontage,power,water,seniority,prefers
    Al,Süßwaren,3,,,2,
    Bo,καφές,3,,,1,

- Right: `süßwaren` and `καφές`. NOTES.md says that products are printed in lower case, and `ß` and
  `ς` already are.
- Seen: `süsswaren` and `καφέσ`, though a Greek word can't end in `σ`. Warnings do it too: an unsold
  `Klöße` in the third file gives `no vendor sells "klösse"`, which isn't in that file.

### For the owner to decide
Each was seen, and could hurt a user. README.md or NOTES.md names all but the last two.
- **A misspelled heading gives out a closed stall.** With `yes` under `Closed?`, the stall went to a
  vendor with no warning. The last ticket accepted this.
- **A vendor's misspelled product puts competitors side by side** with no warning, as with `cofee`
  and `coffee`. So does a difference that's hard to see: `kid's toys` and `kid’s toys`.
- **A list that runs into your own column is dropped.** `Bo,y,3,,,1,A,B` under `…,prefers,notes`
  loses the choice of B with no warning.
- **The search limit costs places and choices in small, crowded markets.** Of the 2,000 with 12 to 35
  stalls, 242 reached it. They had at most 12 products, and half had neighbors outside their rows.
  Of 85 that were run again with the stall file's rows reversed, 25 gave someone a different place
  or choice, the smallest with 17 stalls. In each, the most senior vendor affected was told of the
  limit. README.md calls such a miss rare.
- **A large market with joins can take minutes.** With 200 stalls of mixed widths and hookups in rows
  of ten, and 210 vendors of whom a fifth were wide, one market took 20 seconds and another 130. In
  the second, 54 of the 57 who waited were told only that room "might be possible".
- **A senior can lose a choice for a junior who needs no power.** In README.md's example, Al is
  refused B for Bo's sake, though Al in B leaves A for Cy. SPEC.md's only exception is for power.
  This came up in about 3% of the 40,000 small markets.
- **A vendor can wait while stalls are empty:** one who needs water when a senior prefers the only
  tap, one who needs four stalls, and one who needs power and water that are in two joined stalls.
- **Ditto marks typed in a text editor lose a vendor.** If two rows in a row have just `"` under
  `notes`, the second vendor is neither placed nor waiting, with no warning. It's valid CSV for a
  note of two lines, and a spreadsheet wouldn't save the marks that way.
- **A year under `seniority` reverses the ranking.** A vendor with `2020` goes ahead of one with
  `1998`, since more is senior.
