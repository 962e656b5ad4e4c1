#!/usr/bin/env python3
"""Checks that no search gives up in crowded markets of 12 to 15 stalls, in rows that face each other."""
import random

from program import places_and_choices, run, write_market


def check(seed):
    """The rows are joined, and some vendors are wide, unless the seed is a multiple of five."""
    rng = random.Random(seed)
    stall_count, row_length = rng.randint(12, 15), rng.randint(4, 8)
    products = [f"p{p}" for p in range(rng.choice([4, 8, 10, 16]))]
    wide, powered, choosy = (0.2 if seed % 5 else 0), rng.choice([0, 0.3, 0.5]), rng.choice([0, 0.4])

    stalls = []
    for s in range(stall_count):
        facing = f"S{s - row_length}" if s // row_length % 2 else ""
        left = f"S{s - 1}" if s % row_length else ""
        stalls.append(f"S{s},3,{rng.randrange(2)},,{facing}{',' if wide else ';'}{left}{'' if wide else ','}")

    prefers = [
        rng.sample(range(stall_count), 2) if rng.random() < choosy else []
        for _ in range(rng.randint(stall_count - 2, stall_count + 6))
    ]
    vendors = [
        f"V{v},{';'.join(rng.sample(products, rng.choice([1, 1, 1, 2])))},"
        + f"{6 if rng.random() < wide else 3},{int(rng.random() < powered)},,1,"
        + ";".join(f"S{s}" for s in choices)
        for v, choices in enumerate(prefers)
    ]
    competing = [",".join(rng.sample(products, 2)) for _ in products[1:]]

    def answer_for(rows):
        write_market(rows, vendors, competing)
        report = run(timeout=20)
        assert "its limit" not in report, f"a search gave up, with seed {seed}"
        return places_and_choices(report)

    # There's only one right answer, so it can't depend on the order that the search meets stalls in.
    answer = answer_for(stalls)
    assert answer and answer == answer_for(stalls[::-1]), f"the order matters, with seed {seed}"


for seed in range(150):
    check(seed)
