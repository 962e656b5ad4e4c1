#!/usr/bin/env python3
"""Checks that closing stalls gives the same layout as deleting them, where the search works hard."""
import random

from program import placements, run, write_market


def check(stall_count, seed):
    """The stalls are in rows of ten, which are joined unless the seed is a multiple of three."""
    rng = random.Random(seed)
    stalls, vendors = range(stall_count), range(stall_count * 5 // 4)
    closed = rng.sample(stalls, 1 + rng.randrange(stall_count // 8))
    details = [
        f"p{rng.randrange(20)},{3 if v % 5 else 6},{int(rng.random() < 0.25)},,{rng.randrange(30)}"
        for v in vendors
    ]
    prefers = [rng.sample(stalls, rng.randrange(4)) for _ in vendors]
    links = "joins,neighbors" if seed % 3 else "neighbors,joins"

    def layout(deleted):
        def names(listed):
            return ";".join(f"S{s}" for s in listed if s not in deleted)

        write_market(
            [
                f"S{s},3,{int(s % 10 < 3)},,{names([s - 1] if s % 10 else [])},,{int(s in closed)}"
                for s in stalls if s not in deleted
            ],
            [f"V{v},{details[v]},{names(prefers[v])}" for v in vendors],
            [f"p{p},p{p + 1}" for p in range(0, 20, 2)],
            last_stall_columns=f"{links},closed",
        )
        return placements(run())

    expected = layout(deleted=closed)
    assert expected and layout(deleted=[]) == expected, f"{stall_count} stalls, seed {seed}"


for seed in range(30):
    check(40, seed)
for seed in range(3):
    check(100, seed)
