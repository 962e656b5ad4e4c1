# Notes

## Open questions about the spec
- **Do two vendors of the same product compete if the manager doesn't say so?** We assume that
  they do, since a forgotten line shouldn't put two honey sellers side by side.
- **Who gets a place when there aren't enough?** The spec only ranks preferences. We give places by
  seniority too, so needing power doesn't by itself put a vendor ahead in the queue.
- **Does a senior vendor give up a preference for a vendor who needs water or a wide stall?** The
  spec makes an exception only for power, so they don't, even if that leaves a stall empty.

## Rules that must always hold
1. My stall is mine alone, is wide enough, and has the power and water that I need.
2. I'm never next to a competitor.
3. I get my preferences ahead of vendors who are junior to me, unless that would strand a vendor who
   needs power.
4. If I need power, I'm never left waiting when the placed vendors could be rearranged to fit me in.
5. If I'm left out or miss my first choice, I'm told why, and the reason is true.
6. The same files always give the same layout.
