# Notes

## Open questions
SPEC.md is a brief, so these were decided here. The owner may want them otherwise.

- **Which limit gives way when no blend can meet them all?** The demand is supplied first. Then the
  blend keeps to the silt limit, then to oxygen, then to temperature. It says what it misses.
- **What are the quality limits?** The most silt, the least oxygen and a range of temperatures. The
  caller gives them with each request.
- **Is a gate exactly at the surface dry?** Yes, since there's no water above it to draw.

## Rules that must always hold
1. After each step, no layer lies above a lighter one.
2. Splitting or merging layers never makes or loses a litre of water or a milligram of silt.
3. Every litre and milligram that comes or goes in a step is in that step's report.
4. A gate above the surface is never suggested, and no gate is asked for more than it can pass.
5. A blend that misses a quality limit, or falls short of the demand, says so.
6. A bad number from the trainer is refused by name, and leaves the reservoir as it was.
