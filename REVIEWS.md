# Reviews

## 2027-01-09, of e342da0
Two bugs, both seen from C with a release build. Qualities are °C, µg/L of silt and µg/L of oxygen.
Unless a case says otherwise, the limits are 10,000 µg/L of silt, 5,000 µg/L of oxygen and 2 to 18 °C,
and the demand is 3,000 L/s. Silt settles 150 mm a day, and the bed uses 900 mg/m² of oxygen a day. The
air is at 16 °C with full humidity and cloud, and there's no sun, wind or rain.

### Bug 1: an outlook holds water back for clearness, by giving the flow to a gate that goes dry
Both lakes have straight sides, 1 km² of area and a crest at 30 m. Each has one shift, with no flows given.

**With no other release.** The bands are (8, 3,000, 9,000) up to 19 m and (16, 5,000, 9,000) up to
20 m. The gates are at 5 m, 19.93 m and 19.999 m, and pass 2,000, 3,000 and 3,000 L/s. The shift has
12 hours.

| Flows | Litres in all | Acceptable hours | Least in an hour | Most silt |
|-|-:|-:|-:|-:|
| Ordinary advice, as own flows: (2,000, 1,000, 0) | 108,000,000 | 6 | 7,200,000 | 3,667 |
| Suggested: (2,000, 0, 1,000) | 86,400,000 | 0 | 7,200,000 | 3,001 |

The third gate has the same water as the second, and delivers nothing at all.

**With an outlet** at 1 m that takes 20,000 L/s. The bands are (8, 3,000, 9,000) up to 19.7 m and
(16, 4,000, 9,000) up to 20 m. The gates are at 19.5 m and 19.99 m, and each passes 3,000 L/s. The
shift has 8 hours.

| Flows | Litres in all | Acceptable hours | Least in an hour | Most silt |
|-|-:|-:|-:|-:|
| Ordinary advice, as own flows: (3,000, 0) | 68,000,000 | 6 | 0 | 3,735 |
| Suggested: (750, 2,250) | 26,200,000 | 0 | 0 | 3,730 |

The upper gate is the muddier one, and is dry within the first hour.

**The right answer** in each is the ordinary advice, or flows that deliver as much. TICKET.md and
NOTES.md both say that an outlook never holds water back for clearness. This isn't the rationing that
README.md warns of, since the worst hour gets no more water. Nor is it a choice of the better water
between gates that run dry, since the chosen gate's water is no better. The shift does say that it's
short, but nothing shows that the suggestion is what made its first six hours so.

In generated lakes with every gate within 0.7 m of the surface, the suggestion lost over a fifth of
ordinary advice's water, with no gain in the worst hour, in 1,069 of 17,852 shifts with an outlet and 4
of 23,259 without. Those counts include the first question below.

### Bug 2: in a deep lake, a small flood reaches the dam days early
The contours are (0 m, 0 m²) and (300 m, 20 km²), with one band of (6, 2,000, 9,000) up to 270 m, which
is 2,430,000 million litres. The air is at 6 °C. In each hourly step, a river brings 100,000 L/s of
(6, 700,000, 10,000). It's 300 m wide, and enters 25 km away.

After the first step, `approaches` says that the mud will reach the dam in 82 hours. **That's the right
answer,** by rule 9 in NOTES.md: river water never arrives early while it and all that set out after it
fit in half of the lake, and in 82 hours this river brings 1.2% of it. **It arrives in 23 hours,** when
the river has brought 0.36%. With a crest at 200 m, water up to 180 m and 300,000 L/s, it's due in 57
hours and arrives in 25, at 1.7%. The water at 5 m then has 24,358 µg/L of silt.

`approaches` shows 56,423 million litres for the first hour's 360 million, so the rule only holds if
lake water counts as river water. Neither NOTES.md nor the header says that it does, and README.md
didn't.

### For the owner to decide
1. **Between gates that all run dry, should an outlook prefer the one that lasts?** NOTES.md says that
   it goes by quality. In bug 1's lake with the outlet, give the upper band 2,990 µg/L. To save 10 µg/L,
   the outlook takes everything from the upper gate, and delivers 10 million litres with no acceptable
   hour. The lower gate would deliver 68 million, with six.
2. **Should a margin keep flows that break rule 4, 10 or 11?** This is the open question in NOTES.md.
   With a margin of 500, flows at 10,001 µg/L are given up for 9,999. With 5,000, flows at 23,000 are
   given up for 20,500. The ticket's three conditions would keep both. Moving the gates seems the safer.
3. **Should acceptable present flows be kept when the search finds no acceptable blend?** Today the
   operator can be told to leave them for a blend that misses a limit, if that's clearer by more than the
   margin. With a margin of 100, it happened in 123 of 57,059 requests. All had four or more gates, and
   limits that left no room.
4. **May steps of under an hour hurry river water?** A river's water is gathered for an hour, and then
   travels as one. In the sample valley, half an hour of 3,000 L/s was due in 347 hours. After half an
   hour of flood it was due in 64, and came then. Rule 9 doesn't allow for that.

The owner has already accepted the gaps under "Limits that a trainer should allow for" in README.md. I
saw a daily step overturn a `layered` lake with no warning, the water above a bed of mud turn over with
no overturn reported, and steps of a second lose a drizzle on one hectare.

### What else was tried, and held
- 32,000 lakes with numbers from the ends of every range, through steps, profiles, advice, present flows
  and outlooks. None panicked, and no round of those calls took over 2 s.
- 57,000 requests built around a known blend, at two to eight gates. With two or three gates, the advice
  was always the clearest of all acceptable blends. No blend was overlooked with 0.1 mg/L and 0.1 °C of
  room. Wherever the advice was acceptable, present flows were kept just as the ticket says.
- 100,000 outlooks, against ordinary advice and each gate alone. Rule 16 always held. No gate alone gave
  more in the worst hour, or showed that the silt limit or the allowance had been missed.
- Three days of flood in steps of 1, 10, 60, 600 and 3,600 seconds, which gave much the same profile.
- A fortnight's outlook for 12 gates and three rivers in 180 m of water, with limits that can't be kept.
  It took 3 to 6 s, in shifts of 1, 12 and 336 hours.
