# Reviews

## 2027-01-09, of e342da0
Two bugs, both seen from C with a release build. Qualities are °C, µg/L of silt and µg/L of oxygen.
Unless a case says otherwise, the limits are 10,000 µg/L of silt, 5,000 µg/L of oxygen and 2 to 18 °C,
and the demand is 3,000 L/s. Silt settles 150 mm a day, and the bed uses 900 mg/m² of oxygen a day. The
air is at 16 °C with full humidity and cloud, and there's no sun, wind or rain.

### Bug 1: an outlook holds water back for clearness, by giving the flow to a gate that goes dry
Both lakes have straight sides, 1 km² of area and a crest at 30 m. Each has one shift, with no flows given.

**With no other release.** The bands are (8, 3,000, 9,000) up to 19 m and (16, 5,000, 9,000) up to
20 m. The gates are at 5 m, 19.93 m and 19.999 m, and pass 2,000, 3,000 and 3,000 L/s. The shift has
12 hours.

| Flows | Litres in all | Acceptable hours | Least in an hour | Most silt |
|-|-:|-:|-:|-:|
| Ordinary advice, as own flows: (2,000, 1,000, 0) | 108,000,000 | 6 | 7,200,000 | 3,667 |
| Suggested: (2,000, 0, 1,000) | 86,400,000 | 0 | 7,200,000 | 3,001 |

The third gate has the same water as the second, and delivers nothing at all.

**With an outlet** at 1 m that takes 20,000 L/s. The bands are (8, 3,000, 9,000) up to 19.7 m and
(16, 4,000, 9,000) up to 20 m. The gates are at 19.5 m and 19.99 m, and each passes 3,000 L/s. The
shift has 8 hours.

| Flows | Litres in all | Acceptable hours | Least in an hour | Most silt |
|-|-:|-:|-:|-:|
| Ordinary advice, as own flows: (3,000, 0) | 68,000,000 | 6 | 0 | 3,735 |
| Suggested: (750, 2,250) | 26,200,000 | 0 | 0 | 3,730 |

The upper gate is the muddier one, and is dry within the first hour.

**The right answer** in each is the ordinary advice, or flows that deliver as much. TICKET.md and
NOTES.md both say that an outlook never holds water back for clearness. This isn't the rationing that
README.md warns of, since the worst hour gets no more water. Nor is it a choice of the better water
between gates that run dry, since the chosen gate's water is no better. The shift does say that it's
short, but nothing shows that the suggestion is what made its first six hours so.

In generated lakes with every gate within 0.7 m of the surface, the suggestion lost over a fifth of
ordinary advice's water, with no gain in the worst hour, in 1,069 of 17,852 shifts with an outlet and 4
of 23,259 without. Those counts include the first question below.

### Bug 2: in a deep lake, a small flood reaches the dam days early
The contours are (0 m, 0 m²) and (300 m, 20 km²), with one band of (6, 2,000, 9,000) up to 270 m, which
is 2,430,000 million litres. The air is at 6 °C. In each hourly step, a river brings 100,000 L/s of
(6, 700,000, 10,000). It's 300 m wide, and enters 25 km away.

After the first step, `approaches` says that the mud will reach the dam in 82 hours. **That's the right
answer,** by rule 9 in NOTES.md: river water never arrives early while it and all that set out after it
fit in half of the lake, and in 82 hours this river brings 1.2% of it. **It arrives in 23 hours,** when
the river has brought 0.36%. With a crest at 200 m, water up to 180 m and 300,000 L/s, it's due in 57
hours and arrives in 25, at 1.7%. The water at 5 m then has 24,358 µg/L of silt.

`approaches` shows 56,423 million litres for the first hour's 360 million, so the rule only holds if
lake water counts as river water. Neither NOTES.md nor the header says that it does, and README.md
didn't.

### For the owner to decide
1. **Between gates that all run dry, should an outlook prefer the one that lasts?** NOTES.md says that
   it goes by quality. In bug 1's lake with the outlet, give the upper band 2,990 µg/L. To save 10 µg/L,
   the outlook takes everything from the upper gate, and delivers 10 million litres with no acceptable
   hour. The lower gate would deliver 68 million, with six.
2. **Should a margin keep flows that break rule 4, 10 or 11?** This is the open question in NOTES.md.
   With a margin of 500, flows at 10,001 µg/L are given up for 9,999. With 5,000, flows at 23,000 are
   given up for 20,500. The ticket's three conditions would keep both. Moving the gates seems the safer.
3. **Should acceptable present flows be kept when the search finds no acceptable blend?** Today the
   operator can be told to leave them for a blend that misses a limit, if that's clearer by more than the
   margin. With a margin of 100, it happened in 123 of 57,059 requests. All had four or more gates, and
   limits that left no room.
4. **May steps of under an hour hurry river water?** A river's water is gathered for an hour, and then
   travels as one. In the sample valley, half an hour of 3,000 L/s was due in 347 hours. After half an
   hour of flood it was due in 64, and came then. Rule 9 doesn't allow for that.

The owner has already accepted the gaps under "Limits that a trainer should allow for" in README.md. I
saw a daily step overturn a `layered` lake with no warning, the water above a bed of mud turn over with
no overturn reported, and steps of a second lose a drizzle on one hectare.

### What else was tried, and held
- 32,000 lakes with numbers from the ends of every range, through steps, profiles, advice, present flows
  and outlooks. None panicked, and no round of those calls took over 2 s.
- 57,000 requests built around a known blend, at two to eight gates. With two or three gates, the advice
  was always the clearest of all acceptable blends. No blend was overlooked with 0.1 mg/L and 0.1 °C of
  room. Wherever the advice was acceptable, present flows were kept just as the ticket says.
- 100,000 outlooks, against ordinary advice and each gate alone. Rule 16 always held. No gate alone gave
  more in the worst hour, or showed that the silt limit or the allowance had been missed.
- Three days of flood in steps of 1, 10, 60, 600 and 3,600 seconds, which gave much the same profile.
- A fortnight's outlook for 12 gates and three rivers in 180 m of water, with limits that can't be kept.
  It took 3 to 6 s, in shifts of 1, 12 and 336 hours.

## 2027-01-09, of 8e52e9c
This one looked where the last didn't: at what a step delivers after advice, at overturns in deep
lakes, and at whole years. Two more bugs, both seen from C with a release build. The units, limits,
demand, silt, bed and weather are those of the review above, unless a case says otherwise.

### Bug 3: a gate delivers mud for days, while the advice and the profile call its water clear
The lake has straight sides, 1 km² of area and a crest at 30 m. The bands are (8, 3,000, 9,000) up to
10 m and (16, 5,000, 9,000) up to 20 m. The gates are at 10 m and 18 m, and each passes 3,000 L/s. A
river brings 2,500 L/s of (13, 200,000, 9,000). It's 100 m wide, and enters 2 km away. For 96 hours,
ask for advice, and then take an hour's step with its flows.

| Hour | Advice, always acceptable | Silt that it shows | Silt delivered | Muddiest layer afterward |
|-:|-|-:|-:|-:|
| 15 | (3,000, 0) | 3,206 | 4,058 | 4,949 |
| 16 | (3,000, 0) | 3,219 | 147,131 | 4,959 |
| 48 | (3,000, 0) | 3,641 | 147,253 | 5,495 |
| 96 | (3,000, 0) | 4,213 | 147,455 | 5,913 |

**For 81 hours on end, acceptable advice delivers nearly 15 times the silt limit,** and the upper gate
is clear throughout. An outlook with own flows of (3,000, 0) says that those 81 hours are too muddy,
and also that neither gate ever gets muddy.

**The right answer** is that, once the mud has arrived, the gate's water shows it and the advice moves
to the upper gate. SPEC.md and rule 5 say that a blend which misses a limit says so. NOTES.md allows
advice to ignore mud that's still on its way, which covers hour 16 but not the 80 that follow. Steps of
a minute, with the same hourly advice, never deliver an hour over the limit:

| Step | Hours over the limit after acceptable advice | Mean silt delivered in 96 hours |
|-|-:|-:|
| 3,600 s | 81 | 124,901 |
| 1,800 s | 22 | 22,058 |
| 600 s | 13 | 9,501 |
| 60 s | 0 | 4,811 |

It depends on the gate's height. At 9.9 m there are 40 such hours, at 9 m there are 9, and at 9.5, 9.8
or 10.1 m there are none. It's rarer in smoothly layered water. Of 1,000 generated fortnights in the
sample valley with a muddy river, 3 had six or more hours on end that were a fifth over the limit, with
up to 83,759 µg/L. The sample year has no such hour. Each step's report is true, and an outlook's
suggested flows avoid the mud in the case above.

### Bug 4: a deep lake reports its overturn days early, and the real one then comes with no warning
The contours are (0 m, 0 m²) and (150 m, 15 km²). The bands are (5, 3,000, 1,000) up to 125 m and
(11, 2,000, 9,000) up to 145 m. Every hourly step has air at 0 °C, 80% humidity, 60% cloud, 50 W/m² of
sun and a wind of 2 m/s. Nothing flows in or out.

| Hour | What it says | Oxygen at 60 m | Oxygen at 135 m |
|-:|-|-:|-:|
| 424 | `overturn_near` | 838 | 9,116 |
| 1,018 | `overturned`, and `mixed` from then on | 629 | 7,054 |
| 1,161 | Nothing | 4,287 | 4,287 |

At hour 1,018, all the water up to 98 m still has under 1,000 µg/L of oxygen, and that's 46% of the
lake. Advice for gates at 60 m and 135 m stays acceptable for six more days. Then the lake really turns
over, and both gates fall under the oxygen limit, with no warning up and no overturn reported.

**The right answer** is to keep the warning up until about hour 1,161, and to report the overturn then.
SPEC.md asks for warnings of a full overturn, and the header says that `overturned` means that the water
"became the same from top to bottom". The program does follow the 0.005 kg/m³ in NOTES.md, so that rule
is in question too. But this is neither of the cases that README.md warns of: the lake was `layered`,
it has no bed of mud, and its overturn is full.

In steady cold weather, the report was 11 to 172 hours early in 15 of 16 such lakes of 100 to 300 m,
and in none of four of 60 m. In gusty years it's rarer: 1 of 18 overturns at 100 m or more left a
quarter of the lake unmixed, and none of 4,298 in shallower lakes did.

### What else was tried, and held
- 160 lakes of 4 to 300 m, each for 430 days of gusty weather in hourly steps. The warning was up before
  each of the 4,316 reported overturns.
- The sample year with fixed flows, in steps of 120, 600, 2,400 and 3,600 seconds. The profiles were
  much the same, and it overturned on the same day.
- 3,000 floods of an hour, in lakes of 20 to 100 m. Each arrived in the hour that `approaches` gave. In
  91, the muddiest layer was then over 3 m from the height that it had first given.
- 15,000 new lakes whose two deep bands differ only in oxygen. Each band was at its height.
- 9,000 requests built around a known blend, at 12, 24 and 64 gates. None was overlooked with 0.1 mg/L
  and 0.1 °C of room, and none took over 41 ms. With no room, 165 of 4,500 were, and listing the gates in
  another order changed the silt by up to 1,950 µg/L.
- A week's outlook from every tenth day of the sample year, in shifts of 1 to 168 hours, took 0.6 s at
  most. River water on its way slows it. After a year of 20 slow rivers, a week with eight gates took
  9 s if they enter up to 150 km away, and 68 s if up to 1,000 km.
- The C tests and README.md's examples under valgrind, which found nothing. Four threads that stepped
  their own lakes, and asked a shared one for advice and outlooks, got what one thread did.
