# Layers in the Reservoir
After a storm, muddy river water can slide into a reservoir at one hidden depth, and reach an intake
days later. This library models that for a control room's trainer, and is written in Stet for a C
program to call. The trainer supplies the basin's shape, the weather, the rivers and the gates. The
library stacks the water in layers by density, and follows their warmth, silt and oxygen. It returns
depth profiles, warns of a full overturn, and suggests the clearest blend of gates, for now or for the
coming shifts.

## Run it
This program fills a lake, runs it for an hour, and asks which gates to open. Save it as example.c.

```c
#include <stdio.h>
#include "reservoir.h"

int main(void) {
  // Heights are in mm above the deepest point. A quality is millidegrees, and µg/L of silt and oxygen.
  reservoir_Contour contours[] = {{0, 0}, {30000, 2000000}};
  reservoir_Band bands[] = {{18000, {8000, 20000, 7000}}, {25000, {21000, 2000, 9000}}};
  reservoir_Setup setup = {.contours = {contours, 2}, .bands = {bands, 2}, .sediment = {150, 900}};
  reservoir_ReservoirOrRefusal lake = reservoir_Reservoir_new(&setup);
  if (lake.kind != reservoir_ReservoirOrRefusal_ok) return 1;

  reservoir_Conditions hour = {.seconds = 3600, .weather = {.air_millidegrees = 20000, .humidity_percent = 70}};
  reservoir_ReportOrRefusal report = reservoir_Reservoir_step(&lake.ok, &hour);
  if (report.kind != reservoir_ReportOrRefusal_ok) return 1;
  reservoir_drop_Report(&report.ok);

  // Each gate has a height, and a capacity in L/s.
  reservoir_Gate gates[] = {{10000, 2000}, {22000, 2000}, {28000, 2000}};
  reservoir_Request request = {
    .gates = {gates, 3},
    .demand_l_per_s = 1300,
    .limits = {.max_silt_ug_per_l = 10000, .min_oxygen_ug_per_l = 5000, .max_millidegrees = 18000},
  };
  reservoir_AdviceOrRefusal advice = reservoir_Reservoir_advise(&lake.ok, &request);
  if (advice.kind != reservoir_AdviceOrRefusal_ok) return 1;
  for (int i = 0; i < 3; i++) printf("Gate %d: %d L/s\n", i, (int)advice.ok.draws.data[i].flow_l_per_s);
  puts(advice.ok.is_acceptable ? "Within the limits" : "Misses a limit");

  reservoir_drop_Advice(&advice.ok);
  reservoir_drop_Reservoir(&lake.ok);
}
```

Build and run it from this folder, and it prints the lines below.

    stet release reservoir.stet --lib c -o dist/c
    cc -O2 -iquote dist/c example.c dist/c/libreservoir.a -pthread -lm -o dist/example
    dist/example

```text
Gate 0: 299 L/s
Gate 1: 1001 L/s
Gate 2: 0 L/s
Within the limits
```

Gate 1 has the clearest water, but that's too warm, so just enough cold, muddy water is added from
gate 0. Gate 2 is above the surface.

Advice is the clearest blend that supplies the demand within the limits, going by the water that's at
the gates now. If no blend meets every limit, the demand comes first, then silt, then oxygen and then
temperature, and the advice says what it misses. A request can also give the gates' present flows, so that
they aren't moved for a trace of silt. A trainer should take steps of an hour or less, and ask for advice
after each one.

## What's proved
These hold for every call that returns.

**Inputs**
- `new`, `step`, `advise` and `look_ahead` accept exactly the inputs that src/accepted.stet describes.
  A refusal quotes the number, a range that it's outside, and the shift and hour of a plan that it's in.
  A refused step changes nothing.
- A new reservoir holds the water and silt of its bands.

**Layers**
- No layer lies above a lighter one. Splitting and merging layers keep every litre of water and every
  milligram of silt.
- The surface is at the height that the contours give for the water that's there, with the volume
  between each two contours rounded down to a litre. The profile reaches from the floor to the surface
  with no gaps, and `quality_at` agrees with it.
- A lake is only called `layered` while its top is at least 0.1 kg/m³ lighter than its deep water,
  leaving out the lowest twentieth.
- In a step of up to an hour, a lake that's layered or under warning becomes `mixed` exactly when it's
  dry, or its top and its deep water are under 0.005 kg/m³ and under 500 µg/L of oxygen apart. The step
  reports an overturn exactly when the lake became `mixed` and isn't dry.

**Steps**
- The water and silt change by exactly what the step's budget says, and no more water is left than the
  basin holds. The budget's river water and silt are what the inflows brought, and the deliveries add up
  to its releases.
- No gate delivers more than was set, or more than was above it or came in. It only delivers less
  than was set if it's at or above the crest, or the step took out as much as had been above it.
- A release doesn't draw the layers that are beneath its gate as it begins, unless those above run
  out while river water holds up the surface. This isn't proved of a release that leaves too little
  room for what's on its way, so that some of that joins the layers. Nor does it cover mud that would
  go unseen, which is afterward mixed with the whole of the layer at the gate.
- River water only arrives early if it, and all that set out after it, would be more than half of the
  water that stays in the lake. That doesn't count the lake water that a sinking river drags along,
  which `approaches` includes in its litres.

**Advice,** with or without present flows
- A gate at or above the surface gets no flow, and no gate is asked for more than its capacity. The
  gate that's named as clearest has the least silt of the working gates under water.
- A blend never exceeds the demand, and falls short only when every gate under water is wide open.
- Each miss is reported exactly when the blend has it, going by the profile's water at each gate. Its
  `quality` is the mean of that water, to within one unit, and agrees with the misses.
- If any blend of the same flow keeps the silt limit, the advice keeps it. Otherwise the advice is at
  most a tenth muddier than the clearest such blend, in whole µg/L.
- Present flows are kept exactly when "Leave the gates alone" says, and otherwise make no difference.
  `is_unchanged` is true exactly when they were given and the advice has them.
- Giving present flows never lowers the total flow, or makes acceptable advice unacceptable. If the
  gates can pass them, and they add up to the demand and meet every limit, the advice is acceptable.

**Outlooks**
- Looking ahead can't change the reservoir, since the compiler only lets it read that. Stepping through
  the same hours with an outlook's flows gives the deliveries, overturns, surface, layering and water at
  each gate that it said.
- An hour's litres are the sum of its deliveries, and each miss is reported exactly when those have it.
  A shift has the misses of its hours, and is acceptable exactly when they have none.
- The operator's own flows are used as given. Suggested flows never add up to more than the demand or
  exceed a gate's capacity, and a gate that's dry as the shift begins gets none.

## What's only tested
- **The physics is only tested.** That covers heat, wind, rain, evaporation, settling, oxygen, rivers
  and when they're due, and where a new reservoir's bands end up, with their warmth and oxygen. Density
  is tested against published values and a second formula. The model uses textbook formulas and hasn't
  been fitted to a real reservoir, so it's for training and not for running one.
- **An overturn is warned of first, and in time.** In generated autumns at depths of 5 to 60 m, the
  warning is up for 12 hours or more in winds of up to 10 m/s, and for 2 hours or more in gales of up
  to 20 m/s. Two fixed runs cover 150 and 400 m.
- **A gate delivers the water that was next above it, and shows the mud that it draws.** The second is
  tested in generated lakes with one or two rivers.
- **Advice is the clearest blend within the limits,** unless present flows are kept. It matches the best
  of all blends for up to four gates at 1 to 40 L/s, three at up to 200 L/s and two at up to 10,000 L/s.
  Larger cases are tested against a coarse search and hidden blends.
- **Advice that misses a limit comes as near as it can,** in the order given above. With two gates at up
  to 3,000 L/s, no blend is nearer, or as near with less silt. With three or four, at the demands above,
  it keeps each limit that the best blend does, up to the first that none can.
- **An outlook chooses its flows as "Look ahead" says.** Not even advice's rules on the demand and the
  silt limit are proved of them. An hour's `quality`, and the hours at which a gate gets muddy and
  clears, are only tested too.
- **No accepted input aborts the process.** Overflows, indexes and the model's own ranges are checked as
  it runs, and a failed check would abort. The tests use inputs from the ends of every range.
- **The C interface works,** as tested by the programs in hosts/c/ and the example on this page.

## The calls
| `reservoir_Reservoir_…` | What it does |
|-|-|
| `new` | Fills a basin, given its contours, its water and how its silt behaves |
| `step` | Runs from a second to a day of weather, inflows and releases, and reports what came and went |
| `profile`, `quality_at` | Return every layer at the dam, or the water at one height |
| `approaches` | Returns the river water that's on its way, with its height and when it will arrive |
| `layering` | Says whether the lake is mixed, layered or near an overturn |
| `advise` | Suggests a flow for each gate, names the clearest one, and says which limits are missed |
| `look_ahead` | Says what the coming shifts would deliver, and suggests flows to hold through each |
| `litres`, `silt_mg`, `surface_mm` | Return the totals and the water's level |

The generated reservoir.h describes every field. All numbers are integers, with their units in their
names. The ranges in src/input.stet allow up to 400 m of depth, 80 km³ of water and 64 gates. A number
outside them comes back as a `Refusal`, or a `PlanRefusal` whose `shift` and `hour` within that shift
count from 0. `reservoir_explain` and `reservoir_explain_plan` put those into words. Free each result
that holds a list or text with its `reservoir_drop_…` function.

hosts/c/trainer.c is a larger sample, which is built in the same way. It charts a year in the sample
valley in a few seconds, and looks a week ahead as a July flood begins. hosts/c/test_reservoir.c shows
how to give present flows.

### When every blend is too muddy
If the gates can supply the demand, but no blend keeps the silt limit, advice works to an allowance.
That's the silt that the clearest blend shows, plus a tenth of it, rounded down. The blend is chosen as
if that were the limit, so it takes on silt only for the sake of oxygen and then temperature. It's still
reported as too muddy.

### Leave the gates alone
A request's `present` can give the flow that each gate has now, with a margin of 0 to 100,000,000 µg/L of
silt. Those flows are kept if they add up to exactly the demand, meet the oxygen and temperature limits,
and show at most the margin more silt than the advice would without them. If they meet every limit and
that advice doesn't, the margin doesn't matter. But no margin keeps a flow at a dry gate or beyond a gate's
capacity. Nor does one keep flows over the silt limit, unless every blend is too muddy and they're within
the allowance. In the sample year, a margin of 100 µg/L cuts the changes of flow from 3,038 to 1,038.

### Look ahead
`look_ahead` runs 1 to 336 hours on a copy of the reservoir, so it sees mud that's still on its way. A
`Plan` groups those hours into shifts. Each shift has its flows suggested, unless it gives the operator's
own in `own_flows_l_per_s`. The outlook also says when each gate gets muddy, and when it clears.

The outlook's `hours` has each hour's deliveries, blend and misses, and the lake as it ends. Now is hour
0, so `hours.data[0]` is hour 1. To step through an outlook, release every gate in order, even those with
no flow, and then the other releases.

A shift gets the ordinary advice if that's acceptable in every hour. Otherwise the water in its worst
hour comes first, so water that can't last the shift is rationed. Next come the litres over the whole
shift. Only then are its flows chosen as advice is, by the worst hour for each limit and for clearness.
They're acceptable whenever one gate alone would be. They never deliver less in all than ordinary advice,
or any one gate that can pass the demand, unless their worst hour gets more.

## Limits that a trainer should allow for
### Mud at a gate
With a river flowing in, a step of up to an hour delivers at most a thousandth more silt, and 1 µg/L,
than its gate shows before it or after it. So mud can surprise the advice for one step, and the gate then
shows what it delivered. These limits remain.
- A gate that has shown its mud can look clear again once it's shut. Advice then goes back to it, so the
  surprise can come in every other step, or in every step where two such gates take turns. In one test,
  five alternate hours out of 96 are too muddy. None is if the trainer gives the present flows with a
  margin of 5,000 µg/L, or takes each hour's flows from an outlook of that hour.
- What a river brings within an hour travels and arrives as one, so shorter steps can bring its time
  forward. At a gate where two waters meet, mud can then come and go within every hour. Each step's
  profile shows it, but a look once an hour can miss it for days.
- A blend that's right at the silt limit can be a little over it for hours, while its gates get muddier.
- A gate that ends a step dry shows no water, though an outlook counts the mud that it delivered.
- With no river, a gate can draw the whole of a thin band of mud within one step.

### Overturns
- There's no forecast, so a flood, a release or a storm that undoes firm layers within one step can't be
  warned of.
- A long step can hold both the warning and the overturn, and `layering` only says how it ended. With
  daily steps and winds of up to 20 m/s, about one overturn in four shows no warning. The step still
  reports the overturn, though new layers may have formed by its end, and their oxygen may differ again.
- Stale water that rises without a full overturn isn't warned of, and only the oxygen in `profile` shows
  it. A lake near 4 °C whose layers never differ by 0.1 kg/m³ stays `mixed`, and turns over unreported.
  One with heavy mud in more than its lowest twentieth stays `layered` while the water above turns over.

### The model
- It has no ice or salt, so its water is fresh and stays between 0 and 40 °C. A gate draws from the one
  layer at its height, where a real one pulls on a thicker band as its flow grows.
- River water on its way lifts every layer at the dam, and those beneath its own level fall back when it
  arrives. If a tenth of the lake is on its way, each layer rises until the basin beneath it holds a
  ninth more. At the most, with half of the lake on its way, a layer between straight sides doubles its
  height. In the sample valley, a day's flood of 120 m³/s lifts the water at 12 m by about 0.5 m, at
  24 m by 0.9 m and at 35 m by 1.3 m. So even a clear flood that's 25 km away can put a gate that was
  1 m above the mud into it for about three days. The profile and the advice show this.
- Each step rounds what comes and goes to whole litres and milligrams, and carries no fraction over. On
  one hectare, steps of a second lose all of a drizzle of 0.1 mm an hour, and all of ordinary
  evaporation. Steps of a minute are within 5% of both.

### The searches
- The search for advice is bounded, so it can overlook a blend, and then reports a miss. That's common
  only with six or more different waters at the gates, a small demand and limits that leave next to no
  room. With three or four gates and a limit that can't be kept, one or two blends in a hundred aren't
  quite the nearest or the clearest, with or without an allowance.
- Rationing can deliver far less in all while another release takes the water that's held back. Say that
  a gate has 500 million litres above it, and an outlet takes 19,500 L/s. An 8-hour shift is rationed to
  298 L/s, or under 9 million litres, where 3,000 L/s would have lasted 7 hours and delivered over 75
  million. To compare, try your own flows for the shift.

An outlook's search is bounded too. Where ordinary advice won't last, a grid of flows had a clearly better
choice in 2 of 200 generated shifts with two gates, and 4 of 200 with four. With the limits set around a
hidden blend, it overlooked this many.

| Overlooked, of 500 | 2 gates | 4 gates | 8 gates |
|-|-:|-:|-:|
| With 0.1 mg/L and 0.1 °C of room | 0 | 5 | 4 |
| With next to no room | 11 | 56 | 62 |
| With 0.5 of each, but most gates just beneath other water that they could draw down | 13 | 19 | 10 |

An outlook runs a shift twice if ordinary advice will do. Otherwise it runs it up to about 15 times, plus
once for each gate that could supply it alone, and rationing adds up to 30 more.

| Outlook | Time on one core |
|-|-|
| A week in the sample valley | Typically 0.1 s, and up to 0.4 s |
| The same, with limits that can't be kept | Up to 0.6 s |
| The largest: 336 hours, 64 gates, 20 rivers, and 400 m with a contour every millimetre | 16 s |
| The same, with limits that can't be kept | 5 minutes in shifts of 12 hours, and 7 in shifts of one |
