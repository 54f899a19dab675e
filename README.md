# Layers in the Reservoir
A library for a control room's trainer, written in Stet and called from C. It keeps a reservoir as a
stack of horizontal layers, ordered by density. The weather warms, cools and stirs them, silt
settles, and the deep oxygen dwindles. A muddy river sinks to the depth that matches its density, and
reaches the dam days later. The library returns depth profiles, warns of a full overturn, and
suggests the clearest blend of gates. It can also look ahead, and set the gates for whole shifts.

## Try it
    stet release reservoir.stet --lib c -o dist/c
    cc -O2 -iquote dist/c hosts/c/trainer.c dist/c/libreservoir.a -pthread -lm -o dist/trainer
    dist/trainer

The sample trainer runs a year in hourly steps, which takes a few seconds. In July, a flood slides in
under the warm water, and the advice moves from the 35 m gate to the ones beneath:

```
    Warmth, in steps of 3 C   Silt, .:+*# from clear     Deep  L/s from the gate at  Silt
Day |floor               crest|floor               crest|   O2   12m  24m  35m  44m  mg/L
    Mud is on its way at 33 m, and will reach the dam in 41 hours.
191 |111111111122222223345777 |........................ |  6.5     0    0 1042 1958   0.3
192 |111111111122222233345777 |................+#*..... |  6.5     0  884    0 2116   0.4
196 |111111111222222233344677 |.............:+*###*:... |  6.4   797    0    0 2203   0.4
```

As the flood begins, it also prints a week's outlook, which leaves that gate before the mud arrives:

```
    >             L/s from the gate at    At worst
    >      Hours   12m  24m  35m  44m   mg/L     C
    >  25 to  36     0    1 1059 1940    0.3  18.0  acceptable
    >  37 to  48     0  880    0 2120    0.4  18.0  acceptable
    > The 35 m gate is muddy from hour 42, and doesn't clear.
```

## Call it
```c
#include <stdio.h>
#include "reservoir.h"

int main(void) {
  // Heights are in mm above the deepest point. A quality is millidegrees, and µg/L of silt and oxygen.
  reservoir_Contour contours[] = {{0, 0}, {30000, 2000000}};
  reservoir_Band bands[] = {{18000, {8000, 20000, 7000}}, {25000, {21000, 2000, 9000}}};
  reservoir_Setup setup = {.contours = {contours, 2}, .bands = {bands, 2}, .sediment = {150, 900}};
  reservoir_ReservoirOrRefusal lake = reservoir_Reservoir_new(&setup);
  if (lake.kind != reservoir_ReservoirOrRefusal_ok) return 1;

  reservoir_Conditions hour = {.seconds = 3600, .weather = {.air_millidegrees = 20000, .humidity_percent = 70}};
  reservoir_ReportOrRefusal report = reservoir_Reservoir_step(&lake.ok, &hour);
  if (report.kind != reservoir_ReportOrRefusal_ok) return 1;
  reservoir_drop_Report(&report.ok);

  reservoir_Gate gates[] = {{10000, 2000}, {22000, 2000}, {28000, 2000}};
  reservoir_Request request = {
    .gates = {gates, 3},
    .demand_l_per_s = 1300,
    .limits = {.max_silt_ug_per_l = 10000, .min_oxygen_ug_per_l = 5000, .max_millidegrees = 18000},
  };
  reservoir_AdviceOrRefusal advice = reservoir_Reservoir_advise(&lake.ok, &request);
  if (advice.kind != reservoir_AdviceOrRefusal_ok) return 1;
  for (size_t i = 0; i < 3; i++) printf("Gate %zu: %d L/s\n", i, (int)advice.ok.draws.data[i].flow_l_per_s);
  puts(advice.ok.is_acceptable ? "Within the limits" : "Misses a limit");

  reservoir_drop_Advice(&advice.ok);
  reservoir_drop_Reservoir(&lake.ok);
}
```

| `reservoir_Reservoir_…` | What it does |
|-|-|
| `new` | Fills a basin, given its contours, its water and how its silt behaves |
| `step` | Runs from a second to a day of weather, inflows and releases, and reports what came and went |
| `profile`, `quality_at` | Return every layer at the dam, or the water at one height |
| `approaches` | Returns the river water that's on its way, with its height and when it will arrive |
| `layering` | Says whether the lake is mixed, layered or near an overturn |
| `advise` | Suggests a flow for each gate, names the clearest one, and says which limits are missed. It can keep the present flows |
| `look_ahead` | Says what the coming shifts would deliver, and suggests flows to hold through each |
| `litres`, `silt_mg`, `surface_mm` | Return the totals and the water's level |

The generated reservoir.h describes every field. All numbers are integers, with their units in their
names. One that's out of range comes back as a `Refusal`, which `reservoir_explain` puts into words.
src/input.stet has the ranges, which allow up to 400 m of depth, 80 km³ of water and 64 gates. Free
each result that holds a list or text with its `reservoir_drop_…` function.

## When every blend is too muddy
If the gates can supply the demand, but no blend keeps the silt limit, `advise` works to an
allowance. That's the clearest blend's silt, in whole µg/L as the advice shows it, plus a tenth of
that, rounded down. The blend is chosen just as if that were the silt limit, so it takes on silt only
to keep to oxygen and then to temperature, or to get nearer to them. It's still judged by the
operator's limits, so it's reported as too muddy and isn't acceptable.

## Leave the gates alone for a trace of silt
A request can give the present flows, one for each gate, with a margin of 0 to 100,000,000 µg/L of
silt. Put this before the drops in the example above:

```c
  int64_t flows[] = {330, 970, 0};
  request.present.is_some = true;
  request.present.value = (reservoir_Present){.flows_l_per_s = {flows, 3}, .margin_ug_per_l = 500};
  reservoir_AdviceOrRefusal again = reservoir_Reservoir_advise(&lake.ok, &request);
  if (again.kind != reservoir_AdviceOrRefusal_ok) return 1;
  puts(again.ok.is_unchanged ? "No change" : "Move the gates");
  reservoir_drop_Advice(&again.ok);
```

They're kept if they add up to exactly the demand, meet the oxygen and temperature limits, and show at
most the margin more silt than the advice would without them. If that advice would miss a limit, flows
that add up to the demand and meet every limit are kept whatever the margin. Otherwise you get that
advice. Either way, `is_unchanged` says whether the suggested flows are the present ones. In the sample
year, a margin of 100 µg/L cuts the changes of flow from 3,038 to 1,038.

**No margin overrides the other rules.** Flows aren't kept at a dry gate or beyond a gate's capacity.
Nor are they kept over the silt limit, unless every blend is too muddy and they're within the allowance.

## Look ahead
`look_ahead` runs 1 to 336 hours on a copy of the reservoir. Put this before the drops in the example
above, to have flows suggested for one shift, and to try the operator's own in the next.

```c
  reservoir_Hour hours[8];  // Each can also have `inflows`, and `other_releases` such as an outlet.
  for (int i = 0; i < 8; i++) hours[i] = (reservoir_Hour){.weather = hour.weather};
  int64_t own[] = {1300, 0, 0};
  reservoir_Shift shifts[] = {
    {.demand_l_per_s = 1300, .hours = {hours, 8}},
    {.demand_l_per_s = 1300, .hours = {hours, 8}, .own_flows_l_per_s = {true, {own, 3}}},
  };
  reservoir_Plan plan = {.gates = {gates, 3}, .limits = request.limits, .shifts = {shifts, 2}};
  reservoir_OutlookOrPlanRefusal outlook = reservoir_Reservoir_look_ahead(&lake.ok, &plan);
  if (outlook.kind != reservoir_OutlookOrPlanRefusal_ok) return 1;

  for (size_t i = 0; i < 2; i++) {
    const reservoir_ShiftOutlook *shift = &outlook.ok.shifts.data[i];
    printf("%d L/s from gate 0: %s\n", (int)shift->flows_l_per_s.data[0], shift->is_acceptable ? "fine" : "misses");
  }
  reservoir_IntOrNone muddy = outlook.ok.gates.data[0].muddy_hour;
  if (muddy.is_some) printf("Gate 0 is muddy from hour %d\n", (int)muddy.value);
  reservoir_drop_Outlook(&outlook.ok);
```

The outlook's `hours` has what the gates deliver in each hour, its blend and misses, and the lake as
it ends. Now is hour 0, so `hours.data[0]` is hour 1. A `PlanRefusal` has the `Refusal`, with the
positions of its `shift` and of the `hour` within that shift, from 0. `reservoir_explain_plan` puts it
into words. To step through an outlook, release every gate in order, even those with no flow, and
then the other releases.

A shift gets the ordinary advice if that's acceptable in every hour. Otherwise the water in its worst
hour comes first, so water that can't last the shift at the demand is rationed. Next come the litres
over the whole shift. Only then are its flows chosen as advice is, by the worst hour for each limit and
for clearness.

**Rationing can deliver far less in all while another release drains the lake,** since that release
takes the water that's held back. Say that a gate has 500 million litres above it, and an outlet takes
19,500 L/s. An 8-hour shift is then rationed to 298 L/s, or under 9 million litres, where 3,000 L/s
would have lasted 7 hours and delivered over 75 million. To compare, try your own flows for the shift.

**The search is bounded.** It tries every gate alone, but can overlook a blend. These counts are for
generated lakes in which ordinary advice won't last, and whose limits were set around a hidden blend:

| Overlooked, of 500 | 2 gates | 4 gates | 8 gates |
|-|-:|-:|-:|
| With 0.1 mg/L and 0.1 °C of room | 0 | 5 | 4 |
| With next to no room | 11 | 56 | 62 |
| With 0.5 of each, but most gates just beneath other water that they could draw down | 13 | 19 | 10 |

With ordinary limits, a grid of flows had a clearly nearer or clearer choice in 2 of 200 shifts with
two gates, and 4 of 200 with four.

**An outlook's time goes on steps.** A shift is run twice if ordinary advice will do, and otherwise up
to about 15 times, plus once for each gate that could supply it alone. Rationing adds up to 30.

| Outlook | Time on one core |
|-|-|
| A week in the sample valley | Typically 0.1 s, and up to 0.4 s |
| The same, with limits that can't be kept | Up to 0.6 s |
| The largest: 336 hours, 64 gates, 20 rivers, and 400 m with a contour every millimetre | 16 s |
| The same, with limits that can't be kept | 5 minutes in shifts of 12 hours, and 7 in shifts of one |

## Limits that a trainer should allow for
- **River water on its way lifts the deep layers at the dam.** Every layer rises to make room for it,
  even those beneath the river's own level, and those fall back when it arrives. If a tenth of the
  lake is on its way, each layer rises until the basin beneath it holds a ninth more. Between
  straight sides that's a ninth of its height, and at the most, with half of the lake on its way, its
  height doubles. In the sample valley, a day's flood of 120 m³/s lifts the water at 12 m by about
  0.5 m, at 24 m by 0.9 m and at 35 m by 1.3 m. So even a clear flood that's 25 km away can put a gate
  that was 1 m above the mud into it for about three days. The profile and the advice show this.
- **Mud can reach a gate one step before it shows there.** With a river flowing in, a step of up to an
  hour delivers at most a thousandth more silt, and 1 µg/L, than its gate shows before it or after it.
  So advice can be surprised for an hour, and the gate then shows what it delivered. These limits remain:
  - In steps of under an hour, a river's water still arrives an hour's worth at a time. At a gate where
    two waters meet, mud can then come and go within every hour. Each step's profile shows it, but a
    look once an hour can miss it for days, so ask for advice after every step.
  - A blend that's right at the silt limit can be a little over it for hours, while its gates get muddier.
  - A gate that ends a step dry shows no water, though an outlook counts the mud that it delivered.
  - With no river, a gate can draw the whole of a thin band of mud within one step.
- **A long step can hold both the warning and the overturn, so steps of an hour or less are best.**
  `layering` only says how the step ended. With daily steps and winds of up to 20 m/s, about one
  overturn in four shows no warning, though the step still reports that it overturned. By the end of
  that step, new layers may have formed, and their oxygen may differ again.
- **Stale water that rises without a full overturn isn't warned of.** A lake near 4 °C whose layers
  never differ by 0.1 kg/m³ stays `mixed` while its deep oxygen dwindles, and then turns over
  unreported. One with heavy mud in more than its lowest twentieth stays `layered` while all the
  water above the mud turns over. The oxygen in `profile` shows such water.
- **Very short steps on a small pond round away rain and evaporation.** Each step rounds them to
  whole litres, and carries no fraction over. On one hectare, steps of a second lose all of a drizzle
  of 0.1 mm an hour, and all of ordinary evaporation. Steps of a minute are within 5% of both.

## What's proved
These hold for every call that returns.

**Inputs**
- `new`, `step`, `advise` and `look_ahead` accept exactly the inputs that src/accepted.stet describes.
  A refusal quotes the number that it names, and a range that it's outside. A plan's refusal gives
  the shift and the hour that the number is in. A refused step changes nothing.
- A new reservoir holds the water and silt of its bands. That each band ends up at its height, with
  its warmth and oxygen, is only tested.

**Layers**
- In a new reservoir, after each step and in every profile, no layer lies above a lighter one. The
  formula for density is only tested, against published values and a second formula.
- Splitting and merging layers keep every litre of water and every milligram of silt.
- The surface is at the height that the caller's contours give for the water that's there. The volume
  between each two contours is rounded down to a litre.
- The profile's layers reach from the floor to the surface with no gaps, and `quality_at` returns the
  water of the one that's at that height.
- A lake is only called `layered` while its top is at least 0.1 kg/m³ lighter than its deep water,
  leaving out the lowest twentieth. That fading layers get the warning first is only tested.
- In a step of up to an hour, a lake that's layered or under warning becomes `mixed` exactly when it's
  dry, or its top and its deep water are under 0.005 kg/m³ and under 500 µg/L of oxygen apart.
- A step of up to an hour reports an overturn exactly when the lake became `mixed` and isn't dry.

**Steps**
- The water and silt in the reservoir change by exactly what the budget says, and no more water is
  left than the basin holds.
- The budget's river water and silt are what the inflows brought, and the deliveries add up to its
  releases. The amounts of rain, evaporation and settling are only tested.
- No gate delivers more than was set, or more than was above it or came in. It only delivers less
  than was set if it's at or above the crest, or the step took out as much as had been above it.
- A release doesn't draw the layers that are beneath its gate as it begins, unless those above run
  out while river water holds up the surface. This isn't proved of a release that leaves too little
  room for what's on its way, so that some of that joins the layers. River water on its way can also
  lift deeper layers up to a gate (see above). That a delivery is the water that was next above the
  gate is only tested. Mud that would go unseen is then mixed with the whole of the layer at the gate.
- River water only arrives early if it, and all that set out after it, would be more than half of the
  water that stays in the lake. Only the rivers' own water counts, and not the lake water that a sinking
  river drags along, which `approaches` includes in its litres.
- When river water is due isn't proved, and the countdown is only tested. What a river brings within one
  hour travels as one, so shorter steps can bring its time forward.

**Advice**
- A gate at or above the surface gets no flow, and isn't named as the clearest. No gate is asked for
  more than its capacity.
- Each miss is reported exactly when the suggested flows have it, going by the profile's water at
  each gate.
- The blend's `quality` is the mean of that water, to within one unit, and is past a limit exactly
  when that miss is reported.
- A blend never exceeds the demand, and falls short only when every gate under water is wide open.
- If any blend of the same flow keeps the silt limit, the advice keeps it. Otherwise the advice is at
  most a tenth muddier than the clearest such blend, in whole µg/L.
- The gate that's named as clearest has the least silt of the working gates under water.
- All of these rules also hold when present flows are kept.
- Present flows are kept exactly when "Leave the gates alone for a trace of silt" says that they are.
  Otherwise the advice is exactly what it would be without them.
- Giving present flows never lowers the total flow, or makes acceptable advice unacceptable.
- If the gates can pass the present flows, and those add up to the demand and meet every limit, the
  advice is acceptable.
- `is_unchanged` is true exactly when present flows were given and the advice has those flows.

**Outlooks**
- Looking ahead can't change the reservoir, since the compiler only lets it read that.
- Stepping through the same hours with an outlook's flows gives the deliveries, overturns, surface,
  layering and water at each gate that it said.
- An hour's litres are the sum of its gates' deliveries, and each miss is reported exactly when those
  have it. A shift has the misses of its hours, and is acceptable exactly when they have none.
- The operator's own flows are used as given. Suggested flows never add up to more than the demand or
  exceed a gate's capacity, and a gate that's dry as the shift begins gets none.
- Nothing else is proved of how they're chosen, not even advice's rules on supplying the demand and
  keeping the silt limit.

## What's only tested
- The physics: heat, wind, settling, oxygen, rivers and `approaches`. It uses textbook formulas, and
  hasn't been fitted to a real reservoir, so it's for training and not for running one.
- That an overturn is warned of in time. In generated autumns at depths of 5 to 60 m, the warning is
  up for 12 hours or more in winds of up to 10 m/s, and for 2 hours or more in gales of up to 20 m/s.
  Two fixed runs cover 150 and 400 m. A flood, a release or a storm that undoes firm layers within
  one step can't be warned of.
- That the mud which a gate draws shows at that gate, in generated lakes with one or two rivers.
- That a blend within the limits is found, and is the clearest, unless present flows are kept. The
  search matches the best of all blends for up to four gates at 1 to 40 L/s, three at up to 200 L/s
  and two at up to 10,000 L/s. Larger cases are tested against a coarse search and hidden blends. The
  search is bounded, so it can still overlook a blend, and then reports a miss.
  That's common only with six or more different waters at the gates, a small demand and limits that
  leave next to no room.
- That the allowance is used for oxygen and then temperature, and no more of it than they need. With
  two gates at up to 3,000 L/s, no blend comes nearer to those limits, or as near with less silt.
  With three or four, at the demands above, the search keeps each limit that the best blend does, up
  to the first that none can. From there on, one or two blends in a hundred aren't quite the nearest
  or the clearest, since the search is bounded. That's so with or without an allowance.
- That an outlook keeps ordinary advice that would last, finds acceptable flows whenever one gate
  alone would do, and otherwise chooses as well as is said above. That it never delivers less in all
  than ordinary advice or one gate alone would, unless its worst hour gets more. Also the `quality`
  that it shows for an hour's blend, and the hours at which a gate gets muddy and clears.
- The C interface, by the programs in hosts/c/.

## What's checked at run time
Overflows, indexes and the ranges of the model's own numbers are checked as it runs, and a failed
check would abort the process. That no accepted input fails one is only tested, with inputs from the
ends of every range.

The model has no ice or salt, so its water is fresh and stays between 0 and 40 °C. A gate draws from
the one layer at its height, where a real one pulls on a thicker band as its flow grows.
