# Notes

## Rules that must always hold
**The lake**

1. After each step, no layer lies above a lighter one.
2. Splitting or merging layers never makes or loses a litre of water or a milligram of silt, and every
   one that comes or goes in a step is in that step's report.
3. A bad number from the trainer is refused by name, and leaves the reservoir as it was.
4. A gate delivers no more than was set. It draws the water that's next above it and then what comes
   down to it, and stops when the surface reaches it. Water from beneath it is only drawn in these ways:
   - River water on its way lifts the layers, and can lift deeper water to the gate.
   - That river water holds up the surface, but no gate can reach it. If the layers above a gate run
     out for that reason, the top of those beneath rises to the gate.
   - Mud that would go unseen mixes with the whole of the layer at the gate, as rule 5 says.
5. Mud that a gate keeps drawing shows at that gate, in the profile, the advice and an outlook. While
   river water is on its way or arriving, mud that a gate would draw unseen mixes with the layer there,
   and the gate delivers the mixture. A film of clearer water that would hide the mud above it joins
   that mud. A thousandth more silt doesn't count.
6. River water never arrives early while it and all that set out after it fit in half of the water
   that stays in the lake. Only the rivers' own water counts, and never the lake water that they drag
   along. What a river brings within one hour travels and arrives as one, so short steps can bring its
   time forward.
7. Layers that have grown faint are warned of, however deep the reservoir is.
8. An overturn is never reported while the top and the deep water are 500 µg/L of oxygen or more apart.
   This goes by the hour in which it happened. A longer step is taken an hour at a time, and reports an
   overturn in any of its hours, even if the oxygen has drawn apart again by its end.

**Advice and outlooks**

9. Suggested flows never add up to more than the demand, or ask a gate for more than it can pass. A
   gate at or above the surface gets none. For a shift, that goes by the surface as it begins.
10. A blend that misses a quality limit, or falls short of the demand, says so. A shift is called
    acceptable exactly when each of its hours delivers the demand within the limits.
11. When some blend supplies the demand within the silt limit, the advice keeps that limit. Advice
    that's too muddy is never more than a tenth muddier than the clearest blend of the same flow, in
    whole µg/L as the advice shows them.
12. Advice suggests either exactly the present flows, or exactly what it would without them, and says
    "no change" exactly when flows were given and it has those. It's acceptable whenever the present
    flows are, add up to the demand and can be passed.
13. Looking ahead never changes the reservoir, and stepping through the same hours with an outlook's
    flows gives exactly what the outlook said.
14. A shift's suggested flows are the ordinary advice if that would be acceptable in every hour. They
    are acceptable whenever one gate alone would be, of those that are under water as it begins.
15. A shift's suggested flows never deliver less in all than ordinary advice would, or any one gate
    that can pass the demand as the shift begins, unless their worst hour gets more water.

## Other rules that a user would notice
**Layers and steps**
- Layers are kept about 0.25 to 1 m thick. A thin one joins the neighbor that's nearest in density.
  Rounding silt to a milligram can reorder layers whose density is all but the same, and so leave one
  of a few metres until the next step.
- Water in the lake that becomes heavier than what's beneath it mixes its way down. Only a river
  slides under other water.
- Water that's as dense as the top layer mixes with it in any step, even with no wind. So bands that
  differ only in oxygen don't last.
- Water over the last contour spills at once, from the top.
- Evaporation leaves its silt behind. Silt that reaches the bed never rises again.
- Releases are taken in the order that they're listed. A step doesn't know a gate's capacity, and
  releases what the trainer sets.

**Rivers**
- River water raises the surface at once, and joins the layers when it reaches the dam. It moves at
  2 cm/s or more, and only loses silt on the way.
- No more than half of the lake is ever on its way. Beyond that, the newest river water gives the lake
  water that it dragged along back to the layers, and goes on less diluted. If the rivers' own water is
  still too much, the oldest of it arrives before the time that `approaches` gave.

**Overturns**
- Mixed water counts as layered once its top is 0.1 kg/m³ lighter than its deep water. A new reservoir
  is layered from 0.005 kg/m³, and is otherwise mixed whatever its oxygen.
- An overturn is warned of when two days of a 10 m/s wind, or of the present wind if that's stronger,
  could mix the lake, or when its top is less than 0.1 kg/m³ lighter than its deep water. In the
  sample year that's 18 days ahead.
- An overturn warning stays up until the overturn, or until the layers are half again as strong as it
  takes to raise one, both against the wind and in density.

**Advice**
- A blend gets as near as it can to a limit that it can't keep, whatever that costs the later ones. So
  any amount of oxygen comes before temperature. Of blends that do equally well, it's the clearest.
- A gate that's a millimetre under the surface counts in full. If a gate needs cover, give it a higher
  height or no capacity.
- Flows are whole L/s. The search for a blend that only just fits gives up after a fixed number of
  tries, which take about 10 ms. With eight different waters, a demand of tens of L/s and limits that
  leave no room, it overlooks about one blend in four. With 0.1 mg/L and 0.1 °C of room that's very rare.
- A blend is judged on the qualities that the profile shows, in which silt is rounded up. Blends whose
  silt is the same in whole µg/L count as equally clear.
- Of gates that are equally clear, the first in the list is named as the clearest. Gates that have the
  same water are opened in the order that they're listed.
- A present flow has to be in the range that a step accepts. One at a dry gate or beyond a gate's
  capacity isn't refused, since a step would take it.

**Outlooks**
- An outlook takes its shifts in order, with no thought for later ones.
- It compares hours as their blends are shown. Its allowance is a tenth over the clearest worst hour
  that it finds. The worst hour for temperature is the one that's furthest outside the range.
- A rationed shift can be short in every hour, though its first hours could have been supplied in full.
  An outlook never gives up a litre for quality, so between gates that all run dry it takes the one
  that lasts, however muddy that is.
- The operator's own flows can be at a dry gate, or add up to more than the demand.
- A refusal's `index` is a position in the list that the number came from, such as one hour's inflows.
