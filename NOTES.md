# Notes

## Open questions
- Should a river's hour of water arrive gradually in shorter steps? It travels as one, so at a gate
  where two waters meet, mud can come and go within each hour. Every step shows what it draws, but
  advice that's asked for only once an hour can keep missing it. README.md says to ask after each step.
- Should a step of over an hour report an overturn if the oxygen has drawn apart again by its end? It
  does, since the overturn would otherwise go unreported. Rule 21 goes by the hour in which it happened.

## Rules that must always hold
1. After each step, no layer lies above a lighter one.
2. Splitting or merging layers never makes or loses a litre of water or a milligram of silt.
3. Every litre and milligram that comes or goes in a step is in that step's report.
4. A gate above the surface is never suggested, and no gate is asked for more than it can pass.
5. A blend that misses a quality limit, or falls short of the demand, says so.
6. A bad number from the trainer is refused by name, and leaves the reservoir as it was.
7. A gate delivers no more than was set, and never draws water that's still beneath it.
8. Layers that have grown faint are warned of, however deep the reservoir is.
9. River water never arrives early while it and all that set out after it fit in half of the water
   that stays in the lake. Only the rivers' own water counts, and never the lake water that they drag
   along. What a river brings within one hour travels as one, so short steps can bring its time forward.
10. When some blend supplies the demand within the silt limit, the advice keeps that limit.
11. Advice that's too muddy says so, and is never more than a tenth muddier than the clearest blend
    of the same flow, in whole µg/L as the advice shows them.
12. Looking ahead never changes the reservoir.
13. Stepping through the same hours with an outlook's flows gives exactly what the outlook said.
14. A shift is called acceptable exactly when each of its hours delivers the demand within the limits.
15. A shift's suggested flows never add up to more than its demand, or exceed a gate's capacity. A
    gate that's dry as the shift begins gets none.
16. A shift's suggested flows are the ordinary advice if that would be acceptable in every hour. They
    are acceptable whenever one gate alone would be, of those that are under water as it begins.
17. Advice suggests either exactly the present flows, or exactly what it would without them.
18. Advice says "no change" exactly when its flows are the present ones, and never if none were given.
19. Mud that a gate keeps drawing shows at that gate, in the profile, the advice and an outlook.
20. A shift's suggested flows never deliver less in all than ordinary advice would, or any one gate
    that can pass the demand as the shift begins, unless their worst hour gets more water.
21. An overturn is never reported while the top and the deep water are 500 µg/L of oxygen or more apart.
22. Advice is acceptable whenever the present flows are, add up to the demand and can be passed.

## Other rules that a user would notice
- Layers are kept about 0.25 to 1 m thick. A thin one joins the neighbor that's nearest in density.
  Rounding silt to a milligram can reorder layers whose density is all but the same, and so leave one
  of a few metres until the next step.
- Water in the lake that becomes heavier than what's beneath it mixes its way down. Only a river
  slides under other water.
- A step that's longer than an hour is taken an hour at a time.
- What comes or goes is rounded to whole litres and milligrams in each step, and no fraction is
  carried over to the next.
- Water that's as dense as the top layer mixes with it in any step, even with no wind. So bands that
  differ only in oxygen don't last.
- Water over the last contour spills at once, from the top.
- A gate draws the water that's next above it, and then what comes down to it. It stops when the
  surface reaches it. Releases are taken in the order that they're listed.
- River water on its way holds up the surface, but no gate can reach it. If the layers above a gate
  run out for that reason, the top of those beneath rises to the gate, and is drawn.
- While river water is on its way or arriving, mud that a gate would draw unseen mixes with the layer
  at that gate, and the gate delivers the mixture. A film of clearer water that would hide the mud
  above it joins that mud. A thousandth more silt doesn't count.
- A step doesn't know a gate's capacity. It releases what the trainer sets.
- River water raises the surface at once, and joins the layers when it reaches the dam. It moves at
  2 cm/s or more, and only loses silt on the way. If the rivers' own water would be more than half of
  the lake, the oldest of it arrives early, and so before the time that `approaches` gave.
- No more than half of the lake is ever on its way. Beyond that, the newest river water gives the lake
  water that it dragged along back to the layers, and goes on less diluted.
- River water on its way lifts every layer at the dam, and the deep ones fall back when it arrives.
- Evaporation leaves its silt behind. Silt that reaches the bed never rises again.
- Water counts as layered once its top is 0.1 kg/m³ lighter than its deep water, and as mixed once
  that's under 0.005 and they're also less than 500 µg/L of oxygen apart, as the profile shows it. Going
  from one to the other is an overturn, unless the basin has run dry. The lowest twentieth of the water
  is left out. A new reservoir is layered from 0.005, and otherwise mixed whatever its oxygen.
- An overturn is warned of when two days of a 10 m/s wind, or of the present wind if that's stronger,
  could mix the lake, or when its top is less than 0.1 kg/m³ lighter than its deep water. In the
  sample year that's 18 days ahead. There's no forecast, so a sudden gale gives only hours, and a
  long step can hold both the warning and the overturn.
- Only a full overturn is warned of. No warning is raised by oxygen, so stale water can rise without one.
- An overturn warning stays up until the overturn, or until the layers are half again as strong as it
  takes to raise one, both against the wind and in density.
- The quality limits are the most silt, the least oxygen and a range of temperatures. The caller
  gives them with each request.
- A gate that's exactly at the surface is dry, and one that's a millimetre under counts in full. If a
  gate needs cover, give it a higher height or no capacity.
- Advice goes by the water that's at the gates now, and doesn't avoid mud that's still on its way.
  An outlook does.
- When no blend meets every limit, the demand is supplied first. Then the blend keeps to silt (its
  limit, or README.md's allowance), then to oxygen, then to temperature, or gets as near as it can.
  Of blends that do equally well, it's the clearest. Oxygen has no allowance, so any amount of it
  comes before temperature.
- Flows are whole L/s. The search for a blend that only just fits gives up after a fixed number of
  tries, which take about 10 ms. The advice then says what its best blend misses. With eight
  different waters, a demand of tens of L/s and limits that leave no room, it overlooks about one
  blend in four. With 0.1 mg/L and 0.1 °C of room that's very rare.
- Blends whose silt is the same in whole µg/L count as equally clear.
- A blend is judged on the qualities that the profile shows, in which silt is rounded up. Of gates
  that are equally clear, the first in the list is named as the clearest. Gates that have the same
  water are opened in the order that they're listed.
- Present flows are kept when they add up to exactly the demand, keep the oxygen and temperature
  limits, and show at most the margin more silt than the advice would without them. If they meet
  every limit and that advice doesn't, they're kept whatever the margin, which is from 0 to
  100,000,000 µg/L. No margin keeps flows that break rule 4, 10 or 11, so 10,001 µg/L is given up for
  9,999 under a limit of 10,000.
- There has to be a present flow for each gate, in the range that a step accepts. One at a dry gate or
  beyond a gate's capacity isn't refused, since a step would take it.
- An outlook takes its shifts in order, with no thought for later ones. Where ordinary advice won't
  do, it goes by the water in the shift's worst hour, and then by the litres over the whole shift. Only
  then does it choose as advice does, by the worst hour for each limit and for clearness, each hour as
  its blend is shown. The allowance is a tenth over the clearest worst hour that it finds. The worst
  hour for temperature is the one that's furthest outside the range.
- An outlook rations water that can't last a shift, so a shift can be short in every hour though its
  first hours could have been supplied in full. It never gives up a litre for quality, so between
  gates that all run dry it takes the one that lasts, however muddy that is.
- An outlook calls a gate muddy in an hour that leaves it dry, if it delivered mud in that hour.
- The operator's own flows are used as given, even at a dry gate or beyond the demand.
- An outlook counts its hours from 1, and now is hour 0. Its refusals give positions in the caller's
  lists, from 0: the shift, the hour within that shift, and the item within that hour's own list.
