# Notes

## Open questions about the spec
None.

## Rules that must always hold
1. All water is accounted for, to the litre, including what's still traveling when the run ends.
2. No water is invented: a dam never releases water that it doesn't have.
3. Over a whole step, a reservoir receives exactly what left the dam above in the same span of time,
   one travel delay earlier. It can use that water throughout the step, so the timing is exact only
   if the delay is a whole number of steps.
4. No turbine ever runs in a forbidden range, and the turbines' shares add up to the turbine flow. A
   turbine that's out takes no water and makes no power, even in a flood.
5. A request that obeys every rule is followed exactly. Any other becomes the nearest release that
   obeys them all, if there is one, and the report says why.
6. If no release obeys every rule, no rule gives way to a less important one. The report always says
   which rules failed and by how much, and that includes any step that ends beyond a level in force.
7. Over any stretch of steps, what a ramp allows differs from its hourly rate times the hours by
   less than 0.001 m³/s.
8. A withdrawal takes only the water that's there above `min_volume`, and that water makes no power
   and never reaches the river or the next reservoir. It comes ahead of the schedule, the minimum
   flow, the ramps and the level limits, so the release is chosen, explained and judged on the water
   that's left. A short withdrawal is reported, but isn't a failed rule.
9. Splitting a forbidden range into two that touch changes no answer, and never changes whether it's
   refused.
10. Reordering or repeating the rows of the limits, or dividing them among files in any order, changes
    no answer.

## Other rules that a user would notice
- A request inside a forbidden range moves to the range's edge, and the difference is spilled only if
  another rule needs it.
- Turbines that are scheduled at 0 may be started when a rule needs more flow. Only a `turbine_out`
  row keeps one off.
- The turbines' capacity is the sum of the last flows in their tables, even if those are forbidden.
  It's named only when the request exceeds it. So if full turbines and a full spillway can't keep the
  minimum flow, only the spillway is named.
- Each step is judged alone. Water isn't held back for tomorrow's minimum flow or withdrawal, or drawn
  down ahead of a flood, and the later failure is reported.
- What a withdrawal didn't get isn't made up in a later step.
- The tailwater is fixed. It doesn't rise with the release, or with the next reservoir. A dam with
  turbines is refused if its tailwater is above its lowest level.
- The water that's available is rounded down to whole litres a second, so a "dry" reservoir may keep
  a few m³. Nothing that's rounded off is lost.
- A reservoir needs room for one litre a second for one step, which is 3.6 m³ with hourly steps.
- The minimum flow and the ramps apply to the whole flow in the river: turbines, spill and overflow.
- Nothing limits how fast turbines start or stop, and passing through a forbidden range between two
  steps isn't a breach.
- A flow between 0 and a turbine's least flow is reported as a forbidden range. That gap isn't
  joined to a listed range, so a range that begins at the least flow leaves it safe, unless another
  listed range ends there.
- In the middle of a forbidden range, the lower edge is called the nearest.
- A rule's "worst step" is the first of those that are equally bad.
- A level limit may be below `min_volume` or above `max_volume`. One that the reservoir can't reach
  fails in every step.
- The releases that reasons are about are judged by their levels as any other is. Releasing more
  than would empty the reservoir, or less than would stop it overflowing, comes no closer to a level.
- A level that's missed by less than half a millimetre fails by 0.001 m, though the level and the
  limit may be shown as equal. A limit that's halfway between two millimetres is shown as the higher.
- Where rows of one level overlap, only the one that holds is named in a reason or a failure.
- Every CSV file may have spaces around a cell or a heading, blank lines and a byte-order mark. A
  blank line has nothing but spaces and tabs, so one with a comma isn't blank. It's skipped even
  before the header, though not inside a quoted cell, and it still counts in line numbers.
- `A to A` is refused wherever `A to B` is.
- An unknown field or column, a blank cell, a number with too many places, and a negative inflow or
  withdrawal are refused.
- Input is limited to flows of 10,000,000 m³/s, levels within 100,000 m of zero, 1,000,000 MW for a
  turbine, 1,000,000 minutes for a step or a delay, and 10¹⁵ m³ of water in a run. Withdrawals
  neither add to that water nor take from it.
