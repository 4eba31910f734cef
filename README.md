# reservoir

`reservoir` is a command for hydropower planners who want to test a release schedule on a chain of
dams before they use it. You give it the dams, their expected inflows and the schedule. It steps
through time, and reports each step's levels, flows and energy. Where the schedule breaks one of a
dam's rules, it makes the nearest release that obeys them all, and says why. If there's no such
release, it says which rule failed and by how much. It ends by showing where all the water went.

The simulation is proved never to lose or invent water, never to run a turbine in a forbidden range,
to choose the nearest release that obeys the rules, and to find every rule that fails. Printing the
report, and most of reading the files, are only tested.
[What's proved, and what's tested](#whats-proved-and-whats-tested) has the details.

## Run the example
[example/](example) has two dams, with Highgate upstream of Millrace, and a schedule of eight hourly
steps. From the top of this project, build the command with the Stet toolchain, and give it the dams,
the inflows and the schedule, in that order:

    stet build
    tmp/main example/dams.json example/inflows.csv example/schedule.csv

The second command prints this report:

```text
Highgate
step  inflow  arriving    asked  turbine  asked  spill  overflow        volume    level    head    power   energy  each turbine
        m³/s      m³/s     m³/s     m³/s   m³/s   m³/s      m³/s            m³        m       m       MW      MWh          m³/s
   1  60.000     0.000   25.000   25.000  0.000  0.000     0.000  42126000.000  436.063  88.032   16.777   16.777        25 | 0
   2  62.000     0.000   66.000   70.000  0.000  0.000     0.000  42097200.000  436.049  88.056   54.856   54.856        70 | 0  changed
   3  65.000     0.000  190.000  150.000  0.000  0.000     0.000  41791200.000  435.896  87.972  117.261  117.261       80 | 70  changed
   4  70.000     0.000  190.000  190.000  0.000  0.000     0.000  41359200.000  435.680  87.788  147.554  147.554      100 | 90
   5  72.000     0.000  150.000  150.000  0.000  0.000     0.000  41078400.000  435.539  87.609  116.825  116.825       80 | 70
   6  70.000     0.000  120.000  120.000  0.000  0.000     0.000  40898400.000  435.449  87.494   89.969   89.969      100 | 20
   7  66.000     0.000   10.000   40.000  0.000  0.000     0.000  40992000.000  435.496  87.473   25.218   25.218       25 | 15  changed
   8  64.000     0.000   25.000   25.000  0.000  0.000     0.000  41132400.000  435.566  87.531   16.693   16.693        25 | 0

Millrace
step  inflow  arriving    asked  turbine   asked   spill  overflow      volume    level    head   power  energy  each turbine
        m³/s      m³/s     m³/s     m³/s    m³/s    m³/s      m³/s          m³        m       m      MW     MWh          m³/s
   1   5.000    25.000   50.000   50.000   0.000   0.000     0.000  228000.000  210.912  20.056   8.862   8.862            50
   2   5.000    25.000   50.000   50.000   0.000   0.000     0.000  156000.000  210.624  19.768   8.735   8.735            50
   3   5.000    25.000   50.000   50.000   0.000   0.000     0.000   84000.000  210.336  19.480   8.607   8.607            50
   4   6.000    47.500   80.000   76.833   0.000   0.000     0.000       1.200  210.000  19.168  13.279  13.279        76.833  changed
   5   6.000   110.000  100.000  100.000   0.000   0.000     0.000   57601.200  210.230  19.115  17.100  17.100           100
   6   6.000   170.000  150.000  150.000   0.000   0.000     0.000  151201.200  210.605  19.418  25.731  25.731           150
   7   5.000   170.000  160.000  160.000  10.000  10.000     0.000  169201.200  210.677  19.641  27.718  27.718           160
   8   5.000   135.000  140.000  140.000   0.000   0.000     0.000  169201.200  210.677  19.677  24.381  24.381           140

Departures and failures (a release is turbine flow + spill, in m³/s)
Step 2, Highgate: asked for 66 + 0, released 70 + 0
  66 + 0 is 4 inside a forbidden range of the turbines, whose nearest edge is 70
Step 3, Highgate: asked for 190 + 0, released 150 + 0
  190 + 0 leaves the river 40 above the 150 that the ramp up allows
Step 4, Millrace: asked for 80 + 0, released 76.833 + 0
  80 + 0 is 3.167 more than the 76.833 that there's water for
Step 7, Highgate: asked for 10 + 0, released 40 + 0
  10 + 0 is 5 inside a forbidden range of the turbines, whose nearest edge is 15
  10 + 0 leaves the river 10 short of its minimum flow of 20
  10 + 0 leaves the river 30 below the 40 that the ramp down allows

Totals
dam        lowest  highest     last       turbines     spilled  overflowed    traveling   energy
                m        m        m             m³          m³          m³           m³      MWh
Highgate  435.449  436.063  435.566  2,772,000.000       0.000       0.000  450,000.000  585.155
Millrace  210.000  211.200  210.677  2,796,598.800  36,000.000       0.000        0.000  134.412
all                                                                                      719.567

Water balance, in m³
stored at the start     42,300,000.000
traveling at the start     225,000.000
inflow                   2,059,200.000
total in                44,584,200.000
stored at the end       41,301,601.200
traveling at the end       450,000.000
left the chain           2,832,598.800
total out               44,584,200.000
unaccounted for                  0.000

4 of 16 releases departed from the schedule. Every rule was kept.
```

## How to read the report
- **Start with the last line.** Four of the 16 releases, one for each dam in each step, had to depart
  from the schedule. With those changes, every rule was kept.
- **Each dam's table** has a row for each step. `inflow` is the dam's own, and `arriving` comes from
  the dam above. Each `asked` is what the schedule wanted, and the `turbine` or `spill` beside it is
  what was released. `volume` and `level` are those at the end of the step, and `head` is the height
  of fall at its mean volume. A row ends with `changed` if it departed from the schedule, or with
  `FAILED` if a rule couldn't be kept.
- **The departures** give the reasons, and write a release as its turbine flow + its spill. In step
  3, Highgate was asked for 190 through its turbines and no spill. It had released 70 in the step
  before, and its flow may rise by only 80 an hour, so it released 150.
- **The totals** give each dam's lowest, highest and last level, the water that left it by each way,
  and its energy. `traveling` is water that's still in the river below it when the run ends.
- **The water balance** sets all the water that the run was given against where it ended up, so
  `unaccounted for` is always 0. If a rule had failed, a table of the failures would follow it.

## Options and exit codes
Add `--format summary` to print only the totals and what follows them, or `--format csv` for a row for
each dam in each step. Add `--limits example/limits.csv` for outages, flows and levels that change
during the run. You can give `--limits` any number of times.

The exit code is 0 if every rule was kept, even by departing from the schedule, 1 if a rule failed,
2 for bad input, and 3 if the report couldn't be written.

## The files
Flows are in m³/s, volumes in m³ and levels in m, each with at most three decimal places. A flow is
the average over its step. [example/](example) has one of each file.

**The dams** are in JSON, with `step_minutes`, `turbine_models` by name, and `dams` from upstream to
downstream. Tables are read along straight lines between their points, and never beyond their ends.

All levels share one datum, such as sea level. A chain is refused if the lowest level in a dam's table
is above the highest in the table of the dam just before it. Equal is accepted, and tailwaters aren't
compared. So a wrong order isn't detected where the tables meet or overlap.

| A dam's field | Meaning |
|-|-|
| `name` | Names its columns in the other files |
| `levels` | The table of `volume` and `level`, in rising order |
| `min_volume`, `max_volume` | Nothing can be released or withdrawn below the first, and water overflows above the second. Optional: they default to the ends of `levels` |
| `initial_volume` | What's stored at the start |
| `initial_release` | The steady release before the run. It fills the river below, and the first ramp starts from it |
| `tailwater_level` | The level below the dam. The head, or height of fall, is the reservoir's level minus this |
| `turbines` | A model's name for each turbine, in the order that they take flow |
| `min_flow` | The least flow in the river below |
| `ramp_up_per_hour`, `ramp_down_per_hour` | How fast that flow may change. Optional |
| `max_spill` | The spillway's capacity. Optional |
| `delay_minutes` | The travel time to the next reservoir, or out of the chain. It needn't be a whole number of steps, but see [How water travels](#how-water-travels) |

| A turbine model's field | Meaning |
|-|-|
| `power` | `flows`, `heads`, and `megawatts` with a row for each head. The heads must cover all that its dams can have. A turbine is off, or runs between the first and the last of `flows` |
| `forbidden` | Ranges of one turbine's flow, each with `from` and `to`. A turbine may run at the ends but not between them. Ranges that touch count as one, so the flow where they meet is forbidden. Any gap, even 0.001, keeps them apart. Optional |

A forbidden range is for one turbine, not for a whole dam. So one that begins at or above its model's
last flow is refused, even if no dam uses the model. Ranges that touch or overlap count as one for
this. A whole dam's range that begins below that last flow can't be detected, and is taken to be each
turbine's.

**The inflows** are a CSV file with a `step` column that counts from 1, and `NAME inflow` for each
dam, which leaves out what comes from the dam above. **The schedule** is another, with the same
steps, `NAME turbine` for each dam, and `NAME spill` for any that spills.

The inflows may also have `NAME withdrawal` for any dam, anywhere after `step`. It's a flow that's
taken straight from the reservoir, as by an irrigation canal.

**The limits** are in any number of CSV files, each with the header `dam,limit,from,to,value`. They
all apply, as if their rows were in one file. A row is in force from step `from` through step `to`,
each from 1 to 10,000,000, and may lie beyond the run. Rows may overlap or repeat, in any order. A
bad row is refused by its file and line, even if it's never in force.

| Limit | Value | Where rows overlap |
|-|-|-|
| `turbine_out` | A turbine's place in the dam's list, from 1 | All are out |
| `min_flow` | A flow that replaces the dam's own, higher or lower | The highest holds |
| `max_spill` | Likewise | The lowest |
| `max_level` | A level in the dam's table, or `A to B` | The lowest in that step |
| `min_level` | Likewise | The highest in that step |

`A to B` moves in a straight line, from A at the end of step `from` to B at the end of a later step
`to`. A turbine that's out shows 0 in "each turbine", and the capacity, the forbidden flows and the
sharing are those of the others alone.

## How water travels
Water that comes in during a step can be released throughout that step, however late in it that water
really arrives. So a delay that isn't a whole number of steps is spread over two steps, which can
hide a shortage, flatten a flood and bring part of it down a chain early. Steps that divide the delays
avoid it.

For example, a dam begins to spill 100, and that takes 18 hours to reach an empty reservoir whose
minimum flow is 25. As one daily step, every rule is kept. As 24 hourly steps, the minimum flow fails
for 18 hours.

## How water is withdrawn
A withdrawal is taken after the step's inflow and arriving water have come in, and the release is
chosen on what's left. So it comes ahead of the schedule, the minimum flow, the ramps and the level
limits. It makes no power, and never reaches the river or the next reservoir.

If the inflows have any withdrawal column, the steps, the totals and the water balance show what was
`withdrawn`, with 0 for a dam that has none. It counts in `total out`, but not in `left the chain`.

A withdrawal can't draw the reservoir below `min_volume`. One that there isn't water for gets what
there is, in whole litres a second, and its step has a note like this:

    the withdrawal of 12 is 7 more than the 5 that there's water for

The summary counts those steps in "Withdrawals that fell short". That isn't a failed rule, so by
itself it doesn't change the exit code.

## How a release is chosen
A request that breaks a rule becomes the nearest release that obeys them all, counting the change in
turbine flow plus the change in spill. A tie goes to the one that spills least, and then to the one
that releases least.

A dam never releases water that it doesn't have, exceeds its turbines' or spillway's capacity, or
runs a turbine in a forbidden range. If the other rules can't all be kept, it comes as close as it
can to each, in this order, and reports what failed:
1. Don't overflow. Water that can't be passed goes over the top, and on down the river.
2. Keep the minimum flow.
3. Don't ramp down too fast.
4. Don't ramp up too fast.
5. Don't end the step above the maximum level.
6. Don't end it below the minimum level.

A release is judged by the level that it would leave after any overflow, and one that there isn't
water for counts as leaving `min_volume`. Neither that level nor the limit is rounded, and equal keeps
the rule. Closeness is by volume. A miss is shown rounded up to the millimetre, and these failures
have their own table, "Levels that failed".

Flows are whole litres a second, so each ramp carries its fraction from step to step. Take its hourly
rate times the hours from the start of the run to the end of a step, and round that down to whole
litres a second. The step's allowance is that number less the same number for the step before. So 80
an hour in five-minute steps allows 6.666, 6.667, 6.667, 6.666 and so on. A change within the
allowance keeps the rule, though it may exceed the exact rate by less than 0.001 m³/s. What a step
doesn't use isn't saved for later.

Each turbine, in the order listed, takes as much of the flow as it can while leaving the others a
flow that's safe for them.

## What to watch for
- **Chasing a level can make a ramp fail later.** Each step is judged alone. So a release that rises
  to meet a maximum level can empty the reservoir, and then fall faster than the ramp down allows,
  though keeping to the schedule would have failed only the level.
- **Equal minimum and maximum levels can fail by 0.001 m in every step,** since no whole litre a
  second may land on that exact level. Leave some room between them.
- **A CSV file that's cut inside its last number is still read,** since a file needn't end with a
  newline. A minimum flow of 55 that's cut to 5 gives no warning. Nor does a file of limits that's
  cut at the end of a row.
- **Memory grows with the run, even for the summary.** Five years of five-minute steps at ten dams
  take about 2 GB.

## What's proved, and what's tested
The proofs cover the simulation, between reading the files and printing the report. They judge each
step alone, and a release always means one in whole litres a second. The claims are on `run_all` in
src/chain.stet. src/promises.stet has what they say of each step, and src/rules.stet has the rules
in a planner's terms.

These are proved for every step of every dam, in every run that finishes:
- **Water.** A step ends with what was stored, plus what came in, less what was withdrawn and what
  flowed out, to the litre. The reservoir stays between `min_volume` and `max_volume`, and overflows
  by the fewest whole litres a second that keep it there. Each line of the water balance is right,
  and `total out` equals `total in`.
- **Withdrawals.** No more is withdrawn than was asked for. Less is withdrawn only if nothing flows
  down the river in that step, and the reservoir can't give another litre a second without going
  below `min_volume`. The release is judged on the water that's left. Withdrawn water reaches neither
  the turbines nor the river.
- **Time.** A step starts from the volume and the real outflow of the step before. Over a whole step,
  a dam receives exactly what left the dam above in the same span of time, one travel delay earlier.
  That says nothing of when it arrives within the step.
- **Ramps.** Each step is judged by its own allowance, as above. Over any stretch of steps, the
  allowances add up to the hourly rate times the hours, to within less than 0.001 m³/s.
- **Limits.** Each step is judged by the rows in force, with overlaps settled as above, and by the
  dam's own minimum flow and spillway where there's no row. A turbine that's out takes no water and
  makes no power. A level limit fails if the step ends beyond it, and only then.
- **Turbines.** Each turbine is off, or runs within its table's flows and outside its forbidden
  ranges. Their flows add up to the dam's turbine flow. Any total that those in service could safely
  share can be chosen. Splitting a forbidden range into two that touch leaves a turbine's safe flows
  as they were.
- **The release.** If any release obeys every rule, the one that's made is the nearest such release
  to the request. If none does, it comes as close as it can to each rule, in the order under "How a
  release is chosen". Ties are settled as that section says.
- **Failures.** A step's failures are all the rules that its release breaks, and no others. Each
  gives the nearest flow that would keep the rule, and how far the release is from it. For a level,
  it gives the limit to the nearest millimetre, and the miss rounded up.
- **Reasons.** When a request is changed, the reasons begin with every rule that it breaks. They may
  go on to other releases that were passed over, and each reason's rule and numbers are right for
  the release that it names. No rule that mattered is left out, except that the turbines' capacity
  may go unnamed.
- **Levels.** A step's level is within half a millimetre of what the table gives for its final
  volume. Its head is as close, for the step's mean volume.
- **Power.** Each turbine's power is within a watt of what its own table gives for its flow and that
  head, and the dam's is their sum. It's never negative, and it's 0 if the turbines take no water.
  Energy is power times the step's hours. The sum and the energy have floating-point rounding.

Two checks of the dams' file are proved too:
- **Order.** No chain is accepted in which a dam's whole table of levels is above that of the dam
  just before it. The check of the order refuses no other chain.
- **Ranges.** The search for a forbidden range that begins at or above a given flow finds the lowest
  one, and finds nothing only if there's none. Splitting a range into two that touch doesn't change
  what it finds.

These are only tested:
- The rest of reading the files, which includes applying every file of limits, matching columns, rows
  of limits and turbine models to dams, and refusing what that search finds from a model's last flow.
- The verdict: each step's status, the report's last line and the exit code.
- Printing: the tables, the sentences, each dam's totals and the tables of what failed or fell short.
- The order in which turbines fill, which passed-over releases the reasons go on to, and which edge
  is named in the middle of a forbidden range.

For these, generated chains go through the whole command, and each format is compared with a model
that tries every release. Those chains have three dams, up to three turbines and eight rows of
limits to a dam, withdrawals at any of them or none, four steps and flows of a few litres a second.
The same chains test that the report isn't changed by splitting a forbidden range, or by reordering
rows, repeating them or dividing them among files. Refusals of bad input are tested by examples and
damaged files.

The program checks as it runs that arithmetic doesn't overflow, and that no table is read beyond its
ends. The input's limits and checks are meant to rule out both. That's tested, with the smallest and
the largest numbers, but it isn't proved that a run finishes.

## Speed
A year of five-minute steps for ten dams takes about 5 seconds and 1 GB for the full report. Speed is
only tested. Turbines with different fixed flows cost the most, since each total that they can take
is listed once. That takes a second for 60 turbines of up to 300 m³/s, but 4 GB for 26 turbines with
flows in the millions.

10,000 rows of limits usually add less than half to that year's time in CSV. Most of the cost is in
printing reasons, so rows that make every step of a faultless schedule fail take a little over twice
as long. The turbines' totals are listed again for each different set of turbines that's out, which
is slow for a dam with many fixed flows. With 26 such turbines, each out six times in a year, it
takes about a minute.

## Changing the program
`stet prove --thorough` checks the proofs, and `stet test --thorough --scripts` runs the tests. The top
of src/main.tests says where a new test of the command goes. [NOTES.md](NOTES.md) has the rules that
must always hold, and smaller rules that this page leaves out, such as the largest numbers allowed.

The spec functions and the tests' slow models look like copies of the code that they check. Keep them
apart from it, or one slip would change both.
