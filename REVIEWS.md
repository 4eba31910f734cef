# Reviews

## 2027-01-06, of commit 34714d9

### Bug: a second `--limits` silently drops the first
Input: the example's three files, and two files of limits.

    licence.csv                    outages.csv
    dam,limit,from,to,value        dam,limit,from,to,value
    Millrace,min_flow,1,8,500      Highgate,turbine_out,3,4,2

    tmp/main example/dams.json example/inflows.csv example/schedule.csv \
      --limits licence.csv --limits outages.csv

The right answer: exit with 2, since the command takes one file of limits, or else apply both. With
both rows in one file, the report ends "A rule FAILED for 8 of 16". A planner who names a licence
mustn't be told that every rule was kept when it was never read.

What it did: it printed the report for outages.csv alone, ending "Every rule was kept", and exited
with 0, with no warning. With the two options swapped it exits with 1, and the outage is dropped.
The first file needn't even exist. Many commands let the last of a repeated option win, but neither
README.md, NOTES.md nor `--help` says so here, and an unknown field or column is refused.

### For the owner to decide
These follow the rules as they're written, but could hurt a planner.
1. **A level that's held exactly can fail in every step.** Give the example `max_level` and
   `min_level` rows of 436.1 for Highgate, from step 2 to 8. The level shows as 436.100, yet all
   seven steps fail the minimum level by 0.001 m. The reservoir is 2 m³ short of 42,200,000, since
   no whole litre a second lands on that volume. Should a miss that small count?
2. **A canal that goes short still ends with "Every rule was kept" and exit code 0** (question 2 in
   NOTES.md). I set Millrace's `min_flow` to 0 and its withdrawal to 1,000, and it fell short in all
   8 steps, by up to 970 m³/s. The summary has its table, but a script that reads the exit code or
   the CSV's `status` won't see it.
3. **Outages among many different fixed-flow turbines take minutes.** I gave one dam 8,760 hourly
   steps, turbines of 20 to 300 m³/s each, and six outages of 1 to 14 days for each turbine. 20
   turbines took 5 s, 26 took 50 to 65 s, and 32 took 100 s or more. Without the outages each took
   under a second. README.md names this gap, and the last ticket accepts the limits' speed.
4. **A CSV file that's cut short can still be read.** Without its last two bytes, example/limits.csv
   gives Millrace a minimum flow of 5 in place of 55, with no warning. Requiring a final newline
   would catch that, but would refuse some sound files, and miss limits cut at the end of a row.
5. **Memory grows with the run, even for the summary.** 525,600 steps at ten dams, which is five
   years of five-minute steps, took 2 GB and 10 s.

### What I tried, and found nothing wrong with
- 8,000 random chains against a model of my own, written in exact fractions, that tries every
  release. They had up to 4 dams, 4 turbines and 30 rows of limits to a dam, and 25 steps of 1 to 60
  minutes, with withdrawals, flat tables of levels and delays longer than the run. The releases,
  shares, levels, power, failed rules, totals, summary tables and exit codes all agreed. It didn't
  check the numbers in the reasons' sentences.
- 20,000 chains with the smallest and largest numbers. Each ran, or was refused for too much water.
- Odd numbers, names and encodings; repeated columns, fields and whole files; empty and swapped
  files; links and pipes; the CSV report as a schedule; and output that's full or closed.
- 3,000 dams, 315,000 rows of limits, and a table of 100,000 levels with one of 500 by 500 powers.
  Each took under a second.

## 2027-01-06, a second review, of commit 4d5c8c2

I found no new bug. The code hasn't changed, so a second `--limits` still drops the first.

### For the owner to decide
These follow the rules as they're written, but could hurt a planner.
1. **Long steps can hide a dry river, and bring water down a chain too soon.** A flow is an average
   over its step, and water can be released in the step that it comes in.
   - Dam A spills 100 m³/s from the start, with an `initial_release` of 0 and a delay of 18 hours.
     Dam B is empty, has no inflow, and is to spill its minimum flow of 25. As one daily step, that
     ends "Every rule was kept". As 24 hourly steps, B fails its minimum flow in the first 18.
   - With daily steps and five full reservoirs that are 12 hours apart, a flood of 160 m³/s at the
     first on day 1 reaches the fifth as 10, 40, 60, 40 and 10 on days 1 to 5. The delays add up to
     two days, so 31% of it comes before any could, and its peak is 60 in place of 160.

   Should there be a warning when a delay isn't a whole number of steps?
2. **A forbidden range that's beyond a turbine's flows is ignored without warning.** SPEC.md gives
   the ranges to a dam, but the file gives them to one turbine, so a planner could write the dam's
   totals there. In the example, whose two Francis turbines take 100 each, I changed the range to
   110 to 160. Highgate then ran at 146, 150 and 120, and "Every rule was kept". Should it be refused?
3. **Dams in the wrong order are run without warning.** With the example's two swapped, water runs
   from Millrace's tailwater at 191 m up to Highgate at 436 m. With inflows of 60 at each, and 70 and
   50 scheduled at Highgate and Millrace, it gives 513 MWh in place of 563, and exits with 0.
4. **Chasing a level can make a more important rule fail later**, since each step is judged alone
   (NOTES.md). In the example, set Millrace's `ramp_down_per_hour` to 10, and schedule 70 at Highgate
   and 45 at Millrace throughout. That keeps every rule. Add `Millrace,max_level,6,8,210.3`, and the
   simulator raises the release to 148 by step 7, runs out of water, and fails the ramp down by
   42.167 in step 8. Keeping to the schedule would have failed only the level.
5. **A line of only spaces or a tab is refused**, even at the end of a CSV file, as "a different
   number of cells than the header". NOTES.md allows "blank lines", but only empty ones are skipped.

### What I tried, and found nothing wrong with
- The sentences of reasons, failures and short withdrawals, which the first review left out. I checked
  1.4 million, word for word, against a model of my own in exact fractions. They came from 6,000 random
  chains with flows of up to 350 m³/s, steps from a minute to a week, levels below the sea and shuffled
  columns. The arrivals, volumes, levels and statuses agreed too.
- On the same chains: scheduling what was released gives the same run with no departures; a shorter
  run, with its limits reversed and doubled, is the start of the longer; and the full report has the
  CSV's notes and ends with the summary.
- The ticket's "as today", against a build of 109250a. Without withdrawals, those chains gave the same
  bytes, and a year at ten dams took 4 s with each. The 23 given cases pass.
- Headings that are the same once trimmed, line endings, stray quotes, decimal commas, JSON names
  repeated through escapes, dams named `step` or `A inflow`, misspelled and empty options, input that
  comes slowly, and a slow reader on a non-blocking pipe.
- A year of five-minute steps with 200 turbines, 200,000 crossing levels, or 10,000 outages among 32
  different turbines that each run over ranges of flow. Each took under 2 s. Power tables of 1,000 by
  400 at ten dams took 8 s, and 12 turbines with 500 forbidden ranges each took 21 s.
