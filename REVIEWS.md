# Reviews

## 2027-01-06, of commit 34714d9

### Bug: a second `--limits` silently drops the first
Input: the example's three files, and two files of limits.

    licence.csv                    outages.csv
    dam,limit,from,to,value        dam,limit,from,to,value
    Millrace,min_flow,1,8,500      Highgate,turbine_out,3,4,2

    tmp/main example/dams.json example/inflows.csv example/schedule.csv \
      --limits licence.csv --limits outages.csv

The right answer: exit with 2, since the command takes one file of limits, or else apply both. With
both rows in one file, the report ends "A rule FAILED for 8 of 16". A planner who names a licence
mustn't be told that every rule was kept when it was never read.

What it did: it printed the report for outages.csv alone, ending "Every rule was kept", and exited
with 0, with no warning. With the two options swapped it exits with 1, and the outage is dropped.
The first file needn't even exist. Many commands let the last of a repeated option win, but neither
README.md, NOTES.md nor `--help` says so here, and an unknown field or column is refused.

### For the owner to decide
These follow the rules as they're written, but could hurt a planner.
1. **A level that's held exactly can fail in every step.** Give the example `max_level` and
   `min_level` rows of 436.1 for Highgate, from step 2 to 8. The level shows as 436.100, yet all
   seven steps fail the minimum level by 0.001 m. The reservoir is 2 m³ short of 42,200,000, since
   no whole litre a second lands on that volume. Should a miss that small count?
2. **A canal that goes short still ends with "Every rule was kept" and exit code 0** (question 2 in
   NOTES.md). I set Millrace's `min_flow` to 0 and its withdrawal to 1,000, and it fell short in all
   8 steps, by up to 970 m³/s. The summary has its table, but a script that reads the exit code or
   the CSV's `status` won't see it.
3. **Outages among many different fixed-flow turbines take minutes.** I gave one dam 8,760 hourly
   steps, turbines of 20 to 300 m³/s each, and six outages of 1 to 14 days for each turbine. 20
   turbines took 5 s, 26 took 50 to 65 s, and 32 took 100 s or more. Without the outages each took
   under a second. README.md names this gap, and the last ticket accepts the limits' speed.
4. **A CSV file that's cut short can still be read.** Without its last two bytes, example/limits.csv
   gives Millrace a minimum flow of 5 in place of 55, with no warning. Requiring a final newline
   would catch that, but would refuse some sound files, and miss limits cut at the end of a row.
5. **Memory grows with the run, even for the summary.** 525,600 steps at ten dams, which is five
   years of five-minute steps, took 2 GB and 10 s.

### What I tried, and found nothing wrong with
- 8,000 random chains against a model of my own, written in exact fractions, that tries every
  release. They had up to 4 dams, 4 turbines and 30 rows of limits to a dam, and 25 steps of 1 to 60
  minutes, with withdrawals, flat tables of levels and delays longer than the run. The releases,
  shares, levels, power, failed rules, totals, summary tables and exit codes all agreed. It didn't
  check the numbers in the reasons' sentences.
- 20,000 chains with the smallest and largest numbers. Each ran, or was refused for too much water.
- Odd numbers, names and encodings; repeated columns, fields and whole files; empty and swapped
  files; links and pipes; the CSV report as a schedule; and output that's full or closed.
- 3,000 dams, 315,000 rows of limits, and a table of 100,000 levels with one of 500 by 500 powers.
  Each took under a second.
