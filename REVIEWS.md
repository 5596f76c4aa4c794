# Reviews

Both bugs below have since been fixed, as have the lost columns and the second `--revise`. The owner
has left the other points as they are.

## 2027-01-08, at 662689c

One bug was found. No plan overspent, saved anything twice or undersized its heating.

### Bug: one agreed job that no longer fits moves others that still do

Four buildings, planned for twenty years, in which each needs a boiler twice. years.csv has
`2027,40000,` and the same for every year to 2046.

```text
buildings.csv
building,heat_kwh,peak_kw,efficiency_percent,fuel_price,age_years,life_years,vacant_years
A,300000,150,80,0.08,19,20,2027
B,200000,100,80,0.08,18,20,
C,200000,100,80,0.08,17,20,
D,300000,150,80,0.08,18,20,

insulation.csv
building,measure,cost,heat_saving_percent,peak_saving_percent,life_years,needs_vacancy
A,Loft,5000,10,10,30,yes

heating.csv, with the same two rows for B, C and D in turn
building,measure,fixed_cost,cost_per_kw,max_kw,efficiency_percent,fuel_price,life_years,needs_vacancy
A,Boiler,8000,150,,92,0.08,15,no
A,Heat pump,15000,800,,320,0.22,15,no
```

Run `tmp/main estate --save plan.csv`, which agrees A's loft and eight boilers. Then empty A's
`vacant_years`, and run `tmp/main estate --revise plan.csv`.

**The right answer** is to drop the loft and change nothing else. An agreed job is "kept in that
year if possible", and all eight boilers still fit their budgets, with no heating worn out. The
program agrees: delete the loft's row from plan.csv, and CHANGES says "None."

**What it did** was to move four of the boilers too, which gains nothing in wear, energy or cost:

```text
CHANGES
Building  Measure  Was        Now
A         Loft     2027       none
A         Boiler   2028 2043  2027 2042
D         Boiler   2027 2042  2028 2043
```

There's no warning, and `--save` then records the moved years as the agreed ones.

NOTES.md allows a plan that isn't the best, but this is the churn that `--revise` was asked for to
end, and it's usual in long plans. In each of nine thirty-building estates of 20 or 24 years, with
heating that lasts 15 or 20, making one insulation job impossible moved or dropped 4 to 12 agreed
jobs where 1 would do. Over 40 years it was 27 of 149, and targets were missed by 1,311,902 kWh.
With that one row deleted, the other 148 were kept and every target was met. It wasn't seen in plans
of 10 or 15 years.

### For the owner to decide

Each of these was tried on examples/village. They look deliberate, but could hurt.

1. **Saving drops your own columns.** Add a `contract` column to plan.csv, and
   `--revise plan.csv --save plan.csv` removes it without a word, from the past rows too.
2. **Forgetting `--revise` wipes the record.** `--save plan.csv` alone loses every past, fixed and
   `never` row. `--save` will replace years.csv too. You've accepted that it may replace any file.
3. **A misspelled or renamed past row is silently taken as gone.** With
   `2026,Old School,Loft,fixed`, School's loft is planned and paid for again, and its saving is
   counted a second time. Rows for years in the plan would be refused for such a name.
4. **A true record can be refused.** Insulation that was done in 2010 and renewed in 2026 is "listed
   twice" while it's in insulation.csv, as is a past row beside a `never` (NOTES.md, question 2).
   A finished measure that saved 70 percent of the peak is refused once buildings.csv shows that. A
   sold building's `never` row is refused as unknown.
5. **Measures that cut the peak too far together give no warning.** Savings of 60 and 75 percent
   sell the 140 kW school a 27 kW heat pump, which has no margin for a cold day.
6. **Fixed heating can leave a building worn out.** With School's boiler worn out today and a new
   one fixed for 2030, nothing is bought for 2027 to 2029. There is a warning.

### What else was tried

- 2,343 small estates with random fixed, agreed, `never` and past rows, against a separate model.
  All 1,898 plans had the right costs and savings, and saved and revised to themselves. Those small
  enough to compare with every plan were the best. Fixed jobs that fit were never refused.
- Estates of 30, 100 and 300 buildings, with a job made impossible, and 30 with a budget cut. Five
  were carried on for three years with noisy meter readings, and lost no past row.
- Times, which were within README.md's: 72 s for 300 buildings. Thirty took 64 s for 40 years, and
  28 s with 27 measures each.
- Byte-order marks, CRLF, empty columns, odd and huge numbers, names with quotes and line breaks,
  empty and cut files, links, pipes and a full disk for the report.

## 2027-01-08, second review, at b58d0fc

One new bug was found. The one above is still open, and wasn't tried again.

### Bug: heating is left worn out, though insulating first would make it affordable

A hall and 29 houses, planned for ten years. years.csv has `2027,140000,` and the same for every
year to 2036. In each sheet, repeat the `House 1` rows for `House 2` to `House 29`, in that order.

```text
buildings.csv
building,heat_kwh,peak_kw,efficiency_percent,fuel_price,age_years,life_years,vacant_years
Hall,400000,250,80,0.08,15,20,
House 1,90000,50,80,0.08,5,20,

insulation.csv
building,measure,cost,heat_saving_percent,peak_saving_percent,life_years,needs_vacancy
Hall,Loft,30000,12,12,30,no
Hall,Walls,110000,20,20,30,no
Hall,Windows,100000,12,15,25,no
Hall,Floor,60000,7,5,30,no
House 1,Loft,5000,12,12,30,no
House 1,Windows,22500,12,15,25,no
House 1,Walls,25000,25,25,30,no

heating.csv
building,measure,fixed_cost,cost_per_kw,max_kw,efficiency_percent,fuel_price,life_years,needs_vacancy
Hall,Heat pump,15000,800,,320,0.26,20,no
House 1,Heat pump,15000,800,,320,0.26,20,no
```

Run `tmp/main estate`. Only the hall's heating wears out, in 2032.

**The right answer** leaves nothing worn out, since that comes before all else. After the hall's
loft, walls and windows, a 150 kW heat pump costs 135,000, which fits a year's budget. The program
agrees: given `--revise` and the one row `2031,Hall,Windows,fixed`, it buys that heat pump in 2032,
still insulates all of the same houses, and has no warnings.

**What it did** was to insulate the houses, whose heating is sound, and leave the hall on worn-out
heating for five years. It left 390,000 unspent, with nothing spent at all in 2035 or 2036.

```text
LEFT OUT
Hall      Windows    doesn't pay for itself
Hall      Floor      no room in the budget
Hall      Heat pump  no room in the budget

WARNINGS
2032-2036  Hall is left with worn-out heating.
```

So the report tells the manager to find more money, and not to bother with the windows. Saving the
plan and revising it leaves the same five years.

NOTES.md allows a plan that isn't the best, and there is a warning. But insulating so that the
replacement can be smaller is the job that SPEC.md describes, at the size that it names, and money
isn't short. With 28 houses, the hall gets its heat pump.

How often: with houses of random sizes and ages, this hall was left worn out in 7 of 8 estates, and
in 4 of 4 with targets. Fixing its four jobs by hand left nothing worn out in any. It's rarer where
the large buildings' insulation is cheaper for their size: 3 of 48 runs on twelve such estates left
4 to 6 worn-out years where a plan with none was found by hand.

### For the owner to decide

1. **An edit made during a run is lost.** Add a row to plan.csv a second after starting
   `--revise plan.csv --save plan.csv`. The save removes it without a word, and exits with 0. A run
   takes from seconds to minutes, so there's time for that.
2. **A second `--revise` silently replaces the first.** With
   `--revise never.csv --revise plan.csv`, a measure that never.csv rules out is planned.
3. **Some likely slips are read as figures.** On examples/village, each of these gives a plan:
   - A saving of `0.15`, meant as 15 percent. An efficiency written as a fraction is refused.
   - A calendar year in buildings.csv. `2030` for `life_years` means that the heating never wears
     out, so there's no warning, and `2010` for `age_years` means that it already has.
   - `2028,60,000` in years.csv, which is a budget of 60 and a target of 0.

### What else was tried

- About 45 odd cells, headings and rows, among them other spellings of yes, numbers and vacant
  years, and measures pasted twice with stray spaces. Those that aren't listed above were read
  rightly or refused with their line, but for a name with a zero-width space, which is a new name.
- Thirty buildings with ample money, against each one planned alone. Over ten years the jobs were
  the same. Over twenty, five buildings' boilers came in other years.
- Targets set 1 percent above what a known plan uses. Three of four estates met them all, and the
  other missed by 21,234 kWh in all, on over 5 million a year.
- Ten-year revisions after a year's freeze, a cut to every budget, dearer insulation and a boiler
  that fails early. None left heating worn out, and 3 to 26 of about 95 jobs moved. Shuffled
  rows, reversed sheets and fixing every job changed nothing.
- The largest numbers allowed, plans of up to 200 years, and 120 measures in one building (24 s).
  Nothing panicked. Folders with odd names, or reached through a link, gave the same report.
