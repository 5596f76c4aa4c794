# Reviews

## 2027-01-08, at 662689c

One bug was found. No plan overspent, saved anything twice or undersized its heating.

### Bug: one agreed job that no longer fits moves others that still do

Four buildings, planned for twenty years, in which each needs a boiler twice. years.csv has
`2027,40000,` and the same for every year to 2046.

```text
buildings.csv
building,heat_kwh,peak_kw,efficiency_percent,fuel_price,age_years,life_years,vacant_years
A,300000,150,80,0.08,19,20,2027
B,200000,100,80,0.08,18,20,
C,200000,100,80,0.08,17,20,
D,300000,150,80,0.08,18,20,

insulation.csv
building,measure,cost,heat_saving_percent,peak_saving_percent,life_years,needs_vacancy
A,Loft,5000,10,10,30,yes

heating.csv, with the same two rows for B, C and D in turn
building,measure,fixed_cost,cost_per_kw,max_kw,efficiency_percent,fuel_price,life_years,needs_vacancy
A,Boiler,8000,150,,92,0.08,15,no
A,Heat pump,15000,800,,320,0.22,15,no
```

Run `tmp/main estate --save plan.csv`, which agrees A's loft and eight boilers. Then empty A's
`vacant_years`, and run `tmp/main estate --revise plan.csv`.

**The right answer** is to drop the loft and change nothing else. An agreed job is "kept in that
year if possible", and all eight boilers still fit their budgets, with no heating worn out. The
program agrees: delete the loft's row from plan.csv, and CHANGES says "None."

**What it did** was to move four of the boilers too, which gains nothing in wear, energy or cost:

```text
CHANGES
Building  Measure  Was        Now
A         Loft     2027       none
A         Boiler   2028 2043  2027 2042
D         Boiler   2027 2042  2028 2043
```

There's no warning, and `--save` then records the moved years as the agreed ones.

NOTES.md allows a plan that isn't the best, but this is the churn that `--revise` was asked for to
end, and it's usual in long plans. In each of nine thirty-building estates of 20 or 24 years, with
heating that lasts 15 or 20, making one insulation job impossible moved or dropped 4 to 12 agreed
jobs where 1 would do. Over 40 years it was 27 of 149, and targets were missed by 1,311,902 kWh.
With that one row deleted, the other 148 were kept and every target was met. It wasn't seen in plans
of 10 or 15 years.

### For the owner to decide

Each of these was tried on examples/village. They look deliberate, but could hurt.

1. **Saving drops your own columns.** Add a `contract` column to plan.csv, and
   `--revise plan.csv --save plan.csv` removes it without a word, from the past rows too.
2. **Forgetting `--revise` wipes the record.** `--save plan.csv` alone loses every past, fixed and
   `never` row. `--save` will replace years.csv too. You've accepted that it may replace any file.
3. **A misspelled or renamed past row is silently taken as gone.** With
   `2026,Old School,Loft,fixed`, School's loft is planned and paid for again, and its saving is
   counted a second time. Rows for years in the plan would be refused for such a name.
4. **A true record can be refused.** Insulation that was done in 2010 and renewed in 2026 is "listed
   twice" while it's in insulation.csv, as is a past row beside a `never` (NOTES.md, question 2).
   A finished measure that saved 70 percent of the peak is refused once buildings.csv shows that. A
   sold building's `never` row is refused as unknown.
5. **Measures that cut the peak too far together give no warning.** Savings of 60 and 75 percent
   sell the 140 kW school a 27 kW heat pump, which has no margin for a cold day.
6. **Fixed heating can leave a building worn out.** With School's boiler worn out today and a new
   one fixed for 2030, nothing is bought for 2027 to 2029. There is a warning.

### What else was tried

- 2,343 small estates with random fixed, agreed, `never` and past rows, against a separate model.
  All 1,898 plans had the right costs and savings, and saved and revised to themselves. Those small
  enough to compare with every plan were the best. Fixed jobs that fit were never refused.
- Estates of 30, 100 and 300 buildings, with a job made impossible, and 30 with a budget cut. Five
  were carried on for three years with noisy meter readings, and lost no past row.
- Times, which were within README.md's: 72 s for 300 buildings. Thirty took 64 s for 40 years, and
  28 s with 27 measures each.
- Byte-order marks, CRLF, empty columns, odd and huge numbers, names with quotes and line breaks,
  empty and cut files, links, pipes and a full disk for the report.
