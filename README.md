# Building Retrofit Sequence

This command plans energy upgrades for someone who manages many buildings on a yearly budget. You
describe the buildings and the possible upgrades in four spreadsheets. It chooses a year for each
worthwhile job, and reports the spending, the energy use and any year that misses your target.

It knows that insulation changes what later equipment must deliver and what it can save. So it tends
to insulate before a boiler wears out, and then buys a smaller one.

## Making a plan

From the top of the project, build the program and give it a folder of sheets:

    stet build
    tmp/main examples/village

```text
JOBS
Year  Building  Job                               Cost  Saves kWh/yr  Why
2027  School    Loft                         14,000.00        46,154  pays for itself
2027  Library   Loft                          7,500.00        19,757  pays for itself
2028  School    Walls                        58,000.00        78,462  pays for itself
2029  Library   Heat pump, 46 kW (not 55)    43,500.00        66,937  for the target
2030  School    Gas boiler, 84 kW (not 140)  20,600.00        27,859  old heating wears out

LEFT OUT
Building  Measure    Why
School    Heat pump  no room in the budget
Library   Windows    no room in the budget
Library   Floor      the building is never vacant

YEARS
Year       Budget       Spent  Fuel bill  Use kWh  Target kWh
Today                          33,396.00  417,450
2027    25,000.00   21,500.00  28,123.12  351,539     380,000
2028    60,000.00   58,000.00  21,846.16  273,077     250,000  MISSED
2029    45,000.00   43,500.00  20,642.54  206,140     200,000  MISSED
2030    45,000.00   20,600.00  18,413.82  178,281     150,000  MISSED
Total  175,000.00  143,600.00

WARNINGS
When  What
2028  The target is missed by 23,077 kWh.
2029  The target is missed by 6,140 kWh.
2030  The target is missed by 28,281 kWh.
```

"84 kW (not 140)" means that the boiler would have needed 140 kW without the insulation. New
heating is sized for the peak, or for delivering the year's heat in 8,760 hours if that takes more.

It exits with 0 when it prints a plan, even one with warnings, with 2 for bad input, and with 3 if
the output was lost or the plan couldn't be saved.

On four cores, thirty buildings with seven measures each usually take up to 10 seconds for ten
years, and 40 for twenty-four. Three hundred buildings usually take one to four minutes for ten
years, though one plan of 1,200 jobs needed about ten minutes. Revising a plan takes about as long,
or less.

## What you supply

Copy [examples/village](examples/village), and edit its four sheets. They're UTF-8 CSV, with commas
between cells and no thousands separators. Other columns are ignored, but no two may have the same
heading. Use any one currency. A figure that's within range is taken as typed, so a saving of 0.15
is 0.15 percent, and a life of 2030 is 2,030 years.

| Sheet | Column | Meaning |
|-|-|-|
| years.csv | `year` | One row for each year, in order |
| | `budget` | The most that may be spent on jobs in that year |
| | `target_kwh` | The most energy that all the buildings should buy for heat. May be empty |
| buildings.csv | `building` | Its name |
| | `heat_kwh`, `peak_kw` | The heat that it needs in a year, and the power on the coldest day |
| | `efficiency_percent`, `fuel_price` | Of its present heating. The price is for each kWh bought |
| | `age_years`, `life_years` | That heating's age in the first year, and the age at which it's worn out |
| | `vacant_years` | Such as `2028 2030-2032`. May be empty |
| insulation.csv | `building`, `measure`, `cost` | Anything that lowers a building's demand |
| | `heat_saving_percent`, `peak_saving_percent` | What it saves of the demand that's left |
| | `life_years` | The years that it lasts. This is a life, and not a payback time |
| | `needs_vacancy` | `yes` if it can only be done in a vacant year, or `no` |
| heating.csv | `building`, `measure` | Equipment that could replace a building's heating |
| | `fixed_cost`, `cost_per_kw` | It costs the first, plus the second for each kW of its size |
| | `max_kw` | The largest size on offer. May be empty |
| | `efficiency_percent`, `fuel_price` | A heat pump with a seasonal COP of 3.2 has 320 |
| | `life_years`, `needs_vacancy` | As above |

An insulation row is refused if that measure, done alone to the building as it is today, would leave
a peak that couldn't deliver the heat that's left in 8,760 hours. That's so even if it could never
be planned. Measures that only go too far together aren't refused, and there's no warning: new
heating is then sized to run all year, with no margin for a cold day.

## Revising an approved plan

`--save` prints the report, and then writes the plan as a sheet of decisions. When your figures
change, `--revise` reads that sheet, like the other four, and plans around it. Either option is
refused if it's given twice.

    tmp/main examples/village --save plan.csv
    tmp/main examples/village --revise plan.csv --save plan.csv

You can edit the sheet, or write your own. For example, put this in plan.csv:

```text
year,building,measure,status
2027,School,Loft,fixed
2028,School,Walls,agreed
,Library,Windows,never
```

| Status | Meaning | In the report |
|-|-|-|
| `fixed` | Done in that year, worthwhile or not | "fixed" |
| `agreed` | Kept in that year if possible, and otherwise moved or dropped | Its usual reason, or "only as agreed" |
| `never` | Not planned. Leave the year empty | "ruled out" |

Then revise it:

    tmp/main examples/village --revise plan.csv

The report now begins with CHANGES, which has each measure whose years differ from the sheet's. Here
all three decisions stand, and three new jobs are added:

```text
CHANGES
Building  Measure     Was   Now
School    Gas boiler  none  2030
Library   Loft        none  2027
Library   Heat pump   none  2029
```

New jobs may use spare budget. But the life of new or moved heating never overlaps that of fixed or
kept heating in its building. LEFT OUT counts such a year as "other heating is planned" only if the
heating could otherwise be done then, so heating that's always too small or never vacant says so.

If it's enough to drop the jobs that have lost their vacant year, or some one agreed job, then no
more agreed jobs than that change, unless it leaves less heating worn out. Cutting a year's budget
by a tenth usually changes one to five of eighty jobs. If money is so short that heating is left
worn out, dozens may change, even with the same budgets, since one worn-out year counts for more
than any number of agreed jobs. To stop a job from moving, fix it.

The sheet is refused, with the line that's at fault, in these cases:

- A building, a measure or a status is unknown.
- A year is after the plan, is missing, or is given with `never`.
- Insulation or a `never` measure has two rows, or a building has two heating jobs in one year.
- A fixed job needs vacancy in a year when the building is occupied.
- Fixed heating is too small after the fixed insulation alone.
- The fixed jobs overspend a year by themselves. Agreed insulation doesn't count toward making them
  cheaper.

### Saving

A saved job is `fixed` if it was fixed, and otherwise `agreed`. The `never` rows are kept. Nothing
is saved for bad input or if the report was lost. If a save fails, the report has still been
printed, and the old file is left whole.

`--save` replaces any file that you give it, without asking, even one of the estate's four sheets.
An edit that you make to the file during a run is lost when it's saved over.

You can add columns of your own, such as a contract number. They never affect a plan. With
`--revise`, they're saved after the usual four, in their order, with headings and cells unchanged.

- A row that stays keeps its cells, including past and `never` rows.
- A moved job takes its cells with it. Where a measure has several years, those that it lost are
  paired with those that it gained, earliest with earliest.
- A new job's cells are empty, and a dropped job's row goes.

## Carrying a plan into the next year

Take last year off years.csv, add a new one, bring buildings.csv up to date, and revise the saved
plan. A `fixed` or `agreed` row from before the plan's first year is a past job, which is finished
and paid for. If one has slipped, change its year.

- It uses no budget, changes nothing in buildings.csv, and isn't in JOBS or in CHANGES' Was.
- Its building or measure may have left the sheets. Its vacancy and size aren't checked.
- A misspelled or former name is taken as gone, so its insulation may be planned again.
- Past heating holds nothing back. The same heating may be planned again, or ruled out.
- Past insulation that's still in insulation.csv isn't planned again, since the meters already show
  its saving. LEFT OUT says "already done", and a second row for it is refused.
- `--save` puts the past rows first, in their order, with names and status as you spelled them.

## How it chooses

Of the plans that are within budget and follow your decisions, it prefers the one with:

1. the fewest years that buildings spend on worn-out heating, then
2. the fewest agreed jobs moved or dropped, then
3. the fewest kWh above target, then
4. the lowest cost: the fuel, plus each job's cost spread evenly over its `life_years`. Only years
   in the plan count, but heating that the plan buys and then replaces counts in full. There's no
   interest or inflation.

So insulation that doesn't pay is still done if it brings new heating within a year's budget, and
it comes before work on buildings whose heating is sound.

A job "pays for itself" if it lowers that cost. Insulation goes on saving to the plan's end. It's
taken to be renewed, so its yearly share goes on too, but renewals aren't jobs and use no budget.

The saving on smaller heating is spread over the heating's life too, which has two limits:

- A measure that lasts 5 years may not pay, though it shrinks heating that lasts 20.
- Insulation that's done long before heating that comes at the plan's end gets little credit for
  shrinking it, unless you make the plan longer.

A target justifies any job that helps to meet it, at any price within the budget. So one that's out
of reach draws the budget into any job that saves energy. Leave the targets empty to see what pays.

The search isn't exhaustive, so a better plan may exist, most of all when money is very short. A
warning doesn't mean that no plan could avoid it. The same sheets always give the same plan.

## What's proved, and what's tested

Three rules matter most, and they are proved of every plan:

1. **No year's spending exceeds its budget by a cent.** Each job costs what its measure says.
2. **Nothing is saved twice.** Each saving is calculated on the demand that earlier work left, a
   year's savings add up to exactly the fall in energy use, and no insulation is done twice.
3. **New heating covers the building's demand,** both its peak and its year's heat, in its own year
   and every later one. It's the smallest whole number of kW that does so in its own year.

The proofs are about the plan that's worked out from your figures and decisions. Reading those from
the sheets, printing the report and writing the saved sheet are only tested.

### What else is proved

- **The choice of jobs.** Work that needs an empty building falls in a vacant year. Plans are added
  up and compared as "How it chooses" says, with each building's fuel to the nearest cent. Dropping
  one job that isn't fixed would make the plan worse, overspent or impossible, and adding one
  wouldn't give a better plan within your budgets and decisions.
- **Your decisions.** Fixed jobs are done in their years, and nothing that's ruled out is planned.
  New or moved heating never overlaps fixed or kept heating in its building. A row that's taken as
  past costs nothing, and insulation that's found to be already done isn't planned again.
- **Agreed jobs.** If the fixed and agreed jobs all fit by themselves, every one is kept. If they
  fit without those that have lost their vacant year, or some one agreed job, or both, then no more
  than that are moved or dropped. The exception to both is a plan with fewer worn-out years.
- **Warnings.** Every missed target has a warning with the right number of kWh, and every year on
  worn-out heating has one too. No warning is false.
- **Reasons.** A job's reason is true if the plan is possible without it. A reason for leaving a
  measure out is true of adding that one measure, except for the three that are named below. So a
  measure that "doesn't pay for itself" might still pay along with another.
- **Bad input.** No report is made if one measure alone would leave too low a peak, or if the fixed
  jobs overspend a year by themselves. Nothing is saved until the input has been accepted and the
  report printed.

The proofs are about runs that finish. The range of each number is checked as it's read, and
arithmetic is checked for overflow at run time. Nothing rules out such a check stopping the program.

### What's only tested

- **The plan is a good one.** That includes replacing heating that only fits, or is only affordable,
  after several insulation jobs. It also includes moving few agreed jobs when more have to go than
  the proof covers, or when worn-out heating needs their money.
- **A possible plan is never taken to be impossible.** The proofs about dropping, adding and keeping
  jobs rely on this. A plan should only be impossible if a building is occupied, heating is too
  small or a decision forbids it.
- **The remaining reasons are true.** They are "never vacant", "too small" and "other heating is
  planned", and the reason for insulation that later heating can't do without.
- **The sheets are read correctly.** Rows that clash or fall after the plan are refused, and a peak
  saving is refused only when it's too large. The right rows are taken as past, and past heating
  holds nothing back. Neither your own columns nor `payback_years` changes a job.
- **A saved sheet reads back,** with its past rows and your own columns. A kill, a power cut or a
  failing disk leaves either the old sheet or the new one.

The tests compare small estates with a slow model that tries every plan. The same model checks
every job and reason in generated estates of up to thirty buildings and ten years. Scripts audit
thirty-building reports with their own arithmetic, revise such a plan, carry 100,000 past rows, and
run the examples on this page. These two commands check everything, and take several minutes:

    stet prove --thorough
    stet test --thorough --scripts
