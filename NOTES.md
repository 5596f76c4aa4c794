# Notes

## Rules that must always hold
These hold for any mix of measures, and whatever the manager has decided.

1. No year's spending exceeds its budget by a cent.
2. Each saving is calculated on the demand left by earlier work, so nothing is saved twice.
   That includes work before the plan, so past insulation is never planned again.
3. New heating covers the building's demand in the year it is installed, and in every later one.
   That is both its peak and, in 8,760 hours, its heat for the year.
4. Work that needs an empty building is only planned for a year in which the building is vacant.
5. Every year that misses its target is reported, and so is heating that's left worn out.
6. Every planned job is worthwhile, unless it's fixed: without it, the plan would be worse or would
   break a rule. Dropping an agreed job counts as worse.
7. Every fixed job is done in its year, and nothing that's ruled out is planned.
8. If the fixed and agreed jobs, with no others, can all still be done within budget, every one is
   kept. If they all fit once those that have lost their vacant year are dropped, or once some one
   agreed job is, then no more agreed jobs than that are moved or dropped. The one exception to both
   is a new plan that has fewer worn-out years than those jobs would give.
9. The life of new or moved heating never overlaps that of fixed or kept heating in its building.
10. A past job, which is a `fixed` or `agreed` row from before the plan's first year, spends none of
    the plan's budget and changes none of the figures in buildings.csv.
11. A column that the program doesn't ask for never affects a plan. That includes `payback_years`,
    and the manager's own columns in the sheet of decisions.
12. No report is printed for sheets in which a single measure leaves a peak too low to deliver the
    year's heat. That includes past insulation that's still in insulation.csv.
13. Nothing is saved for bad input, and a save that fails leaves any old file whole.
14. Revising and saving loses no past row, and nothing in the manager's own columns except a dropped
    job's cells.

## Other rules
These are the ones that neither SPEC.md nor README.md gives.

### Planning
- Unspent budget doesn't carry over.
- A job is done before its year's heating season, so it saves for the whole of that year. A
  building's insulation comes first, in the order of its rows, and new heating is sized after it.
- Demand and energy use round up to a kWh, and peaks to a watt.
- Heating's life starts in its year and lasts `life_years`, so the next may come in the year that it
  wears out. It may be replaced more than once in a plan, and early if rule 9 allows.
- Heating that's left worn out is assumed to go on running at the same efficiency.
- Of two plans that are otherwise equal, the one with fewer jobs wins.

### Decisions
- An agreed job is kept if its measure is done in its year, even if its size or cost has changed.
  Moving it counts the same as dropping it, however far it goes and whatever it costs. So one that
  can't be kept is only planned in another year if it's worthwhile there.
- Fixed and kept heating may overlap each other.
- Heating that wears out before fixed heating is due stays worn out, unless something on offer has a
  life short enough to fill the gap. Agreed heating is moved instead, if there's money.
- A past row clashes with no other, even in the same year, if it's for heating or if its building or
  measure has left the sheets. Its names still can't be blank.
- A `never` row isn't past, so it's refused once its building or measure has left the sheets.
- Fixed jobs that overspend a year are refused at the line of the last of them in that year.
- Own cells only move within a measure. If other heating takes an agreed job's place, that job is
  dropped, and the new one's cells are empty.
- Own columns may have empty headings. Their cells are saved with any spaces, and quoted as needed.
- A row with text only in the manager's own columns is refused, for its blank building.

### The report
- A job's saving is negative if new heating is less efficient than the old.
- The reasons come from changing one job at a time.
  - "No room in the budget" means that the measure would pay, help with a missed target, replace
    worn-out heating or keep an agreed job, if there were money.
  - Heating that pays is still left out if it "would work against the target", by using more kWh, or
    "would wear out sooner" than the heating that's there.
  - Heating that's "too small for the building" might fit after insulation that was also left out.
  - For "other heating is planned", heating's size is judged after the plan's insulation, and money
    isn't counted.

### Reading the sheets
- Names match whatever their case. A building that's listed twice is refused, and so is a measure
  that's listed twice for one building.
- An insulation sheet without `life_years` is refused, even if it has `payback_years`.
- A building is refused if its peak, running all year, couldn't deliver its yearly heat. Exactly
  enough is accepted, here and in rule 12, where the heat and the peak are rounded as in a job.
- `needs_vacancy` may also be y, true, t, on or 1, or n, false, f, off or 0, in any case.
- An efficiency under 10 percent is refused, since it's likely a fraction or a COP. The other
  ranges, in src/portfolio.stet, are far beyond any real building.
- A number with too many decimal places is refused, not rounded. Money and percentages may have 2,
  peaks 3, fuel prices 4, and the rest none. Extra zeros are allowed, except where money or a whole
  number could have a point between its thousands, as in 14.500.
