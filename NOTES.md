# Notes

## Open questions
1. May a row in FILE have something in the manager's own columns, and nothing in the usual four? It
   belongs to no job, so it has no place in the saved sheet, and skipping it would break rule 16.
   For now it's still refused, for its blank building.

## Rules that must always hold
1. No year's spending exceeds its budget by a cent.
2. Each saving is calculated on the demand left by earlier work, so nothing is saved twice.
   That includes work before the plan, so past insulation is never planned again.
3. New heating covers the building's demand in the year it is installed, and in every later one.
   That is both its peak and, in 8,760 hours, its heat for the year, whatever mix of measures is
   planned.
4. Work that needs an empty building is only planned for a year in which the building is vacant.
5. Every year that misses its target is reported, and so is heating that's left worn out.
6. Every planned job is worthwhile, unless it's fixed: without it, the plan would be worse or would
   break a rule. Dropping an agreed job counts as worse.
7. A `payback_years` column never affects a plan.
8. No report is printed for sheets in which a single measure leaves a peak too low to deliver the
   year's heat.
9. Every fixed job is done in its year, and nothing that's ruled out is planned.
10. If the fixed and agreed jobs, with no others, can all still be done within budget, every one is
    kept, unless the new plan has fewer worn-out years than they would give. If they all fit once
    those that have lost their vacant year are dropped, or once some one agreed job is, then no more
    agreed jobs than that are moved or dropped, with the same exception.
11. The life of new or moved heating never overlaps that of fixed or kept heating in its building.
12. No decision makes a plan break rules 1 to 4.
13. Nothing is saved for bad input, and a save that fails leaves any old file whole.
14. A past job, which is a `fixed` or `agreed` row from before the plan's first year, spends none of
    the plan's budget and changes none of the figures in buildings.csv.
15. Saving and revising again loses no past row.
16. Revising and saving loses nothing in the manager's own columns, except a dropped job's cells.
17. The manager's own columns never affect a plan.

## Other rules
- A good plan is enough, and it needn't be the best. So a warning doesn't mean that no plan could
  avoid it. But work on buildings whose heating is sound shouldn't leave another's worn out.
- A target justifies a job that doesn't pay, at any price within the budget.
- When money is short, worn-out heating comes first, then agreed jobs, then targets, then cost.
- An agreed job that's moved counts the same as one that's dropped, however far it goes and whatever
  it costs. So one that can't be kept is only planned in another year if it's worthwhile there.
- An agreed job is kept if its measure is done in its year, even if its size or cost has changed.
- Heating's life starts in its year and lasts `life_years`, so the next may come in the year that it
  wears out. Fixed and kept heating may overlap each other.
- Heating that wears out before fixed heating is due stays worn out, unless something on offer has a
  life short enough to fill the gap. Agreed heating is moved instead, if there's money.
- Past heating holds nothing back, so its row clashes with no other, even in the same year. Nor does
  a past row whose building or measure has left the sheets, though its names can't be blank.
- A `never` row isn't past, so it's refused once its building or measure has left the sheets.
- Own cells only move within a measure. If other heating takes an agreed job's place, that job is
  dropped, and the new one's cells are empty.
- Own columns may have empty headings. Their cells are saved with any spaces, and quoted as needed.
- Rule 8 covers past insulation that's still in insulation.csv, measured against today's building.
- A year only counts as "other heating is planned" for an overlap if the heating would be large
  enough then, after the plan's insulation, and the building vacant if need be. Money isn't counted.
- Fixed jobs that overspend a year are refused at the line of the last of them in that year.
- If a save fails, the report has still been printed.
- The target is the kWh that all the buildings together buy in a year.
- Unspent budget doesn't carry over.
- A job is done before its year's heating season, with insulation first. So it saves for the whole
  of its year, and new heating is sized after that year's insulation.
- Demand and energy use round up to a kWh, peaks to a watt, and
  heating to a whole kW.
- Insulation jobs in the same building and year are done in the order of their rows.
- Heating wears out during the plan, and may be replaced more than once.
- Heating may be replaced early, within rule 11. If the plan bought it, the plan then bears all of
  its cost.
- Heating that's left worn out is assumed to go on running at the same efficiency.
- A job's saving is negative if new heating is less efficient than the old.
- Of two plans that are otherwise equal, the one with fewer jobs wins.
- The reasons in the report come from changing one job at a time. "No room in the budget" means that
  the measure would pay, help with a missed target, replace worn-out heating or keep an agreed job,
  if there were money.
  Heating that pays is still left out if it "would work against the target", by using more kWh, or
  "would wear out sooner" than the heating that's there. Heating that's "too small for the
  building" might fit after insulation that was also left out.
- An insulation sheet without `life_years` is refused, even if it has `payback_years`.
- Names match whatever their case. A building that's listed twice is refused, and so is a measure
  that's listed twice for one building.
- A building is refused if its peak, running all year, couldn't deliver its yearly heat. The same
  goes for what a measure would leave, with its heat and peak rounded as in a job. Exactly enough is
  accepted.
- `needs_vacancy` may also be y, true, t, on or 1, or n, false, f, off or 0, in any case.
- An efficiency under 10 percent is refused, since it's likely a fraction or a COP. The other
  ranges, in src/portfolio.stet, are far beyond any real building.
- A number with too many decimal places is refused, not rounded. Money and percentages may have 2,
  peaks 3, fuel prices 4, and the rest none. Extra zeros are allowed, except where money or a whole
  number could have a point between its thousands, as in 14.500.
