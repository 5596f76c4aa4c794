# Notes

## Open questions
- **Is a job that doesn't pay "worthwhile" if it helps to meet a target?** Taken as yes, at any
  price that the budget allows. With no targets, only jobs that pay and replacements are planned.
- **What comes first when money is short?** Replacing worn-out heating, then the targets, then cost.
- **What is the target?** Taken as the most kWh that all the buildings together may buy in a year.
- **Does unspent budget carry over?** Taken as no, since that year would then exceed its own budget.
- **When in its year is a job done?** Taken as before the heating season, with insulation first. So
  a job saves for the whole of its year, and new heating is sized after that year's insulation.

## Rules that must always hold
1. No year's spending exceeds its budget by a cent.
2. Each saving is calculated on the demand left by earlier work, so nothing is saved twice.
3. New heating covers the building's demand in the year it is installed, and in every later one.
4. Work that needs an empty building is only planned for a year in which the building is vacant.
5. Every year that misses its target is reported, and so is heating that's left worn out.
6. Every planned job is worthwhile: the plan would be worse without it.
