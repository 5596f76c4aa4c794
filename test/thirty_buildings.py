#!/usr/bin/env python3
"""Plans thirty buildings with the built program, and audits what it prints with exact fractions."""
import csv
import os
import random
import re
import subprocess
from fractions import Fraction
from itertools import groupby
from math import ceil, floor

YEARS = range(2027, 2037)

# The cost for each kW of the building's peak, the savings in heat and peak, and the need for vacancy.
INSULATION = {
    "Loft": (100, 12, 12, "no"),
    "Walls": (500, 25, 25, "yes"),
    "Windows": (450, 12, 15, "no"),
    "Floor": (200, 7, 5, "yes"),
    "Controls": (40, 8, 0, "no"),
}

# Together, these cut the peak so far that the year's heat decides the size of new heating.
PEAK_CUTS = {"Heat store": (20, 1, 70, "no"), "Slow start": (10, 0, 70, "no")}

# The fixed cost, the cost for each kW, the largest size, the efficiency and the fuel's price.
HEATING = {"Boiler": (8000, 150, 500, 92, "0.08"), "Heat pump": (15000, 800, 150, 320, "0.22")}


class Building:
    def __init__(self, rng, insulation, new_life, fuel_price):
        self.peak = rng.randint(40, 300)
        self.heat = self.peak * rng.randint(1500, 2200)
        self.efficiency = rng.randint(70, 90)
        self.age = rng.randint(3, 19)
        self.vacant = rng.choice(YEARS)
        self.fuel_price = fuel_price
        self.new_life = new_life
        self.worn_out_from = YEARS[0] + 20 - self.age
        self.was_sized_for_heat = False
        self.quotes = {name: (terms[0] * self.peak, *terms[1:])
                       for name, terms in insulation.items()}

    def use(self):
        return ceil(Fraction(self.heat * 100, self.efficiency))

    def fuel_bill(self):
        return Fraction(floor(self.use() * Fraction(self.fuel_price) * 100 + Fraction(1, 2)), 100)

    def carry_out(self, job, year):
        """Checks that the job can be done, does it, and returns its cost."""
        heating = re.match(r"(.*), (\d+) kW", job)
        if not heating:
            # This fails if the job is done twice.
            cost, heat_saving, peak_saving, needs_vacancy = self.quotes.pop(job)
            assert needs_vacancy == "no" or year == self.vacant, "the building is occupied"
            self.heat = ceil(self.heat * Fraction(100 - heat_saving, 100))
            self.peak *= Fraction(100 - peak_saving, 100)
            return cost

        size = int(heating[2])
        fixed_cost, cost_per_kw, max_kw, self.efficiency, self.fuel_price = HEATING[heating[1]]
        assert self.peak <= size <= max_kw, "the heating is the wrong size"
        assert size * 24 * 365 >= self.heat, "the heating can't deliver the year's heat"
        self.was_sized_for_heat |= ceil(self.peak) * 24 * 365 < self.heat
        self.worn_out_from = year + self.new_life
        return fixed_cost + cost_per_kw * size


def write_sheet(name, header, rows):
    with open(name, "w") as sheet:
        sheet.write("\n".join([header] + [",".join(map(str, row)) for row in rows]))


def write_sheets(buildings, budgets, targets):
    write_sheet("years.csv", "year,budget,target_kwh",
                [(year, float(budgets[year]), targets[year]) for year in YEARS])
    write_sheet("buildings.csv",
                "building,heat_kwh,peak_kw,efficiency_percent,fuel_price,age_years,life_years,"
                "vacant_years",
                [(name, b.heat, b.peak, b.efficiency, b.fuel_price, b.age, 20, b.vacant)
                 for name, b in buildings.items()])
    write_sheet("insulation.csv",
                "building,measure,cost,heat_saving_percent,peak_saving_percent,needs_vacancy,"
                "life_years",
                [(name, measure, *terms, 25)
                 for name, b in buildings.items() for measure, terms in b.quotes.items()])
    write_sheet("heating.csv",
                "building,measure,fixed_cost,cost_per_kw,max_kw,efficiency_percent,fuel_price,"
                "life_years,needs_vacancy",
                [(name, measure, *terms, b.new_life, "no")
                 for name, b in buildings.items() for measure, terms in HEATING.items()])


def number(cell):
    return Fraction(cell.replace(",", ""))


def rows(section):
    return [re.split("  +", line) for line in section.splitlines()[2:]]


def fuel_and_use(buildings):
    return [sum(b.fuel_bill() for b in buildings.values()),
            sum(b.use() for b in buildings.values())]


def periods(years):
    for _, run in groupby(enumerate(years), lambda each: each[1] - each[0]):
        first, *rest = [year for _, year in run]
        yield f"{first}-{rest[-1]}" if rest else str(first)


def audit(report, buildings, budgets, targets):
    """Returns each year's spending, and each building's periods on worn-out heating."""
    jobs, _, (today, *years, total), warnings = map(rows, report.split("\n\n"))
    assert list(map(number, today[1:])) == fuel_and_use(buildings), today
    assert all(int(job[0]) in YEARS for job in jobs) and len(years) == len(YEARS)

    spending, expected_warnings, worn_years = [], [], {name: [] for name in buildings}
    for year, totals in zip(YEARS, years):
        spent = 0
        for _, name, job, cost, saved, _ in (job for job in jobs if int(job[0]) == year):
            building = buildings[name]
            before = building.use()
            assert number(cost) == building.carry_out(job, year), (year, name, job)
            assert number(saved) == before - building.use(), (year, name, job)
            spent += number(cost)

        fuel, use = fuel_and_use(buildings)
        expected = [year, budgets[year], spent, fuel, use, targets[year]]
        assert list(map(number, totals[:6])) == expected and spent <= budgets[year], totals
        spending.append(spent)

        excess = use - targets[year]
        assert totals[6:] == (["MISSED"] if excess > 0 else []), totals
        if excess > 0:
            expected_warnings.append([str(year), f"The target is missed by {excess:,} kWh."])

        for name, building in buildings.items():
            if year >= building.worn_out_from:
                worn_years[name].append(year)

    assert list(map(number, total[1:])) == [sum(budgets.values()), sum(spending)], total

    worn_periods = {name: list(periods(years)) for name, years in worn_years.items() if years}
    expected_warnings += [[period, f"{name} is left with worn-out heating."]
                          for name, each in worn_periods.items() for period in each]
    assert warnings == expected_warnings, warnings
    return spending, worn_periods


def plan(*options):
    return subprocess.check_output([os.environ["PROGRAM"], ".", *options], text=True)


def write_estate(budgets, insulation, new_life, fuel_price):
    rng = random.Random(1)
    buildings = {f"Building {n}": Building(rng, insulation, new_life, fuel_price)
                 for n in range(1, 31)}
    today = sum(building.use() for building in buildings.values())

    # The first targets are easy, and the last are out of the budget's reach.
    targets = {year: today * (95 - 8 * n) // 100 for n, year in enumerate(YEARS)}
    write_sheets(buildings, budgets, targets)
    return buildings, targets


def plan_and_audit(budgets, insulation, new_life, fuel_price):
    buildings, targets = write_estate(budgets, insulation, new_life, fuel_price)
    report = plan()
    assert "The target is missed" in report
    return report, buildings, *audit(report, buildings, budgets, targets)


def saved_jobs(name):
    with open(name) as sheet:
        return [(row["year"], row["building"], row["measure"]) for row in csv.DictReader(sheet)]


def years_of(jobs, building, measure):
    return " ".join(job[0] for job in jobs if job[1:] == (building, measure)) or "none"


def revise_and_audit(budgets):
    """Returns the rows of CHANGES, and the agreed jobs that were moved or dropped."""
    buildings, targets = write_estate(budgets, INSULATION, 20, "0.08")
    changes, report = plan("--revise", "plan.csv", "--save", "next.csv").split("\n\n", 1)
    _, worn_periods = audit(report, buildings, budgets, targets)
    assert not worn_periods, worn_periods

    was, now = saved_jobs("plan.csv"), saved_jobs("next.csv")
    assert now == [(year, name, job.split(",")[0])
                   for year, name, job, *_ in rows(report.split("\n\n")[0])]
    measures = [[name, measure, years_of(was, name, measure), years_of(now, name, measure)]
                for name in buildings for measure in INSULATION | HEATING]
    assert rows(changes) == [row for row in measures if row[2] != row[3]], changes
    return rows(changes), set(was) - set(now)


def with_enough_for_heating():
    budget = Fraction("300000.01")
    budgets = dict.fromkeys(YEARS, budget)
    report, _, spending, worn_periods = plan_and_audit(budgets, INSULATION, 20, "0.08")
    assert min(spending) > budget * 3 / 4, "money is left idle while targets are missed"
    assert not worn_periods, worn_periods
    assert plan("--save", "plan.csv") == report, "a second run gave another plan"
    assert len(saved_jobs("plan.csv")) >= 80

    changes, broken = revise_and_audit(budgets | {2030: budget + 100})
    assert not broken and len(changes) <= 1, changes
    changes, broken = revise_and_audit(budgets | {2027: Fraction(270000)})
    assert 1 <= len(broken) <= 2 and len(changes) <= 8, changes


def with_too_little_for_heating():
    """New heating wears out too, and this price of fuel leaves parts of a cent in the bills."""
    budgets = dict.fromkeys(YEARS, Fraction(40000))
    _, buildings, _, worn_periods = plan_and_audit(budgets, INSULATION | PEAK_CUTS, 3, "0.0875")
    assert any(b.was_sized_for_heat for b in buildings.values()), "the peak decided every size"
    assert worn_periods, "there was enough for heating"

    # With money in one year alone, heating is worn out both before it and three years after.
    budgets = dict.fromkeys(YEARS, 0) | {2032: Fraction(400000)}
    _, _, _, worn_periods = plan_and_audit(budgets, INSULATION | PEAK_CUTS, 3, "0.0875")
    assert any(len(each) > 1 for each in worn_periods.values()), "no heating wore out twice"


with_enough_for_heating()
with_too_little_for_heating()
