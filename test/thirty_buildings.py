#!/usr/bin/env python3
"""Plans thirty buildings with the built program, and audits what it prints with exact fractions."""
import os
import random
import re
import subprocess
from fractions import Fraction
from math import ceil

YEARS = range(2027, 2037)
BUDGET = Fraction("300000.01")

# The cost for each kW of the building's peak, the savings in heat and peak, and the need for vacancy.
INSULATION = {
    "Loft": (100, 12, 12, "no"),
    "Walls": (500, 25, 25, "yes"),
    "Windows": (450, 12, 15, "no"),
    "Floor": (200, 7, 5, "yes"),
    "Controls": (40, 8, 0, "no"),
}

# The fixed cost, the cost for each kW, the largest size, the efficiency and the fuel's price.
HEATING = {"Boiler": (8000, 150, 500, 92, "0.08"), "Heat pump": (15000, 800, 150, 320, "0.22")}


class Building:
    def __init__(self, rng):
        self.peak = rng.randint(40, 300)
        self.heat = self.peak * rng.randint(1500, 2200)
        self.efficiency = rng.randint(70, 90)
        self.age = rng.randint(3, 19)
        self.vacant = rng.choice(YEARS)
        self.quotes = {name: terms[0] * self.peak for name, terms in INSULATION.items()}

    def use(self):
        return ceil(Fraction(self.heat * 100, self.efficiency))

    def carry_out(self, job, year):
        """Checks that the job can be done, does it, and returns its cost."""
        if job in INSULATION:
            _, heat_saving, peak_saving, needs_vacancy = INSULATION[job]
            assert needs_vacancy == "no" or year == self.vacant, "the building is occupied"
            self.heat = ceil(self.heat * Fraction(100 - heat_saving, 100))
            self.peak *= Fraction(100 - peak_saving, 100)
            return self.quotes.pop(job)  # This fails if the job is done twice.

        name, size = re.match(r"(.*), (\d+) kW", job).groups()
        fixed_cost, cost_per_kw, max_kw, self.efficiency, _ = HEATING[name]
        assert self.peak <= int(size) <= max_kw, "the heating is the wrong size"
        return fixed_cost + cost_per_kw * int(size)


def write_sheet(name, header, rows):
    with open(name, "w") as sheet:
        sheet.write("\n".join([header] + [",".join(map(str, row)) for row in rows]))


def write_sheets(buildings, targets):
    write_sheet("years.csv", "year,budget,target_kwh",
                [(year, float(BUDGET), targets[year]) for year in YEARS])
    write_sheet("buildings.csv",
                "building,heat_kwh,peak_kw,efficiency_percent,fuel_price,age_years,life_years,"
                "vacant_years",
                [(name, b.heat, b.peak, b.efficiency, "0.08", b.age, 20, b.vacant)
                 for name, b in buildings.items()])
    write_sheet("insulation.csv",
                "building,measure,cost,heat_saving_percent,peak_saving_percent,needs_vacancy,"
                "payback_years",
                [(name, measure, b.quotes[measure], *terms[1:], 25)
                 for name, b in buildings.items() for measure, terms in INSULATION.items()])
    write_sheet("heating.csv",
                "building,measure,fixed_cost,cost_per_kw,max_kw,efficiency_percent,fuel_price,"
                "life_years,needs_vacancy",
                [(name, measure, *terms, 20, "no")
                 for name in buildings for measure, terms in HEATING.items()])


def number(cell):
    return Fraction(cell.replace(",", ""))


def rows_for(section, year):
    return [re.split("  +", line) for line in section.splitlines() if line.startswith(f"{year} ")]


def audit(report, buildings, targets):
    jobs, _, years, warnings = report.split("\n\n")
    for year in YEARS:
        spent = 0
        for _, name, job, cost, saved, _ in rows_for(jobs, year):
            building = buildings[name]
            before = building.use()
            assert number(cost) == building.carry_out(job, year), (year, name, job)
            assert number(saved) == before - building.use(), (year, name, job)
            spent += number(cost)

        [totals] = rows_for(years, year)
        use = sum(building.use() for building in buildings.values())
        assert number(totals[2]) == spent <= BUDGET and number(totals[4]) == use, totals
        assert spent > BUDGET * 3 / 4, "money is left idle while targets are missed"

        excess = use - targets[year]
        expected = [[str(year), f"The target is missed by {excess:,} kWh."]] if excess > 0 else []
        assert rows_for(warnings, year) == expected and ("MISSED" in totals) == (excess > 0), totals

    assert "missed" in warnings and "worn-out" not in warnings, warnings


def plan():
    return subprocess.check_output([os.environ["PROGRAM"], "."], text=True)


def main():
    rng = random.Random(1)
    buildings = {f"Building {n}": Building(rng) for n in range(1, 31)}
    today = sum(building.use() for building in buildings.values())

    # The first targets are easy, and the last are out of the budget's reach.
    targets = {year: today * (95 - 8 * n) // 100 for n, year in enumerate(YEARS)}
    write_sheets(buildings, targets)

    report = plan()
    audit(report, buildings, targets)
    assert plan() == report, "a second run gave another plan"


main()
