// What the report of a first plan says.
import server/scenarios { CommandResult, run_command }
import ../estate { Estate }
import ../main { with_estate }
import ../samples { school_estate }

test "the report gives the jobs, the spending, the energy use and the missed target"
    with scenarios {
  expected = """
    JOBS
    Year  Building  Job                           Cost  Saves kWh/yr  Why
    2027  School    Loft                     10,000.00        25,000  pays for itself
    2028  School    Walls                    30,000.00        50,000  pays for itself
    2029  School    Boiler, 45 kW (not 100)   9,500.00             0  old heating wears out

    LEFT OUT
    Building  Measure    Why
    School    Heat pump  no room in the budget

    YEARS
    Year      Budget      Spent  Fuel bill  Use kWh  Target kWh
    Today                        12,500.00  125,000
    2027   10,000.00  10,000.00  10,000.00  100,000
    2028   30,000.50  30,000.00   5,000.00   50,000      40,000  MISSED
    2029    9,500.00   9,500.00   5,000.00   50,000      50,000
    Total  49,500.50  49,500.00

    WARNINGS
    When  What
    2028  The target is missed by 10,000 kWh.

    """

  with_estate(school_estate(), () => {
    expect run_command("estate") == CommandResult { stdout: expected }
  })
}

test "a plan with no jobs and no warnings says so" with scenarios {
  with_estate(Estate { ..school_estate(), years: "2027,0,125000" }, () => {
    output = run_command("estate").stdout
    expect output.starts_with("JOBS\nNone.\n") and output.ends_with("WARNINGS\nNone.\n")
  })
}
