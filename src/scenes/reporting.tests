// What the report of a first plan says.
import server/scenarios { CommandResult, run_command }
import ../estate { Estate, even_years }
import ../main { with_estate }
import ../samples { school_estate }

test "the report gives the jobs, the spending, the energy use and the missed target"
    with scenarios {
  expected = """
    JOBS
    Year  Building  Job                           Cost  Saves kWh/yr  Why
    2027  School    Loft                     10,000.00        25,000  pays for itself
    2028  School    Walls                    30,000.00        50,000  pays for itself
    2029  School    Boiler, 45 kW (not 100)   9,500.00             0  old heating wears out

    LEFT OUT
    Building  Measure    Why
    School    Heat pump  no room in the budget

    YEARS
    Year      Budget      Spent  Fuel bill  Use kWh  Target kWh
    Today                        12,500.00  125,000
    2027   10,000.00  10,000.00  10,000.00  100,000
    2028   30,000.50  30,000.00   5,000.00   50,000      40,000  MISSED
    2029    9,500.00   9,500.00   5,000.00   50,000      50,000
    Total  49,500.50  49,500.00

    WARNINGS
    When  What
    2028  The target is missed by 10,000 kWh.

    """

  with_estate(school_estate(), () => {
    expect run_command("estate") == CommandResult { stdout: expected }
  })
}

test "a plan with no jobs and no warnings says so" with scenarios {
  with_estate(Estate { ..school_estate(), years: "2027,0,125000" }, () => {
    output = run_command("estate").stdout
    expect output.starts_with("JOBS\nNone.\n") and output.ends_with("WARNINGS\nNone.\n")
  })
}

// The wood boiler is cheaper to run than the school's sound heating, but less efficient.
const sound_school = "School,100000,100,80,0.08,5,20,"
const wood_boiler = "School,Wood boiler,5000,100,,70,0.03,20,no"

test "a job's saving may be negative" with scenarios {
  expected = """
    JOBS
    Year  Building  Job                       Cost  Saves kWh/yr  Why
    2027  School    Wood boiler, 100 kW  15,000.00       -17,858  pays for itself

    LEFT OUT
    None.

    YEARS
    Year       Budget      Spent  Fuel bill  Use kWh  Target kWh
    Today                         10,000.00  125,000
    2027    50,000.00  15,000.00   4,285.74  142,858
    2028    50,000.00       0.00   4,285.74  142,858
    Total  100,000.00  15,000.00

    WARNINGS
    None.

    """

  estate = Estate { years: even_years(2, 50_000), buildings: sound_school, heating: wood_boiler }
  with_estate(estate, () => {
    expect run_command("estate") == CommandResult { stdout: expected }
  })
}

test "heating that pays is left out if it would miss the target or wear out sooner" with scenarios {
  expected = """
    JOBS
    None.

    LEFT OUT
    Building  Measure       Why
    School    Wood boiler   would work against the target
    Library   Hired boiler  would wear out sooner

    YEARS
    Year       Budget  Spent  Fuel bill  Use kWh  Target kWh
    Today                     20,000.00  250,000
    2027    50,000.00   0.00  20,000.00  250,000     250,000
    2028    50,000.00   0.00  20,000.00  250,000     250,000
    Total  100,000.00   0.00

    WARNINGS
    None.

    """

  estate = Estate {
    years: "2027,50000,250000\n2028,50000,250000",
    buildings: "{sound_school}\nLibrary,100000,100,80,0.08,5,20,2027",
    heating: "{wood_boiler}\nLibrary,Hired boiler,500,5,,98,0.08,1,yes",
  }

  with_estate(estate, () => {
    expect run_command("estate") == CommandResult { stdout: expected }
  })
}
