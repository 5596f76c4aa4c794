// These tests run the real main on a simulated machine.
import server/scenarios { CommandResult, run_command, start_command, write_file }
import ./samples { school_sheets }

// Runs a test's commands on a machine that has the school's sheets in the folder "in".
fn with_school(scene: fn()) {
  sheets = school_sheets()
  files: [(Str, [u8])] = [
    ("in/years.csv", sheets.years.bytes),
    ("in/buildings.csv", sheets.buildings.bytes),
    ("in/insulation.csv", sheets.insulation.bytes),
    ("in/heating.csv", sheets.heating.bytes),
  ]

  scenarios.run(main, autostart: false, files: files, scene)
}

test "the report gives the jobs, the spending, the energy use and the missed target"
    with scenarios {
  expected = """
    JOBS
    Year  Building  Job                           Cost  Saves kWh/yr  Why
    2027  School    Loft                     10,000.00        25,000  pays for itself
    2028  School    Walls                    30,000.00        50,000  pays for itself
    2029  School    Boiler, 45 kW (not 100)   9,500.00             0  old heating wears out

    LEFT OUT
    Building  Measure    Why
    School    Heat pump  no room in the budget

    YEARS
    Year      Budget      Spent  Fuel bill  Use kWh  Target kWh
    Today                        12,500.00  125,000
    2027   10,000.00  10,000.00  10,000.00  100,000
    2028   30,000.50  30,000.00   5,000.00   50,000      40,000  MISSED
    2029    9,500.00   9,500.00   5,000.00   50,000      50,000
    Total  49,500.50  49,500.00

    WARNINGS
    When  What
    2028  The target is missed by 10,000 kWh.

    """

  with_school(() => {
    expect run_command("in") == CommandResult { stdout: expected }
  })
}

test "each period on worn-out heating is reported" with scenarios {
  with_school(() => {
    budgets = "2027,0,\n2028,0,\n2029,0,\n2030,15000,\n2031,0,\n2032,0,\n2033,0,"
    write_file("in/years.csv", "year,budget,target_kwh\n{budgets}")
    write_file("in/heating.csv", school_sheets().heating.replace(",15,", ",2,"))
    expect run_command("in").stdout.ends_with("""
      When       What
      2029       School is left with worn-out heating.
      2032-2033  School is left with worn-out heating.

      """)
  })
}

test "a plan with no jobs and no warnings says so" with scenarios {
  with_school(() => {
    write_file("in/years.csv", "year,budget,target_kwh\n2027,0,125000")
    output = run_command("in").stdout
    expect output.starts_with("JOBS\nNone.\n") and output.ends_with("WARNINGS\nNone.\n")
  })
}

test "bad input gets a message and no plan" with scenarios {
  with_school(() => {
    expect run_command("--help").stdout.contains("heating.csv")
    expect run_command("").exit_code == 2
    expect run_command("x") == CommandResult {
      exit_code: 2,
      stderr: "retrofit: \"x/years.csv\": no such file or folder\n",
    }

    write_file("in/years.csv", "year,target_kwh\n2027,")
    expect run_command("in") == CommandResult {
      exit_code: 2,
      stderr: "retrofit: years.csv, line 1: there's no budget column\n",
    }
  })
}

// The heating of both is worn out. The hall's heat takes exactly 20 kW, running all year.
const large_school = "School,240000,140,78,0.08,20,20,"
const hall = "Hall,175200,100,80,0.08,20,20,"

// Gives each sheet these rows, except that `insulation` has its own headings.
fn run_with(years: Str, building: Str, insulation: Str, heating: Str) -> CommandResult {
  sheets = school_sheets()
  write_file("in/years.csv", "{sheets.years.lines()[0]}\n{years}")
  write_file("in/buildings.csv", "{sheets.buildings.lines()[0]}\n{building}")
  write_file("in/insulation.csv", insulation)
  write_file("in/heating.csv", "{sheets.heating.lines()[0]}\n{heating}")
  run_command("in")
}

// Plans two years for the large school, with glazing that takes 16,800 off its heat pump.
fn run_with_glazing(headings: Str, cells: Str) -> CommandResult {
  insulation = """
    building,measure,cost,heat_saving_percent,peak_saving_percent,{headings},needs_vacancy
    School,Glazing,15000,8,15,{cells},no
    """

  heat_pump = "School,Heat pump,20000,800,,320,0.26,20,no"
  run_with("2027,200000,\n2028,200000,", large_school, insulation, heat_pump)
}

test "glazing that lasts 20 years is planned, whatever its payback time" with scenarios {
  expected = """
    JOBS
    Year  Building  Job                                Cost  Saves kWh/yr  Why
    2027  School    Glazing                       15,000.00        24,616  pays for itself
    2027  School    Heat pump, 119 kW (not 140)  115,200.00       214,077  old heating wears out

    LEFT OUT
    None.

    YEARS
    Year       Budget       Spent  Fuel bill  Use kWh  Target kWh
    Today                          24,615.44  307,693
    2027   200,000.00  130,200.00  17,940.00   69,000
    2028   200,000.00        0.00  17,940.00   69,000
    Total  400,000.00  130,200.00

    WARNINGS
    None.

    """

  cells = each("5,20", "4.5,20")
  with_school(() => {
    expect run_with_glazing("payback_years,life_years", cells) == CommandResult { stdout: expected }
  })
}

test "glazing that lasts 5 years doesn't pay, though it shrinks heating that lasts 20"
    with scenarios {
  expected = """
    JOBS
    Year  Building  Job                      Cost  Saves kWh/yr  Why
    2027  School    Heat pump, 140 kW  132,000.00       232,693  old heating wears out

    LEFT OUT
    Building  Measure  Why
    School    Glazing  doesn't pay for itself

    YEARS
    Year       Budget       Spent  Fuel bill  Use kWh  Target kWh
    Today                          24,615.44  307,693
    2027   200,000.00  132,000.00  19,500.00   75,000
    2028   200,000.00        0.00  19,500.00   75,000
    Total  400,000.00  132,000.00

    WARNINGS
    None.

    """

  with_school(() => {
    expect run_with_glazing("life_years", "5") == CommandResult { stdout: expected }
  })
}

test "a payback time isn't taken in place of a life" with scenarios {
  with_school(() => {
    expect run_with_glazing("payback_years", "5") == CommandResult {
      exit_code: 2,
      stderr: "retrofit: insulation.csv, line 1: there's no life_years column\n",
    }
  })
}

// Plans one year for a building, with these rows of insulation and a gas boiler on offer.
fn run_with_measures(building: Str, rows: Str) -> CommandResult {
  insulation = "{school_sheets().insulation.lines()[0]}\n{rows}"
  boiler = "{building.cut(',').0},Gas boiler,8000,150,,92,0.08,20,no"
  run_with("2027,200000,", building, insulation, boiler)
}

test "a peak saving that can't be true is refused, even if it could never be planned"
    with scenarios {
  (building, row) = each(
    (large_school, "School,Heat store,1000,0,100,20,no"),
    (hall, "Hall,Heat store,1000,0,80.01,20,yes"),
  )

  with_school(() => {
    expect run_with_measures(building, row) == CommandResult {
      exit_code: 2,
      stderr: "retrofit: insulation.csv, line 2: peak_saving_percent: leaves a peak that's too low "
        + "to deliver the heat that's left, even running all year\n",
    }
  })
}

test "a peak that's exactly enough is accepted" with scenarios {
  expected = """
    JOBS
    Year  Building  Job                               Cost  Saves kWh/yr  Why
    2027  Hall      Heat store                    1,000.00             0  pays for itself
    2027  Hall      Gas boiler, 20 kW (not 100)  11,000.00        28,565  old heating wears out

    LEFT OUT
    None.

    YEARS
    Year       Budget      Spent  Fuel bill  Use kWh  Target kWh
    Today                         17,520.00  219,000
    2027   200,000.00  12,000.00  15,234.80  190,435
    Total  200,000.00  12,000.00

    WARNINGS
    None.

    """

  with_school(() => {
    expect run_with_measures(hall, "Hall,Heat store,1000,0,80,20,no")
      == CommandResult { stdout: expected }
  })
}

test "a peak may fall further if the heat falls too" with scenarios {
  expected = """
    JOBS
    Year  Building  Job                               Cost  Saves kWh/yr  Why
    2027  Hall      Deep retrofit               100,000.00       197,100  pays for itself
    2027  Hall      Gas boiler, 5 kW (not 100)    8,750.00         2,856  old heating wears out

    LEFT OUT
    None.

    YEARS
    Year       Budget       Spent  Fuel bill  Use kWh  Target kWh
    Today                          17,520.00  219,000
    2027   200,000.00  108,750.00   1,523.52   19,044
    Total  200,000.00  108,750.00

    WARNINGS
    None.

    """

  with_school(() => {
    expect run_with_measures(hall, "Hall,Deep retrofit,100000,90,95,40,no")
      == CommandResult { stdout: expected }
  })
}

test "measures that only go too far together get heating that runs all year" with scenarios {
  expected = """
    JOBS
    Year  Building  Job                               Cost  Saves kWh/yr  Why
    2027  Hall      Heat store                    1,000.00             0  pays for itself
    2027  Hall      Slow start                      500.00             0  pays for itself
    2027  Hall      Gas boiler, 20 kW (not 100)  11,000.00        28,565  old heating wears out

    LEFT OUT
    None.

    YEARS
    Year       Budget      Spent  Fuel bill  Use kWh  Target kWh
    Today                         17,520.00  219,000
    2027   200,000.00  12,500.00  15,234.80  190,435
    Total  200,000.00  12,500.00

    WARNINGS
    None.

    """

  with_school(() => {
    expect run_with_measures(
      hall,
      "Hall,Heat store,1000,0,60,20,no\nHall,Slow start,500,0,60,20,no",
    ) == CommandResult { stdout: expected }
  })
}

test "output that's lost ends the tool with 3" with scenarios {
  with_school(() => {
    process = start_command("in")
    process.close_output()
    expect process.wait_for_exit(1m) == 3
  })
}
