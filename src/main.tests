// These tests run the real main on a simulated machine.
import server/scenarios {
  CommandResult, check_all_or_nothing, main_host, read_file, run_command, start_command, write_file,
}
import ./estate { Estate, decision_headings, even_years }
import ./samples { school_estate, village }

// Runs a test's commands on a machine that has these sheets in the folder "estate".
fn with_estate(estate: Estate, scene: fn()) {
  sheets = estate.sheets()
  files: [(Str, [u8])] = [
    ("estate/years.csv", sheets.years.bytes),
    ("estate/buildings.csv", sheets.buildings.bytes),
    ("estate/insulation.csv", sheets.insulation.bytes),
    ("estate/heating.csv", sheets.heating.bytes),
  ]

  scenarios.run(main, autostart: false, files: files, scene)
}

// Writes these decisions to plan.csv, and revises it.
fn revise(rows: Str, more_options: Str = "") -> CommandResult {
  write_file("plan.csv", "{decision_headings}\n{rows}\n")
  run_command("estate --revise plan.csv {more_options}")
}

test "the report gives the jobs, the spending, the energy use and the missed target"
    with scenarios {
  expected = """
    JOBS
    Year  Building  Job                           Cost  Saves kWh/yr  Why
    2027  School    Loft                     10,000.00        25,000  pays for itself
    2028  School    Walls                    30,000.00        50,000  pays for itself
    2029  School    Boiler, 45 kW (not 100)   9,500.00             0  old heating wears out

    LEFT OUT
    Building  Measure    Why
    School    Heat pump  no room in the budget

    YEARS
    Year      Budget      Spent  Fuel bill  Use kWh  Target kWh
    Today                        12,500.00  125,000
    2027   10,000.00  10,000.00  10,000.00  100,000
    2028   30,000.50  30,000.00   5,000.00   50,000      40,000  MISSED
    2029    9,500.00   9,500.00   5,000.00   50,000      50,000
    Total  49,500.50  49,500.00

    WARNINGS
    When  What
    2028  The target is missed by 10,000 kWh.

    """

  with_estate(school_estate(), () => {
    expect run_command("estate") == CommandResult { stdout: expected }
  })
}

test "each period on worn-out heating is reported" with scenarios {
  estate = Estate {
    ..school_estate(),
    years: "2027,0,\n2028,0,\n2029,0,\n2030,15000,\n2031,0,\n2032,0,\n2033,0,",
    heating: school_estate().heating.replace(",15,", ",2,"),
  }

  with_estate(estate, () => {
    expect run_command("estate").stdout.ends_with("""
      When       What
      2029       School is left with worn-out heating.
      2032-2033  School is left with worn-out heating.

      """)
  })
}

test "a plan with no jobs and no warnings says so" with scenarios {
  with_estate(Estate { ..school_estate(), years: "2027,0,125000" }, () => {
    output = run_command("estate").stdout
    expect output.starts_with("JOBS\nNone.\n") and output.ends_with("WARNINGS\nNone.\n")
  })
}

test "bad input gets a message and no plan" with scenarios {
  with_estate(school_estate(), () => {
    expect run_command("--help").stdout.contains("heating.csv")
    expect run_command("").exit_code == 2
    expect run_command("x") == CommandResult {
      exit_code: 2,
      stderr: "retrofit: \"x/years.csv\": no such file or folder\n",
    }

    write_file("estate/years.csv", "year,target_kwh\n2027,")
    expect run_command("estate") == CommandResult {
      exit_code: 2,
      stderr: "retrofit: years.csv, line 1: there's no budget column\n",
    }
  })
}

// The heating of both is worn out. The hall's heat takes exactly 20 kW, running all year.
const large_school = "School,240000,140,78,0.08,20,20,"
const hall = "Hall,175200,100,80,0.08,20,20,"

fn large_school_with_heat_pump() -> Estate {
  Estate {
    years: even_years(2, 200_000),
    buildings: large_school,
    heating: "School,Heat pump,20000,800,,320,0.26,20,no",
  }
}

// A sheet of insulation, with these columns for its life. It takes 16,800 off that heat pump.
fn glazing_sheet(headings: Str, cells: Str) -> Text {
  """
    building,measure,cost,heat_saving_percent,peak_saving_percent,{headings},needs_vacancy
    School,Glazing,15000,8,15,{cells},no
    """
}

test "glazing that lasts 20 years is planned, whatever its payback time" with scenarios {
  expected = """
    JOBS
    Year  Building  Job                                Cost  Saves kWh/yr  Why
    2027  School    Glazing                       15,000.00        24,616  pays for itself
    2027  School    Heat pump, 119 kW (not 140)  115,200.00       214,077  old heating wears out

    LEFT OUT
    None.

    YEARS
    Year       Budget       Spent  Fuel bill  Use kWh  Target kWh
    Today                          24,615.44  307,693
    2027   200,000.00  130,200.00  17,940.00   69,000
    2028   200,000.00        0.00  17,940.00   69,000
    Total  400,000.00  130,200.00

    WARNINGS
    None.

    """

  cells = each("5,20", "4.5,20")
  with_estate(large_school_with_heat_pump(), () => {
    write_file("estate/insulation.csv", glazing_sheet("payback_years,life_years", cells))
    expect run_command("estate") == CommandResult { stdout: expected }
  })
}

test "glazing that lasts 5 years doesn't pay, though it shrinks heating that lasts 20"
    with scenarios {
  expected = """
    JOBS
    Year  Building  Job                      Cost  Saves kWh/yr  Why
    2027  School    Heat pump, 140 kW  132,000.00       232,693  old heating wears out

    LEFT OUT
    Building  Measure  Why
    School    Glazing  doesn't pay for itself

    YEARS
    Year       Budget       Spent  Fuel bill  Use kWh  Target kWh
    Today                          24,615.44  307,693
    2027   200,000.00  132,000.00  19,500.00   75,000
    2028   200,000.00        0.00  19,500.00   75,000
    Total  400,000.00  132,000.00

    WARNINGS
    None.

    """

  with_estate(large_school_with_heat_pump(), () => {
    write_file("estate/insulation.csv", glazing_sheet("life_years", "5"))
    expect run_command("estate") == CommandResult { stdout: expected }
  })
}

test "a payback time isn't taken in place of a life" with scenarios {
  with_estate(large_school_with_heat_pump(), () => {
    write_file("estate/insulation.csv", glazing_sheet("payback_years", "5"))
    expect run_command("estate") == CommandResult {
      exit_code: 2,
      stderr: "retrofit: insulation.csv, line 1: there's no life_years column\n",
    }
  })
}

// One year for one building, with this insulation and a gas boiler on offer.
fn one_building(building: Str, insulation: Str) -> Estate {
  heating = "{building.cut(',').0},Gas boiler,8000,150,,92,0.08,20,no"
  Estate { years: even_years(1, 200_000), buildings: building, insulation, heating }
}

test "a peak saving that can't be true is refused, even if it could never be planned"
    with scenarios {
  (building, row) = each(
    (large_school, "School,Heat store,1000,0,100,20,no"),
    (hall, "Hall,Heat store,1000,0,80.01,20,yes"),
  )

  with_estate(one_building(building, row), () => {
    expect run_command("estate") == CommandResult {
      exit_code: 2,
      stderr: "retrofit: insulation.csv, line 2: peak_saving_percent: leaves a peak that's too low "
        + "to deliver the heat that's left, even running all year\n",
    }
  })
}

test "a peak that's exactly enough is accepted" with scenarios {
  expected = """
    JOBS
    Year  Building  Job                               Cost  Saves kWh/yr  Why
    2027  Hall      Heat store                    1,000.00             0  pays for itself
    2027  Hall      Gas boiler, 20 kW (not 100)  11,000.00        28,565  old heating wears out

    LEFT OUT
    None.

    YEARS
    Year       Budget      Spent  Fuel bill  Use kWh  Target kWh
    Today                         17,520.00  219,000
    2027   200,000.00  12,000.00  15,234.80  190,435
    Total  200,000.00  12,000.00

    WARNINGS
    None.

    """

  with_estate(one_building(hall, "Hall,Heat store,1000,0,80,20,no"), () => {
    expect run_command("estate") == CommandResult { stdout: expected }
  })
}

test "a peak may fall further if the heat falls too" with scenarios {
  expected = """
    JOBS
    Year  Building  Job                               Cost  Saves kWh/yr  Why
    2027  Hall      Deep retrofit               100,000.00       197,100  pays for itself
    2027  Hall      Gas boiler, 5 kW (not 100)    8,750.00         2,856  old heating wears out

    LEFT OUT
    None.

    YEARS
    Year       Budget       Spent  Fuel bill  Use kWh  Target kWh
    Today                          17,520.00  219,000
    2027   200,000.00  108,750.00   1,523.52   19,044
    Total  200,000.00  108,750.00

    WARNINGS
    None.

    """

  with_estate(one_building(hall, "Hall,Deep retrofit,100000,90,95,40,no"), () => {
    expect run_command("estate") == CommandResult { stdout: expected }
  })
}

test "measures that only go too far together get heating that runs all year" with scenarios {
  expected = """
    JOBS
    Year  Building  Job                               Cost  Saves kWh/yr  Why
    2027  Hall      Heat store                    1,000.00             0  pays for itself
    2027  Hall      Slow start                      500.00             0  pays for itself
    2027  Hall      Gas boiler, 20 kW (not 100)  11,000.00        28,565  old heating wears out

    LEFT OUT
    None.

    YEARS
    Year       Budget      Spent  Fuel bill  Use kWh  Target kWh
    Today                         17,520.00  219,000
    2027   200,000.00  12,500.00  15,234.80  190,435
    Total  200,000.00  12,500.00

    WARNINGS
    None.

    """

  measures = "Hall,Heat store,1000,0,60,20,no\nHall,Slow start,500,0,60,20,no"
  with_estate(one_building(hall, measures), () => {
    expect run_command("estate") == CommandResult { stdout: expected }
  })
}

test "output that's lost ends the tool with 3" with scenarios {
  with_estate(school_estate(), () => {
    process = start_command("estate")
    process.close_output()
    expect process.wait_for_exit(1m) == 3
  })
}

fn village_without_targets() -> Estate {
  Estate { ..village(), years: "2027,50000,\n2028,60000,\n2029,45000,\n2030,45000," }
}

const mixed_decisions =
  "2029,school,GAS BOILER,Fixed\n2030,Library,Windows,agreed\n,School,Loft,never"

test "jobs can be fixed, agreed and ruled out, and new ones use the spare budget" with scenarios {
  expected = """
    CHANGES
    Building  Measure  Was   Now
    School    Walls    none  2028
    Library   Loft     none  2027

    JOBS
    Year  Building  Job                               Cost  Saves kWh/yr  Why
    2027  Library   Loft                          7,500.00        19,757  pays for itself
    2028  School    Walls                        58,000.00        92,308  pays for itself
    2029  School    Gas boiler, 98 kW (not 140)  22,700.00        32,776  fixed
    2030  Library   Windows                      42,000.00         7,200  only as agreed

    LEFT OUT
    Building  Measure    Why
    School    Loft       ruled out
    School    Heat pump  other heating is planned
    Library   Floor      the building is never vacant
    Library   Heat pump  doesn't pay for itself

    YEARS
    Year       Budget       Spent  Fuel bill  Use kWh  Target kWh
    Today                          33,396.00  417,450
    2027    50,000.00    7,500.00  31,815.44  397,693
    2028    60,000.00   58,000.00  24,430.80  305,385
    2029    45,000.00   22,700.00  21,808.72  272,609
    2030    45,000.00   42,000.00  21,232.72  265,409
    Total  200,000.00  130,200.00

    WARNINGS
    None.

    """

  with_estate(village_without_targets(), () => {
    expect revise(mixed_decisions) == CommandResult { stdout: expected }
  })
}

test "agreed jobs that no longer fit are moved or dropped" with scenarios {
  decisions = """
    2027,School,Loft,agreed
    2027,Library,Loft,fixed
    2028,School,Walls,agreed
    2029,Library,Heat pump,agreed
    2030,School,Gas boiler,agreed
    2030,Library,Windows,agreed
    """

  expected = """
    CHANGES
    Building  Measure     Was   Now
    School    Walls       2028  2029
    School    Gas boiler  2030  2028
    Library   Windows     2030  none

    JOBS
    Year  Building  Job                                Cost  Saves kWh/yr  Why
    2027  School    Loft                          14,000.00        46,154  pays for itself
    2027  Library   Loft                           7,500.00        19,757  fixed
    2028  School    Gas boiler, 119 kW (not 140)  25,850.00        39,799  old heating wears out
    2029  School    Walls                         58,000.00        66,522  pays for itself
    2029  Library   Heat pump, 46 kW (not 55)     43,500.00        66,937  for the target

    LEFT OUT
    Building  Measure    Why
    School    Heat pump  no room in the budget
    Library   Windows    no room in the budget
    Library   Floor      the building is never vacant

    YEARS
    Year       Budget       Spent  Fuel bill  Use kWh  Target kWh
    Today                          33,396.00  417,450
    2027    25,000.00   21,500.00  28,123.12  351,539     380,000
    2028    30,000.00   25,850.00  24,939.20  311,740     250,000  MISSED
    2029   105,000.00  101,500.00  18,413.82  178,281     200,000
    2030    30,000.00        0.00  18,413.82  178,281     150,000  MISSED
    Total  190,000.00  148,850.00

    WARNINGS
    When  What
    2028  The target is missed by 61,740 kWh.
    2030  The target is missed by 28,281 kWh.

    """

  estate = Estate {
    ..village(),
    years: "2027,25000,380000\n2028,30000,250000\n2029,105000,200000\n2030,30000,150000",
    buildings: village().buildings.replace("17,20,2028", "19,20,2029"),
  }

  with_estate(estate, () => {
    expect revise(decisions) == CommandResult { stdout: expected }
  })
}

test "decisions that can't be followed get a message and no plan" with scenarios {
  (years, decisions, message) = each(
    (
      village().years.replace("2029,45000", "2029,150000"),
      "2027,School,Loft,fixed\n2028,School,Walls,agreed\n2029,School,Heat pump,fixed",
      `line 4: "Heat pump" is too small for "School" after the fixed insulation alone`,
    ),
    (
      village().years.replace("2029,45000", "2029,39849.99"),
      "2029,School,Gas boiler,fixed\n2029,School,Loft,fixed",
      "line 3: the fixed jobs overspend 2029 by 0.01",
    ),
    (
      village().years,
      "2027,School,Loft,agreed\n2027,Library,Loft,agreed\n2028,School,Walls,agreed\n"
        + "2029,school,loft,fixed",
      `line 5: "loft" is listed twice for "school"`,
    ),
  )

  with_estate(Estate { ..village(), years }, () => {
    expect revise(decisions)
      == CommandResult { exit_code: 2, stderr: "retrofit: plan.csv, {message}\n" }
  })
}

test "a sheet of decisions that can't be read is bad input" with scenarios {
  with_estate(village(), () => {
    expect run_command("estate --revise plan.csv")
      == CommandResult { exit_code: 2, stderr: "retrofit: \"plan.csv\": no such file or folder\n" }

    write_file("plan.csv", [u8(0xff)])
    result = run_command("estate --revise plan.csv")
    expect result.exit_code == 2 and result.stdout.is_empty() and result.stderr.contains("plan.csv")
  })
}

test "a plan is saved, revised for new budgets, and then has nothing more to change"
    with scenarios {
  first = """
    JOBS
    Year  Building  Job                               Cost  Saves kWh/yr  Why
    2027  School    Loft                         14,000.00        46,154  pays for itself
    2027  Library   Loft                          7,500.00        19,757  pays for itself
    2028  School    Walls                        58,000.00        78,462  pays for itself
    2029  Library   Heat pump, 46 kW (not 55)    43,500.00        66,937  for the target
    2030  School    Gas boiler, 84 kW (not 140)  20,600.00        27,859  old heating wears out

    LEFT OUT
    Building  Measure    Why
    School    Heat pump  no room in the budget
    Library   Windows    no room in the budget
    Library   Floor      the building is never vacant

    YEARS
    Year       Budget       Spent  Fuel bill  Use kWh  Target kWh
    Today                          33,396.00  417,450
    2027    25,000.00   21,500.00  28,123.12  351,539     380,000
    2028    60,000.00   58,000.00  21,846.16  273,077     250,000  MISSED
    2029    45,000.00   43,500.00  20,642.54  206,140     200,000  MISSED
    2030    45,000.00   20,600.00  18,413.82  178,281     150,000  MISSED
    Total  175,000.00  143,600.00

    WARNINGS
    When  What
    2028  The target is missed by 23,077 kWh.
    2029  The target is missed by 6,140 kWh.
    2030  The target is missed by 28,281 kWh.

    """

  changes = """
    CHANGES
    Building  Measure  Was   Now
    Library   Loft     2027  2028

    """

  second = """
    JOBS
    Year  Building  Job                               Cost  Saves kWh/yr  Why
    2027  School    Loft                         14,000.00        46,154  pays for itself
    2028  School    Walls                        58,000.00        78,462  pays for itself
    2028  Library   Loft                          7,500.00        19,757  pays for itself
    2029  Library   Heat pump, 46 kW (not 55)    43,500.00        66,937  for the target
    2030  School    Gas boiler, 84 kW (not 140)  20,600.00        27,859  old heating wears out

    LEFT OUT
    Building  Measure    Why
    School    Heat pump  other heating is planned
    Library   Windows    no room in the budget
    Library   Floor      the building is never vacant

    YEARS
    Year       Budget       Spent  Fuel bill  Use kWh  Target kWh
    Today                          33,396.00  417,450
    2027    20,000.00   14,000.00  29,703.68  371,296     380,000
    2028    70,000.00   65,500.00  21,846.16  273,077     250,000  MISSED
    2029    70,000.00   43,500.00  20,642.54  206,140     200,000  MISSED
    2030    45,000.00   20,600.00  18,413.82  178,281     150,000  MISSED
    Total  205,000.00  143,600.00

    WARNINGS
    When  What
    2028  The target is missed by 23,077 kWh.
    2029  The target is missed by 6,140 kWh.
    2030  The target is missed by 28,281 kWh.

    """

  with_estate(village(), () => {
    expect run_command("estate --save plan.csv") == CommandResult { stdout: first }

    years = "2027,20000,380000\n2028,70000,250000\n2029,70000,200000\n2030,45000,150000"
    write_file("estate/years.csv", Estate { years }.sheets().years)
    expect run_command("estate --revise plan.csv --save plan.csv")
      == CommandResult { stdout: "{changes}\n{second}" }
    expect run_command("estate --revise plan.csv")
      == CommandResult { stdout: "CHANGES\nNone.\n\n{second}" }
  })
}

test "the saved sheet follows the report's order, and the estate's spelling" with scenarios {
  with_estate(village_without_targets(), () => {
    expect revise(",library,FLOOR,Never\n{mixed_decisions}", "--save next.csv").exit_code == 0
    expect read_file("next.csv") == """
      year,building,measure,status
      2027,Library,Loft,agreed
      2028,School,Walls,agreed
      2029,School,Gas boiler,fixed
      2030,Library,Windows,agreed
      ,School,Loft,never
      ,Library,Floor,never

      """
  })
}

test "nothing is saved for bad input, or if the report is lost" with scenarios {
  with_estate(village(), () => {
    expect revise("2027,School,Roof,fixed", "--save next.csv").exit_code == 2
    expect run_command("missing --save next.csv").exit_code == 2

    process = start_command("estate --save next.csv")
    process.close_output()
    expect process.wait_for_exit(1m) == 3
    expect read_file("next.csv") is none
  })
}

test "a save that fails ends the tool with 3, and leaves the old file" with scenarios {
  with_estate(village_without_targets(), () => {
    printed = revise(mixed_decisions).stdout
    before = read_file("plan.csv")
    main_host().edit_disk(disk => { disk.free_bytes = 0 })
    result = run_command("estate --revise plan.csv --save plan.csv")
    expect result.exit_code == 3 and result.stdout == printed
    expect result.stderr.starts_with("retrofit: the plan wasn't saved: \"plan.csv\": ")
    expect read_file("plan.csv") == before
  })
}

// The estate is empty, so that the many runs spend no time searching.
test "a kill, a power cut or a failing disk leaves the old plan or the new" with scenarios {
  set_time_limit(120s)
  with_estate(Estate { years: village().years }, () => {
    write_file("plan.csv", "Status,Year,Building,Measure,Notes\n")
    check_all_or_nothing("estate --revise plan.csv --save plan.csv")
  })
}

test "heating that can't fit says so, though it would also overlap a fixed boiler" with scenarios {
  expected = """
    CHANGES
    Building  Measure    Was   Now
    School    Loft       none  2027
    Library   Loft       none  2027
    Library   Windows    none  2029
    Library   Heat pump  none  2028

    JOBS
    Year  Building  Job                                Cost  Saves kWh/yr  Why
    2027  School    Loft                          14,000.00        46,154  pays for itself
    2027  Library   Loft                           7,500.00        19,757  pays for itself
    2028  Library   Heat pump, 46 kW (not 55)     43,500.00        66,937  for the target
    2029  Library   Windows                       42,000.00         1,845  for the target
    2030  School    Gas boiler, 119 kW (not 140)  25,850.00        39,799  fixed

    LEFT OUT
    Building  Measure    Why
    School    Walls      ruled out
    School    Heat pump  too small for the building
    Library   Floor      the building is never vacant

    YEARS
    Year       Budget       Spent  Fuel bill  Use kWh  Target kWh
    Today                          33,396.00  417,450
    2027    25,000.00   21,500.00  28,123.12  351,539     380,000
    2028    60,000.00   43,500.00  26,919.50  284,602     250,000  MISSED
    2029    45,000.00   42,000.00  26,439.80  282,757     200,000  MISSED
    2030    45,000.00   25,850.00  23,255.88  242,958     150,000  MISSED
    Total  175,000.00  132,850.00

    WARNINGS
    When  What
    2028  The target is missed by 34,602 kWh.
    2029  The target is missed by 82,757 kWh.
    2030  The target is missed by 92,958 kWh.

    """

  with_estate(village(), () => {
    expect revise(",School,Walls,never\n2030,School,Gas boiler,fixed")
      == CommandResult { stdout: expected }
  })
}

const first_plan = """
  2027,School,Loft,agreed
  2027,Library,Loft,agreed
  2028,School,Walls,agreed
  2029,Library,Heat pump,agreed
  2030,School,Gas boiler,agreed
  """

// The village in 2028. Both lofts are done, which the meters show.
fn village_a_year_on() -> Estate {
  Estate {
    ..village(),
    years: "2028,60000,250000\n2029,45000,200000\n2030,45000,150000\n2031,45000,150000",
    buildings: "School,204000,119,78,0.08,18,20,2028\nLibrary,73800,45.1,82,0.08,10,20,",
    insulation: village().insulation.lines().filter(row => not row.contains("Loft")).join("\n"),
  }
}

test "a saved plan is carried into the next year" with scenarios {
  changes = """
    CHANGES
    Building  Measure  Was   Now
    Library   Windows  none  2031

    """

  plan = """
    JOBS
    Year  Building  Job                               Cost  Saves kWh/yr  Why
    2028  School    Walls                        58,000.00        78,462  pays for itself
    2029  Library   Heat pump, 46 kW             43,500.00        66,937  for the target
    2030  School    Gas boiler, 84 kW (not 119)  20,600.00        27,859  old heating wears out
    2031  Library   Windows                      42,000.00         1,845  for the target

    LEFT OUT
    Building  Measure    Why
    School    Heat pump  other heating is planned
    Library   Floor      the building is never vacant

    YEARS
    Year       Budget       Spent  Fuel bill  Use kWh  Target kWh
    Today                          28,123.12  351,539
    2028    60,000.00   58,000.00  21,846.16  273,077     250,000  MISSED
    2029    45,000.00   43,500.00  20,642.54  206,140     200,000  MISSED
    2030    45,000.00   20,600.00  18,413.82  178,281     150,000  MISSED
    2031    45,000.00   42,000.00  17,934.12  176,436     150,000  MISSED
    Total  195,000.00  164,100.00

    WARNINGS
    When  What
    2028  The target is missed by 23,077 kWh.
    2029  The target is missed by 6,140 kWh.
    2030  The target is missed by 28,281 kWh.
    2031  The target is missed by 26,436 kWh.

    """

  with_estate(village_a_year_on(), () => {
    expect revise(first_plan, "--save plan.csv") == CommandResult { stdout: "{changes}\n{plan}" }
    expect run_command("estate --revise plan.csv")
      == CommandResult { stdout: "CHANGES\nNone.\n\n{plan}" }
  })
}

test "past insulation that's still on offer saves nothing twice" with scenarios {
  with_estate(village_a_year_on(), () => {
    without_lofts = revise(first_plan).stdout.split_text("\n\n").map(section => Text(section))
    write_file("estate/insulation.csv", village().sheets().insulation)
    var expected = copy without_lofts
    expected[2] = """
      LEFT OUT
      Building  Measure    Why
      School    Loft       already done
      School    Heat pump  other heating is planned
      Library   Loft       already done
      Library   Floor      the building is never vacant
      """

    expect revise(first_plan) == CommandResult { stdout: expected.join("\n\n") }
  })
}

test "a year after the plan, an unknown status and a year with never are still refused"
    with scenarios {
  (decisions, message) = each(
    (first_plan.replace("2030", "2032"), "line 6: year: 2032 is outside the plan"),
    (
      first_plan.replace("Library,Loft,agreed", "Library,Loft,done"),
      "line 3: status: must be fixed, agreed or never",
    ),
    (
      "2027,School,Loft,agreed\n2027,Library,Loft,agreed\n2027,Library,Windows,never",
      "line 4: year: must be empty if the status is never",
    ),
  )

  with_estate(village_a_year_on(), () => {
    expect revise(decisions)
      == CommandResult { exit_code: 2, stderr: "retrofit: plan.csv, {message}\n" }
  })
}

test "past heating holds nothing back, and a past job's building may be gone" with scenarios {
  expected = """
    CHANGES
    Building  Measure    Was   Now
    School    Heat pump  none  2032

    JOBS
    Year  Building  Job                    Cost  Saves kWh/yr  Why
    2032  School    Heat pump, 84 kW  87,200.00       110,593  for the target

    LEFT OUT
    Building  Measure     Why
    School    Gas boiler  other heating is planned

    YEARS
    Year       Budget      Spent  Fuel bill  Use kWh  Target kWh
    Today                         12,417.44  155,218
    2031    20,000.00       0.00  12,417.44  155,218     160,000
    2032    90,000.00  87,200.00  11,602.50   44,625      60,000
    2033    20,000.00       0.00  11,602.50   44,625      60,000
    Total  130,000.00  87,200.00

    WARNINGS
    None.

    """

  school_alone = Estate {
    years: "2031,20000,160000\n2032,90000,60000\n2033,20000,60000",
    buildings: "School,142800,83.3,92,0.08,1,20,",
    heating: village().heating.lines().filter(row => row.starts_with("School")).join("\n"),
  }

  with_estate(school_alone, () => {
    expect revise(first_plan.replace("agreed", "fixed")) == CommandResult { stdout: expected }
  })
}

const past_heating_rows = """
  2030,School,Gas boiler,agreed
  2010,school,gas boiler,FIXED
  2018,Library,Heat pump,agreed
  ,Library,Heat pump,never
  2027,School,Loft,agreed
  2028,School,Walls,agreed
  """

test "past heating may be planned again, or ruled out" with scenarios {
  expected = """
    CHANGES
    Building  Measure  Was   Now
    Library   Loft     none  2027
    Library   Windows  none  2029

    JOBS
    Year  Building  Job                               Cost  Saves kWh/yr  Why
    2027  School    Loft                         14,000.00        46,154  pays for itself
    2027  Library   Loft                          7,500.00        19,757  pays for itself
    2028  School    Walls                        58,000.00        78,462  pays for itself
    2029  Library   Windows                      42,000.00         7,200  for the target
    2030  School    Gas boiler, 84 kW (not 140)  20,600.00        27,859  old heating wears out

    LEFT OUT
    Building  Measure    Why
    School    Heat pump  other heating is planned
    Library   Floor      the building is never vacant
    Library   Heat pump  ruled out

    YEARS
    Year       Budget       Spent  Fuel bill  Use kWh  Target kWh
    Today                          33,396.00  417,450
    2027    25,000.00   21,500.00  28,123.12  351,539     380,000
    2028    60,000.00   58,000.00  21,846.16  273,077     250,000  MISSED
    2029    45,000.00   42,000.00  21,270.16  265,877     200,000  MISSED
    2030    45,000.00   20,600.00  19,041.44  238,018     150,000  MISSED
    Total  175,000.00  142,100.00

    WARNINGS
    When  What
    2028  The target is missed by 23,077 kWh.
    2029  The target is missed by 65,877 kWh.
    2030  The target is missed by 88,018 kWh.

    """

  with_estate(village(), () => {
    expect revise(past_heating_rows) == CommandResult { stdout: expected }
  })
}

test "past rows are saved first, in the file's order and spelling" with scenarios {
  expected = """
    year,building,measure,status
    2026,"St Mary's, ""Old"" Hall",=Roof,Agreed
    2010,school,gas boiler,FIXED
    2018,Library,Heat pump,agreed
    2010,school,gas boiler,FIXED
    2027,School,Loft,agreed
    2027,Library,Loft,agreed
    2028,School,Walls,agreed
    2029,Library,Windows,agreed
    2030,School,Gas boiler,agreed
    ,Library,Heat pump,never

    """

  rows = "{expected.lines()[1]}\n{past_heating_rows}\n2010,school,gas boiler,FIXED"
  with_estate(village(), () => {
    expect revise(rows, "--save plan.csv").exit_code == 0
    expect read_file("plan.csv") == expected
    expect run_command("estate --revise plan.csv --save next.csv").exit_code == 0
    expect read_file("next.csv") == expected
  })
}

test "an option that's given twice is refused, even with the same file" with scenarios {
  (options, repeated) = each(
    ("--revise never.csv --revise plan.csv", "--revise"),
    ("--revise plan.csv --save next.csv --revise=plan.csv", "--revise"),
    ("--save next.csv --save plan.csv", "--save"),
    ("--save next.csv --revise plan.csv --save next.csv", "--save"),
  )

  agreed = "{decision_headings}\n2028,School,Walls,agreed\n"
  with_estate(village(), () => {
    write_file("never.csv", "{decision_headings}\n,School,Loft,never\n")
    write_file("plan.csv", agreed)
    result = run_command("estate {options}")
    expect result.exit_code == 2 and result.stdout.is_empty()
    expect result.stderr.contains("{repeated} was given twice")
    expect read_file("plan.csv") == agreed and read_file("next.csv") is none
  })
}

test "revising and saving keeps the manager's own columns" with scenarios {
  contracts = """
    year,contract,building,measure,status
    2010,C-11,School,Gas boiler,fixed
    2027,"C-17, signed",School,Loft,fixed
    2027,C-18,School,Walls,agreed
    ,listed,Library,Windows,never
    """

  expected = """
    year,building,measure,status,contract
    2010,School,Gas boiler,fixed,C-11
    2027,School,Loft,fixed,"C-17, signed"
    2027,Library,Loft,agreed,
    2028,School,Walls,agreed,C-18
    2029,Library,Heat pump,agreed,
    2030,School,Gas boiler,agreed,
    ,Library,Windows,never,listed

    """

  with_estate(village(), () => {
    plain = revise("2027,School,Loft,fixed\n2027,School,Walls,agreed\n,Library,Windows,never")
    write_file("plan.csv", contracts)
    expect run_command("estate --revise plan.csv --save plan.csv") == plain
    expect read_file("plan.csv") == expected

    again = run_command("estate --revise plan.csv --save next.csv")
    expect again.stdout.starts_with("CHANGES\nNone.\n") and read_file("next.csv") == expected
  })
}

const agreed_boilers = """
  2027,D,Boiler,agreed
  2028,A,Boiler,agreed
  2029,B,Boiler,agreed
  2030,C,Boiler,agreed
  2042,D,Boiler,agreed
  2043,A,Boiler,agreed
  2044,B,Boiler,agreed
  2045,C,Boiler,agreed
  """

// Four buildings that are never vacant, and each need a boiler twice. A year's budget buys one.
fn four_buildings(insulation: Str) -> Estate {
  buildings = """
    A,300000,150,80,0.08,19,20,
    B,200000,100,80,0.08,18,20,
    C,200000,100,80,0.08,17,20,
    D,300000,150,80,0.08,18,20,
    """

  heating = ["A", "B", "C", "D"].map(
    name => "{name},Boiler,8000,150,,92,0.08,15,no\n{name},Heat pump,15000,800,,320,0.22,15,no"
  )

  Estate { years: even_years(20, 40_000), buildings, insulation, heating: heating.join("\n") }
}

test "lofts that have lost their vacant years go, and no boiler moves" with scenarios {
  lost = each(1, 2)
  lofts = ["A,Loft,5000,10,10,30,yes", "B,Loft,4000,10,10,30,yes"][..lost].join("\n")
  agreed = ["2027,A,Loft,agreed", "2029,B,Loft,agreed"][..lost].join("\n")
  changes = ["A         Loft     2027  none", "B         Loft     2029  none"][..lost].join("\n")
  with_estate(four_buildings(lofts), () => {
    report = revise("{agreed}\n{agreed_boilers}", "--save plan.csv").stdout
    expect report.split_text("\n\n")[0] == "CHANGES\nBuilding  Measure  Was   Now\n{changes}"
    expect report.ends_with("WARNINGS\nNone.\n")
    expect read_file("plan.csv") == "{decision_headings}\n{agreed_boilers}\n"
  })
}

test "no boiler moves for a new one that fits, or for two jobs that overspend" with scenarios {
  decisions = each(
    agreed_boilers.replace("2045,C,Boiler,agreed", ""),
    "{agreed_boilers}\n2027,A,Roof,agreed\n2029,B,Roof,agreed",
  )

  with_estate(four_buildings("A,Roof,50000,10,10,30,no\nB,Roof,50000,10,10,30,no"), () => {
    expect revise(decisions, "--save plan.csv").exit_code == 0
    expect read_file("plan.csv") == "{decision_headings}\n{agreed_boilers}\n"
  })
}

// The hall's heat pump only fits a year's 140,000 after its loft, walls and windows. The houses'
// heating is sound. Each has these rows in the two sheets of measures, after its name.
fn hall_among_houses(
  years: Size,
  age: Int,
  houses: Size,
  measures: [Str],
  house_heating: [Str],
) -> Estate {
  var buildings: List<Text> = ["Hall,400000,250,80,0.08,{age},20,"]
  var heating: List<Text> = ["Hall,Heat pump,15000,800,,320,0.26,20,no"]
  var insulation: List<Text> = [
    "Hall,Loft,30000,12,12,30,no",
    "Hall,Walls,110000,20,20,30,no",
    "Hall,Windows,100000,12,15,25,no",
    "Hall,Floor,60000,7,5,30,no",
  ]

  for house in 1..=houses {
    buildings.push("House {house},90000,50,80,0.08,5,20,2027-2029")
    insulation += measures.map(measure => "House {house},{measure}")
    heating += house_heating.map(offer => "House {house},{offer}")
  }

  Estate {
    years: even_years(years, 140_000),
    buildings: buildings.join("\n"),
    insulation: insulation.join("\n"),
    heating: heating.join("\n"),
  }
}

test "a hall is insulated so that its heating is affordable, before any sound house"
    with scenarios {
  expected = """
    JOBS
    Year  Building  Job                                Cost  Saves kWh/yr  Why
    2027  Hall      Loft                          30,000.00        60,000  pays for itself
    2027  Hall      Walls                        110,000.00        88,000  pays for itself
    2028  Hall      Windows                      100,000.00        42,240  for smaller heating
    2029  Hall      Heat pump, 150 kW (not 250)  135,000.00       232,320  old heating wears out
    """

  (years, houses, needs_vacancy) = each((3, 5, "no"), (10, 29, "yes"))
  estate = hall_among_houses(years, 18, houses, ["Walls,45000,25,25,30,{needs_vacancy}"], [])
  with_estate(estate, () => {
    report = run_command("estate").stdout
    expect report.split_text("\n\n")[0] == expected and report.ends_with("WARNINGS\nNone.\n")
  })
}

test "a hall among 29 houses gets its heating, though there's much to do in each" with scenarios {
  set_time_limit(120s)
  measures = ["Loft,5000,12,12,30,no", "Windows,22500,12,15,25,no", "Walls,25000,25,25,30,no"]
  estate = hall_among_houses(10, 15, 29, measures, ["Heat pump,15000,800,,320,0.26,20,no"])
  with_estate(estate, () => {
    expect run_command("estate").stdout.ends_with("WARNINGS\nNone.\n")
  })
}
