// What --save writes, and what it leaves if it fails.
import server/scenarios {
  CommandResult, check_all_or_nothing, main_host, read_file, run_command, start_command, write_file,
}
import ../estate { Estate, decision_headings }
import ../main { revise, with_estate }
import ../samples { gas_school, village }
import ./past_jobs { past_heating_rows }
import ./revising { mixed_decisions, village_without_targets }

test "a plan is saved, revised for new budgets, and then has nothing more to change"
    with scenarios {
  first = """
    JOBS
    Year  Building  Job                               Cost  Saves kWh/yr  Why
    2027  School    Loft                         14,000.00        46,154  pays for itself
    2027  Library   Loft                          7,500.00        19,757  pays for itself
    2028  School    Walls                        58,000.00        78,462  pays for itself
    2029  Library   Heat pump, 46 kW (not 55)    43,500.00        66,937  for the target
    2030  School    Gas boiler, 84 kW (not 140)  20,600.00        27,859  old heating wears out

    LEFT OUT
    Building  Measure    Why
    School    Heat pump  no room in the budget
    Library   Windows    no room in the budget
    Library   Floor      the building is never vacant

    YEARS
    Year       Budget       Spent  Fuel bill  Use kWh  Target kWh
    Today                          33,396.00  417,450
    2027    25,000.00   21,500.00  28,123.12  351,539     380,000
    2028    60,000.00   58,000.00  21,846.16  273,077     250,000  MISSED
    2029    45,000.00   43,500.00  20,642.54  206,140     200,000  MISSED
    2030    45,000.00   20,600.00  18,413.82  178,281     150,000  MISSED
    Total  175,000.00  143,600.00

    WARNINGS
    When  What
    2028  The target is missed by 23,077 kWh.
    2029  The target is missed by 6,140 kWh.
    2030  The target is missed by 28,281 kWh.

    """

  changes = """
    CHANGES
    Building  Measure  Was   Now
    Library   Loft     2027  2028

    """

  second = """
    JOBS
    Year  Building  Job                               Cost  Saves kWh/yr  Why
    2027  School    Loft                         14,000.00        46,154  pays for itself
    2028  School    Walls                        58,000.00        78,462  pays for itself
    2028  Library   Loft                          7,500.00        19,757  pays for itself
    2029  Library   Heat pump, 46 kW (not 55)    43,500.00        66,937  for the target
    2030  School    Gas boiler, 84 kW (not 140)  20,600.00        27,859  old heating wears out

    LEFT OUT
    Building  Measure    Why
    School    Heat pump  other heating is planned
    Library   Windows    no room in the budget
    Library   Floor      the building is never vacant

    YEARS
    Year       Budget       Spent  Fuel bill  Use kWh  Target kWh
    Today                          33,396.00  417,450
    2027    20,000.00   14,000.00  29,703.68  371,296     380,000
    2028    70,000.00   65,500.00  21,846.16  273,077     250,000  MISSED
    2029    70,000.00   43,500.00  20,642.54  206,140     200,000  MISSED
    2030    45,000.00   20,600.00  18,413.82  178,281     150,000  MISSED
    Total  205,000.00  143,600.00

    WARNINGS
    When  What
    2028  The target is missed by 23,077 kWh.
    2029  The target is missed by 6,140 kWh.
    2030  The target is missed by 28,281 kWh.

    """

  with_estate(village(), () => {
    expect run_command("estate --save plan.csv") == CommandResult { stdout: first }

    years = "2027,20000,380000\n2028,70000,250000\n2029,70000,200000\n2030,45000,150000"
    write_file("estate/years.csv", Estate { years }.sheets().years)
    expect run_command("estate --revise plan.csv --save plan.csv")
      == CommandResult { stdout: "{changes}\n{second}" }
    expect run_command("estate --revise plan.csv")
      == CommandResult { stdout: "CHANGES\nNone.\n\n{second}" }
  })
}

test "the saved sheet follows the report's order, and the estate's spelling" with scenarios {
  with_estate(village_without_targets(), () => {
    expect revise(",library,FLOOR,Never\n{mixed_decisions}", "--save next.csv").exit_code == 0
    expect read_file("next.csv") == """
      year,building,measure,status
      2027,Library,Loft,agreed
      2028,School,Walls,agreed
      2029,School,Gas boiler,fixed
      2030,Library,Windows,agreed
      ,School,Loft,never
      ,Library,Floor,never

      """
  })
}

test "past rows are saved first, in the file's order and spelling" with scenarios {
  expected = """
    year,building,measure,status
    2026,"St Mary's, ""Old"" Hall",=Roof,Agreed
    2010,school,gas boiler,FIXED
    2018,Library,Heat pump,agreed
    2010,school,gas boiler,FIXED
    2027,School,Loft,agreed
    2027,Library,Loft,agreed
    2028,School,Walls,agreed
    2029,Library,Windows,agreed
    2030,School,Gas boiler,agreed
    ,Library,Heat pump,never

    """

  rows = "{expected.lines()[1]}\n{past_heating_rows}\n2010,school,gas boiler,FIXED"
  with_estate(village(), () => {
    expect revise(rows, "--save plan.csv").exit_code == 0
    expect read_file("plan.csv") == expected
    expect run_command("estate --revise plan.csv --save next.csv").exit_code == 0
    expect read_file("next.csv") == expected
  })
}

test "revising and saving keeps the manager's own columns" with scenarios {
  contracts = """
    year,contract,building,measure,status
    2010,C-11,School,Gas boiler,fixed
    2027,"C-17, signed",School,Loft,fixed
    2027,C-18,School,Walls,agreed
    ,listed,Library,Windows,never
    """

  expected = """
    year,building,measure,status,contract
    2010,School,Gas boiler,fixed,C-11
    2027,School,Loft,fixed,"C-17, signed"
    2027,Library,Loft,agreed,
    2028,School,Walls,agreed,C-18
    2029,Library,Heat pump,agreed,
    2030,School,Gas boiler,agreed,
    ,Library,Windows,never,listed

    """

  with_estate(village(), () => {
    plain = revise("2027,School,Loft,fixed\n2027,School,Walls,agreed\n,Library,Windows,never")
    write_file("plan.csv", contracts)
    expect run_command("estate --revise plan.csv --save plan.csv") == plain
    expect read_file("plan.csv") == expected

    again = run_command("estate --revise plan.csv --save next.csv")
    expect again.stdout.starts_with("CHANGES\nNone.\n") and read_file("next.csv") == expected
  })
}

test "a row with only a note is refused, since a save would lose it" with scenarios {
  rows = "2027,School,Loft,agreed,signed\n,,,,ask for quotes"
  with_estate(gas_school(), () => {
    write_file("plan.csv", "{decision_headings},note\n{rows}\n")
    expect run_command("estate --revise plan.csv") == CommandResult {
      exit_code: 2,
      stderr: "retrofit: plan.csv, line 3: building: can't be blank\n",
    }
  })
}

test "nothing is saved for bad input, or if the report is lost" with scenarios {
  with_estate(village(), () => {
    expect revise("2027,School,Roof,fixed", "--save next.csv").exit_code == 2
    expect run_command("missing --save next.csv").exit_code == 2

    process = start_command("estate --save next.csv")
    process.close_output()
    expect process.wait_for_exit(1m) == 3
    expect read_file("next.csv") is none
  })
}

test "a save that fails ends the tool with 3, and leaves the old file" with scenarios {
  with_estate(village_without_targets(), () => {
    printed = revise(mixed_decisions).stdout
    before = read_file("plan.csv")
    main_host().edit_disk(disk => { disk.free_bytes = 0 })
    result = run_command("estate --revise plan.csv --save plan.csv")
    expect result.exit_code == 3 and result.stdout == printed
    expect result.stderr.starts_with("retrofit: the plan wasn't saved: \"plan.csv\": ")
    expect read_file("plan.csv") == before
  })
}

test "a save to a missing folder fails after the report, and writes nothing" with scenarios {
  expected = """
    JOBS
    Year  Building  Job                           Cost  Saves kWh/yr  Why
    2027  School    Loft                     10,000.00        25,000  pays for itself
    2028  School    Walls                    30,000.00        50,000  pays for itself
    2029  School    Boiler, 45 kW (not 100)   9,500.00         6,521  old heating wears out

    LEFT OUT
    None.

    YEARS
    Year       Budget      Spent  Fuel bill  Use kWh  Target kWh
    Today                         10,000.00  125,000
    2027    40,000.00  10,000.00   8,000.00  100,000
    2028    40,000.00  30,000.00   4,000.00   50,000
    2029    40,000.00   9,500.00   3,478.32   43,479
    Total  120,000.00  49,500.00

    WARNINGS
    None.

    """

  with_estate(gas_school(), () => {
    result = run_command("estate --save missing/plan.csv")
    expect result.exit_code == 3 and result.stdout == expected
    expect result.stderr.contains("wasn't saved") and read_file("missing/plan.csv") is none
  })
}

// The estate is empty, so that the many runs spend no time searching.
test "a kill, a power cut or a failing disk leaves the old plan or the new" with scenarios {
  set_time_limit(120s)
  with_estate(Estate { years: village().years }, () => {
    write_file("plan.csv", "Status,Year,Building,Measure,Notes\n")
    check_all_or_nothing("estate --revise plan.csv --save plan.csv")
  })
}
