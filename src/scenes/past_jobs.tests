// Carrying a plan into a later year, when some of its jobs are past.
import server/scenarios { CommandResult, run_command, write_file }
import ../estate { Estate }
import ../main { revise, with_estate }
import ../samples { gas_school, village }

const first_plan = """
  2027,School,Loft,agreed
  2027,Library,Loft,agreed
  2028,School,Walls,agreed
  2029,Library,Heat pump,agreed
  2030,School,Gas boiler,agreed
  """

// The village in 2028. Both lofts are done, which the meters show.
fn village_a_year_on() -> Estate {
  Estate {
    ..village(),
    years: "2028,60000,250000\n2029,45000,200000\n2030,45000,150000\n2031,45000,150000",
    buildings: "School,204000,119,78,0.08,18,20,2028\nLibrary,73800,45.1,82,0.08,10,20,",
    insulation: village().insulation.lines().filter(row => not row.contains("Loft")).join("\n"),
  }
}

test "a saved plan is carried into the next year" with scenarios {
  changes = """
    CHANGES
    Building  Measure  Was   Now
    Library   Windows  none  2031

    """

  plan = """
    JOBS
    Year  Building  Job                               Cost  Saves kWh/yr  Why
    2028  School    Walls                        58,000.00        78,462  pays for itself
    2029  Library   Heat pump, 46 kW             43,500.00        66,937  for the target
    2030  School    Gas boiler, 84 kW (not 119)  20,600.00        27,859  old heating wears out
    2031  Library   Windows                      42,000.00         1,845  for the target

    LEFT OUT
    Building  Measure    Why
    School    Heat pump  other heating is planned
    Library   Floor      the building is never vacant

    YEARS
    Year       Budget       Spent  Fuel bill  Use kWh  Target kWh
    Today                          28,123.12  351,539
    2028    60,000.00   58,000.00  21,846.16  273,077     250,000  MISSED
    2029    45,000.00   43,500.00  20,642.54  206,140     200,000  MISSED
    2030    45,000.00   20,600.00  18,413.82  178,281     150,000  MISSED
    2031    45,000.00   42,000.00  17,934.12  176,436     150,000  MISSED
    Total  195,000.00  164,100.00

    WARNINGS
    When  What
    2028  The target is missed by 23,077 kWh.
    2029  The target is missed by 6,140 kWh.
    2030  The target is missed by 28,281 kWh.
    2031  The target is missed by 26,436 kWh.

    """

  with_estate(village_a_year_on(), () => {
    expect revise(first_plan, "--save plan.csv") == CommandResult { stdout: "{changes}\n{plan}" }
    expect run_command("estate --revise plan.csv")
      == CommandResult { stdout: "CHANGES\nNone.\n\n{plan}" }
  })
}

test "past insulation that's still on offer saves nothing twice" with scenarios {
  with_estate(village_a_year_on(), () => {
    without_lofts = revise(first_plan).stdout.split_text("\n\n").map(section => Text(section))
    write_file("estate/insulation.csv", village().sheets().insulation)
    var expected = copy without_lofts
    expected[2] = """
      LEFT OUT
      Building  Measure    Why
      School    Loft       already done
      School    Heat pump  other heating is planned
      Library   Loft       already done
      Library   Floor      the building is never vacant
      """

    expect revise(first_plan) == CommandResult { stdout: expected.join("\n\n") }
  })
}

test "past insulation is already done, and the rest is planned on today's demand" with scenarios {
  expected = """
    CHANGES
    Building  Measure  Was   Now
    School    Walls    none  2028
    School    Boiler   none  2029

    JOBS
    Year  Building  Job                           Cost  Saves kWh/yr  Why
    2028  School    Walls                    30,000.00        62,500  pays for itself
    2029  School    Boiler, 50 kW (not 100)  10,000.00         8,152  old heating wears out

    LEFT OUT
    Building  Measure  Why
    School    Loft     already done

    YEARS
    Year       Budget      Spent  Fuel bill  Use kWh  Target kWh
    Today                         10,000.00  125,000
    2027    40,000.00       0.00  10,000.00  125,000
    2028    40,000.00  30,000.00   5,000.00   62,500
    2029    40,000.00  10,000.00   4,347.84   54,348
    Total  120,000.00  40,000.00

    WARNINGS
    None.

    """

  with_estate(gas_school(), () => {
    expect revise("2026,School,Loft,agreed") == CommandResult { stdout: expected }
  })
}

test "a year after the plan, an unknown status and a year with never are still refused"
    with scenarios {
  (decisions, message) = each(
    (first_plan.replace("2030", "2032"), "line 6: year: 2032 is outside the plan"),
    (
      first_plan.replace("Library,Loft,agreed", "Library,Loft,done"),
      "line 3: status: must be fixed, agreed or never",
    ),
    (
      "2027,School,Loft,agreed\n2027,Library,Loft,agreed\n2027,Library,Windows,never",
      "line 4: year: must be empty if the status is never",
    ),
  )

  with_estate(village_a_year_on(), () => {
    expect revise(decisions)
      == CommandResult { exit_code: 2, stderr: "retrofit: plan.csv, {message}\n" }
  })
}

test "past heating holds nothing back, and a past job's building may be gone" with scenarios {
  expected = """
    CHANGES
    Building  Measure    Was   Now
    School    Heat pump  none  2032

    JOBS
    Year  Building  Job                    Cost  Saves kWh/yr  Why
    2032  School    Heat pump, 84 kW  87,200.00       110,593  for the target

    LEFT OUT
    Building  Measure     Why
    School    Gas boiler  other heating is planned

    YEARS
    Year       Budget      Spent  Fuel bill  Use kWh  Target kWh
    Today                         12,417.44  155,218
    2031    20,000.00       0.00  12,417.44  155,218     160,000
    2032    90,000.00  87,200.00  11,602.50   44,625      60,000
    2033    20,000.00       0.00  11,602.50   44,625      60,000
    Total  130,000.00  87,200.00

    WARNINGS
    None.

    """

  school_alone = Estate {
    years: "2031,20000,160000\n2032,90000,60000\n2033,20000,60000",
    buildings: "School,142800,83.3,92,0.08,1,20,",
    heating: village().heating.lines().filter(row => row.starts_with("School")).join("\n"),
  }

  with_estate(school_alone, () => {
    expect revise(first_plan.replace("agreed", "fixed")) == CommandResult { stdout: expected }
  })
}

pub const past_heating_rows = """
  2030,School,Gas boiler,agreed
  2010,school,gas boiler,FIXED
  2018,Library,Heat pump,agreed
  ,Library,Heat pump,never
  2027,School,Loft,agreed
  2028,School,Walls,agreed
  """

test "past heating may be planned again, or ruled out" with scenarios {
  expected = """
    CHANGES
    Building  Measure  Was   Now
    Library   Loft     none  2027
    Library   Windows  none  2029

    JOBS
    Year  Building  Job                               Cost  Saves kWh/yr  Why
    2027  School    Loft                         14,000.00        46,154  pays for itself
    2027  Library   Loft                          7,500.00        19,757  pays for itself
    2028  School    Walls                        58,000.00        78,462  pays for itself
    2029  Library   Windows                      42,000.00         7,200  for the target
    2030  School    Gas boiler, 84 kW (not 140)  20,600.00        27,859  old heating wears out

    LEFT OUT
    Building  Measure    Why
    School    Heat pump  other heating is planned
    Library   Floor      the building is never vacant
    Library   Heat pump  ruled out

    YEARS
    Year       Budget       Spent  Fuel bill  Use kWh  Target kWh
    Today                          33,396.00  417,450
    2027    25,000.00   21,500.00  28,123.12  351,539     380,000
    2028    60,000.00   58,000.00  21,846.16  273,077     250,000  MISSED
    2029    45,000.00   42,000.00  21,270.16  265,877     200,000  MISSED
    2030    45,000.00   20,600.00  19,041.44  238,018     150,000  MISSED
    Total  175,000.00  142,100.00

    WARNINGS
    When  What
    2028  The target is missed by 23,077 kWh.
    2029  The target is missed by 65,877 kWh.
    2030  The target is missed by 88,018 kWh.

    """

  with_estate(village(), () => {
    expect revise(past_heating_rows) == CommandResult { stdout: expected }
  })
}
