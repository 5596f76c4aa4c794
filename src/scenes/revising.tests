// Planning around the decisions in the sheet that --revise names.
import server/scenarios { CommandResult, read_file, run_command, write_file }
import ../estate { Estate, decision_headings, even_years }
import ../main { revise, with_estate }
import ../samples { gas_school, village }

pub fn village_without_targets() -> Estate {
  Estate { ..village(), years: "2027,50000,\n2028,60000,\n2029,45000,\n2030,45000," }
}

pub const mixed_decisions =
  "2029,school,GAS BOILER,Fixed\n2030,Library,Windows,agreed\n,School,Loft,never"

test "jobs can be fixed, agreed and ruled out, and new ones use the spare budget" with scenarios {
  expected = """
    CHANGES
    Building  Measure  Was   Now
    School    Walls    none  2028
    Library   Loft     none  2027

    JOBS
    Year  Building  Job                               Cost  Saves kWh/yr  Why
    2027  Library   Loft                          7,500.00        19,757  pays for itself
    2028  School    Walls                        58,000.00        92,308  pays for itself
    2029  School    Gas boiler, 98 kW (not 140)  22,700.00        32,776  fixed
    2030  Library   Windows                      42,000.00         7,200  only as agreed

    LEFT OUT
    Building  Measure    Why
    School    Loft       ruled out
    School    Heat pump  other heating is planned
    Library   Floor      the building is never vacant
    Library   Heat pump  doesn't pay for itself

    YEARS
    Year       Budget       Spent  Fuel bill  Use kWh  Target kWh
    Today                          33,396.00  417,450
    2027    50,000.00    7,500.00  31,815.44  397,693
    2028    60,000.00   58,000.00  24,430.80  305,385
    2029    45,000.00   22,700.00  21,808.72  272,609
    2030    45,000.00   42,000.00  21,232.72  265,409
    Total  200,000.00  130,200.00

    WARNINGS
    None.

    """

  with_estate(village_without_targets(), () => {
    expect revise(mixed_decisions) == CommandResult { stdout: expected }
  })
}

test "agreed jobs that no longer fit are moved or dropped" with scenarios {
  decisions = """
    2027,School,Loft,agreed
    2027,Library,Loft,fixed
    2028,School,Walls,agreed
    2029,Library,Heat pump,agreed
    2030,School,Gas boiler,agreed
    2030,Library,Windows,agreed
    """

  expected = """
    CHANGES
    Building  Measure     Was   Now
    School    Walls       2028  2029
    School    Gas boiler  2030  2028
    Library   Windows     2030  none

    JOBS
    Year  Building  Job                                Cost  Saves kWh/yr  Why
    2027  School    Loft                          14,000.00        46,154  pays for itself
    2027  Library   Loft                           7,500.00        19,757  fixed
    2028  School    Gas boiler, 119 kW (not 140)  25,850.00        39,799  old heating wears out
    2029  School    Walls                         58,000.00        66,522  pays for itself
    2029  Library   Heat pump, 46 kW (not 55)     43,500.00        66,937  for the target

    LEFT OUT
    Building  Measure    Why
    School    Heat pump  no room in the budget
    Library   Windows    no room in the budget
    Library   Floor      the building is never vacant

    YEARS
    Year       Budget       Spent  Fuel bill  Use kWh  Target kWh
    Today                          33,396.00  417,450
    2027    25,000.00   21,500.00  28,123.12  351,539     380,000
    2028    30,000.00   25,850.00  24,939.20  311,740     250,000  MISSED
    2029   105,000.00  101,500.00  18,413.82  178,281     200,000
    2030    30,000.00        0.00  18,413.82  178,281     150,000  MISSED
    Total  190,000.00  148,850.00

    WARNINGS
    When  What
    2028  The target is missed by 61,740 kWh.
    2030  The target is missed by 28,281 kWh.

    """

  estate = Estate {
    ..village(),
    years: "2027,25000,380000\n2028,30000,250000\n2029,105000,200000\n2030,30000,150000",
    buildings: village().buildings.replace("17,20,2028", "19,20,2029"),
  }

  with_estate(estate, () => {
    expect revise(decisions) == CommandResult { stdout: expected }
  })
}

test "heating that can't fit says so, though it would also overlap a fixed boiler" with scenarios {
  expected = """
    CHANGES
    Building  Measure    Was   Now
    School    Loft       none  2027
    Library   Loft       none  2027
    Library   Windows    none  2029
    Library   Heat pump  none  2028

    JOBS
    Year  Building  Job                                Cost  Saves kWh/yr  Why
    2027  School    Loft                          14,000.00        46,154  pays for itself
    2027  Library   Loft                           7,500.00        19,757  pays for itself
    2028  Library   Heat pump, 46 kW (not 55)     43,500.00        66,937  for the target
    2029  Library   Windows                       42,000.00         1,845  for the target
    2030  School    Gas boiler, 119 kW (not 140)  25,850.00        39,799  fixed

    LEFT OUT
    Building  Measure    Why
    School    Walls      ruled out
    School    Heat pump  too small for the building
    Library   Floor      the building is never vacant

    YEARS
    Year       Budget       Spent  Fuel bill  Use kWh  Target kWh
    Today                          33,396.00  417,450
    2027    25,000.00   21,500.00  28,123.12  351,539     380,000
    2028    60,000.00   43,500.00  26,919.50  284,602     250,000  MISSED
    2029    45,000.00   42,000.00  26,439.80  282,757     200,000  MISSED
    2030    45,000.00   25,850.00  23,255.88  242,958     150,000  MISSED
    Total  175,000.00  132,850.00

    WARNINGS
    When  What
    2028  The target is missed by 34,602 kWh.
    2029  The target is missed by 82,757 kWh.
    2030  The target is missed by 92,958 kWh.

    """

  with_estate(village(), () => {
    expect revise(",School,Walls,never\n2030,School,Gas boiler,fixed")
      == CommandResult { stdout: expected }
  })
}

test "decisions that can't be followed get a message and no plan" with scenarios {
  (years, decisions, message) = each(
    (
      village().years.replace("2029,45000", "2029,150000"),
      "2027,School,Loft,fixed\n2028,School,Walls,agreed\n2029,School,Heat pump,fixed",
      `line 4: "Heat pump" is too small for "School" after the fixed insulation alone`,
    ),
    (
      village().years.replace("2029,45000", "2029,39849.99"),
      "2029,School,Gas boiler,fixed\n2029,School,Loft,fixed",
      "line 3: the fixed jobs overspend 2029 by 0.01",
    ),
    (
      village().years,
      "2027,School,Loft,agreed\n2027,Library,Loft,agreed\n2028,School,Walls,agreed\n"
        + "2029,school,loft,fixed",
      `line 5: "loft" is listed twice for "school"`,
    ),
  )

  with_estate(Estate { ..village(), years }, () => {
    expect revise(decisions)
      == CommandResult { exit_code: 2, stderr: "retrofit: plan.csv, {message}\n" }
  })
}

test "a fixed job that needs vacancy is refused in an occupied year" with scenarios {
  message = `line 2: "Walls" needs vacancy, but "School" is occupied that year`
  with_estate(gas_school(), () => {
    expect revise("2027,School,Walls,fixed")
      == CommandResult { exit_code: 2, stderr: "retrofit: plan.csv, {message}\n" }
  })
}

test "a sheet of decisions that can't be read is bad input" with scenarios {
  with_estate(village(), () => {
    expect run_command("estate --revise plan.csv")
      == CommandResult { exit_code: 2, stderr: "retrofit: \"plan.csv\": no such file or folder\n" }

    write_file("plan.csv", [u8(0xff)])
    result = run_command("estate --revise plan.csv")
    expect result.exit_code == 2 and result.stdout.is_empty() and result.stderr.contains("plan.csv")
  })
}

const agreed_boilers = """
  2027,D,Boiler,agreed
  2028,A,Boiler,agreed
  2029,B,Boiler,agreed
  2030,C,Boiler,agreed
  2042,D,Boiler,agreed
  2043,A,Boiler,agreed
  2044,B,Boiler,agreed
  2045,C,Boiler,agreed
  """

// Four buildings that are never vacant, and each need a boiler twice. A year's budget buys one.
fn four_buildings(insulation: Str) -> Estate {
  buildings = """
    A,300000,150,80,0.08,19,20,
    B,200000,100,80,0.08,18,20,
    C,200000,100,80,0.08,17,20,
    D,300000,150,80,0.08,18,20,
    """

  heating = ["A", "B", "C", "D"].map(
    name => "{name},Boiler,8000,150,,92,0.08,15,no\n{name},Heat pump,15000,800,,320,0.22,15,no"
  )

  Estate { years: even_years(20, 40_000), buildings, insulation, heating: heating.join("\n") }
}

test "lofts that have lost their vacant years go, and no boiler moves" with scenarios {
  lost = each(1, 2)
  lofts = ["A,Loft,5000,10,10,30,yes", "B,Loft,4000,10,10,30,yes"][..lost].join("\n")
  agreed = ["2027,A,Loft,agreed", "2029,B,Loft,agreed"][..lost].join("\n")
  changes = ["A         Loft     2027  none", "B         Loft     2029  none"][..lost].join("\n")
  with_estate(four_buildings(lofts), () => {
    report = revise("{agreed}\n{agreed_boilers}", "--save plan.csv").stdout
    expect report.split_text("\n\n")[0] == "CHANGES\nBuilding  Measure  Was   Now\n{changes}"
    expect report.ends_with("WARNINGS\nNone.\n")
    expect read_file("plan.csv") == "{decision_headings}\n{agreed_boilers}\n"
  })
}

test "no boiler moves for a new one that fits, or for two jobs that overspend" with scenarios {
  decisions = each(
    agreed_boilers.replace("2045,C,Boiler,agreed", ""),
    "{agreed_boilers}\n2027,A,Roof,agreed\n2029,B,Roof,agreed",
  )

  with_estate(four_buildings("A,Roof,50000,10,10,30,no\nB,Roof,50000,10,10,30,no"), () => {
    expect revise(decisions, "--save plan.csv").exit_code == 0
    expect read_file("plan.csv") == "{decision_headings}\n{agreed_boilers}\n"
  })
}
