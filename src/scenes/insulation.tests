// How insulation's life counts, and how far it may cut the peak.
import server/scenarios { CommandResult, run_command, write_file }
import ../estate { Estate, even_years }
import ../main { with_estate }

// The heating of both is worn out. The hall's heat takes exactly 20 kW, running all year.
const large_school = "School,240000,140,78,0.08,20,20,"
const hall = "Hall,175200,100,80,0.08,20,20,"

fn large_school_with_heat_pump() -> Estate {
  Estate {
    years: even_years(2, 200_000),
    buildings: large_school,
    heating: "School,Heat pump,20000,800,,320,0.26,20,no",
  }
}

// A sheet of insulation, with these columns for its life. It takes 16,800 off that heat pump.
fn glazing_sheet(headings: Str, cells: Str) -> Text {
  """
    building,measure,cost,heat_saving_percent,peak_saving_percent,{headings},needs_vacancy
    School,Glazing,15000,8,15,{cells},no
    """
}

test "glazing that lasts 20 years is planned, whatever its payback time" with scenarios {
  expected = """
    JOBS
    Year  Building  Job                                Cost  Saves kWh/yr  Why
    2027  School    Glazing                       15,000.00        24,616  pays for itself
    2027  School    Heat pump, 119 kW (not 140)  115,200.00       214,077  old heating wears out

    LEFT OUT
    None.

    YEARS
    Year       Budget       Spent  Fuel bill  Use kWh  Target kWh
    Today                          24,615.44  307,693
    2027   200,000.00  130,200.00  17,940.00   69,000
    2028   200,000.00        0.00  17,940.00   69,000
    Total  400,000.00  130,200.00

    WARNINGS
    None.

    """

  cells = each("5,20", "4.5,20")
  with_estate(large_school_with_heat_pump(), () => {
    write_file("estate/insulation.csv", glazing_sheet("payback_years,life_years", cells))
    expect run_command("estate") == CommandResult { stdout: expected }
  })
}

test "glazing that lasts 5 years doesn't pay, though it shrinks heating that lasts 20"
    with scenarios {
  expected = """
    JOBS
    Year  Building  Job                      Cost  Saves kWh/yr  Why
    2027  School    Heat pump, 140 kW  132,000.00       232,693  old heating wears out

    LEFT OUT
    Building  Measure  Why
    School    Glazing  doesn't pay for itself

    YEARS
    Year       Budget       Spent  Fuel bill  Use kWh  Target kWh
    Today                          24,615.44  307,693
    2027   200,000.00  132,000.00  19,500.00   75,000
    2028   200,000.00        0.00  19,500.00   75,000
    Total  400,000.00  132,000.00

    WARNINGS
    None.

    """

  with_estate(large_school_with_heat_pump(), () => {
    write_file("estate/insulation.csv", glazing_sheet("life_years", "5"))
    expect run_command("estate") == CommandResult { stdout: expected }
  })
}

test "a payback time isn't taken in place of a life" with scenarios {
  with_estate(large_school_with_heat_pump(), () => {
    write_file("estate/insulation.csv", glazing_sheet("payback_years", "5"))
    expect run_command("estate") == CommandResult {
      exit_code: 2,
      stderr: "retrofit: insulation.csv, line 1: there's no life_years column\n",
    }
  })
}

// One year for one building, with this insulation and a gas boiler on offer.
fn one_building(building: Str, insulation: Str) -> Estate {
  heating = "{building.cut(',').0},Gas boiler,8000,150,,92,0.08,20,no"
  Estate { years: even_years(1, 200_000), buildings: building, insulation, heating }
}

test "a peak saving that can't be true is refused, even if it could never be planned"
    with scenarios {
  (building, row) = each(
    (large_school, "School,Heat store,1000,0,100,20,no"),
    (hall, "Hall,Heat store,1000,0,80.01,20,yes"),
  )

  with_estate(one_building(building, row), () => {
    expect run_command("estate") == CommandResult {
      exit_code: 2,
      stderr: "retrofit: insulation.csv, line 2: peak_saving_percent: leaves a peak that's too low "
        + "to deliver the heat that's left, even running all year\n",
    }
  })
}

test "a peak that's exactly enough is accepted" with scenarios {
  expected = """
    JOBS
    Year  Building  Job                               Cost  Saves kWh/yr  Why
    2027  Hall      Heat store                    1,000.00             0  pays for itself
    2027  Hall      Gas boiler, 20 kW (not 100)  11,000.00        28,565  old heating wears out

    LEFT OUT
    None.

    YEARS
    Year       Budget      Spent  Fuel bill  Use kWh  Target kWh
    Today                         17,520.00  219,000
    2027   200,000.00  12,000.00  15,234.80  190,435
    Total  200,000.00  12,000.00

    WARNINGS
    None.

    """

  with_estate(one_building(hall, "Hall,Heat store,1000,0,80,20,no"), () => {
    expect run_command("estate") == CommandResult { stdout: expected }
  })
}

test "a peak may fall further if the heat falls too" with scenarios {
  expected = """
    JOBS
    Year  Building  Job                               Cost  Saves kWh/yr  Why
    2027  Hall      Deep retrofit               100,000.00       197,100  pays for itself
    2027  Hall      Gas boiler, 5 kW (not 100)    8,750.00         2,856  old heating wears out

    LEFT OUT
    None.

    YEARS
    Year       Budget       Spent  Fuel bill  Use kWh  Target kWh
    Today                          17,520.00  219,000
    2027   200,000.00  108,750.00   1,523.52   19,044
    Total  200,000.00  108,750.00

    WARNINGS
    None.

    """

  with_estate(one_building(hall, "Hall,Deep retrofit,100000,90,95,40,no"), () => {
    expect run_command("estate") == CommandResult { stdout: expected }
  })
}

test "measures that only go too far together get heating that runs all year" with scenarios {
  expected = """
    JOBS
    Year  Building  Job                               Cost  Saves kWh/yr  Why
    2027  Hall      Heat store                    1,000.00             0  pays for itself
    2027  Hall      Slow start                      500.00             0  pays for itself
    2027  Hall      Gas boiler, 20 kW (not 100)  11,000.00        28,565  old heating wears out

    LEFT OUT
    None.

    YEARS
    Year       Budget      Spent  Fuel bill  Use kWh  Target kWh
    Today                         17,520.00  219,000
    2027   200,000.00  12,500.00  15,234.80  190,435
    Total  200,000.00  12,500.00

    WARNINGS
    None.

    """

  measures = "Hall,Heat store,1000,0,60,20,no\nHall,Slow start,500,0,60,20,no"
  with_estate(one_building(hall, measures), () => {
    expect run_command("estate") == CommandResult { stdout: expected }
  })
}
