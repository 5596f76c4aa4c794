// Replacing heating in time, and the warnings when that can't be done.
import server/scenarios { CommandResult, run_command }
import ../estate { Estate, even_years }
import ../main { revise, with_estate }
import ../samples { gas_school, school_estate }

test "each period on worn-out heating is reported" with scenarios {
  estate = Estate {
    ..school_estate(),
    years: "2027,0,\n2028,0,\n2029,0,\n2030,15000,\n2031,0,\n2032,0,\n2033,0,",
    heating: school_estate().heating.replace(",15,", ",2,"),
  }

  with_estate(estate, () => {
    expect run_command("estate").stdout.ends_with("""
      When       What
      2029       School is left with worn-out heating.
      2032-2033  School is left with worn-out heating.

      """)
  })
}

test "heating is worn out both before and after the one year that has money" with scenarios {
  expected = """
    JOBS
    Year  Building  Job                  Cost  Saves kWh/yr  Why
    2028  School    Boiler, 100 kW  15,000.00        16,304  old heating wears out

    LEFT OUT
    None.

    YEARS
    Year      Budget      Spent  Fuel bill  Use kWh  Target kWh
    Today                        10,000.00  125,000
    2027        0.00       0.00  10,000.00  125,000
    2028   15,000.00  15,000.00   8,695.68  108,696
    2029        0.00       0.00   8,695.68  108,696
    2030        0.00       0.00   8,695.68  108,696
    2031        0.00       0.00   8,695.68  108,696
    Total  15,000.00  15,000.00

    WARNINGS
    When       What
    2027       School is left with worn-out heating.
    2030-2031  School is left with worn-out heating.

    """

  estate = Estate {
    years: "2027,0,\n2028,15000,\n2029,0,\n2030,0,\n2031,0,",
    buildings: "School,100000,100,80,0.08,20,20,",
    heating: "School,Boiler,5000,100,,92,0.08,2,no",
  }

  with_estate(estate, () => {
    expect run_command("estate") == CommandResult { stdout: expected }
  })
}

test "fixed heating leaves worn-out years before it" with scenarios {
  expected = """
    CHANGES
    Building  Measure  Was   Now
    School    Loft     none  2027

    JOBS
    Year  Building  Job                           Cost  Saves kWh/yr  Why
    2027  School    Loft                     10,000.00        25,000  pays for itself
    2029  School    Boiler, 90 kW (not 100)  14,000.00        13,043  fixed

    LEFT OUT
    None.

    YEARS
    Year       Budget      Spent  Fuel bill  Use kWh  Target kWh
    Today                         10,000.00  125,000
    2027    40,000.00  10,000.00   8,000.00  100,000
    2028    40,000.00       0.00   8,000.00  100,000
    2029    40,000.00  14,000.00   6,956.56   86,957
    Total  120,000.00  24,000.00

    WARNINGS
    When       What
    2027-2028  School is left with worn-out heating.

    """

  estate = Estate {
    ..gas_school(),
    buildings: "School,100000,100,80,0.08,20,20,",
    insulation: "School,Loft,10000,20,10,20,no",
  }

  with_estate(estate, () => {
    expect revise("2029,School,Boiler,fixed") == CommandResult { stdout: expected }
  })
}

// The hall's heat pump only fits a year's 140,000 after its loft, walls and windows. The houses'
// heating is sound. Each has these rows in the two sheets of measures, after its name.
fn hall_among_houses(
  years: Size,
  age: Int,
  houses: Size,
  measures: [Str],
  house_heating: [Str],
) -> Estate {
  var buildings: List<Text> = ["Hall,400000,250,80,0.08,{age},20,"]
  var heating: List<Text> = ["Hall,Heat pump,15000,800,,320,0.26,20,no"]
  var insulation: List<Text> = [
    "Hall,Loft,30000,12,12,30,no",
    "Hall,Walls,110000,20,20,30,no",
    "Hall,Windows,100000,12,15,25,no",
    "Hall,Floor,60000,7,5,30,no",
  ]

  for house in 1..=houses {
    buildings.push("House {house},90000,50,80,0.08,5,20,2027-2029")
    insulation += measures.map(measure => "House {house},{measure}")
    heating += house_heating.map(offer => "House {house},{offer}")
  }

  Estate {
    years: even_years(years, 140_000),
    buildings: buildings.join("\n"),
    insulation: insulation.join("\n"),
    heating: heating.join("\n"),
  }
}

test "a hall is insulated so that its heating is affordable, before any sound house"
    with scenarios {
  expected = """
    JOBS
    Year  Building  Job                                Cost  Saves kWh/yr  Why
    2027  Hall      Loft                          30,000.00        60,000  pays for itself
    2027  Hall      Walls                        110,000.00        88,000  pays for itself
    2028  Hall      Windows                      100,000.00        42,240  for smaller heating
    2029  Hall      Heat pump, 150 kW (not 250)  135,000.00       232,320  old heating wears out
    """

  (years, houses, needs_vacancy) = each((3, 5, "no"), (10, 29, "yes"))
  estate = hall_among_houses(years, 18, houses, ["Walls,45000,25,25,30,{needs_vacancy}"], [])
  with_estate(estate, () => {
    report = run_command("estate").stdout
    expect report.split_text("\n\n")[0] == expected and report.ends_with("WARNINGS\nNone.\n")
  })
}

test "a hall among 29 houses gets its heating, though there's much to do in each" with scenarios {
  set_time_limit(120s)
  measures = ["Loft,5000,12,12,30,no", "Windows,22500,12,15,25,no", "Walls,25000,25,25,30,no"]
  estate = hall_among_houses(10, 15, 29, measures, ["Heat pump,15000,800,,320,0.26,20,no"])
  with_estate(estate, () => {
    expect run_command("estate").stdout.ends_with("WARNINGS\nNone.\n")
  })
}
