// Replacing heating in time, and the warnings when that can't be done.
import server/scenarios { run_command }
import ../estate { Estate, even_years }
import ../main { with_estate }
import ../samples { school_estate }

test "each period on worn-out heating is reported" with scenarios {
  estate = Estate {
    ..school_estate(),
    years: "2027,0,\n2028,0,\n2029,0,\n2030,15000,\n2031,0,\n2032,0,\n2033,0,",
    heating: school_estate().heating.replace(",15,", ",2,"),
  }

  with_estate(estate, () => {
    expect run_command("estate").stdout.ends_with("""
      When       What
      2029       School is left with worn-out heating.
      2032-2033  School is left with worn-out heating.

      """)
  })
}

// The hall's heat pump only fits a year's 140,000 after its loft, walls and windows. The houses'
// heating is sound. Each has these rows in the two sheets of measures, after its name.
fn hall_among_houses(
  years: Size,
  age: Int,
  houses: Size,
  measures: [Str],
  house_heating: [Str],
) -> Estate {
  var buildings: List<Text> = ["Hall,400000,250,80,0.08,{age},20,"]
  var heating: List<Text> = ["Hall,Heat pump,15000,800,,320,0.26,20,no"]
  var insulation: List<Text> = [
    "Hall,Loft,30000,12,12,30,no",
    "Hall,Walls,110000,20,20,30,no",
    "Hall,Windows,100000,12,15,25,no",
    "Hall,Floor,60000,7,5,30,no",
  ]

  for house in 1..=houses {
    buildings.push("House {house},90000,50,80,0.08,5,20,2027-2029")
    insulation += measures.map(measure => "House {house},{measure}")
    heating += house_heating.map(offer => "House {house},{offer}")
  }

  Estate {
    years: even_years(years, 140_000),
    buildings: buildings.join("\n"),
    insulation: insulation.join("\n"),
    heating: heating.join("\n"),
  }
}

test "a hall is insulated so that its heating is affordable, before any sound house"
    with scenarios {
  expected = """
    JOBS
    Year  Building  Job                                Cost  Saves kWh/yr  Why
    2027  Hall      Loft                          30,000.00        60,000  pays for itself
    2027  Hall      Walls                        110,000.00        88,000  pays for itself
    2028  Hall      Windows                      100,000.00        42,240  for smaller heating
    2029  Hall      Heat pump, 150 kW (not 250)  135,000.00       232,320  old heating wears out
    """

  (years, houses, needs_vacancy) = each((3, 5, "no"), (10, 29, "yes"))
  estate = hall_among_houses(years, 18, houses, ["Walls,45000,25,25,30,{needs_vacancy}"], [])
  with_estate(estate, () => {
    report = run_command("estate").stdout
    expect report.split_text("\n\n")[0] == expected and report.ends_with("WARNINGS\nNone.\n")
  })
}

test "a hall among 29 houses gets its heating, though there's much to do in each" with scenarios {
  set_time_limit(120s)
  measures = ["Loft,5000,12,12,30,no", "Windows,22500,12,15,25,no", "Walls,25000,25,25,30,no"]
  estate = hall_among_houses(10, 15, 29, measures, ["Heat pump,15000,800,,320,0.26,20,no"])
  with_estate(estate, () => {
    expect run_command("estate").stdout.ends_with("WARNINGS\nNone.\n")
  })
}
