import ./samples { school }

test "a second saving is a share of what the first left" {
  first = insulate(school(), 0, 1, school().today)
  second = insulate(school(), 1, 1, first.after)
  expect first.after.heat_kwh == 80_000 and first.saved_kwh() == 25_000
  expect second.after.heat_kwh == 40_000 and second.saved_kwh() == 50_000
  expect second.after.peak_kw == 45 and second.after.fuel_bill() == 5000
}

test demand_left {
  999, 50  => 500
  1, 99.99 => 1
  7, 100   => 0
  0, 30    => 0
}

test "heating is sized up to a whole kilowatt, and priced by its size" {
  job = install(school(), 0, 2, Condition { ..school().today, peak_kw: 45.001 })
  expect job.work == :install(0, 46) and job.cost == 9600
  expect not job.after.is_worn_out(16) and job.after.is_worn_out(17)
}

test "equipment that's a watt too small is refused" {
  today = school().today
  expect install(school(), 1, 0, Condition { ..today, peak_kw: 50 }).saved_kwh() == 100_000
  expect install(school(), 1, 0, Condition { ..today, peak_kw: 50.001 }) fails :too_small
}

test "heating can deliver the year's heat, however far insulation cuts the peak" {
  var building = school()
  (building.today.heat_kwh, building.today.peak_kw) = (240_000, 140)
  (heat_saving, peak_saving, size_kw) = each((5, 90, 27), (0, 100, 28), (100, 100, 0))
  building.insulation[0].heat_saving = Percent(heat_saving)
  building.insulation[0].peak_saving = Percent(peak_saving)
  insulated = insulate(building, 0, 0, building.today).after
  expect install(building, 0, 0, insulated).work == :install(0, size_kw)
}

test "equipment that's a kWh a year too small is refused" {
  flat = Condition { ..school().today, peak_kw: 1, heat_kwh: 438_000 }
  expect install(school(), 1, 0, flat).work == :install(1, 50)
  expect install(school(), 1, 0, Condition { ..flat, heat_kwh: 438_001 }) fails :too_small
}

test "disruptive work waits for a vacant year" {
  var building = school()
  building.heating[0].needs_vacancy = true
  expect insulate(building, 1, 0, building.today) fails :occupied
  expect install(building, 0, 2, building.today) fails :occupied
  expect install(building, 0, 1, building.today).cost == 15_000
}
