// These tests run the real main on a simulated machine. This file has those of the command line,
// and scenes/ has a file for each other subject.
import server/scenarios { CommandResult, read_file, run_command, start_command, write_file }
import ./estate { Estate, decision_headings }
import ./samples { school_estate, village }

// Runs a test's commands on a machine that has these sheets in the folder "estate".
pub fn with_estate(estate: Estate, scene: fn()) {
  sheets = estate.sheets()
  files: [(Str, [u8])] = [
    ("estate/years.csv", sheets.years.bytes),
    ("estate/buildings.csv", sheets.buildings.bytes),
    ("estate/insulation.csv", sheets.insulation.bytes),
    ("estate/heating.csv", sheets.heating.bytes),
  ]

  scenarios.run(main, autostart: false, files: files, scene)
}

// Writes these decisions to plan.csv, and revises it.
pub fn revise(rows: Str, more_options: Str = "") -> CommandResult {
  write_file("plan.csv", "{decision_headings}\n{rows}\n")
  run_command("estate --revise plan.csv {more_options}")
}

test "bad input gets a message and no plan" with scenarios {
  with_estate(school_estate(), () => {
    expect run_command("--help").stdout.contains("heating.csv")
    expect run_command("").exit_code == 2
    expect run_command("x") == CommandResult {
      exit_code: 2,
      stderr: "retrofit: \"x/years.csv\": no such file or folder\n",
    }

    write_file("estate/years.csv", "year,target_kwh\n2027,")
    expect run_command("estate") == CommandResult {
      exit_code: 2,
      stderr: "retrofit: years.csv, line 1: there's no budget column\n",
    }
  })
}

test "an option that's given twice is refused, even with the same file" with scenarios {
  (options, repeated) = each(
    ("--revise never.csv --revise plan.csv", "--revise"),
    ("--revise plan.csv --save next.csv --revise=plan.csv", "--revise"),
    ("--save next.csv --save plan.csv", "--save"),
    ("--save next.csv --revise plan.csv --save next.csv", "--save"),
  )

  agreed = "{decision_headings}\n2028,School,Walls,agreed\n"
  with_estate(village(), () => {
    write_file("never.csv", "{decision_headings}\n,School,Loft,never\n")
    write_file("plan.csv", agreed)
    result = run_command("estate {options}")
    expect result.exit_code == 2 and result.stdout.is_empty()
    expect result.stderr.contains("{repeated} was given twice")
    expect read_file("plan.csv") == agreed and read_file("next.csv") is none
  })
}

test "output that's lost ends the tool with 3" with scenarios {
  with_estate(school_estate(), () => {
    process = start_command("estate")
    process.close_output()
    expect process.wait_for_exit(1m) == 3
  })
}
