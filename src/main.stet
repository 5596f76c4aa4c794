// retrofit FOLDER [--revise FILE] [--save FILE]
//
// Reads the four sheets in a folder, and prints a plan.
import cli
import io
import system
import ./decision_sheet { read_decisions, write_decisions }
import ./job { has_possible_peak_savings }
import ./plan { can_afford_fixed_jobs }
import ./portfolio { Portfolio }
import ./record { Record }
import ./report { report }
import ./search { best_plan }
import ./sheets { Mistake, Sheet, Sheets, read_portfolio }

const bad_input: u8 = 2
const lost_output: u8 = 3

// No report is made for sheets in which one measure leaves too low a peak for the year's heat.
claim before report(plan, _) {
  every forecast in plan.forecasts { has_possible_peak_savings(forecast.building.value) }
}

// Nothing is written for bad input, and the only way to write is one that leaves a file whole.
claim before io.save(_, _) { read_input returned _ and io.write_stdout returned _ }
claim never uses files except [files.read, io.save]

// Chooses a year for each worthwhile energy upgrade, within every year's budget.
data Options {
  folder: cli.File,   // holds years.csv, buildings.csv, insulation.csv and heating.csv
  revise: cli.File?,  // follow the decisions in this sheet of year, building, measure and status
  save: cli.File?,    // write the plan as such a sheet, to revise later
}

Options is cli.Cli {
  folder as "FOLDER", revise as "--revise FILE", save as "--save FILE"
}

fn read_sheet(folder: Path, sheet: Sheet) -> Text { io.read_text("{folder}/{sheet.file_name}") }

fn read_sheets(folder: Path) -> Sheets {
  Sheets {
    years: read_sheet(folder, :years),
    buildings: read_sheet(folder, :buildings),
    insulation: read_sheet(folder, :insulation),
    heating: read_sheet(folder, :heating),
  }
}

fn read_input(options: Options) -> (Portfolio, Record) {
  claim if succeeds { can_afford_fixed_jobs(result.0) }
  claim if succeeds {
    every building in result.0.buildings { has_possible_peak_savings(building.value) }
  }

  portfolio = read_portfolio(read_sheets(options.folder.path()))
  file = options.revise else return (portfolio, Record {})
  read_decisions(portfolio, file.text(), io.read_text(file.path()))
}

// Prints the message on standard error, with any control characters escaped, and returns the code.
fn report_error(exit_code: u8, message: Str) -> u8 {
  io.report(exit_code, "retrofit: {system.unquoted_line(message)}")
}

fn main() -> u8 {
  options = cli.read<Options>("retrofit", reject_repeats: true) catch e { return cli.report(e) }
  (portfolio, record) = read_input(options) catch failure {
    return match failure {
      io.Error(e) => report_error(bad_input, "{e}")
      Mistake(mistake) => report_error(bad_input, mistake.describe())
    }
  }

  // The report comes first. Once the revised file is replaced, no run could show the changes again.
  plan = best_plan(portfolio)
  io.write_stdout(report(plan, options.revise is not none)) catch e {
    unsaved = if options.save is none { "" } else { ", so the plan wasn't saved" }
    return report_error(lost_output, "the output is incomplete{unsaved}: {e}")
  }

  if options.save is some(file) {
    io.save(file.path(), write_decisions(record, plan)) catch e {
      return report_error(lost_output, "the plan wasn't saved: {e}")
    }
  }

  0
}
