// The command line. Only this module and store touch files.
import cli
import io
import ./crews
import ./ledger { Choices }
import ./notice
import ./tables
import ./problem { Problem }
import ./report { Report }
import ./store { Damaged }

// Nothing is written except by one update of the ledger, which is all or nothing.
claim never uses files except [files.read, store.update_ledger]

// Remembers missed garbage and recycling pickups, and fits them into the trucks' spare capacity.
data Options {
  dir: cli.File?,  // the folder with routes.csv and streets.csv, if it isn't this one
  command: Command,
}

type Command =
  | evening(report: cli.FileOrDash, EveningOptions)  // enter a day's report, and plan the next day
  | status  // list what's owed, and the plan for it
  | crews  // print each crew's supplement
  | notice  // print the notice to residents
  | streets  // list the waste that has built up on every street

data EveningOptions {
  replace: Bool,            // correct the latest report
  wait_days: WaitDays = 1,  // a street missed once waits for a regular day that's this close
}

// A regular day is never more than two weeks away.
type WaitDays = Int where 0 <= it <= 14

Options is cli.Cli { dir as "-d --dir FOLDER", command as "COMMAND" }
EveningOptions is cli.Cli { wait_days as "--wait-days DAYS" }

fn enter_evening(folder: Path, source: Path?, options: EveningOptions) -> Text {
  claim store.update_ledger.calls.size <= 1

  // Crews and residents are told of the same plan, and only once it has been saved.
  claim before crews.supplements(told) {
    last store.update_ledger returned kept and identical(told, kept.latest.plan)
  }

  claim before notice.for_residents(told) {
    last store.update_ledger returned kept and identical(told, kept.latest.plan)
  }

  city = store.read_city(folder)
  text = io.reader_or_stdin(source).read_all().into_text()
    else fail Problem { message: "the report isn't UTF-8 text" }
  report = Report.read(text, city)
  choices = Choices { replace: options.replace, wait_days: options.wait_days }
  saved = store.update_ledger(folder, kept => ledger.record(kept, city, report, choices))
  plan = saved.latest.plan
  [tables.status(plan), crews.supplements(plan), notice.for_residents(plan)].join("\n")
}

fn run(options: Options) -> Text {
  folder: Path = options.dir?.path() else "."
  match options.command {
    :evening(source, evening) => enter_evening(folder, source.path(), evening)
    :status => tables.status(store.read_plan(folder))
    :streets => tables.all_streets(store.read_plan(folder))
    :crews => crews.supplements(store.read_plan(folder))
    :notice => notice.for_residents(store.read_plan(folder))
  }
}

fn stop(code: u8, message: Str) -> u8 {
  io.print_error("catchup: {message}")
  code
}

fn main() -> u8 {
  options = cli.read<Options>("catchup") catch e { return cli.report(e) }
  output = run(options) catch e {
    return match e {
      Problem(problem) => stop(1, problem.message)
      Damaged(damage) => stop(3, "catchup.json can't be read: {damage.reason}")
      io.Error(error) => stop(3, "{error.unquoted()}")
    }
  }

  io.write_stdout(output) catch e {
    return stop(4, "the plan is saved, but wasn't all printed: {e}")
  }

  0
}
