// The command line, and the exit code for each way that a run can end.
import cli
import error
import io
import scan
import system
import ./interpreter { ChangeLimit }
import ./report
import ./runner
import ./storage
import ./triggers { Limits, RoundLimit }

// A storage engine whose rules run at commit.
type Command =
  | run(database: cli.File, Run)  // run a script, from a file or standard input
  | dump(database: cli.File)      // print the database, as a script that would make it again

data Run {
  script: cli.File?,
  rounds: RoundLimit = 100,          // how many rounds of changes the rules may make in one commit
  changes: ChangeLimit = 1_000_000,  // how many changes the rules may make in one commit
}

Command is cli.Cli
Run is cli.Cli { script as "SCRIPT" }

const exit_discarded_or_refused = 1
const exit_bad_input = 2
const exit_stopped = 3

fn main() -> u8 {
  command = cli.read<Command>("settle") catch e { return cli.report(e) }
  match command {
    :run(database, options) => run(database.path(), options)
    :dump(database) => dump(database.path())
  }
}

fn run(folder: Path, options: Run) -> u8 {
  input = io.reader_or_stdin(options.script?.path()).read_all() catch e {
    return complain(exit_bad_input, "{e}")
  }

  script = input.utf8() else return complain(exit_bad_input, "the script isn't UTF-8")
  limits = Limits { rounds: options.rounds, changes: options.changes }
  is_all_kept = runner.run(folder, script, limits) catch failure {
    return match failure {
      scan.ParseError(e) =>
        complain(exit_bad_input, "line {e.line}, column {e.column}: {e.message}")
      error.Error(e) => complain(exit_stopped, storage_problem(folder, e))
      io.Error(e) => complain(exit_stopped, "output was lost: {e}")
    }
  }

  if is_all_kept { 0 } else { exit_discarded_or_refused }
}

fn dump(folder: Path) -> u8 {
  state = storage.load(folder) catch e { return complain(exit_stopped, storage_problem(folder, e)) }
  io.write_stdout(report.dump(state)) catch e {
    return complain(exit_stopped, "output was lost: {e}")
  }

  0
}

fn storage_problem(folder: Path, problem: error.Error) -> Text {
  reason: Text = match problem.cause {
    _ if not problem.had_no_effect() => "{problem}, and the last change may or may not be stored"
    :missing => "there is no database here, or it has lost log.0 or log.1"
    :busy => "another run is using this database"
    _ if system.fs_error_of(problem) is some(cause) => "{problem}: {cause}"
    else => "{problem}"
  }

  "{folder.display()}: {reason}"
}

fn complain(exit_code: u8, message: Str) -> u8 {
  io.report(exit_code, "settle: {system.unquoted_line(message)}")
}
