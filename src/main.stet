// warmpool --pool FOLDER COMMAND
import cli
import io
import json
import sockets
import system
import ./config
import ./folder { Folder }
import ./open_files
import ./protocol { Run, Submission }
import ./report
import ./worker

// Keeps single-use code runners warmed up for a programming judge.
data Options {
  pool: cli.File,  // the folder that has pool.json
  command: Command,
}

type Command =
  | check                            // look for mistakes in pool.json
  | serve                            // keep runners warm and hand them out, until Ctrl-C or SIGTERM
  | run(language: Text, RunOptions)  // run standard input as a submission
  | status                           // show the runners that exist now
  | report(ReportOptions)            // show how often students had to wait, and why

data RunOptions {
  contest: Text?,    // use the version that this contest began with
  background: Bool,  // no student is waiting for it, as in a rejudge
  json: Bool,        // print the worker's reply, and not just the runner's output
}

data ReportOptions {
  last: Duration?,   // count only this much of the past, such as 24h
  contest: Text?,    // count only this contest
  background: Bool,  // count background work, in place of the students' requests
}

Options is cli.Cli { pool as "--pool FOLDER", command as "COMMAND" }
RunOptions is cli.Cli { contest as "--contest NAME" }
ReportOptions is cli.Cli { last as "--last DURATION", contest as "--contest NAME" }

// `run` exits with the submission's own code, so it keeps these two for itself, as timeout(1) does.
const exit_over_limit: u8 = 124
const exit_not_run: u8 = 125

fn check(folder: Folder) -> u8 {
  _ = config.parse(io.read(folder.config()))
  0
}

fn serve(folder: Folder) -> u8 {
  capacity = open_files.capacity()
  first_config = config.parse(io.read(folder.config()))

  // The folder is private, since whoever can reach the socket can run code.
  io.make_private_folders(folder.state())
  _lock = io.lock(folder.lock(), 0s) catch io.Error { reason: :busy, .. } {
    return report_error(1, "another worker is serving this pool")
  }

  sockets.receive_signals(
    [:int, :term],
    signals => worker.serve(folder, first_config, capacity, signals),
  )
  0
}

fn run(folder: Folder, language: Str, options: RunOptions) -> u8 {
  input = io.read_stdin(protocol.max_submission_bytes)
  submission = Submission {
    language,
    contest: options.contest,
    background: options.background,
    input,
  }

  reply = protocol.call(folder.socket(), :run(submission))
  if options.json {
    io.write_stdout(json.encode(reply) + "\n")
    return if reply is :ran(_) { 0 } else { exit_not_run }
  }

  match reply {
    :ran(ran) => show_run(ran)
    :refused(refused) => report_error(exit_not_run, refused.reason.message)
    :bad_call(bad) => report_error(exit_not_run, bad.message)
    :status(_) => report_error(exit_not_run, "the worker answered another question")
  }
}

fn show_run(ran: Run) -> u8 {
  io.write_stdout(ran.stdout)
  if Stderr.write(ran.stderr) is :failed(cause) { fail cause }
  exit_code: u8 = match ran.ending {
    :exited(code) => return u8(code)
    :killed(signal) => u8(128 + signal)
    :timed_out | :too_much_output => exit_over_limit
    :failed(_) => exit_not_run
  }

  report_error(exit_code, "the submission {ran.ending}")
}

fn show_status(folder: Folder) -> u8 {
  :status(status) = protocol.call(folder.socket(), :status)
    else return report_error(1, "the worker didn't give its status")

  io.write_stdout(status.describe())
  0
}

fn show_report(folder: Folder, options: ReportOptions) -> u8 {
  // Without this, a mistyped folder would look like a pool that has had no requests.
  if not io.exists(folder.config()) { fail io.error(folder.config(), :missing) }
  now = Clock.now()
  filter = report.Filter {
    since: options.last.map(time => now - time),
    contest: options.contest,
    background: options.background,
  }

  io.write_stdout(report.read(folder.waits(), filter).text())
  0
}

fn report_error(exit_code: u8, message: Str) -> u8 {
  io.report(exit_code, "warmpool: {system.unquoted_line(message)}")
}

fn main() -> u8 {
  options = cli.read<Options>("warmpool") catch e { return cli.report(e) }
  folder = Folder { top: options.pool.path() }
  match options.command {
    :check => check(folder)
    :serve => serve(folder)
    :status => show_status(folder)
    :report(which) => show_report(folder, which)
    :run(language, how) => run(folder, language, how) catch e { report_error(exit_not_run, "{e}") }
  } catch e {
    report_error(1, "{e}")
  }
}
