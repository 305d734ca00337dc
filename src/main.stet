// warmpool --pool FOLDER COMMAND
import cli
import io
import system
import ./config
import ./folder { Folder }

// Keeps single-use code runners warmed up for a programming judge.
data Options {
  pool: cli.File,  // the folder that has pool.json
  command: Command,
}

type Command =
  | check  // look for mistakes in pool.json

Options is cli.Cli { pool as "--pool FOLDER", command as "COMMAND" }

fn check(pool: Folder) -> u8 {
  _ = config.parse(io.read(pool.config())) catch e {
    return match e {
      config.Invalid(invalid) => report_error(1, "pool.json: {invalid.message}")
      io.Error(cause) => report_error(1, "{cause}")
    }
  }

  0
}

fn report_error(exit_code: u8, message: Str) -> u8 {
  io.report(exit_code, "warmpool: {system.unquoted_line(message)}")
}

fn main() -> u8 {
  options = cli.read<Options>("warmpool") catch e { return cli.report(e) }
  pool = Folder { top: options.pool.path() }
  match options.command {
    :check => check(pool)
  }
}
