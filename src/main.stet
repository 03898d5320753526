// The command: it reads a tune from its arguments, and says what it made of it.
import cli
import io
import system
import ./tune

// Draws the valley whose echoes would harmonize best with an alphorn tune.
data Options {
  notes: List<Text>,  // the tune, as in: g4 c5 e5:2 d5 c5:4
}

Options is cli.Cli { notes as "NOTE" }

fn report_error(exit_code: u8, message: Str) -> u8 {
  io.report(exit_code, "valley: {system.unquoted_line(message)}")
}

fn main() -> u8 {
  options = cli.read<Options>("valley") catch e { return cli.report(e) }
  melody = tune.parse(options.notes.join(" ")) catch e { return report_error(2, e.message()) }

  io.print_error("tune: {melody.text()}")
  0
}
