// The command line. This is the only module that reads a file or prints.
import cli
import io
import system
import ./box_file
import ./gearbox { Gearbox }
import ./report

// Solves a planetary gearbox exactly, and diagnoses its faults. BOX is a file of tooth counts and
// connections, in the format that README.md describes.
type Command =
  | chart(box: cli.File)  // list each gear as drive, reverse, neutral or lockup, with its ratio

Command is cli.Cli

// Each case holds the message for the user.
type Failure = bad_box(Text) | bad_request(Text) | lost_output(Text)

fn read_box(file: cli.File) -> Gearbox {
  text = io.read_text(file.path()) catch e { fail Failure.bad_request(e.unquoted()) }
  box_file.parse(text) catch mistake {
    line = if mistake.line_number is some(number) { ":{number}" } else { "" }
    fail Failure.bad_box("{file.text()}{line}: {mistake.message}")
  }
}

fn print(text: Str) {
  io.with_stdout(add => add(text)) catch e { fail Failure.lost_output("output was lost: {e}") }
}

fn run(command: Command) {
  match command {
    :chart(file) => print(report.chart(read_box(file)))
  }
}

fn main() -> u8 {
  command = cli.read<Command>("epicyclic") catch e { return cli.report(e) }
  run(command) catch failure {
    (exit_code, message) = match failure {
      :bad_box(message) => (1, message)
      :bad_request(message) => (2, message)
      :lost_output(message) => (3, message)
    }

    return io.report(u8(exit_code), "epicyclic: {system.unquoted_line(message)}")
  }

  0
}
