// papers: works out which papers each client still owes, and asks for just those.
import cli
import io
import system
import ./folder

// Builds each client's checklist of tax papers, and asks only for what's missing.
data Options {
  folder: cli.File?,  // where the firm's files are, if not in the current folder
  command: Command,
}

type Command =
  | init  // start a folder, with sample rules

Options is cli.Cli { folder as "-f --folder FOLDER", command as "COMMAND" }

// Returns what to print.
fn run(place: Path, command: Command) -> Text {
  match command {
    :init => {
      folder.create(place)
      "Ready. Edit rules.txt to suit the firm.\n"
    }
  }
}

fn main() -> u8 {
  options = cli.read<Options>("papers") catch e { return cli.report(e) }
  place: Path = if options.folder is some(named) { named.path() } else { "." }
  output = run(place, options.command) catch e { return io.report(3, "papers: {e}") }
  io.with_stdout(add => add(output)) catch e { return io.report(3, "papers: output was lost: {e}") }
  0
}
