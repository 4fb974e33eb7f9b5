// The command line: reads the inventory, reports its problems and chooses the exit code.
import cli
import error
import io
import printf
import ./campus { Campus }
import ./files { Foreign }
import ./inventory
import ./output
import ./problems { Problem, Rejected }
import ./view { View }

// Writes matching forward and reverse DNS zones from one host inventory.
data Options { command: Command }

type Command =
  | check(inventory: cli.File)  // report the inventory's problems, and write nothing
  // write the zone files, in place of the last build
  | build(inventory: cli.File, folder: cli.File)

Options is cli.Cli { command as "COMMAND" }

fn print_problems(file: cli.File, severity: Str, found: [Problem]) {
  for line in problems.describe("{file}", severity, found) {
    io.print_error(printf.replace_control_chars(line))
  }
}

fn load(file: cli.File) -> Campus { campus.assemble(inventory.parse(io.read(file.path()))) }

fn summary(title: Str, shown: View) -> Text {
  counts = [
    shown.zones.size.with_noun("zone", "zones"),
    shown.hosts.size.with_noun("host", "hosts"),
  ]
  "{title}: {counts.join(", ")}"
}

fn run(file: cli.File, command: Command) {
  whole = load(file)
  if command is :build(_, folder) {
    // Serial numbers are compared modulo 2^32 (RFC 1982), so the time may wrap.
    serial = u32.wrap(Clock.now().seconds())
    output.replace(folder.path(), _ => files.of_campus(whole, serial))
  }

  Console.print(summary("inside", whole.inside))
}

fn main() -> u8 {
  options = cli.read<Options>("campus-zones") catch e { return cli.report(e) }
  file = match options.command {
    :check(named) | :build(named, _) => named
  }

  run(file, options.command) catch failure {
    return match failure {
      Rejected(rejected) => {
        print_problems(file, "error", rejected.problems)
        1
      }
      Foreign(foreign) => io.report(
        2,
        "campus-zones: the folder holds {foreign.path}, which no build wrote, so it was left alone",
      )
      io.Error(e) => io.report(2, "campus-zones: {e}")
      error.Error(e) => io.report(2, "campus-zones: {e}")
    }
  }

  0
}
