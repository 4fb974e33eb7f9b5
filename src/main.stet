// The command line: reads the inventory, reports its problems and chooses the exit code.
import cli
import io
import printf
import ./campus
import ./inventory
import ./problems { Problem, Rejected }

// Writes matching forward and reverse DNS zones from one host inventory.
data Options { command: Command }

type Command =
  | check(inventory: cli.File)  // report the inventory's problems, and write nothing

Options is cli.Cli { command as "COMMAND" }

fn print_problems(file: cli.File, severity: Str, found: [Problem]) {
  for line in problems.describe("{file}", severity, found) {
    io.print_error(printf.replace_control_chars(line))
  }
}

fn check(file: cli.File) {
  inside = campus.assemble(inventory.parse(io.read(file.path()))).inside
  Console.print(
    "ok: {inside.zones.size.with_noun("zone", "zones")}, {inside.hosts.size.with_noun("host", "hosts")}"
  )
}

fn main() -> u8 {
  options = cli.read<Options>("campus-zones") catch e { return cli.report(e) }
  :check(file) = options.command
  check(file) catch failure {
    match failure {
      Rejected(rejected) => {
        print_problems(file, "error", rejected.problems)
        return 1
      }
      io.Error(e) => return io.report(2, "campus-zones: {e}")
    }
  }

  0
}
