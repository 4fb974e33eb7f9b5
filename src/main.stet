// The command line: reads the inventory, reports its problems and chooses the exit code.
import cli
import error
import io
import printf
import ./campus { Audience, Campus }
import ./files { Foreign, LostSerial, Twice }
import ./inventory
import ./output
import ./problems { Problem, Rejected }
import ./serials
import ./view { View }

// Nothing is written or deleted except by replacing the whole folder.
claim never uses files except [io.read, output.replace]

// Writes matching forward and reverse DNS zones from one host inventory.
data Options { command: Command }

type Command =
  | check(inventory: cli.File)  // report the inventory's problems, and write nothing
  // replace the folder with the zones and the DHCP list
  | build(inventory: cli.File, folder: cli.File, Build)

data Build {
  serial: u32?,  // the serial for new and changed zones, in place of the time
}

Options is cli.Cli { command as "COMMAND" }
Build is cli.Cli { serial as "--serial N" }

fn print_problems(file: cli.File, severity: Str, found: [Problem]) {
  for line in problems.describe("{file}", severity, found) {
    io.print_error(printf.replace_control_chars(line))
  }
}

fn load(file: cli.File) -> Campus { campus.assemble(inventory.parse(io.read(file.path()))) }

fn summary(title: Str, shown: View) -> Text {
  counts = [
    shown.zones.size.with_noun("zone", "zones"),
    shown.hosts.size.with_noun("host", "hosts"),
    shown.aliases.size.with_noun("alias", "aliases"),
  ]
  "{title}: {counts.join(", ")}"
}

fn run(file: cli.File, command: Command) {
  claim if command is :check(_) { output.replace never called }

  whole = load(file)
  print_problems(file, "warning", whole.warnings)
  if command is :build(_, folder, build) {
    serial = build.serial else serials.of_time(Clock.now())
    output.replace(folder.path(), last_build => files.of_campus(whole, last_build, serial))
  }

  for audience in Audience.all {
    Console.print(summary(audience.name, whole.seen_from(audience)))
  }

  Console.print("dhcp: {whole.reservations.size.with_noun("fixed address", "fixed addresses")}")
}

fn main() -> u8 {
  options = cli.read<Options>("campus-zones") catch e { return cli.report(e) }
  file = match options.command {
    :check(named) | :build(named, _, _) => named
  }

  run(file, options.command) catch failure {
    return match failure {
      Rejected(rejected) => {
        print_problems(file, "error", rejected.problems)
        1
      }
      Foreign(foreign) => io.report(
        2,
        "campus-zones: the folder holds {foreign.path}, which no build wrote, so it was left alone",
      )
      Twice(twice) => io.report(
        2,
        "campus-zones: the folder holds {twice.paths[0]} and {twice.paths[1]}, so one is a copy",
      )
      LostSerial(lost) => io.report(2, "campus-zones: can't read the serial in {lost.path}")
      io.Error(e) => io.report(2, "campus-zones: {e}")
      error.Error(e) => io.report(2, "campus-zones: {e}")
    }
  }

  0
}
