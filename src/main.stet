// The command line: reads the inventory, reports its problems and chooses the exit code.
import cli
import error
import io
import printf
import ./campus { Campus }
import ./content { Kind }
import ./files { Foreign, LostSerial, Twice }
import ./inventory
import ./output
import ./permissions { NotKept }
import ./problems { Problem, Rejected }
import ./serials
import ./view { Audience, View }

// Nothing is written or deleted except by replacing the whole folder.
claim never uses files except [io.read, output.replace]

// Writes matching forward and reverse DNS zones from one host inventory.
data Options { command: Command }

type Command =
  | check(inventory: cli.File)  // report the inventory's problems, and write nothing
  // replace the folder with the zones and the DHCP list
  | build(inventory: cli.File, folder: cli.File, Build)

data Build {
  serial: u32?,  // the serial for new and changed zones, in place of the time
}

Options is cli.Cli { command as "COMMAND" }
Build is cli.Cli { serial as "--serial N" }

fn print_problems(file: cli.File, severity: Str, found: [Problem]) {
  for line in problems.describe("{file}", severity, found) {
    io.print_error(printf.replace_control_chars(line))
  }
}

fn load(file: cli.File) -> Campus {
  whole = campus.assemble(inventory.parse(io.read(file.path())))
  print_problems(file, "warning", whole.warnings)
  whole
}

fn view_summary(title: Str, shown: View, has_extras: Bool) -> Text {
  var counts: List<Text> = [
    shown.zones.size.with_noun("zone", "zones"),
    shown.hosts.size.with_noun("host", "hosts"),
    shown.aliases.size.with_noun("alias", "aliases"),
  ]
  if has_extras {
    for kind in Kind.all {
      count = shown.extras.count((_, extra) => extra.content.kind() == kind)
      counts.push("{count.with_commas()} {kind.record_type}")
    }
  }

  "{title}: {counts.join(", ")}"
}

fn summary(whole: Campus) -> Text {
  has_extras = not whole.inside.extras.is_empty()
  views =
    Audience.all.map(audience => view_summary(audience.name, whole.seen_from(audience), has_extras))
  fixed = whole.reservations.size.with_noun("fixed address", "fixed addresses")
  "{views.join("\n")}\ndhcp: {fixed}"
}

// Returns the summary to print.
fn run(file: cli.File, command: Command) -> Text {
  claim if command is :check(_) { output.replace never called }

  :build(_, folder, build) = command else return summary(load(file))
  var built = ""
  output.replace(folder.path(), last_build => {
    // The inventory is read while other builds are kept out. If it were read earlier, a build that
    // was held up could undo a later one, and publish a host that had been made private.
    whole = load(file)
    built = summary(whole)
    files.of_campus(whole, last_build, build.serial else serials.of_time(Clock.now()))
  })

  built
}

fn main() -> u8 {
  options = cli.read<Options>("campus-zones") catch e { return cli.report(e) }
  file = match options.command {
    :check(named) | :build(named, _, _) => named
  }

  report = run(file, options.command) catch failure {
    return match failure {
      Rejected(rejected) => {
        print_problems(file, "error", rejected.problems)
        1
      }
      Foreign(foreign) => io.report(
        2,
        "campus-zones: the folder holds {foreign.path}, which no build wrote, so it was left alone",
      )
      Twice(twice) => io.report(
        2,
        "campus-zones: the folder holds {twice.paths[0]} and {twice.paths[1]}, so one is a copy",
      )
      LostSerial(lost) => io.report(
        2,
        "campus-zones: can't read the serial in {lost.path}. Restore the file, or delete it and give a later --serial",
      )
      NotKept(_) => io.report(
        2,
        "campus-zones: can't keep the folder's mode, group and access list, so it was left alone",
      )
      io.Error(e) => io.report(2, "campus-zones: {e}")
      error.Error(e) => io.report(2, "campus-zones: {e}")
    }
  }

  Console.print(report)
  0
}
