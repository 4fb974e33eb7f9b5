// These tests build over a file, to see which serial was read in it.
import ./files { Files, LostSerial, of_campus }
import ./fixtures { campus_of }
import ./serials
import ./zone_writer

// Joins words with what a name server skips. Each comment has a serial in it.
fn with_gaps(words: [Text], choices: [u8], decoy: u32) -> Text {
  gaps: List<Text> = [
    "\n  ",
    " ",
    "\t",
    "\r\n",
    " ; serial\n",
    " ; was {decoy} ; serial\n",
    "\n  ; {decoy} ; serial\n  ",
    ";{decoy} ) \" \\\n",
    "\n; @ IN SOA a. b. ( {decoy} 1 2 3 4 )\n",
  ]
  var text = ""
  for at, word in words {
    text.add(gaps[Int(choices.get(at) else 0) % gaps.size] + word)
  }

  text
}

// Builds over a last file that has this text after its heading, and returns the zone's new file.
fn rebuilt(path: Str, rest: Str) -> Text {
  last = Map.of_pairs([(copy path, zone_writer.heading("example.edu") + rest)])
  of_campus(campus_of([]), last, 0)["outside/example.edu.zone"]
}

fn is_next_after(text: Str, serial: u32) -> Bool {
  text.contains("(\n  {serials.next(serial, 0)} ; serial\n")
}

const zone = "outside/example.edu.zone"

test "the last serial is the SOA record's third field, however the file is laid out" (
  serial: u32,
  decoy: u32,
  choices: List<u8>,
) {
  other = each(
    "",
    "; {decoy} ; serial\n",
    "soa IN CNAME soa\n",
    "a IN TXT \"\\\" ( {decoy} ; serial\" \\( SOA\n",
    "a IN TXT (\n@ IN SOA a. b. {decoy} 1 2 3 4 )\n",
  )
  start = each("@ IN SOA", "example.edu. 1h in soa", "  IN 60 SOA", "@ SOA")
  fields: List<Text> = ["ns", `a\;b`, "{serial}", "1h", "900", "2w", "3600", ")"]
  record = "{start}({with_gaps(fields, choices, decoy)}"
  expect is_next_after(rebuilt(zone, "{other}{record}\n{other}"), serial)
}

test "an SOA record with a field too few or too many has no certain serial" (
  serial: u32,
  choices: List<u8>,
) {
  numbers = List.filled(each(0, 1, 4, 6, 7), "{serial}")
  record = "@ IN SOA a. b. ({with_gaps(numbers + [")"], choices, serial)}\n"
  expect rebuilt(zone, record) fails LostSerial { .. }
}

test "nor has a file with a bad number, or with no SOA record or two" {
  record = "@ IN SOA a. b. (\n  7 ; serial\n  1\n  2\n  3\n  4\n)\n"
  text = each(
    record.replace("7", each("4294967296", "-7", "+7", "7h", "7.0", "0x7", `"7"`)),
    "; {record}",
    record.replace("SOA", "TXT"),
    "{record}a IN A 192.0.2.1\n@ in soa a. b. 8 1 2 3 4",
    "{record}a IN TXT \"cut short\n@ IN TYPE6 \\# 0\n",
  )
  expect rebuilt(zone, text) fails LostSerial { .. }
}

test "a file that's cut short is refused unless it has all of its SOA record" {
  whole = of_campus(campus_of(["ttl 60", `text example.edu public "a"`]), Files(), 2027010700)[zone]
  rest = whole.trim_prefix(zone_writer.heading("example.edu"))
  for size in 0..rest.size {
    if rest[..size].has(')') {
      expect is_next_after(rebuilt(zone, rest[..size]), 2027010700)
    } else {
      expect rebuilt(zone, rest[..size]) fails LostSerial { .. }
    }
  }
}

test "a retired zone's serial is the one number outside the comments" (
  serial: u32,
  decoy: u32,
  choices: List<u8>,
) {
  path = "retired/outside/example.edu.last"
  expect is_next_after(rebuilt(path, with_gaps(["{serial}", "\n"], choices, decoy)), serial)
  expect rebuilt(path, with_gaps(["{serial}", "{decoy}", "\n"], choices, decoy)) fails LostSerial {
    ..,
  }

  expect rebuilt(path, with_gaps(["\n"], choices, decoy)) fails LostSerial { .. }
  expect rebuilt(path, "  {serial}") fails LostSerial { .. }  // It may have been cut short.
}

test "a file is read by what it holds, and not by where it is" {
  path = each(zone, "retired/outside/example.edu.last")
  expect is_next_after(rebuilt(path, each("  7\n", "@ IN SOA a. b. 7 1 2 3 4\n  8\n")), 7)
}
