import ./fixtures { errors_in }

// Each text starts with its line's number, so that no two are the same. The rest of it is escapes.
test "just the line that first takes a name's texts past 65,000 is refused" (sizes: [u8; 48]) {
  var lines = "", totals = [0; 2], refused = List<Text>()
  for at, drawn in sizes {
    (owner, size) = (Int(drawn) % 2, 4000 - 12 * Int(drawn))
    visibility = if drawn % 3 == 0 { "private" } else { "public" }
    lines.add(
      "text a{owner}.example.edu {visibility} \"{at.zero_pad(2)}{`\"`.repeat(size - 2)}\"\n"
    )
    if totals[owner] <= 65_000 < totals[owner] + size + 30 { refused.push("in:{at + 1}") }
    totals[owner] += size + 30
  }

  expect errors_in([lines]).map(error => copy error.cut_text(": ").0) == refused
}

// Its header, question and EDNS record take 282 bytes at most, and each record's own fields 12.
test "the texts that a name may have fit in a DNS answer" {
  size = each(4, 255, 256, 4000)
  count = 65_000 / (size + 30)
  lines = List.filled_by(count + 1, at => "text example.edu public \"{at.zero_pad(size)}\"")
  expect errors_in([lines[..count].join("\n"), "mail example.edu public 10 mx.example.net"]) == []
  expect 282 + count * (12 + size + size.ceil_div(255)) <= 65_535
  expect errors_in([lines.join("\n")]).size == 1
}
