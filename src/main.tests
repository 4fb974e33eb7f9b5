// These tests run the real main on a simulated machine.
import server/scenarios { CommandResult, read_file, run_command, write_file }

const small_campus = """
  contact dns@example.edu
  zone example.edu public ns.example.edu
  host ns.example.edu public 192.0.2.1

  """

// Runs a test's commands on a machine whose file `in` holds the inventory above.
fn with_tool(scene: fn()) {
  scenarios.run(main, autostart: false, files: [("in", small_campus)], scene)
}

test "check counts what a good inventory holds" with scenarios {
  with_tool(() => {
    expect run_command("check in") == CommandResult { stdout: "inside: 1 zone, 1 host\n" }
  })
}

test "a bad inventory exits with 1, and can't send codes to the terminal" with scenarios {
  with_tool(() => {
    write_file("in", small_campus + "host a.example.edu \u{1b}[31m 192.0.2.2")
    stderr = "in:4: error: expected public or private, but found '\u{fffd}[31m'\n"
    expect run_command("check in") == CommandResult { exit_code: 1, stderr }
  })
}

test "a missing file or a bad command line exits with 2" with scenarios {
  with_tool(() => {
    expect run_command("check x")
      == CommandResult { exit_code: 2, stderr: "campus-zones: \"x\": no such file or folder\n" }
    expect run_command("check").exit_code == 2
  })
}

test "a build drops the file of a zone that's gone" with scenarios {
  with_tool(() => {
    write_file("more", small_campus + "zone example.org public ns.example.edu")
    expect run_command("build more out").exit_code == 0
    expect read_file("out/inside/example.org.zone") is not none
    expect run_command("build in out").exit_code == 0
    expect read_file("out/inside/example.org.zone") is none
    expect read_file("out/inside/example.edu.zone") is not none
  })
}

test "a bad inventory leaves the last build as it was" with scenarios {
  with_tool(() => {
    expect run_command("build in out").exit_code == 0
    before = read_file("out/inside/example.edu.zone")
    write_file("in", small_campus + "host a.example.edu public 192.0.2.1")
    expect run_command("build in out").exit_code == 1
    expect read_file("out/inside/example.edu.zone") == before
  })
}

test "a build never deletes someone else's file" with scenarios {
  path = each("notes", "inside/mine.zone")
  with_tool(() => {
    expect run_command("build in out").exit_code == 0
    write_file("out/{path}", "mine")
    refusal = run_command("build in out")
    expect refusal.exit_code == 2 and refusal.stderr.contains(path)
    expect read_file("out/{path}") == "mine"
  })
}
