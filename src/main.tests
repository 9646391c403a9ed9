// These tests run the real main on a simulated machine.
import server/scenarios { CommandResult, run_command, start_command }

fn with_files(journal: Str, mirror: Str, scene: fn()) {
  scenarios.run(main, autostart: false, files: [("journal", journal), ("mirror", mirror)], scene)
}

fn refused(message: Str) -> CommandResult {
  CommandResult { exit_code: 2, stderr: "mirrorcheck: {message}\n" }
}

test "the listing comes from a file or from standard input" with scenarios {
  with_files("1 publish pad 1 aa\r\n2 publish pad 2 bb", "pad 1 aa\r\n", () => {
    expected = CommandResult { stdout: "fetch pad 2 bb\n" }
    expect run_command("journal mirror") == expected
    expect run_command("journal -", input: "pad 1 aa") == expected
  })
}

test "a bad line is refused, with its file and number" with scenarios {
  with_files("1 publish pad 1 aa\n", "\npad 1\n", () => {
    expect run_command("journal mirror")
      == refused("mirror:2: expected PACKAGE FILE CHECKSUM, and then `withdrawn` or nothing")
    expect run_command("mirror journal")
      == refused("mirror:2: expected a serial number from 1 to 9223372036854775807")
    expect run_command("journal -", input: "pad 1 \u{1b}c")
      == refused("standard input:1: the line has a control character")
  })
}

test "a journal that restores a removed package gets no repair list" with scenarios {
  with_files("1 publish bad 1 aa\n2 remove-package bad\n3 restore bad 1\n", "", () => {
    expect run_command("journal mirror")
      == refused("journal: `3 restore bad 1` names a file that was removed or never published")
  })
}

test "a missing file or operand is refused" with scenarios {
  with_files("", "", () => {
    expect run_command(each("x mirror", "journal x")) == refused("x: no such file or folder")
    expect run_command("journal").exit_code == 2
    expect run_command("--help").stdout.contains("usage")
  })
}

test "lost output has its own exit code" with scenarios {
  with_files("1 publish pad 1 aa\n", "", () => {
    process = start_command("journal mirror")
    process.close_output()
    expect process.wait_for_exit(1m) == 3
  })
}
