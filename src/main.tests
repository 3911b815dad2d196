// These tests run the real main on a simulated machine.
import server/scenarios { CommandResult, run_command, write_file }

const header = "file,title,composer,instruments,period,difficulty\n"

fn with_tool(scene: fn()) { scenarios.run(main, autostart: false, scene) }

test "a catalog is read, or its mistakes are listed" with scenarios {
  with_tool(() => {
    expect run_command("catalog.csv") == CommandResult {
      exit_code: 1,
      stderr: "shelves: \"catalog.csv\": no such file or folder\n",
    }

    write_file("catalog.csv", "{header},Air,,,,\n")
    expect run_command("catalog.csv")
      == CommandResult { exit_code: 1, stderr: "shelves: line 2: no file is named\n" }
    write_file("catalog.csv", "{header}a.pdf,Air,,,,\n")
    expect run_command("catalog.csv") == CommandResult { stdout: "1 score\n" }
  })
}
