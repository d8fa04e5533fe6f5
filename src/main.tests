// These tests run the real main on a simulated machine.
import server/scenarios { CommandResult, read_file, run_command, write_file }
import ./rules

test "init writes the sample rules, and never replaces the firm's own" with scenarios {
  scenarios.run(main, autostart: false, () => {
    expect run_command("-f firm init")
      == CommandResult { stdout: "Ready. Edit rules.txt to suit the firm.\n" }
    expect read_file("firm/rules.txt") == rules.starter

    write_file("firm/rules.txt", "firm Ours")
    expect run_command("-f firm init").exit_code == 0
    expect read_file("firm/rules.txt") == "firm Ours"
  })
}
