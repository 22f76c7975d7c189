// These tests run the real main on a simulated machine.
import server/scenarios { run_command }

fn with_tool(scene: fn()) { scenarios.run(main, autostart: false, scene) }

test "the listing has a line for each name" with scenarios {
  with_tool(() => {
    lines = run_command("--names 500 --as-root").stdout.lines().map(line => Text(line))
    expect lines[0] == "folder\t/"
    expect lines.count(line => line.starts_with("file\t")) == 500
  })
}

test "a bad option is refused" with scenarios {
  arguments = each("--names -1", "--names 4000000001", "--seed x", "/home")
  with_tool(() => {
    refused = run_command(arguments)
    expect refused.exit_code == 2 and refused.stdout == ""
  })
}
