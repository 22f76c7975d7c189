// These tests run the real main on a simulated machine.
import server/scenarios { CommandResult, run_command }
import ./plain

fn with_tool(scene: fn()) { scenarios.run(main, autostart: false, scene) }

test "the listing has a line for each name" with scenarios {
  with_tool(() => {
    lines = run_command("--list --names 500 --as-root").stdout.lines().map(line => Text(line))
    expect lines[0] == "folder\t/"
    expect lines.count(line => line.starts_with("file\t")) == 500
  })
}

test "a bad option is refused" with scenarios {
  arguments = each(
    "--names -1",
    "--names 4000000001",
    "--seed x",
    "--threads 0",
    "--depth -1",
    "--list /home",
  )
  with_tool(() => {
    refused = run_command(arguments)
    expect refused.exit_code == 2 and refused.stdout == ""
  })
}

test "the options choose the disk and what's shown of it" with scenarios {
  with_tool(() => {
    whole = run_command("-n 2000 --as-root").stdout
    expect whole.starts_with("Walked 2,000 names") and whole.contains(" /home/ann/\n")
    expect run_command("-n 2000 --as-root -j 1").stdout == whole
    expect run_command("-n 2000 --as-root -s 2").stdout != whole

    brief = run_command("-n 2000 --as-root -d 0 -t 0 -b /home/ann").stdout
    expect brief.count("/") == "/home/ann/".count("/") and not brief.contains("iB")
  })
}

type Few = Size where it <= 3

test "any folder's report is the plain survey's" (seed: u8, pick: u16, depth: Few, top: Few)
    with scenarios {
  disk = Disk.new(seed, 3000)
  whole = plain.survey_of(disk)

  // A folder with no subfolders would have nothing to unfold.
  focus = places.at_number(disk, whole, whole.outline.parents[pick % whole.slots.size])
  var expected = List<u8>()
  report.write(
    disk,
    whole,
    focus,
    Layout { depth, top, in_bytes: true },
    bytes => expected.extend(bytes),
  )
  with_tool(() => {
    expect run_command("-n 3000 -s {seed} -b -d {depth} -t {top} {focus.path}")
      == CommandResult { stdout: expected.utf8_lossy() }
  })
}

test "an empty disk has a report" with scenarios {
  with_tool(() => {
    expect run_command("-n 0").stdout.contains(" 0 B  used by 0 files")
  })
}

test "a folder that's missing or behind a lock is an error" with scenarios {
  with_tool(() => {
    expect run_command("-n 3000 /home/zed")
      == CommandResult { exit_code: 1, stderr: "whodu: the disk has no such folder\n" }

    report = run_command("-n 3000").stdout
    (_, some(rest)) = report.cut_text("Unreadable folders\n") else panic("some are locked")
    locked = rest.lines()[0].trim()
    expect run_command("-n 3000 {locked}").exit_code == 0
    expect run_command("-n 3000 {locked}inside")
      == CommandResult { exit_code: 1, stderr: "whodu: {locked} can't be read without --as-root\n" }
  })
}
