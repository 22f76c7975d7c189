// Paths that are refused, because they're missing or behind a lock.
import server/scenarios { CommandResult, run_command }
import ../main { with_tool }

test "a folder that's missing or behind a lock is an error" with scenarios {
  with_tool(() => {
    expect run_command("-n 3000 /home/zed")
      == CommandResult { exit_code: 1, stderr: "whodu: the disk has no such folder\n" }

    report = run_command("-n 3000").stdout
    (_, some(rest)) = report.cut_text("Unreadable folders\n") else panic("some are locked")
    locked = rest.lines()[0].trim()
    expect run_command("-n 3000 {locked}").exit_code == 0
    expect run_command("-n 3000 {locked}inside")
      == CommandResult { exit_code: 1, stderr: "whodu: {locked} can't be read without --as-root\n" }
  })
}

test "a FOLDER behind a lock names the lock" with scenarios {
  locked = "/home/farah/photos-1/maps-2/"
  with_tool(() => {
    expect run_command("-n 200000 {locked}inside")
      == CommandResult { exit_code: 1, stderr: "whodu: {locked} can't be read without --as-root\n" }
  })
}

test "a list refuses a bad FOLDER first, and then names a bad kept path" with scenarios {
  start = "-n 200000 --tidy -t {each(0, 10)}"
  locked = "/home/farah/photos-1/maps-2/"
  with_tool(() => {
    missing = CommandResult { exit_code: 1, stderr: "whodu: the disk has no such folder\n" }
    expect run_command("/home/zed {start} --keep {locked}inside") == missing
    expect run_command("/home/zed {start} --keep /home/zed") == missing

    named = CommandResult {
      exit_code: 1,
      stderr: "whodu: the disk has no such folder: /home/zoe\n",
    }

    expect run_command("{start} --keep /home/zoe") == named
    expect run_command("{start} /site --keep /site --keep /home/zoe --keep {locked}inside") == named

    behind = CommandResult {
      exit_code: 1,
      stderr: "whodu: {locked} can't be read without --as-root\n",
    }

    expect run_command("{start} --keep {locked}inside") == behind
    expect run_command("{locked}inside {start} --keep /home/zoe") == behind
  })
}

test "a plan names a path that's missing, or the lock that it's behind" with scenarios {
  start = "-n 200000 --delete /backups {each("--delete", "--keep")}"
  locked = "/home/farah/photos-1/maps-2/"
  with_tool(() => {
    expect run_command("{start} /backups/day-8") == CommandResult {
      exit_code: 1,
      stderr: "whodu: the disk has no such folder: /backups/day-8\n",
    }

    expect run_command("{start} {locked}inside")
      == CommandResult { exit_code: 1, stderr: "whodu: {locked} can't be read without --as-root\n" }
  })
}
