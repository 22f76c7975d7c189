// Options that are refused, by themselves or together.
import server/scenarios { run_command }
import ../main { with_tool }

test "a bad option is refused" with scenarios {
  arguments = each(
    "--names -1",
    "--names 4000000001",
    "--seed x",
    "--threads 0",
    "--depth -1",
    "--list /home",
  )
  with_tool(() => {
    refused = run_command(arguments)
    expect refused.exit_code == 2 and refused.stdout == ""
  })
}

test "too many names are refused by the option's name" with scenarios {
  with_tool(() => {
    refused = run_command("-n 4000000001")
    expect refused.exit_code == 2 and refused.stdout == "" and refused.stderr.contains("--names")
  })
}

test "--keep by itself names both options that it can go with" with scenarios {
  rest = each("/backups/day-7", "/site", "/site /home", "/site --list", "/site --list /home")
  with_tool(() => {
    refused = run_command("-n 200000 --keep {rest}")
    expect refused.exit_code == 2 and refused.stdout == ""
    expect refused.stderr.contains("--delete") and refused.stderr.contains("--tidy")
  })
}

test "--delete goes with neither FOLDER nor --list" with scenarios {
  other = each("/home", "--list")
  with_tool(() => {
    refused = run_command("-n 200000 --delete /site {other}")
    expect refused.exit_code == 2 and refused.stdout == "" and refused.stderr.contains("--delete")
  })
}

test "--tidy goes with neither --delete nor --list" with scenarios {
  other = each("--delete /spool", "--list", "--delete /spool /home", "--list /home")
  with_tool(() => {
    refused = run_command("-n 200000 --tidy {other}")
    expect refused.exit_code == 2 and refused.stdout == ""
    expect refused.stderr.contains("--tidy") and refused.stderr.contains(other.cut(' ').0)
  })
}
