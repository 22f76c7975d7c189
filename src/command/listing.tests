// What --list prints.
import server/scenarios { run_command }
import ../main { expect_output, with_tool }

test "the listing has every entry, whatever --depth and --top say" with scenarios {
  expected = """
    folder\t/
    folder\t/home/
    folder\t/home/ann/
    folder\t/home/bo/
    folder\t/home/chidi/
    file\t/home/chidi/1.pdf\t0\t1\t14208\tchidi
    folder\t/home/dara/
    folder\t/home/eli/
    folder\t/home/farah/
    file\t/home/farah/1.pdf\t1\t1\t26048\tfarah
    folder\t/home/gus/
    file\t/home/gus/1.pdf\t2\t3\t26752\tgus
    folder\t/home/hana/
    file\t/home/hana/1.pdf\t3\t1\t29376\thana
    folder\t/home/ivo/
    file\t/home/ivo/1.pdf\t4\t1\t58752\tivo
    file\t/home/ivo/2.pdf\t5\t1\t13216\tivo
    folder\t/home/jun/
    file\t/home/jun/1.pdf\t2\t3\t26752\tgus
    file\t/home/jun/2.pdf\t2\t3\t26752\tgus
    folder\t/home/kofi/
    file\t/home/kofi/1.pdf\t8\t1\t22784\tkofi
    folder\t/home/lena/
    file\t/home/lena/1.pdf\t9\t1\t28160\tlena
    folder\t/site/
    file\t/site/1.png\t10\t1\t291840\tweb
    folder\t/spool/
    file\t/spool/1.eml\t11\t1\t5184\tmail
    folder\t/backups/
    folder\t/backups/day-1/
    folder\t/backups/day-2/
    folder\t/backups/day-3/
    folder\t/backups/day-4/
    folder\t/backups/day-5/
    folder\t/backups/day-6/
    folder\t/backups/day-7/
    """
  expect_output("-n 12 -s 3 --list -d 0 -t 0", expected)
}

test "the listing has a line for each name" with scenarios {
  with_tool(() => {
    lines = run_command("--list --names 500 --as-root").stdout.lines().map(line => Text(line))
    expect lines[0] == "folder\t/"
    expect lines.count(line => line.starts_with("file\t")) == 500
  })
}
