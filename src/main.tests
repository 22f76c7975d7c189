import ./samples { Few }

// These tests run the real main on a simulated machine.
import server/scenarios { CommandResult, run_command }
import ./plain
import ./printed

fn with_tool(scene: fn()) { scenarios.run(main, autostart: false, scene) }

test "the listing has a line for each name" with scenarios {
  with_tool(() => {
    lines = run_command("--list --names 500 --as-root").stdout.lines().map(line => Text(line))
    expect lines[0] == "folder\t/"
    expect lines.count(line => line.starts_with("file\t")) == 500
  })
}

test "a bad option is refused" with scenarios {
  arguments = each(
    "--names -1",
    "--names 4000000001",
    "--seed x",
    "--threads 0",
    "--depth -1",
    "--list /home",
  )
  with_tool(() => {
    refused = run_command(arguments)
    expect refused.exit_code == 2 and refused.stdout == ""
  })
}

test "the options choose the disk and what's shown of it" with scenarios {
  with_tool(() => {
    whole = run_command("-n 2000 --as-root").stdout
    expect whole.starts_with("Walked 2,000 names") and whole.contains(" /home/ann/\n")
    expect run_command("-n 2000 --as-root -j 1").stdout == whole
    expect run_command("-n 2000 --as-root -s 2").stdout != whole

    brief = run_command("-n 2000 --as-root -d 0 -t 0 -b /home/ann").stdout
    expect brief.count("/") == "/home/ann/".count("/") and not brief.contains("iB")
  })
}

test "any folder's report is the plain survey's" (seed: u8, pick: u16, depth: Few, top: Few)
    with scenarios {
  disk = Disk.new(seed, 3000)
  whole = plain.survey_of(disk)

  // A folder with no subfolders would have nothing to unfold.
  focus = addresses.at_number(disk, whole, whole.outline.parents[pick % whole.slots.size])
  expected = printed.report_of(disk, whole, Layout { depth, top, in_bytes: true }, focus.path)
  with_tool(() => {
    expect run_command("-n 3000 -s {seed} -b -d {depth} -t {top} {focus.path}")
      == CommandResult { stdout: expected }
  })
}

test "an empty disk has a report" with scenarios {
  with_tool(() => {
    expect run_command("-n 0").stdout.contains(" 0 B  used by 0 files")
  })
}

test "a folder that's missing or behind a lock is an error" with scenarios {
  with_tool(() => {
    expect run_command("-n 3000 /home/zed")
      == CommandResult { exit_code: 1, stderr: "whodu: the disk has no such folder\n" }

    report = run_command("-n 3000").stdout
    (_, some(rest)) = report.cut_text("Unreadable folders\n") else panic("some are locked")
    locked = rest.lines()[0].trim()
    expect run_command("-n 3000 {locked}").exit_code == 0
    expect run_command("-n 3000 {locked}inside")
      == CommandResult { exit_code: 1, stderr: "whodu: {locked} can't be read without --as-root\n" }
  })
}

fn expect_output(arguments: Str, expected: Str) {
  with_tool(() => {
    expect run_command(arguments) == CommandResult { stdout: "{expected}\n" }
  })
}

test "the listing has every entry, whatever --depth and --top say" with scenarios {
  expected = """
    folder\t/
    folder\t/home/
    folder\t/home/ann/
    folder\t/home/bo/
    folder\t/home/chidi/
    file\t/home/chidi/1.pdf\t0\t1\t14208\tchidi
    folder\t/home/dara/
    folder\t/home/eli/
    folder\t/home/farah/
    file\t/home/farah/1.pdf\t1\t1\t26048\tfarah
    folder\t/home/gus/
    file\t/home/gus/1.pdf\t2\t3\t26752\tgus
    folder\t/home/hana/
    file\t/home/hana/1.pdf\t3\t1\t29376\thana
    folder\t/home/ivo/
    file\t/home/ivo/1.pdf\t4\t1\t58752\tivo
    file\t/home/ivo/2.pdf\t5\t1\t13216\tivo
    folder\t/home/jun/
    file\t/home/jun/1.pdf\t2\t3\t26752\tgus
    file\t/home/jun/2.pdf\t2\t3\t26752\tgus
    folder\t/home/kofi/
    file\t/home/kofi/1.pdf\t8\t1\t22784\tkofi
    folder\t/home/lena/
    file\t/home/lena/1.pdf\t9\t1\t28160\tlena
    folder\t/site/
    file\t/site/1.png\t10\t1\t291840\tweb
    folder\t/spool/
    file\t/spool/1.eml\t11\t1\t5184\tmail
    folder\t/backups/
    folder\t/backups/day-1/
    folder\t/backups/day-2/
    folder\t/backups/day-3/
    folder\t/backups/day-4/
    folder\t/backups/day-5/
    folder\t/backups/day-6/
    folder\t/backups/day-7/
    """
  expect_output("-n 12 -s 3 --list -d 0 -t 0", expected)
}

test "a report with nothing locked has no marks, and its ties are in the disk's order"
    with scenarios {
  expected = """
    Walked 12 names in 24 folders.
               516320  used by 10 files, counting each once
               569824  apparent, counting each name

    Folders
             freeable           apparent          names  folder
               516320             569824             12  /
               291840             291840              1  /site/
               219296             272800             10  /home/
                71968              71968              2  /home/ivo/
                29376              29376              1  /home/hana/
                28160              28160              1  /home/lena/
                26048              26048              1  /home/farah/
                22784              22784              1  /home/kofi/
                14208              14208              1  /home/chidi/
                    0                  0              0  /home/ann/
                    0                  0              0  /home/bo/
                    0                  0              0  /home/dara/
                    0                  0              0  /home/eli/
                    0              26752              1  /home/gus/
                    0              53504              2  /home/jun/
                 5184               5184              1  /spool/
                    0                  0              0  /backups/
                    0                  0              0  /backups/day-1/
                    0                  0              0  /backups/day-2/
                    0                  0              0  /backups/day-3/
                    0                  0              0  /backups/day-4/
                    0                  0              0  /backups/day-5/
                    0                  0              0  /backups/day-6/
                    0                  0              0  /backups/day-7/

    Owners
                 used             shared          files  owner
               291840                  0              1  web
                71968                  0              2  ivo
                29376                  0              1  hana
                28160                  0              1  lena
                26752              26752              1  gus
                26048                  0              1  farah
                22784                  0              1  kofi
                14208                  0              1  chidi
                 5184                  0              1  mail
                    0                  0              0  ann
                    0                  0              0  bo
                    0                  0              0  dara
                    0                  0              0  eli
                    0                  0              0  jun
                    0                  0              0  backup

    Best places to tidy
             freeable           apparent          names  folder
               291840             291840              1  /site/
                71968              71968              2  /home/ivo/
                29376              29376              1  /home/hana/
                28160              28160              1  /home/lena/
                26048              26048              1  /home/farah/
                22784              22784              1  /home/kofi/
                14208              14208              1  /home/chidi/
                 5184               5184              1  /spool/
    """
  expect_output("-n 12 -s 3 -b", expected)
}

test "a report marks what the locks leave incomplete, and lists them" with scenarios {
  expected = """
    Walked 199,079 names in 15,046 folders.
       128.4 GiB+ used by 167,258 files, counting each once
       162.4 GiB+ apparent, counting each name
        64.4 MiB  not known to be freeable, in 224 files with a name that wasn't seen

    Folders
        freeable      apparent          names  folder
       128.3 GiB+    162.4 GiB+       199,079+ /
       104.2 GiB+    111.2 GiB+       131,304+ /home/
        15.8 GiB      16.8 GiB         20,000  /site/
         7.7 GiB+     34.1 GiB+        27,775+ /backups/
       201.2 MiB     201.2 MiB         20,000  /spool/

    Owners
            used        shared          files  owner
        16.3 GiB+    624.2 MiB+        18,010+ gus
        15.8 GiB+    296.9 MiB+        18,808+ web
        15.5 GiB+    348.2 MiB+        15,156+ kofi
        14.2 GiB+    418.5 MiB+        14,043+ ivo
        14.0 GiB+    190.3 MiB+        15,191+ jun
        12.8 GiB+    627.2 MiB+        16,008+ hana
         7.8 GiB+      7.2 GiB+         5,518+ backup
         6.9 GiB+    221.6 MiB+        10,819+ lena
         6.8 GiB+     45.6 MiB+         3,112+ eli
         6.3 GiB+    525.7 MiB+        11,052+ farah
         4.9 GiB+    565.9 MiB+         8,168+ dara
         4.2 GiB+    152.6 MiB+         5,007+ bo
         1.7 GiB+    152.2 MiB+         5,490+ chidi
       383.7 MiB+     52.4 MiB+           876+ ann
       201.2 MiB+          0 B+        20,000+ mail

    Best places to tidy
        freeable      apparent          names  folder
         7.7 GiB+     34.1 GiB+        27,775+ /backups/
         3.6 GiB       3.6 GiB             15  /home/eli/video-2/video-1/video-4/video-6/
         3.6 GiB       3.6 GiB             11  /home/kofi/video-3/video-4/maps-2/video-3/cache-3/video-3/video-7/

    Unreadable folders
      /home/farah/papers-2/mail-4/
      /home/farah/music-4/music-8/cache-1/
      /home/gus/papers-3/video-4/video-2/video-4/code-2/music-3/
      3 not listed

    + is incomplete: unreadable folders may hold more.
    """
  expect_output("-n 200000 -s 6 -d 1 -t 3", expected)
}

test "a report on a loosely spelled FOLDER has the whole disk's summary and owners" with scenarios {
  expected = """
    Walked 196,486 names in 14,732 folders.
         118760617693+ used by 164,818 files, counting each once
         135312273378+ apparent, counting each name
              5476612  not known to be freeable, in 192 files with a name that wasn't seen

    Folders
             freeable           apparent          names  folder
           9231608651+        9704799213+         9,645+ /home/farah/
           5454063744         5709104624          6,670  /home/farah/papers-2/
           3774616994+        3992799773+         2,963+ /home/farah/photos-1/

    Owners
                 used             shared          files  owner
          20885211094+        1362132865+        19,332+ jun
          14789895009+         245371218+        18,724+ web
          13750200875+         146893733+        14,692+ kofi
          11954009735+         297647646+        15,930+ lena
          11483845169+         807203455+        11,244+ dara
           9566026386+         577074996+        15,476+ hana
           9411559287+         203699478+         9,185+ farah
           8698640735+         274728654+        12,856+ ivo
           7527204336+         567100432+         9,915+ gus
           3652799620+         199856816+         5,394+ bo
           2572543917+        2180349453+         5,524+ backup
           1803424904+          44320725+         1,962+ ann
           1331616871+          12235312+         2,370+ chidi
           1119063091+          10375031+         2,214+ eli
            214576664+                 0+        20,000+ mail

    Best places to tidy
             freeable           apparent          names  folder
            935090688          935090688             16  /home/farah/photos-1/photos-6/music-8/
            631072408          632126104            111  /home/farah/papers-2/video-6/video-5/video-1/video-2/

    Unreadable folders
      /home/farah/photos-1/maps-2/

    + is incomplete: unreadable folders may hold more.
    """
  expect_output("-n 200000 home//farah/ -b -d 1 -t 2 -j 3", expected)
}

test "an unreadable folder has a report" with scenarios {
  expected = """
    Walked 196,486 names in 14,732 folders.
       110.6 GiB+ used by 164,818 files, counting each once
       126.0 GiB+ apparent, counting each name
         5.2 MiB  not known to be freeable, in 192 files with a name that wasn't seen

    Folders
        freeable      apparent          names  folder
             0 B+          0 B+             0+ /home/farah/photos-1/maps-2/

    Owners
            used        shared          files  owner
        19.4 GiB+      1.2 GiB+        19,332+ jun
        13.7 GiB+    234.0 MiB+        18,724+ web
        12.8 GiB+    140.0 MiB+        14,692+ kofi
        11.1 GiB+    283.8 MiB+        15,930+ lena
        10.6 GiB+    769.8 MiB+        11,244+ dara
         8.9 GiB+    550.3 MiB+        15,476+ hana
         8.7 GiB+    194.2 MiB+         9,185+ farah
         8.1 GiB+    262.0 MiB+        12,856+ ivo
         7.0 GiB+    540.8 MiB+         9,915+ gus
         3.4 GiB+    190.5 MiB+         5,394+ bo
         2.3 GiB+      2.0 GiB+         5,524+ backup
         1.6 GiB+     42.2 MiB+         1,962+ ann
         1.2 GiB+     11.6 MiB+         2,370+ chidi
         1.0 GiB+      9.8 MiB+         2,214+ eli
       204.6 MiB+          0 B+        20,000+ mail

    Best places to tidy
      none

    Unreadable folders
      /home/farah/photos-1/maps-2/

    + is incomplete: unreadable folders may hold more.
    """
  expect_output("-n 200000 /home/farah/photos-1/maps-2", expected)
}

test "--depth 0 and --top 0 leave just the totals" with scenarios {
  expected = """
    Walked 200,000 names in 15,054 folders.
       115.9 GiB  used by 168,076 files, counting each once
       131.4 GiB  apparent, counting each name

    Folders
        freeable      apparent          names  folder
       115.9 GiB     131.4 GiB        200,000  /

    Owners
            used        shared          files  owner
        23.9 GiB       1.2 GiB         21,494  jun
        13.7 GiB     234.0 MiB         18,724  web
        12.8 GiB     140.0 MiB         14,692  kofi
        11.4 GiB     283.8 MiB         16,210  lena
        10.6 GiB     769.8 MiB         11,244  dara
         9.2 GiB     196.4 MiB          9,797  farah
         8.9 GiB     550.3 MiB         15,476  hana
         8.1 GiB     271.9 MiB         13,060  ivo
         7.0 GiB     540.8 MiB          9,915  gus
         3.4 GiB     190.5 MiB          5,394  bo
         2.3 GiB       2.0 GiB          5,524  backup
         1.6 GiB      42.2 MiB          1,962  ann
         1.2 GiB      11.6 MiB          2,370  chidi
         1.0 GiB       9.8 MiB          2,214  eli
       204.6 MiB           0 B         20,000  mail
    """
  expect_output("-n 200000 --as-root -d 0 -t 0", expected)
}

test "a FOLDER behind a lock names the lock" with scenarios {
  locked = "/home/farah/photos-1/maps-2/"
  with_tool(() => {
    expect run_command("-n 200000 {locked}inside")
      == CommandResult { exit_code: 1, stderr: "whodu: {locked} can't be read without --as-root\n" }
  })
}

test "too many names are refused by the option's name" with scenarios {
  with_tool(() => {
    refused = run_command("-n 4000000001")
    expect refused.exit_code == 2 and refused.stdout == "" and refused.stderr.contains("--names")
  })
}

fn expect_plan(options: Str, folders: Str, expected: Str) {
  with_tool(() => {
    expect run_command("{options} {folders}") == CommandResult { stdout: "{expected}\n" }
  })
}

test "three days of backups free more together" with scenarios {
  folders = "--delete /backups/day-1 --delete /backups/day-2 --delete /backups/day-3"
  expected = """
    If these folders were deleted
           6138616718  freed, in 3,760 files
          12872392622  still used, by 18,762 files with a name that stays

    Steps
                frees             so far          names  folder
            606099278          606099278         20,000  /backups/day-1/
            596282275         1202381553         20,000  /backups/day-2/
           4936235165         6138616718         20,000  /backups/day-3/

    Owners
                freed             shared          files  owner
           6138616718         5486025293          3,760  backup

    Held by
                holds              alone          files  folder
          12872392622         1145621704         18,762  /backups/day-4/
          11726770918                  0         17,556  /backups/day-5/
          10995635403                  0         16,458  /backups/day-6/
          10596857953                  0         15,395  /backups/day-7/
    """
  expect_plan("-n 1000000 --as-root -b", folders, expected)
}

test "steps may nest or repeat, and keeping wins" with scenarios {
  folders = "--delete /backups/day-1 --delete /backups --delete backups//day-2/"
    + " --delete /backups/day-7 --keep /backups/day-7"
  expected = """
    If these folders were deleted
         4.3 GiB+ freed, in 1,523 files
         3.2 GiB+ still used, by 3,642 files with a name that stays
         4.5 MiB  not known to be freed, in 88 files with a name that wasn't seen

    Steps
           frees        so far          names  folder
       306.0 MiB     306.0 MiB          4,000  /backups/day-1/
         4.0 GiB+      4.3 GiB+        19,868+ /backups/
             0 B+      4.3 GiB+             0+ /backups/day-2/
             0 B+      4.3 GiB+             0+ /backups/day-7/

    Owners
           freed        shared          files  owner
         4.3 GiB+      3.9 GiB+         1,523+ backup

    Held by
           holds         alone          files  folder
         3.2 GiB+      3.2 GiB+         3,642+ /backups/day-7/
        56.6 MiB  may also be held elsewhere, in 124 files with a name that wasn't seen

    Unreadable folders
      /backups/day-6/papers-2/code-4/

    + is incomplete: unreadable folders may hold more.
    """
  expect_plan("-n 200000 -s 6", folders, expected)
}

test "two homes free their owners' files, apart from a kept folder's" with scenarios {
  folders = "--delete /home/jun --delete /home/dara --keep /home/jun/music-7"
  expected = """
    If these folders were deleted
          24310867899  freed, in 23,968 files
           1767561661  still used, by 1,568 files with a name that stays

    Steps
                frees             so far          names  folder
          13414131120        13414131120         14,792  /home/jun/
          10896736779        24310867899         11,727  /home/dara/

    Owners
                freed             shared          files  owner
          13414131120          287175552         13,268  jun
          10896736779          220095065         10,700  dara

    Held by
                holds              alone          files  folder
            777598473          679144969            128  /site/mail-6/
            427794432          148328448             64  /site/code-7/
            411231808           22883648            320  /home/kofi/
            213098296          118427272            224  /home/hana/
      10+ not listed
               537172  may also be held elsewhere, in 64 files with a name that wasn't seen

    + is incomplete: unreadable folders may hold more.
    """
  expect_plan("-n 200000 -b -t 4", folders, expected)
}

test "--depth and --top choose the holders" with scenarios {
  folders = "--delete /site --delete /home/ann"
  expected = """
    If these folders were deleted
          16568681961  freed, in 20,590 files
           1449757761  still used, by 608 files with a name that stays

    Steps
                frees             so far          names  folder
          14789895009        14789895009         20,000  /site/
           1778786952        16568681961          2,062  /home/ann/

    Owners
                freed             shared          files  owner
          14789895009          245371218         18,724  web
           1778786952           19682773          1,866  ann

    Held by
                holds              alone          files  folder
            770650112          672196608             64  /home/jun/papers-2/video-3/
            279465984                  0             32  /home/jun/music-3/music-9/
            279465984                  0             32  /home/kofi/papers-3/cache-5/
      29 not listed
    """
  expect_plan("-n 200000 -b -d 4 -t 3 -j 2", folders, expected)
}

test "an unreadable folder can be a step" with scenarios {
  folders = "--delete /home/farah/photos-1/maps-2"
  expected = """
    If these folders were deleted
             0 B+ freed, in 0 files
             0 B+ still used, by 0 files with a name that stays

    Steps
           frees        so far          names  folder
             0 B+          0 B+             0+ /home/farah/photos-1/maps-2/

    Owners
      none

    Held by
      none

    Unreadable folders
      /home/farah/photos-1/maps-2/

    + is incomplete: unreadable folders may hold more.
    """
  expect_plan("-n 200000", folders, expected)
}

test "--top 0 leaves out the holders" with scenarios {
  folders = "--delete /spool"
  expected = """
    If these folders were deleted
       204.6 MiB  freed, in 20,000 files
             0 B  still used, by 0 files with a name that stays

    Steps
           frees        so far          names  folder
       204.6 MiB     204.6 MiB         20,000  /spool/

    Owners
           freed        shared          files  owner
       204.6 MiB           0 B         20,000  mail
    """
  expect_plan("-n 200000 -t 0", folders, expected)
}

test "a plan says that files may be held behind a lock" with scenarios {
  expected = """
    If these folders were deleted
         4.7 MiB  freed, in 7 files
         2.0 GiB  still used, by 2,424 files with a name that stays

    Steps
           frees        so far          names  folder
         4.7 MiB       4.7 MiB          2,431  /backups/day-4/papers-2/

    Owners
           freed        shared          files  owner
         4.7 MiB           0 B              7  backup

    Held by
           holds         alone          files  folder
         2.0 GiB       3.5 MiB          2,288  /backups/day-3/
         1.9 GiB     338.1 KiB          2,311  /backups/day-5/
         1.8 GiB           0 B          2,189  /backups/day-6/
         1.8 GiB           0 B          2,009  /backups/day-1/
         1.8 GiB           0 B          2,056  /backups/day-7/
         1.9 GiB  may also be held elsewhere, in 2,142 files with a name that wasn't seen
    """
  expect_plan("-n 200000 -s 22", "--delete /backups/day-4/papers-2", expected)
}

test "root sees the holder that was behind the lock" with scenarios {
  expected = """
    If these folders were deleted
         4.7 MiB  freed, in 7 files
         2.0 GiB  still used, by 2,424 files with a name that stays

    Steps
           frees        so far          names  folder
         4.7 MiB       4.7 MiB          2,431  /backups/day-4/papers-2/

    Owners
           freed        shared          files  owner
         4.7 MiB           0 B              7  backup

    Held by
           holds         alone          files  folder
         2.0 GiB       3.5 MiB          2,288  /backups/day-3/
         1.9 GiB           0 B          2,142  /backups/day-2/
      4 not listed
    """
  expect_plan("-n 200000 -s 22 --as-root -t 2", "--delete /backups/day-4/papers-2", expected)
}

test "a count of holders that may be short is marked" with scenarios {
  expected = """
    If these folders were deleted
           2877187751  freed, in 2,625 files
             10521948  still used, by 209 files with a name that stays

    Steps
                frees             so far          names  folder
           2877187751         2877187751          2,902  /home/kofi/papers-2/cache-6/

    Owners
                freed             shared          files  owner
           2877187751           12106564          2,625  kofi

    Held by
                holds              alone          files  folder
              5310976                  0             32  /site/maps-7/maps-1/music-2/video-5/video-4/
              4473760                  0             22  /home/lena/papers-2/video-2/maps-2/mail-4/
              2239264            2239264             49  /home/lena/code-1/
      14+ not listed
              7920432  may also be held elsewhere, in 96 files with a name that wasn't seen

    + is incomplete: unreadable folders may hold more.
    """
  expect_plan("-n 462672 -s 1973262 -d 6 -t 3 -b", "--delete /home/kofi/papers-2/cache-6", expected)
}

test "a plan names a path that's missing, or the lock that it's behind" with scenarios {
  start = "-n 200000 --delete /backups {each("--delete", "--keep")}"
  locked = "/home/farah/photos-1/maps-2/"
  with_tool(() => {
    expect run_command("{start} /backups/day-8") == CommandResult {
      exit_code: 1,
      stderr: "whodu: the disk has no such folder: /backups/day-8\n",
    }

    expect run_command("{start} {locked}inside")
      == CommandResult { exit_code: 1, stderr: "whodu: {locked} can't be read without --as-root\n" }
  })
}

test "without --tidy, --keep needs --delete, and neither goes with FOLDER or --list"
    with scenarios {
  arguments = each(
    "--keep /backups/day-7",
    "--keep /site /home",
    "--keep /site --list",
    "--delete /site /home",
    "--delete /site --list",
  )
  with_tool(() => {
    refused = run_command("-n 200000 {arguments}")
    expect refused.exit_code == 2 and refused.stdout == "" and refused.stderr.contains("--delete")
  })
}

fn expect_list(arguments: Str, expected: Str) {
  with_tool(() => {
    expect run_command("--tidy {arguments}") == CommandResult { stdout: "{expected}\n" }
  })
}

test "--tidy prints just the places, and the note if one of them is marked" with scenarios {
  expected = """
    Best places to tidy
        freeable      apparent          names  folder
         7.7 GiB+     34.1 GiB+        27,775+ /backups/
         3.6 GiB       3.6 GiB             15  /home/eli/video-2/video-1/video-4/video-6/
         3.6 GiB       3.6 GiB             11  /home/kofi/video-3/video-4/maps-2/video-3/cache-3/video-3/video-7/

    Not searched: 6 unreadable folders.

    + is incomplete: unreadable folders may hold more.
    """
  expect_list("-n 200000 -s 6 -t 3", expected)
}

test "with nothing kept, the list is the report's table" (seed: u8, pick: u16, depth: Few, top: Few)
    with scenarios {
  disk = Disk.new(seed, 3000)
  whole = plain.survey_of(disk)
  focus = addresses.at_number(disk, whole, whole.outline.parents[pick % whole.slots.size])
  arguments = "-n 3000 -s {seed} -d {depth} -t {top} {focus.path}"
  with_tool(() => {
    report = run_command(arguments).stdout
    var expected = ""
    if report.cut_text("\nBest places to tidy\n").1 is some(rest) {
      expected = "Best places to tidy\n{rest.cut_text("\n\n").0.trim_suffix("\n")}\n"
    }

    is_marked = expected.contains("+")
    locks = whole.totals.unreadable[focus.number]
    if top > 0 and locks > 0 {
      expected.add("\nNot searched: {locks} unreadable folder{if locks > 1 { "s" } else { "" }}.\n")
    }

    if is_marked {
      expected.add("\n+ is incomplete: unreadable folders may hold more.\n")
    }

    expect run_command("--tidy {arguments}") == CommandResult { stdout: expected }
  })
}

test "--tidy goes with neither --delete nor --list" with scenarios {
  other = each("--delete /spool", "--list", "--delete /spool /home", "--list /home")
  with_tool(() => {
    refused = run_command("-n 200000 --tidy {other}")
    expect refused.exit_code == 2 and refused.stdout == ""
    expect refused.stderr.contains("--tidy") and refused.stderr.contains(other.cut(' ').0)
  })
}

test "the next best places move up, and unmarked ones bring no note" with scenarios {
  expected = """
    Best places to tidy
        freeable      apparent          names  folder
         3.6 GiB       3.6 GiB             15  /home/eli/video-2/video-1/video-4/video-6/
         3.6 GiB       3.6 GiB             11  /home/kofi/video-3/video-4/maps-2/video-3/cache-3/video-3/video-7/
         3.1 GiB       3.1 GiB             48  /home/ivo/papers-1/video-7/video-1/video-8/

    Not searched: 4 unreadable folders.
    """
  expect_list("-n 200000 -s 6 -t 3 --keep /backups --keep /spool", expected)
}

test "kept folders may nest, be loosely spelled, or be a place" with scenarios {
  arguments = "-n 200000 -b -t 4 -j 2 --keep /home/kofi --keep home//jun/ --keep /home/jun/music-7"
    + " --keep /home/dara/papers-6/mail-4/music-3/music-2/video-2/video-1"
  expected = """
    Best places to tidy
             freeable           apparent          names  folder
           2572543917        11941555119         28,000  /backups/
           1727985664         1727985664              9  /home/gus/papers-4/papers-4/papers-1/papers-5/video-5/
            939796480          939796480             22  /home/hana/papers-6/papers-5/papers-4/video-4/
            935090688          935090688             16  /home/farah/photos-1/photos-6/music-8/

    Not searched: 3 unreadable folders.
    """
  expect_list(arguments, expected)
}

test "a list can be for one folder, with kept ones inside it or outside" with scenarios {
  expected = """
    Best places to tidy
        freeable      apparent          names  folder
       507.3 MiB     507.3 MiB             22  /home/dara/maps-3/maps-5/video-2/
       280.3 MiB     280.3 MiB             12  /home/dara/papers-2/video-3/video-5/
       272.0 MiB     272.0 MiB             29  /home/dara/papers-2/papers-6/video-2/
    """
  expect_list(
    "-n 200000 --as-root /home/dara -t 3 --keep /home/dara/papers-6 --keep /site",
    expected,
  )
}

test "a list for a folder that's kept is empty" with scenarios {
  expect_list("-n 200000 /home/ann --keep /home", "Best places to tidy\n  none")
}

test "a list for an unreadable folder doesn't just say none" with scenarios {
  expected = """
    Best places to tidy
      none

    Not searched: 1 unreadable folder.
    """
  expect_list("-n 200000 /home/farah/photos-1/maps-2", expected)
}

test "a place that holds a kept folder isn't offered" with scenarios {
  // The first holds one of the disk's six locks, and the second is another.
  kept = each("/backups/day-7", "/backups/day-6/papers-2/code-4")
  with_tool(() => {
    listed = run_command("-n 200000 -s 6 --tidy --keep {kept}")
    without = run_command("-n 200000 -s 6 --tidy --keep /backups").stdout.cut_text("\n\n").0
    named = "Passed over for holding a kept folder\n  /backups/\n"
    expect listed
      == CommandResult { stdout: "{without}\n\n{named}\nNot searched: 5 unreadable folders.\n" }
    expect not without.contains("/backups/")
  })
}

test "keeping one day doesn't hide all the backups without a word" with scenarios {
  expected = """
    Best places to tidy
      none

    Passed over for holding a kept folder
      /backups/

    Not searched: 1 unreadable folder.
    """
  expect_list(
    "-n 200000 -s 6 --keep /backups/day-7 --keep /home --keep /site --keep /spool",
    expected,
  )
}

test "a place that's passed over is named once, unless it's kept itself" with scenarios {
  arguments = "-n 200000 -t 2 --keep /home/jun/papers-6/papers-2/video-1/photos-2"
    + " --keep /backups/day-7 --keep /backups/day-1 --keep /home/kofi/papers-3/cache-5/music-1"
    + " --keep /home/kofi/papers-3/cache-5/music-1/video-2 --keep /home/ivo"
    + " --keep /home/farah/photos-1/maps-2"
  expected = """
    Best places to tidy
        freeable      apparent          names  folder
         3.2 GiB       3.2 GiB             11  /home/kofi/photos-2/code-5/music-3/papers-2/music-2/video-2/
         2.0 GiB       2.0 GiB             10  /home/jun/music-7/music-2/code-4/code-8/video-5/

    Passed over for holding a kept folder
      /backups/
      /home/jun/papers-6/papers-2/video-1/

    Not searched: 2 unreadable folders.
    """
  expect_list(arguments, expected)
}

test "a list refuses a bad FOLDER first, and then names a bad kept path" with scenarios {
  start = "-n 200000 --tidy -t {each(0, 10)}"
  locked = "/home/farah/photos-1/maps-2/"
  with_tool(() => {
    missing = CommandResult { exit_code: 1, stderr: "whodu: the disk has no such folder\n" }
    expect run_command("/home/zed {start} --keep {locked}inside") == missing
    expect run_command("/home/zed {start} --keep /home/zed") == missing

    named = CommandResult {
      exit_code: 1,
      stderr: "whodu: the disk has no such folder: /home/zoe\n",
    }

    expect run_command("{start} --keep /home/zoe") == named
    expect run_command("{start} /site --keep /site --keep /home/zoe --keep {locked}inside") == named

    behind = CommandResult {
      exit_code: 1,
      stderr: "whodu: {locked} can't be read without --as-root\n",
    }

    expect run_command("{start} --keep {locked}inside") == behind
    expect run_command("{locked}inside {start} --keep /home/zoe") == behind
  })
}

test "--keep by itself names both options that it can go with" with scenarios {
  rest = each("", "/home", "--list", "--list /home")
  with_tool(() => {
    refused = run_command("-n 200000 --keep /site {rest}")
    expect refused.exit_code == 2 and refused.stdout == ""
    expect refused.stderr.contains("--delete") and refused.stderr.contains("--tidy")
  })
}

fn expect_stray_path_refusal(result: CommandResult) {
  message = "whodu: each kept folder needs its own --keep, and FOLDER can go first (see --help)\n"
  expect result == CommandResult { exit_code: 2, stderr: message }
}

test "a second folder after one --keep isn't taken for FOLDER" with scenarios {
  with_tool(() => {
    expect_stray_path_refusal(run_command("-n 200000 --tidy --keep /home/ann /home/kofi"))
  })
}

test "FOLDER may come after a kept path if an option is between them" with scenarios {
  expected = """
    Best places to tidy
        freeable      apparent          names  folder
         3.2 GiB       3.2 GiB             11  /home/kofi/photos-2/code-5/music-3/papers-2/music-2/video-2/
         1.5 GiB       1.5 GiB             13  /home/kofi/papers-3/papers-6/papers-2/cache-2/video-3/
    """
  expect_list("-n 200000 --keep /home/ann -t 2 /home/kofi", expected)
}

table Piece   | words: Str         | is_kept_path: Bool {
  keep        | "--keep /home/ann" | true
  joined_keep | "--keep=/site"     | true
  same_keep   | "--keep /home"     | true
  top         | "-t 2"             | false
  joined_top  | "--top=3"          | false
  flag        | "-b"               | false
  tidy        | "--tidy"           | false
}

type Pieces = List<Piece> where it.size <= 4

fn words_of(pieces: [Piece]) -> Text { pieces.map(piece => piece.words).join(" ") }

test "FOLDER means the same wherever it goes, unless it could be meant as kept" (pieces: Pieces)
    with scenarios {
  last = if pieces.has(:tidy) { "" } else { "--tidy" }
  with_tool(() => {
    first = run_command("/home -n 300 {words_of(pieces)} {last}")
    expect first.exit_code == 0
    expect run_command("-n 300 {words_of(pieces)} {last} -- /home") == first
    for at, piece in pieces {
      line = "-n 300 {words_of(pieces[..=at])} /home {words_of(pieces[at + 1..])} {last}"
      if piece.is_kept_path {
        expect_stray_path_refusal(run_command(line))
      } else {
        expect run_command(line) == first
      }
    }
  })
}

test "any number of folders after one --keep get the same advice" with scenarios {
  start = each("--keep ", "--keep=", "/site --keep ")
  stray = each("/home/bo", "home/bo/ /home/kofi", "/home/zed", "''", "-", "-3", "/home/bo -- /site")
  with_tool(() => {
    expect_stray_path_refusal(run_command("-n 300 --tidy {start}/home/ann {stray}"))
  })
}
