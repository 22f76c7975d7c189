// What the command prints when it's asked for a report.
import server/scenarios { CommandResult, run_command }
import ../addresses
import ../layout { Layout }
import ../made_up { Disk }
import ../main { expect_output, with_tool }
import ../plain
import ../printed
import ../samples { Few }

test "a report with nothing locked has no marks, and its ties are in the disk's order"
    with scenarios {
  expected = """
    Walked 12 names in 24 folders.
               516320  used by 10 files, counting each once
               569824  apparent, counting each name

    Folders
             freeable           apparent          names  folder
               516320             569824             12  /
               291840             291840              1  /site/
               219296             272800             10  /home/
                71968              71968              2  /home/ivo/
                29376              29376              1  /home/hana/
                28160              28160              1  /home/lena/
                26048              26048              1  /home/farah/
                22784              22784              1  /home/kofi/
                14208              14208              1  /home/chidi/
                    0                  0              0  /home/ann/
                    0                  0              0  /home/bo/
                    0                  0              0  /home/dara/
                    0                  0              0  /home/eli/
                    0              26752              1  /home/gus/
                    0              53504              2  /home/jun/
                 5184               5184              1  /spool/
                    0                  0              0  /backups/
                    0                  0              0  /backups/day-1/
                    0                  0              0  /backups/day-2/
                    0                  0              0  /backups/day-3/
                    0                  0              0  /backups/day-4/
                    0                  0              0  /backups/day-5/
                    0                  0              0  /backups/day-6/
                    0                  0              0  /backups/day-7/

    Owners
                 used             shared          files  owner
               291840                  0              1  web
                71968                  0              2  ivo
                29376                  0              1  hana
                28160                  0              1  lena
                26752              26752              1  gus
                26048                  0              1  farah
                22784                  0              1  kofi
                14208                  0              1  chidi
                 5184                  0              1  mail
                    0                  0              0  ann
                    0                  0              0  bo
                    0                  0              0  dara
                    0                  0              0  eli
                    0                  0              0  jun
                    0                  0              0  backup

    Best places to tidy
             freeable           apparent          names  folder
               291840             291840              1  /site/
                71968              71968              2  /home/ivo/
                29376              29376              1  /home/hana/
                28160              28160              1  /home/lena/
                26048              26048              1  /home/farah/
                22784              22784              1  /home/kofi/
                14208              14208              1  /home/chidi/
                 5184               5184              1  /spool/
    """
  expect_output("-n 12 -s 3 -b", expected)
}

test "a report marks what the locks leave incomplete, and lists them" with scenarios {
  expected = """
    Walked 199,079 names in 15,046 folders.
       128.4 GiB+ used by 167,258 files, counting each once
       162.4 GiB+ apparent, counting each name
        64.4 MiB  not known to be freeable, in 224 files with a name that wasn't seen

    Folders
        freeable      apparent          names  folder
       128.3 GiB+    162.4 GiB+       199,079+ /
       104.2 GiB+    111.2 GiB+       131,304+ /home/
        15.8 GiB      16.8 GiB         20,000  /site/
         7.7 GiB+     34.1 GiB+        27,775+ /backups/
       201.2 MiB     201.2 MiB         20,000  /spool/

    Owners
            used        shared          files  owner
        16.3 GiB+    624.2 MiB+        18,010+ gus
        15.8 GiB+    296.9 MiB+        18,808+ web
        15.5 GiB+    348.2 MiB+        15,156+ kofi
        14.2 GiB+    418.5 MiB+        14,043+ ivo
        14.0 GiB+    190.3 MiB+        15,191+ jun
        12.8 GiB+    627.2 MiB+        16,008+ hana
         7.8 GiB+      7.2 GiB+         5,518+ backup
         6.9 GiB+    221.6 MiB+        10,819+ lena
         6.8 GiB+     45.6 MiB+         3,112+ eli
         6.3 GiB+    525.7 MiB+        11,052+ farah
         4.9 GiB+    565.9 MiB+         8,168+ dara
         4.2 GiB+    152.6 MiB+         5,007+ bo
         1.7 GiB+    152.2 MiB+         5,490+ chidi
       383.7 MiB+     52.4 MiB+           876+ ann
       201.2 MiB+          0 B+        20,000+ mail

    Best places to tidy
        freeable      apparent          names  folder
         7.7 GiB+     34.1 GiB+        27,775+ /backups/
         3.6 GiB       3.6 GiB             15  /home/eli/video-2/video-1/video-4/video-6/
         3.6 GiB       3.6 GiB             11  /home/kofi/video-3/video-4/maps-2/video-3/cache-3/video-3/video-7/

    Unreadable folders
      /home/farah/papers-2/mail-4/
      /home/farah/music-4/music-8/cache-1/
      /home/gus/papers-3/video-4/video-2/video-4/code-2/music-3/
      3 not listed

    + is incomplete: unreadable folders may hold more.
    """
  expect_output("-n 200000 -s 6 -d 1 -t 3", expected)
}

test "a report on a loosely spelled FOLDER has the whole disk's summary and owners" with scenarios {
  expected = """
    Walked 196,486 names in 14,732 folders.
         118760617693+ used by 164,818 files, counting each once
         135312273378+ apparent, counting each name
              5476612  not known to be freeable, in 192 files with a name that wasn't seen

    Folders
             freeable           apparent          names  folder
           9231608651+        9704799213+         9,645+ /home/farah/
           5454063744         5709104624          6,670  /home/farah/papers-2/
           3774616994+        3992799773+         2,963+ /home/farah/photos-1/

    Owners
                 used             shared          files  owner
          20885211094+        1362132865+        19,332+ jun
          14789895009+         245371218+        18,724+ web
          13750200875+         146893733+        14,692+ kofi
          11954009735+         297647646+        15,930+ lena
          11483845169+         807203455+        11,244+ dara
           9566026386+         577074996+        15,476+ hana
           9411559287+         203699478+         9,185+ farah
           8698640735+         274728654+        12,856+ ivo
           7527204336+         567100432+         9,915+ gus
           3652799620+         199856816+         5,394+ bo
           2572543917+        2180349453+         5,524+ backup
           1803424904+          44320725+         1,962+ ann
           1331616871+          12235312+         2,370+ chidi
           1119063091+          10375031+         2,214+ eli
            214576664+                 0+        20,000+ mail

    Best places to tidy
             freeable           apparent          names  folder
            935090688          935090688             16  /home/farah/photos-1/photos-6/music-8/
            631072408          632126104            111  /home/farah/papers-2/video-6/video-5/video-1/video-2/

    Unreadable folders
      /home/farah/photos-1/maps-2/

    + is incomplete: unreadable folders may hold more.
    """
  expect_output("-n 200000 home//farah/ -b -d 1 -t 2 -j 3", expected)
}

test "an unreadable folder has a report" with scenarios {
  expected = """
    Walked 196,486 names in 14,732 folders.
       110.6 GiB+ used by 164,818 files, counting each once
       126.0 GiB+ apparent, counting each name
         5.2 MiB  not known to be freeable, in 192 files with a name that wasn't seen

    Folders
        freeable      apparent          names  folder
             0 B+          0 B+             0+ /home/farah/photos-1/maps-2/

    Owners
            used        shared          files  owner
        19.4 GiB+      1.2 GiB+        19,332+ jun
        13.7 GiB+    234.0 MiB+        18,724+ web
        12.8 GiB+    140.0 MiB+        14,692+ kofi
        11.1 GiB+    283.8 MiB+        15,930+ lena
        10.6 GiB+    769.8 MiB+        11,244+ dara
         8.9 GiB+    550.3 MiB+        15,476+ hana
         8.7 GiB+    194.2 MiB+         9,185+ farah
         8.1 GiB+    262.0 MiB+        12,856+ ivo
         7.0 GiB+    540.8 MiB+         9,915+ gus
         3.4 GiB+    190.5 MiB+         5,394+ bo
         2.3 GiB+      2.0 GiB+         5,524+ backup
         1.6 GiB+     42.2 MiB+         1,962+ ann
         1.2 GiB+     11.6 MiB+         2,370+ chidi
         1.0 GiB+      9.8 MiB+         2,214+ eli
       204.6 MiB+          0 B+        20,000+ mail

    Best places to tidy
      none

    Unreadable folders
      /home/farah/photos-1/maps-2/

    + is incomplete: unreadable folders may hold more.
    """
  expect_output("-n 200000 /home/farah/photos-1/maps-2", expected)
}

test "--depth 0 and --top 0 leave just the totals" with scenarios {
  expected = """
    Walked 200,000 names in 15,054 folders.
       115.9 GiB  used by 168,076 files, counting each once
       131.4 GiB  apparent, counting each name

    Folders
        freeable      apparent          names  folder
       115.9 GiB     131.4 GiB        200,000  /

    Owners
            used        shared          files  owner
        23.9 GiB       1.2 GiB         21,494  jun
        13.7 GiB     234.0 MiB         18,724  web
        12.8 GiB     140.0 MiB         14,692  kofi
        11.4 GiB     283.8 MiB         16,210  lena
        10.6 GiB     769.8 MiB         11,244  dara
         9.2 GiB     196.4 MiB          9,797  farah
         8.9 GiB     550.3 MiB         15,476  hana
         8.1 GiB     271.9 MiB         13,060  ivo
         7.0 GiB     540.8 MiB          9,915  gus
         3.4 GiB     190.5 MiB          5,394  bo
         2.3 GiB       2.0 GiB          5,524  backup
         1.6 GiB      42.2 MiB          1,962  ann
         1.2 GiB      11.6 MiB          2,370  chidi
         1.0 GiB       9.8 MiB          2,214  eli
       204.6 MiB           0 B         20,000  mail
    """
  expect_output("-n 200000 --as-root -d 0 -t 0", expected)
}

test "an empty disk has a report" with scenarios {
  with_tool(() => {
    expect run_command("-n 0").stdout.contains(" 0 B  used by 0 files")
  })
}

test "the options choose the disk and what's shown of it" with scenarios {
  with_tool(() => {
    whole = run_command("-n 2000 --as-root").stdout
    expect whole.starts_with("Walked 2,000 names") and whole.contains(" /home/ann/\n")
    expect run_command("-n 2000 --as-root -j 1").stdout == whole
    expect run_command("-n 2000 --as-root -s 2").stdout != whole

    brief = run_command("-n 2000 --as-root -d 0 -t 0 -b /home/ann").stdout
    expect brief.count("/") == "/home/ann/".count("/") and not brief.contains("iB")
  })
}

test "any folder's report is the plain survey's" (seed: u8, pick: u16, depth: Few, top: Few)
    with scenarios {
  disk = Disk.new(seed, 3000)
  whole = plain.survey_of(disk)

  // A folder with no subfolders would have nothing to unfold.
  focus = addresses.at_number(disk, whole, whole.outline.parents[pick % whole.slots.size])
  expected = printed.report_of(disk, whole, Layout { depth, top, in_bytes: true }, focus.path)
  with_tool(() => {
    expect run_command("-n 3000 -s {seed} -b -d {depth} -t {top} {focus.path}")
      == CommandResult { stdout: expected }
  })
}
