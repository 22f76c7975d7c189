// What --delete prints.
import server/scenarios
import ../main { expect_output }

test "three days of backups free more together" with scenarios {
  folders = "--delete /backups/day-1 --delete /backups/day-2 --delete /backups/day-3"
  expected = """
    If these folders were deleted
           6138616718  freed, in 3,760 files
          12872392622  still used, by 18,762 files with a name that stays

    Steps
                frees             so far          names  folder
            606099278          606099278         20,000  /backups/day-1/
            596282275         1202381553         20,000  /backups/day-2/
           4936235165         6138616718         20,000  /backups/day-3/

    Owners
                freed             shared          files  owner
           6138616718         5486025293          3,760  backup

    Held by
                holds              alone          files  folder
          12872392622         1145621704         18,762  /backups/day-4/
          11726770918                  0         17,556  /backups/day-5/
          10995635403                  0         16,458  /backups/day-6/
          10596857953                  0         15,395  /backups/day-7/
    """
  expect_output("-n 1000000 --as-root -b {folders}", expected)
}

test "steps may nest or repeat, and keeping wins" with scenarios {
  folders = "--delete /backups/day-1 --delete /backups --delete backups//day-2/"
    + " --delete /backups/day-7 --keep /backups/day-7"
  expected = """
    If these folders were deleted
         4.3 GiB+ freed, in 1,523 files
         3.2 GiB+ still used, by 3,642 files with a name that stays
         4.5 MiB  not known to be freed, in 88 files with a name that wasn't seen

    Steps
           frees        so far          names  folder
       306.0 MiB     306.0 MiB          4,000  /backups/day-1/
         4.0 GiB+      4.3 GiB+        19,868+ /backups/
             0 B+      4.3 GiB+             0+ /backups/day-2/
             0 B+      4.3 GiB+             0+ /backups/day-7/

    Owners
           freed        shared          files  owner
         4.3 GiB+      3.9 GiB+         1,523+ backup

    Held by
           holds         alone          files  folder
         3.2 GiB+      3.2 GiB+         3,642+ /backups/day-7/
        56.6 MiB  may also be held elsewhere, in 124 files with a name that wasn't seen

    Unreadable folders
      /backups/day-6/papers-2/code-4/

    + is incomplete: unreadable folders may hold more.
    """
  expect_output("-n 200000 -s 6 {folders}", expected)
}

test "two homes free their owners' files, apart from a kept folder's" with scenarios {
  folders = "--delete /home/jun --delete /home/dara --keep /home/jun/music-7"
  expected = """
    If these folders were deleted
          24310867899  freed, in 23,968 files
           1767561661  still used, by 1,568 files with a name that stays

    Steps
                frees             so far          names  folder
          13414131120        13414131120         14,792  /home/jun/
          10896736779        24310867899         11,727  /home/dara/

    Owners
                freed             shared          files  owner
          13414131120          287175552         13,268  jun
          10896736779          220095065         10,700  dara

    Held by
                holds              alone          files  folder
            777598473          679144969            128  /site/mail-6/
            427794432          148328448             64  /site/code-7/
            411231808           22883648            320  /home/kofi/
            213098296          118427272            224  /home/hana/
      10+ not listed
               537172  may also be held elsewhere, in 64 files with a name that wasn't seen

    + is incomplete: unreadable folders may hold more.
    """
  expect_output("-n 200000 -b -t 4 {folders}", expected)
}

test "--depth and --top choose the holders" with scenarios {
  folders = "--delete /site --delete /home/ann"
  expected = """
    If these folders were deleted
          16568681961  freed, in 20,590 files
           1449757761  still used, by 608 files with a name that stays

    Steps
                frees             so far          names  folder
          14789895009        14789895009         20,000  /site/
           1778786952        16568681961          2,062  /home/ann/

    Owners
                freed             shared          files  owner
          14789895009          245371218         18,724  web
           1778786952           19682773          1,866  ann

    Held by
                holds              alone          files  folder
            770650112          672196608             64  /home/jun/papers-2/video-3/
            279465984                  0             32  /home/jun/music-3/music-9/
            279465984                  0             32  /home/kofi/papers-3/cache-5/
      29 not listed
    """
  expect_output("-n 200000 -b -d 4 -t 3 -j 2 {folders}", expected)
}

test "an unreadable folder can be a step" with scenarios {
  folders = "--delete /home/farah/photos-1/maps-2"
  expected = """
    If these folders were deleted
             0 B+ freed, in 0 files
             0 B+ still used, by 0 files with a name that stays

    Steps
           frees        so far          names  folder
             0 B+          0 B+             0+ /home/farah/photos-1/maps-2/

    Owners
      none

    Held by
      none

    Unreadable folders
      /home/farah/photos-1/maps-2/

    + is incomplete: unreadable folders may hold more.
    """
  expect_output("-n 200000 {folders}", expected)
}

test "--top 0 leaves out the holders" with scenarios {
  folders = "--delete /spool"
  expected = """
    If these folders were deleted
       204.6 MiB  freed, in 20,000 files
             0 B  still used, by 0 files with a name that stays

    Steps
           frees        so far          names  folder
       204.6 MiB     204.6 MiB         20,000  /spool/

    Owners
           freed        shared          files  owner
       204.6 MiB           0 B         20,000  mail
    """
  expect_output("-n 200000 -t 0 {folders}", expected)
}

test "a plan says that files may be held behind a lock" with scenarios {
  expected = """
    If these folders were deleted
         4.7 MiB  freed, in 7 files
         2.0 GiB  still used, by 2,424 files with a name that stays

    Steps
           frees        so far          names  folder
         4.7 MiB       4.7 MiB          2,431  /backups/day-4/papers-2/

    Owners
           freed        shared          files  owner
         4.7 MiB           0 B              7  backup

    Held by
           holds         alone          files  folder
         2.0 GiB       3.5 MiB          2,288  /backups/day-3/
         1.9 GiB     338.1 KiB          2,311  /backups/day-5/
         1.8 GiB           0 B          2,189  /backups/day-6/
         1.8 GiB           0 B          2,009  /backups/day-1/
         1.8 GiB           0 B          2,056  /backups/day-7/
         1.9 GiB  may also be held elsewhere, in 2,142 files with a name that wasn't seen
    """
  expect_output("-n 200000 -s 22 --delete /backups/day-4/papers-2", expected)
}

test "root sees the holder that was behind the lock" with scenarios {
  expected = """
    If these folders were deleted
         4.7 MiB  freed, in 7 files
         2.0 GiB  still used, by 2,424 files with a name that stays

    Steps
           frees        so far          names  folder
         4.7 MiB       4.7 MiB          2,431  /backups/day-4/papers-2/

    Owners
           freed        shared          files  owner
         4.7 MiB           0 B              7  backup

    Held by
           holds         alone          files  folder
         2.0 GiB       3.5 MiB          2,288  /backups/day-3/
         1.9 GiB           0 B          2,142  /backups/day-2/
      4 not listed
    """
  expect_output("-n 200000 -s 22 --as-root -t 2 --delete /backups/day-4/papers-2", expected)
}

test "a count of holders that may be short is marked" with scenarios {
  expected = """
    If these folders were deleted
           2877187751  freed, in 2,625 files
             10521948  still used, by 209 files with a name that stays

    Steps
                frees             so far          names  folder
           2877187751         2877187751          2,902  /home/kofi/papers-2/cache-6/

    Owners
                freed             shared          files  owner
           2877187751           12106564          2,625  kofi

    Held by
                holds              alone          files  folder
              5310976                  0             32  /site/maps-7/maps-1/music-2/video-5/video-4/
              4473760                  0             22  /home/lena/papers-2/video-2/maps-2/mail-4/
              2239264            2239264             49  /home/lena/code-1/
      14+ not listed
              7920432  may also be held elsewhere, in 96 files with a name that wasn't seen

    + is incomplete: unreadable folders may hold more.
    """
  expect_output("-n 462672 -s 1973262 -d 6 -t 3 -b --delete /home/kofi/papers-2/cache-6", expected)
}
