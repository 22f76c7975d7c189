// What --tidy prints.
import server/scenarios { CommandResult, run_command }
import ../addresses
import ../made_up { Disk }
import ../main { expect_output, with_tool }
import ../plain
import ../samples { Few }

test "--tidy prints just the places, and the note if one of them is marked" with scenarios {
  expected = """
    Best places to tidy
        freeable      apparent          names  folder
         7.7 GiB+     34.1 GiB+        27,775+ /backups/
         3.6 GiB       3.6 GiB             15  /home/eli/video-2/video-1/video-4/video-6/
         3.6 GiB       3.6 GiB             11  /home/kofi/video-3/video-4/maps-2/video-3/cache-3/video-3/video-7/

    Not searched: 6 unreadable folders.

    + is incomplete: unreadable folders may hold more.
    """
  expect_output("--tidy -n 200000 -s 6 -t 3", expected)
}

test "with nothing kept, the list is the report's table" (seed: u8, pick: u16, depth: Few, top: Few)
    with scenarios {
  disk = Disk.new(seed, 3000)
  whole = plain.survey_of(disk)
  focus = addresses.at_number(disk, whole, whole.outline.parents[pick % whole.slots.size])
  arguments = "-n 3000 -s {seed} -d {depth} -t {top} {focus.path}"
  with_tool(() => {
    report = run_command(arguments).stdout
    var expected = ""
    if report.cut_text("\nBest places to tidy\n").1 is some(rest) {
      expected = "Best places to tidy\n{rest.cut_text("\n\n").0.trim_suffix("\n")}\n"
    }

    is_marked = expected.contains("+")
    locks = whole.totals.unreadable[focus.number]
    if top > 0 and locks > 0 {
      expected.add("\nNot searched: {locks} unreadable folder{if locks > 1 { "s" } else { "" }}.\n")
    }

    if is_marked {
      expected.add("\n+ is incomplete: unreadable folders may hold more.\n")
    }

    expect run_command("--tidy {arguments}") == CommandResult { stdout: expected }
  })
}

test "the next best places move up, and unmarked ones bring no note" with scenarios {
  expected = """
    Best places to tidy
        freeable      apparent          names  folder
         3.6 GiB       3.6 GiB             15  /home/eli/video-2/video-1/video-4/video-6/
         3.6 GiB       3.6 GiB             11  /home/kofi/video-3/video-4/maps-2/video-3/cache-3/video-3/video-7/
         3.1 GiB       3.1 GiB             48  /home/ivo/papers-1/video-7/video-1/video-8/

    Not searched: 4 unreadable folders.
    """
  expect_output("--tidy -n 200000 -s 6 -t 3 --keep /backups --keep /spool", expected)
}

test "kept folders may nest, be loosely spelled, or be a place" with scenarios {
  arguments = "-n 200000 -b -t 4 -j 2 --keep /home/kofi --keep home//jun/ --keep /home/jun/music-7"
    + " --keep /home/dara/papers-6/mail-4/music-3/music-2/video-2/video-1"
  expected = """
    Best places to tidy
             freeable           apparent          names  folder
           2572543917        11941555119         28,000  /backups/
           1727985664         1727985664              9  /home/gus/papers-4/papers-4/papers-1/papers-5/video-5/
            939796480          939796480             22  /home/hana/papers-6/papers-5/papers-4/video-4/
            935090688          935090688             16  /home/farah/photos-1/photos-6/music-8/

    Not searched: 3 unreadable folders.
    """
  expect_output("--tidy {arguments}", expected)
}

test "a list can be for one folder, with kept ones inside it or outside" with scenarios {
  expected = """
    Best places to tidy
        freeable      apparent          names  folder
       507.3 MiB     507.3 MiB             22  /home/dara/maps-3/maps-5/video-2/
       280.3 MiB     280.3 MiB             12  /home/dara/papers-2/video-3/video-5/
       272.0 MiB     272.0 MiB             29  /home/dara/papers-2/papers-6/video-2/
    """
  expect_output(
    "--tidy -n 200000 --as-root /home/dara -t 3 --keep /home/dara/papers-6 --keep /site",
    expected,
  )
}

test "a list for a folder that's kept is empty" with scenarios {
  expect_output("--tidy -n 200000 /home/ann --keep /home", "Best places to tidy\n  none")
}

test "a list for an unreadable folder doesn't just say none" with scenarios {
  expected = """
    Best places to tidy
      none

    Not searched: 1 unreadable folder.
    """
  expect_output("--tidy -n 200000 /home/farah/photos-1/maps-2", expected)
}

test "a place that holds a kept folder isn't offered" with scenarios {
  // The first holds one of the disk's six locks, and the second is another.
  kept = each("/backups/day-7", "/backups/day-6/papers-2/code-4")
  with_tool(() => {
    listed = run_command("-n 200000 -s 6 --tidy --keep {kept}")
    without = run_command("-n 200000 -s 6 --tidy --keep /backups").stdout.cut_text("\n\n").0
    named = "Passed over for holding a kept folder\n  /backups/\n"
    expect listed
      == CommandResult { stdout: "{without}\n\n{named}\nNot searched: 5 unreadable folders.\n" }
    expect not without.contains("/backups/")
  })
}

test "keeping one day doesn't hide all the backups without a word" with scenarios {
  expected = """
    Best places to tidy
      none

    Passed over for holding a kept folder
      /backups/

    Not searched: 1 unreadable folder.
    """
  expect_output(
    "--tidy -n 200000 -s 6 --keep /backups/day-7 --keep /home --keep /site --keep /spool",
    expected,
  )
}

test "a place that's passed over is named once, unless it's kept itself" with scenarios {
  arguments = "-n 200000 -t 2 --keep /home/jun/papers-6/papers-2/video-1/photos-2"
    + " --keep /backups/day-7 --keep /backups/day-1 --keep /home/kofi/papers-3/cache-5/music-1"
    + " --keep /home/kofi/papers-3/cache-5/music-1/video-2 --keep /home/ivo"
    + " --keep /home/farah/photos-1/maps-2"
  expected = """
    Best places to tidy
        freeable      apparent          names  folder
         3.2 GiB       3.2 GiB             11  /home/kofi/photos-2/code-5/music-3/papers-2/music-2/video-2/
         2.0 GiB       2.0 GiB             10  /home/jun/music-7/music-2/code-4/code-8/video-5/

    Passed over for holding a kept folder
      /backups/
      /home/jun/papers-6/papers-2/video-1/

    Not searched: 2 unreadable folders.
    """
  expect_output("--tidy {arguments}", expected)
}
