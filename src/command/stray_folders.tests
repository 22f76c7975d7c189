// Where FOLDER may go among a list's options.
import server/scenarios { CommandResult, run_command }
import ../main { expect_output, with_tool }

fn expect_stray_path_refusal(result: CommandResult) {
  message = "whodu: each kept folder needs its own --keep, and FOLDER can go first (see --help)\n"
  expect result == CommandResult { exit_code: 2, stderr: message }
}

test "a second folder after one --keep isn't taken for FOLDER" with scenarios {
  with_tool(() => {
    expect_stray_path_refusal(run_command("-n 200000 --tidy --keep /home/ann /home/kofi"))
  })
}

test "any number of folders after one --keep get the same advice" with scenarios {
  start = each("--keep ", "--keep=", "/site --keep ")
  stray = each("/home/bo", "home/bo/ /home/kofi", "/home/zed", "''", "-", "-3", "/home/bo -- /site")
  with_tool(() => {
    expect_stray_path_refusal(run_command("-n 300 --tidy {start}/home/ann {stray}"))
  })
}

test "FOLDER may come after a kept path if an option is between them" with scenarios {
  expected = """
    Best places to tidy
        freeable      apparent          names  folder
         3.2 GiB       3.2 GiB             11  /home/kofi/photos-2/code-5/music-3/papers-2/music-2/video-2/
         1.5 GiB       1.5 GiB             13  /home/kofi/papers-3/papers-6/papers-2/cache-2/video-3/
    """
  expect_output("--tidy -n 200000 --keep /home/ann -t 2 /home/kofi", expected)
}

table Piece   | words: Str         | is_kept_path: Bool {
  keep        | "--keep /home/ann" | true
  joined_keep | "--keep=/site"     | true
  same_keep   | "--keep /home"     | true
  top         | "-t 2"             | false
  joined_top  | "--top=3"          | false
  flag        | "-b"               | false
  tidy        | "--tidy"           | false
}

type Pieces = List<Piece> where it.size <= 4

fn words_of(pieces: [Piece]) -> Text { pieces.map(piece => piece.words).join(" ") }

test "FOLDER means the same wherever it goes, unless it could be meant as kept" (pieces: Pieces)
    with scenarios {
  last = if pieces.has(:tidy) { "" } else { "--tidy" }
  with_tool(() => {
    first = run_command("/home -n 300 {words_of(pieces)} {last}")
    expect first.exit_code == 0
    expect run_command("-n 300 {words_of(pieces)} {last} -- /home") == first
    for at, piece in pieces {
      line = "-n 300 {words_of(pieces[..=at])} /home {words_of(pieces[at + 1..])} {last}"
      if piece.is_kept_path {
        expect_stray_path_refusal(run_command(line))
      } else {
        expect run_command(line) == first
      }
    }
  })
}
