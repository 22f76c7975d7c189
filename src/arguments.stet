// Finds a slip that only shows in the order of the command line's words, which cli doesn't keep.
import cli

data Operand { word: Text }

Operand is cli.Cli { word as "WORD" }

// Whether a list is asked for with a folder straight after a kept path, as in `--keep /a /b`. That
// would be read as FOLDER, and so be the only folder on offer.
pub fn has_stray_folder(words: [Str]) -> Bool {
  options = words[..words.find("--") else words.size]
  if not options.has("--tidy") { return false }

  for at in 1..options.size {
    follows_kept_path = options[at - 1].starts_with("--keep=") or options.get(at - 2) == "--keep"
    if follows_kept_path and is_operand(options[at]) { return true }
  }

  false
}

fn is_operand(word: Str) -> Bool {
  if word.starts_with("--") { return false }

  // Not every word with one dash is an option, so cli is asked.
  _ = cli.parse<Operand>("whodu", [word]) catch _ { return false }
  true
}
