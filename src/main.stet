// whodu [OPTIONS] [FOLDER]
//
// Makes up a community server's disk, walks it on several threads, and reports who is using it and
// what deleting each folder would free. With --delete, it shows what deleting several together
// would, and with --tidy, just the best places to tidy.
import cli
import cores
import io
import runtime
import ./addresses { Address }
import ./arguments
import ./layout { Layout }
import ./list_report
import ./listing
import ./made_up { Disk, Folder, NameCount }
import ./memory
import ./plan { Plan, Request }
import ./plan_report
import ./report
import ./survey { Survey }
import ./tally
import ./unfolding
import ./walk { Scope }

// A shared file only skips the shards where all of its names are proved to be in one visit.
claim never uses tally.Tally.add_enclosed except [made_up.Disk.add_enclosed]

// The runtime has at most this many.
type ThreadCount = Int where 1 <= it <= 256

const usual_depth = 2

// Shows who is using a made-up disk, and what deleting each folder would free.
// With --delete, shows a plan instead: what deleting those folders, in order, would free together.
// A file is freed only if all of its names are seen and removed. If one stays, "Held by" says
// where, and ends with the files that may also be held elsewhere, by a name that wasn't seen.
// A + marks a figure that unreadable folders leave incomplete. Nothing is really deleted.
// With --tidy, shows just the best places to tidy. A place is passed over if it's a --keep folder,
// is inside one or holds one, and the next best moves up. Below the table, it names the places that
// hold a kept folder, and counts the unreadable folders, apart from those within what's kept.
// Each kept folder needs its own --keep. FOLDER can't come straight after one, but can go first.
data Options {
  folder: Text?,                  // the folder to report on, such as /home/ann
  names: NameCount = 20_000_000,  // how many file names the disk has
  seed: u64 = 1,                  // which disk to make up
  as_root: Bool,                  // read the locked folders too
  // how many levels of subfolders to show, or how deep a plan's holders are
  depth: Size = usual_depth,
  top: Size = 10,         // how many places to tidy, holders and unreadable folders to list
  bytes: Bool,            // show exact sizes
  threads: ThreadCount?,  // the most threads to use, if not one for each core
  list: Bool,             // print every entry of the disk, in place of the report
  tidy: Bool,             // print only the best places to tidy
  delete: List<Text>,     // a folder to delete, as the plan's next step
  keep: List<Text>,       // a folder that no step removes anything from, and --tidy doesn't offer
}
  where not tidy or (delete.is_empty() and not list), "--tidy can't go with --delete or --list",
    keep.is_empty() or tidy or not delete.is_empty(), "--keep needs a --delete or --tidy",
    folder is none or not list, "--list is for the whole disk, and takes no FOLDER",
    delete.is_empty() or (folder is none and not list), "--delete can't go with FOLDER or --list"

Options is cli.Cli {
  folder as "FOLDER"
  names as "-n --names"
  seed as "-s --seed"
  depth as "-d --depth"
  top as "-t --top"
  bytes as "-b --bytes"
  threads as "-j --threads"
  delete as "--delete FOLDER"
  keep as "--keep FOLDER"
}

fn write_output(edit disk: Disk, options: Options, add: fn([u8]) fails io.Error) {
  if options.list { return listing.write(disk, add) }

  room = memory.room_within(runtime.read(:memory_limit))
  if options.threads is some(threads) { cores.at_most(threads) }
  disk.measure_backups()
  if options.tidy {
    write_list(disk, options, room, add)
  } else if options.delete.is_empty() {
    write_report(disk, options, room, add)
  } else {
    write_plan(disk, options, room, add)
  }
}

fn Options.layout(self) -> Layout { Layout { depth: @depth, top: @top, in_bytes: @bytes } }

fn write_report(disk: Disk, options: Options, room: Int, add: fn([u8]) fails io.Error) {
  search = search_for_places(disk, options, options.depth, room)
  report.write(disk, search.surveyed, search.focus, options.layout(), add)
}

fn write_list(disk: Disk, options: Options, room: Int, add: fn([u8]) fails io.Error) {
  // A list is the same at any depth, so --depth isn't allowed to change what it costs.
  search = search_for_places(disk, options, usual_depth, room)
  list_report.write(disk, search.surveyed, search.focus, search.kept, options.layout(), add)
}

fn write_plan(disk: Disk, options: Options, room: Int, add: fn([u8]) fails io.Error) {
  request = Request { deleted: options.delete, kept: options.keep, depth: options.depth }
  stint = walk.stint_for(options.names)
  walk_room = memory.room_for_plan(room, options.delete + options.keep)
  hauls = walk.walk(disk, cores.count(), request.scope(), stint, walk_room)
  surveyed = Survey.new(hauls)
  planned = Plan.new(hauls, surveyed, request.choice(disk, surveyed))
  plan_report.write(disk, surveyed, planned, options.layout(), add)
}

// A survey in which none of the best places in FOLDER is folded. FOLDER is its `focus`.
data Search { surveyed: Survey, focus: Address<Folder>, kept: List<u32> }

// There's only one FOLDER, so its refusal needn't name it. Those for --delete and --keep have to.
data MissingFocus {}

// Walks the disk for a report or a list, in detail down to `depth` levels below FOLDER.
fn search_for_places(disk: Disk, options: Options, depth: Size, room: Int) -> Search {
  path = options.folder else "/"
  room_left = memory.room_after_routes(room, options.keep)
  scope = Scope.new(path, depth).with_routes(options.keep)
  stint = walk.stint_for(options.names)
  var surveyed = Survey.new(walk.walk(disk, cores.count(), scope, stint, room_left))
  focus = addresses.at_path(disk, surveyed, path) catch :missing(_) { fail MissingFocus {} }
  var kept = addresses.numbers_of(disk, surveyed, options.keep)
  within = u32(focus.number)
  unfolding.unfold_best_places(disk, edit surveyed, within, options.top, edit kept, room_left)
  Search { surveyed, focus, kept }
}

fn read_options() -> Options {
  words = Env.args()
  has_stray_folder = arguments.has_stray_folder(words.map(word => word[..]))
  advice = cli.invalid("whodu", "each kept folder needs its own --keep, and FOLDER can go first")

  // With a second stray folder, cli would only say that there are too many.
  options = cli.read<Options>("whodu") catch e {
    fail if has_stray_folder and e.reason is :too_many { advice } else { e }
  }

  if has_stray_folder { fail advice }
  options
}

fn main() -> u8 {
  options = read_options() catch e { return cli.report(e) }
  var disk = Disk.new(options.seed, options.names, ignores_locks: options.as_root)
  io.with_stdout(add => write_output(edit disk, options, add)) catch e {
    return match e {
      MissingFocus(_) => io.report(1, "whodu: the disk has no such folder")
      addresses.NotFound(:missing(path)) =>
        io.report(1, "whodu: the disk has no such folder: {path}")
      addresses.NotFound(:behind_lock(path)) =>
        io.report(1, "whodu: {path} can't be read without --as-root")
      memory.TooLarge(_) if options.tidy =>
        io.report(1, "whodu: not enough memory, so try a smaller --top or --names, or keep less")
      memory.TooLarge(_) =>
        io.report(1, "whodu: not enough memory, so try a smaller --depth, --top or --names")
      io.Error(reason) => io.report(3, "whodu: output was lost: {reason}")
    }
  }

  0
}
