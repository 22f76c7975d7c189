// whodu [OPTIONS] [FOLDER]
//
// Makes up a community server's disk, walks it on several threads, and reports who is using it and
// what deleting each folder would free.
import cli
import cores
import io
import runtime
import ./listing
import ./made_up { Disk, NameCount }
import ./memory
import ./places
import ./report { Layout }
import ./survey { Survey }
import ./tally
import ./unfolding
import ./walk { Scope }

// A shared file only skips the shards where all of its names are proved to be in one visit.
claim never uses tally.Tally.add_enclosed except [made_up.Disk.add_enclosed]

// The runtime has at most this many.
type ThreadCount = Int where 1 <= it <= 256

// Shows who is using a made-up disk, and what deleting each folder would free.
data Options {
  folder: Text?,                  // the folder to report on, such as /home/ann
  names: NameCount = 20_000_000,  // how many file names the disk has
  seed: u64 = 1,                  // which disk to make up
  as_root: Bool,                  // read the locked folders too
  depth: Size = 2,                // how many levels of subfolders to show
  top: Size = 10,                 // how many places to tidy, and unreadable folders, to list
  bytes: Bool,                    // show exact sizes
  threads: ThreadCount?,          // the most threads to use, if not one for each core
  list: Bool,                     // print every entry of the disk, in place of the report
} where folder is none or not list, "--list is for the whole disk, and takes no FOLDER"

Options is cli.Cli {
  folder as "FOLDER"
  names as "-n --names"
  seed as "-s --seed"
  depth as "-d --depth"
  top as "-t --top"
  bytes as "-b --bytes"
  threads as "-j --threads"
}

fn write_report(edit disk: Disk, options: Options, add: fn([u8]) fails io.Error) {
  room = memory.room_within(runtime.read(:memory_limit))
  if options.threads is some(threads) { cores.at_most(threads) }
  disk.measure_backups()

  path = options.folder else "/"
  scope = Scope.new(path, options.depth)
  stint = walk.stint_for(options.names)
  var surveyed = Survey.new(walk.walk(disk, cores.count(), scope, stint, room))
  focus = places.at_path(disk, surveyed, path)
  unfolding.unfold_best_places(disk, edit surveyed, u32(focus.number), options.top, room)
  layout = Layout { depth: options.depth, top: options.top, in_bytes: options.bytes }
  report.write(disk, surveyed, focus, layout, add)
}

fn main() -> u8 {
  options = cli.read<Options>("whodu") catch e { return cli.report(e) }
  var disk = Disk.new(options.seed, options.names, ignores_locks: options.as_root)
  io.with_stdout(add => {
    if options.list { listing.write(disk, add) } else { write_report(edit disk, options, add) }
  }) catch e {
    return match e {
      places.NotFound(:missing) => io.report(1, "whodu: the disk has no such folder")
      places.NotFound(:behind_lock(path)) =>
        io.report(1, "whodu: {path} can't be read without --as-root")
      memory.TooLarge(_) =>
        io.report(1, "whodu: not enough memory, so try a smaller --depth, --top or --names")
      io.Error(reason) => io.report(3, "whodu: output was lost: {reason}")
    }
  }

  0
}
