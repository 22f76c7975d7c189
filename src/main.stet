// whodu [OPTIONS]
//
// Makes up a community server's disk, and lists it.
import cli
import io
import ./listing
import ./made_up { Disk, NameCount }

// Lists a made-up disk.
data Options {
  names: NameCount = 20_000_000,  // how many file names the disk has
  seed: u64 = 1,                  // which disk to make up
  as_root: Bool,                  // read the locked folders too
}

Options is cli.Cli { names as "-n --names", seed as "-s --seed" }

fn main() -> u8 {
  options = cli.read<Options>("whodu") catch e { return cli.report(e) }
  disk = Disk.new(options.seed, options.names, ignores_locks: options.as_root)
  io.with_stdout(add => listing.write(disk, add)) catch e {
    return io.report(1, "whodu: output was lost: {e}")
  }

  0
}
