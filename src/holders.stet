// Asks /proc which processes hold locks. This is only ever used to name them: whether a generation
// may be removed is decided by the lock itself.
import io

pub data Holder { pid: Int, name: Text }

pub fn Holder.text(self) -> Text { "{@pid} ({@name})" }

// `taker` is the process that took the lock, which may since have passed it on and ended.
data Flock { taker: Int, device: Text, inode: Int }

// Reads a line of /proc/locks, such as "1: FLOCK  ADVISORY  READ 412 fe:00:1311 0 EOF". Returns
// none for other kinds of lock, and for a process that's only waiting for one.
fn parse_flock(line: Str) -> Flock? {
  [_, "FLOCK", _, _, taker, file, ..] = line.words().list() else return none
  (device, inode) = file.cut_last(':')
  Flock { taker: try taker.to_int(), device, inode: Int.wrap(try (try inode).to_u64()) }
}

// Returns the holders of locks on one disk, by the inode that's locked. That disk is the one on
// which this process has locked `own_inode`. Its number from stat wouldn't do, since on Btrfs and
// overlays /proc gives another.
pub fn on_disk_of(own_inode: Int) -> Map<Int, List<Holder>> {
  var holders = Map<Int, List<Holder>>()
  own = (open_locks("self") else []).first_where(lock => lock.inode == own_inode)
    else return holders
  listed = (read_if_visible("/proc/locks") else "").lines().filter_map(line => parse_flock(line))
  for pid in io.list_names("/proc").filter_map(name => name.to_int()).sorted() {
    // Another user's descriptors are hidden, but it can still be seen which locks it took.
    locks = open_locks("{pid}") else listed.filter(lock => lock.taker == pid)
    for lock in locks.filter(lock => lock.device == own.device) {
      name = read_if_visible("/proc/{pid}/comm") else continue
      holders.get_or_insert(lock.inode, []).push_unique(Holder { pid, name: name.trim() })
    }
  }

  holders
}

// Returns the locks on a process's descriptors, even those that it inherited, or none if those
// can't be seen.
fn open_locks(process: Str) -> List<Flock>? {
  descriptors = io.list_names("/proc/{process}/fdinfo") catch _ { return none }
  var locks = List<Flock>()
  for descriptor in descriptors {
    // Some kernels list another user's descriptors, and only refuse to describe them.
    info = io.read("/proc/{process}/fdinfo/{descriptor}").utf8_lossy() catch e {
      if e.reason is :denied { return none }
      continue  // It has just been closed.
    }

    locks.append(info.lines().filter_map(line => parse_flock(try line.strip_prefix("lock:"))))
  }

  locks
}

// A process may end or hide itself at any moment, and /proc has several errors for that.
fn read_if_visible(path: Path) -> Text? {
  io.read(path).utf8_lossy() catch _ { none }
}
