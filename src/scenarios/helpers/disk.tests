// Looking at the simulated machine's files, and changing them by hand.
import file_details
import io
import server/scenarios { main_host, write_file }

pub fn exists(path: Path) -> Bool { main_host().run_function(() => io.exists(path)) }

pub fn names_in(folder: Path) -> List<Text> {
  main_host().run_function(() => io.list_names(folder))
}

// Only a plain file has bytes.
pub data Found { name: Text, is_folder: Bool, bytes: List<u8>? }

// Returns all that's below a folder.
pub fn tree_in(folder: Path) -> List<Found> {
  main_host().run_function(() => {
    entries = io.walk(folder, _ => true)
    entries.map(entry => Found {
      name: entry.name,
      is_folder: entry.stat.kind is :folder,
      bytes: if entry.stat.kind is :file { io.read(entry.path) } else { none },
    })
  })
}

// Returns the bytes of each file below a folder, and none for each link.
pub fn files_in(folder: Path) -> Map<Text, List<u8>?> {
  Map.of(tree_in(folder).filter(found => not found.is_folder), found => (found.name, found.bytes))
}

pub fn make_folders(path: Path) { main_host().run_function(() => io.make_folders(path)) }

pub fn make_link(target: Path, link: Path) {
  main_host().run_function(() => file_details.make_symlink(target, link))
}

pub fn move(from: Path, to: Path) { main_host().run_function(() => io.rename(from, to)) }

// Deletes a link, or a folder with all that it has.
pub fn delete(path: Path) { main_host().run_function(() => io.remove_tree(path)) }

pub fn copy_drop(from: Path, to: Str) {
  for file, bytes in files_in(from) {
    write_file("{to}/{file}", bytes else panic("it's a plain file"))
  }
}
