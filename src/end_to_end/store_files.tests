// Finds and damages the files of a test's store.
import server/scenarios { main_host, read_file_bytes, remove_file, write_file }

with scenarios

pub fn all_files() -> List<Text> { main_host().edit_disk(disk => disk.files.keys().sorted()) }

pub fn link_files() -> List<Text> { all_files().filter(path => path.contains("/link-")) }

pub fn pace_files() -> List<Text> { all_files().filter(path => path.contains(".pace-")) }

pub type Damage = removed | halved | emptied | first_byte | middle_byte | last_byte | lengthened

pub fn Damage.apply(self, path: Str) {
  var contents = read_file_bytes(path) else panic("the file is there")
  (middle, last) = (contents.size / 2, contents.size - 1)
  match self {
    :removed => return remove_file(path)
    :halved => contents.truncate(middle)
    :emptied => contents.clear()
    :first_byte => contents[0] ^= 1
    :middle_byte => contents[middle] ^= 1
    :last_byte => contents[last] ^= 1
    :lengthened => contents.push(0)
  }

  write_file(path, contents)
}
