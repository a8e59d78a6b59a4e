// Which folders each file is used from.
//
// A search index can make every file used from every folder. So folders are added in groups, and a
// file only has its groups' numbers.
import ./document { StartFolder }

// Files are known by their numbers too.
pub type UseTable {
  folders: List<List<StartFolder>> = [],  // for each group
  // These have the groups' numbers in order.
  groups_with_folder: Map<StartFolder, List<Int>> = Map(),
  groups_with_file: List<List<Int>>,
}

pub fn UseTable.new(file_count: Size) -> UseTable {
  UseTable { groups_with_file: List.filled(file_count, List<Int>()) }
}

// Notes that `files` are used from `folders`, and so is all that they lead to. `follow` is called
// once for each file that's reached, and adds those that come next.
pub fn UseTable.add_group(
  edit self,
  take folders: List<StartFolder>,
  take files: List<Int>,
  follow: fn(Int, edit List<Int>),
) {
  if files.is_empty() { return }
  group = @folders.size
  for folder in folders { @groups_with_folder.get_or_insert(folder, []).push(group) }
  @folders.push(folders)
  while files.pop() is some(file) {
    if @groups_with_file[file].last() == group { continue }
    @groups_with_file[file].push(group)
    follow(file, edit files)
  }
}

pub fn UseTable.has(self, file: Int) -> Bool { not @groups_with_file[file].is_empty() }

// Returns those of `candidates` that a file is used from, in their own order.
pub fn UseTable.among(self, file: Int, candidates: Set<StartFolder>) -> List<StartFolder> {
  // Either side may have every folder of the site, so this only goes through the smaller.
  groups = @groups_with_file[file]
  if candidates.size <= groups.size {
    return candidates.filter_map(folder => {
      if overlap(@groups_with_folder.get(folder) else [], groups) { copy folder } else { none }
    })
  }

  var places =
    groups.flat_map(group => @folders[group].filter_map(folder => candidates.position(folder)))
  places.sort()
  places.dedup()
  places.map(at => copy candidates.key_at(at))
}

// Whether two sorted lists have a number in common.
fn overlap(one: [Int], other: [Int]) -> Bool {
  (short, long) = if one.size < other.size { (one, other) } else { (other, one) }
  short.any(number => long.get(long.partition_point(each => each < number)) == number)
}
