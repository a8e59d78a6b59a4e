// Works out which files have to go up before which.
import graph
import ./document { Document }
import ./folders
import ./kinds
import ./live { Site }

// Why one file goes before another. Where files wait for each other, the weakest ties give way.
table Tie       | strength: Int {
  newer_version | 1  // it's needed, and an older version is live
  late_redirect | 2  // it's linked to, and is a new redirect that has to follow a live file's change
  new_link      | 3  // it's linked to, and isn't live
  required      | 4  // a rule would break without it
}

data Wait { on: Int, tie: Tie }

// Files are numbered by their place in `paths`, which is their order where nothing else decides.
pub type Order { paths: Set<Text>, waits: List<List<Wait>> }
  claim @waits.size == @paths.size

// `changes` has what is to be put at each path of `site`.
pub fn Order.new(site: Site, changes: Map<Text, Document>) -> Order {
  paths = Set.of(changes.keys().sorted_by(path => rank(site, path)))
  var order = Order { paths, waits: List.filled(paths.size, List<Wait>()) }
  for path, document in changes {
    for need in document.needs {
      tie: Tie = if site.reaches_file(need) { :newer_version } else { :required }
      for file in contenders(site, need) { order.add(path, file, tie) }
    }

    for name in document.links.keys() + document.mentions.keys() {
      target = folders.file_for(name, file => site.files.has(file) or changes.has(file))
      if site.files.has(target) { continue }
      is_late = changes.get(target)?.destination() is some(page) and is_redirect(site, page)
      tie: Tie = if is_late { :late_redirect } else { :new_link }
      order.add(path, target, tie)
    }

    if document.destination() is some(name) {
      tie: Tie = if site.reaches_real_page(name) { :newer_version } else { :required }
      for page in contenders(site, name) { order.add(path, page, tie) }
    }
  }

  // A page only becomes a redirect once the redirects to it lead elsewhere, or there'd be two hops.
  // Those to its folder do that if a new index page takes the folder over.
  for path, document in site.files {
    name = document.destination() else continue
    if not site.reaches_real_page(name) { continue }
    pages = contenders(site, name)
    for index, page in pages {
      if changes.get(page)?.redirect is none { continue }
      order.add(page, path, :required)
      for successor in pages[..index] { order.add(page, successor, :newer_version) }
    }
  }

  order
}

fn is_redirect(site: Site, name: Str) -> Bool {
  site.reaches_file(name) and not site.reaches_real_page(name)
}

// Returns the files that a name may lead to during the uploads, ending with any that it does now.
fn contenders(site: Site, name: Str) -> List<Text> {
  var files = folders.meanings(name)
  if files.find_where(file => site.files.has(file)) is some(shown) { files.truncate(shown + 1) }
  files
}

// Assets go before pages, and new files before those that visitors can already reach. Index pages
// are the ways into a new section, so they go after the rest of it, and the top one last.
fn rank(site: Site, path: Str) -> (Bool, Bool, Int, Bool, Text) {
  depth = path.count("/")
  is_index = folders.folder_for(path) is not none
  (kinds.is_page(path), site.files.has(path), -depth, is_index, path)
}

// Has `later` wait for `earlier`, if both are changing.
fn Order.add(edit self, later: Str, earlier: Str, tie: Tie) {
  from = @paths.position(later) else return
  on = @paths.position(earlier) else return
  @waits[from].push(Wait { on, tie })
}

// Returns every path, each after those that it waits for as far as cycles allow.
pub fn Order.sequence(self) -> List<Text> {
  var groups: List<List<Int>> = [List.filled_by(@paths.size, number => Int(number))]
  for tie in Tie.all {
    groups = groups.flat_map(group => @untangle(group, tie.strength))
  }

  groups.flat_map(group => group.map(number => copy @paths.key_at(number)))
}

// Orders a group by its ties of at least this strength. Each cycle stays a group, for the stronger
// ties to order.
fn Order.untangle(self, group: [Int], strength: Int) -> List<List<Int>> {
  if group.size <= 1 { return [copy group] }

  members = Set.of(group)
  var edges = List<(Int, Int)>()
  for member in group {
    for wait in @waits[member] {
      if wait.tie.strength >= strength and members.has(wait.on) { edges.push((member, wait.on)) }
    }
  }

  var cycles = graph.strongly_connected_components(group, edges)
  for edit cycle in cycles { cycle.sort() }
  cycles
}

// Returns the files that wait for any of `files`, however indirectly, each with one that it waits
// for. `link_counts` says whether to follow the first file's link to the second.
pub fn Order.waiting_for(
  self,
  files: [Text],
  link_counts: fn(Str, Str) -> Bool,
) -> Map<Text, Text> {
  var waiters = List.filled(@paths.size, List<(Int, Tie)>())
  for number, waits in @waits {
    invariant every some_waiters in waiters {
      every waiter in some_waiters { 0 <= waiter.0 < @paths.size }
    }

    for wait in waits { waiters[wait.on].push((number, wait.tie)) }
  }

  var reached = Set.of(files.filter_map(path => @paths.position(path)))
  var waiting = Map<Text, Text>(), next = 0
  while next < reached.size {
    invariant every number in reached { 0 <= number < @paths.size }
    decreases @paths.size - next

    proof pigeonhole_in_range(reached.keys(), number => number, 0, @paths.size)
    cause = copy reached.key_at(next)
    for (waiter, tie) in waiters[cause] {
      if reached.has(waiter) { continue }
      later = @paths.key_at(waiter)
      earlier = @paths.key_at(cause)
      if tie is :new_link | :late_redirect and not link_counts(later, earlier) { continue }
      reached.put(waiter)
      waiting[later] = earlier
    }

    next += 1
  }

  waiting
}
