// Limits how often one run changes each file. A host can confirm a write and then not keep it, and
// the run would otherwise go on sending that file for ever.

// A file usually takes one write, but the client's edits during a run can call for another.
pub const max_writes = 3

// How many more confirmed writes each file may have.
pub type Allowance { left: Map<Text, Size> }

// Any other path gets no writes.
pub fn Allowance.new(paths: [Text]) -> Allowance {
  claim result.total() <= max_writes * paths.size
  claim every path in paths { result.covers(path) }

  var left = Map<Text, Size>()
  for index, path in paths {
    invariant left.values().sum() <= max_writes * index
    invariant every done in paths[..index] { left.get(done) == max_writes }

    left[path] = max_writes
  }

  Allowance { left }
}

pub spec fn Allowance.total(self) -> Int {
  claim result >= 0

  @left.values().sum()
}

pub fn Allowance.covers(self, path: Str) -> Bool { (@left.get(path) else 0) > 0 }

pub fn Allowance.spend(edit self, path: Str) {
  claim @total() == (old self).total() - if (old self).covers(path) { 1 } else { 0 }

  if @covers(path) { @left[path] -= 1 }
}
