type Few = Int where 0 <= it < 4

fn folders(numbers: [Few]) -> List<StartFolder> {
  numbers.map(number => StartFolder { folder: "/{number}/" })
}

test "a file is used from the folders of each group that leads to it" (
  groups: List<(List<Few>, Few)>,
  asked: List<Few>,
) {
  // Each file leads to the one before it.
  var used = UseTable(4)
  for (numbers, first) in groups {
    used.add_group(folders(numbers), [first], (file, edit next) => next.push(max(file - 1, 0)))
  }

  for file in 0..4 {
    expected = asked.filter(number => groups.any(group => group.0.has(number) and file <= group.1))
    expect used.among(file, Set.of(folders(asked))) == Set.of(folders(expected)).keys()
    expect used.has(file) == groups.any(group => file <= group.1)
  }
}
