// What the animator has included and excluded. Each structure has one mark, however many branches
// lead to it.

pub type Mark = unmarked | included | excluded

// `marks` is in the order of the catalog's structures.
pub type Selection { pub readonly marks: List<Mark> }

pub fn Selection.new(structure_count: Size) -> Selection {
  Selection { marks: List.filled(structure_count, Mark.unmarked) }
}

pub fn Selection.count(self, mark: Mark) -> Size { @marks.count(each => each == mark) }

pub fn Selection.has_marks(self) -> Bool {
  claim result == (@marks.has(:included) or @marks.has(:excluded))

  @marks.any(mark => mark is not :unmarked)
}

// Gives these structures the mark, whatever they had before.
pub fn Selection.set(edit self, structures: [Size], mark: Mark) {
  claim @marks.size == (old @marks).size
  claim every id in 0..@marks.size {
    @marks[id] == if structures.has(id) { mark } else { (old @marks)[id] }
  }

  for structure in structures { @marks[structure] = mark }
}

// Includes a branch's structures, apart from those that are excluded. So it makes no difference
// whether she excludes the nerves before or after she includes the knee.
pub fn Selection.include_branch(edit self, structures: [Size]) {
  claim @marks.size == (old @marks).size
  claim every id in 0..@marks.size { (@marks[id] is :excluded) == ((old @marks)[id] is :excluded) }
  claim every id in structures { @marks[id] is not :unmarked }
  claim every id in 0..@marks.size { structures.has(id) or @marks[id] == (old @marks)[id] }

  @set(structures.filter(id => @marks[id] is :unmarked), :included)
}

test "an exclusion holds whether it comes before or after the branch is included" {
  var before = Selection.new(4), after = Selection.new(4)
  before.set([1], :excluded)
  before.include_branch([0, 1, 2])
  after.include_branch([0, 1, 2])
  after.set([1], :excluded)
  expect before.marks == [:included, :excluded, :included, :unmarked] and after == before
}

test "a structure that's included by two routes counts once" {
  var selection = Selection.new(3)
  selection.include_branch([0, 1])
  selection.include_branch([1, 2])
  expect selection.count(:included) == 3
}
