// Where the animator is in a tree, and which of its branches are open.
import ./tree { Tree }

pub data Line { branch: Size, depth: Size }

// The branches above `current` are always open, so it's always one of the lines.
pub type Outline { pub readonly current: Size, open: Set<Size> }

pub fn Outline.new() -> Outline {
  Outline { current: tree.root, open: Set.of([Size(tree.root)]) }
}

pub fn Outline.is_open(self, branch: Size) -> Bool { @open.has(branch) }

// Returns the branches that can be seen, from top to bottom.
pub fn Outline.lines(self, hierarchy: Tree) -> List<Line> {
  var lines = List<Line>(), waiting: List<Line> = [Line { branch: tree.root, depth: 0 }]
  while waiting.pop() is some(line) {
    lines.push(line)
    if not @is_open(line.branch) { continue }
    for branch in reverse hierarchy.branches[line.branch].children {
      waiting.push(Line { branch, depth: line.depth + 1 })
    }
  }

  lines
}

pub fn Outline.move_to(edit self, line: Line) { @current = line.branch }

pub fn Outline.move_to_root(edit self) { @current = tree.root }

// Opens the current branch, and moves to the first one inside it.
pub fn Outline.descend(edit self, hierarchy: Tree) {
  child = hierarchy.branches[@current].children.first() else return
  _ = @open.add(@current)
  @current = child
}

// Closes the current branch, or moves to its parent if it's already closed. The root stays open.
pub fn Outline.ascend(edit self, hierarchy: Tree) {
  parent = hierarchy.branches[@current].parent else return
  if @is_open(@current) { _ = @open.swap_remove(@current) } else { @current = parent }
}

test "descending opens a branch, and ascending twice closes it" {
  var body = Tree.new("Body"), outline = Outline.new()
  _ = body.add_path(["Leg", "Knee"])
  _ = body.add_path(["Arm"])
  expect outline.lines(body).map(line => line.branch) == [0, 1, 3]

  for _ in 0..3 { outline.descend(body) }
  expect outline.current == 2
  expect outline.lines(body).map(line => (line.branch, line.depth))
    == [(0, 0), (1, 1), (2, 2), (3, 1)]

  for _ in 0..2 { outline.ascend(body) }
  expect outline.current == 1 and outline.lines(body).size == 3

  for _ in 0..2 { outline.ascend(body) }
  expect outline == Outline.new()
}
