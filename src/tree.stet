// A hierarchy of named branches. The catalog has one for body regions and one for organ systems.
import ./spelling

// A branch is known by its position in `Tree.branches`.
pub const root = 0

pub data Branch { name: Text, parent: Size?, children: List<Size> = [] }

pub type Tree { pub readonly branches: List<Branch>, by_name: Map<(Size, Text), Size> }

pub fn Tree.new(root_name: Str) -> Tree {
  Tree { branches: [Branch { name: root_name, parent: none }], by_name: Map() }
}

// Follows these names down from the root, adding the branches that are new. Returns every branch on
// the way, the root included.
pub fn Tree.add_path(edit self, names: [Text]) -> List<Size> {
  var route: List<Size> = [root], at: Size = root
  for name in names {
    at = @find_or_add_child(at, name)
    route.push(at)
  }

  route
}

fn Tree.find_or_add_child(edit self, parent: Size, name: Str) -> Size {
  key = (parent, spelling.key(name))
  if @by_name.get(key) is some(known) { return known }

  child = @branches.size
  @branches.push(Branch { name, parent })
  @branches[parent].children.push(child)
  @by_name[key] = child
  child
}

test "paths share their branches, whatever their case" {
  var regions = Tree.new("Body")
  expect regions.add_path(["Leg", "Knee"]) == [root, 1, 2]
  expect regions.add_path(["leg", "Foot"]) == [root, 1, 3]
  expect regions.branches[1] == Branch { name: "Leg", parent: root, children: [2, 3] }
}

test "one name under two parents is two branches" {
  var regions = Tree.new("Body")
  expect regions.add_path(["Arm", "Joints"]) == [root, 1, 2]
  expect regions.add_path(["Leg", "Joints"]) == [root, 3, 4]
}
