// Which structures are on show: those under both the current region and the current system.
import ./catalog { Catalog, Structure }
import ./outline { Outline }
import ./tree { Tree }

pub table Axis | title: Str {
  region       | "Regions"
  system       | "Systems"
}

pub fn Axis.tree(self, studio: Catalog) -> read Tree {
  match self {
    :region => studio.regions
    :system => studio.systems
  }
}

fn Axis.branches_of(self, structure: Structure) -> [Size] {
  match self {
    :region => structure.regions
    :system => structure.systems
  }
}

fn Axis.other(self) -> Axis {
  match self {
    :region => :system
    :system => :region
  }
}

pub type Browser { regions: Outline = Outline.new(), systems: Outline = Outline.new() }

pub fn Browser.new() -> Browser { Browser {} }

pub fn Browser.outline(self, axis: Axis) -> edit Outline {
  match axis {
    :region => @regions
    :system => @systems
  }
}

// Returns the structures that are on show, in the catalog's order.
pub fn Browser.listed(self, studio: Catalog) -> List<Size> {
  var listed = List<Size>()
  for id, structure in studio.structures {
    if Axis.all.all(axis => @is_within(axis, structure)) { listed.push(id) }
  }

  listed
}

// Returns, for each branch of one tree, the structures that would be on show if she moved there.
pub fn Browser.listed_by_branch(self, studio: Catalog, axis: Axis) -> List<List<Size>> {
  var listed = List.filled(axis.tree(studio).branches.size, List<Size>())
  for id, structure in studio.structures {
    if not @is_within(axis.other(), structure) { continue }
    for branch in axis.branches_of(structure) { listed[branch].push(id) }
  }

  listed
}

// Says what's on show, as in "Knee × Ligaments".
pub fn Browser.describe(self, studio: Catalog) -> Text {
  Axis.all.map(axis => axis.tree(studio).branches[@outline(axis).current].name).join(" × ")
}

fn Browser.is_within(self, axis: Axis, structure: Structure) -> Bool {
  axis.branches_of(structure).has(@outline(axis).current)
}
