// Which structures are on show: those under both the current region and the current system, that
// match the search and are on the chosen side.
import ./catalog { Catalog, Side, Structure }
import ./outline { Outline }
import ./search { Keywords, Query }
import ./tree { Tree }

pub table Axis | title: Str {
  region       | "Regions"
  system       | "Systems"
}

pub fn Axis.tree(self, studio: Catalog) -> read Tree {
  match self {
    :region => studio.regions
    :system => studio.systems
  }
}

fn Axis.branches_of(self, structure: Structure) -> [Size] {
  match self {
    :region => structure.regions
    :system => structure.systems
  }
}

fn Axis.other(self) -> Axis {
  match self {
    :region => :system
    :system => :region
  }
}

pub type Browser {
  regions: Outline = Outline.new(),
  systems: Outline = Outline.new(),
  // If this is none, both sides are on show.
  pub readonly side: Side? = none,
  pub readonly search_text: Text = "",
  query: Query = Query.new(""),
  keywords: Frozen<List<Keywords>>,
}
  // The search that's applied is the one that's shown.
  claim @query == Query.new(@search_text)

// Whether a structure is on show. What it takes to match a search is left to `Query.matches`.
pub spec fn Browser.shows(self, studio: Catalog, id: Int) -> Bool {
  studio.structures.get(id) is some(structure)
    and structure.regions.has(@regions.current)
    and structure.systems.has(@systems.current)
    and not (@side is some(chosen) and structure.side is some(own) and own != chosen)
    and @keywords.value.get(id) is some(keywords)
    and @query.matches(keywords)
}

pub fn Browser.new(studio: Catalog) -> Browser {
  Browser { keywords: Frozen.of(studio.structures.map(each => Keywords.new(each, studio))) }
}

// A new search covers the whole catalog, and she can then descend to narrow it.
pub fn Browser.search_for(edit self, text: Str) {
  claim @search_text == text and @side == old @side
  claim text.is_empty() or (@regions.current == tree.root and @systems.current == tree.root)

  @search_text = text
  @query = Query.new(text)
  if text.is_empty() { return }
  for axis in Axis.all { @outline(axis).move_to_root() }
}

pub fn Browser.next_side(edit self) {
  @side = match @side {
    none => :left
    some(:left) => :right
    some(:right) => none
  }
}

// Whether a structure passes the filters that apply in every branch. One that has no side, such as
// the sacrum, is on show with either.
fn Browser.passes_filters(self, id: Size, structure: Structure) -> Bool {
  is_on_side = @side is none or structure.side is none or structure.side == @side
  is_on_side and @query.matches(@keywords.value[id])
}

pub fn Browser.outline(self, axis: Axis) -> edit Outline {
  match axis {
    :region => @regions
    :system => @systems
  }
}

// Returns the structures that are on show, in the catalog's order.
pub fn Browser.listed(self, studio: Catalog) -> List<Size> {
  claim every id: Size { result.has(id) == @shows(studio, id) }

  var listed = List<Size>()
  for id, structure in studio.structures {
    if Axis.all.all(axis => @is_within(axis, structure)) and @passes_filters(id, structure) {
      listed.push(id)
    }
  }

  listed
}

// Returns, for each branch of one tree, the structures that would be on show if she moved there.
pub fn Browser.listed_by_branch(self, studio: Catalog, axis: Axis) -> List<List<Size>> {
  var listed = List.filled(axis.tree(studio).branches.size, List<Size>())
  for id, structure in studio.structures {
    if not @is_within(axis.other(), structure) or not @passes_filters(id, structure) { continue }
    for branch in axis.branches_of(structure) { listed[branch].push(id) }
  }

  listed
}

// Says what's on show, as in "Knee × Ligaments".
pub fn Browser.describe(self, studio: Catalog) -> Text {
  var terms = Axis.all.map(axis => axis.tree(studio).branches[@outline(axis).current].name)
  if @side is some(side) { terms.push(side.name) }
  if not @search_text.is_empty() { terms.push("\"{@search_text}\"") }
  terms.join(" × ")
}

fn Browser.is_within(self, axis: Axis, structure: Structure) -> Bool {
  axis.branches_of(structure).has(@outline(axis).current)
}
