// Chooses among models that overlap, so that those chosen don't and their score is highest.
//
// That's hard in general, but a catalog's combined models mostly nest. Once the largest is decided,
// the rest fall into groups that share nothing, and each group is solved by itself.

// What a set of files achieves. The scores of files that don't overlap add up.
pub data Score {
  covered: Int = 0,
  extras: Int = 0,     // Structures that she didn't include.
  lod_steps: Int = 0,  // How far each covered structure is from her level of detail, added up.
  files: Int = 0,
  polygons: Int = 0,
}

// A higher rank is better. Each field only breaks the ties of those before it.
pub fn Score.rank(self) -> (Int, Int, Int, Int, Int) {
  (@covered, -@extras, -@lod_steps, -@files, -@polygons)
}

pub fn Score.beats(self, other: Score) -> Bool { @rank() > other.rank() }

pub fn Score.add(edit self, other: Score, times: Int = 1) {
  @covered += times * other.covered
  @extras += times * other.extras
  @lod_steps += times * other.lod_steps
  @files += times * other.files
  @polygons += times * other.polygons
}

pub data Candidate { model: Size, structures: List<Size>, score: Score }

// `is_best` is false if the search ran out of steps, and finished by taking high scores first.
pub data Packing { models: List<Size>, is_best: Bool }

// Each candidate has to be better than nothing. A step is one look at one candidate's structure.
pub fn pack(take candidates: List<Candidate>, structure_count: Size, max_steps: Int) -> Packing {
  require candidates.all(candidate => candidate.score.beats(Score {}))

  candidates.sort_by(candidate => -candidate.structures.size)
  everyone = List.filled_by(candidates.size, at => Size(at))
  var search = Search {
    candidates,
    owners: List.filled(structure_count, none),
    steps_left: max_steps,
  }

  choice = search.solve(everyone)
  Packing { models: choice.members.map(at => search.candidates[at].model), is_best: search.is_best }
}

// Some candidates, by their positions in rising order, so that the largest is first.
type Members = List<Size>

type Choice { members: List<Size> = [], score: Score = Score {} }

type Search {
  candidates: List<Candidate>,
  // Working space with an entry for each structure. Every method leaves it all none.
  owners: List<Size?>,
  solved: Map<Members, Choice> = Map(),
  steps_left: Int,
  is_best: Bool = true,
}

fn Search.solve(edit self, members: Members) -> Choice {
  var total = Choice {}

  // Small groups go first, so that a large tangle can't use up their steps.
  for group in @split(members).sorted_by(each => each.size) {
    choice = @solve_group(group)
    total.members.extend(choice.members)
    total.score.add(choice.score)
  }

  total
}

// Tries the group with its largest member, and without.
fn Search.solve_group(edit self, group: Members) -> Choice {
  largest = group[0]
  if group.size == 1 {
    return Choice { members: group, score: @candidates[largest].score }
  }

  if @solved.get(group) is some(known) { return known }
  if @steps_left <= 0 {
    @is_best = false
    return @take_high_scores(group)
  }

  @set_owner(largest, largest)
  compatible = group.filter(member => @is_free(member))
  @set_owner(largest, none)

  var with_largest = @solve(compatible)
  with_largest.members.push(largest)
  with_largest.score.add(@candidates[largest].score)
  without = @solve(copy group[1..])

  best = if without.score.beats(with_largest.score) { without } else { with_largest }
  @solved[group] = best
  best
}

fn Search.take_high_scores(edit self, group: Members) -> Choice {
  var choice = Choice {}
  for member in reverse group.sorted_by(each => @candidates[each].score.rank()) {
    if not @is_free(member) { continue }
    @set_owner(member, member)
    choice.members.push(member)
    choice.score.add(@candidates[member].score)
  }

  for member in choice.members { @set_owner(member, none) }
  choice
}

// Splits the members into groups that share no structure, by union-find over their positions.
fn Search.split(edit self, members: Members) -> List<Members> {
  var leaders = List.filled_by(members.size, at => Size(at))
  for at, member in members {
    @steps_left -= @candidates[member].structures.size
    for structure in @candidates[member].structures {
      if @owners[structure] is some(earlier) {
        leader = find_leader(edit leaders, earlier)
        leaders[leader] = at
      }

      @owners[structure] = at
    }
  }

  var groups = List.filled(members.size, Members())
  for at, member in members {
    @set_owner(member, none)
    groups[find_leader(edit leaders, at)].push(member)
  }

  groups.retain(group => not group.is_empty())
  groups
}

fn find_leader(edit leaders: List<Size>, start: Size) -> Size {
  var at = start
  while leaders[at] != at {
    leaders[at] = leaders[leaders[at]]
    at = leaders[at]
  }

  at
}

fn Search.is_free(self, member: Size) -> Bool {
  @candidates[member].structures.all(structure => @owners[structure] is none)
}

fn Search.set_owner(edit self, member: Size, owner: Size?) {
  for structure in @candidates[member].structures { @owners[structure] = owner }
}
