import random

// Returns candidates that each score the number of their structures.
fn candidates_of(contents: [List<Size>]) -> List<Candidate> {
  List.filled_by(contents.size, model => {
    Candidate { model, structures: contents[model], score: Score { covered: contents[model].size } }
  })
}

test "two small models beat the large one that overlaps them both" {
  packing = pack(candidates_of([[1, 2, 3], [0, 1], [3, 4]]), 5, 1000)
  expect packing.models.sorted() == [1, 2] and packing.is_best
}

test "with no steps it takes the highest score, and says that may not be best" {
  expect pack(candidates_of([[1, 2, 3], [0, 1], [3, 4]]), 5, 0)
    == Packing { models: [0], is_best: false }
}

test "models that share nothing need no steps" {
  packing = pack(candidates_of([[0, 1], [2, 3]]), 4, 0)
  expect packing.models.sorted() == [0, 1] and packing.is_best
}

test "thirty regional models that cross twenty system models are solved exactly" {
  regions = List.filled_by(30, region => List.filled_by(21, system => Size(region * 21 + system)))
  systems = List.filled_by(20, system => List.filled_by(30, region => Size(region * 21 + system)))
  packing = pack(candidates_of(regions + systems), 630, 100_000)
  expect packing.models.sorted() == List.filled_by(30, region => Size(region)) and packing.is_best
}

test "a search that's cut short overlaps nothing, and is no worse than none" (
  masks: [u16; 12],
  steps: u8,
) {
  contents = masks
    .map(mask => List.filled_by(16, bit => Size(bit)).filter(bit => { ((mask >> bit) & 1) == 1 }))
    .filter(structures => not structures.is_empty())
  covered = pack(candidates_of(contents), 16, steps).models.flat_map(model => contents[model])
  expect Set.of(covered).size == covered.size
  expect covered.size
    >= pack(candidates_of(contents), 16, 0).models.sum(model => contents[model].size)
}

// Returns the most that can be covered by the candidates, without the structures that are taken.
fn most_covered(candidates: [Candidate], taken: [Size]) -> Int {
  first = candidates.first() else return 0
  without = most_covered(candidates[1..], taken)
  if first.structures.any(id => taken.has(id)) { return without }
  max(without, first.score.covered + most_covered(candidates[1..], taken + first.structures))
}

// Catalogs of a few files never meet the same group twice, so they don't try what `solved` keeps.
test "a tangle that's called best is best, however few steps it had" {
  var rng = random.new(u64(each(0..60)))
  candidates = List.filled_by(18, model => {
    structures = Set.of(List.filled_by(2 + rng.below(3), _ => Size(rng.below(20)))).keys()
    Candidate { model, structures, score: Score { covered: 1 + rng.below(9) } }
  })

  most = most_covered(candidates, [])
  for steps in [0, 100, 300, 600, 1000, 2000, 100_000] {
    packing = pack(candidates, 20, steps)
    covered = packing.models.flat_map(model => candidates[model].structures)
    expect Set.of(covered).size == covered.size
    expect packing.is_best or steps < 100_000
    if packing.is_best {
      expect packing.models.sum(model => candidates[model].score.covered) == most
    }
  }
}

test "a large tangle doesn't use up the steps that a small group needs" {
  small: List<List<Size>> = [[1, 2, 3], [0, 1], [3, 4]]
  chain = List.filled_by(40, at => List.filled_by(4, step => Size(5 + at + step)))
  packing = pack(candidates_of(small + chain), 50, 300)
  expect not packing.is_best and packing.models.filter(model => model < 3).sorted() == [1, 2]
}
