// Works out which files best cover a selection. It only proposes them, and `assets.assemble` has
// the last word.
import ./assets { AssetList }
import ./catalog { Lod, Model }
import ./packing { Candidate, Score }
import ./selection { Mark }

// A plan is made after each key, so the search has to stop within about a second.
const max_search_steps = 20_000_000

// `is_best` is false if the search was cut short, so that a better list may exist.
pub data Plan { assets: AssetList, is_best: Bool }

// `models_to_use` are those on the shot's `use` lines. They come first, in order, and the best
// others go around them.
pub fn plan(
  models: [Model],
  marks: [Mark],
  lod: Lod,
  max_steps: Int = max_search_steps,
  models_to_use: [Size] = [],
) -> Plan {
  claim result.assets.keeps_rules(models, marks)
  claim assets.takes_in_order(result.assets.files, models_to_use, models, marks)

  versions = best_versions(models, marks, lod, assets.covered_by(models, marks, models_to_use))
  var singles = List<Size>(), combined = List<Candidate>()
  for structures, version in versions {
    if structures.size == 1 {
      singles.push(version.model)
      continue
    }

    // A combined model is only worth what it gains over its structures' own files.
    var gain = version.score
    for structure in structures {
      if versions.get([structure]) is some(single) { gain.add(single.score, times: -1) }
    }

    if gain.beats(Score {}) { combined.push(Candidate { ..version, score: gain }) }
  }

  // A search that's cut short may leave room for more of the combined models.
  runners_up = combined.map(candidate => candidate.model)
  packed = packing.pack(combined, marks.size, max_steps)
  proposed = models_to_use + packed.models + runners_up + singles
  Plan { assets: assets.assemble(models, marks, proposed), is_best: packed.is_best }
}

// Of the usable models that have the same structures, keeps the one that scores best. It leaves out
// those with a structure that's already `taken`.
fn best_versions(
  models: [Model],
  marks: [Mark],
  lod: Lod,
  taken: [Bool],
) -> Map<List<Size>, Candidate> {
  var versions = Map<List<Size>, Candidate>()
  for at, model in models {
    if not assets.is_usable(model, marks) or model.structures.any(id => taken[id]) { continue }
    score = score_of(model, marks, lod)
    if versions.get(model.structures) is some(rival) and not score.beats(rival.score) { continue }
    versions[model.structures] = Candidate { model: at, structures: model.structures, score }
  }

  versions
}

fn score_of(model: Model, marks: [Mark], lod: Lod) -> Score {
  covered = model.structures.count(id => marks[id] is :included)
  Score {
    covered,
    extras: model.structures.size - covered,
    lod_steps: covered * (Int(model.lod) - Int(lod)).abs(),
    files: 1,
    polygons: model.polygons,
  }
}
