// A shot's asset list. Only `assemble` can make one, so its rules hold whichever files are
// proposed.
import ./catalog { Model }
import ./selection { Mark }

// `files` has positions in the catalog's models, and `missing` has positions in its structures.
pub type AssetList {
  pub readonly files: List<Size>,
  pub readonly missing: List<Size>,
  pub readonly polygons: Int,
}

// A model can be used if it has something that she included, and nothing that she excluded.
pub fn is_usable(model: Model, marks: [Mark]) -> Bool {
  model.structures.any(id => marks[id] is :included)
    and model.structures.all(id => marks[id] is not :excluded)
}

spec fn is_covered(structure: Int, files: [Size], models: [Model]) -> Bool {
  any file in files { models[file].structures.has(structure) }
}

spec fn has_nothing_doubled(files: [Size], models: [Model]) -> Bool {
  every i in 0..files.size {
    every j in 0..i {
      every id in models[files[i]].structures { not models[files[j]].structures.has(id) }
    }
  }
}

pub spec fn has_mark(model: Model, marks: [Mark], mark: Mark) -> Bool {
  any id in model.structures { marks.get(id) == mark }
}

spec fn overlaps(model: Model, files: [Size], models: [Model]) -> Bool {
  any id in model.structures { is_covered(id, files, models) }
}

pub spec fn share_structure(one: Model, other: Model) -> Bool {
  any id in one.structures { other.structures.has(id) }
}

// Whether `files` has each proposed model, unless rule 2 or 5 forbids it, or it overlaps an earlier
// one that `files` has.
pub spec fn takes_in_order(
  files: [Size],
  proposed: [Size],
  models: [Model],
  marks: [Mark],
) -> Bool {
  every file in proposed { file < models.size } and every at, file in proposed {
    files.has(file)
      or has_mark(models[file], marks, :excluded)
      or not has_mark(models[file], marks, :included)
      or any earlier in proposed[..at] {
        files.has(earlier) and share_structure(models[file], models[earlier])
      }
  }
}

// Rules 1 to 6 of NOTES.md, in order, for a list that was made for these marks.
pub spec fn AssetList.keeps_rules(self, models: [Model], marks: [Mark]) -> Bool {
  every file in @files { file < models.size }
    and has_nothing_doubled(@files, models)
    and every file in @files { not has_mark(models[file], marks, :excluded) }
    and @lists_what_is_missing(models, marks)
    and @has_no_room_for_missing(models, marks)
    and every file in @files { has_mark(models[file], marks, :included) }
    and @polygons == @files.sum(file => Int(models[file].polygons))
}

// What's missing is exactly what she included and no file has, and each is there once.
spec fn AssetList.lists_what_is_missing(self, models: [Model], marks: [Mark]) -> Bool {
  every id in @missing { id < marks.size }
    and every at in 1..@missing.size { @missing[at - 1] < @missing[at] }
    and every id in 0..marks.size {
      @missing.has(id) == (marks[id] is :included and not is_covered(id, @files, models))
    }
}

// No model of a missing structure could be added to the list.
spec fn AssetList.has_no_room_for_missing(self, models: [Model], marks: [Mark]) -> Bool {
  every model in models {
    if any id in model.structures { @missing.has(id) } {
      has_mark(model, marks, :excluded) or overlaps(model, @files, models)
    }
  }
}

// Goes through the proposed models and then all the others, and takes each usable one that doubles
// nothing.
pub fn assemble(models: [Model], marks: [Mark], proposed: [Size]) -> AssetList {
  claim result.keeps_rules(models, marks)
  claim takes_in_order(result.files, proposed, models, marks)

  var draft = Draft.new(models, marks, proposed)
  for file in 0..models.size {
    invariant every earlier in 0..file { draft.has_no_room_for(models[earlier], marks) }

    draft.offer(file, models, marks)
  }

  var missing = List<Size>()
  for id in 0..marks.size {
    invariant every each in missing { each < id }

    if marks[id] is :included and not draft.covered[id] { missing.push(id) }
  }

  polygons = draft.files.sum(file => Int(models[file].polygons))
  AssetList { files: draft.files, missing, polygons }
}

// Returns whether each structure is in one of these models that `assemble` would take, if they were
// proposed first.
pub fn covered_by(models: [Model], marks: [Mark], proposed: [Size]) -> List<Bool> {
  Draft.new(models, marks, proposed).covered
}

// The files that have been taken so far, and whether each structure is in one of them.
type Draft { files: List<Size>, covered: List<Bool> }

spec fn Draft.is_sound(self, models: [Model], marks: [Mark]) -> Bool {
  @covered.size == marks.size
    and every file in @files { file < models.size }
    and every id in 0..marks.size { @covered[id] == is_covered(id, @files, models) }
    and has_nothing_doubled(@files, models)
    and every file in @files { not has_mark(models[file], marks, :excluded) }
    and every file in @files { has_mark(models[file], marks, :included) }
}

spec fn Draft.has_no_room_for(self, model: Model, marks: [Mark]) -> Bool {
  not has_mark(model, marks, :included)
    or has_mark(model, marks, :excluded)
    or any id in model.structures { @covered.get(id) == true }
}

fn Draft.new(models: [Model], marks: [Mark], proposed: [Size]) -> Draft {
  claim result.is_sound(models, marks)
  claim takes_in_order(result.files, proposed, models, marks)

  var draft = Draft { files: [], covered: List.filled(marks.size, false) }
  for at, file in proposed {
    invariant every taken in draft.files { proposed[..at].has(taken) }
    invariant takes_in_order(draft.files, proposed[..at], models, marks)

    draft.offer(file, models, marks)
  }

  draft
}

fn Draft.offer(edit self, file: Size, models: [Model], marks: [Mark]) {
  proved require @is_sound(models, marks)
  claim @is_sound(models, marks)
  claim @has_no_room_for(models[file], marks)
  claim @files == old @files or @files == old @files + [file]
  claim every id in 0..marks.size {
    if (old @covered)[id] { @covered[id] }
  }

  model = models[file]
  if not is_usable(model, marks) or model.structures.any(id => @covered[id]) { return }

  @files.push(file)
  for id in model.structures { @covered[id] = true }
}
