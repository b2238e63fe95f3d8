// What the animator has chosen for a shot, in terms of one catalog.
import ./catalog { Catalog, Lod }
import ./naming
import ./selection { Mark, Selection }
import ./shot_lines { MarkLine, ShotLines }

pub type Shot {
  pub readonly studio: Frozen<Catalog>,
  pub readonly selection: Selection,
  pub readonly lod: Lod,
  // The lines whose names the catalog doesn't have.
  pub readonly unknown: Frozen<List<MarkLine>>,
  // The model files that it asks for, each once and in its order, whether or not they can be used.
  pub readonly use_lines: Frozen<List<Text>>,
}
  claim every line in @unknown.value { naming.is_unknown(line.name, @studio.value) }

// Returns a structure's mark, or none if there's no such structure.
pub spec fn Shot.mark_of(self, id: Int) -> Mark? { @selection.marks.get(id) }

pub fn Shot.from_lines(take studio: Catalog, lines: ShotLines) -> Shot {
  claim identical(result.studio.value, studio)
  claim result.selection.marks.size == studio.structures.size

  // Rule 10: each name marks what it stands for, or else is kept.
  claim every id, structure in studio.structures {
    result.mark_of(id) == naming.named_mark(structure, lines.mark_lines)
  }

  claim every line in lines.mark_lines {
    if naming.is_unknown(line.name, studio) { naming.is_kept(line, result.unknown.value) }
  }

  // Rule 11: it keeps each `use` line, once, and adds none.
  claim every file: Text {
    result.use_lines.value.has(file) == lines.use_lines.has(file)
  }

  claim result.use_lines.value.all_distinct(file => file)

  // It starts at the shot's level, or else at the finest that the catalog has.
  claim if lines.lod is some(lod) {
    result.lod == lod
  } else {
    every model in studio.models { result.lod <= model.lod }
      and (studio.models.is_empty() or any model in studio.models { model.lod == result.lod })
  }

  // A catalog with no models has no levels, and then any will do.
  lod = lines.lod else studio.lods().first() else 0
  selection = naming.to_selection(studio, lines.mark_lines)
  unknown = Frozen.of(naming.unknown(studio, lines.mark_lines))
  use_lines = Frozen.of(Set.of(lines.use_lines).keys())
  Shot { studio: Frozen.of(studio), selection, lod, unknown, use_lines }
}

// Returns what a save writes.
pub fn Shot.to_lines(self) -> ShotLines {
  // Rules 9 and 11: these give the same marks and level again, and no other line is dropped.
  claim result.lod == @lod
  claim every id, mark in @selection.marks {
    if id < @studio.structures.size {
      naming.named_mark(@studio.structures[id], result.mark_lines) == mark
    }
  }

  claim result.mark_lines.last_items(@unknown.value.size) == @unknown.value
  claim result.use_lines == @use_lines.value

  mark_lines = naming.from_marks(@studio.value, @selection.marks) + @unknown.value
  ShotLines { lod: @lod, use_lines: @use_lines.value, mark_lines }
}

// These two are all of a shot that her keys can change.
pub fn Shot.changed_to(self, take selection: Selection, lod: Lod) -> Shot {
  Shot { ..self, selection, lod }
}
