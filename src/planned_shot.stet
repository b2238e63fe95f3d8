// A shot together with the asset list that follows from it.
import ./assets
import ./catalog { Model }
import ./planner { Plan }
import ./report
import ./selection { Mark }
import ./shot { Shot }

// `report` is both the preview and what's printed, so that the two can't differ.
pub type PlannedShot {
  pub readonly shot: Shot,
  pub readonly plan: Plan,
  pub readonly report: List<Text>,
}
  // The files and the text are always those of this shot.
  claim @plan == planner.plan(
    @shot.studio.models,
    @shot.selection.marks,
    @shot.lod,
    models_to_use: @shot.studio.find_models(@shot.use_lines.value),
  )
  claim @report == report.lines(@shot, @plan)
  claim @plan.assets.keeps_rules(@shot.studio.models, @shot.selection.marks)
  claim grants(
    @plan.assets.files, @shot.use_lines.value, @shot.studio.models, @shot.selection.marks,
  )

// Whether she gets each file that she asked for by name, unless rule 1, 2 or 5 forbids it. Only one
// that she asked for earlier can take its place.
spec fn grants(files: [Size], use_lines: [Text], models: [Model], marks: [Mark]) -> Bool {
  every line, name in use_lines {
    every file, model in models {
      model.file != name
        or files.has(file)
        or assets.has_mark(model, marks, :excluded)
        or not assets.has_mark(model, marks, :included)
        or any other, rival in models {
          files.has(other)
            and use_lines[..line].has(rival.file)
            and assets.share_structure(model, rival)
        }
    }
  }
}

pub fn PlannedShot.new(take shot: Shot) -> PlannedShot {
  wanted = shot.studio.find_models(shot.use_lines.value)
  plan = planner.plan(shot.studio.models, shot.selection.marks, shot.lod, models_to_use: wanted)
  lines = report.lines(shot, plan)
  PlannedShot { shot, plan, report: lines }
}

pub fn PlannedShot.missing_count(self) -> Int {
  @plan.assets.missing.size + @shot.unknown.value.count(line => not line.is_excluded)
}

// Returns the list as it's printed.
pub fn PlannedShot.text(self) -> Text { @report.join("\n") + "\n" }
