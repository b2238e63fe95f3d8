// The sample catalog, for other modules' tests.
import ./catalog { Catalog }

pub const structures_csv: Str = embed "../sample/structures.csv"
pub const models_csv: Str = embed "../sample/models.csv"

pub fn studio() -> Catalog {
  catalog.parse(structures_csv, models_csv) catch e { panic("the sample is invalid: {e.message}") }
}
