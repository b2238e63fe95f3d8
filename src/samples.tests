// The sample catalog and small ones, for other modules' tests.
import ./catalog { Catalog }

pub const structures_csv: Str = embed "../sample/structures.csv"
pub const models_csv: Str = embed "../sample/models.csv"

pub fn studio() -> Catalog {
  catalog.parse(structures_csv, models_csv) catch e { panic("the sample is invalid: {e.message}") }
}

// Reads a catalog from its files' rows, without their headings.
pub fn from_rows(structures: Str, models: Str) -> Catalog {
  catalog.parse(
    "name,paired,region,system,synonyms\n{structures}",
    "file,lod,polygons,contains\n{models}",
  )
}
