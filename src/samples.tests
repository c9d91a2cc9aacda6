// The example catalog, for other tests to share.
import json
import ./catalog { Catalog }
import ./catalog_file { CatalogFile }

pub const kettles_json: Str = embed "../example/catalog.json"

pub fn load(text: Str) -> Catalog { json.decode_strict<CatalogFile>(text).to_catalog() }

pub fn kettles() -> Catalog {
  load(kettles_json) catch _ { panic("the example is invalid") }
}
