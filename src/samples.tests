// The example catalog and a few helpers, for other tests to share.
import json
import ./catalog { Catalog }
import ./catalog_file { CatalogFile }
import ./reading { Reading }

pub const kettles_json: Str = embed "../example/catalog.json"

pub fn load(text: Str) -> Catalog { json.decode_strict<CatalogFile>(text).to_catalog() }

pub fn kettles() -> Catalog {
  load(kettles_json) catch _ { panic("the example is invalid") }
}

pub fn label(notation: Str) -> Reading { reading.parse(notation) else panic("bad notation") }
