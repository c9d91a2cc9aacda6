// The example catalog and a few helpers, for other tests to share.
import json
import ./catalog { Catalog }
import ./catalog_file { CatalogFile }
import ./reading { Reading }

pub const kettles_json: Str = embed "../example/catalog.json"

// The handle recall covers KT24-2000 to KT24-3999.
pub const moved_json: Text =
  kettles_json.replace(`"KT24-3000", "last": "KT24-4999"`, `"KT24-2000", "last": "KT24-3999"`)

// The cord recall's remedy is a refund.
pub const refund_json: Text = kettles_json.replace(`"repair"`, `"refund"`)

pub fn load(text: Str) -> Catalog { json.decode_strict<CatalogFile>(text).to_catalog() }

pub fn kettles() -> Catalog {
  load(kettles_json) catch _ { panic("the example is invalid") }
}

pub fn label(notation: Str) -> Reading { reading.parse(notation) else panic("bad notation") }
