// What the routes have in common.
import json { Json }
import sql { Row }
import server/http { Created }
import server/row

pub type Name = Text where 1 <= it.char_count() <= 200

// The reply to a request that adds a row.
pub data Added is Json, Row { id: Int }

pub fn created(take inserted: Added?) -> Created<Added> { Created(row.required(inserted)) }
