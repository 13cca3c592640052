// The routes with which an engineer sets up a well.
import json { Json }
import sql { Row }
import server/db { Tx }
import server/http { Created }
import server/row
import server/verbs { Verbs }
import ./access { Engineer }
import ./program { Program }

pub fn add_routes(edit router: http.Router<Text>) { router.change("POST /wells", add_well) }

data Saved is Json, Row { id: Int, revision: Int }

fn add_well(engineer: Engineer, edit tx: Tx, new: Program) -> Created<Saved> {
  Created(row.required(tx.execute_one<Saved>("""
    insert into {access.wells_for_engineer(engineer)} (program) values ({json.AsText(new)})
    returning id, revision
    """)))
}
