// The areas that kiosks stand in and that orders ask for.
import error
import json { Json }
import sql { Row }
import server/db { Tx }
import server/http { Created }
import server/row_ids { Id }
import server/verbs { Verbs }
import ./access { Areas, Manager }
import ./fields { Name }

pub fn add_routes(edit router: http.Router<Text>) { router.change("POST /areas", add_area) }

data Area is Json, Row { id: Id<Areas>, name: Text }
data NewArea is Json { name: Name }

fn add_area(manager: Manager, edit tx: Tx, new: NewArea) -> Created<Area> {
  added = tx.execute_one<Area>("""
    insert into {access.managed_areas(manager)} (name) values ({new.name})
    on conflict do nothing returning *
    """)

  Created(added else fail error.conflict("There's an area of that name.", code: "name_taken"))
}
