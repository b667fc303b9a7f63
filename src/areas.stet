// The areas that kiosks stand in and that orders ask for.
import error
import json { Json }
import sql { Row }
import server/db { Page, Tx }
import server/http { Created, SignedIn }
import server/row_ids { Id }
import server/verbs { Verbs }
import ./access { Areas, Manager }
import ./fields { Name, Paging }

pub fn add_routes(edit router: http.Router<Text>) {
  router.read("GET /areas", list_areas)
  router.change("POST /areas", add_area)
}

data Area is Json, Row { id: Id<Areas>, name: Text }

fn list_areas(_: SignedIn<Text>, paging: Paging) -> Page<Area> {
  db.page<Area>(access.areas(), "id", paging.page())
}

pub fn exists(edit tx: Tx, id: Int) -> Bool { tx.find<Area>(access.areas(), id) is not none }

data NewArea is Json { name: Name }

fn add_area(manager: Manager, edit tx: Tx, new: NewArea) -> Created<Area> {
  added = tx.execute_one<Area>("""
    insert into {access.managed_areas(manager)} (name) values ({new.name})
    on conflict do nothing returning *
    """)

  Created(added else fail error.conflict("There's an area of that name.", code: "name_taken"))
}
