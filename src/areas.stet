// The areas that kiosks stand in and that orders ask for.
import error
import json { Json }
import sql { Row }
import unicode
import server/db { Page, Tx }
import server/http { Created, SignedIn }
import server/row_ids { Id }
import server/verbs { Verbs }
import ./access { Areas, Manager }
import ./fields { Name, Paging }
import ./turns

pub fn add_routes(edit router: http.Router<Text>) {
  router.read("GET /areas", list_areas)
  router.change("POST /areas", add_area)
}

data Area is Json, Row { id: Id<Areas>, name: Text }

fn list_areas(_: SignedIn<Text>, paging: Paging) -> Page<Area> {
  db.page<Area>(access.areas(), "id", paging.page())
}

// Returns those of the ids that an area has.
pub fn existing(edit tx: Tx, ids: [Int]) -> List<Int> {
  tx.all<Int>("select id from {access.areas()} where id = any({ids})")
}

data NewArea is Json { name: Name }

// An order is only filled from its own area, so two areas mustn't have names that read alike.
fn add_area(manager: Manager, edit tx: Tx, new: NewArea) -> Created<Area> {
  turns.take_alone(edit tx, manager)
  (areas, key) = (access.managed_areas(manager), name_key(new.name))
  if tx.all<Text>("select name from {areas}").any(name => name_key(name) == key) {
    fail name_taken()
  }

  added = tx.execute_one<Area>(
    "insert into {areas} (name) values ({new.name}) on conflict do nothing returning *"
  )

  Created(added else fail name_taken())
}

fn name_taken() -> error.Error {
  error.conflict("There's an area of that name.", code: "name_taken")
}

// Names have the same key if they differ only in case, in how their accents were typed, in the
// spaces between their words, or by characters that can't be seen.
fn name_key(name: Str) -> Text {
  visible = unicode.split_where(name, c => unicode.is_default_ignorable(c)).join("")
  unicode.name_key(unicode.words(visible).join(" "))
}
