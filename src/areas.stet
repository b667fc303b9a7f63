// The areas that kiosks stand in and that orders ask for.
import error
import json { Json }
import sql { Row }
import unicode
import server/db { Page, Tx }
import server/http { Created, SignedIn }
import server/row_ids { Id }
import server/verbs { Verbs }
import ./access { Areas, Manager }
import ./fields { Name, Paging }
import ./turns

pub fn add_routes(edit router: http.Router<Text>) {
  router.read("GET /areas", list_areas)
  router.change("POST /areas", add_area)
}

data Area is Json, Row { id: Id<Areas>, name: Text }

fn list_areas(_: SignedIn<Text>, paging: Paging) -> Page<Area> {
  db.page<Area>(access.areas(), "id", paging.page())
}

// Returns those of the ids that an area has.
pub fn existing(edit tx: Tx, ids: [Int]) -> List<Int> {
  tx.all<Int>("select id from {access.areas()} where id = any({ids})")
}

data NewArea is Json { name: Name }

// An order is only filled from its own area, so a name mustn't be added again in another spelling.
fn add_area(manager: Manager, edit tx: Tx, new: NewArea) -> Created<Area> {
  turns.take_alone(edit tx, manager)
  (areas, key) = (access.managed_areas(manager), name_key(new.name))
  if tx.all<Text>("select name from {areas}").any(name => name_key(name) == key) {
    fail name_taken()
  }

  // The index on lower(name) can still refuse it. A program that takes no turn may have just added
  // the name, or the database's locale may give two names one lower case, as some do for İ and I.
  added = tx.execute_one<Area>(
    "insert into {areas} (name) values ({new.name}) on conflict do nothing returning *"
  )

  Created(added else fail name_taken())
}

fn name_taken() -> error.Error {
  error.conflict("There's an area of that name.", code: "name_taken")
}

// Names have the same key if they have the same letters, digits and accents, whatever their case
// and however the accents were typed. Yoruba's short line below a letter is its dot below.
fn name_key(name: Str) -> Text {
  folded = unicode.nfc(unicode.name_key(name)).replace("\u{329}", "\u{323}")
  unicode.name_key(unicode.split_where(folded, c => not counts_in_a_name(c)).join(""))
}

fn counts_in_a_name(c: Char) -> Bool {
  // Unicode calls some invisible characters letters or accents, and some apostrophes letters.
  if unicode.is_default_ignorable(c) or c is '\u{2b9}'..='\u{2bf}' { return false }

  match unicode.category(c) {
    :decimal_number | :letter_number | :other_number | :nonspacing_mark | :spacing_mark => true
    else => unicode.is_letter(c)
  }
}
