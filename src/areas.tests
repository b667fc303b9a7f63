import random
import tasks
import unicode
import server/scenarios { anonymous }
import ./scene { is_conflict, manager, named, with_server }

with scenarios

test "the manager adds an area, whose name isn't empty or padded" {
  with_server(() => {
    expect anonymous().post("/areas", named("Ikeja")).status() == 401
    expect manager().post("/areas", named("Ikeja")).text_at("name") == "Ikeja"
    expect manager().post("/areas", named("Ikeja ")).status() == 400
    expect manager().post("/areas", named("")).status() == 400
  })
}

test "when two spellings are added at once, only one is kept" {
  with_server(() => {
    names = ["Lagos Island", "Lagos  Island"]
    statuses = simulate(only: [], () => tasks.map_index(2, i => {
      manager().post("/areas", named(names[i])).status()
    }))

    expect statuses.sorted() == [201, 409]
  })
}

// ## Which names are one area

// No two rows have the same letters, digits and accents. Each has a name, and some that do have the
// same as it.
const names_and_twins: List<(Text, List<Text>)> = [
  ("Ikeja", ["IKEJA"]),
  ("&", ["-"]),
  ("Ikeja & Ojo", ["Ikeja Ojo"]),
  ("Ikeja and Ojo", []),
  ("Lagos Island", []),
  ("Ebute Metta", ["EbuteMetta"]),
  ("Ibeju-Lekki", ["Ibeju - Lekki", "ibeju lekki", "Ibeju\u{2011}Lekki"]),
  ("Ajeromi/Ifelodun", ["Ajeromi / Ifelodun"]),
  ("Agbado O'ke", ["Agbado O\u{2019}ke"]),
  ("Ward 1", []),
  ("Ward 2", []),
  ("Ward 1-2", ["Ward 12"]),
  ("Òkè Ọdàn", []),
  ("Okè Ọdàn", []),
  ("Oke Odan", []),
  ("Oke Odan 2", []),

  // Ẹ̀pẹ́ has its dots as part of its letters, and its twin has them apart.
  ("\u{1eb8}\u{300}p\u{1eb9}\u{301}", ["E\u{323}\u{300}pe\u{323}\u{301}"]),

  // Ọ̀yọ́ has dots below, and its twins have short lines.
  (
    "\u{1ecc}\u{300}y\u{1ecd}\u{301}",
    ["O\u{329}\u{300}yo\u{329}\u{301}", "\u{d2}\u{329}y\u{f3}\u{329}"],
  ),
  ("Oyo", []),
]

// Returns the name in each mix of case, ways to type accents, spaces and invisible characters.
fn retypings_of(name: Str) -> List<Text> {
  [unicode.lower(name), unicode.upper(name)]
    .flat_map(text => [unicode.nfc(text), unicode.nfd(text)])
    .flat_map(text => [" ", "  ", "\u{a0}", "\t", " \u{200b} "].map(gap => text.replace(" ", gap)))
    .flat_map(text => ["", "\u{200b}", "\u{feff}", "\u{200e}"].map(unseen => unseen + text))
}

test "a name is kept as it's typed, and is taken if another has its letters, digits and accents" {
  with_server(() => {
    for (name, twins) in names_and_twins {
      added = manager().post("/areas", named(name))
      expect added.status() == 201 and added.text_at("name") == name
      for twin in twins + retypings_of(name) {
        expect is_conflict(manager().post("/areas", named(twin)), "name_taken")
      }
    }
  })
}

// A name is made of these. The spellings in one row are the same letter or digit, and no two rows
// are.
const spellings: List<List<Text>> = [
  ["o", "O"],
  ["\u{f2}", "\u{d2}", "o\u{300}"],
  ["\u{f3}", "O\u{301}"],
  ["\u{1ecd}", "O\u{323}", "o\u{329}"],
  ["\u{1ecd}\u{300}", "\u{f2}\u{323}", "\u{d2}\u{329}", "o\u{329}\u{200b}\u{300}"],
  ["\u{199}", "\u{198}"],  // Hausa's ƙ
  ["\u{43e}", "\u{41e}"],  // Cyrillic о
  ["\u{915}"],
  ["\u{915}\u{93e}"],
  ["1"],
  ["2"],
  ["\u{2163}", "\u{2173}"],  // Ⅳ
]

// None of these counts. Unicode calls the apostrophes ʼ and ʻ letters, and some invisible
// characters letters or accents.
const fillers: Str = " \t\u{a0}-\u{2011}\u{2013}\u{2212}/'`\u{2019}\u{b4}\u{2bc}\u{2bb}.,()_&+\u{200b}\u{ad}\u{34f}\u{fe0f}\u{3164}"

fn spell(rows: [Int], edit rng: random.Rng) -> Text {
  var name: Text = ""
  for row in rows {
    name.add(rng.choice(spellings[row]) else panic("no row is empty"))
    for _ in 0..rng.below(3) {
      name.push_char(rng.choice(fillers.char_list()) else panic("there are some"))
    }
  }

  name
}

test "two names are one area exactly if they have the same letters, digits and accents" (
  seed: Int,
) {
  var rng = random.new(seed)
  for _ in 0..50 {
    one = List.filled_by(1 + rng.below(3), _ => rng.below(spellings.size))
    other = one.map(row => if rng.below(4) == 0 { rng.below(spellings.size) } else { row })
    (first, second) = (spell(one, edit rng), spell(other, edit rng))
    expect (name_key(first) == name_key(second)) == (one == other)
  }
}
