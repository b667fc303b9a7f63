import server/scenarios { anonymous }
import ./scene { is_conflict, manager, named, with_server }

with scenarios

test "the manager adds an area, once however it's spelled" {
  with_server(() => {
    expect anonymous().post("/areas", named("Ikeja")).status() == 401
    expect manager().post("/areas", named("Ikeja")).text_at("name") == "Ikeja"
    expect is_conflict(manager().post("/areas", named("IKEJA")), "name_taken")
    expect manager().post("/areas", named("Ikeja ")).status() == 400
    expect manager().post("/areas", named("")).status() == 400
  })
}

test "an area isn't added again when its accents are typed in another way" {
  with_server(() => {
    // Both are Ẹ̀pẹ́. The first has its dots as part of its letters, and the second has them apart.
    expect manager().post("/areas", named("\u{1eb8}\u{300}p\u{1eb9}\u{301}")).status() == 201
    again = manager().post("/areas", named("E\u{323}\u{300}pe\u{323}\u{301}"))
    expect is_conflict(again, "name_taken")
  })
}
