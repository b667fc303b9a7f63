import server/scenarios { anonymous }
import ./scene { is_conflict, manager, named, with_server }

with scenarios

test "the manager adds an area, once however it's spelled" {
  with_server(() => {
    expect anonymous().post("/areas", named("Ikeja")).status() == 401
    expect manager().post("/areas", named("Ikeja")).text_at("name") == "Ikeja"
    expect is_conflict(manager().post("/areas", named("IKEJA")), "name_taken")
    expect manager().post("/areas", named("Ikeja ")).status() == 400
    expect manager().post("/areas", named("")).status() == 400
  })
}
