import server/scenarios { anonymous, kill, start }
import ./main { member, with_server }

with scenarios

test "a pack's name is used once, even after a crash" {
  with_server(() => {
    (ann, bo) = (member("ann"), member("bo"))
    expect anonymous().post("/packs", `{"name":"base"}`).status() == 401
    expect ann.post("/packs", `{"name":"Base!"}`).status() == 400
    expect ann.post("/packs", `{"name":"base"}`).status() == 201

    kill()
    start([])
    expect bo.post("/packs", `{"name":"base"}`).text_at("error") == "taken"
  })
}
