// These tests run the real server on a simulated network, disk and clock.
import server/scenarios { TestClient, anonymous, as_user, kill, start }

fn with_server(scene: fn()) { scenarios.run(main, scene) }

fn artist(name: Str) -> TestClient {
  as_user(name).with_login(anonymous().post("/join", "name={name}&password={name}+password", :form))
}

test "a pack's name is used once, even after a crash" with scenarios {
  with_server(() => {
    (ann, bo) = (artist("ann"), artist("bo"))
    expect anonymous().post("/packs", `{"name":"base"}`).status() == 401
    expect ann.post("/packs", `{"name":"Base!"}`).status() == 400
    expect ann.post("/packs", `{"name":"base"}`).status() == 201

    kill()
    start([])
    expect bo.post("/packs", `{"name":"base"}`).text_at("error") == "taken"
  })
}
