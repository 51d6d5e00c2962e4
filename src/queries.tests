import server/scenarios { Reply, anonymous }
import ./helpers {
  Studio, is_error, put_entry, set_stack, set_up_studio, town_entries, upload, with_server,
}

with scenarios

fn is_bad_request(reply: Reply) -> Bool { is_error(reply, 400, "bad_request") }

test "a query that its route doesn't take is refused, and changes nothing" {
  with_server(() => {
    Studio { lea, ann, shard, v1, .. } = set_up_studio()
    expect is_bad_request(upload(ann, "base", "b?.png", "four"))
    expect is_bad_request(ann.delete("/packs/base/entries/b?.png"))
    expect ann.get("/packs/base/files/b").body == "two"
    expect is_bad_request(lea.put("/realms/north/stack?preview=zz", `{"packs":[]}`))
    expect lea.get("/realms/north").text_at("version") == v1

    for query in ["verison={v1}", "version={v1}&limit=5", "Version={v1}", "=", "%ff"] {
      expect is_bad_request(shard.get("/realms/north/files/b?{query}"))
    }

    for query in ["version={v1}", "version=", "%76ersion={v1}", ""] {
      expect shard.get("/realms/north/files/b?{query}").body == "two"
    }

    expect anonymous().get("/healthz?x=1").status() == 200
    expect anonymous().post("/login?x=1", `{"name":"ann","password":"ann password"}`).status()
      == 200
    for stranger in [anonymous(), shard] { expect stranger.get("/packs?x=1").status() == 401 }

    expect is_bad_request(ann.get("/members?x=1"))
    expect ann.get("/nowhere?x=1").status() == 404 and ann.delete("/packs?x=1").status() == 405
  })
}

test "each route takes all of its own parameters" {
  with_server(() => {
    Studio { lea, ann, v1, .. } = set_up_studio()
    expect put_entry(ann, "base", "d/e = four").status() == 201
    v2 = set_stack(lea, "north", ["base"]).text_at("version")
    paging = "from=&limit=1"
    for address in [
      "/members?{paging}",
      "/packs?{paging}",
      "/packs/base/entries?{paging}",
      "/realms?{paging}",
      "/realms/north/tree?version={v2}&recursive=true&{paging}",
      "/realms/north/tree/d?version={v2}&recursive=true&{paging}",
      "/realms/north/files/a?version={v2}",
      "/realms/north/origin/a?version={v2}",
      "/realms/north/changes?since={v1}&version={v2}&{paging}",
    ] {
      for method in ["GET", "HEAD"] { expect lea.call(method, address, "").status() == 200 }
    }
  })
}

// A route that reads a parameter refuses it if it's sent twice. So one that doesn't blame such a
// query has ignored it.
test "no route ignores a query parameter, or tells a stranger about one" {
  set_time_limit(120s)
  with_server(() => {
    lea = set_up_studio(town_entries).lea
    before = scenarios.stored_rows()
    names: List<Text> = ["from", "limit", "version", "since", "recursive", "preview", "x"]
    repeated = names.map(name => "{name}=1&{name}=1")
    for (method, pattern) in scenarios.served_routes() {
      if pattern is "/healthz" | "/login" { continue }
      for path in scenarios.fill_in_path(pattern, ["north", "base", "sky"]) {
        for query in repeated + ["x", "x="] {
          reply = lea.call(method, "{path}?{query}", "")
          expect reply.status() == 400
          if method == "HEAD" { continue }
          expect is_bad_request(reply)
            and ["query", "more than once"].any(why => reply.contains(why))
        }

        expect anonymous().call(method, "{path}?x=1", "").status() == 401
      }
    }

    expect scenarios.stored_rows() == before
  })
}
