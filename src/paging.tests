import server/scenarios
import ./helpers { Studio, add_pack, add_realm, ask, set_up_studio, with_server }

with scenarios

test "packs and realms come in pages, in order of name" {
  with_server(() => {
    Studio { lea, ann, .. } = set_up_studio()
    add_pack(ann, "arch")
    add_realm(lea, "east", [])
    for (list, one, other) in [("packs", "arch", "base"), ("realms", "east", "north")] {
      first = ann.get("/{list}?limit=1")
      expect first.int_at("{list}.size") == 1 and first.text_at("{list}.0.name") == one
      second = ann.get("/{list}?limit=1&from={first.text_at("next")}")
      expect second.text_at("{list}.0.name") == other and not second.contains("next")
    }
  })
}

test "every list takes a limit from 1 to 10,000" {
  with_server(() => {
    Studio { lea, v0, .. } = set_up_studio()
    for (limit, status) in [(0, 400), (1, 200), (10_000, 200), (10_001, 400)] {
      for list in ["packs", "realms", "members", "packs/base/entries", "realms/north/tree"] {
        expect lea.get("/{list}?limit={limit}").status() == status
      }

      expect lea.get("/realms/north/changes?since={v0}&limit={limit}").status() == status
      expect ask(lea, :stack(["base"]), limit: limit).status() == status
    }
  })
}
