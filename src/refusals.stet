// Tells a lead why a stack can't be made active, and which aliases or paths are to blame.
import json { Json }
import server/http { Response }
import ./activation
import ./aliases { Alias }
import ./tree { Flaw }

const max_listed = 100

data AliasView { pack: Text, path: Text, target: Text }
data Refusal is Json { error: Text, message: Text, aliases: List<AliasView>, paths: List<Text>? }

pub fn of_flaw(flaw: Flaw) -> Response {
  match flaw {
    :looping(chain) => refuse(
      "looping_alias",
      "These aliases loop, or make a chain of more than {aliases.max_hops}.",
      chain,
    )
    :dangling(broken) => refuse(
      "dangling_alias",
      "Nothing is served at the target of {broken.size.with_noun("alias", "aliases")}.",
      broken,
    )
    :path_too_long(alias) =>
      refuse("path_too_long", "This alias would give a file too long a path.", [alias])
    :too_large => refuse(
      "stack_too_large",
      "A stack may come to {activation.max_paths} paths, with those that aliases add.",
      [],
    )
    :case_clash(paths) => refuse(
      "case_clash",
      "{paths.size} names differ only in case from another in their folder.",
      [],
      copy paths.first_items(max_listed),
    )
  }
}

fn refuse(code: Str, message: Str, blamed: [Alias], take paths: List<Text>? = none) -> Response {
  listed = blamed.first_items(max_listed)
    .map(alias => AliasView { pack: alias.pack, path: alias.path, target: alias.target })
  http.json(422, json.encode(Refusal { error: code, message, aliases: listed, paths }))
}
