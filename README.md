# Layered World Asset Packs

This HTTP service stacks packs of game assets into one folder tree, serves that tree to game servers, and explains where each file came from.

- A **member** is someone with an account, either an **artist** or a world **lead**.
- A **pack** is a set of **entries** that one member owns. An entry is an uploaded file, or a **marker** that removes, replaces or redirects what other packs have at its path.
- A **realm** is one game world. It has a **stack**, which is a list of packs from the bottom up, so later packs win.
- A lead **previews** a stack to see what it would change, and **activates** it to make the realm serve it.

## Run it
Build the server and start it. The two settings add the first lead.

    stet build
    LEAD_NAME=lea LEAD_PASSWORD='a long password' tmp/main

In another terminal, this lays a fair over a town, and downloads the result:

```sh
token=$(curl -s 127.0.0.1:8080/login -d 'name=lea&password=a+long+password' | sed 's/.*"token":"\([^"]*\)".*/\1/')
api() { method=$1 route=$2; shift 2; curl -s -X "$method" "127.0.0.1:8080$route" -H "Authorization: Bearer $token" "$@"; echo; }

api POST /packs --json '{"name": "base"}'
api PUT /packs/base/files/town/inn.txt --data-binary 'plain oak'
api PUT /packs/base/files/town/well.txt --data-binary 'dry'
api POST /packs --json '{"name": "fair"}'
api PUT /packs/fair/files/town/inn.txt --data-binary 'hung with flags'
api PUT /packs/fair/markers/town/well.txt --json '{"kind": "remove"}'
api PUT /packs/fair/markers/camp --json '{"kind": "alias", "target": "town"}'

api POST /realms --json '{"name": "north"}'
api PUT /realms/north/stack --json '{"packs": ["base"]}'
api POST /realms/north/preview --json '{"packs": ["base", "fair"]}'
api PUT /realms/north/stack --json '{"packs": ["base", "fair"]}'

api GET /realms/north/tree/town              # Lists inn.txt, but no well.txt.
api GET /realms/north/files/camp/inn.txt     # hung with flags
api GET /realms/north/origin/camp/inn.txt    # It's fair's town/inn.txt, which hides base's.
```

That last reply is the path's **origin**. It names the pack that supplies the file, any aliases on the way, and the entries that are hidden there.

`HOST` and `PORT` default to 127.0.0.1 and 8080, and `DATA` to the folder data/. In a deployment, put the server behind TLS and list its host names in `HOSTS`. Data from any earlier build opens as it is, but back it up first, since that build can't open it afterward.

## How packs stack
Folders are merged, and exist while a file is served in them. Each entry hides what lower packs have at its path or inside it.

| Entry | What takes their place |
|-|-|
| A file | That file |
| A `remove` marker | Nothing |
| A `replace` marker | A folder with only this pack's entries, and those of higher packs |
| An `alias` marker | The file or folder that the combined tree has at `target`. Higher packs can still override or remove files inside it |

A stack is refused if an alias loops or points at nothing. It's also refused if two names in a folder **clash**, by differing only in the case of A to Z.

A realm serves its packs as they were when the stack was activated. To ship later edits, a lead activates the same stack again. Until then, a newer upload is **waiting**, and a member who downloads its path gets the name of the highest such pack in the header `x-waiting-in`. Only a preview says whether the next activation will serve it.

## Releases
A **release** is a realm's tree as it was made active, and is named by its **version**. A realm keeps its newest ten, including the active one. A lead can **restore** any of them as a new release, whatever has happened to the packs since. Carrying on from above, this takes the fair down:

```sh
release() { api GET /realms/north/releases | grep -o '"version":"[^"]*' | cut -d '"' -f 4 | sed -n "$1p"; }
fair=$(release 1) plain=$(release 2)

api POST /realms/north/preview --json "{\"release\": \"$plain\"}"
api PUT /realms/north/stack --json "{\"release\": \"$plain\"}"
api GET "/realms/north/changes?since=$fair"    # Lists camp/inn.txt, town/inn.txt and town/well.txt.
```

A game server reads its realm with a **key** that a lead makes for it. It uses that last route to catch up:

1. It reads all the pages of changes. It passes the first page's `version` with each later request, so that an activation meanwhile doesn't matter.
2. It deletes the `removed` paths, and any folders left empty. That comes first, since a new file may have an old folder's name.
3. It downloads the other paths, and keeps `version` for the next `since`.

If it gets 409 `stale_version`, one of the two releases is gone. It then lists the whole tree with `?recursive=true`, and compares hashes.

Game servers can read every kept release. If one leaked a surprise, **drop** it once it's no longer active, along with any other that has the same files:

```sh
api DELETE "/realms/north/releases/$fair"
```

## Routes
Send a member's token or a game server's key as `Authorization: Bearer …`. Bodies are JSON, apart from files. An error has a code in `error`, and a `message`. NOTES.md has the finer rules.

| Route | Who | What it does |
|-|-|-|
| `POST /login` | anyone | Returns a `token` for `{name, password}` |
| `POST /logout`, `PUT /me/password` | member | Logs out, or takes `{password, new_password}` |
| `POST /members`, `DELETE /members/NAME` | lead | Adds `{name, password, role}` as an `artist` or a `lead`, or dismisses one |
| `GET /members` | lead | Lists each `name`, `role`, `dismissed` and `added_by` |
| `POST /packs` | member | Makes the pack `{name}`, which they then own |
| `GET /packs`, `/packs/P`, `/packs/P/entries`, `/packs/P/files/PATH` | member | Reads any pack as it is now |
| `PUT /packs/P/files/PATH` | owner | Uploads the body |
| `PUT /packs/P/markers/PATH` | owner | Puts `{kind}`, with a `target` for an alias |
| `DELETE /packs/P/entries/PATH`, `DELETE /packs/P` | owner | Deletes an entry, or a pack that's in no active stack |
| `PUT /packs/P/owner` | lead | Hands the pack to `{owner}`, who may be any member |
| `POST /realms`, `DELETE /realms/R` | lead | Makes the realm `{name}`, or deletes one with its releases and keys |
| `GET /realms`, `/realms/R` | member | Shows active stacks |
| `POST /realms/R/preview` | lead | Lists each path that `{packs}` or `{release}` would change, with its file `before` and `after` |
| `PUT /realms/R/stack` | lead | Activates `{packs}`, or restores `{release}` |
| `GET /realms/R/releases` | member | Lists each `version`, `packs`, `files`, `made_at`, `made_by` and any `restored_from`, newest first |
| `DELETE /realms/R/releases/VERSION` | lead | Drops a release |
| `POST`, `GET /realms/R/keys`, `DELETE /realms/R/keys/ID` | lead | Returns a new `key` once for `{label, password}`, lists keys with their `creator_name` and `creator_dismissed`, or revokes one |
| `GET /realms/R/changes?since=VERSION` | member, R's key | Lists each path that's `added` or `removed`, or has its `contents_changed` |
| `GET /realms/R/tree`, `/realms/R/tree/FOLDER` | member, R's key | Lists folders, and files with their pack, size and hash. `?recursive=true` lists every file inside |
| `GET /realms/R/files/PATH` | member, R's key | Downloads, with the headers `x-pack`, `x-sha256` and `x-realm-version` |
| `GET /realms/R/origin/PATH` | member, R's key | Gives the path's origin |

The last four read the active release, or the one in `?version=`, and answer 409 if that isn't kept.

**Pages.** Long lists come in pages. Pass a reply's `next` back as `from`, with a `limit` of up to 10,000. A preview takes those two in its body.

**Fingerprints.** A preview's reply has a fingerprint in its field `preview`. If you send that field with the activation or the restore, you get 409 `stale_preview` once the preview is out of date. A later page of the preview gets the same refusal, so start again from the first.

**Queries.** A query parameter that its route doesn't take gets 400, except at `/login` and `/healthz`. So write a `?` in a path as `%3F`.

**Conditions.** A write to an entry may have `If-None-Match: *`, which asks that the pack has no entry at that path, or `If-Match: *`, which asks that it has one. Other writes ignore both headers. A failed condition gets 412, and any other value gets 400, even the file's `ETag`. So two uploads to an existing path can overwrite each other.

**Ranges.** A download honors `Range` only with an `If-Range` or an `If-Match` that has the file's `ETag`.

## Limits
- A file may have 1 GiB, and a pack 100,000 entries. A member's quota is 200 GiB in 500,000 files.
- A stack may have 256 packs and 200,000 entries, and come to 200,000 paths, served or hidden.
- A realm may have 100 keys.
- A member's 21st session ends their least recently used one.
- A password can't be reset, a dismissed name can't be used again, and nobody can dismiss the first lead.
- A game server can confirm a hidden file's name from its origin.
- A file or an alias can't be put at a path that Windows can't save, such as `nul.png`.
- Names that differ only in Unicode form, or in case beyond A to Z, aren't refused. The name `..;x` is, with `odd_path`.
- Each page of a preview costs about as much as the whole, so use a high `limit`. The exception is a tree with long chains of aliases, where a full page can reach 700 MB.
- A large deletion holds up that artist's uploads, which may get 503.

### Time and memory
These figures are for one realm of 200,000 of the longest paths, on four cores. Trees are kept in memory.

An activation that changes every path takes about 6 s and up to 3 GB, and other writes wait for 3 to 5 s of that. Activating two full packs of aliases takes 8 to 14 s, and has taken 29 s on a busy server with ten releases.

If a pack is edited during an activation that has no fingerprint, other writes also wait while the stack is combined again. After 10 s of that, the activation is refused and changes nothing, so send it again once the edits stop.

| Ten releases that | differ in a few files | share nothing |
|-|-|-|
| The server's memory | 1.1 GB | 4 GB |
| Its data on disk, without uploads | 0.3 GB | 3 to 5 GB, and at times 8 GB |
| A restart | 4 s | 20 to 30 s |
| Another activation | 2 to 3 s | 11 to 18 s, with others writing |
| A restore, and its preview | 0.3 s and 2 s | 0.3 s and 4 s |
| All the changes between two | under 1 s | 1 to 5 s |
| Dropping one | under 1 s | 4 s |
| Deleting the realm | 4 s | 20 s, and 10 s more in the background |

## Where the code is
The modules are in src/, and each begins by saying what it's for. Start at main.stet.

| Subject | Modules |
|-|-|
| Routes | accounts, keys, packs, pack_entries, realms, releases, preview, browse |
| What routes share | requests, paging, queries, refusals, names, paths |
| Stored data and its rules | state, entry, pack_rules, realm_rules, member_rules |
| Combining a stack into a tree | overlay, aliases, clashes, tree, tree_rules |
| Activating and restoring | choices, fingerprints, plans, activation, restoration |
| Keeping releases | history, sheets, sweep |
| Reading a release | listing, origin, tree_changes, catch_up, waiting |
| Proofs that nothing calls | agreement, privacy |

A module's tests are beside it, and share src/helpers.tests. The scripts in test/ and slow/ run the built server, and share test/support/. `stet prove --thorough` checks the proofs, and `stet test --thorough --scripts` runs everything but slow/.

## What's proved, and what's only tested
The proofs trust the library's store and sign-in, and don't rule out a request that panics or runs out of time. They stop short of HTTP, so it's only tested that a route passes on what it was sent, and replies with all that was found. The names in brackets are modules.

### Proved
**Of every stack that's accepted** (tree_rules, aliases, clashes):
- An entry hides only what's in lower packs, and every uploaded file that nothing hides is served from its own pack.
- An alias shows every file that's served at or inside its target, except where a higher pack hides it. Nothing else is served.
- No alias loops or points at nothing, unless a higher pack hides it, and no names clash. Each activation checks these, and the proof is that the checks miss nothing.
- The tree records just what's hidden, and blames a higher entry that does hide it.

**Of every route, including any that's added later** (pack_rules, realm_rules):
- A new release is either its stack's combined tree, or a restore of a kept release in which no names clash.
- Nothing changes what a kept release serves or hides.
- Only a lead changes a realm, and no edit of a pack does.
- Only its owner edits or deletes a pack, and only a lead hands it over.
- A pack in an active stack isn't deleted, a deleted pack leaves no entries, and no new pack has a name that a kept release lists.
- A dropped release's tree stays queued for cleanup until it's gone, unless a kept release shares it.
- Every new file or alias passes the check for names that Windows can't save.

**Of previews, activations and restores** (preview, agreement, activation, history):
- A preview's search finds just the paths whose upload or aliases would change, and paging skips and repeats none.
- Each `before` and `after` agrees with that path's origin, before and after the change.
- If neither the packs nor the realm has changed, an activation gives the same refusal as its preview, or installs the tree that was previewed. So does a restore, even if packs have changed.
- A later page is refused just when an activation or a restore with the first page's fingerprint would be.
- An activation makes a release just when it changes the stack, or what's served or hidden. It drops only the oldest of ten.
- A lead's drop removes just the release that it names, and never the active one.
- Other writers don't wait while a stack is combined, unless one of its packs changes meanwhile.

**Of what a realm's readers are told** (listing, catch_up, origin, waiting, privacy):
- A listing's search finds each served file once, with its pack or as the subfolder that holds it, and finds nothing else.
- The search for changes finds just the paths whose hashes differ between two releases.
- An origin gives just the aliases and hidden entries that its release records.
- Only a member's download with no version names a waiting pack, and it names the highest. Nothing is waiting after an activation, until an edit or a restore.
- Apart from that header, a member's download is the same as a game server's, and unreleased edits make no difference to listings, downloads, origins or changes. No download depends on another realm.

**Of the settings** (main): each request may use at least 5 s of CPU time.

### Checked on every change, but not proved
An edited pack and a new release each get a later version. The record of who added a member names that lead, and never changes.

### Only tested
- A sound stack is accepted, no path is both a file and a folder, and the right entries are blamed. src/model.tests compares random stacks with a slow model.
- A download sends the file that was listed, and a preview has the right kinds of change and totals. A stale fingerprint is refused, and a `next` reads back as it was sent (src/random_previews.tests).
- `?version=` and `?since=` lead to the right releases, and a restore drops only the oldest (src/random_releases.tests).
- Cleanup runs, and frees every file that's no longer needed (src/sweep.tests, src/releases.tests).
- A game server isn't taken for a member, and no other route tells it of other realms or unreleased work (src/privacy.tests). Nothing covers what the server's timing gives away, which also shows in versions and upload times.
- Older data opens, and is served as it was (test/before_*.py).
- The server copes with the size limits, even while others use it (test/largest*.py, slow/).
- Everything else is only tested too. That includes who may read what, members and keys, quotas, queries, conditions, the order of refusals, which names Windows can't save, races and recovery from crashes.
