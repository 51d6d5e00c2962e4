# Layered World Asset Packs

An HTTP service that stacks game asset packs into one folder tree for each realm, and explains where each file came from. Artists fill their own packs, a world lead previews and activates a stack, and game servers browse and download the result. A realm keeps its last ten releases, so a lead can go back and a game server can catch up.

## Run it

    stet build
    LEAD_NAME=lea LEAD_PASSWORD='a long password' tmp/main

Those two settings add the first lead. `HOST` and `PORT` default to 127.0.0.1 and 8080, and `DATA` to the folder data/. In a deployment, put it behind TLS and list its host names in `HOSTS`.

```sh
token=$(curl -s 127.0.0.1:8080/login -d 'name=lea&password=a+long+password' | sed 's/.*"token":"\([^"]*\)".*/\1/')
api() { method=$1 route=$2; shift 2; curl -s -X "$method" "127.0.0.1:8080$route" -H "Authorization: Bearer $token" "$@"; echo; }

api POST /packs --json '{"name": "base"}'
api PUT /packs/base/files/town/inn.txt --data-binary 'plain oak'
api PUT /packs/base/files/town/well.txt --data-binary 'dry'
api POST /packs --json '{"name": "fair"}'
api PUT /packs/fair/files/town/inn.txt --data-binary 'hung with flags'
api PUT /packs/fair/markers/town/well.txt --json '{"kind": "remove"}'
api PUT /packs/fair/markers/camp --json '{"kind": "alias", "target": "town"}'

api POST /realms --json '{"name": "north"}'
api PUT /realms/north/stack --json '{"packs": ["base"]}'
api POST /realms/north/preview --json '{"packs": ["base", "fair"]}'
api PUT /realms/north/stack --json '{"packs": ["base", "fair"]}'

api GET /realms/north/tree/town
api GET /realms/north/files/camp/inn.txt    # hung with flags
api GET /realms/north/origin/camp/inn.txt
```

## Going back, and catching up
Making a realm, activating a stack or restoring a release makes a *release*, named by its version. A realm keeps its newest ten. But activating the active stack again makes none unless a file or an origin would change, and answers with the realm at the same version. Carrying on from above, this takes the fair down again, whatever has been done to the packs since:

```sh
release() { api GET /realms/north/releases | grep -o '"version":"[^"]*' | cut -d '"' -f 4 | sed -n "$1p"; }
fair=$(release 1) plain=$(release 2)

api POST /realms/north/preview --json "{\"release\": \"$plain\"}"
api PUT /realms/north/stack --json "{\"release\": \"$plain\"}"
```

A game server that has a copy of `$fair` then syncs like this, with its own key:

```sh
api GET "/realms/north/changes?since=$fair"
# camp/inn.txt is removed, town/inn.txt has its contents_changed, and town/well.txt is added.
now=$(release 1)    # A game server takes this from that reply's `version`.
api GET "/realms/north/files/town/inn.txt?version=$now"     # plain oak
api GET "/realms/north/files/town/well.txt?version=$now"    # dry
```

1. Read all the pages of changes. Pass the first one's `version` with each later page and each download, so that an activation meanwhile doesn't matter.
2. Delete the `removed` paths, and the folders that they leave empty. That comes first, since a new file may have an old folder's name.
3. Download the other paths, and keep `version` for the next `since`.

If any step gets 409 `stale_version`, one of the two releases has been dropped. List the whole tree with `?recursive=true`, and compare its hashes with the copy's.

Game servers can read every kept release of their realm. So if one leaked a surprise, withdraw it once it's no longer active, along with any other that has the same files:

```sh
api DELETE "/realms/north/releases/$fair"
```

## How packs stack
A stack is listed from the bottom up, so later packs win. Folders are merged, and exist while a file is served in them. Each entry hides what lower packs have at its path or inside it.

| Entry | What takes their place |
|-|-|
| a file | That file |
| `remove` | Nothing |
| `replace` | A folder with only this pack's entries, and those of higher packs |
| `alias` | The file or folder that the combined tree has at `target`. Higher packs can still override or remove files inside it |

A realm serves its packs **as they were when its stack was made active**. To ship later edits, a lead previews and activates the same stack again.

Until then, a member who downloads a path with a newer upload gets the header `x-waiting-in`, along with the old file, a part of it or the 404. It names the highest pack in the active stack that now holds a file at exactly that path, leaving out any whose bytes are already served there, or whose entry the origin shows as hidden there. It doesn't promise that the next activation will serve that file, which is what a preview is for. A download with `?version=` never has it. Nor does a game server's, since it tells of unreleased work.

## Routes
Send a member's token or a game server's key as `Authorization: Bearer …`. Bodies are JSON, apart from files. An error has a code in `error`, and a `message`. A query parameter that its route doesn't take gets 400 `bad_request`, except at `/login` and `/healthz`, so write a path's `?` as `%3F`.

| Route | Who | What |
|-|-|-|
| `POST /login` | anyone | `{name, password}` returns a `token` |
| `POST /logout`, `PUT /me/password` | member | The second takes `{password, new_password}` |
| `POST /members`, `DELETE /members/NAME` | lead | Adds `{name, password, role}` as an `artist` or a `lead`, or dismisses one |
| `GET /members` | lead | In byte order of name, with each one's `name`, `role`, `dismissed` and `added_by`. A lead from the settings has no `added_by`, nor has a member from older data |
| `POST /packs` | member | `{name}` makes a pack that they own |
| `GET /packs`, `/packs/P`, `/packs/P/entries`, `/packs/P/files/PATH` | member | Reads packs as they are now |
| `PUT /packs/P/files/PATH` | owner | Uploads the body. Neither a file nor an alias can be put at a path that Windows can't save, such as `nul.png` |
| `PUT /packs/P/markers/PATH` | owner | `{kind}`, and a `target` for an alias |
| `DELETE /packs/P/entries/PATH`, `DELETE /packs/P` | owner | Deletes a file or a marker, or the pack |
| `PUT /packs/P/owner` | lead | `{owner}` hands the pack over |
| `POST /realms`, `DELETE /realms/R` | lead | Makes `{name}`, or deletes a realm, its releases and its keys |
| `GET /realms`, `/realms/R` | member | Shows active stacks |
| `POST /realms/R/preview` | lead | `{packs}` or `{release}` returns each path that would be `added` or `removed`, or have its `contents_changed` or just its `origin_changed`. Its `before` and `after` have the file, with its origin's `uploaded_at` and `aliases` |
| `PUT /realms/R/stack` | lead | Activates `{packs}`, or restores `{release}`. Add the preview's `preview` field to get 409 if the realm has a new version since, or one of those `packs` has changed |
| `GET /realms/R/releases` | member | Newest first, with each one's `version`, `packs`, `files`, `made_at`, `made_by` and any `restored_from` |
| `DELETE /realms/R/releases/VERSION` | lead | Drops a release, unless it's the active one |
| `POST`, `GET /realms/R/keys`, `DELETE /realms/R/keys/ID` | lead | `{label, password}` returns a game server's `key`, once. The list has each one's `creator_name` and `creator_dismissed` |
| `GET /realms/R/changes?since=VERSION` | member, R's key | Each path that's been `added` or `removed`, or had its `contents_changed`, with its `file` unless it's removed |
| `GET /realms/R/tree`, `/realms/R/tree/FOLDER` | member, R's key | Lists folders, and files with their pack, size and hash. `?recursive=true` lists every file inside |
| `GET /realms/R/files/PATH` | member, R's key | Downloads, with the headers `x-pack`, `x-sha256` and `x-realm-version`. A member may also get `x-waiting-in` |
| `GET /realms/R/origin/PATH` | member, R's key | The supplying pack, the aliases on the way, and what's hidden there and by what |

The last four read the active release, or the one in `?version=`, and answer 409 if that isn't kept. Lists, changes and previews come in pages: pass `next` back as `from`, with a `limit` of up to 10,000. A preview takes those in its body. Its `next` belongs to it, and gets 409 `stale_preview` whenever activating with the first page's `preview` would, so start again from the first page. A stack that can't be made active gets 422, with up to 100 of the `aliases` to blame. If one of its folders has names that differ only in the case of A to Z, the code is `case_clash`, and `paths` has the first 100 of those files and folders, in byte order.

A download's `Range` is honored only with an `If-Range` or an `If-Match` that has the file's `ETag`. Otherwise the whole file is sent.

An upload, a marker and the deletion of an entry obey `If-None-Match: *` and `If-Match: *`, and get 412 `precondition_failed` if one fails. The first asks that the pack has no entry at exactly that path, not even a marker, and the second that it has one. Any other value gets 400, even the file's own `ETag`, since the server library makes that tag and an edit has no way to know it. So two uploads to an existing path can overwrite each other.

A file may have 1 GiB, a pack 100,000 entries, and a member 200 GiB in 500,000 files. A stack may have 256 packs and 200,000 entries, and come to 200,000 paths, served or hidden. At those limits, with the longest paths, an activation that changes every path takes about 6 s and up to 3 GB of memory, and other writes wait for 3 to 5 s of that. With full packs, a full history and every core busy, it took up to 29 s. If it has no `preview` and one of its packs is edited meanwhile, they also wait while it combines the packs again. One that keeps them waiting for 10 s is refused and changes nothing, so send it again once the edits stop. The largest page of a preview, with 10,000 of the longest paths behind 40 aliases each, is 700 MB, so ask for a lower `limit` if chains are long.

## What a full history costs
Trees are kept in memory. A release shares the rows of the last tree that was stored whole, until a tenth of its paths differ from that, and a restore copies no rows (src/sheets.stet). These figures are for one realm of 200,000 of the longest paths, on four cores.

| Ten releases that | differ in a few files | share nothing |
|-|-|-|
| The server's memory | 1.1 GB | 4 GB |
| Its journal | 0.3 GB | 3 to 5 GB, and 8 GB while it's rewritten |
| A restart | 4 s | 20 to 30 s |
| Another activation | 2 to 3 s | 11 to 18 s, with others writing |
| A restore, and its preview | 0.3 s and 2 s | 0.3 s and 4 s |
| All the changes between two | under 1 s | 1 to 5 s |
| Dropping one | under 1 s | 4 s |
| Deleting the realm | 4 s | 20 s, and 10 s more in the background |

Dropped rows are removed in small batches, so other writers don't wait for that (src/sweep.stet). Each upload is stored once, and counts against its uploader's quota until no pack holds it and no kept release serves it. So ten releases that each replace every file need ten times the storage and the quota.

Data from any earlier build opens as it is. Take a backup first, since that build can't open it afterward.

## What's proved, and what's tested
The proofs trust the library's store and its sign-in. They're about calls that return, so they don't rule out a request that panics or runs out of time. They stop short of HTTP: that a route passes on what it was sent, and sends what it was given, is only tested.

**Proved of every stack that combines** (src/tree_rules.stet has the terms). An alias is *in effect* unless a higher pack has an entry at its path or around it.
- A marker or a file hides only what's in lower packs. Every uploaded file that nothing hides is served, from its own pack.
- An alias that's in effect shows every file that's served at or inside its target, except where a higher pack hides it. Nothing else is served, and each aliased file has the bytes and the pack of an upload that's served at its own path.
- No alias that's in effect dangles or loops, even through the inside of a folder's alias (src/aliases.stet). These checks run on every activation, and the proof is that they miss no such alias.
- No folder, nor the top, holds two files or folders whose names differ only in the case of A to Z. This check also runs on every activation, and the proof is that it finds all such names and no others (src/clashes.stet).
- The tree notes every hidden file, every alias that's out of effect and every path where an alias loses, and nothing else. Each note blames a higher entry that does hide it.

**Proved of every route,** including any that's added later (src/pack_rules.stet, src/realm_rules.stet):
- A new release serves just the combined tree of its stack's packs, as they were stored then and in the stack's order. Or else it's a restore, with the stack and the tree of a kept release in which no names clash. Unless it's a restore, it differs from the release that was active, in its stack or in what it serves or hides.
- Nothing changes the files that a kept release serves, or the entries that it notes as hidden.
- Only a lead makes or deletes a realm, or changes its releases. No edit of a pack changes a realm, even if a lead makes it.
- Only its owner edits or deletes a pack, and only a lead hands one over. A pack in an active stack isn't deleted, a deleted pack leaves no entries behind, and no new pack has a name that a kept release lists.
- A dropped release's tree stays queued for cleanup until it's gone, unless a kept release shares it. That the cleanup runs, and frees every file that's no longer needed, is only tested.
- Every new file or alias passes the check for names that Windows can't save. That the check refuses just the names in NOTES.md is only tested.

All but the first are also checked on every change as the server runs.

**Proved of the searches behind previews, listings and changes.** That a reply then includes all that its search found is only tested.
- A preview's search finds just the paths whose upload or alias would change, and those that an alias leads to such a path. Paging skips and repeats none (src/activation.stet, src/preview.stet).
- A listing's search finds every served file in the folder once, either with its pack or as the subfolder that holds it, and finds nothing else (src/listing.stet). That a download then sends the listed file is only tested.
- The search for a page of changes finds, in order, just the paths in its range whose hashes differ between the two releases. So applying those to the first gives the second's paths and hashes in that range (src/catch_up.stet).

**Proved of activations and restores:**
- If neither the stored packs nor the realm has changed, an activation accepts just the stacks that its preview does, and gives the same refusal for the others. It installs the tree that was previewed (src/agreement.stet).
- A later page has the `preview` that its `from` holds, and so does its `next` (src/preview.stet). It's refused just when activating or restoring with that `preview` would be, and in the same way (src/agreement.stet). That a `next` reads back as it was sent is only tested.
- A restore agrees with its preview in the same way as an activation, if nothing but packs has changed in between (src/agreement.stet). A kept release is fit to restore unless its names clash (src/restoration.stet).
- For each path that a preview lists, `before` has the file, the upload time and the aliases that the path's origin gives now, and `after` has those that it gives once the realm serves the previewed tree (src/preview.stet).
- An activation with the active stack's packs, whose tree serves and hides just what the active release does, changes no realm, pack or tree. Any other makes a release, and drops none but the oldest of ten (src/activation.stet). That a restore drops no other is only tested. A withdrawal drops just the release that it names, and never the active one (src/history.stet).
- Other writers never wait while a stack is combined, unless one of its packs changes during the activation (src/realms.stet, src/agreement.stet).

**Proved of what a realm's readers are told:**
- An origin gives the aliases that its release records from the path to the upload, and just the hidden entries that it records on the way (src/origin.stet).
- A member's download with no version names the highest waiting pack, if there is one, and no other download names any (src/browse.stet, src/waiting.stet). That a key isn't taken for a member is only tested.
- After an activation, nothing is waiting until one of its packs is edited or a release is restored (src/waiting.stet).
- Apart from `x-waiting-in`, a member's download is the same as a game server's (src/privacy.stet).
- That header aside, unreleased edits make no difference to a realm's listings, downloads, origins or changes, or to whether a path or a version is found. No download depends on another realm (src/privacy.stet).

**Proved of the settings:** the server starts with a CPU limit of at least 5 s a request (src/main.stet). That this lets a small write succeed during the largest activation is only tested, by slow/busy.py.

**Checked on every change, but not proved:** a pack whose entries change, and a realm whose active release changes, get a later version. A note of who added a member names the lead who made it, and never changes (src/member_rules.stet).

**Only tested:**
- That a sound stack is accepted, that no path is both a file and a folder, which aliases a refusal blames, which refusal comes first, the order and the limit of a clash's `paths`, the limit of 40 on a chain, and which entry an origin blames if several hide a path. src/model.tests compares random stacks with a slow model.
- A preview's kinds of change and totals, the order of hidden entries, and that an out-of-date preview or a dropped version is refused. src/random_previews.tests checks previews, listings, downloads and origins against each other and that model. It also reads previews in pages while others edit, and checks that accepting any page makes just the changes that were listed, or none.
- That `?version=` and `?since=` lead to the right releases, the kinds in a page of changes, and what the list of releases says. src/random_releases.tests edits, restores and drops at random, and checks that each kept release answers as it did, and that a game server can catch up to it.
- That a game server learns nothing of other realms from a listing, an origin or a page of changes, and nothing unreleased or withdrawn from any other route. src/privacy.tests compares all that it's sent with a secret and without. Neither that nor the proof covers how long the server takes, which also shows in a version and in `uploaded_at`.
- That older data opens and is served as it was, even with names that would now be refused (test/before_name_checks.py, test/before_releases.py, test/before_added_by.py).
- That an unknown query parameter or a failed condition is refused, and changes nothing. One check covers every route's query, so list a new parameter in src/queries.stet. src/queries.tests tries each route, and src/pack_entries.tests tries each edit under each pair of conditions.
- Who may read what, who may manage members and keys, who made each key, that the list of members is complete and says who added each, quotas, the limit of 256 packs, races, and recovery from crashes. test/largest.py, test/largest_history.py and slow/full_packs.sh try the size limits on the built server, slow/busy.py tries them while others use it, and slow/full_history.py with ten releases that share nothing.
