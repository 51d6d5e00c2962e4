# Layered World Asset Packs

An HTTP service that stacks game asset packs into one folder tree for each realm, and explains where each file came from. Artists fill their own packs, a world lead previews and activates a stack, and game servers browse and download the result.

## Run it

    stet build
    LEAD_NAME=lea LEAD_PASSWORD='a long password' tmp/main

Those two settings add the first lead. `HOST` and `PORT` default to 127.0.0.1 and 8080, and `DATA` to the folder data/. In a deployment, put it behind TLS and list its host names in `HOSTS`.

```sh
token=$(curl -s 127.0.0.1:8080/login -d 'name=lea&password=a+long+password' | sed 's/.*"token":"\([^"]*\)".*/\1/')
api() { method=$1 route=$2; shift 2; curl -s -X "$method" "127.0.0.1:8080$route" -H "Authorization: Bearer $token" "$@"; echo; }

api POST /packs --json '{"name": "base"}'
api PUT /packs/base/files/town/inn.txt --data-binary 'plain oak'
api PUT /packs/base/files/town/well.txt --data-binary 'dry'
api POST /packs --json '{"name": "fair"}'
api PUT /packs/fair/files/town/inn.txt --data-binary 'hung with flags'
api PUT /packs/fair/markers/town/well.txt --json '{"kind": "remove"}'
api PUT /packs/fair/markers/camp --json '{"kind": "alias", "target": "town"}'

api POST /realms --json '{"name": "north"}'
api PUT /realms/north/stack --json '{"packs": ["base"]}'
api POST /realms/north/preview --json '{"packs": ["base", "fair"]}'
api PUT /realms/north/stack --json '{"packs": ["base", "fair"]}'

api GET /realms/north/tree/town
api GET /realms/north/files/camp/inn.txt    # hung with flags
api GET /realms/north/origin/camp/inn.txt
```

## How packs stack
A stack is listed from the bottom up, so later packs win. Folders are merged, and exist while a file is served in them. Each entry hides what lower packs have at its path or inside it.

| Entry | What takes their place |
|-|-|
| a file | That file |
| `remove` | Nothing |
| `replace` | A folder with only this pack's entries, and those of higher packs |
| `alias` | The file or folder that the combined tree has at `target`. Higher packs can still override or remove files inside it |

A realm serves its packs **as they were when its stack was made active**. To ship later edits, a lead previews and activates the same stack again.

## Routes
Send a member's token or a game server's key as `Authorization: Bearer …`. Bodies are JSON, apart from files. An error has a code in `error`, and a `message`.

| Route | Who | What |
|-|-|-|
| `POST /login` | anyone | `{name, password}` returns a `token` |
| `POST /logout`, `PUT /me/password` | member | The second takes `{password, new_password}` |
| `POST /members`, `DELETE /members/NAME` | lead | Adds `{name, password, role}` as an `artist` or a `lead`, or dismisses one |
| `POST /packs` | member | `{name}` makes a pack that they own |
| `GET /packs`, `/packs/P`, `/packs/P/entries`, `/packs/P/files/PATH` | member | Reads packs as they are now |
| `PUT /packs/P/files/PATH` | owner | Uploads the body. Neither a file nor an alias can be put at a path that Windows can't save, such as `nul.png` |
| `PUT /packs/P/markers/PATH` | owner | `{kind}`, and a `target` for an alias |
| `DELETE /packs/P/entries/PATH`, `DELETE /packs/P` | owner | Deletes a file or a marker, or the pack |
| `PUT /packs/P/owner` | lead | `{owner}` hands the pack over |
| `POST /realms`, `DELETE /realms/R` | lead | Makes `{name}`, or deletes a realm and its keys |
| `GET /realms`, `/realms/R` | member | Shows active stacks |
| `POST /realms/R/preview` | lead | `{packs}` returns each path that would be `added` or `removed`, or have its `contents_changed` or just its `origin_changed`. Its `before` and `after` have the file, with its origin's `uploaded_at` and `aliases` |
| `PUT /realms/R/stack` | lead | Activates `{packs}`. Add the preview's `preview` field to get 409 if the realm or a pack has changed since |
| `POST`, `GET /realms/R/keys`, `DELETE /realms/R/keys/ID` | lead | `{label, password}` returns a game server's `key`, once. The list has each one's `creator_name` and `creator_dismissed` |
| `GET /realms/R/tree`, `/realms/R/tree/FOLDER` | member, R's key | Lists folders, and files with their pack, size and hash. `?recursive=true` lists every file inside |
| `GET /realms/R/files/PATH` | member, R's key | Downloads, with the headers `x-pack`, `x-sha256` and `x-realm-version` |
| `GET /realms/R/origin/PATH` | member, R's key | The supplying pack, the aliases on the way, and what's hidden there and by what |

The last three take a listing's `?version=`, and answer 409 if the realm has changed since. Lists and previews come in pages: pass `next` back as `from`, with a `limit` of up to 10,000. A preview takes those in its body. A stack that can't be made active gets 422, with up to 100 of the `aliases` to blame. If one of its folders has names that differ only in the case of A to Z, the code is `case_clash`, and `paths` has the first 100 of those files and folders, in byte order.

A download's `Range` is honored only with a matching `If-Range`, which is the file's `ETag`. Otherwise the whole file is sent.

A file may have 1 GiB, a pack 100,000 entries, and a member 200 GiB in 500,000 files. A stack may have 256 packs and 200,000 entries, and come to 200,000 paths, served or hidden. At those limits, with the longest paths, an activation took 4 to 19 s and about 3 GB of memory on a busy server, and other writes waited for about half of that time. If it has no `preview` and one of its packs is edited meanwhile, they also wait while it combines the packs again. One that keeps them waiting for 10 s is refused and changes nothing, so send it again once the edits stop. Swapping two full packs for two others can reach that limit when every core is busy. The largest page of a preview, with 10,000 of the longest paths behind 40 aliases each, is 700 MB, so ask for a lower `limit` if chains are long.

## What's proved, and what's tested
The proofs trust the library's store and its sign-in. They're about calls that return, so they don't rule out a request that panics or runs out of time. They stop short of HTTP: that a route passes on what it was sent, and sends what it was given, is only tested.

**Proved of every stack that combines** (src/tree_rules.stet has the terms). An alias is *in effect* unless a higher pack has an entry at its path or around it.
- A marker or a file hides only what's in lower packs. Every uploaded file that nothing hides is served, from its own pack.
- An alias that's in effect shows every file that's served at or inside its target, except where a higher pack hides it. Nothing else is served, and each aliased file has the bytes and the pack of an upload that's served at its own path.
- No alias that's in effect dangles or loops, even through the inside of a folder's alias (src/aliases.stet). These checks run on every activation, and the proof is that they miss no such alias.
- No folder, nor the top, holds two files or folders whose names differ only in the case of A to Z. This check also runs on every activation, and the proof is that it finds all such names and no others (src/clashes.stet).
- The tree notes every hidden file, every alias that's out of effect and every path where an alias loses, and nothing else. Each note blames a higher entry that does hide it.

**Proved of every route,** including any that's added later (src/state.stet):
- A realm that's made or changed serves just the combined tree of its stack's packs, as they were stored then and in the stack's order.
- Only a lead changes a realm, and no change to a pack touches one, even a lead's.
- Only its owner edits a pack, and only a lead hands one over. A pack in use isn't deleted, and a deleted pack or realm leaves no rows behind.
- No file or alias is put at a path that `paths.why_unsavable` objects to. That it objects to just the names that NOTES.md lists is only tested.

The last three are also checked on every change as the server runs.

**Proved of the functions that routes get their answers from:**
- A preview lists just the paths whose upload or first alias would change, and those that an alias takes to a listed path. Its pages have each one once (src/activation.stet, src/preview.stet).
- If neither the stored packs nor the realm has changed, an activation accepts just the stacks that its preview does, and gives the same refusal for the others. It installs the tree that was previewed (src/agreement.stet).
- An activation's write, which other writers wait for, combines nothing unless one of the stack's packs has changed since it was tried (src/realms.stet, src/agreement.stet).
- A change's `before` has the file, the upload time and the aliases that its path's origin gives now, and its `after` has those that it gives once the realm serves the previewed tree (src/preview.stet).
- A listing's pages show every served file once, as the row that a download looks up or as the folder that holds it, and show nothing else (src/listing.stet).
- An origin gives the aliases that its realm records from the path to the upload, and just the hidden entries that it records on the way (src/origin.stet).
- No listing, download, origin or refusal from src/browse.stet depends on the packs as they are now, and no download depends on another realm (src/privacy.stet).

**Proved of the settings:** the server starts with a CPU limit of at least 5 s a request (src/main.stet). That this lets a small write succeed during the largest activation is only tested, by slow/busy.py.

**Checked on every change, but not proved:** a pack whose entries change, and a realm that changes at all, get a later version (src/state.stet).

**Only tested:**
- That a sound stack is accepted, that no path is both a file and a folder, which aliases a refusal blames, which refusal comes first, the order and the limit of a clash's `paths`, the limit of 40 on a chain, and which entry an origin blames if several hide a path. src/model.tests compares random stacks with a slow model.
- A preview's kinds of change and totals, the order of hidden entries, and that an out-of-date preview or `?version=` is refused. src/sessions.tests checks previews, listings, downloads and origins against each other and that model.
- That a game server learns nothing of other realms from a listing or an origin, and nothing unreleased from any other route. src/privacy.tests compares all that it's sent with a secret and without. Neither that nor the proof covers how long the server takes, which also shows in a version and in `uploaded_at`.
- That older data opens and is served as it was, even with names that would now be refused (test/old_data.py).
- Who may read what, who made each key, quotas, the limit of 256 packs, races, and recovery from crashes. test/largest.py and slow/full_packs.sh try the size limits on the built server, and slow/busy.py tries them while others use it.
