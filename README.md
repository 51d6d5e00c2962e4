# Layered World Asset Packs

An HTTP service that stacks game asset packs into one folder tree for each realm, and explains where each file came from. Artists fill their own packs, a world lead previews and activates a stack, and game servers browse and download the result.

## Run it

    stet build
    LEAD_NAME=lea LEAD_PASSWORD='a long password' tmp/main

Those two settings add the first lead. `HOST` and `PORT` default to 127.0.0.1 and 8080, and `DATA` to the folder data/. In a deployment, put it behind TLS and list its host names in `HOSTS`.

```sh
token=$(curl -s 127.0.0.1:8080/login -d 'name=lea&password=a+long+password' | sed 's/.*"token":"\([^"]*\)".*/\1/')
api() { method=$1 route=$2; shift 2; curl -s -X "$method" "127.0.0.1:8080$route" -H "Authorization: Bearer $token" "$@"; echo; }

api POST /packs --json '{"name": "base"}'
api PUT /packs/base/files/town/inn.txt --data-binary 'plain oak'
api PUT /packs/base/files/town/well.txt --data-binary 'dry'
api POST /packs --json '{"name": "fair"}'
api PUT /packs/fair/files/town/inn.txt --data-binary 'hung with flags'
api PUT /packs/fair/markers/town/well.txt --json '{"kind": "remove"}'
api PUT /packs/fair/markers/camp --json '{"kind": "alias", "target": "town"}'

api POST /realms --json '{"name": "north"}'
api PUT /realms/north/stack --json '{"packs": ["base"]}'
api POST /realms/north/preview --json '{"packs": ["base", "fair"]}'
api PUT /realms/north/stack --json '{"packs": ["base", "fair"]}'

api GET /realms/north/tree/town
api GET /realms/north/files/camp/inn.txt    # hung with flags
api GET /realms/north/origin/camp/inn.txt
```

## How packs stack
A stack is listed from the bottom up, so later packs win. Folders are merged, and exist while a file is served in them. Each entry hides what lower packs have at its path or inside it.

| Entry | What takes their place |
|-|-|
| a file | That file |
| `remove` | Nothing |
| `replace` | A folder with only this pack's entries, and those of higher packs |
| `alias` | The file or folder that the combined tree has at `target`. Higher packs can still override or remove files inside it |

A realm serves its packs **as they were when its stack was made active**. To ship later edits, a lead previews and activates the same stack again.

## Routes
Send a member's token or a game server's key as `Authorization: Bearer …`. Bodies are JSON, apart from files. An error has a code in `error`, and a `message`.

| Route | Who | What |
|-|-|-|
| `POST /login` | anyone | `{name, password}` returns a `token` |
| `POST /logout`, `PUT /me/password` | member | The second takes `{password, new_password}` |
| `POST /members`, `DELETE /members/NAME` | lead | Adds `{name, password, role}` as an `artist` or a `lead`, or dismisses one |
| `POST /packs` | member | `{name}` makes a pack that they own |
| `GET /packs`, `/packs/P`, `/packs/P/entries`, `/packs/P/files/PATH` | member | Reads packs as they are now |
| `PUT /packs/P/files/PATH` | owner | Uploads the body |
| `PUT /packs/P/markers/PATH` | owner | `{kind}`, and a `target` for an alias |
| `DELETE /packs/P/entries/PATH`, `DELETE /packs/P` | owner | Deletes a file or a marker, or the pack |
| `PUT /packs/P/owner` | lead | `{owner}` hands the pack over |
| `POST /realms`, `DELETE /realms/R` | lead | Makes `{name}`, or deletes a realm and its keys |
| `GET /realms`, `/realms/R` | member | Shows active stacks |
| `POST /realms/R/preview` | lead | `{packs}` returns each path that would be `added` or `removed`, or have its `contents_changed` or just its `origin_changed` |
| `PUT /realms/R/stack` | lead | Activates `{packs}`. Add the preview's `preview` field to get 409 if the realm or a pack has changed since |
| `POST`, `GET /realms/R/keys`, `DELETE /realms/R/keys/ID` | lead | `{label, password}` returns a game server's `key`, once |
| `GET /realms/R/tree`, `/realms/R/tree/FOLDER` | member, R's key | Lists folders, and files with their pack, size and hash. `?recursive=true` lists every file inside |
| `GET /realms/R/files/PATH` | member, R's key | Downloads, with the headers `x-pack`, `x-sha256` and `x-realm-version` |
| `GET /realms/R/origin/PATH` | member, R's key | The supplying pack, the aliases on the way, and what's hidden there and by what |

The last three take a listing's `?version=`, and answer 409 if the realm has changed since. Lists and previews come in pages: pass `next` back as `from`, with a `limit` of up to 10,000. A preview takes those in its body. A stack that can't be made active gets 422, with up to 100 of the `aliases` to blame.

A file may have 1 GiB, a pack 100,000 entries, and a member 200 GiB in 500,000 files. A stack may have 256 packs and 200,000 entries, and come to 200,000 paths, served or hidden. Other writes wait during an activation, which took up to 10 s and 2 GB of memory at those limits with the longest paths.

## What's proved, and what's tested
Proved, for every stack:
- A marker or a file hides only what's in lower packs. Every uploaded file that nothing hides is served, from its own pack. Anything else that's served is a copy of a served file, with the same pack (src/overlay.stet, src/tree.stet).
- Combining fails if an alias that's in effect has no file at or inside its target. It also fails if aliases lead back to themselves, each pointing at the next or at a folder that holds it (src/tree.stet, src/aliases.stet). These checks run on every activation, and the proof is that they miss no such alias.
- The list of changes has just the paths that differ. Activating leaves the realm with exactly the combined tree, and other realms' files alone (src/activation.stet).
- Each file in a listing is the same stored row, with the same pack, that a download looks up (src/listing.stet).

Checked on every change as the server runs (src/state.stet): only its owner edits a pack, only a lead hands one over or changes a realm, an edited pack gets a new version, and a pack in use isn't deleted.

Only tested:
- That aliases show all the right files, that loops through the inside of a folder's alias are refused, and that a sound stack is accepted. src/model.tests compares these with a slow model.
- Loading a stack's packs, that a listing leaves nothing out, explanations, paging, stale previews, and all that the routes read and send. src/sessions.tests checks previews, listings and downloads against each other.
- Who may read what, races, and recovery from crashes. test/largest.py and slow/full_packs.sh try the size limits on the built server.

The proofs trust the library's store.
