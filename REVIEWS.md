# Reviews

## 2027-01-08, at a4fab3c
**No bug found.** This review looks where the one below didn't, and that one's gaps are still open.

### What I tried, on the built server
- Freeing storage: 55,000 random uploads and 51,000 releases, with drops, deleted packs and realms, and 1,100 kills. At each check, the disk came to hold just the uploads that a pack held or a kept release served.
- The real quota of 500,000 files: one more, a replacement, a handover and a dropped release. I didn't try the 200 GiB, which is more than this machine has free.
- Full memory, with a restart, a restore and a recovery. Failing disk writes, and SIGTERM, during uploads and activations. Nothing that was acknowledged was lost.
- 199,999 aliases with the longest pack names and folders, activated in six realms at once while others downloaded, listed and uploaded. All of those succeeded.
- An idempotency key that's reused for other bytes or another path. Chunked, compressed, partial and multipart uploads. Missing, repeated and misspelled fields, and deletions with an empty name.
- An upload and a download that take 100 s, 7,000 downloads by up to 700 clients, and a key that's revoked during a download, which ends it in about 30 s.
- Odd names for members, a new password, dismissing oneself, `LEAD_NAME` set to an artist's name, and README.md's examples.

### For the owner to decide
None of these breaks a written rule, but each could hurt a user.
1. **A paged preview can ship a change that no page listed.** With `a`, `b` and `c` served, upload new `b` and `c`, and preview with `limit` 1. Delete `a` between the two pages. They list just `b` and `c`, but activating with the second page's `preview` gets 200 and removes `a`. The first page's gets 409, and the pages' `totals` differ. README.md doesn't say to use the first page's, and a later page can't be tied to it, as a listing's can by `?version=`.
2. **A large preview takes minutes to page through,** since each page costs about as much as the whole. For 200,000 ordinary uploads, it took 142 s at the usual page size, while the same paths took 1.5 s from `/changes`. I don't count it as a bug, since `limit` 10,000 brings it to 18 s. With the aliases above, though, each page took 8 to 11 s at either size.
3. **A query that a route doesn't know is ignored,** although an unknown field in a body gets 400. A download with `?verison=V1` gets the active release, and an activation with `?preview=zz` goes ahead unchecked. A script that doesn't escape the name `b?.png` replaces the file `b`, with 200.
4. **A forgotten password can't be reset.** No route does it, a new `LEAD_PASSWORD` is ignored, and adding a dismissed member's name again gets 409. The member needs a new name, and a handover of each pack.
5. **A large deletion holds up its artist's uploads.** After a pack of 100,000 files was deleted, their next upload waited 14 s. After a dropped release freed 200,000, it got 503 with `Retry-After` at 20 s, and the retry took 11 s. Another member's upload didn't wait.
6. **Two limits aren't in README.md or NOTES.md.** A realm's 101st key gets 409 `too_many_keys`. A member's 21st session ends their least recently used one, so a script that logs in on each run signs them out elsewhere.

### Also seen
- With the aliases above, one activation took 9 to 14 s on an idle server, where README.md says about 6 s.
- While several of those ran at once, `/healthz` got 503 in 3 of 1,013 tries.
- A pack can be handed to a dismissed member, with no warning. A lead can hand it on again.

## 2027-01-08, at 3e76b1c
**No bug found.**

### What I tried, on the built server
- About 74,000 random edits and 34,000 activations and restores, with drops and 600 kills, against a model of my own. It checked listings, downloads, previews, changes and `x-waiting-in`, and that kept releases answer as they did.
- Odd but allowed paths, cursors, an empty file, ranges and repeats. The limits on paths, chains and stacks, and one past each.
- A stranger, another realm's key, a deleted realm's key, and an upload that's cut off or that meets a handover or a dismissal.
- Downloads that race with uploads, activations and drops, including one whose file is freed halfway.
- A pack of 100,000 uploads in four realms, slow/busy.py, and the largest activations while their packs were edited. Those all succeeded, but an edit waited 8 s, which is near the store's limit of 10.
- Older data, a linked data folder, a second server on the same data, a damaged upload (503), and a journal cut short (it starts, and logs the cut).

### For the owner to decide
Each of these follows the written rules, but could hurt a user.
1. **A dismissed lead can keep a way in.** Lead `max` adds the lead `spare`, and is dismissed. He logs in as `spare` and downloads unreleased files. No route lists members, and the log doesn't have that name, so the first lead can't tell whom else to dismiss. Also, nobody can dismiss the first lead: one added by a new `LEAD_NAME` gets 403.
2. **Ten activations push out the last good release,** even if nine change nothing. Delete a file, activate the same stack ten times, and restoring the release that had it gets 422. A script that activates on a timer would do this.
3. **A game server can confirm a hidden file's name.** With `boss/dragon` in the pack `secret`, under a higher pack's remove marker at `boss`, a key that asks for that origin is told the path and both packs. It never gets the bytes.
4. **Names can still collide on a game server's disk.** A stack is accepted with `café` spelled both with U+00E9 and with `e` and U+0301, which macOS takes for one name. So is one with `cafÉ`, `CONIN$` or `nul .png`, as the owner has already chosen.
5. **An upload ignores `If-None-Match: *` and `If-Match`.** With either one failing, it gets 200 and replaces the file, although a download obeys both headers.
6. **An upload can be waiting with no `x-waiting-in`.** With [base, fair] active, delete fair's `town/inn` and upload "pine" at base's. The download is "flags" with no header, as the ticket asks, though the next activation would serve "pine".
7. **Withdrawing a leaked release leaves its restores readable** by game servers, as the owner has already chosen.
8. **A crafted pack can stall an activation.** With 30,000 aliases into a chain of 38 that have long targets, it gets 503 after a minute, with no alias blamed. Other requests go on. The owner has chosen to trust artists.

### Also seen
- A pack's download that races with an upload at its path may get 503 with `Retry-After` (13 times in 220,000). No realm's download did.
- The server library refuses the name `..;x` with 400 `odd_path`, though NOTES.md allows it.

### What's called proved
README.md said more than the claims do in three places, and now says which part is only tested. The program was right in each.
- That a preview leaves nothing out. In a copy whose `preview.compare` dropped every removed path, its claim, those of `of_stack` and the activation's agreement with its preview were still proved.
- That a listing and a download agree. In a copy whose `browse.file_reply` found no file at any path of over 200 bytes, its claim and those in src/privacy.stet were still proved. Nor does a claim say that a listing's or a page of changes' reply has all that was found.
- That a new release drops only the oldest. `rollback.restore` doesn't claim it.
