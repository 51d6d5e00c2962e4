# Reviews

## 2027-01-08, at 3e76b1c
**No bug found.**

### What I tried, on the built server
- About 74,000 random edits and 34,000 activations and restores, with drops and 600 kills, against a model of my own. It checked listings, downloads, previews, changes and `x-waiting-in`, and that kept releases answer as they did.
- Odd but allowed paths, cursors, an empty file, ranges and repeats. The limits on paths, chains and stacks, and one past each.
- A stranger, another realm's key, a deleted realm's key, and an upload that's cut off or that meets a handover or a dismissal.
- Downloads that race with uploads, activations and drops, including one whose file is freed halfway.
- A pack of 100,000 uploads in four realms, slow/busy.py, and the largest activations while their packs were edited. Those all succeeded, but an edit waited 8 s, which is near the store's limit of 10.
- Older data, a linked data folder, a second server on the same data, a damaged upload (503), and a journal cut short (it starts, and logs the cut).

### For the owner to decide
Each of these follows the written rules, but could hurt a user.
1. **A dismissed lead can keep a way in.** Lead `max` adds the lead `spare`, and is dismissed. He logs in as `spare` and downloads unreleased files. No route lists members, and the log doesn't have that name, so the first lead can't tell whom else to dismiss. Also, nobody can dismiss the first lead: one added by a new `LEAD_NAME` gets 403.
2. **Ten activations push out the last good release,** even if nine change nothing. Delete a file, activate the same stack ten times, and restoring the release that had it gets 422. A script that activates on a timer would do this.
3. **A game server can confirm a hidden file's name.** With `boss/dragon` in the pack `secret`, under a higher pack's remove marker at `boss`, a key that asks for that origin is told the path and both packs. It never gets the bytes.
4. **Names can still collide on a game server's disk.** A stack is accepted with `café` spelled both with U+00E9 and with `e` and U+0301, which macOS takes for one name. So is one with `cafÉ`, `CONIN$` or `nul .png`, as the owner has already chosen.
5. **An upload ignores `If-None-Match: *` and `If-Match`.** With either one failing, it gets 200 and replaces the file, although a download obeys both headers.
6. **An upload can be waiting with no `x-waiting-in`.** With [base, fair] active, delete fair's `town/inn` and upload "pine" at base's. The download is "flags" with no header, as the ticket asks, though the next activation would serve "pine".
7. **Withdrawing a leaked release leaves its restores readable** by game servers, as the owner has already chosen.
8. **A crafted pack can stall an activation.** With 30,000 aliases into a chain of 38 that have long targets, it gets 503 after a minute, with no alias blamed. Other requests go on. The owner has chosen to trust artists.

### Also seen
- A pack's download that races with an upload at its path may get 503 with `Retry-After` (13 times in 220,000). No realm's download did.
- The server library refuses the name `..;x` with 400 `odd_path`, though NOTES.md allows it.

### What's called proved
README.md said more than the claims do in three places, and now says which part is only tested. The program was right in each.
- That a preview leaves nothing out. In a copy whose `preview.compare` dropped every removed path, its claim, those of `of_stack` and the activation's agreement with its preview were still proved.
- That a listing and a download agree. In a copy whose `browse.file_reply` found no file at any path of over 200 bytes, its claim and those in src/privacy.stet were still proved. Nor does a claim say that a listing's or a page of changes' reply has all that was found.
- That a new release drops only the oldest. `rollback.restore` doesn't claim it.
