# Notes

## Rules that must always hold
1. A listing and a download always agree about which pack supplies a path.
2. A removal marker hides only what lies below it in the stack.
3. A stack with a looping or dangling alias, or with names that clash, can't be made active, even by a restore.
4. A preview shows exactly what its activation or restore would change, and its `before` and `after` agree with each path's origin. With the fingerprint from any of its pages, just the changes on those pages are made, or none.
5. Nobody but its owner changes what's in a pack.
6. What a realm serves changes only when a lead changes it, and the realm then gets a new version. An activation that changes nothing costs it no release.
7. A game server is told nothing about other realms, or about edits that are in none of its realm's kept releases.
8. A kept release always gives the same listings, bytes and origins, whatever happens to packs, members or other releases, and restoring it serves just those.
9. Applying the changes between two releases to a copy of the first gives exactly the paths and bytes of the second.
10. The header `x-waiting-in` never changes which bytes a download gets. After an activation, no download from that realm has it until one of its packs is edited or a release is restored.
11. A request with an unknown query parameter or a failed condition changes nothing.
12. Data that an earlier build saved still opens, and each realm serves what it did, at the same version.

## Other rules
README.md explains the terms, and gives the main rules.

### Members
- Only the first lead can dismiss another lead. A dismissed member's packs stay, and the keys and the members that they added go on working.
- Members are listed in byte order of name. A lead from the settings has no `added_by`, nor has a member from older data.
- A file counts once against its uploader's quota while a pack holds it or a kept release serves it. One that a release only hides doesn't count.
- Artists are trusted, so there's no quota on packs or markers. If they fill the memory, artists' edits get 507. A preview or an activation whose aliases keep it busy for a minute gets 503.

### Names and paths
- The name of a pack, a realm or an added member is 1 to 64 lower-case letters, digits, hyphens or underscores.
- A deleted pack's name can't be used again, even by its last owner, while a kept release of any realm lists it.
- A path has up to 255 bytes and 16 parts, with no empty, `.` or `..` part, and no `\`, `:` or ASCII control character. It's looked up byte for byte, so case matters.
- Windows can't save a path if a part ends in a dot or a space, has one of `< > " | ? *`, or up to its first dot is CON, PRN, AUX, NUL, COM1 to COM9 or LPT1 to LPT9, in any case. Only a new file or alias there is refused, with 400 `bad_path`, so an older one is still served, and the other markers and an alias's target may name it.
- Names clash only in the combined tree, so a pack may hold both. Files and folders count, including those that aliases show, and hidden ones don't.

### Stacking
- A pack has one entry at each path, and a new one takes the old one's place. Only a replace marker may have its own pack's entries inside it.
- A stack may be empty, and may have a pack only once. A marker may have nothing to hide.
- A file or an alias inside a folder hides a lower pack's file that has the folder's name.
- The pack that supplies an aliased file is the one that holds its bytes.
- An alias is out of effect if a higher entry is at its path or around it, and then it doesn't matter if it's broken. Its origin says that it's hidden, and the paths inside it have none.
- An alias that's in effect is said to be hidden only at each path where it would have shown a file. A file that's removed from its target has no origin under the alias.
- An alias can't reach the file that it hides, so one that points at its own path loops. So does one that points inside itself, unless a higher pack has an entry at that target or around it. One that leads to a folder around itself loops even if a higher pack removes the inner copy, and so does a chain of more than 40.
- A stack is refused if an alias would give a file a path that's too long or too deep.

### Previews and releases
- A preview's kinds of change are `added`, `removed`, `contents_changed` and `origin_changed`. The last means that the same bytes come from another upload, or through other aliases. A path where only the hidden entries change isn't listed.
- A fingerprint is for one realm and one stack or release. It goes stale when the realm gets a new version, and a stack's also does when one of its packs changes.
- Making a realm and each restore always make a release. An activation makes none if it has the active stack's packs in the same order, and would serve and hide just what the active release does. Uploading the same bytes again is a change, and new bytes in a hidden file aren't. A refusal makes and drops nothing.
- `restored_from` is the version that the lead asked for, even if that was itself a restore, or has since been dropped.
- A request that drops releases frees their quota before it replies. If that takes over 20 s, or the server crashes, the rest is freed in the background.

### Waiting uploads
- A pack is waiting at a path if it's in the active stack and now holds a file at exactly that path. It isn't if the realm serves those bytes there from any pack, or the path's origin shows an entry of that pack as hidden at that path.
- The header comes with a file, a part of one or a 404. A download that asks for a version never has it, even for the active one, but an empty `?version=` asks for none.

### Refusals
- The 400 for an unknown query parameter comes after a 401, and after the 404 or 405 of a route that doesn't exist, but before a 403 and a route's own refusals.
- An edit's conditions come after its other refusals, with their 400 before their 412. But they come before a full quota or disk, or too long a chunked body, which are only found as the file is stored.
- For an activation, a restore or a later page, `stale_preview` comes before any refusal of the stack or the release. `case_clash` comes last.
- A flawed stack gets 422, with up to 100 of the `aliases` to blame. For `case_clash`, `paths` has the first 100 of the clashing files and folders, in byte order.
