# Notes

## Rules that must always hold
1. A listing and a download always agree about which pack supplies a path.
2. A removal marker hides only what lies below it in the stack.
3. A stack with a looping or dangling alias can't be made active, even by a restore.
4. A preview shows exactly what activating that stack, or restoring that release, would change.
5. Nobody but its owner changes what's in a pack.
6. What a realm serves changes only when a world lead changes it, and the realm then gets a new version.
7. A game server is told nothing about edits that are in none of its realm's kept releases, or about other realms.
8. A preview's `before` and `after` agree with that path's origin before and after the activation or restore.
9. A stack with names in one folder that differ only in the case of A to Z can't be made active, even by a restore.
10. Data that an earlier build saved still opens, and each realm serves what it did, at the same version.
11. A kept release always gives the same listings, bytes and origins, whatever happens to packs, members or other releases, and restoring it serves just those.
12. Applying the changes between two releases to a copy of the first gives exactly the paths and bytes of the second.
13. The header `x-waiting-in` never changes which bytes a download gets.
14. Once a lead has activated a stack of packs, no download from that realm has `x-waiting-in` until one of those packs is edited or a release is restored.
15. If a lead reads all of a preview's pages, and activates with any one's `preview`, then just the changes on those pages are made, or the activation is refused.
16. An activation that changes nothing costs the realm no release.
17. A request with an unknown query parameter or a failed condition changes nothing.

## Other rules
- An edit goes live only when a lead activates a stack with its pack.
- A pack is waiting at a path if it's in the active stack and now holds a file at exactly that path, unless the realm serves those bytes there from any pack, or the path's origin shows any entry of that pack as hidden at that path. Markers and deleted entries never count, and aliases aren't followed.
- A member's download names the highest waiting pack in `x-waiting-in`, unless it asks for a version, even the active one. An empty `?version=` asks for none.
- The 400 for an unknown query parameter comes after a 401, and after the 404 or 405 of a route that doesn't exist, but before a 403 and a route's own refusals.
- An edit's 400 for a condition other than `*` comes after its other refusals, and before a 412. Both come before a full quota or disk, or too long a chunked body, which are only found as the file is stored. Other writes, such as deleting a pack, ignore `If-Match` and `If-None-Match`.
- Every member may read every pack. Game servers may not.
- A lead may hand any pack to any member, themselves included.
- Artists are trusted not to exhaust the server, so there's no quota on a member's packs or markers. If they fill the memory, artists' edits get 507. A preview or an activation whose aliases keep it busy for a minute gets 503.
- A path has up to 255 bytes and 16 parts, with no empty, `.` or `..` part, and no `\`, `:` or ASCII control character. Paths are looked up byte for byte, so case matters.
- An upload or an alias gets 400 `bad_path` if Windows can't save its path: a part ends in a dot or a space, has one of `< > " | ? *`, or up to its first dot is CON, PRN, AUX, NUL, COM1 to COM9 or LPT1 to LPT9, in any case. Remove and replace markers and aliases' targets may have such a path. An entry that's already stored at one can be read, served and deleted, but not uploaded again. An alias of its folder shows it too.
- The name of a pack, a realm or an added member is 1 to 64 lower-case letters, digits, hyphens or underscores.
- A pack has one entry at each path, and a new one takes the old one's place. Only a replace marker may have its own pack's entries inside it.
- A file or an alias inside a folder hides a lower pack's file that has the folder's name.
- An origin says that an alias is hidden if a higher entry is at its path or around it, and the paths inside it then have no explanation. Otherwise it's said to be hidden only at each path where it would have shown a file.
- A file that's removed from an alias's target is explained only at its own path, and has no origin under the alias.
- A preview says `origin_changed` if a file keeps its bytes, but they come from another upload or any alias on the way differs. It doesn't list a path where only the hidden entries change.
- A marker that finds nothing to hide is allowed.
- The pack that supplies an aliased file is the one that holds its bytes, and not the one with the alias.
- A broken alias doesn't count if a higher pack hides it. That pack's entry has to be at the alias's path or around it, since one inside it leaves the alias in effect.
- An alias can't reach the file that it hides, so one that points at its own path loops. So does one that points inside itself, unless a higher pack has an entry at that target or around it. One that leads to a folder around itself loops even if a higher pack removes the inner copy, and so does a chain of more than 40.
- A stack is refused if an alias would give a file a path that's too long or too deep.
- Names clash only in the combined tree, so a pack may hold both. Files and folders count, including those that aliases show, and hidden ones don't. Any other refusal comes before `case_clash`.
- A pack can be in a stack only once, and can't be deleted while it's in an active one. An empty stack is allowed.
- Making a realm and each restore make a release, even if no file changes. So does an activation, unless it has the active stack's packs in the same order, and would serve and hide just what the active release does. Uploading the same bytes again is a change, and new bytes in a hidden file aren't. A realm keeps its newest 10, counting the active one. A refusal makes and drops nothing.
- Dropping a release drops just that version. A restore of it, or another activation of the same files, can be read until it's dropped too.
- A restore's preview goes stale only when the realm gets a new version. For an activation and for a later page, `stale_preview` comes before `unknown_release` and any refusal of the stack, and a preview of packs isn't accepted for a release, or the other way round.
- `restored_from` is the version that the lead asked for, even if that was itself a restore, or has since been dropped.
- A deleted pack's name can't be used again, even by its last owner, while a kept release of any realm lists it.
- A file counts once against its uploader's quota while a pack holds it or a kept release serves it. One that a release only hides doesn't count.
- Only the first lead can dismiss another lead. A dismissed member's packs stay, and the keys and the members that they added go on working.
- A request that drops releases frees their quota before it replies. If that takes over 20 s, as it may when a realm of the largest releases is deleted, or if the server crashes, the rest is freed in the background.
