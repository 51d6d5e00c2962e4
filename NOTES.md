# Notes

## Open questions
- **When does an artist's edit reach a realm?** SPEC.md doesn't say. Here a realm serves its packs as they were when its stack was made active, and later edits wait until a lead activates it again. So an artist can't break a live alias, or ship half of an upload.
- **Does a broken alias count if a higher pack hides it?** Here it doesn't, since it isn't in the combined tree. A lead can then get past one with a small pack on top.
- **May one artist read another's pack?** Here they may, since they need to know what they override. Game servers may not.

## Rules that must always hold
1. A listing and a download always agree about which pack supplies a path.
2. A removal marker hides only what lies below it in the stack.
3. A stack with a looping or dangling alias can't be made active.
4. A preview shows exactly what activating that stack would change.
5. Nobody but its owner changes what's in a pack.
6. What a realm serves changes only when a world lead changes it.
