# Notes

## Open questions
- **What is "sharing lost"?** Here it's the blocks that a move turned from one copy into two: they
  were sent, a moved volume uses them, and so does a volume that stayed. A block that the
  destination already had isn't counted, since it takes no new space.
- **What is deleted?** Both single blocks of a volume (a discard) and whole volumes.
- **May a write wait?** Here it may, while its volume is handed over at the end of a move. If the
  network fails just then, it waits until the two nodes can talk again.
- **Do nodes crash?** The spec names only message faults, so they don't. A node can be cut off for a
  while, but it keeps its memory, and it never lies.

## Rules that must always hold
1. A block that a destination says it has stays pinned there until the move finishes or is canceled.
2. Predicted savings count only blocks that no remaining volume uses.
3. Once moves settle, every reference count equals the actual number of references, and no pin or
   unused block is left behind.
4. No data is lost: each volume ends up on exactly one node, with every change that was
   acknowledged, and a deleted volume never comes back.
5. A block is sent only after the destination has said that it lacks it.
6. No node holds more than its capacity, and a move never fills its destination.
