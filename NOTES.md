# Notes

## Open questions
- **What is "sharing lost"?** Here it's the blocks that a move turned from one copy into two: they
  were sent, a moved volume uses them, and so does a volume that stayed. A block that the
  destination already had isn't counted, since it takes no new space.
- **What is deleted?** Both single blocks of a volume (a discard) and whole volumes.
- **May a write wait?** Here it may, while its volume is handed over at the end of a move. If the
  network fails just then, it waits until the two nodes can talk again.
- **Do nodes crash?** The spec names only message faults, so they don't. A node can be cut off for a
  while, but it keeps its memory, and it never lies.
- **Should a node above `--target` take new blocks?** Here it doesn't, and a full one takes no volume
  at all. So a node at 95% stays full beside a large one at 70%, and so do two full nodes that hold
  the same blocks. The alternative is to offer room up to `--full`, and let a full node take a move
  that sends nothing.
- **Should two moves to one node avoid sending the same block?** Here they don't, if both ask before
  either has sent it, and both copies count as bytes sent. The alternative is to make one wait.

## Rules that must always hold
1. A block that a destination says it has stays pinned there until the move finishes or is canceled.
2. Predicted savings count only blocks that no remaining volume uses.
3. Once moves settle, every reference count equals the actual number of references, and no pin or
   unused block is left behind.
4. No data is lost: each volume ends up on exactly one node, with every change that was
   acknowledged, and a deleted volume never comes back.
5. A block is sent only after the destination has said that it lacks it.
6. No node holds more than its capacity, and a move never fills its destination.
7. Once moves settle, a move's space freed is exactly the blocks that left its source because of it,
   and no freeing is counted twice.

## Other rules
- A node makes one move at a time, but can receive several. It starts one only while it's at or above
  `--full`, so it may stop short of `--target`.
- A full node turns every new move away, even one whose blocks it already has.
- No move is planned that frees nothing, or less than `--min-yield` percent of what it sends. A node
  that stays full is marked in the report, and the exit code is still 0.
- The best destination is the one that lets most of the needed space be freed. Ties go to fewer
  blocks sent, then to more room, and then to the first name.
- A source gives up on a peer after eight unanswered requests in a row, but repeats a commit or a
  cancel until it's answered. Pins never expire.
- A canceled move's blocks are dropped, unless a later move has pinned them by then. Those count as
  blocks that the destination already had.
- Reserved room holds off other moves, but not clients. A move that outgrows its reservation may use
  room that no other has reserved, and is canceled if that isn't enough.
- A write is refused only if it needs a new block on a node that's at its capacity.
- Faults stop after `--ticks`. Clients finish the changes that they've queued, and then the full
  nodes take turns until none can free any more. `plan` is only that last stage.
- Clients make fewer changes or deletions than were asked for if they run out of volumes.
- An identifier stands for its block's contents, and two different blocks never have the same one.
  Newly written blocks have negative identifiers. On the wire, an identifier counts as 32 bytes and a
  header as 64, and clients' messages aren't counted in the bytes sent.
- A volume's name is unique in the whole cluster. Percentages in the report are rounded down.
