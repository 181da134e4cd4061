# Notes

## Rules that must always hold
1. A block that a destination says it has stays pinned there until the move finishes or is canceled,
   on a full node too.
2. Predicted savings count only blocks that no remaining volume uses.
3. Once moves settle, every reference count equals the actual number of references, and no pin or
   unused block is left behind.
4. No data is lost: each volume ends up on exactly one node, with every change that was
   acknowledged, and a deleted volume never comes back.
5. A block is sent only after the destination has said that it lacks it.
6. No node holds more than its capacity. A move never makes its destination full, never adds a block
   to a full one, and never takes room that's reserved for another.
7. Once moves settle, a move's space freed is exactly the blocks that left its source because of it,
   and no freeing is counted twice.
8. Two volumes that are kept apart are never on one node at any moment, however messages are lost,
   repeated or delayed.
9. A volume that has to stay never moves, and no move takes only some of a joined set's remaining
   volumes.
10. A move that a rule cancels leaves no pin or reserved room behind, and afterward keeps no volume
    off that node.
11. From the `--stop-at` tick on, no move starts and no block is sent.
12. Everything before that tick happens exactly as it would without the option.
13. Every move, when it's planned, frees something, and at least `--min-yield` percent of what it
    sends.
14. A move is reported as running out of room only if its destination lacked room for its
    reservation or its blocks.
15. A move that its destination committed by the `--stop-at` tick finishes, however late its source
    hears so.

## Other rules
These are the ones that neither SPEC.md nor README.md gives.

### Moves
- A node makes one move at a time, but can receive several. It starts one only while it's at or
  above `--full`, so it may stop short of `--target`. Once it has started, it goes through with its
  choice, even a last resort, though deletions may have taken it below `--full`.
- In every search, the best destination is the one that lets most of the needed space be freed. Ties
  go to fewer blocks sent, then to more room, and then to the first name.
- Reserved room holds off other moves, but not clients. A move that writes have made larger than its
  reservation may use room that no other has reserved, and is canceled if that isn't enough. On a
  full destination, one new block is enough to cancel it.
- Two moves to one node may both send the same block, and both copies count as bytes sent. A
  canceled move's blocks are dropped, unless a later move has pinned them by then. Those count as
  blocks that the destination already had.
- A source gives up on a peer after eight unanswered requests in a row, but repeats a commit or a
  cancel until it's answered. Pins never expire.
- From the `--stop-at` tick on, a source sends only cancels, even in place of repeating a commit.
  Running out of time comes before a timeout or a deletion that it would have noticed at that tick.

### Placement rules
- A source weighs a joined set as one volume.
- For `apart`, a moving volume counts on its source until that has dropped its copy, and on its
  destination until the move ends there, even if it's deleted meanwhile.
- A move that clashes at its destination is canceled as breaking a placement rule, even if it also
  lacks room. If all eight refusals are lost, the destination "stopped answering".
- Rules are checked in the file's order, but after its other lines, so a mistake in one of those is
  reported first.

### The simulated cluster
- Clients write blocks, and delete both single blocks (a discard) and whole volumes. They make fewer
  changes or deletions than were asked for if they run out of volumes.
- Nodes don't crash. One can be cut off for a while, but it keeps its memory, and it never lies. A
  write to a volume that's being handed over waits for as long as that handover is cut off.
- Faults stop after `--ticks`. Clients finish the changes that they've queued, and then the full
  nodes' turns go on until none can free any more, or time runs out.
- An identifier stands for its block's contents, and two different blocks never have the same one.
  Newly written blocks have negative identifiers.
- On the wire, an identifier counts as 32 bytes and a header as 64. Volumes' names and clients'
  messages aren't counted in the bytes sent.
- A volume's name is unique in the whole cluster.
- Percentages in the report are rounded down.
