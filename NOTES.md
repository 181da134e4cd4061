# Notes

## Open questions
None.

## Rules that must always hold
1. A block that a destination says it has stays pinned there until the move finishes or is canceled,
   on a full node too.
2. Predicted savings count only blocks that no remaining volume uses.
3. Once moves settle, every reference count equals the actual number of references, and no pin or
   unused block is left behind.
4. No data is lost: each volume ends up on exactly one node, with every change that was
   acknowledged, and a deleted volume never comes back.
5. A block is sent only after the destination has said that it lacks it.
6. No node holds more than its capacity. A move never makes its destination full, never adds a block
   to a full one, and never takes room that's reserved for another.
7. Once moves settle, a move's space freed is exactly the blocks that left its source because of it,
   and no freeing is counted twice.
8. Two volumes that are kept apart are never on one node at any moment, however messages are lost,
   repeated or delayed.
9. A volume that has to stay never moves, and no move takes only some of a joined set's remaining
   volumes.
10. A move that a rule cancels leaves no pin or reserved room behind, and afterward keeps no volume
    off that node.
11. From the `--stop-at` tick on, no move starts and no block is sent.
12. Everything before that tick happens exactly as it would without the option.
13. Every move, when it's planned, frees something, and at least `--min-yield` percent of what it
    sends.
14. A move is reported as running out of room only if its destination lacked room for its
    reservation or its blocks.
15. A move that its destination committed by the `--stop-at` tick finishes, however late its source
    hears so.

## Other rules
- A node makes one move at a time, but can receive several. It starts one only while it's at or above
  `--full`, so it may stop short of `--target`.
- A source first chooses among the peers that aren't full, with room up to `--target`. Only if that
  finds no move does it choose again, as a last resort, by the same goal, `--min-yield` and ties.
  Each peer's room then runs up to one block short of full, less what's reserved there.
- If neither finds a move, the source takes the one that it would choose with `--min-yield 0`, if
  that move as a whole reaches `--min-yield`. If it doesn't, no other peer or group is tried.
- A full peer takes part in the last resort with no room, so it can take only a group whose blocks
  it already has. If writes make the group need another block, the move is canceled.
- A full node turns new moves away while it's busy with one of its own, from its comparison until
  it has found no move or the move has ended. It does so by refusing a move's first comparison. A
  move that it has accepted one for goes on, however late or often another arrives.
- A node that has turned away one with an earlier name puts off its own next try by two timeouts, so
  that full nodes which start together don't keep refusing each other. After a move that's made,
  those two count from the next tick.
- A source goes through with its choice, including the last resort, even if deletions have taken it
  below `--full` since it started.
- A node that stays full is marked in the report, and the exit code is still 0.
- The best destination is the one that lets most of the needed space be freed. Ties go to fewer
  blocks sent, then to more room, and then to the first name.
- Every choice considers only groups and peers that keep the placement rules, and weighs a joined
  set as one volume. Unless time runs out, a node never ends full while one volume or one set could
  make an allowed move.
- For `apart`, a moving volume counts on its source until that has dropped its copy, and on its
  destination from the reservation until the move ends there, even if it's deleted meanwhile. A
  source learns what counts on a peer from the answer to its comparison.
- Of two moves that clash at a node, the later to reserve is canceled as breaking a placement rule,
  even if it also lacks room. If all eight refusals are lost, the destination "stopped answering".
- A joined set may move once all of its volumes that a `stay` line names have been deleted.
- A `together` line is broken at the start if its volumes are on different nodes. Rules are checked
  in the file's order, but after its other lines, so a mistake in one of those is reported first.
- A source gives up on a peer after eight unanswered requests in a row, but repeats a commit or a
  cancel until it's answered. Pins never expire.
- Every node knows the `--stop-at` tick. From then on a source sends only cancels, and running out of
  time comes before a timeout or a deletion that it would have noticed at that tick.
- A destination takes a commit that arrives after that tick as a cancel. A source whose commit is
  unanswered can't tell whether it came in time, so it keeps writes waiting, and sends a cancel in
  place of each repeat. If the answer is "canceled", the move ran out of time at the `--stop-at` tick.
- A full node is marked "out of time" if any of its choices, keeping the placement rules, would find
  it a move in the final cluster. That includes a node that filled only after the window closed.
- A canceled move's blocks are dropped, unless a later move has pinned them by then. Those count as
  blocks that the destination already had.
- Reserved room holds off other moves, but not clients. A move that outgrows its reservation may use
  room that no other has reserved, and is canceled if that isn't enough.
- Two moves to one node may both send the same block, and both copies count as bytes sent.
- Sharing lost is one copy turned into two: the block was sent, a moved volume uses it, and so does
  one that stayed. A block that the destination already had isn't counted.
- Clients delete both single blocks of a volume (a discard) and whole volumes.
- A write waits while its volume is handed over, and so for as long as that handover is cut off.
- Nodes don't crash. One can be cut off for a while, but it keeps its memory, and it never lies.
- A write is refused only if it needs a new block on a node that's at its capacity.
- Faults stop after `--ticks`. Clients finish the changes that they've queued, and then the full
  nodes take turns until none can free any more, or time runs out. `plan` is only that last stage.
- Clients make fewer changes or deletions than were asked for if they run out of volumes.
- An identifier stands for its block's contents, and two different blocks never have the same one.
  Newly written blocks have negative identifiers. On the wire, an identifier counts as 32 bytes and a
  header as 64. Volumes' names and clients' messages aren't counted in the bytes sent.
- A volume's name is unique in the whole cluster. Percentages in the report are rounded down.
