# volmove

Storage nodes keep identical blocks only once, so moving one volume off a full node may free almost
nothing. `volmove` simulates nodes that work out which volumes to move together and where, and then
move them while clients write and delete and the network loses, repeats and reorders messages.

## Running it

Build it with `stet build`, which writes the program to tmp/main. `plan` shows the moves that a
cluster makes when nothing disturbs it:

    $ tmp/main plan examples/clones.txt
    alpha -> gamma at tick 18: web-1, web-2, web-3
      predicted 920.0 KiB together, against 120.0 KiB counting each alone
      freed 920.0 KiB, sent 720.0 KiB, sharing lost 200.0 KiB

    node   capacity  before  after  volumes
    alpha   3.9 MiB     90%    67%        2
    beta    3.9 MiB     20%    20%        1
    gamma   3.9 MiB     40%    58%        4

    Space freed:   942,080 bytes in 230 blocks
    Bytes sent:    737,280 bytes in 180 blocks, and 104,448 in identifiers and headers
    Sharing lost:  204,800 bytes in 50 blocks

    Clients:  0 writes, 0 discards, 0 volumes deleted, 0 writes refused for lack of space
    Network:  22 messages, 0 lost, 0 duplicated, 0 late
    Audit:    passed: reference counts are exact, no pins remain, and every volume is intact

- **Space freed** is measured on the source as a move finishes. Changes during the move can make it
  differ from the prediction.
- **Bytes sent** includes blocks that were lost and sent again, and those of canceled moves.
- **Sharing lost** is the blocks that had to be sent and also stay behind for other volumes, so that
  one copy became two.

`run` adds writes, deletions and faults, and `generate` makes up a cluster. The same options always
give the same run, and `--help` after a command lists them.

    tmp/main run examples/clones.txt --trace
    tmp/main generate --nodes 9 | tmp/main run - --changes 8000 --loss 30 --outages 6 --seed 3

The exit code is 1 if the closing audit finds a broken rule, and 2 for a bad file or option.

A cluster's file has lines of `node NAME CAPACITY`, with the capacity in 4 KiB blocks. Each is
followed by its volumes, as `volume NAME BLOCKS...`. A block is a number or part of a range such as
`1-50`, and equal numbers mean identical contents. `#` starts a comment.

A cluster of several million blocks takes a few seconds. Planning time grows with the square of the
volumes on a node: about 4 s for 2,000, and 30 s for 6,000.

## How a move works

1. **Compare.** A node that's 85% full sends its block identifiers to every peer. Each pins the ones
   that it has, and answers with those and its room (src/source.stet, src/destination.stet).
2. **Choose.** For each peer, the source greedily builds a group that would bring it down to 70%.
   Each step adds a volume along with its closest relatives, whichever frees most for each block
   sent (src/planner.stet). The best peer reserves room, and the others release their pins.
3. **Copy.** Each batch is compared again, and what's lacking is sent and pinned. Later passes catch
   up with writes (src/transfer.stet). A timeout or a lack of room cancels the move.
4. **Commit.** Changes to the group wait during the last pass. The destination takes over the
   volumes and drops its pins. Only when the source hears that does it free its copies, and send
   clients to the new node (src/node.stet).

## What's proved, and what's tested

Proved, for every call that returns:

- Each block's reference count equals its uses in the node's volumes plus its pins, and a block is
  stored exactly when a volume uses it or a move has pinned it.
- A block that a node claims to have is pinned. No message or timeout releases that pin, except as
  the node answers that the move has been committed or canceled.
- A move that has ended at a node has no pins there, and no late request can revive it.
- A plan's predicted savings are exactly the group's blocks that no remaining volume uses and no
  incoming move has pinned, when the plan is made.

Only tested, by examples and by simulations with generated clusters and faults:

- Moves do settle once the faults stop, and end at every node that took part.
- Each volume ends up on one node, with every acknowledged change, and deleted ones stay deleted.
- A block is sent only after the destination has said that it lacks it.
- No node goes over its capacity, and no move fills its destination.
- The choice of group and destination, which is greedy and so not always the best, and the figures
  in the report.

Checked on every run: a destination verifies that it has pinned every block of a commit, and the
closing audit counts all references again and compares each volume with its client's own record.
