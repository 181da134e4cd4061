# volmove

Storage nodes keep identical blocks only once, so moving one volume off a full node may free almost
nothing. `volmove` simulates nodes that work out which volumes to move together and where, and then
move them while clients write and delete and the network loses, repeats and reorders messages.

It's for storage engineers who need to know what to move when a machine fills. You describe a
cluster's nodes and their volumes, or virtual disks, in a text file. The report gives each move, the
space that it freed, the bytes that it sent and the sharing that it lost.

## Running it

Build it with `stet build`, which writes the program to tmp/main. `plan` shows the moves that a
cluster makes when nothing disturbs it:

    $ tmp/main plan examples/clones.txt
    alpha -> gamma at tick 18: web-1, web-2, web-3
      predicted 920.0 KiB together, against 120.0 KiB counting each alone
      freed 920.0 KiB, sent 720.0 KiB, sharing lost 200.0 KiB

    node   capacity  before  after  volumes
    alpha   3.9 MiB     90%    67%        2
    beta    3.9 MiB     20%    20%        1
    gamma   3.9 MiB     40%    58%        4

    Space freed:   942,080 bytes in 230 blocks
    Bytes sent:    737,280 bytes in 180 blocks, and 104,448 in identifiers and headers
    Sharing lost:  204,800 bytes in 50 blocks

    Clients:  0 writes, 0 discards, 0 volumes deleted, 0 writes refused for lack of space
    Network:  22 messages, 0 lost, 0 duplicated, 0 late
    Audit:    passed: reference counts are exact, no pins remain, and every volume is intact

- **Space freed** is the blocks that left the source because of the move. Changes during the move
  can make it differ from the prediction. A block that stays only because it's pinned counts once
  its last pin is released, unless a volume on that node uses it again first.
- **Bytes sent** includes blocks that were lost and sent again, and those of canceled moves.
- **Sharing lost** is the blocks that had to be sent for a volume that moved, and also stay behind
  for another, so that one copy became two.

`run` adds writes, deletions and faults, and `generate` makes up a cluster. The same options always
give the same run, and `--help` after a command lists them.

    tmp/main run examples/clones.txt --trace
    tmp/main generate --nodes 9 | tmp/main run - --changes 8000 --loss 30 --outages 6 --seed 3

The room that `--trace` shows in an answer is the room up to `--target`. A reservation that may go
beyond it is marked "as a last resort".

The exit code is 1 if the closing audit finds a broken rule, 2 for a bad file or option, and 102 if
the program runs out of memory. A node that stays full is marked in the report, and isn't an error.

A cluster's file has lines of `node NAME CAPACITY`, with the capacity in 4 KiB blocks. Each is
followed by its volumes, as `volume NAME BLOCKS...`. A block is a number or part of a range such as
`1-50`, and equal numbers mean identical contents. `#` starts a comment.

## Placement rules

Three more kinds of line may come anywhere in the file, and name volumes from anywhere in it:

- `stay NAME...`: these volumes never move.
- `together NAME NAME...`: these move in one group or not at all. Lines that share a volume join
  into one set. If one of a set has to stay, they all do.
- `apart NAME NAME...`: no two of these are ever on the same node. These lines don't join, so
  `apart x y` and `apart y z` let x and z share a node.

A rule is refused if it has too few names, repeats one, names an unknown volume, or is already
broken, as a `together` line is if its volumes start on different nodes. A deleted volume holds
nothing back once any move of it has ended, even if it had to stay, and the rest of its set remain
joined.

In examples/rules.txt, db would go by itself to its replica's node, but for these lines:

    stay archive
    together db db-log
    apart db replica

`--placement`, for `plan` or `run`, shows where the volumes ended up:

    $ tmp/main plan examples/rules.txt --placement
    alpha -> gamma at tick 10: db, db-log
      predicted 120.0 KiB together, against 120.0 KiB counting each alone
      freed 120.0 KiB, sent 120.0 KiB, sharing lost 0 B

    node    capacity  before  after  volumes
    alpha  400.0 KiB     90%    60%        1
    beta   400.0 KiB     20%    20%        1
    gamma  400.0 KiB      0%    30%        2

    alpha: archive
    beta: replica
    gamma: db, db-log
    ...

A node that ends full is marked `still full: held by placement rules` if it would find a move in the
final cluster were there no rules.

## A maintenance window

`--stop-at N`, for `plan` or `run`, shows what gets done by tick N, from 0 to 4294967295:

    $ tmp/main plan examples/clones.txt --stop-at 12
    alpha -> gamma at tick 12: web-1, web-2, web-3
      predicted 920.0 KiB together, against 120.0 KiB counting each alone
      canceled after sending 512.0 KiB: it ran out of time

    node   capacity  before  after  volumes
    alpha   3.9 MiB     90%    90%        5  still full: out of time
    beta    3.9 MiB     20%    20%        1
    gamma   3.9 MiB     40%    40%        1
    ...

Messages that arrive at tick N are still heard. Then the moves that are under way are canceled,
nodes that are still comparing give up, and no other move starts. Clients and faults carry on as
`--ticks` says. A node that ends full is marked `still full: out of time`, in place of any other
mark, if it would find a move that keeps the placement rules in the final cluster. That includes a
node that filled only after tick N.

One kind of move can't be canceled. A move's last request, its commit, asks the destination to take
over the volumes. If the destination did so by tick N, they're already its own. That move is
reported as made, at the tick when its source heard, which may be after N. So with `--stop-at 17`,
the move above still ends at tick 18. A commit that's lost, or arrives after N, is canceled. Either
way, writes to those volumes wait until the source has heard which it was. If it hears only after N
that the move was canceled, a fourth line says when, whether or not a write came:

    $ tmp/main run examples/clones.txt --loss 30 --seed 178 --stop-at 225
    alpha -> gamma at tick 225: web-1, web-2, web-3
      predicted 920.0 KiB together, against 120.0 KiB counting each alone
      canceled after sending 1.2 MiB: it ran out of time
      its volumes took no writes until tick 243
    ...

## Time and memory

A cluster with millions of blocks takes about a second if it has few nodes and volumes. Many of
either cost more. These figures are from a 4-core AMD EPYC server, and a slower machine has taken
more than twice as long. To repeat one, run `stet build` and then `slow/times.sh NAME`. That script
has each input in full.

| Name | Command | Cluster | Moves | Time | Memory |
|-|-|-|-:|-:|-:|
| many-blocks | `plan` | `generate --nodes 12 --volumes 100 --blocks 10000`, which stores 1.6 million blocks | 4 | 1 s | 240 MiB |
| many-volumes | `plan` | `generate --nodes 6 --volumes 2000 --blocks 100` | 2 | 1.5 s | 65 MiB |
| many-volumes-30 | `plan` | The same, with `--nodes 30` | 10 | 33 s | 210 MiB |
| scattered | `plan` | One node of 500 volumes that each draw 1,000 blocks from 100,000, and an empty peer | 1 | 2 s | 50 MiB |
| many-moves | `plan` | One node at 90%, of 1,000 volumes that each have 10 common blocks and 100 of their own, and 60 empty peers of 500 blocks | 19 | 15 s | 60 MiB |
| joined | `plan` | A joined set of 100,000 volumes of one block each, and an empty peer | 1 | 6.5 s | 135 MiB |
| all-full | `plan` | 300 nodes of 1,000 blocks, each with a volume of 900 that no other has | 0 | 1 s | 50 MiB |
| all-alike | `plan` | 300 nodes, each `node nI 1000` with `volume vI 1-900` | 299 | 22 s | 70 MiB |
| nodes-600 | `run` | `generate --nodes 600` | 29 | 4 s | 1.1 GiB |
| nodes-1200 | `run` | `generate --nodes 1200` | 46 | 13 s | 3.4 GiB |
| outages | `run --ticks 20000000 --changes 4000000 --outages 20000` | examples/clones.txt | 3 | 2.5 s | 5 MiB |
| losses | The same, with `--outages 0 --loss 14` | examples/clones.txt | 3 | 2.5 s | 2 MiB |

- Each plan takes time for every peer, and that grows with the square of the volumes on the node.
  A plan whose steps find no move searches a second time, with `--min-yield 0`.
- A node may make many plans, since it makes one for every try. If its peers are small, it needs
  many moves and pays for a whole plan each time, as in many-moves.
- Every full node compares with every peer, even a full one. In `run` they all do so at once, which
  is what takes the memory.
- The report makes one more plan for each node that ends full if there are placement rules, and
  another if `--stop-at` is reached.
- A run with outages, even 65535 of them, takes about as long as one that sends and loses as many
  messages without any.

## How a move works

1. **Compare.** A node that's 85% full (`--full`) becomes a source, and sends its block identifiers
   to every peer. Each pins the ones that it has, which keeps them there until the move ends. It
   answers with those, its room, and its volumes that an `apart` rule names. A full peer turns a new
   move away while it's busy with its own, from its comparison until it has found no move or the
   move has ended. It never turns away one that it has already compared for.
2. **Choose.** For each peer, the source greedily builds a group that would bring it down to 70%
   (`--target`). Each step adds a volume along with its closest relatives, whichever frees most for
   each block sent. It first tries the peers that aren't full, with room up to 70%. If that finds no
   move, its last resort is to try them all, with room up to one block short of full. Room that's
   reserved for another move never counts. A full peer has none, so it can take only a group whose
   blocks it already has. Only groups and peers that keep the rules are considered. The best peer
   reserves room, and the others release their pins. The group counts as being on that peer from
   then on, so a later move that would clash with it is canceled before it sends a block.
3. **Copy.** Each batch is compared again, and what's lacking is sent and pinned. Later passes catch
   up with writes. A timeout, a lack of room or the window's closing cancels the move.
4. **Commit.** Changes to the group wait during the last pass. The destination takes over the
   volumes and drops its pins. Only when the source hears that does it free its copies, and send
   clients to the new node.

Each step of a choice has to free `--min-yield` percent of what it sends. Where that finds no move,
even as a last resort, the source chooses as it would with `--min-yield 0`, and makes that move if
the whole of it reaches `--min-yield`. If it doesn't, no other peer or group is tried. The search is
greedy, so a worthwhile move can still be missed: "found no move that fits and is worthwhile"
doesn't mean that there is none.

In `run`, a node that's still full after a move starts comparing again at the next tick. If a try
makes no move, or its move is canceled, the next starts 8 timeouts after that try did, then 16, and
so on up to 128. A move that's made begins these waits afresh. A timeout is twice `--delay`, plus
one tick. A node that has turned away one with an earlier name gives way to it, and waits two
timeouts more, so that full nodes which start together don't keep refusing each other. A busy node
does the same if a comparison from an earlier name comes late, for a move that it has already
canceled. Once the clients have finished, and throughout `plan`, the full nodes take turns instead,
one try at a time.

## What's proved, and what's tested

These guarantees are proved, however messages are lost, repeated or delayed:

- **No volume is lost or doubled.** Each has exactly one owner until it's deleted, and never comes
  back. A move doesn't alter its blocks. A client's change is made at most once, and a new one is
  answered "done" if and only if it was made.
- **Nothing is left behind.** Once moves have settled, every reference count equals the block's uses
  in its node's volumes, and no node keeps a block, room or an old copy for a move.
- **A destination keeps its word.** It claims exactly the blocks that it has, of those that it's
  asked about, and keeps them until the move ends. A source sends a block only after the destination
  has said that it lacks it, though another move or a write may bring it there in between.
- **No node is overfilled.** One that starts within its capacity stays within it, and no move fills
  its destination or adds a block to a full one. A write is refused only if its block is new to a
  node that's at its capacity.
- **Placement rules and the window are kept.** Volumes that are kept apart never share a node, a
  joined set has one owner, and a volume that has to stay never gets another. No move starts and no
  block is sent from the `--stop-at` tick on, and no volume changes owner after it.
- **The figures count the right blocks.** Predicted savings are exactly the group's blocks that no
  remaining volume uses and no incoming move is keeping, when the plan is made. Just those are
  freed, unless the source's volumes or kept blocks have changed since. Blocks sent, sharing lost
  and "counting each alone" are exact too, and no block counts as freed for two moves at once.

The proofs have limits. They cover every call that returns, so they don't show that a run ends, or
that it never panics. They take the cluster's blocks, capacities, levels and rules as given. A move
is proved to get the room that's reserved for it only while clients' writes have taken none of that
node's reserved room. They also rest on these checks, which are made on every run and not proved:

- All of a moved volume's blocks have arrived before the destination takes it over, or the program
  panics. That's also what shows that taking it over needs no more space.
- The search chooses no volume that has to stay, and no joined set starts on two nodes, or the
  program panics. The proof of `stay` and `together` depends on both.
- A plan is dropped unless it frees something, and at least `--min-yield` percent of what it expects
  to send. It's proved that no plan gets past this check.

Every run also ends with an audit, which counts all references again, compares each volume with its
client's own record, and checks the placement rules.

The rest is only tested, by examples and by simulations with generated clusters and faults:

- **Progress.** Full nodes make moves, wait between tries and come to take turns. Moves settle once
  the faults stop, and every change gets an answer. Unless time runs out, no node ends full while
  one volume or set could make an allowed move. When writers start to wait, all that's left to copy
  is one batch, or blocks that were written during the move.
- **The choice of move.** That covers the group and its destination, which aren't always the best,
  the two fallbacks, and avoiding a peer that would break an `apart` rule. It also covers how much
  room a move asks for, that this shrinks only by the blocks that arrive for it, and that a move
  which a rule cancels has sent nothing.
- **The input.** A file's blocks, capacities and rules are read as they're written, and `together`
  lines join into the right sets. Bad rules and overfull nodes are refused. Each option has its
  effect, and `--full` and `--target` become the right numbers of blocks.
- **The report.** Its figures are added up and printed correctly, including space that's freed after
  its move has finished. Each node that ends full gets the right mark, and a move "ran out of room"
  only if its destination canceled it for that.
- **The window.** Before the `--stop-at` tick, a run is the same as without the option. A move that
  runs out of time is reported at that tick, along with any wait of its volumes past it, and one
  that the destination had taken over by then is reported as made.
- **The simulated clients.** They number and repeat their changes, follow their volumes, and keep a
  true record.

`stet prove --list-claims` lists all that's proved, including the finer rules of each node, such as
when it may refuse or cancel a move.

## Where the code is

| Files in src/ | What they do |
|-|-|
| main.stet, cluster.stet, generator.stet | They read the command line and a cluster's file, or make up a cluster. |
| simulation.stet, network.stet, clients.stet | They run the nodes tick by tick, with faults, writes and deletions. |
| node.stet, waits.stet, marks.stet | A node handles its messages, and decides when it's full and when to try a move. |
| source.stet, transfer.stet | A source compares with its peers, and copies a group. |
| destination.stet, protocol.stet, ids.stet | A destination answers it, in the messages and names that all nodes share. |
| planner.stet, sharing.stet, savings.stet | They choose a group and its destination, and predict what it frees. |
| store.stet, counts.stet, changes.stet | A node stores volumes, counts references, and makes its clients' changes. |
| placement.stet, window.stet | They hold the placement rules and the maintenance window. |
| report.stet, transcript.stet, audit.stet | They word the report and the trace, and make the closing audit. |
| agreement.stet, ownership.stet, cohesion.stet | They give the reasons for the proofs about the whole cluster, and never run. |

Each module's tests are beside it, and src/main.tests runs whole commands. The scripts in test/ run
the built program on large inputs. To check everything, run `stet prove --thorough` and then
`stet test --thorough --scripts`. NOTES.md has the rules that must always hold, and the smaller ones
that this page leaves out.
