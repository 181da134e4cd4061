# Reviews

## 2027-01-08, at 28b15ff

No bug was found.

### What was tried
- About 80,000 random clusters of up to 6 nodes, with and without placement rules, through `plan` and
  `run`, with faults up to 100% and odd values of `--full`, `--target` and `--min-yield`. A separate
  model replayed each run's writes and moves. It checked where volumes ended up, how full the nodes
  were, their marks, the clients' totals and the blocks sent, and for `plan`, each move's figures.
  Space freed and sharing lost in `run` weren't checked independently.
- Two in five of those were stopped at or just before the end of a move. Each matched the unstopped
  trace before that tick, and its sources sent only cancels from then on.
- Odd files (empty, CR LF, a byte order mark, bytes that aren't UTF-8, names such as `stay`, the
  largest numbers, a folder), and the edges of `--stop-at`, `--batch`, `--delay` and `--seed`.
- Large clusters: 5 million blocks, 50,000 volumes, 300 nodes, 45,000 `apart` lines, and a million
  changes.

### For the owner to decide
README.md or NOTES.md names each of these gaps, but they could hurt a user.

1. **Should a node stay full beside an empty peer that could take everything?** Here 400 volumes
   each pair one of 20 system images with one of 20 applications:

       awk 'BEGIN { print "node a 4444"
         for (i = 0; i < 400; i++) { s = int(i / 20) * 100; p = 2000 + i % 20 * 100
           print "volume v" i, s "-" s + 99, p "-" p + 99 }
         print "node b 20000" }' | tmp/main plan -

   Nothing moves, and a is marked "found no move that fits and is worthwhile". Yet moving v0 to v159
   would free 800 blocks for 2,800 sent, well over the 10% of `--min-yield`, and leave a at 72%. The
   greedy choice is allowed to miss this, but an engineer could take the mark to mean that no such
   move exists. With `--min-yield 0`, the program itself finds one that frees 22% of what it sends.
2. **May a move end well after `--stop-at`?** This is NOTES.md's open question.
   `run examples/clones.txt --loss 30 --seed 247 --stop-at 148` reports a move as made at tick 233,
   where the ticket has every move that's under way canceled at 148.
3. **Should the report show that writes waited past the window?**
   `run examples/clones.txt --loss 30 --seed 178 --stop-at 225 --trace` reports its move as canceled
   at tick 225, but answers no write to those volumes until tick 249. Only the trace shows that.
4. **Are these times acceptable?** They're more than README.md leads one to expect.
   - `plan` on 300 nodes, each `node nI 1000` with `volume vI 1-900`, took 56 s. README.md says about
     18 s, though its 4 s for 6 nodes of 2,000 volumes held on the same machine.
   - A full node of 1,000 volumes, each with 10 common blocks and 100 of its own, took 34 s beside 60
     empty peers of 500 blocks. It makes 19 small moves, and README.md's costs are for each plan.

## 2027-01-08, at e8a8317

One bug was found, and it costs only time. No wrong figure, lost data or panic was found.

### Bugs
1. **A long `run` with many outages takes minutes where seconds would do.** This soak test has the
   default run's rates of changes and outages, and lasts 20,000 times as long:

       tmp/main run examples/clones.txt --ticks 20000000 --changes 4000000 --outages 20000

   It should take a few seconds. With `--outages 0 --loss 14` instead, the run sends and loses as
   many messages (10 million and 1.5 million) in 4 s. `--outages` allows up to 65535, and README.md's
   costs don't mention it. The program took 8 minutes. With all three numbers halved it took 66 s,
   against 2 s with one outage.

### What was tried
- The figures in `run`, which the last review left unchecked. A scratch copy of the program printed
  every message that was sent or heard, and a separate model replayed 20,000 random runs with small,
  crowded nodes and heavy faults. It agreed on each move's predictions, space freed, blocks sent and
  sharing lost, on the totals and the bytes of identifiers, on each offer of room, and on each refused
  write. The runs made about 35,000 moves, freed 1,300 blocks late, and canceled moves for all five
  reasons. Each report was the same as the committed program's.
- In 3,800 of those runs, the program from before `--stop-at` (1fa92e2) gave the same report as
  today's, both without the option and with a tick that's never reached.
- Planning times for up to 2,000 volumes that are chains of snapshots, clones of clones, mixes of
  packages, or partly backed up on the peer. The slowest was 14 s, for 2,000 snapshots.
- 30,000 volumes deleted at one tick, 5 million changes, and the largest `--delay`, which each took
  seconds. The largest `--ticks` took about 3 minutes, with only 522 messages.
- Odd spellings of numbers, control characters in a file, the same file twice, a report piped back in,
  a closed input and a full output device.

### For the owner to decide
1. **Should a full node sit idle for most of the window?** In `run`, a node that's still full waits
   twice as long before each try, up to 1,408 ticks by default, even if its last move succeeded.
   Neither README.md nor NOTES.md says so. This node needs eight moves, and nothing disturbs it:

       awk 'BEGIN { print "node a 1000"
         for (i = 0; i < 99; i++) print "volume v" i, i * 10 + 1 "-" i * 10 + 10
         for (i = 0; i < 10; i++) print "node p" i, 30 }' |
         tmp/main run - --changes 0 --deletions 0 --loss 0 --duplicates 0 --late 0 --outages 0 \
           --ticks 10000 --stop-at 3000

   It makes six, and ends "still full: out of time". With `--ticks 1`, it makes all eight by tick 268.
   An engineer could ask for a window twenty times as long as the moves need.
2. **Should a move that needs no room be reported as running out of it?** NOTES.md lets a full, busy
   node refuse a repeated comparison, which cancels a move that has just been chosen:

       printf 'node a 100\nvolume x 1-30\nvolume p 101-160\nnode b 100\nvolume y 1-30\nvolume q 201-260\n' |
         tmp/main run - --changes 0 --deletions 0 --duplicates 50 --late 30 --seed 318

   The first move is canceled because "the destination ran out of room", though b has all of x's
   blocks, and its use never rose. It's rare: 8 of 6,000 seeds here, and none of 3,000 with the default
   faults.
