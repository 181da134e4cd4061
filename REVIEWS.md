# Reviews

## 2027-01-08, at 28b15ff

No bug was found.

### What was tried
- About 80,000 random clusters of up to 6 nodes, with and without placement rules, through `plan` and
  `run`, with faults up to 100% and odd values of `--full`, `--target` and `--min-yield`. A separate
  model replayed each run's writes and moves. It checked where volumes ended up, how full the nodes
  were, their marks, the clients' totals and the blocks sent, and for `plan`, each move's figures.
  Space freed and sharing lost in `run` weren't checked independently.
- Two in five of those were stopped at or just before the end of a move. Each matched the unstopped
  trace before that tick, and its sources sent only cancels from then on.
- Odd files (empty, CR LF, a byte order mark, bytes that aren't UTF-8, names such as `stay`, the
  largest numbers, a folder), and the edges of `--stop-at`, `--batch`, `--delay` and `--seed`.
- Large clusters: 5 million blocks, 50,000 volumes, 300 nodes, 45,000 `apart` lines, and a million
  changes.

### For the owner to decide
README.md or NOTES.md names each of these gaps, but they could hurt a user.

1. **Should a node stay full beside an empty peer that could take everything?** Here 400 volumes
   each pair one of 20 system images with one of 20 applications:

       awk 'BEGIN { print "node a 4444"
         for (i = 0; i < 400; i++) { s = int(i / 20) * 100; p = 2000 + i % 20 * 100
           print "volume v" i, s "-" s + 99, p "-" p + 99 }
         print "node b 20000" }' | tmp/main plan -

   Nothing moves, and a is marked "found no move that fits and is worthwhile". Yet moving v0 to v159
   would free 800 blocks for 2,800 sent, well over the 10% of `--min-yield`, and leave a at 72%. The
   greedy choice is allowed to miss this, but an engineer could take the mark to mean that no such
   move exists. With `--min-yield 0`, the program itself finds one that frees 22% of what it sends.
2. **May a move end well after `--stop-at`?** This is NOTES.md's open question.
   `run examples/clones.txt --loss 30 --seed 247 --stop-at 148` reports a move as made at tick 233,
   where the ticket has every move that's under way canceled at 148.
3. **Should the report show that writes waited past the window?**
   `run examples/clones.txt --loss 30 --seed 178 --stop-at 225 --trace` reports its move as canceled
   at tick 225, but answers no write to those volumes until tick 249. Only the trace shows that.
4. **Are these times acceptable?** They're more than README.md leads one to expect.
   - `plan` on 300 nodes, each `node nI 1000` with `volume vI 1-900`, took 56 s. README.md says about
     18 s, though its 4 s for 6 nodes of 2,000 volumes held on the same machine.
   - A full node of 1,000 volumes, each with 10 common blocks and 100 of its own, took 34 s beside 60
     empty peers of 500 blocks. It makes 19 small moves, and README.md's costs are for each plan.
