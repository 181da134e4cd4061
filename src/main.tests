// These tests run the real main on a simulated machine. After the helpers, they go by subject.
import server/scenarios { CommandResult, run_command }
import ./samples { database, late_freeing, overlapping, replicated, rivals, twins }

const clones: Str = embed "../examples/clones.txt"
const ruled: Str = embed "../examples/rules.txt"

fn with_tool(scene: fn()) {
  scenarios.run(main, autostart: false, files: [("clones.txt", clones)], scene)
}

// These options, and whichever others it takes for a run to have no changes, faults or delays.
fn calm(options: Str = "") -> Text {
  quiet = [
    "--changes 0", "--deletions 0", "--loss 0", "--duplicates 0", "--late 0", "--outages 0",
    "--delay 1",
  ]
  others = quiet.filter(option => not options.contains(option.cut(' ').0))
  "{others.join(" ")} {options}"
}

// The moves and the nodes in a report, with one space between words.
fn summary(command: Str, input: Str) -> List<Text> {
  result = run_command(command, input: input)
  expect result.exit_code == 0
  lines = result.stdout.cut_text("Space freed:").0.lines()
  lines
    .filter(
      line => not (line.is_empty() or line.contains("predicted") or line.contains("capacity"))
    )
    .map(line => line.words().list().join(" "))
}

// The figures in a report's closing lines. The first two are in blocks.
data Totals {
  freed: Int = 0,
  sent: Int = 0,
  overhead_bytes: Int = 0,
  clients: Text = "0 writes, 0 discards, 0 volumes deleted, 0 writes",
  messages: Int = 0,
  faults: Text = "0 lost, 0 duplicated, 0 late",
}

fn in_bytes(blocks: Int) -> Text { "{(blocks * 4096).with_commas()} bytes in {blocks} blocks" }

// All that a command gives when its output has this opening and these totals, no sharing is lost,
// and the audit passes.
fn whole_report(opening: Str, totals: Totals) -> CommandResult {
  lines: List<Text> = [
    opening,
    "",
    "Space freed:   {in_bytes(totals.freed)}",
    "Bytes sent:    {in_bytes(totals.sent)}, "
      + "and {totals.overhead_bytes.with_commas()} in identifiers and headers",
    "Sharing lost:  0 bytes in 0 blocks",
    "",
    "Clients:  {totals.clients} refused for lack of space",
    "Network:  {totals.messages.with_commas()} messages, {totals.faults}",
    "Audit:    passed: reference counts are exact, no pins remain, and every volume is intact",
  ]

  CommandResult { stdout: lines.join("\n") + "\n" }
}

// The marks on a node that ends full.
const still_full = "still full: found no move that fits and is worthwhile"
const held = "still full: held by placement rules"
const out_of_time = "still full: out of time"

// ---- Clusters that several subjects use ----

// Node a is at 95%.
const one_full_node = "node a 100\nvolume x 1-30\nvolume y 101-165\n"

const joined = "node a 100\nvolume data 1-20\nvolume log 101-110\nvolume base 101-170\n"
  + "together data log\nstay base\n"

// Each volume pairs one of `count` system images with one of as many applications, all of one size.
fn paired_volumes(count: Int, size: Int) -> Text {
  lines = List.filled_by(count * count, number => {
    image = number / count * size
    application = (count + number % count) * size
    "volume v{number} {image}-{image + size - 1} {application}-{application + size - 1}\n"
  })

  lines.join("")
}

// Six of its volumes free 20 blocks for 50 sent.
fn nine_pairs() -> Text { "node a 66\n{paired_volumes(3, 10)}node b 300\n" }

// ---- The commands, their options and their exit codes ----

// The web volumes have the image's 200 blocks and 30 more to themselves, and share 50 with the
// databases. Of those 280, gamma has 100. There are 22 headers, and 3,220 identifiers: 1,900 in the
// survey, three for each block that's sent, and 780 in the commit.
const clones_report = """
  alpha -> gamma at tick 18: web-1, web-2, web-3
    predicted 920.0 KiB together, against 120.0 KiB counting each alone
    freed 920.0 KiB, sent 720.0 KiB, sharing lost 200.0 KiB

  node   capacity  before  after  volumes
  alpha   3.9 MiB     90%    67%        2
  beta    3.9 MiB     20%    20%        1
  gamma   3.9 MiB     40%    58%        4

  Space freed:   942,080 bytes in 230 blocks
  Bytes sent:    737,280 bytes in 180 blocks, and 104,448 in identifiers and headers
  Sharing lost:  204,800 bytes in 50 blocks

  Clients:  0 writes, 0 discards, 0 volumes deleted, 0 writes refused for lack of space
  Network:  22 messages, 0 lost, 0 duplicated, 0 late
  Audit:    passed: reference counts are exact, no pins remain, and every volume is intact

  """

test "plan moves the example's clones together" with scenarios {
  with_tool(() => {
    expect run_command("plan clones.txt") == CommandResult { stdout: clones_report }
    expect run_command("plan -", input: clones) == CommandResult { stdout: clones_report }
    expect run_command("plan clones.txt --full 91").stdout.starts_with("No volumes were moved.\n")
  })
}

test "generate prints the cluster for its options" with scenarios {
  with_tool(() => {
    stdout = """
      node n1 10
        volume img1-1 1-1 2-2 3-6 16-16
        volume img1-2 1-1 2-5 6-6 17-17
        volume img1-3 1-1 2-6 18-18
      node n2 10
        volume img1-4 1-1 2-3 4-6 19-19

      """

    expect run_command("generate --nodes 2 --volumes 3 --blocks 10 --seed 2")
      == CommandResult { stdout }
  })
}

test "a seed repeats a run" with scenarios {
  with_tool(() => {
    input = run_command("generate --blocks 50").stdout
    result = run_command("run - --seed 5", input: input)
    expect result.exit_code == 0 and result.stdout.contains("Audit:    passed")
    expect run_command("run - --seed 5", input: input) == result
    expect run_command("run - --seed 6", input: input) != result
  })
}

test "--trace shows each message of a move" with scenarios {
  with_tool(() => {
    input = "node a 3\nvolume v 1-3\nnode b 10\nvolume w 1"
    expect run_command("run - --trace {calm()}", input: input).stdout.lines()[..11] == [
      "[0] a -> b: move a/1: compare 3 blocks",
      "[1] b -> a: move a/1: pinned 1 block, with room for 6 more",
      "[2] a -> b: move a/1: reserve room for 2",
      "[3] b -> a: move a/1: reserved",
      "[4] a -> b: move a/1: compare 2 blocks",
      "[5] b -> a: move a/1: pinned 0 blocks, with room for 4 more",
      "[6] a -> b: move a/1: store 2 blocks",
      "[7] b -> a: move a/1: pinned 2 blocks, with room for 4 more",
      "[8] a -> b: move a/1: commit 1 volume",
      "[9] b -> a: move a/1: committed",
      "a -> b at tick 10: v",
    ]

    lines = run_command("run clones.txt --trace").stdout.lines()
    expect lines.any(line => line.contains("client -> ") and line.ends_with("delete the volume"))
  })
}

// The trace and the report of a calm run of the example, apart from this option.
fn run_with(option: Str) -> Text {
  result = run_command("run clones.txt --trace --ticks 1 {calm(option)}")
  expect result.exit_code == 0
  result.stdout
}

// Only the two requests of the survey are sent in the one tick that has faults.
test "each option has its own effect" with scenarios {
  with_tool(() => {
    expect run_with("--loss 100").contains(" 2 lost, 0 duplicated, 0 late")
    expect run_with("--duplicates 100").contains(" 0 lost, 2 duplicated, 0 late")
    expect run_with("--late 100").contains(" 0 lost, 0 duplicated, 2 late")
    expect run_with("--outages 50").contains(" 2 lost, 0 duplicated, 0 late")
    expect run_with("--deletions 2").contains(" 0 writes, 0 discards, 2 volumes deleted")
    expect not run_with("--changes 9").contains("Clients:  0 writes")
    expect run_with("--batch 7").contains("store 7 blocks")
    expect run_with("--delay 1").contains("at tick 18:")
      and not run_with("--delay 9").contains("at tick 18:")
    expect run_with("--target 20").contains("as a last resort")
      and not run_with("--target 70").contains("as a last resort")
  })
}

test "a cluster with no volumes runs" with scenarios {
  with_tool(() => {
    expect run_command("run -", input: "node a 1").exit_code == 0
  })
}

test "bad input and bad options exit with 2" with scenarios {
  with_tool(() => {
    expect run_command("plan x")
      == CommandResult { exit_code: 2, stderr: "volmove: \"x\": no such file or folder\n" }
    expect run_command("plan -", input: "node a 1\nvolume v 1-2") == CommandResult {
      exit_code: 2,
      stderr: "volmove: line 2: the node's blocks don't fit its capacity\n",
    }

    // Each of these volumes would fit by itself.
    expect run_command("plan -", input: "node a 4\nvolume v 1-3\nvolume w 3-5\n") == CommandResult {
      exit_code: 2,
      stderr: "volmove: line 3: the node's blocks don't fit its capacity\n",
    }

    for option in ["--loss 101", "--target 85", "--ticks 0", "--delay 0", "--batch 0"] {
      result = run_command("run clones.txt {option}")
      expect result.exit_code == 2 and result.stderr.contains(option.cut(' ').0)
    }

    expect run_command("generate --nodes 0").exit_code == 2
  })
}

// No file gives such a cluster, since the parser refuses it.
fn report_on_overfull_node() -> u8 {
  var overfull = cluster.parse("node a 2\nvolume v 1-2") catch _ { return 2 }
  overfull.nodes.value_at(0).capacity = 1
  settings = Levels {}.settings(Deadline { stop_at: none })
  print_report(Simulation.new(overfull, settings), Output { placement: false })
}

test "a failed audit exits with 1" with scenarios {
  scenarios.run(report_on_overfull_node, autostart: false, () => {
    result = run_command("")
    expect result.exit_code == 1
    expect result.stdout.ends_with("Audit:    FAILED: a holds more than its capacity\n")
  })
}

// ---- Moves amid changes and faults ----

test "a move is made once a dead network heals" with scenarios {
  with_tool(() => {
    result = run_command("run clones.txt --loss 100 --changes 0 --deletions 0")
    expect result.exit_code == 0 and result.stdout.contains("942,080 bytes in 230 blocks")
  })
}

// simulation.tests checks that this run does free its space late.
test "the report counts space that's freed after its move has finished" with scenarios {
  with_tool(() => {
    options = calm("--seed 29 --deletions 1 --batch 1 --delay 2 --loss 10")
    opening = """
      a -> c at tick 299: x
        predicted 120.0 KiB together, against 120.0 KiB counting each alone
        freed 120.0 KiB, sent 140.0 KiB, sharing lost 0 B

      node   capacity  before  after  volumes
      a     400.0 KiB     90%     0%        0
      b     400.0 KiB     90%    90%        1  still full: found no move that fits and is worthwhile
      c     400.0 KiB      0%    30%        1
      """

    totals = Totals {
      freed: 30,
      sent: 35,
      overhead_bytes: 74_976,
      clients: "0 writes, 0 discards, 1 volume deleted, 0 writes",
      messages: 221,
      faults: "24 lost, 0 duplicated, 0 late",
    }

    expect run_command("run - {options}", input: late_freeing) == whole_report(opening, totals)
  })
}

// With this seed, a comparison reaches b again just after it has begun a move of its own.
test "a repeated comparison doesn't end a move that needs no room" with scenarios {
  with_tool(() => {
    options = "--changes 0 --deletions 0 --duplicates 50 --late 30 --seed 318"
    lines = summary("run - {options}", overlapping)
    expect lines[0].starts_with("a -> b at tick ") and lines[0].ends_with(": x")
    expect lines[1..] == [
      "freed 120.0 KiB, sent 0 B, sharing lost 0 B",
      "a 400.0 KiB 90% 60% 1",
      "b 400.0 KiB 90% 90% 3 {still_full}",
    ]
  })
}

test "a stormy run reports moves that were canceled for four reasons" with scenarios {
  with_tool(() => {
    input = """
      node a 40
      volume a1 1-6
      volume a2 1-12
      volume a3 101-124
      node b 40
      volume b1 1-6
      volume b2 13-18
      volume b3 201-224
      node c 40
      volume c1 7-12
      volume c2 13-18
      volume c3 301-324
      node d 60
      volume d1 401-430
      node e 60
      volume e1 1-3 501-529
      apart a1 b1
      apart b2 c2
      """

    options = "--seed 4887 --loss 40 --batch 2 --changes 150 --deletions 3 --outages 3 --placement"
    opening = """
      a -> d at tick 137: a2
        predicted 32.0 KiB together, against 32.0 KiB counting each alone
        canceled after sending 0 B: the destination ran out of room
      b -> e at tick 139: b1, b2
        predicted 44.0 KiB together, against 44.0 KiB counting each alone
        canceled after sending 0 B: the destination stopped answering
      c -> d at tick 217: c1, c2
        predicted 48.0 KiB together, against 48.0 KiB counting each alone
        canceled after sending 8.0 KiB: the destination stopped answering
      a -> e at tick 288: a1
        predicted 16.0 KiB together, against 16.0 KiB counting each alone
        canceled after sending 0 B: it would break a placement rule
      a -> d at tick 389: a1
        predicted 16.0 KiB together, against 16.0 KiB counting each alone
        canceled after sending 8.0 KiB: the volumes were deleted
      c -> d at tick 459: c1
        predicted 24.0 KiB together, against 24.0 KiB counting each alone
        freed 16.0 KiB, sent 36.0 KiB, sharing lost 0 B
      b -> e at tick 723: b1 (deleted meanwhile), b2
        predicted 40.0 KiB together, against 40.0 KiB counting each alone
        freed 20.0 KiB, sent 52.0 KiB, sharing lost 0 B
      a -> d at tick 1054: a2
        predicted 48.0 KiB together, against 48.0 KiB counting each alone
        freed 44.0 KiB, sent 48.0 KiB, sharing lost 0 B

      node   capacity  before  after  volumes
      a     160.0 KiB     90%    52%        1
      b     160.0 KiB     90%    52%        1
      c     160.0 KiB     90%    62%        2
      d     240.0 KiB     50%    71%        3
      e     240.0 KiB     53%    10%        1

      a: a3
      b: b3
      c: c2, c3
      d: a2, c1, d1
      e: b2
      """

    totals = Totals {
      freed: 20,
      sent: 38,
      overhead_bytes: 159_424,
      clients: "118 writes, 30 discards, 3 volumes deleted, 2 writes",
      messages: 1208,
      faults: "517 lost, 31 duplicated, 21 late",
    }

    expect run_command("run - {options}", input: input) == whole_report(opening, totals)
  })
}

// ---- The last resort ----

test "a large peer at its target helps a node that would stay full" with scenarios {
  with_tool(() => {
    input = one_full_node + "node b 1000\nvolume z 1001-1700"
    expect summary(each("plan -", "run - {calm()}"), input) == [
      "a -> b at tick 10: x",
      "freed 120.0 KiB, sent 120.0 KiB, sharing lost 0 B",
      "a 400.0 KiB 95% 65% 1",
      "b 3.9 MiB 70% 73% 2",
    ]

    expect summary("run - --trace {calm()}", input)
      .has("[2] a -> b: move a/1: reserve room for 30, as a last resort")
  })
}

test "a last resort may leave its destination one block short of full" with scenarios {
  with_tool(() => {
    expect summary("plan -", one_full_node + "node b 200\nvolume z 1001-1139")[2..]
      == ["a 400.0 KiB 95% 65% 1", "b 800.0 KiB 69% 84% 2"]
    expect summary("plan -", one_full_node + "node b 200\nvolume z 1001-1140")
      == ["No volumes were moved.", "a 400.0 KiB 95% 95% 2 {still_full}", "b 800.0 KiB 70% 70% 1"]
  })
}

test "a peer with room below its target comes before one that lacks less" with scenarios {
  with_tool(() => {
    expect summary(
      "plan -",
      one_full_node + "node b 1000\nvolume z 1-29 1001-1671\nnode c 100",
    )[..2] == ["a -> c at tick 10: x", "freed 120.0 KiB, sent 120.0 KiB, sharing lost 0 B"]
  })
}

test "one of two full nodes takes the other's volume, if it has every block" with scenarios {
  with_tool(() => {
    expect summary("plan -", twins) == [
      "a -> b at tick 6: x",
      "freed 360.0 KiB, sent 0 B, sharing lost 0 B",
      "a 400.0 KiB 90% 0% 0",
      "b 400.0 KiB 90% 90% 2 {still_full}",
    ]

    input = "node a 100\nvolume x 1-89 500\nnode b 100\nvolume y 1-90"
    expect summary(each("plan -", "run - --changes 0 --deletions 0"), input) == [
      "No volumes were moved.",
      "a 400.0 KiB 90% 90% 1 {still_full}",
      "b 400.0 KiB 90% 90% 1 {still_full}",
    ]
  })
}

test "the peers that weren't chosen are released by most room, and then by name" with scenarios {
  with_tool(() => {
    input = one_full_node + "node b 20\nnode c 1000\nvolume z 1001-1700\nnode d 30\nnode e 20\n"
    opening = """
      [0] a -> b: move a/1: compare 95 blocks
      [0] a -> c: move a/1: compare 95 blocks
      [0] a -> d: move a/1: compare 95 blocks
      [0] a -> e: move a/1: compare 95 blocks
      [1] b -> a: move a/1: pinned 0 blocks, with room for 14 more
      [1] c -> a: move a/1: pinned 0 blocks, with room for 0 more
      [1] d -> a: move a/1: pinned 0 blocks, with room for 21 more
      [1] e -> a: move a/1: pinned 0 blocks, with room for 14 more
      [2] a -> c: move a/1: reserve room for 30, as a last resort
      [2] a -> d: move a/1: cancel
      [2] a -> b: move a/1: cancel
      [2] a -> e: move a/1: cancel
      [3] c -> a: move a/1: reserved
      [3] d -> a: move a/1: canceled
      [3] b -> a: move a/1: canceled
      [3] e -> a: move a/1: canceled
      [4] a -> c: move a/1: compare 30 blocks
      [5] c -> a: move a/1: pinned 0 blocks, with room for 0 more
      [6] a -> c: move a/1: store 30 blocks
      [7] c -> a: move a/1: pinned 30 blocks, with room for 0 more
      [8] a -> c: move a/1: commit 1 volume
      [9] c -> a: move a/1: committed
      a -> c at tick 10: x
        predicted 120.0 KiB together, against 120.0 KiB counting each alone
        freed 120.0 KiB, sent 120.0 KiB, sharing lost 0 B

      node   capacity  before  after  volumes
      a     400.0 KiB     95%    65%        1
      b      80.0 KiB      0%     0%        0
      c       3.9 MiB     70%    73%        2
      d     120.0 KiB      0%     0%        0
      e      80.0 KiB      0%     0%        0
      """

    expect run_command("run - --trace --ticks 1 {calm()}", input: input)
      == whole_report(opening, Totals { freed: 30, sent: 30, overhead_bytes: 17_408, messages: 22 })
  })
}

// ---- The least that a move has to free: --min-yield ----

test "--min-yield stops a move that frees too little" with scenarios {
  with_tool(() => {
    input = "node a 6\nvolume v 1-4 10\nvolume w 1-4 11\nnode b 8"

    // Node b has room for just one of the volumes, either at once or as a last resort.
    command = "plan - --full 75 --target {each(70, 50)}"
    expect run_command("{command} --min-yield 20", input: input).stdout.starts_with("a -> b")
    expect run_command("{command} --min-yield 21", input: input).stdout.starts_with("No volumes")
  })
}

test "a group moves if it's worthwhile as a whole, though no step toward it is" with scenarios {
  with_tool(() => {
    lines = summary("plan -", "node a 2666\n{paired_volumes(12, 100)}node b 12000\n")
    expect lines[0].starts_with("a -> b at tick 158: v0, v1, v2, ")
    expect lines[1..] == [
      "freed 2.3 MiB, sent 9.4 MiB, sharing lost 7.0 MiB",
      "a 10.4 MiB 90% 67% 81",
      "b 46.9 MiB 0% 20% 63",
    ]
  })
}

test "the whole group has to reach --min-yield" with scenarios {
  with_tool(() => {
    command = each("plan -", "run - {calm()}")
    expect summary("{command} --min-yield 40", nine_pairs()) == [
      "a -> b at tick 10: v0, v1, v2, v3, v4, v5",
      "freed 80.0 KiB, sent 200.0 KiB, sharing lost 120.0 KiB",
      "a 264.0 KiB 90% 60% 3",
      "b 1.2 MiB 0% 16% 6",
    ]

    expect summary("{command} --min-yield 41", nine_pairs())
      == ["No volumes were moved.", "a 264.0 KiB 90% 90% 9 {still_full}", "b 1.2 MiB 0% 0% 0"]
  })
}

// ---- The waits between a full node's tries ----

test "a node that needs eight moves makes them as soon in run as in plan" with scenarios {
  with_tool(() => {
    volumes = List.filled_by(99, at => "volume v{at} {10 * at + 1}-{10 * at + 10}\n")
    peers = List.filled_by(10, at => "node p{at} 30\n")
    input = "node a 1000\n" + volumes.join("") + peers.join("")
    result = run_command("run - {calm()} --ticks 2000 --stop-at 1000", input: input)
    expect result.stdout.contains("a -> p7 at tick 87: v86, v85\n")
    expect result == run_command("plan -", input: input)
  })
}

test "after a move, a full node tries again at once, and then waits afresh" with scenarios {
  with_tool(() => {
    input = "node a 100\nvolume x 1-5\nvolume p 101-190\nnode b 100\n"
    lines = summary("run - --trace {calm()} --ticks 100", input)
    expect lines.has("a -> b at tick 10: x")
    expect lines.filter(line => line.ends_with("compare 90 blocks")) == [
      "[11] a -> b: move a/2: compare 90 blocks",
      "[35] a -> b: move a/3: compare 90 blocks",
      "[83] a -> b: move a/4: compare 90 blocks",
      "[100] a -> b: move a/5: compare 90 blocks",
    ]
  })
}

test "of two full nodes that turn each other away, the later name gives way" with scenarios {
  with_tool(() => {
    opening = """
      [0] a -> b: move a/1: compare 90 blocks
      [0] b -> a: move b/1: compare 90 blocks
      [1] b -> a: move a/1: canceled
      [1] a -> b: move b/1: canceled
      [24] a -> b: move a/2: compare 90 blocks
      [25] b -> a: move a/2: pinned 90 blocks, with room for 0 more
      [26] a -> b: move a/2: reserve room for 0, as a last resort
      [27] b -> a: move a/2: reserved
      [28] a -> b: move a/2: commit 1 volume
      [29] b -> a: move a/2: committed
      [30] b -> a: move b/2: compare 90 blocks
      [31] a -> b: move b/2: pinned 0 blocks, with room for 70 more
      [32] b -> a: move b/2: cancel
      [33] a -> b: move b/2: canceled
      [40] b -> a: move b/3: compare 90 blocks
      [41] a -> b: move b/3: pinned 0 blocks, with room for 70 more
      [42] b -> a: move b/3: cancel
      [43] a -> b: move b/3: canceled
      a -> b at tick 30: x
        predicted 360.0 KiB together, against 360.0 KiB counting each alone
        freed 360.0 KiB, sent 0 B, sharing lost 0 B

      node   capacity  before  after  volumes
      a     400.0 KiB     90%     0%        0
      b     400.0 KiB     90%    90%        2  still full: found no move that fits and is worthwhile
      """

    expect run_command("run - --trace --ticks 40 {calm()}", input: twins)
      == whole_report(opening, Totals { freed: 90, overhead_bytes: 21_312, messages: 18 })
  })
}

test "a busy node also gives way for a late comparison, though that move was already canceled"
    with scenarios {
  with_tool(() => {
    options = "--changes 0 --deletions 0 --duplicates 50 --late 30 --seed 54"
    opening = """
      a -> b at tick 113: x
        predicted 120.0 KiB together, against 120.0 KiB counting each alone
        freed 120.0 KiB, sent 0 B, sharing lost 0 B

      node   capacity  before  after  volumes
      a     400.0 KiB     90%    60%        1
      b     400.0 KiB     90%    90%        3  still full: found no move that fits and is worthwhile
      """

    faults = "8 lost, 18 duplicated, 19 late"
    expect run_command("run - {options}", input: overlapping)
      == whole_report(opening, Totals { freed: 30, overhead_bytes: 48_448, messages: 52, faults })
  })
}

// ---- Placement rules ----

test "--placement lists the nodes in the file's order, and their volumes in byte order"
    with scenarios {
  with_tool(() => {
    input = "node b 100\nvolume web-2 1-30\nvolume logs 101-160\n"
      + "node a 100\nvolume web-3 1-30\nvolume web-10 1-5\nvolume Z 1\nnode c 100\n"
    opening = """
      b -> a at tick 6: web-2
        predicted 120.0 KiB together, against 120.0 KiB counting each alone
        freed 120.0 KiB, sent 0 B, sharing lost 0 B

      node   capacity  before  after  volumes
      b     400.0 KiB     90%    60%        1
      a     400.0 KiB     30%    30%        4
      c     400.0 KiB      0%     0%        0

      b: logs
      a: Z, web-10, web-2, web-3
      c: (no volumes)
      """

    expect run_command(each("plan - --placement", "run - --placement {calm()}"), input: input)
      == whole_report(opening, Totals { freed: 30, overhead_bytes: 8_320, messages: 10 })
  })
}

test "a bad rule exits with 2, and gives its line" with scenarios {
  with_tool(() => {
    expect run_command("plan -", input: "node a 100\nvolume x 1-10\nstay x a\nvolume y 11-20\n")
      == CommandResult { exit_code: 2, stderr: "volmove: line 3: no volume is named a\n" }

    input = "node a 100\nvolume x 1-10\nvolume z 11-20\nnode b 100\nvolume y 1-10\n"
      + "apart x y\napart y z\napart x y z\n"
    expect run_command("run -", input: input) == CommandResult {
      exit_code: 2,
      stderr: "volmove: line 8: the rule is already broken: x and z start on the same node\n",
    }
  })
}

test "the example's rules keep the database with its log, and away from its replica"
    with scenarios {
  with_tool(() => {
    expect summary("plan - --placement", ruled).last_items(3)
      == ["alpha: archive", "beta: replica", "gamma: db, db-log"]
  })
}

test "a volume that comes along for together is part of the group in every way" with scenarios {
  with_tool(() => {
    (capacity, is_last_resort) = each((100, false), (36, true))
    input = joined + "node b {capacity}"
    expect run_command("plan -", input: input).stdout.lines()[..4] == [
      "a -> b at tick 10: data, log",
      "  predicted 80.0 KiB together, against 80.0 KiB counting each alone",
      "  freed 80.0 KiB, sent 120.0 KiB, sharing lost 40.0 KiB",
      "",
    ]

    expect run_command("run - --trace {calm()}", input: input).stdout.contains("as a last resort")
      == is_last_resort
  })
}

test "a database doesn't go to its copy's node, though that has every block" with scenarios {
  with_tool(() => {
    expect summary("plan -", replicated + "node c 100")[..2]
      == ["a -> c at tick 10: db", "freed 120.0 KiB, sent 120.0 KiB, sharing lost 0 B"]
    expect summary("plan -", replicated + "node c 100\nstay db")[..2]
      == ["a -> c at tick 10: logs", "freed 240.0 KiB, sent 240.0 KiB, sharing lost 0 B"]
  })
}

test "a peer that can't take one volume can still take another" with scenarios {
  with_tool(() => {
    expect summary("plan -", database + "node b 200\nvolume copy 1-30")[0]
      == "a -> b at tick 10: logs"
  })
}

test "of two moves that would clash, the later is canceled, and its source tries again"
    with scenarios {
  with_tool(() => {
    lines = summary("run - --placement {calm()}", rivals + "node d 500")
    expect lines[..3] == [
      "b -> c at tick 4: y",
      "canceled after sending 0 B: it would break a placement rule",
      "a -> c at tick 10: x",
    ]

    expect lines.last_items(4) == ["a: p", "b: q", "c: x", "d: y"]
    expect summary("run - --trace {calm()}", rivals)
      .has("[3] c -> b: move b/1: canceled by a placement rule")
  })
}

// ---- The maintenance window: --stop-at ----

// Left alone, big is chosen at tick 2, and b commits it at tick 21.
const long_move = "node a 1000\nvolume big 1-200\nvolume rest 1001-1700\nnode b 1000\n"

test "--stop-at refuses anything but a tick" with scenarios {
  with_tool(() => {
    value = each("-1", "4294967296", "1.5", "soon", "")
    result = run_command(
      "{each("plan", "run")} - --stop-at {value}",
      input: "node a 100\nvolume x 1-90\nnode b 200\n",
    )
    expect result.exit_code == 2 and result.stdout == "" and result.stderr.contains("--stop-at")
  })
}

test "--stop-at leaves a node out of time, with a line for a group that it has chosen"
    with scenarios {
  with_tool(() => {
    chosen = "big\n  predicted 800.0 KiB together, against 800.0 KiB counting each alone"
    (tick, moves, totals) = each(
      (1, "No volumes were moved.", Totals { overhead_bytes: 29_056, messages: 4 }),
      (
        2,
        "a -> b at tick 2: {chosen}\n  canceled after sending 0 B: it ran out of time",
        Totals { overhead_bytes: 29_056, messages: 4 },
      ),
      (
        12,
        "a -> b at tick 12: {chosen}\n  canceled after sending 512.0 KiB: it ran out of time",
        Totals { sent: 128, overhead_bytes: 41_984, messages: 14 },
      ),
    )

    nodes = """
      node  capacity  before  after  volumes
      a      3.9 MiB     90%    90%        2  still full: out of time
      b      3.9 MiB      0%     0%        0
      """

    expect run_command("plan - --stop-at {tick}", input: long_move)
      == whole_report("{moves}\n\n{nodes}", totals)
  })
}

test "the request that's due at --stop-at is replaced by a cancel" with scenarios {
  with_tool(() => {
    tick = 2 * each(1..11)
    expect summary("run - --trace --stop-at {tick} {calm()}", long_move)[tick..tick + 3] == [
      "[{tick}] a -> b: move a/1: cancel",
      "[{tick + 1}] b -> a: move a/1: canceled",
      "a -> b at tick {tick}: big",
    ]
  })
}

test "--stop-at keeps an earlier move, and cancels the one that's under way" with scenarios {
  with_tool(() => {
    opening = """
      a -> c at tick 10: x
        predicted 120.0 KiB together, against 120.0 KiB counting each alone
        freed 120.0 KiB, sent 120.0 KiB, sharing lost 0 B
      b -> d at tick 18: y
        predicted 120.0 KiB together, against 120.0 KiB counting each alone
        canceled after sending 120.0 KiB: it ran out of time

      node   capacity  before  after  volumes
      a     400.0 KiB     90%    60%        1
      b     400.0 KiB     90%    90%        2  still full: out of time
      c       3.9 MiB      0%     3%        1
      d       2.0 MiB      0%     0%        0

      a: p
      b: q, y
      c: x
      d: (no volumes)
      """

    expect run_command("plan - --stop-at 18 --placement", input: rivals + "node d 500")
      == whole_report(opening, Totals { freed: 30, sent: 60, overhead_bytes: 28_224, messages: 36 })
  })
}

test "a move that's committed by --stop-at finishes just as it would without" with scenarios {
  with_tool(() => {
    option = each("", " --stop-at 21", " --stop-at 22", " --stop-at 4294967295")
    opening = """
      a -> b at tick 22: big
        predicted 800.0 KiB together, against 800.0 KiB counting each alone
        freed 800.0 KiB, sent 800.0 KiB, sharing lost 0 B

      node  capacity  before  after  volumes
      a      3.9 MiB     90%    70%        1
      b      3.9 MiB      0%    20%        1
      """

    expect run_command("plan -{option}", input: long_move) == whole_report(opening, Totals {
      freed: 200,
      sent: 200,
      overhead_bytes: 55_808,
      messages: 22,
    })
  })
}

test "a move that's committed by --stop-at finishes, though its source hears long after"
    with scenarios {
  with_tool(() => {
    expect run_command("run clones.txt --loss 30 --seed 247 --stop-at 148").stdout.lines()[..4] == [
      "alpha -> gamma at tick 233: web-1, web-2, web-3",
      "  predicted 920.0 KiB together, against 120.0 KiB counting each alone",
      "  freed 932.0 KiB, sent 1000.0 KiB, sharing lost 212.0 KiB",
      "",
    ]
  })
}

test "the report says when writes waited past --stop-at for a move that ran out of time"
    with scenarios {
  with_tool(() => {
    expect run_command("run clones.txt --loss 30 --seed 178 --stop-at 225").stdout.lines()[..5] == [
      "alpha -> gamma at tick 225: web-1, web-2, web-3",
      "  predicted 920.0 KiB together, against 120.0 KiB counting each alone",
      "  canceled after sending 1.2 MiB: it ran out of time",
      "  its volumes took no writes until tick 243",
      "",
    ]
  })
}

test "clients carry on after --stop-at" with scenarios {
  with_tool(() => {
    options = calm("--deletions 1 --delay 5")
    input = "node a 100\nvolume x 1-90\nnode b 200\n"
    opening = """
      No volumes were moved.

      node   capacity  before  after  volumes
      a     400.0 KiB     90%     0%        0
      b     800.0 KiB      0%     0%        0
      """

    clients = "0 writes, 0 discards, 1 volume deleted, 0 writes"
    expect run_command("run - --stop-at 0 {options}", input: input)
      == whole_report(opening, Totals { clients, messages: 2 })
  })
}

// ---- Which mark a node gets if it ends full ----

test "a node with nowhere to go is reported as still full" with scenarios {
  with_tool(() => {
    result =
      run_command(each("plan -", "run - --changes 0 --deletions 0"), input: "node a 1\nvolume v 7")
    expect result.exit_code == 0 and result.stdout.contains("100%        1  still full")
  })
}

test "a full node is marked as held just if it would have a move without the rules" with scenarios {
  with_tool(() => {
    (input, row) = each(
      (replicated, "2 {held}"),
      (replicated + "node c 100\nstay db logs", "2 {held}"),
      (joined + "node b 35", "3 {held}"),
      (joined + "node b 24", "3 {held}"),  // Only a last resort has room for data.
      (joined + "node b 23", "3 {still_full}"),
      (joined + "node b 10", "3 {still_full}"),
    )

    expect summary(each("plan -", "run - --changes 0 --deletions 0"), input)[..2]
      == ["No volumes were moved.", "a 400.0 KiB 90% 90% {row}"]
  })
}

test "whether a node is held is judged in the final cluster" with scenarios {
  with_tool(() => {
    expect summary("plan -", rivals) == [
      "a -> c at tick 10: x",
      "freed 120.0 KiB, sent 120.0 KiB, sharing lost 0 B",
      "a 400.0 KiB 90% 60% 1",
      "b 400.0 KiB 90% 90% 2 {held}",
      "c 3.9 MiB 0% 3% 1",
    ]

    // Without the rule, x would have had the room that z has taken.
    input = one_full_node + "node b 100\nvolume z 201-230\nvolume w 301-365\nnode c 50\nstay x"
    expect summary("plan -", input).has("a 400.0 KiB 95% 95% 2 {still_full}")
  })
}

test "a node with no peer isn't held by its rules" with scenarios {
  with_tool(() => {
    input = "stay x  # named before it is declared\n"
      + "node a 100\nvolume y 1-50\ntogether x y\nvolume x 41-90\n"
    opening = """
      No volumes were moved.

      node   capacity  before  after  volumes
      a     400.0 KiB     90%    90%        2  still full: found no move that fits and is worthwhile

      a: x, y
      """

    expect run_command("plan - --placement", input: input) == whole_report(opening, Totals {})
  })
}

test "a full node is out of time only if the rules allow it a move in the final cluster"
    with scenarios {
  with_tool(() => {
    input = "node a 100\nvolume x 1-30\nvolume p 101-160\nnode b 100\nvolume y 201-230\n"
      + "volume q 301-360\nnode c 1000\nvolume z 1001-1900\nnode d 100\nstay y q\n"
    opening = """
      No volumes were moved.

      node   capacity  before  after  volumes
      a     400.0 KiB     90%    90%        2  still full: out of time
      b     400.0 KiB     90%    90%        2  still full: held by placement rules
      c       3.9 MiB     90%    90%        1  still full: found no move that fits and is worthwhile
      d     400.0 KiB      0%     0%        0
      """

    expect run_command("plan - --stop-at 0", input: input) == whole_report(opening, Totals {})

    // Node c would take y until x arrives there.
    expect summary("plan - --stop-at 8", rivals).has("b 400.0 KiB 90% 90% 2 {out_of_time}")
    expect summary("plan - --stop-at 10", rivals).has("b 400.0 KiB 90% 90% 2 {held}")
  })
}

test "a node is out of time if it just misses its turn, or had only a last resort" with scenarios {
  with_tool(() => {
    expect summary("plan - --stop-at 11", rivals + "node d 500")
      .has("b 400.0 KiB 90% 90% 2 {out_of_time}")
    expect summary("plan - --stop-at 0", one_full_node + "node b 1000\nvolume z 1001-1700")
      .has("a 400.0 KiB 95% 95% 2 {out_of_time}")
  })
}

test "the marks count a group that's worthwhile only as a whole" with scenarios {
  with_tool(() => {
    (option, rules, mark) =
      each((" --stop-at 0", "", out_of_time), ("", "stay v0 v1 v2 v3 v4 v5 v6 v7 v8", held))

    expect summary("plan - --min-yield 40{option}", nine_pairs() + rules)[1]
      == "a 264.0 KiB 90% 90% 9 {mark}"
    expect summary("plan - --min-yield 41{option}", nine_pairs() + rules)[1]
      == "a 264.0 KiB 90% 90% 9 {still_full}"
  })
}
