// What a run's moves freed, sent and cost in sharing.
import printf
import unicode
import ./audit { Finding }
import ./ids { block_bytes }
import ./simulation { Obstacle, Simulation }
import ./source { CancelReason, MoveRecord }

pub fn report(simulation: Simulation, findings: [Finding], shows_placement: Bool) -> Text {
  moves = simulation.moves()
  var sections: List<Text> = [moves_section(moves), nodes_section(simulation)]
  if shows_placement { sections.push(placement_section(simulation)) }
  sections.push(totals_section(moves, simulation.overhead_bytes))
  sections.push(activity_section(simulation) + audit_section(findings))
  sections.join("\n")
}

fn size(blocks: Int) -> Text { printf.format_size(blocks * block_bytes, :binary) }

fn moves_section(moves: [MoveRecord]) -> Text {
  if moves.is_empty() { "No volumes were moved.\n" } else { moves.map(describe_move).join("") }
}

fn describe_move(record: MoveRecord) -> Text {
  plan = record.plan
  sent = size(record.blocks_sent)
  outcome = match record.result {
    :moved(left) => "freed {size(left.freed)}, sent {sent}, sharing lost {size(left.sharing_lost)}"
    :canceled(reason) => "canceled after sending {sent}: {explain(reason)}"
  }

  names = plan.group.map(name => {
    was_deleted = record.result is :moved(left) and not left.volumes.has(name)
    if was_deleted { "{name} (deleted meanwhile)" } else { "{name}" }
  })

  wait = if record.writes_waited_until is some(tick) {
    "  its volumes took no writes until tick {tick}\n"
  } else {
    ""
  }

  "{record.move.source} -> {plan.destination} at tick {record.reported_at}: {names.join(", ")}\n"
    + "  predicted {size(plan.savings)} together, against {size(plan.savings_alone)} counting each alone\n"
    + "  {outcome}\n{wait}"
}

table explain(reason: CancelReason) -> Str {
  :no_room         => "the destination ran out of room"
  :no_answer       => "the destination stopped answering"
  :volumes_deleted => "the volumes were deleted"
  :breaks_rule     => "it would break a placement rule"
  :out_of_time     => "it ran out of time"
}

fn nodes_section(simulation: Simulation) -> Text {
  var rows: List<List<Text>> = [["node", "capacity", "before", "after", "volumes"]]
  for name, node in simulation.nodes {
    capacity = node.marks.capacity
    var row: List<Text> = [
      "{name}",
      size(capacity),
      "{simulation.used_at_start[name] * 100 / capacity}%",
      "{node.store.used() * 100 / capacity}%",
      "{node.store.volumes.size}",
    ]

    if node.is_full() {
      row.push("still full: {describe_obstacle(simulation.obstacle(name))}")
    }

    rows.push(row)
  }

  unicode.format_table(rows, [:left, :right, :right, :right, :right])
}

table describe_obstacle(obstacle: Obstacle) -> Str {
  :out_of_time   => "out of time"
  :held_by_rules => "held by placement rules"
  :no_move       => "found no move that fits and is worthwhile"
}

fn placement_section(simulation: Simulation) -> Text {
  lines = simulation.nodes.map((name, node) => {
    volumes = node.store.volumes.map((volume, _) => "{volume}").sorted()
    if volumes.is_empty() { "{name}: (no volumes)\n" } else { "{name}: {volumes.join(", ")}\n" }
  })

  lines.join("")
}

fn totals_section(moves: [MoveRecord], overhead_bytes: Int) -> Text {
  departures = moves.filter_map(record => if record.result is :moved(left) { left } else { none })
  sent = moves.sum(record => record.blocks_sent)
  "Space freed:   {exact_size(departures.sum(left => left.freed))}\n"
    + "Bytes sent:    {exact_size(sent)}, and {overhead_bytes.with_commas()} in identifiers and headers\n"
    + "Sharing lost:  {exact_size(departures.sum(left => left.sharing_lost))}\n"
}

fn exact_size(blocks: Int) -> Text {
  "{(blocks * block_bytes).with_commas()} bytes in {blocks.with_noun("block", "blocks")}"
}

fn activity_section(simulation: Simulation) -> Text {
  tally = simulation.clients.tally
  traffic = simulation.network.traffic
  changes = [
    tally.writes.with_noun("write", "writes"),
    tally.discards.with_noun("discard", "discards"),
    "{tally.deletions.with_noun("volume", "volumes")} deleted",
    "{tally.refused.with_noun("write", "writes")} refused for lack of space",
  ]

  messages = [
    traffic.messages.with_noun("message", "messages"),
    "{traffic.lost.with_commas()} lost",
    "{traffic.duplicated.with_commas()} duplicated",
    "{traffic.late.with_commas()} late",
  ]

  "Clients:  {changes.join(", ")}\nNetwork:  {messages.join(", ")}\n"
}

fn audit_section(findings: [Finding]) -> Text {
  if findings.is_empty() {
    return "Audit:    passed: reference counts are exact, no pins remain, and every volume is intact\n"
  }

  findings.map(finding => "Audit:    FAILED: {describe_finding(finding)}\n").join("")
}

fn describe_finding(finding: Finding) -> Text {
  match finding {
    :wrong_counts(node) => "the reference counts on {node} don't match its volumes"
    :pins_left(node) => "{node} still has pins"
    :room_still_reserved(node) => "{node} still has room reserved"
    :over_capacity(node) => "{node} holds more than its capacity"
    :lost(volume) => "{volume} is on no node"
    :on_two_nodes(volume) => "{volume} is on more than one node"
    :wrong_contents(volume) => "{volume} doesn't hold what its client wrote"
    :not_deleted(volume) => "{volume} was deleted, but still exists"
    :did_not_stay(volume) => "{volume} had to stay, but has moved"
    :not_together(volume) => "{volume} isn't with the rest of its set"
    :not_apart(volume) => "{volume} shares a node with a volume that it's kept apart from"
  }
}
