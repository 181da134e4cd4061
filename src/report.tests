import ./helpers { move_id, volume, volumes }
import ./ids { NodeName }
import ./planner { Plan }
import ./source { MoveResult }
import ./transfer { Departure }

fn record(result: MoveResult) -> MoveRecord {
  group = Set.of(volumes([0, 1]))
  plan = Plan {
    destination: NodeName("b"),
    group,
    savings: 512,
    savings_alone: 1,
    to_send: 9,
    limit: :target,
  }

  MoveRecord {
    move: move_id(1),
    plan,
    reported_at: 7,
    writes_waited_until: none,
    blocks_sent: 5,
    result,
  }
}

fn finished() -> MoveRecord {
  record(:moved(Departure { volumes: volumes([0]), freed: 3, sharing_lost: 2 }))
}

test "a move names the volumes that were deleted on the way" {
  expect describe_move(finished()).lines() == [
    "a -> b at tick 7: v0, v1 (deleted meanwhile)",
    "  predicted 2.0 MiB together, against 4.0 KiB counting each alone",
    "  freed 12.0 KiB, sent 20.0 KiB, sharing lost 8.0 KiB",
  ]
}

test "a canceled move frees nothing, but what it sent counts" {
  canceled = record(:canceled(:no_room))
  expect describe_move(canceled).ends_with("sending 20.0 KiB: the destination ran out of room\n")
  expect totals_section([finished(), canceled], 1000).lines() == [
    "Space freed:   12,288 bytes in 3 blocks",
    "Bytes sent:    40,960 bytes in 10 blocks, and 1,000 in identifiers and headers",
    "Sharing lost:  8,192 bytes in 2 blocks",
  ]
}

expect audit_section([:lost(volume(0))]) == "Audit:    FAILED: v0 is on no node\n"
