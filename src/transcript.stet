// One line for each message, for following a run by eye.
import ./changes { Action, Change, Outcome }
import ./ids { BlockId }
import ./protocol { Message, Reply, Request, Tag }

pub fn describe(message: Message) -> Text {
  match message {
    :request(peer, tag, request) =>
      "{tag.move.source} -> {peer}: {move_name(tag)}: {describe_request(request)}"
    :reply(peer, tag, reply) =>
      "{peer} -> {tag.move.source}: {move_name(tag)}: {describe_reply(reply)}"
    :change(node, change) =>
      "client -> {node}: {change_name(change)}: {describe_action(change.action)}"
    :outcome(node, change, outcome) =>
      "{node} -> client: {change_name(change)}: {describe_outcome(outcome)}"
  }
}

fn move_name(tag: Tag) -> Text { "move {tag.move.source}/{tag.move.number}" }

fn change_name(change: Change) -> Text { "change {change.volume}/{change.number}" }

fn count(blocks: [BlockId]) -> Text { blocks.size.with_noun("block", "blocks") }

fn describe_request(request: Request) -> Text {
  match request {
    :compare(blocks) => "compare {count(blocks)}"
    :reserve(room, :target, _) => "reserve room for {room}"
    :reserve(room, :last_resort, _) => "reserve room for {room}, as a last resort"
    :store(blocks) => "store {count(blocks)}"
    :commit(volumes) => "commit {volumes.size.with_noun("volume", "volumes")}"
    :cancel => "cancel"
  }
}

fn describe_reply(reply: Reply) -> Text {
  match reply {
    :pinned(blocks, room, _) => "pinned {count(blocks)}, with room for {room.target} more"
    :reserved => "reserved"
    :ended(:barred) => "canceled by a placement rule"
    :ended(ending) => ending.name
  }
}

fn describe_action(action: Action) -> Text {
  match action {
    :write(slot, block) => "write block {block} to slot {slot}"
    :discard(slot) => "discard slot {slot}"
    :delete_volume => "delete the volume"
  }
}

fn describe_outcome(outcome: Outcome) -> Text {
  match outcome {
    :done => "done"
    :no_space => "no space"
    :moved_to(node) => "moved to {node}"
  }
}
