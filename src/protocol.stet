// What the two ends of a move say to each other. The source asks, and the destination only answers.
// Any message may be lost, repeated or overtaken.
import ./changes { Change, Outcome }
import ./ids { BlockId, MoveId, NodeName, VolumeName }
import ./savings { Group }
import ./store { Volume }

// How far a move may fill its destination: up to its target, or to one block short of being full.
pub type Limit = target | last_resort

// How many more blocks a node would promise to take under each limit. A full one has no room.
pub data Room { target: Size, last_resort: Size, is_full: Bool }

pub fn Room.under(self, limit: Limit) -> Size {
  match limit {
    :target => @target
    :last_resort => @last_resort
  }
}

pub type Request =
  | compare(List<BlockId>)           // Which of these do you have? Only identifiers are sent.
  | reserve(Size, Limit, Group)      // Keep room for this many blocks, and a place for the group.
  | store(List<BlockId>)             // Here are blocks that you lack, with their contents.
  | commit(Map<VolumeName, Volume>)  // These volumes are now yours.
  | cancel

// Whether a `pinned` answer to the request says if the destination has this block.
pub spec fn Request.names(self, block: BlockId) -> Bool {
  self is :compare(blocks) | :store(blocks) and blocks.has(block)
}

// A node's volumes that an `apart` rule names, whether they're stored or reserved for.
pub type Residents = Set<VolumeName>

pub type Reply =
  // I have these, and will keep them for this move. The residents are there for choosing a
  // destination, so they're listed only for a comparison of a move that has yet to reserve.
  | pinned(blocks: List<BlockId>, room: Room, residents: Residents)
  | reserved
  | ended(Ending)

// A move is `barred` if it's canceled because it would break a placement rule.
pub type Ending = committed | canceled | barred

// Each request that a source makes, even a retry, has a new serial number, which its reply repeats.
pub data Tag { move: MoveId, serial: Int }

// All that crosses the network. Each case names the node at one end. At the other is the move's
// source, or the volume's client.
pub type Message =
  | request(to: NodeName, tag: Tag, request: Request)
  | reply(from: NodeName, tag: Tag, reply: Reply)
  | change(to: NodeName, change: Change)
  | outcome(from: NodeName, change: Change, outcome: Outcome)

// The node that the message goes to, or none if it's for a client.
pub spec fn Message.receiver(self) -> NodeName? {
  match self {
    :request(to, _, _) | :change(to, _) => to
    :reply(_, tag, _) => tag.move.source
    :outcome(_, _, _) => none
  }
}

const header_bytes = 64
const identifier_bytes = 32

// What the message costs a move, apart from the contents of blocks.
pub fn Message.overhead_bytes(self) -> Int {
  identifiers = match self {
    :request(_, _, :compare(blocks) | :store(blocks)) | :reply(_, _, :pinned(blocks, _, _)) =>
      blocks.size
    :request(_, _, :commit(volumes)) => volumes.map((_, volume) => volume.layout.size).sum()
    :request(_, _, :reserve(_, _, _) | :cancel) | :reply(_, _, :reserved | :ended(_)) => 0
    :change(_, _) | :outcome(_, _, _) => return 0
  }

  header_bytes + identifiers * identifier_bytes
}
