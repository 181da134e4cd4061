// What the two ends of a move say to each other. The source asks, and the destination only answers.
// Any message may be lost, repeated or overtaken.
import ./ids { BlockId, VolumeName }
import ./store { Volume }

pub type Request =
  | compare(List<BlockId>)           // Which of these do you have? Only identifiers are sent.
  | reserve(Size)                    // Keep room for this many blocks.
  | store(List<BlockId>)             // Here are blocks that you lack, with their contents.
  | commit(Map<VolumeName, Volume>)  // These volumes are now yours.
  | cancel

pub type Reply =
  | pinned(blocks: List<BlockId>, room: Size)  // I have these, and will keep them for this move.
  | reserved
  | ended(Ending)

pub type Ending = committed | canceled
