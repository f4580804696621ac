// Gets an intact capability block over a noisy cable, by reading it again and letting the copies
// vote on each bit.

must only panic explicitly

import ./capabilities { Block, block_size, is_intact }
import ./connector { Connector }

const count_bits = 4

// This is as far as a count of four bits goes.
pub const max_reads = (1 << count_bits) - 1
pub type ReadCount = Int where 0 <= it <= max_reads

// Counts the copies in which each bit was set. The counts are bit-sliced, so planes[k] holds bit k
// of all 1,024 of them, and one operation on a byte or a vector works on many counts at once.
type Votes { planes: [Block; count_bits] = [[0; block_size]; count_bits], copies: ReadCount = 0 }

fn Votes.add(edit self, block: Block) {
  require @copies < max_reads

  var carries = block
  for edit plane in @planes {
    for i in 0..block_size {
      (plane[i], carries[i]) = (plane[i] ^ carries[i], plane[i] & carries[i])
    }
  }

  @copies += 1
}

// Returns the bits that were set in more than half of the copies.
fn Votes.majority(self) -> Block {
  // Adding this to a count carries out of its top bit just when the count is over half.
  bias = max_reads - @copies / 2
  var carries = [u8(0); block_size]
  for k, plane in @planes {
    is_bias_set = (bias >> k) & 1 == 1
    for i in 0..block_size {
      carries[i] = if is_bias_set { plane[i] | carries[i] } else { plane[i] & carries[i] }
    }
  }

  carries
}

// `is_repaired` means that no one copy was intact, and that the block came from their votes.
pub data Reading { block: Block, reads: ReadCount, is_repaired: Bool }

pub type Unreadable = silent | damaged

// The votes start afresh at each call, so none are left over from another projector.
pub fn read_intact_block() -> Reading fails Unreadable {
  claim if succeeds { is_intact(result.block) }
  claim Connector.read_block.calls.size <= max_reads
  claim if fails { Connector.read_block.calls.size == max_reads }
  claim terminates

  var votes = Votes {}
  for earlier_reads in 0..max_reads {
    invariant votes.copies <= earlier_reads

    reads = earlier_reads + 1
    block = Connector.read_block() else continue
    if is_intact(block) { return Reading { block, reads, is_repaired: false } }

    votes.add(block)
    voted = votes.majority()
    if is_intact(voted) { return Reading { block: voted, reads, is_repaired: true } }
  }

  if votes.copies == 0 { fail :silent }
  fail :damaged
}
