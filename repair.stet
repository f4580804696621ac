// Gets an intact capability block over a noisy cable, by reading it again and letting the copies
// vote on each bit.

must only panic explicitly

import ./capabilities { Block, block_size, is_intact }
import ./connector { Connector }

const count_bits = 4

// This is as far as a count of four bits goes.
pub const max_reads = (1 << count_bits) - 1
pub type ReadCount = Int where 0 <= it <= max_reads

type Offset = Int where 0 <= it < block_size
type Bit = Int where 0 <= it < 8

// Counts the copies in which each bit was set. The counts are bit-sliced, so planes[k] holds bit k
// of all 1,024 of them, and one operation on a byte or a vector works on many counts at once.
type Votes { planes: [Block; count_bits] = [[0; block_size]; count_bits], copies: ReadCount = 0 }

spec fn bit_of(byte: u8, bit: Bit) -> Int { Int((byte >> bit) & 1) }

// How many of the copies had this bit set.
spec fn Votes.count(self, at: Offset, bit: Bit) -> Int {
  bit_of(@planes[0][at], bit)
    + 2 * bit_of(@planes[1][at], bit)
    + 4 * bit_of(@planes[2][at], bit)
    + 8 * bit_of(@planes[3][at], bit)
}

// Adds each bit of `carries` to that of `plane`, and leaves in `carries` what overflowed.
fn half_add(edit plane: Block, edit carries: Block) {
  claim every at: Offset {
    every bit: Bit {
      bit_of(plane[at], bit) + 2 * bit_of(carries[at], bit)
        == bit_of((old plane)[at], bit) + bit_of((old carries)[at], bit)
    }
  }

  for i in 0..block_size {
    (plane[i], carries[i]) = (plane[i] ^ carries[i], plane[i] & carries[i])
  }
}

fn Votes.add(edit self, block: Block) {
  require @copies < max_reads

  claim @copies == old @copies + 1
  claim every at: Offset {
    every bit: Bit {
      if (old self).count(at, bit) < max_reads {
        @count(at, bit) == (old self).count(at, bit) + bit_of(block[at], bit)
      }
    }
  }

  var carries = block
  for edit plane in @planes { half_add(edit plane, edit carries) }
  @copies += 1
}

// Returns the bits that were set in more than half of the copies.
fn Votes.majority(self) -> Block {
  claim every at: Offset {
    every bit: Bit {
      (bit_of(result[at], bit) == 1) == (2 * @count(at, bit) > @copies)
    }
  }

  // Adding this to a count carries out of its top bit just when the count is over half.
  bias = max_reads - @copies / 2
  var carries = [u8(0); block_size]
  for k, plane in @planes {
    is_bias_set = (bias >> k) & 1 == 1
    for i in 0..block_size {
      carries[i] = if is_bias_set { plane[i] | carries[i] } else { plane[i] & carries[i] }
    }
  }

  carries
}

// `is_repaired` means that no one copy was intact, and that the block came from their votes.
pub data Reading { block: Block, reads: ReadCount, is_repaired: Bool }

pub type Unreadable = silent | damaged

spec fn copies_read() -> Int {
  Connector.read_block.calls.count(call => call.result is some(some(_)))
}

spec fn copies_with(at: Offset, bit: Bit) -> Int {
  Connector.read_block.calls.count(
    call => call.result is some(some(block)) and bit_of(block[at], bit) == 1
  )
}

spec fn is_majority(block: Block) -> Bool {
  every at: Offset {
    every bit: Bit {
      (bit_of(block[at], bit) == 1) == (2 * copies_with(at, bit) > copies_read())
    }
  }
}

spec fn has_no_intact_copy() -> Bool {
  every Connector.read_block returned answer {
    if answer is some(block) { not is_intact(block) }
  }
}

// The votes start afresh at each call, so none are left over from another projector.
pub fn read_intact_block() -> Reading fails Unreadable {
  claim if succeeds { is_intact(result.block) }

  // The block is the last copy, or else the majority of the copies that this call read.
  claim if succeeds {
    result.reads == Connector.read_block.calls.size
      and if result.is_repaired {
        is_majority(result.block) and has_no_intact_copy()
      } else {
        last Connector.read_block returned some(result.block)
      }
  }

  // It only gives up if neither a copy nor their majority is intact.
  claim (fails :silent) == Connector.read_block never returned some(_)
  claim if fails { has_no_intact_copy() }
  claim if fails :damaged {
    any block: Block { is_majority(block) and not is_intact(block) }
  }

  claim Connector.read_block.calls.size <= max_reads
  claim if fails { Connector.read_block.calls.size == max_reads }
  claim terminates

  var votes = Votes {}
  for earlier_reads in 0..max_reads {
    invariant votes.copies == copies_read()
    invariant (votes.copies == 0) == Connector.read_block never returned some(_)
    invariant every at: Offset {
      every bit: Bit {
        votes.count(at, bit) == copies_with(at, bit) and votes.count(at, bit) <= votes.copies
      }
    }

    invariant votes.copies == 0 or not is_intact(votes.majority())

    reads = earlier_reads + 1
    block = Connector.read_block() else continue
    if is_intact(block) { return Reading { block, reads, is_repaired: false } }

    votes.add(block)
    voted = votes.majority()
    if is_intact(voted) { return Reading { block: voted, reads, is_repaired: true } }
  }

  if votes.copies == 0 { fail :silent }
  fail :damaged
}
