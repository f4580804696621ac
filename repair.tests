import random
import ./samples { hall_with, modern }
import ./simulator { Cable }

const good = capabilities.encode(modern)

with Connector = hall_with(modern, Cable(10))

fn flipped(at: Size, bits: u8) -> Block {
  var block = good
  block[at] ^= bits
  block
}

fn plain_majority(copies: [Block]) -> Block {
  var block = [u8(0); block_size]
  for i in 0..block_size {
    for bit in 0..8 {
      ones = copies.count(each => (each[i] >> bit) & 1 == 1)
      if ones > copies.size - ones { block[i] |= u8(1) << bit }
    }
  }

  block
}

test "the votes match a plain count, for any number of copies" (seed: u64) {
  var rng = random.new(seed), votes = Votes {}, copies = List<Block>()
  for _ in 0..max_reads {
    // The first two bytes have the lowest count and the highest.
    var block = [u8(0); block_size]
    block[1] = 0xff
    block[2..].copy_from(rng.bytes(block_size - 2))
    votes.add(block)
    copies.push(block)
    expect votes.majority() == plain_majority(copies)
  }
}

test "a clean cable takes one read" {
  expect read_intact_block() == Reading { block: good, reads: 1, is_repaired: false }
}

test "a damaged or lost copy is read again" {
  Connector.read_block.answer_next(each(some(flipped(3, 1)), none))
  expect read_intact_block() == Reading { block: good, reads: 2, is_repaired: false }
}

test "three copies that are damaged in different places repair each other" {
  for block in [flipped(0, 0xff), flipped(20, 0xff), flipped(127, 0xff)] {
    Connector.read_block.answer_next(block)
  }

  expect read_intact_block() == Reading { block: good, reads: 3, is_repaired: true }
}

test "the last read still counts" {
  for _ in 1..max_reads { Connector.read_block.answer_next(none) }
  expect read_intact_block().reads == max_reads
}

test "a cable that flips one bit in twenty is repaired" {
  Connector.cable.bit_errors = 0.05
  for _ in 0..100 {
    reading = read_intact_block()
    expect reading.block == good and reading.is_repaired
  }
}

test "damage that's in every copy can't be repaired" {
  Connector.plug_in(simulator.Projector { abilities: modern, block: flipped(20, 1) })
  expect read_intact_block() fails :damaged
  expect Connector.read_block.calls.size == max_reads
}

test "a projector that never answers is reported as silent" {
  Connector.cable.lost_answers = 1.0
  expect read_intact_block() fails :silent
}

test "one damaged copy among lost ones is reported as damage, and not as silence" {
  Connector.cable.lost_answers = 1.0
  Connector.read_block.answer_next(flipped(20, 1))
  expect read_intact_block() fails :damaged
}

test "the last read's vote can still repair the block" {
  // A tie counts as 0, so this damages a bit that should be 1.
  for _ in 0..max_reads / 2 { Connector.read_block.answer_next(flipped(0, 8)) }
  for at in 1..=max_reads / 2 + 1 { Connector.read_block.answer_next(flipped(at, 1)) }
  expect read_intact_block() == Reading { block: good, reads: max_reads, is_repaired: true }
}
