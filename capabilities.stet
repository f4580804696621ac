// The capability block, in which a projector says what it can do. It has 128 bytes, and its numbers
// are little-endian.
//
//   offset  size
//        0     4  "HALL"
//        4     8  the projector's id
//       12     4  its fastest pixel clock, in kilohertz
//       16     1  its fastest rate, from 0 for 1620 Mb/s to 3 for 8100 Mb/s
//       17     1  its lanes, which are 1, 2 or 4
//       18     1  how many of the mode entries are in use
//       19   105  15 mode entries: width (2), height (2), refresh in centihertz (2) and depth (1)
//      124     4  the CRC-32 of all the bytes before it

pub module

must not panic

import crc
import ./links { LaneCount, Link, Rate }
import ./modes { Centihertz, Depth, Mode, Pixels, mode_text }

pub const block_size = 128
pub const max_modes = 15

const magic = "HALL"
const id_at = 4
const pixel_clock_at = 12
const rate_at = 16
const lanes_at = 17
const count_at = 18
const entries_at = 19
const entry_size = 7
const checksum_at = 124

pub type Block = [u8; block_size]
pub type ModeCount = Int where 0 <= it <= max_modes

pub type EntryNumber = width | height | refresh | depth

// A mode entry with a number that no Mode can have. Its numbers are as the block lists them, so the
// refresh is in centihertz, and its position is counted from 0.
pub data UnusableEntry {
  position: Size,
  width: u16,
  height: u16,
  refresh: u16,
  depth: u8,
  first_impossible: EntryNumber,
}

UnusableEntry is Shown {
  fn text(self) -> Text {
    numbers = mode_text(@width, @height, @refresh, @depth)
    "entry {@position} ({numbers}) has an impossible {@first_impossible.name}"
  }
}

// A projector supports every rate up to `rate`, and every width up to `lanes`.
pub data Abilities {
  id: u64,
  max_pixel_clock_khz: u32,
  rate: Rate,
  lanes: LaneCount,
  modes: [Mode?; max_modes],

  // This is only a count of the records in `unusable`. Report.unusable_entries() lists them.
  unusable_entries: ModeCount = 0,

  // The record of each entry that `decode` left out of the modes, at its position in the block.
  // `encode` ignores both this and the count.
  unusable: [UnusableEntry?; max_modes] = [none; max_modes],
}

pub type BadBlock = checksum | magic | rate | lanes | mode_count

BadBlock is Shown {
  fn text(self) -> Text {
    match self {
      :checksum => "the capability block fails its checksum"
      :magic => "the capability block is of an unknown kind"
      :rate => "the capability block has an unknown rate"
      :lanes => "the capability block has an impossible number of lanes"
      :mode_count => "the capability block claims more modes than it has room for"
    }
  }
}

pub fn Abilities.supports_link(self, link: Link) -> Bool {
  link.rate.megabits <= @rate.megabits and link.lanes <= @lanes
}

// Listing a mode isn't enough, since a projector may list one that's beyond its own pixel clock.
pub fn Abilities.supports_mode(self, mode: Mode) -> Bool {
  @modes.has(some(mode)) and mode.timing().pixel_clock_khz <= @max_pixel_clock_khz
}

pub fn is_intact(block: Block) -> Bool {
  block.load_le32(checksum_at) == crc.crc32(0, block[..checksum_at])
}

// The spec functions have their numbers from the layout above, and share no constants with the
// code. This one gives the first thing that's wrong with a block's checksum or header.
spec fn first_flaw(block: Block) -> BadBlock? {
  if block.load_le32(124) != crc.crc32(0, block[..124]) { return :checksum }
  if [block[0], block[1], block[2], block[3]] != ['H', 'A', 'L', 'L'] { return :magic }
  if block[16] > 3 { return :rate }
  if block[17] is not 1 | 2 | 4 { return :lanes }
  if block[18] > 15 { :mode_count } else { none }
}

// Whether an entry gives a mode just if it's in use and possible, and as the block has it.
spec fn is_entry(block: Block, index: Int, entry: Mode?) -> Bool {
  if not 0 <= index < min(block[18], 15) { return entry is none }
  at = 19 + 7 * index
  width = block.load_le16(at)
  height = block.load_le16(at + 2)
  refresh = block.load_le16(at + 4)
  depth = block[at + 6]
  match entry {
    some(mode) => mode.width == width
      and mode.height == height
      and mode.refresh == refresh
      and mode.depth == depth
    none => width < 64 or height < 64 or refresh < 1000 or not 6 <= depth <= 16
  }
}

// Whether an entry is recorded just if it's in use and impossible, and as the block has it.
spec fn is_accounted_for(block: Block, index: Int, record: UnusableEntry?) -> Bool {
  if not 0 <= index < min(block[18], 15) { return record is none }
  at = 19 + 7 * index
  width = block.load_le16(at)
  height = block.load_le16(at + 2)
  refresh = block.load_le16(at + 4)
  depth = block[at + 6]
  entry = record else return width >= 64 and height >= 64 and refresh >= 1000 and 6 <= depth <= 16
  entry.position == index
    and (entry.width, entry.height, entry.refresh, entry.depth) == (width, height, refresh, depth)
    and match entry.first_impossible {
      :width => width < 64
      :height => width >= 64 and height < 64
      :refresh => width >= 64 and height >= 64 and refresh < 1000
      :depth => width >= 64 and height >= 64 and refresh >= 1000 and not 6 <= depth <= 16
    }
}

pub fn decode(block: Block) -> Abilities fails BadBlock {
  claim if succeeds { is_intact(block) }
  claim if fails problem { problem == first_flaw(block) } else { first_flaw(block) is none }

  // The abilities are what the block says. No mode is made up, and no usable one is left out.
  claim if succeeds {
    result.id == block.load_le64(4)
      and result.max_pixel_clock_khz == block.load_le32(12)
      and Int(result.rate) == block[16]
      and result.lanes == block[17]
      and result.unusable_entries == result.modes[..block[18]].count(entry => entry is none)
      and every index, entry in result.modes { is_entry(block, index, entry) }
  }

  // No entry vanishes. One that gives no mode is recorded, with the first number that's to blame.
  claim if succeeds {
    every index, record in result.unusable { is_accounted_for(block, index, record) }
  }

  if not is_intact(block) { fail :checksum }
  if not block.starts_with(magic) { fail :magic }
  rate = Rate.all.get(block[rate_at]) else fail :rate
  lanes = LaneCount.of(block[lanes_at]) else fail :lanes
  count = ModeCount.of(block[count_at]) else fail :mode_count

  var modes: [Mode?; max_modes] = [none; max_modes]
  var unusable: [UnusableEntry?; max_modes] = [none; max_modes]
  for position in 0..count {
    at = entries_at + position * entry_size
    width = block.load_le16(at)
    height = block.load_le16(at + 2)
    refresh = block.load_le16(at + 4)
    depth = block[at + 6]
    modes[position] = mode_of(width, height, refresh, depth) catch first_impossible {
      unusable[position] = UnusableEntry {
        position,
        width,
        height,
        refresh,
        depth,
        first_impossible,
      }

      continue
    }
  }

  Abilities {
    id: block.load_le64(id_at),
    max_pixel_clock_khz: block.load_le32(pixel_clock_at),
    rate,
    lanes,
    modes,
    unusable_entries: unusable[..count].count(record => record is not none),
    unusable,
  }
}

// Fails with the first number that's impossible.
fn mode_of(width: u16, height: u16, refresh: u16, depth: u8) -> Mode fails EntryNumber {
  Mode {
    width: Pixels.of(width) else fail :width,
    height: Pixels.of(height) else fail :height,
    refresh: Centihertz.of(refresh) else fail :refresh,
    depth: Depth.of(depth) else fail :depth,
  }
}

// Returns the block of a projector that has these abilities. It lists just the modes, and ignores
// `unusable` and `unusable_entries`.
pub fn encode(abilities: Abilities) -> Block {
  var block = [u8(0); block_size]
  block[..id_at].copy_from(magic.bytes)
  block.store_le64(id_at, abilities.id)
  block.store_le32(pixel_clock_at, abilities.max_pixel_clock_khz)
  block[rate_at] = u8(Int(abilities.rate))
  block[lanes_at] = u8(abilities.lanes)

  var count = 0
  for entry in abilities.modes {
    mode = entry else continue
    at = entries_at + count * entry_size
    block.store_le16(at, u16(mode.width))
    block.store_le16(at + 2, u16(mode.height))
    block.store_le16(at + 4, u16(mode.refresh))
    block[at + 6] = u8(mode.depth)
    count += 1
  }

  block[count_at] = u8(count)
  seal(edit block)
  block
}

// Writes the checksum of whatever the block holds.
pub fn seal(edit block: Block) {
  block.store_le32(checksum_at, crc.crc32(0, block[..checksum_at]))
}

// Puts a list of modes in the form that Abilities has them in.
pub fn mode_entries(modes: [Mode]) -> [Mode?; max_modes] {
  require modes.size <= max_modes

  var entries: [Mode?; max_modes] = [none; max_modes]
  for i, mode in modes { entries[i] = mode }
  entries
}
