import codec

const sample = Abilities {
  id: 0x0102_0304_0506_0708,
  max_pixel_clock_khz: 600_000,
  rate: :high,
  lanes: 4,
  modes: mode_entries([
    Mode { width: 1920, height: 1080, refresh: 6000 },
    Mode { width: 1280, height: 720, refresh: 5994, depth: 10 },
  ]),
}

fn sample_with(at: Size, byte: u8) -> Block {
  var block = encode(sample)
  block[at] = byte
  seal(edit block)
  block
}

// The bytes were made by Python's struct and zlib, from the layout in capabilities.stet.
test "the layout, byte for byte" {
  fields = "48414c4c0807060504030201c0270900020402800738047017080005d0026a170a"
  expect codec.hex(encode(sample)) == fields + "00".repeat(91) + "5cc1b816"
  expect decode(encode(sample)) == sample
}

test "decoding undoes encoding" (abilities: Abilities) {
  modes = mode_entries(abilities.modes.filter_map(entry => entry))
  expect decode(encode(abilities))
    == Abilities { ..abilities, modes, unusable_entries: 0, unusable: [none; max_modes] }
}

test "a full list of modes fits" {
  modes = List.filled_by(max_modes, i => Mode { width: 0xffff - i, height: 64, refresh: 0xffff })
  full = Abilities { ..sample, modes: mode_entries(modes) }
  expect decode(encode(full)) == full
}

test "any flipped bit is noticed" {
  for bit in 0..block_size * 8 {
    var block = encode(sample)
    block[bit / 8] ^= u8(1) << (bit % 8)
    expect decode(block) fails :checksum
  }
}

test "a wire that's stuck high or low isn't a block" {
  expect decode([each(u8(0), u8(0xff)); block_size]) fails :checksum
}

test "an impossible header is refused, even with a good checksum" {
  expect decode(sample_with(0, 'W')) fails :magic
  expect decode(sample_with(rate_at, 4)) fails :rate
  expect decode(sample_with(lanes_at, each(u8(0), u8(3), u8(5)))) fails :lanes
  expect decode(sample_with(count_at, 16)) fails :mode_count
}

test "an unusable entry is counted, and the others are kept" {
  abilities = decode(sample_with(entries_at + 6, 0))
  expect abilities.unusable_entries == 1
  expect abilities.modes[0] is none and abilities.modes[1] == sample.modes[1]
}

test "an entry is usable up to each limit, and not beyond it" {
  (at, least) = each((0, u16(64)), (2, u16(64)), (4, u16(1000)))
  for value in [least - 1, least] {
    var block = encode(sample)
    block.store_le16(entries_at + at, value)
    seal(edit block)
    expect decode(block).unusable_entries == if value < least { 1 } else { 0 }
  }

  for depth in u8(0)..=0xff {
    abilities = decode(sample_with(entries_at + 6, depth))
    expect abilities.unusable_entries == if 6 <= depth <= 16 { 0 } else { 1 }
  }
}

test "entries beyond the count are ignored" {
  expect decode(sample_with(count_at, 1)).modes[1] is none
}

test "a mode is supported if it's listed and within the pixel clock" {
  full_hd = Mode { width: 1920, height: 1080, refresh: 6000 }
  expect Abilities { ..sample, max_pixel_clock_khz: 133_320 }.supports_mode(full_hd)
  expect not Abilities { ..sample, max_pixel_clock_khz: 133_319 }.supports_mode(full_hd)
  expect not sample.supports_mode(Mode { ..full_hd, refresh: 5000 })
}

test "a link is supported up to the projector's rate and lanes" {
  small = Abilities { ..sample, rate: :medium, lanes: 2 }
  supported = Link.all.filter(link => small.supports_link(link))
  expect supported == [:medium_x2, :low_x2, :medium_x1, :low_x1]
}
