// The speeds and widths that a link can run at, and which modes each can carry.

pub module

must not panic

import ./modes { Mode }

// The bit rate of one lane, on the wire.
pub table Rate | megabits: Megabits {
  low          | 1620
  medium       | 2700
  high         | 5400
  ultra        | 8100
}

type Megabits = Int where 1620 <= it <= 8100

pub const max_lanes = 4

// A narrower link uses the lowest-numbered lanes.
pub type LaneCount = Int where it == 1 or it == 2 or it == 4

// These are in the order that the driver falls back through, from the most bandwidth to the least.
// Where two tie, the slower rate is first, since it has more margin on a long cable.
pub table Link | rate: Rate | lanes: LaneCount {
  ultra_x4     | :ultra     | 4
  high_x4      | :high      | 4
  ultra_x2     | :ultra     | 2
  medium_x4    | :medium    | 4
  high_x2      | :high      | 2
  ultra_x1     | :ultra     | 1
  low_x4       | :low       | 4
  medium_x2    | :medium    | 2
  high_x1      | :high      | 1
  low_x2       | :low       | 2
  medium_x1    | :medium    | 1
  low_x1       | :low       | 1
}

pub const link_count = 12

claim every a: Link {
  every b: Link {
    if Int(a) < Int(b) {
      a.kilobits_per_second() > b.kilobits_per_second()
        or (a.kilobits_per_second() == b.kilobits_per_second()
          and a.rate.megabits < b.rate.megabits)
    }
  }
}

Link is Shown {
  fn text(self) -> Text {
    "{@lanes.with_noun("lane", "lanes")} at {@rate.megabits} Mb/s"
  }
}

// The bandwidth that's left for the picture, which is 800 kilobits of each megabit because a byte
// takes ten bits on the wire.
pub fn Link.kilobits_per_second(self) -> Int { @lanes * @rate.megabits * 800 }

// Whether it asks less of the cable. The rate counts first, since a long cable's sound lanes fail
// at a fast one.
internal fn Link.is_easier_than(self, other: Link) -> Bool {
  (@rate.megabits, @lanes) < (other.rate.megabits, other.lanes)
}

pub fn Link.carries(self, mode: Mode) -> Bool {
  // Counted in bits on the wire, with no division and so no rounding.
  spec pixels_per_second = mode.timing().pixel_clock_khz * 1000
  claim result
    == (pixels_per_second * 3 * mode.depth * 10 <= @lanes * @rate.megabits * 1_000_000 * 8)

  mode.kilobits_per_second() <= @kilobits_per_second()
}
