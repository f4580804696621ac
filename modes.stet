// Picture modes, how they rank, and the timing that each one needs.

pub module

must not panic

// Each upper limit is that of a 16-bit field in the capability block. The lower limits keep the
// pixel clock, which is a whole number of kilohertz, within 1% of the one that the mode asks for.
pub type Pixels = Int where 64 <= it <= 0xffff
pub type Centihertz = Int where 1000 <= it <= 0xffff

// The bits for each of red, green and blue.
pub type Depth = Int where 6 <= it <= 16

pub data Mode { width: Pixels, height: Pixels, refresh: Centihertz, depth: Depth = 8 }

Mode is Shown {
  fn text(self) -> Text { mode_text(@width, @height, @refresh, @depth) }
}

// The numbers needn't be ones that a Mode can have.
internal fn mode_text(width: Size, height: Size, refresh: Size, depth: Size) -> Text {
  fraction = if refresh % 100 == 0 { "" } else { ".{(refresh % 100).zero_pad(2)}" }
  "{width}x{height} at {refresh / 100}{fraction} Hz, {depth}-bit"
}

// More pixels come first, because slides need detail more than motion. The width breaks ties, so
// the order in which a projector lists its modes never matters.
pub fn Mode.outranks(self, other: Mode) -> Bool {
  area = @width * @height
  other_area = other.width * other.height
  if area != other_area { return area > other_area }
  if @refresh != other.refresh { return @refresh > other.refresh }
  if @depth != other.depth { return @depth > other.depth }
  @width > other.width
}

pub type Blanking = Int where 1 <= it <= 0xffff

// One direction of a scan, in pixels or in lines. Its parts are sent in this order.
pub data Axis { active: Pixels, front_porch: Blanking, sync: Blanking, back_porch: Blanking }

pub fn Axis.total(self) -> Int { @active + @front_porch + @sync + @back_porch }

pub data Timing { horizontal: Axis, vertical: Axis, pixel_clock_khz: Int }

// The blanking follows the second version of CVT's reduced blanking.
const horizontal_front_porch = 8
const horizontal_sync = 32
const horizontal_back_porch = 40
const min_vertical_front_porch = 1
const vertical_sync = 8
const vertical_back_porch = 6
const min_vertical_blank_us = 460

// A frame lasts 100_000_000 / refresh microseconds.
const centihertz_microseconds = 100_000_000

pub fn Mode.timing(self) -> Timing {
  claim result.horizontal.active == @width and result.vertical.active == @height

  // The clock is the exact one, rounded down to a whole kilohertz.
  spec exact = result.horizontal.total() * result.vertical.total() * @refresh
  claim result.pixel_clock_khz * 100_000 <= exact < (result.pixel_clock_khz + 1) * 100_000

  // The projector gets at least 460 microseconds between frames.
  claim (result.vertical.total() - @height) * 100_000_000
    >= 460 * result.vertical.total() * @refresh

  blank_share = min_vertical_blank_us * @refresh
  blank_lines = @height * blank_share / (centihertz_microseconds - blank_share) + 1
  horizontal = Axis {
    active: @width,
    front_porch: horizontal_front_porch,
    sync: horizontal_sync,
    back_porch: horizontal_back_porch,
  }

  vertical = Axis {
    active: @height,
    front_porch: max(blank_lines - vertical_sync - vertical_back_porch, min_vertical_front_porch),
    sync: vertical_sync,
    back_porch: vertical_back_porch,
  }

  pixel_clock_khz = horizontal.total() * vertical.total() * @refresh / 100_000
  Timing { horizontal, vertical, pixel_clock_khz }
}

// The bandwidth that the mode needs, blanking included. Nothing is rounded, since this is the clock
// that's really sent.
pub fn Mode.kilobits_per_second(self) -> Int { @timing().pixel_clock_khz * 3 * @depth }

// The ranking is a strict order in which no two modes tie.
pub proof fn ranking_is_a_total_order(a: Mode, b: Mode, c: Mode) {
  claim not (a.outranks(b) and b.outranks(a))
  claim a == b or a.outranks(b) or b.outranks(a)
  claim if a.outranks(b) and b.outranks(c) { a.outranks(c) }
}

// The ranking's keys, in the order that README.md gives them.
pub proof fn ranking_is_as_documented(a: Mode, b: Mode) {
  claim a.outranks(b) == (rank(a) > rank(b))
}

spec fn rank(mode: Mode) -> (Int, Int, Int, Int) {
  (mode.width * mode.height, mode.refresh, mode.depth, mode.width)
}
