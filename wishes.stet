// What the lecturer would like, and how that changes the ranking. A wish rules nothing out.

pub module

must not panic

import ./modes { Mode }

pub type Positive = Int where it >= 1

// A ratio, such as 16:9.
pub data Shape { width: Positive, height: Positive }

// A size in pixels.
pub data Resolution { width: Positive, height: Positive }

// These count in this order.
pub data Wishes {
  least_refresh_hz: Positive? = none,
  shape: Shape? = none,
  largest_size: Resolution? = none,
}

pub type Wish = least_refresh_hz(Positive) | shape(Shape) | largest_size(Resolution)

Wish is Shown {
  fn text(self) -> Text {
    match self {
      :least_refresh_hz(hertz) => "a refresh of at least {hertz} Hz"
      :shape(shape) => "a shape of {shape.width}:{shape.height}"
      :largest_size(size) => "a size of at most {size.width}x{size.height}"
    }
  }
}

fn Wishes.in_order(self) -> [Wish?; 3] {
  [
    @least_refresh_hz.map(hertz => Wish.least_refresh_hz(hertz)),
    @shape.map(shape => Wish.shape(shape)),
    @largest_size.map(size => Wish.largest_size(size)),
  ]
}

// The next three are the rules as README.md gives them, and share nothing with the code.
pub spec fn Wish.is_met_by(self, mode: Mode) -> Bool {
  match self {
    :least_refresh_hz(hertz) => mode.refresh >= 100 * hertz - 50
    :shape(shape) => {
      error = mode.width * shape.height - mode.height * shape.width
      100 * max(error, -error) <= mode.height * shape.width
    }
    :largest_size(size) => not (mode.width > size.width or mode.height > size.height)
  }
}

spec fn rounded_hertz(mode: Mode) -> Int {
  mode.refresh / 100 + (if mode.refresh % 100 >= 50 { 1 } else { 0 })
}

// Whether `a` beats `b` on this wish alone.
pub spec fn Wish.favors(self, a: Mode, b: Mode) -> Bool {
  not @is_met_by(b)
    and (@is_met_by(a) or match self {
      :least_refresh_hz(_) => rounded_hertz(a) > rounded_hertz(b)
      :shape(_) => false
      :largest_size(_) => a.width * a.height < b.width * b.height
    })
}

// How badly a mode misses the wish, or 0 if it meets it.
fn Wish.shortfall(self, mode: Mode) -> Int {
  claim result >= 0 and (result == 0) == @is_met_by(mode)

  match self {
    :least_refresh_hz(hertz) => max(hertz - (mode.refresh + 50) / 100, 0)
    :shape(shape) => {
      // Both ratios are multiplied by both heights, so nothing is rounded.
      actual = i128(mode.width) * shape.height
      wanted = i128(mode.height) * shape.width
      if 99 * wanted <= 100 * actual <= 101 * wanted { 0 } else { 1 }
    }
    :largest_size(size) => {
      if mode.width <= size.width and mode.height <= size.height {
        0
      } else {
        mode.width * mode.height
      }
    }
  }
}

spec fn Wish.decides(self, a: Mode, b: Mode) -> Bool { @favors(a, b) or @favors(b, a) }

// The first wish on which two modes don't tie.
internal fn Wishes.deciding_wish(self, a: Mode, b: Mode) -> Wish? {
  claim if @least_refresh_hz is some(hertz) and Wish.least_refresh_hz(hertz).decides(a, b) {
    result == Wish.least_refresh_hz(hertz)
  } else if @shape is some(shape) and Wish.shape(shape).decides(a, b) {
    result == Wish.shape(shape)
  } else if @largest_size is some(size) and Wish.largest_size(size).decides(a, b) {
    result == Wish.largest_size(size)
  } else {
    result is none
  }

  for entry in @in_order() {
    if entry is some(wish) and wish.shortfall(a) != wish.shortfall(b) { return wish }
  }

  none
}

// Whether `a` outranks `b` with these wishes.
pub inline fn Wishes.prefers(self, a: Mode, b: Mode) -> Bool {
  claim result == if @deciding_wish(a, b) is some(wish) { wish.favors(a, b) } else { a.outranks(b) }

  // This only saves time, since a handshake compares modes hundreds of times.
  if self == Wishes {} { return a.outranks(b) }
  wish = @deciding_wish(a, b) else return a.outranks(b)
  wish.shortfall(a) < wish.shortfall(b)
}

// The wishes that a mode misses, in the order that they count.
pub fn Wishes.missed_by(self, mode: Mode) -> List<Wish> {
  claim result == @in_order().filter_map(entry => entry).filter(wish => not wish.is_met_by(mode))

  var missed = List<Wish>()
  for entry in @in_order() {
    if entry is some(wish) and wish.shortfall(mode) > 0 { missed.push(wish) }
  }

  missed
}

// Whatever the wishes, the ranking is a strict order in which no two modes tie.
pub proof fn wishes_keep_a_total_order(wishes: Wishes, a: Mode, b: Mode, c: Mode) {
  claim not (wishes.prefers(a, b) and wishes.prefers(b, a))
  claim a == b or wishes.prefers(a, b) or wishes.prefers(b, a)
  claim if wishes.prefers(a, b) and wishes.prefers(b, c) { wishes.prefers(a, c) }
}

pub proof fn no_wishes_change_nothing(a: Mode, b: Mode) {
  claim Wishes {}.prefers(a, b) == a.outranks(b)
}
