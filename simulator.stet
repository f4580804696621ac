// A simulated lecture hall, with a cable and a projector, which provides the Connector.

pub module

import random
import ./capabilities { Abilities, Block }
import ./connector { Connector, ConnectorId, Plug, Signal, Signals, Strengths }
import ./links { Link, Rate, max_lanes }
import ./modes { Depth, Mode, Timing }
import ./training { Lane }

pub const read_time = 4ms
pub const probe_time = 5ms

// The block is kept beside what it describes, so that a test can make it wrong.
pub data Projector { abilities: Abilities, block: Block }

pub fn Projector.new(abilities: Abilities) -> Projector {
  Projector { abilities, block: capabilities.encode(abilities) }
}

// The strengths at which a lane locks. There may be none.
pub data Window { weakest: Int, strongest: Int }

// Each probability is from 0 to 1.
pub data Cable {
  // These are indexed by the rate, and then by the lane.
  windows: [[Window; max_lanes]; 4],

  // The probability that a bit of the capability block is flipped.
  bit_errors: F64 = 0.0,

  // The probability that a read or a probe gets no answer.
  lost_answers: F64 = 0.0,

  // The probability that a lane's signal is reported as too weak, whatever it's really like.
  dropouts: F64 = 0.0,
}

// Returns a cable with no noise. Length and wear both cost more strength at a faster rate, where
// the window is narrower too. A lane with a wear of 30 is dead.
pub fn Cable.new(meters: u8, wear: [u8; max_lanes] = [0; max_lanes]) -> Cable {
  var windows = [[Window { weakest: 0, strongest: 0 }; max_lanes]; 4]
  for rate in Rate.all {
    for lane in 0..max_lanes {
      weakest = (Int(meters) + 3 * Int(wear[lane])) * rate.megabits / 9000
      windows[Int(rate)][lane] = Window { weakest, strongest: weakest + 3 - Int(rate) }
    }
  }

  Cable { windows }
}

fn Cable.signal(self, rate: Rate, lane: Lane, strengths: Strengths) -> Signal {
  window = @windows[Int(rate)][lane]
  if strengths[lane] < window.weakest { return :too_weak }
  if strengths[lane] > window.strongest { :too_strong } else { :locked }
}

// What the audience sees. It's garbled if the projector or the link can't cope with what's sent.
pub type Screen = dark | garbled | picture(Mode)

data Settings { link: Link, strengths: Strengths }
data Video { timing: Timing, depth: Depth }
data Swap { calls_left: Size, projector: Projector? }

pub type Hall {
  id: ConnectorId,
  pub cable: Cable,

  // The time that the driver's reads and probes have taken.
  pub readonly elapsed: Duration = 0ms,
  projector: Projector? = none,
  plugs: u64 = 0,
  settings: Settings? = none,
  video: Video? = none,
  swap: Swap? = none,
  noise: random.Rng,
}

// Returns a hall with nothing plugged in. Give each hall its own id, since a driver takes two with
// the same id for one. The same seed gives the same noise.
pub fn Hall.new(id: ConnectorId, cable: Cable, seed: u64 = 0) -> Hall {
  Hall { id, cable, noise: random.new(seed) }
}

// Pulls the plug, and then plugs in this projector if there is one.
pub fn Hall.plug_in(edit self, projector: Projector?) {
  @projector = projector
  @plugs += 1
  @settings = none
  @video = none
}

// Does a `plug_in` behind the driver's back, once it has made this many more calls.
pub fn Hall.plug_in_after(edit self, calls: Size, projector: Projector?) {
  @swap = Swap { calls_left: calls, projector }
}

pub fn Hall.screen(self) -> Screen {
  projector = @projector else return :dark
  settings = @settings else return :dark
  video = @video else return :dark
  if not @is_link_sound() { return :garbled }

  listed = projector.abilities.modes.filter_map(entry => entry)
  matches = listed.filter(mode => mode.timing() == video.timing and mode.depth == video.depth)

  // Close refreshes can round to the same timing, which then counts as the better mode.
  sent = matches.max_by(mode => mode.refresh) else return :garbled
  is_shown = projector.abilities.supports_mode(sent) and settings.link.carries(sent)
  if is_shown { :picture(sent) } else { :garbled }
}

fn Hall.is_link_sound(self) -> Bool {
  projector = @projector else return false
  Settings { link, strengths } = @settings else return false
  for lane in 0..link.lanes {
    if @cable.signal(link.rate, lane, strengths) != :locked { return false }
  }

  projector.abilities.supports_link(link)
}

fn Hall.begin_call(edit self) {
  swap = @swap.take() else return
  if swap.calls_left == 0 {
    @plug_in(swap.projector)
  } else {
    @plug_in_after(swap.calls_left - 1, swap.projector)
  }
}

pub Hall is Connector {
  fn plug(edit self) -> Plug? {
    @begin_call()
    if @projector is none { none } else { Plug { connector: @id, count: @plugs } }
  }

  fn read_block(edit self) -> Block? {
    @begin_call()
    @elapsed += read_time
    var block = (try @projector).block
    if @noise.chance(@cable.lost_answers) { return none }
    for edit byte in block {
      for bit in 0..8 {
        if @noise.chance(@cable.bit_errors) { byte ^= u8(1) << bit }
      }
    }

    block
  }

  fn probe(edit self, link: Link, strengths: Strengths) -> Signals? {
    @begin_call()
    if @video is not none {
      panic("the driver trained the link while the picture was on")
    }

    @elapsed += probe_time
    @settings = Settings { link, strengths }
    if not (try @projector).abilities.supports_link(link) { return none }
    if @noise.chance(@cable.lost_answers) { return none }

    var signals = [Signal.too_weak; max_lanes]
    for lane in 0..link.lanes {
      if @noise.chance(@cable.dropouts) { continue }
      signals[lane] = @cable.signal(link.rate, lane, strengths)
    }

    signals
  }

  fn show(edit self, timing: Timing, depth: Depth) {
    @begin_call()
    if @settings is not none { @video = Video { timing, depth } }
  }

  fn blank(edit self) {
    @begin_call()
    @video = none
  }

  fn is_locked(edit self) -> Bool {
    @begin_call()
    @video is not none and @is_link_sound()
  }
}
