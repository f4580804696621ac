// A display output driver. It reads a projector's abilities, trains the cable, and shows the best
// picture that the link can carry. The caller provides the Connector, as simulator.Hall does.

pub module

// The stricter `must not panic` is in proved.stet. Here it would cover providers too, and the
// simulator panics on purpose if a driver misuses it.
must only panic explicitly

import ./capabilities { Abilities, BadBlock, decode }
import ./choice { has_any_mode, is_best }
import ./connector { Connector, Plug }
import ./fallback { train_best_link }
import ./limits { Limits }
import ./links { Link }
import ./memory { Memory }
import ./modes { Depth, Mode, Timing }
import ./repair { read_intact_block }
import ./report { BlockSource, Report }
import ./wishes { Wish, Wishes }

part handshake_terms

pub data Connection { mode: Mode, timing: Timing, link: Link, report: Report }

// The wishes of its own handshake that the mode misses, in the order that they count.
pub fn Connection.missed_wishes(self) -> List<Wish> { @report.wishes.missed_by(@mode) }

pub type NoPicture = unplugged | replugged | silent | bad_block(BadBlock) | no_link(Report)

NoPicture is Shown {
  fn text(self) -> Text {
    match self {
      :unplugged => "no projector is plugged in"
      :replugged => "the plug was pulled during the handshake"
      :silent => "the projector didn't send its capability block"
      :bad_block(problem) => "{problem}"
      :no_link(report) if report.is_beyond_computer() =>
        "the computer's limits rule out every mode that the projector can show"
      :no_link(_) => "no mode suits both the projector and the cable"
    }
  }
}

// The plug that a picture was started on, and what its mode was chosen from. Its abilities are the
// earlier block, which stands in for one that's damaged beyond repair.
data LastPicture { plug: Plug, abilities: Abilities, limits: Limits, wishes: Wishes }

// A driver may be taken to another connector. Its limits, wishes and remembered settings go with
// it, but its picture and its earlier block only count on the plug that gave them.
pub type Driver {
  // These may be changed at any time, and count from the next handshake.
  pub limits: Limits = Limits {},
  pub wishes: Wishes = Wishes {},
  memory: Memory,

  // This outlasts failed handshakes, so the picture may have been stopped since.
  last_picture: LastPicture? = none,
  is_showing: Bool = false,
}

pub fn Driver.new() -> Driver {
  claim result.last_picture is none and not result.is_showing
  claim result.limits == Limits {} and result.wishes == Wishes {}

  Driver { memory: Memory() }
}

// Stops any picture, does a whole handshake, and starts the best picture that it can.
pub fn Driver.connect(edit self) -> Connection fails NoPicture uses Connector {
  // The picture. It has the best mode for the link that just locked, and the result says so.
  claim before Connector.show(timing, depth) {
    is_best_for_locked_link(old @limits, old @wishes, timing, depth)
  }

  claim if succeeds { @was_shown(result) }

  // It's off during training and after any failure, and once started it's only stopped for a swap.
  claim before Connector.probe(_, _) { Connector.blank called and Connector.show never called }
  claim before Connector.blank { Connector.show never called or has_plug_changed() }
  claim Connector.show.calls.size <= 1
  claim if fails and not fails :replugged { Connector.show never called }
  claim if fails {
    Connector.blank called and after Connector.show(_, _) returned _ { Connector.blank called }
  }

  // The limits. Nothing that's sent is beyond them, and if they leave no mode, there's no probe.
  claim before Connector.probe(link, _) { (old @limits).allows_link(link) }
  claim before Connector.show(timing, _) {
    if (old @limits).max_pixel_clock_khz is some(khz) { timing.pixel_clock_khz <= khz }
  }

  claim if fails :no_link(report) and not has_any_mode(report.abilities, @limits) {
    Connector.probe never called
  }

  // The plug. It's looked at before the first read and after the last call to the projector, so
  // every outcome but `replugged` is about one projector.
  claim before Connector.read_block { Connector.plug called }
  claim before Connector.show(_, _) { has_looked_since_answers() and has_one_plug() }
  claim has_looked_since_answers()
  claim after Connector.show(_, _) returned _ { Connector.plug called }
  claim (fails :replugged) == has_plug_changed()
  claim (fails :unplugged) == every Connector.plug returned answer { answer is none }

  // The block. It's the one just read, or else the earlier one, and a report says truly which.
  claim before Connector.show(_, _) {
    last train_best_link(abilities, _, _, _) returned _
      and (was_just_read(abilities) or stands_in(old @last_picture, abilities))
  }

  claim if succeeds { names_its_block(result.report, old @last_picture) }
  claim if fails :no_link(report) { names_its_block(report, old @last_picture) }

  // It isn't blamed without cause. Once there's been a picture on this plug, damage to it never
  // ends a handshake, and only the lack of a link can.
  claim if fails :silent { read_intact_block failed :silent }
  claim if fails :bad_block(problem) { was_found(problem) }
  claim if is_for_this_plug(old @last_picture) {
    not fails :bad_block(:checksum)
      and if read_intact_block failed :damaged { succeeds or fails :no_link(_) }
  }

  // The report. By its own claim, nothing better than its chosen mode was to be had.
  claim if succeeds {
    result.report.chosen == result.mode and @is_from_this_call(result.report)
  }

  claim if fails :no_link(report) { report.chosen is none and @is_from_this_call(report) }

  // The driver. Training starts from this projector's hints, and only a success is remembered.
  claim before train_best_link(abilities, hints, _, _) {
    hints == (old @memory).recall(abilities.id)
  }

  claim @limits == old @limits and @wishes == old @wishes
  claim @is_showing == succeeds
  claim if succeeds { @has_recorded(result) }
  claim if fails {
    identical(@memory, old @memory) and @last_picture == old @last_picture
  }

  // The end. These numbers are the promised ones, and don't come from the code's constants.
  claim Connector.read_block.calls.size <= 15
  claim Connector.probe.calls.size <= 576
  claim terminates

  Connector.blank()
  @is_showing = false
  plug = Connector.plug() else fail :unplugged
  (abilities, source) = @find_abilities(plug)

  outcome = train_best_link(abilities, @memory.recall(abilities.id), @limits, @wishes)
  check_plug(plug)
  report = Report(abilities, @limits, @wishes, source, outcome.trials, outcome.picture?.mode)
  picture = outcome.picture else fail :no_link(report)

  timing = picture.mode.timing()
  start_picture(plug, timing, picture.mode.depth)
  @last_picture = LastPicture { plug, abilities, limits: @limits, wishes: @wishes }
  @is_showing = true
  @memory.remember(abilities.id, picture.link, outcome.trials)
  Connection { mode: picture.mode, timing, link: picture.link, report }
}

// Reads the projector's block, or goes by the earlier one if it's damaged beyond repair.
fn Driver.find_abilities(self, plug: Plug) -> (Abilities, BlockSource) fails NoPicture {
  reading = read_intact_block() catch problem {
    check_plug(plug)
    if problem == :silent { fail :silent }
    return (@earlier_abilities(plug) else fail :bad_block(:checksum), :earlier_block)
  }

  // If two projectors' copies have voted together, the old one's block may have won.
  check_plug(plug)
  abilities = decode(reading.block) catch problem { fail :bad_block(problem) }
  (abilities, :read(reading.reads, reading.is_repaired))
}

// Returns none for any other plug, since that may have another projector.
fn Driver.earlier_abilities(self, plug: Plug) -> Abilities? {
  picture = try @last_picture
  if picture.plug == plug { picture.abilities } else { none }
}

fn start_picture(plug: Plug, timing: Timing, depth: Depth) fails NoPicture {
  Connector.show(timing, depth)
  check_plug(plug) catch problem {
    // The picture may have been started for the new projector, in the old one's mode.
    Connector.blank()
    fail problem
  }
}

fn check_plug(plug: Plug) fails NoPicture {
  if Connector.plug() != plug { fail :replugged }
}

// Returns none if this driver's picture is still locked, and the plug, the limits and the wishes
// are as they were. Otherwise it connects. Call it from time to time, or when any of those changes.
pub fn Driver.poll(edit self) -> Connection? fails NoPicture uses Connector {
  // It only leaves alone a locked picture that it started, for the plug that's still there and
  // under the limits and wishes that are still set.
  claim if succeeds and result is none {
    Connector.is_locked returned true
      and (after Connector.is_locked returned _ { Connector.plug called })
      and last Connector.plug returned some(plug)
      and old @is_showing
      and (old @last_picture) is some(picture)
      and (picture.plug, picture.limits, picture.wishes) == (plug, @limits, @wishes)
      and identical(self, old self)
  }

  // It never disturbs such a picture, and otherwise does just what `connect` does.
  claim before Driver.connect {
    Connector.is_locked returned false
      or not old @is_showing
      or (old @last_picture)?.limits != old @limits
      or (old @last_picture)?.wishes != old @wishes
      or any Connector.plug returned plug { plug != (old @last_picture)?.plug }
  }

  claim @limits == old @limits and @wishes == old @wishes
  claim before Driver.connect(driver) { driver.last_picture == old @last_picture }
  claim if fails { @last_picture == old @last_picture }
  claim if succeeds and result is some(connection) {
    @is_showing and @last_picture?.abilities == connection.report.abilities
  }

  claim never uses Connector except [Connector.is_locked, Connector.plug, Driver.connect]
  claim Connector.is_locked.calls.size == 1
  claim Driver.connect.calls.size == if succeeds and result is none { 0 } else { 1 }
  claim if succeeds and result is some(connection) { Driver.connect returned connection }
  claim if fails problem {
    any Driver.connect failed cause { cause == problem }
  }

  // The plug comes last, so that a swap between the two calls is noticed.
  if Connector.is_locked()
      and @is_showing
      and @last_picture is some(picture)
      and picture.limits == @limits
      and picture.wishes == @wishes
      and Connector.plug() == picture.plug {
    return none
  }

  @connect()
}
