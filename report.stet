// What a handshake found out, and why it didn't choose a better mode.

pub module

must only panic explicitly

import ./capabilities { Abilities, UnusableEntry }
import ./choice { best_mode, has_link_for, is_possible }
import ./limits { Kilohertz, Limits }
import ./links { LaneCount, Link, Rate }
import ./modes { Mode }
import ./repair { ReadCount, max_reads }
import ./training { Fault }
import ./trials as defined
import ./wishes { Wish, Wishes }

pub type Report {
  pub readonly abilities: Abilities,

  // These are as they were during the handshake.
  pub readonly limits: Limits,
  pub readonly wishes: Wishes,

  // How many times the capability block was read, and whether it had to be rebuilt from the copies.
  pub readonly reads: Size,
  pub readonly is_repaired: Bool,

  // Whether the block was damaged beyond repair, so that the abilities are those of the driver's
  // last handshake that gave a picture.
  pub readonly rests_on_earlier_block: Bool,
  pub readonly trials: Trials,
  pub readonly chosen: Mode?,
}
  claim nothing_better(@abilities, @limits, @wishes, @trials, @chosen)

// Where a handshake's abilities came from. It only goes by the earlier block after its last read.
internal type BlockSource = read(reads: ReadCount, is_repaired: Bool) | earlier_block

internal fn Report.new(
  abilities: Abilities,
  limits: Limits,
  wishes: Wishes,
  source: BlockSource,
  trials: Trials,
  chosen: Mode?,
) -> Report {
  proved require nothing_better(abilities, limits, wishes, trials, chosen)

  Report {
    abilities,
    limits,
    wishes,
    reads: if source is :read(reads, _) { reads } else { max_reads },
    is_repaired: source is :read(_, true),
    rests_on_earlier_block: source is :earlier_block,
    trials,
    chosen,
  }
}

// How many training attempts were made, over all of the links.
pub fn Report.probes(self) -> Int { @trials.sum(trial => trial?.probes else 0) }

// The records in `abilities.unusable`, as a list in the block's order. Those entries have an
// impossible number, so they can't be ranked and aren't among the rejections.
pub fn Report.unusable_entries(self) -> List<UnusableEntry> {
  @abilities.unusable.filter_map(entry => entry)
}

// Whether the limits alone leave no mode, where the projector has one that it could show.
internal fn Report.is_beyond_computer(self) -> Bool {
  claim result == (has_any_mode(@abilities, Limits {}) and not has_any_mode(@abilities, @limits))

  Link.all.any(link => best_mode(@abilities, Limits {}, @wishes, link) is not none)
    and Link.all.all(link => best_mode(@abilities, @limits, @wishes, link) is none)
}

fn Report.could_carry(self, link: Link, mode: Mode) -> Bool {
  @abilities.supports_link(link) and @limits.allows_link(link) and link.carries(mode)
}

// Whether a mode outranks the chosen one, but only without the wishes.
fn Report.is_passed_over(self, mode: Mode) -> Bool {
  @chosen is some(chosen) and mode.outranks(chosen) and not @wishes.prefers(mode, chosen)
}

// Returns none if nothing ruled the mode out, as for the one that was chosen.
pub fn Report.why_not(self, mode: Mode) -> Reason? {
  spec is_listed = @abilities.modes.has(some(mode))
  claim (result == :not_listed) == (not is_listed)
  claim (result == :pixel_clock) == (is_listed and not @abilities.supports_mode(mode))

  // The computer is blamed exactly for what the projector could have shown without its limits.
  spec suits_projector = has_link_for(@abilities, Limits {}, mode)
  spec suits_both = has_link_for(@abilities, @limits, mode)
  claim (result == :bandwidth) == (@abilities.supports_mode(mode) and not suits_projector)
  claim (result is some(:computer_pixel_clock(_)))
    == (suits_projector and not @limits.allows_mode(mode))
  claim (result is some(:computer_links(_, _)))
    == (suits_projector and @limits.allows_mode(mode) and not suits_both)
  claim if result is some(:computer_pixel_clock(khz)) { khz == @limits.max_pixel_clock_khz }
  claim if result is some(:computer_links(rate, lanes)) {
    rate == @limits.max_rate and lanes == @limits.max_lanes
  }

  // A wish is only blamed for a mode that both ends allow, and it's the one that decided.
  spec lost_by_wishes =
    @chosen is some(shown) and mode.outranks(shown) and @wishes.prefers(shown, mode)
  claim (result is some(:wish(_))) == (suits_both and lost_by_wishes)
  claim if result is some(:wish(wish)) {
    @chosen is some(chosen)
      and wish == @wishes.deciding_wish(chosen, mode)
      and wish.favors(chosen, mode)
  }

  claim if result is some(:training(link, fault)) {
    is_possible(@abilities, @limits, link, mode) and @trials[Int(link)]?.fault == fault
  }

  // Of the links that could have carried the mode, the one that's named has the slowest rate, and
  // then the fewest lanes.
  claim if result is some(:training(named, _)) {
    every link: Link {
      if is_possible(@abilities, @limits, link, mode) {
        named.rate.megabits < link.rate.megabits
          or (named.rate == link.rate and named.lanes <= link.lanes)
      }
    }
  }

  claim (result is not none) == (is_ruled_out(@abilities, @limits, @trials, mode) or lost_by_wishes)

  if not @abilities.modes.has(some(mode)) { return :not_listed }
  if not @abilities.supports_mode(mode) { return :pixel_clock }
  if not Link.all.any(link => @abilities.supports_link(link) and link.carries(mode)) {
    return :bandwidth
  }

  if @limits.max_pixel_clock_khz is some(khz) and not @limits.allows_mode(mode) {
    return :computer_pixel_clock(khz)
  }

  if not Link.all.any(link => @could_carry(link, mode)) {
    return :computer_links(@limits.max_rate, @limits.max_lanes)
  }

  if @is_passed_over(mode) { return :wish(try @wishes.deciding_wish(try @chosen, mode)) }

  // Only the link is kept, since a loop that keeps a Reason and matches on it hangs `stet build`.
  var easiest: Link? = none
  for link in Link.all {
    if not @could_carry(link, mode) { continue }
    if @trials[Int(link)]?.fault is none { return none }
    if easiest is some(leader) and leader.is_easier_than(link) { continue }
    easiest = link
  }

  named = try easiest
  :training(named, try @trials[Int(named)]?.fault)
}

spec fn Report.is_better(self, mode: Mode) -> Bool {
  if @chosen is some(chosen) {
    mode.outranks(chosen) or @wishes.prefers(mode, chosen)
  } else {
    true
  }
}

// The projector's modes that outrank the chosen one, with the wishes or without them, best first
// with the wishes. If none was chosen, that's all of them.
pub fn Report.rejections(self) -> List<Rejection> {
  claim never panics

  // It has each better mode once, with that mode's own reason, and nothing else.
  claim every entry in @abilities.modes {
    if entry is some(mode) and @is_better(mode) {
      any rejection in result { rejection.mode == mode }
    }
  }

  claim every rejection in result {
    @abilities.modes.has(some(rejection.mode))
      and @is_better(rejection.mode)
      and @why_not(rejection.mode) == rejection.reason
  }

  claim every rejection in result { result.count(other => other == rejection) == 1 }
  claim every i in 1..result.size { not @wishes.prefers(result[i].mode, result[i - 1].mode) }

  var rejections = List<Rejection>()
  for entry in @abilities.modes {
    mode = entry else continue
    if @chosen is some(chosen) and not mode.outranks(chosen) and not @wishes.prefers(mode, chosen) {
      continue
    }

    reason = @why_not(mode) else panic("every better mode has been ruled out")
    rejections.push_unique(Rejection { mode, reason })
  }

  rejections.sort_with((a, b) => @wishes.prefers(a.mode, b.mode))
  rejections
}

// The first of these that applies is given. The first three are the projector's, and the computer's
// have its limits. The case `wish` is for a mode that only outranks the chosen one without the
// wishes, and has the one on which it lost. The case `training` has a link and how it failed. Of
// those that both ends allow and that could have carried the mode, it has the slowest rate, and
// then the fewest lanes.
pub type Reason =
  | not_listed
  | pixel_clock
  | bandwidth
  | computer_pixel_clock(Kilohertz)
  | computer_links(Rate?, LaneCount?)
  | wish(Wish)
  | training(Link, Fault)

pub data Rejection { mode: Mode, reason: Reason }

Rejection is Shown {
  fn text(self) -> Text {
    needs = "{@mode.kilobits_per_second().with_commas()} kb/s"
    clock = "{@mode.timing().pixel_clock_khz.with_commas()} kHz"
    why = match @reason {
      :not_listed => "the projector doesn't list it"
      :pixel_clock => "its pixel clock of {clock} is beyond the projector"
      :bandwidth => "it needs {needs}, which is beyond the projector's fastest link"
      :computer_pixel_clock(khz) =>
        "its pixel clock of {clock} is beyond the computer's limit of {khz.with_commas()} kHz"
      :computer_links(rate, lanes) => "it needs {needs}, which is beyond this projector's links within the computer's limit of {link_limit(rate, lanes)}"
      :wish(wish) => "it loses on the wish for {wish}"
      :training(link, fault) => "it needs {needs}, but on {link}, {fault}"
    }

    "{@mode}: {why}"
  }
}

fn link_limit(rate: Rate?, lanes: LaneCount?) -> Text {
  match (rate, lanes) {
    (some(fastest), some(most)) => "{most.with_noun("lane", "lanes")} at {fastest.megabits} Mb/s"
    (some(fastest), none) => "{fastest.megabits} Mb/s"
    (none, some(most)) => most.with_noun("lane", "lanes")
    (none, none) => "none"
  }
}

// Importers know these five by this module's name. They're defined and explained in trials.stet
// and choice.stet, which importers can't see.
pub type Trials = defined.Trials

pub spec fn has_failed(trials: Trials, link: Link) -> Bool { defined.has_failed(trials, link) }

pub spec fn is_ruled_out(abilities: Abilities, limits: Limits, trials: Trials, mode: Mode) -> Bool {
  defined.is_ruled_out(abilities, limits, trials, mode)
}

pub spec fn nothing_better(
  abilities: Abilities,
  limits: Limits,
  wishes: Wishes,
  trials: Trials,
  chosen: Mode?,
) -> Bool {
  defined.nothing_better(abilities, limits, wishes, trials, chosen)
}

pub spec fn has_any_mode(abilities: Abilities, limits: Limits) -> Bool {
  choice.has_any_mode(abilities, limits)
}
