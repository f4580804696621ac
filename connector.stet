// The hardware that the driver works. Each operation returns once the hardware is done, and one
// that waits for the projector gives up by itself and returns none.

pub module

import ./capabilities { Block }
import ./links { Link, max_lanes }
import ./modes { Depth, Timing }

// Each connector that a driver may be taken to needs its own, such as its serial number. Two that
// give the same id pass for one, so a projector on one could be sent the other's mode.
pub type ConnectorId = distinct u64

// One plugging of a projector into a connector.
pub data Plug {
  connector: ConnectorId,

  // The times that something has been plugged in there. The hardware must count every one, since
  // this is how the driver notices a swap that happened between two of its calls. A count must
  // never come round again, or a replacement could be given the earlier projector's block.
  count: u64,
}

pub const max_strength = 15
pub type Strength = Int where 0 <= it <= max_strength

// One for each lane. Those of the lanes that a link doesn't use mean nothing.
pub type Strengths = [Strength; max_lanes]
pub type Signals = [Signal; max_lanes]

// What the projector makes of one lane.
pub type Signal = too_weak | locked | too_strong

pub port Connector {
  // Returns none if nothing is plugged in.
  plug() -> Plug?

  // Reads the capability block once. The cable may have damaged any of its bits.
  read_block() -> Block?

  // Sends the training pattern, and asks the projector how it looks. The connector keeps these
  // settings until the next probe. The picture must be off.
  probe(link: Link, strengths: Strengths) -> Signals?

  // Starts the picture, with the latest probe's settings. Unless the hardware stops it when the
  // plug is pulled, and won't start it on a link that hasn't been probed since, a replacement is
  // sent the old mode until the driver next looks at the plug.
  show(timing: Timing, depth: Depth)

  // Stops the picture.
  blank()

  // Whether a picture is being sent, and all of its lanes are still locked.
  is_locked() -> Bool
}
