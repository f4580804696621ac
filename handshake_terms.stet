// The terms of Driver.connect's claims, in the order that those use them.

part of handshake

// Whether this is the best mode of the block that was trained for, on the link of the latest probe,
// and every lane locked in that probe.
spec fn is_best_for_locked_link(
  limits: Limits,
  wishes: Wishes,
  timing: Timing,
  depth: Depth,
) -> Bool {
  last train_best_link(abilities, _, _, _) returned _
    and last Connector.probe(link, _) returned some(signals)
    and (every lane in 0..link.lanes { signals[lane] == :locked })
    and any entry in abilities.modes {
      entry is some(mode)
        and is_best(abilities, limits, wishes, link, mode)
        and timing == mode.timing()
        and depth == mode.depth
    }
}

// Whether a connection has the mode and the link that were used, and that mode is the link's best.
spec fn Driver.was_shown(self, connection: Connection) -> Bool {
  is_best(connection.report.abilities, @limits, @wishes, connection.link, connection.mode)
    and connection.timing == connection.mode.timing()
    and last Connector.show(timing, depth) returned _
    and timing == connection.timing
    and depth == connection.mode.depth
    and last Connector.probe(link, _) returned _
    and link == connection.link
}

spec fn has_plug_changed() -> Bool {
  any Connector.plug returned first {
    any Connector.plug returned other { other != first }
  }
}

// Whether the plug has been looked at since the last read and the last probe.
spec fn has_looked_since_answers() -> Bool {
  (after Connector.read_block returned _ { Connector.plug called })
    and after Connector.probe(_, _) returned _ { Connector.plug called }
}

// Whether every look has found something plugged in, and always the same plugging.
spec fn has_one_plug() -> Bool {
  every Connector.plug returned first {
    first is not none and every Connector.plug returned other { other == first }
  }
}

spec fn was_just_read(abilities: Abilities) -> Bool {
  last read_intact_block returned reading
    and last decode(block) returned decoded
    and block == reading.block
    and decoded == abilities
}

// Whether these are the earlier block's abilities, for the same plug, and the projector has
// answered but given no intact block.
spec fn stands_in(earlier: LastPicture?, abilities: Abilities) -> Bool {
  read_intact_block called
    and read_intact_block never returned _
    and Connector.read_block returned some(_)
    and is_for_this_plug(earlier)
    and earlier?.abilities == abilities
}

spec fn is_for_this_plug(earlier: LastPicture?) -> Bool {
  earlier is some(known) and every Connector.plug returned plug { plug == known.plug }
}

spec fn names_its_block(report: Report, earlier: LastPicture?) -> Bool {
  if report.rests_on_earlier_block {
    stands_in(earlier, report.abilities)
      and report.reads == 15
      and Connector.read_block.calls.size == 15
      and not report.is_repaired
  } else {
    was_just_read(report.abilities)
      and last read_intact_block returned reading
      and reading.reads == report.reads
      and reading.is_repaired == report.is_repaired
  }
}

spec fn was_found(problem: BadBlock) -> Bool {
  (problem == :checksum and read_intact_block failed :damaged)
    or any decode failed found { found == problem }
}

spec fn Driver.is_from_this_call(self, report: Report) -> Bool {
  report.limits == @limits
    and report.wishes == @wishes
    and last train_best_link(abilities, _, _, _) returned outcome
    and abilities == report.abilities
    and outcome.trials == report.trials
}

// Whether the driver has the connection's link and block, the plug that the block was read from,
// and the limits and wishes that chose the mode.
spec fn Driver.has_recorded(self, connection: Connection) -> Bool {
  @memory.recall(connection.report.abilities.id).link == connection.link
    and is_for_this_plug(@last_picture)
    and @last_picture is some(picture)
    and picture.abilities == connection.report.abilities
    and picture.limits == @limits
    and picture.wishes == @wishes
}
