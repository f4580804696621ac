// Handshakes in generated halls, most of which are compared with the model in model.tests.

import random
import ./capabilities { Abilities }
import ./connector { Connector, ConnectorId, Plug }
import ./generators { Change, Scene, any_abilities, any_cable, any_limits, any_wishes }
import ./handshake { Driver }
import ./hardware { Calls, Switcher, calls_since, calls_so_far }
import ./limits { Limits }
import ./links { Rate }
import ./model { best_picture, carriers, modes_ahead, obstacle, ranked, scores }
import ./modes { Mode }
import ./samples { modern }
import ./simulator { Cable, Hall, Projector, Screen }
import ./wishes { Wish, Wishes }

fn screen_for(chosen: Mode?) -> Screen {
  if chosen is some(mode) { :picture(mode) } else { :dark }
}

// Connects, and compares the mode, the probes, the screen and every reason with the model's.
fn check_handshake(
  edit driver: Driver,
  edit hall: Hall,
  abilities: Abilities,
  is_scrambled: Bool = false,
) {
  limits = driver.limits
  wishes = driver.wishes
  start = calls_so_far()
  (chosen, report, missed) = with Connector = edit hall {
    {
      connection = driver.connect()
      (some(connection.mode), connection.report, connection.missed_wishes())
    } catch :no_link(report) {
      (none, report, List<Wish>())
    }
  }

  expect report.abilities.modes.filter_map(entry => entry)
    == abilities.modes.filter_map(entry => entry)
  expect report.rests_on_earlier_block == is_scrambled
  if is_scrambled { expect report.reads == 15 and not report.is_repaired }

  for call in Connector.probe.calls[start.probes..] {
    expect Int(call.args.link.rate) <= Int(limits.max_rate else Rate.ultra)
    expect call.args.link.lanes <= (limits.max_lanes else 4)
  }

  best = best_picture(abilities, hall.cable, limits, wishes)
  expect chosen == best and hall.screen() == screen_for(best)
  expect (report.chosen is none) == (best_picture(abilities, hall.cable, limits) is none)

  chosen_scores = if best is some(mode) { scores(wishes, mode) } else { List<(Wish, Int)>() }
  expect missed == chosen_scores.filter(((_, score)) => score > 0).map(((wish, _)) => wish)

  ahead = modes_ahead(ranked(abilities, wishes), best)
  plainly_ahead = modes_ahead(ranked(abilities), best)
  expect report.rejections().map(rejection => rejection.mode)
    == ranked(abilities, wishes).filter(mode => ahead.has(mode) or plainly_ahead.has(mode))

  for rejection in report.rejections() {
    mode = rejection.mode
    expect report.why_not(mode) == rejection.reason
    if obstacle(abilities, limits, mode) is some(reason) {
      expect rejection.reason == reason
    } else if ahead.has(mode) {
      expect rejection.reason is :training(link, _)
        and (Int(link.rate), Int(link.lanes)) == carriers(abilities, limits, mode)[0]
    } else {
      lost = scores(wishes, mode).filter(score => not chosen_scores.has(score))
      expect rejection.reason == :wish(lost[0].0)
    }
  }
}

test "through any wishes and limits, the picture and the reasons are the model's" (seed: u64) {
  var rng = random.new(seed), driver = Driver(), hall = Hall(ConnectorId(1), Cable(0), seed)
  for _ in 0..10 {
    abilities = any_abilities(edit rng)
    hall.cable = any_cable(edit rng)
    hall.plug_in(Projector(abilities))
    driver.limits = any_limits(edit rng)
    driver.wishes = any_wishes(edit rng)
    check_handshake(edit driver, edit hall, abilities)
  }
}

test "so they are for any projector that a block can describe, and any values that can be set" (
  abilities: Abilities,
  limits: Limits,
  wishes: Wishes,
  seed: u64,
) {
  // Drawn limits and wishes are seldom all unset, so that's tried each time too.
  for asked in [(Limits {}, Wishes {}), (limits, wishes)] {
    var rng = random.new(seed), driver = Driver()
    var hall = Hall(ConnectorId(1), any_cable(edit rng), seed)
    (driver.limits, driver.wishes) = asked
    for projector in [abilities, any_abilities(edit rng)] {
      hall.plug_in(Projector(projector))
      check_handshake(edit driver, edit hall, projector)
    }
  }
}

// These keep the driver and all that it remembers, and set no wish or limit.
type HallChange = Change where it is :projector | :plug | :cable

test "so they are through any changes to the hall" (seed: u64, changes: List<HallChange>) {
  var scene = Scene(seed)
  for change in changes {
    scene.apply(change)
    if change == :cable { scene.apply(:plug) }
    check_handshake(edit scene.driver, edit scene.hall, scene.abilities)
  }
}

type Reads = intact | scrambled | lost

test "a scrambled block costs nothing, if there's been a picture since the last plugging" (
  seed: u64,
  steps: [(Change, Reads); 16],
) {
  var scene = Scene(seed), has_had_picture = false
  for (change, reads) in steps {
    scene.apply(change)
    if change is :projector | :plug | :driver { has_had_picture = false }

    edit driver = scene.driver
    edit hall = scene.hall
    hall.cable.bit_errors = if reads == :scrambled { 0.5 } else { 0.0 }
    hall.cable.lost_answers = if reads == :lost { 1.0 } else { 0.0 }
    if reads == :lost {
      with Connector = edit hall { expect driver.connect() fails :silent }
      expect hall.screen() == :dark
    } else if reads == :scrambled and not has_had_picture {
      with Connector = edit hall { expect driver.connect() fails :bad_block(:checksum) }
      expect hall.screen() == :dark
    } else {
      check_handshake(edit driver, edit hall, scene.abilities, is_scrambled: reads == :scrambled)
      if hall.screen() != :dark { has_had_picture = true }
    }
  }
}

type HallNumber = Int where 0 <= it < 3
data Visit { hall: HallNumber, is_replaced: Bool, is_scrambled: Bool }

// The halls begin alike but for their projectors, and each keeps the picture that it was left with.
test "among several halls, a picture and its block only count on the plugging that gave them" (
  seed: u64,
  visits: [Visit; 16],
) {
  var rng = random.new(seed), driver = Driver()
  var halls = List.filled_by(3, at => Hall(ConnectorId(u64(at)), Cable(10), seed))
  var projectors = List.filled_by(3, _ => any_abilities(edit rng))
  for at in 0..3 { halls[at].plug_in(Projector(projectors[at])) }

  // This is none once that projector has been replaced.
  var last_picture_in: HallNumber? = none, has_failed_since = false
  for visit in visits {
    edit hall = halls[visit.hall]
    if visit.is_replaced {
      projectors[visit.hall] = any_abilities(edit rng)
      hall.plug_in(Projector(projectors[visit.hall]))
      if last_picture_in == visit.hall { last_picture_in = none }
    }

    hall.cable.bit_errors = if visit.is_scrambled { 0.5 } else { 0.0 }
    is_left_alone = with Connector = edit hall {
      (driver.poll() is none) catch _ { false }
    }

    is_known = last_picture_in == visit.hall
    has_block = is_known or not visit.is_scrambled
    best = if has_block { best_picture(projectors[visit.hall], hall.cable) } else { none }
    expect hall.screen() == screen_for(best)
    expect is_left_alone == (is_known and not has_failed_since)

    has_failed_since = best is none
    if best is not none { last_picture_in = visit.hall }
  }
}

type Event =
  | replace
  | replug
  | unplug
  | lose_lock
  | restart_driver
  | yield_to_another
  | wish
  | limit
  | poll

test "behind a switcher, a poll connects exactly when the picture can't be trusted" (
  seed: u64,
  events: List<Event>,
) {
  var rng = random.new(seed), driver = Driver(), switcher = Switcher {}
  var abilities = any_abilities(edit rng), hall = Hall(ConnectorId(1), Cable(10))
  var is_plugged = false, is_trusted = false, chosen_under = (Limits {}, Wishes {})
  for event in [Event.replug, :poll] + events + [Event.poll, :poll] {
    was_trusted = is_trusted
    is_trusted = false
    match event {
      :replace | :replug => {
        if event == :replace { abilities = any_abilities(edit rng) }
        hall.plug_in(Projector(abilities))
        is_plugged = true
      }
      :unplug => {
        hall.plug_in(none)
        is_plugged = false
      }
      :lose_lock => switcher.has_lock = false
      :restart_driver => driver = Driver()
      :wish | :limit => {
        if event == :wish {
          driver.wishes = any_wishes(edit rng)
        } else {
          driver.limits = any_limits(edit rng)
        }

        is_trusted = was_trusted
      }

      // This driver's handshake fails, and another's starts a picture, with the plug untouched.
      :yield_to_another => {
        hall.cable.lost_answers = 1.0
        with Connector = edit hall, Connector = edit switcher { expect driver.connect() fails _ }
        hall.cable.lost_answers = 0.0
        var other = Driver()
        with Connector = edit hall, Connector = edit switcher {
          _ = other.connect() catch _ {}
        }
      }
      :poll => {
        start = calls_so_far()
        asked = (driver.limits, driver.wishes)
        is_current = was_trusted and asked == chosen_under
        chosen_under = asked
        is_left_alone = with Connector = edit hall, Connector = edit switcher {
          (driver.poll() is none) catch _ { false }
        }

        best = if is_plugged { best_picture(abilities, hall.cable, asked.0, asked.1) } else { none }
        expect switcher.sent == best.map(mode => mode.timing())
        expect is_left_alone == is_current and (calls_since(start) == Calls {}) == is_current
        is_trusted = best is not none
      }
    }
  }
}

test "with nothing changed, the second handshake is no longer than the first" (seed: u64) {
  var rng = random.new(seed)
  var driver = Driver()
  var hall = Hall(ConnectorId(1), any_cable(edit rng), seed)
  hall.plug_in(Projector(any_abilities(edit rng)))
  with Connector = edit hall {
    first = driver.connect() catch :no_link(_) { return }
    second = driver.connect()
    expect second.mode == first.mode and second.report.probes() <= first.report.probes()
    expect second.report.trials[Int(second.link)]?.probes == 1
  }
}

test "whatever the noise, a picture is sound and a handshake takes under 3 seconds" (seed: u64) {
  var rng = random.new(seed)
  var driver = Driver()
  var hall = Hall(ConnectorId(1), any_cable(edit rng), seed)
  hall.cable.bit_errors = rng.float() * 0.15
  hall.cable.lost_answers = rng.float()
  hall.cable.dropouts = rng.float() * 0.5
  hall.plug_in(Projector(any_abilities(edit rng)))
  screen = with Connector = edit hall {
    Screen.picture(driver.connect().mode) catch _ { :dark }
  }

  expect hall.screen() == screen
  expect hall.elapsed <= 2940ms
}

// Nothing provides the Connector here, so its answers are generated.
test "a projector that answers nonsense can't keep the driver busy" (_seed: u8) {
  for _ in 0..3 { Connector.plug.answer_next(Plug { connector: 1, count: 1 }) }
  Connector.read_block.answer_next(capabilities.encode(modern))
  var driver = Driver()
  _ = driver.connect() catch _ {}
  expect 1 <= Connector.probe.calls.size <= 576
}
