import ./capabilities { mode_entries }
import ./samples { aging, deep_ultra_hd, full_hd, hall_with, modern, slow_ultra_hd, vga, wxga }
import ./simulator { Cable }

fn fall_back(abilities: Abilities, hints: Hints = Hints {}) -> Outcome {
  train_best_link(abilities, hints, Limits {}, Wishes {})
}

fn tried(outcome: Outcome) -> List<Link> {
  Link.all.filter(link => outcome.trials[Int(link)] is not none)
}

test "a short cable trains at the first try" with Connector = hall_with(modern, Cable(2)) {
  outcome = fall_back(modern)
  expect outcome.picture == Picture { mode: deep_ultra_hd, link: :ultra_x4 }
  expect tried(outcome) == [:ultra_x4]
}

test "a long cable drops speed" with Connector = hall_with(modern, Cable(30)) {
  outcome = fall_back(modern)
  expect outcome.picture == Picture { mode: slow_ultra_hd, link: :medium_x4 }
  expect tried(outcome) == [:ultra_x4, :high_x4, :ultra_x2, :medium_x4]
}

test "a dead lane drops lanes" with Connector = hall_with(modern, Cable(20, [0, 30, 0, 0])) {
  expect fall_back(modern).picture == Picture { mode: full_hd, link: :high_x1 }
}

test "the last link is reached" with Connector = hall_with(modern, Cable(70, [0, 30, 0, 0])) {
  outcome = fall_back(modern)
  expect outcome.picture == Picture { mode: vga, link: :low_x1 }
  expect tried(outcome).size == link_count
}

test "links beyond the projector aren't tried" with Connector = hall_with(aging, Cable(2)) {
  outcome = fall_back(aging)
  expect outcome.picture == Picture { mode: wxga, link: :medium_x2 }
  expect tried(outcome) == [:medium_x2]
}

test "links that carry no mode aren't tried" with Connector = hall_with(modern, Cable(30)) {
  outcome = fall_back(Abilities { ..modern, modes: mode_entries([deep_ultra_hd]) })
  expect outcome.picture is none and tried(outcome) == [:ultra_x4, :high_x4]
}

test "any remembered link goes first in a tie" with Connector = hall_with(modern, Cable(2)) {
  link = each(Link.all)
  outcome = fall_back(Abilities { ..modern, modes: mode_entries([vga]) }, Hints { link })
  expect tried(outcome) == [link]
}

test "a silent projector uses up every probe" with Connector = hall_with(modern, Cable(2)) {
  Connector.cable.lost_answers = 1.0
  expect fall_back(modern).picture is none
  expect Connector.probe.calls.size == 576
}
