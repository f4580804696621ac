import ./training { Fault, Trial }

fn trial_of(link: Link, strengths: Strengths, fault: Fault? = none) -> Trials {
  var trials: Trials = [none; link_count]
  trials[Int(link)] = Trial { strengths, probes: 1, fault }
  trials
}

test "newer strengths replace older ones, link by link" {
  var memory = Memory()
  memory.remember(7, :high_x4, trial_of(:high_x4, [1; 4]))
  memory.remember(7, :low_x4, trial_of(:low_x4, [2; 4]))
  memory.remember(7, :low_x4, trial_of(:low_x4, [3; 4]))
  memory.remember(7, :low_x4, trial_of(:high_x4, [4; 4], :silent))
  hints = memory.recall(7)
  expect hints.link == :low_x4
  expect hints.strengths[Int(Link.high_x4)] == [1; 4]
    and hints.strengths[Int(Link.low_x4)] == [3; 4]
  expect memory.recall(8) == Hints {}
}

test "it keeps the sixteen projectors that were used most recently" (visits: List<(u8, Link)>) {
  var memory = Memory(), model = List<(u64, Link)>()

  // It starts full, since a short list of visits would never fill it.
  for (number, link) in List.filled_by(16, i => (u8(i), Link.low_x1)) + visits {
    id = u64(number % 20)
    memory.remember(id, link, [none; link_count])
    model.retain(visit => visit.0 != id)
    model.insert(0, (id, link))
    model.truncate(16)
  }

  for id in u64(0)..20 {
    expect memory.recall(id).link == model.first_where(visit => visit.0 == id).map(visit => visit.1)
  }
}

test "each of sixteen projectors keeps its own strengths, whichever bits of their ids differ" {
  shift = each(0, 30, 60)
  var memory = Memory()
  for number in 0..16 {
    memory.remember(u64(number) << shift, :low_x4, trial_of(:low_x4, [number; 4]))
  }

  for number in 0..16 {
    expect memory.recall(u64(number) << shift).strengths[Int(Link.low_x4)] == [number; 4]
  }
}
