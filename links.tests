expect Link.all.size == link_count
expect Link.ultra_x4.kilobits_per_second() == 25_920_000
expect "{Link.low_x1}" == "1 lane at 1620 Mb/s"

test "every rate comes in every width" (rate: Rate, lanes: LaneCount) {
  expect Link.all.count(link => link.rate == rate and link.lanes == lanes) == 1
}

test "a mode that fills a link exactly is carried, and one a kilohertz faster isn't" {
  exact = Mode { width: 1120, height: 729, refresh: 6000 }
  expect exact.kilobits_per_second() == Link.low_x1.kilobits_per_second()
  expect Link.low_x1.carries(exact)

  over = Mode { width: 1068, height: 762, refresh: 6000 }
  expect over.timing().pixel_clock_khz == exact.timing().pixel_clock_khz + 1
  expect not Link.low_x1.carries(over) and Link.medium_x1.carries(over)
}

test "deeper color needs more of the link" {
  ultra_hd = Mode { width: 3840, height: 2160, refresh: 6000 }
  expect Link.ultra_x2.carries(ultra_hd)
  expect not Link.ultra_x2.carries(Mode { ..ultra_hd, depth: 10 })
}
