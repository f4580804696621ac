const full_hd = Mode { width: 1920, height: 1080, refresh: 6000 }

test "timings match the well-known figures for reduced blanking" {
  expect full_hd.timing() == Timing {
    horizontal: Axis { active: 1920, front_porch: 8, sync: 32, back_porch: 40 },
    vertical: Axis { active: 1080, front_porch: 17, sync: 8, back_porch: 6 },
    pixel_clock_khz: 133_320,
  }

  ultra_hd = Mode { width: 3840, height: 2160, refresh: 6000 }.timing()
  expect ultra_hd.vertical.total() == 2222 and ultra_hd.pixel_clock_khz == 522_614
  expect full_hd.kilobits_per_second() == 3_199_680
}

test "a small mode still has room for its sync and porches" {
  timing = Mode { width: 64, height: 64, refresh: 1000 }.timing()
  expect timing.vertical.front_porch == 1 and timing.pixel_clock_khz == 113
}

test "the largest mode has a timing" {
  largest = Mode { width: 0xffff, height: 0xffff, refresh: 0xffff, depth: 16 }
  expect largest.timing().vertical.total() == 93_818
}

test "pixels rank first, then refresh, then depth, then width" {
  best_first = [
    Mode { width: 3840, height: 2160, refresh: 2400, depth: 6 },
    Mode { ..full_hd, refresh: 12_000, depth: 6 },
    Mode { ..full_hd, depth: 10 },
    full_hd,
    Mode { ..full_hd, width: 1080, height: 1920 },
    Mode { ..full_hd, refresh: 5994, depth: 12 },
  ]

  for i, a in best_first {
    for j, b in best_first { expect a.outranks(b) == (i < j) }
  }
}

test "more pixels win, even over a mode that's wider or taller" {
  fewer =
    each(Mode { ..full_hd, width: 3840, height: 539 }, Mode { ..full_hd, width: 539, height: 3840 })
  expect full_hd.outranks(fewer) and not fewer.outranks(full_hd)
}

expect "{full_hd}" == "1920x1080 at 60 Hz, 8-bit"
expect "{Mode { ..full_hd, refresh: 5905 }}" == "1920x1080 at 59.05 Hz, 8-bit"
