import ./samples { slow_ultra_hd }

test "with none set, everything is allowed" (link: Link, mode: Mode) {
  expect Limits {}.allows_link(link) and Limits {}.allows_mode(mode)
}

test "a link may be exactly at the limits, but beyond neither" {
  limits = Limits { max_rate: :medium, max_lanes: 2 }
  expect Link.all.filter(link => limits.allows_link(link))
    == [:medium_x2, :low_x2, :medium_x1, :low_x1]
}

test "a mode may be exactly at the pixel clock, but not a kilohertz over" {
  expect Limits { max_pixel_clock_khz: 257_661 }.allows_mode(slow_ultra_hd)
  expect not Limits { max_pixel_clock_khz: 257_660 }.allows_mode(slow_ultra_hd)
}

test "impossible limits can't be set" {
  expect LaneCount.of(each(-1, 0, 3, 8)) is none
  expect Kilohertz.of(each(-1, 0)) is none
}
