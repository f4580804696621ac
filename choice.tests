import ./capabilities { mode_entries }
import ./samples { aging, deep_ultra_hd, full_hd, modern, slow_ultra_hd, ultra_hd, vga, wxga }

test "a lesser link gets a lesser mode" {
  expect best_mode(modern, Limits {}, Wishes {}, :high_x4) == deep_ultra_hd
  expect best_mode(modern, Limits {}, Wishes {}, :ultra_x2) == ultra_hd
  expect best_mode(modern, Limits {}, Wishes {}, :medium_x4) == slow_ultra_hd
  expect best_mode(modern, Limits {}, Wishes {}, :low_x4) == full_hd
  expect best_mode(modern, Limits {}, Wishes {}, :low_x2) == vga
}

test "a link that's beyond the projector gets nothing" {
  expect best_mode(aging, Limits {}, Wishes {}, :medium_x2) == wxga
  expect best_mode(aging, Limits {}, Wishes {}, each(Link.high_x1, Link.low_x4)) is none
}

test "a listed mode that's beyond the projector's pixel clock is passed over" {
  expect best_mode(
    Abilities { ..modern, max_pixel_clock_khz: 300_000 },
    Limits {},
    Wishes {},
    :ultra_x4,
  ) == slow_ultra_hd
}

test "a higher rank wins even where it needs less bandwidth" {
  fast = Mode { ..full_hd, refresh: 24_000 }
  expect fast.kilobits_per_second() > slow_ultra_hd.kilobits_per_second()
  abilities = Abilities { ..modern, modes: mode_entries([fast, slow_ultra_hd]) }
  expect best_mode(abilities, Limits {}, Wishes {}, :ultra_x4) == slow_ultra_hd
}

test "an empty list, or one of repeats" {
  expect best_mode(Abilities { ..modern, modes: mode_entries([]) }, Limits {}, Wishes {}, :ultra_x4)
    is none
  expect best_mode(
    Abilities { ..modern, modes: mode_entries([vga, vga]) },
    Limits {},
    Wishes {},
    :low_x1,
  ) == vga
}
