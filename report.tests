import ./capabilities { mode_entries }
import ./connector { Connector }
import ./handshake { Driver }
import ./samples {
  deep_ultra_hd, film_ultra_hd, full_hd, full_hd_size, hall_with, lecture, modern, slow_ultra_hd,
  ultra_hd, versatile, vga, video_full_hd, wide, wuxga, xga,
}
import ./simulator { Cable }
import ./wishes { Resolution, Shape }

fn report_of(
  abilities: Abilities,
  cable: Cable,
  limits: Limits = Limits {},
  wishes: Wishes = Wishes {},
) -> Report {
  var driver = Driver()
  driver.limits = limits
  driver.wishes = wishes
  with Connector = hall_with(abilities, cable) {
    driver.connect().report catch :no_link(report) { report }
  }
}

test "the best mode leaves nothing to explain" {
  report = report_of(modern, Cable(2))
  expect report.rejections() == []
  expect report.why_not(each(deep_ultra_hd, vga)) is none
  expect report.why_not(xga) == :not_listed
}

test "a failed link is named with its lane, best mode first" {
  expect report_of(modern, Cable(12, [0, 2, 0, 8])).rejections() == [
    Rejection { mode: deep_ultra_hd, reason: :training(:high_x4, :too_weak(3)) },
    Rejection { mode: ultra_hd, reason: :training(:high_x4, :too_weak(3)) },
  ]
}

test "the projector's own limits aren't blamed on the cable" {
  slow_clock = report_of(Abilities { ..modern, max_pixel_clock_khz: 300_000 }, Cable(30))
  expect slow_clock.rejections().map(rejection => rejection.reason) == [:pixel_clock, :pixel_clock]

  slow_link = report_of(Abilities { ..modern, rate: :medium }, Cable(30))
  expect slow_link.rejections().map(rejection => rejection.reason) == [:bandwidth, :bandwidth]
}

test "with no picture, each mode is explained once" {
  repeats = Abilities { ..modern, modes: mode_entries([vga, full_hd, vga]) }
  expect report_of(repeats, Cable(255)).rejections() == [
    Rejection { mode: full_hd, reason: :training(:low_x4, :too_weak(0)) },
    Rejection { mode: vga, reason: :training(:low_x1, :too_weak(0)) },
  ]
}

test "a rejection reads as a sentence" {
  expect "{Rejection { mode: full_hd, reason: :training(:high_x1, :too_weak(0)) }}"
    == "1920x1080 at 60 Hz, 8-bit: it needs 3,199,680 kb/s, but on 1 lane at 5400 Mb/s, "
      + "lane 0 is too weak at full strength"

  expect "{Rejection { mode: full_hd, reason: :pixel_clock }}"
    == "1920x1080 at 60 Hz, 8-bit: its pixel clock of 133,320 kHz is beyond the projector"

  expect "{Rejection { mode: full_hd, reason: :bandwidth }}"
    == "1920x1080 at 60 Hz, 8-bit: it needs 3,199,680 kb/s, which is beyond the projector's fastest link"

  expect "{Rejection { mode: full_hd, reason: :not_listed }}"
    == "1920x1080 at 60 Hz, 8-bit: the projector doesn't list it"
}

fn reasons(report: Report) -> List<Reason> {
  report.rejections().map(rejection => rejection.reason)
}

test "the projector is blamed before the computer, and the computer's clock before its links" {
  limits = Limits { max_lanes: 1, max_rate: :low, max_pixel_clock_khz: 200_000 }
  slow_clock = Abilities { ..modern, max_pixel_clock_khz: 300_000 }
  expect reasons(report_of(slow_clock, Cable(2), limits))
    == [:pixel_clock, :pixel_clock, :computer_pixel_clock(200_000), :computer_links(:low, 1)]

  expect reasons(report_of(Abilities { ..modern, rate: :medium }, Cable(2), limits))
    == [:bandwidth, :bandwidth, :computer_pixel_clock(200_000), :computer_links(:low, 1)]
}

test "the computer's links are blamed if the two ends have no fast link in common" {
  // Either 4 lanes at 2700 Mb/s or 2 at 5400 would do.
  report = report_of(Abilities { ..modern, rate: :medium }, Cable(2), Limits { max_lanes: 2 })
  expect report.why_not(slow_ultra_hd) == :computer_links(none, 2)
}

test "failed training names the slowest link that both ends allow" {
  expect report_of(modern, Cable(30)).why_not(ultra_hd) == :training(:high_x4, :too_weak(0))
  expect report_of(modern, Cable(30), Limits { max_lanes: 2 }).why_not(ultra_hd)
    == :training(:ultra_x2, :too_weak(0))
  expect report_of(modern, Cable(30), Limits { max_rate: :high }).why_not(ultra_hd)
    == :training(:high_x4, :too_weak(0))
}

test "a rejection names the dead lane that cost the mode" {
  too_long = Rejection { mode: ultra_hd, reason: :training(:high_x4, :too_weak(0)) }
  sound = report_of(lecture, Cable(30))
  expect sound.chosen == slow_ultra_hd and sound.rejections() == [too_long]

  broken = report_of(lecture, Cable(30, [0, 0, 30, 0]))
  expect broken.chosen == full_hd
  expect broken.trials[Int(Link.medium_x2)] is some(trial) and trial.fault is none
  expect broken.rejections()
    == [too_long, Rejection { mode: slow_ultra_hd, reason: :training(:medium_x4, :too_weak(2)) }]
}

test "so it does with no picture, on a link that the computer allows" {
  (limits, link) = each((Limits {}, Link.low_x4), (Limits { max_lanes: 2 }, Link.medium_x2))
  report = report_of(lecture, Cable(30, [0, 30, 0, 0]), limits)
  expect report.chosen is none
  expect report.why_not(full_hd) == :training(link, :too_weak(1))
}

test "on any length of cable, every mode that one dead lane costs is put down to that lane" {
  abilities = each(lecture, modern, versatile)
  limits = Limits { max_lanes: each(1, 2, 4) }
  dead = each(0..4)
  var wear = [u8(0); 4]
  wear[dead] = 30
  for meters in u8(0)..=100 {
    sound = report_of(abilities, Cable(meters), limits)
    for rejection in report_of(abilities, Cable(meters, wear), limits).rejections() {
      if sound.why_not(rejection.mode) is not none { continue }
      expect rejection.reason is :training(_, fault) and fault == :too_weak(dead)
    }
  }
}

test "a rejection for the computer gives its limit" {
  expect "{Rejection { mode: full_hd, reason: :computer_pixel_clock(100_000) }}"
    == "1920x1080 at 60 Hz, 8-bit: its pixel clock of 133,320 kHz is beyond the computer's limit of 100,000 kHz"

  (reason, limit) = each(
    (Reason.computer_links(:low, 2), "2 lanes at 1620 Mb/s"),
    (Reason.computer_links(:low, none), "1620 Mb/s"),
    (Reason.computer_links(none, 1), "1 lane"),
  )

  expect "{Rejection { mode: ultra_hd, reason }}"
    == "3840x2160 at 60 Hz, 8-bit: it needs 12,542,736 kb/s, which is beyond this projector's "
      + "links within the computer's limit of {limit}"
}

test "a mode that's wished for is lost to training, and the others to the wish that decided" {
  report = report_of(versatile, Cable(70), wishes: Wishes { least_refresh_hz: 60, shape: wide })
  expect report.rejections() == [
    Rejection { mode: ultra_hd, reason: :training(:high_x4, :too_weak(0)) },
    Rejection { mode: wuxga, reason: :wish(:shape(wide)) },
    Rejection { mode: slow_ultra_hd, reason: :wish(:least_refresh_hz(60)) },
    Rejection { mode: film_ultra_hd, reason: :wish(:least_refresh_hz(60)) },
  ]

  expect report.rejections().all(rejection => report.why_not(rejection.mode) == rejection.reason)
  expect report.why_not(each(video_full_hd, xga)) is none
}

test "modes that are too large are listed from the smallest" {
  report = report_of(versatile, Cable(10), wishes: Wishes { largest_size: full_hd_size })
  expect report.chosen == video_full_hd
  expect report.rejections()
    == [wuxga, ultra_hd, slow_ultra_hd, film_ultra_hd].map(mode => Rejection {
      mode,
      reason: :wish(:largest_size(full_hd_size)),
    })
}

test "where every wish is missed, a mode loses on the first that it misses by more" {
  size = Resolution { width: 800, height: 600 }
  wishes = Wishes {
    least_refresh_hz: 120,
    shape: Shape { width: 21, height: 9 },
    largest_size: size,
  }

  expect report_of(versatile, Cable(10), wishes: wishes).rejections() == [
    Rejection { mode: video_full_hd, reason: :wish(:largest_size(size)) },
    Rejection { mode: wuxga, reason: :wish(:largest_size(size)) },
    Rejection { mode: ultra_hd, reason: :wish(:largest_size(size)) },
    Rejection { mode: slow_ultra_hd, reason: :wish(:least_refresh_hz(120)) },
    Rejection { mode: film_ultra_hd, reason: :wish(:least_refresh_hz(120)) },
  ]
}

test "the computer is blamed before a wish" {
  wishes = Wishes { largest_size: full_hd_size }
  report = report_of(versatile, Cable(10), Limits { max_lanes: 1 }, wishes)
  expect report.why_not(ultra_hd) == :computer_links(none, 1)
}

test "a rejection for a wish gives its value" {
  expect "{Rejection { mode: slow_ultra_hd, reason: :wish(:least_refresh_hz(60)) }}"
    == "3840x2160 at 30 Hz, 8-bit: it loses on the wish for a refresh of at least 60 Hz"
}

test "a mode fits if the pixel clock that's sent does, and one that's a pixel wider is rejected" {
  fitting = Mode { width: 994, height: 814, refresh: 6000 }
  modes = mode_entries([Mode { ..fitting, width: 995 }, fitting])
  report = report_of(Abilities { ..lecture, rate: :low, lanes: 1, modes }, Cable(10))
  expect report.chosen == fitting and fitting.timing().pixel_clock_khz == 54_000
  expect report.rejections().map(rejection => "{rejection}") == [
    "995x814 at 60 Hz, 8-bit: it needs 1,297,224 kb/s, which is beyond the projector's fastest link",
  ]
}

test "a lesser mode that was ruled out has a reason, though it isn't among the rejections" {
  fast = Mode { ..full_hd, refresh: 24_000 }
  abilities = Abilities { ..lecture, modes: mode_entries([slow_ultra_hd, fast, full_hd]) }
  report = report_of(Abilities { ..abilities, max_pixel_clock_khz: 300_000 }, Cable(30))
  expect report.chosen == slow_ultra_hd and report.rejections() == []
  expect report.why_not(fast) == :pixel_clock and report.why_not(full_hd) is none

  limited = report_of(abilities, Cable(30), Limits { max_pixel_clock_khz: 300_000 })
  expect limited.why_not(fast) == :computer_pixel_clock(300_000)
}
