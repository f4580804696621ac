import system { FakeStdout }

test "the lecturer's day" {
  var stdout = FakeStdout.new()
  with Console = edit stdout { main() }
  expect stdout.out.utf8_lossy().trim() == """
    A seminar room, with 3 m of new cable
      Showing 3840x2160 at 60 Hz, 8-bit, on 4 lanes at 8100 Mb/s
      Took 24ms: 1 read and 4 probes
    The great hall, with 25 m of noisy cable and a broken lane
      Showing 1920x1080 at 60 Hz, 8-bit, on 2 lanes at 2700 Mb/s
      Took 442ms: 3 reads (repaired by voting) and 86 probes
      Not 3840x2160 at 60 Hz, 8-bit: it needs 12,542,736 kb/s, but on 4 lanes at 5400 Mb/s, lane 1 is too weak at full strength
      Not 3840x2160 at 30 Hz, 8-bit: it needs 6,183,864 kb/s, but on 4 lanes at 2700 Mb/s, lane 2 is too weak at full strength
    The great hall again, after lunch
      Showing 1920x1080 at 60 Hz, 8-bit, on 2 lanes at 2700 Mb/s
      Took 257ms: 3 reads (repaired by voting) and 49 probes
      Not 3840x2160 at 60 Hz, 8-bit: it needs 12,542,736 kb/s, but on 4 lanes at 5400 Mb/s, lane 1 is too weak at full strength
      Not 3840x2160 at 30 Hz, 8-bit: it needs 6,183,864 kb/s, but on 4 lanes at 2700 Mb/s, lane 2 is too weak at full strength
    A technician swaps the projector during the handshake
      No picture: the plug was pulled during the handshake
    The spare projector
      Showing 1280x800 at 60 Hz, 8-bit, on 2 lanes at 2700 Mb/s
      Took 22ms: 3 reads (repaired by voting) and 2 probes
      Not 1600x1200 at 60 Hz, 8-bit: its pixel clock of 124,488 kHz is beyond the projector
    Someone rolls a lectern over the cable
      No picture: no mode suits both the projector and the cable
      Not 1600x1200 at 60 Hz, 8-bit: its pixel clock of 124,488 kHz is beyond the projector
      Not 1280x800 at 60 Hz, 8-bit: it needs 1,611,744 kb/s, but on 2 lanes at 1620 Mb/s, lane 0 is too weak at full strength
    An evening class, through a two-lane dock
      Showing 3840x2160 at 30 Hz, 8-bit, on 2 lanes at 5400 Mb/s
      Took 9ms: 1 read and 1 probe
      Not 3840x2160 at 60 Hz, 8-bit: it needs 12,542,736 kb/s, which is beyond this projector's links within the computer's limit of 2 lanes at 5400 Mb/s
    The class watches a wide film, and wishes for 60 Hz and 21:9
      Showing 1920x1080 at 60 Hz, 8-bit, on 2 lanes at 5400 Mb/s
      Misses the wish for a shape of 21:9
      Took 9ms: 1 read and 1 probe
      Not 3840x2160 at 60 Hz, 8-bit: it needs 12,542,736 kb/s, which is beyond this projector's links within the computer's limit of 2 lanes at 5400 Mb/s
      Not 3840x2160 at 30 Hz, 8-bit: it loses on the wish for a refresh of at least 60 Hz
    Someone treads on the cable, and it scrambles the block
      Showing 1920x1080 at 60 Hz, 8-bit, on 2 lanes at 5400 Mb/s
      Going by the earlier block
      Misses the wish for a shape of 21:9
      Took 65ms: 15 reads and 1 probe
      Not 3840x2160 at 60 Hz, 8-bit: it needs 12,542,736 kb/s, which is beyond this projector's links within the computer's limit of 2 lanes at 5400 Mb/s
      Not 3840x2160 at 30 Hz, 8-bit: it loses on the wish for a refresh of at least 60 Hz
    A guest brings a very old laptop
      No picture: the computer's limits rule out every mode that the projector can show
      Not 3840x2160 at 60 Hz, 8-bit: its pixel clock of 522,614 kHz is beyond the computer's limit of 50,000 kHz
      Not 1920x1080 at 60 Hz, 8-bit: its pixel clock of 133,320 kHz is beyond the computer's limit of 50,000 kHz
      Not 1280x720 at 59.94 Hz, 8-bit: its pixel clock of 60,405 kHz is beyond the computer's limit of 50,000 kHz
      Not 3840x2160 at 30 Hz, 8-bit: its pixel clock of 257,661 kHz is beyond the computer's limit of 50,000 kHz
    The annex, whose projector lists an impossible mode
      Showing 3840x2160 at 30 Hz, 8-bit, on 4 lanes at 8100 Mb/s
      Took 19ms: 1 read and 3 probes
      In the block, entry 0 (3840x2160 at 60 Hz, 18-bit) has an impossible depth
    """
}
