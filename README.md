# handshake
This package is a display output driver for lecture halls, where people plug into unfamiliar projectors through long, worn cables. It reads the *capability block* in which a projector lists its picture modes, and *trains* the cable by probing for a signal strength at which each lane locks. It then shows the best picture that the cable can carry, and says why each better mode was rejected.

It comes with a simulated hall, and **it has never been run on real hardware.**

## Getting a picture
Make a program with `stet new lecture tool empty`. In its folder, run `stet add PATH hall/handshake`, where PATH is this package's folder, and put this in src/main.stet. It connects to a simulated projector over 30 m of noisy cable.

```stet
import hall/handshake { Driver }
import hall/handshake/capabilities { Abilities, mode_entries }
import hall/handshake/connector { Connector, ConnectorId }
import hall/handshake/modes { Mode }
import hall/handshake/simulator { Cable, Hall, Projector }

fn main() {
  modes = mode_entries([
    Mode { width: 3840, height: 2160, refresh: 6000 },  // The refresh is in hundredths of a hertz.
    Mode { width: 1920, height: 1080, refresh: 6000 },
  ])

  abilities = Abilities { id: 7, max_pixel_clock_khz: 600_000, rate: :ultra, lanes: 4, modes }
  cable = Cable { ..Cable(30), bit_errors: 0.01 }
  var hall = Hall(ConnectorId(1), cable), driver = Driver()  // Give each hall its own id.
  hall.plug_in(Projector(abilities))

  with Connector = edit hall {
    connection = driver.connect()
    Console.print("Showing {connection.mode}, on {connection.link}")
    for rejection in connection.report.rejections() { Console.print("Not {rejection}") }
  }
}
```

Run `stet build` and then `tmp/main`, which prints this:

```
Showing 1920x1080 at 60 Hz, 8-bit, on 4 lanes at 2700 Mb/s
Not 3840x2160 at 60 Hz, 8-bit: it needs 12,542,736 kb/s, but on 4 lanes at 5400 Mb/s, lane 0 is too weak at full strength
```

`driver.connect()` does the whole handshake and starts the picture, or fails with a `NoPicture` that says why. The best mode is the one with the most pixels, then the fastest refresh, then the deepest color, and then the widest picture. There are 12 links, which have 1, 2 or 4 lanes at 1620, 2700, 5400 or 8100 Mb/s, and the driver first trains those that would give the best mode. Keep the same driver, since it remembers what worked. In the simulator, a quiet 30 m cable takes 194 ms the first time and 129 ms after that.

Call `driver.poll()` from time to time. It returns none if this driver's picture is still locked, and the connector, the plugging, the wishes and the limits are as they were. Otherwise it connects, so it also tries again after a failure. **It doesn't look for a better picture,** so call `connect` again once a cable has been mended or has gone quiet.

For a longer example, demo/main.stet goes through a lecturer's day. In this package's folder, run `stet build demo/main.stet -o tmp/demo` and then `tmp/demo`.

## Wishes and limits
Limits say what the computer can send. Wishes say what the lecturer would like, and change the ranking without ruling anything out. For a smaller picture through a two-lane dock, add `import hall/handshake/wishes { Resolution }` to the program above, and put these lines before its `with`:

```stet
driver.wishes.largest_size = Resolution { width: 1920, height: 1080 }
driver.limits.max_lanes = 2
```
```
Showing 1920x1080 at 60 Hz, 8-bit, on 2 lanes at 2700 Mb/s
Not 3840x2160 at 60 Hz, 8-bit: it loses on the wish for a size of at most 1920x1080
```

| Field | Example | Meaning |
|-|-|-|
| `limits.max_rate` | `:high` | No faster link is probed. The rates are `:low`, `:medium`, `:high` and `:ultra`. |
| `limits.max_lanes` | `2` | No wider link is probed. |
| `limits.max_pixel_clock_khz` | `300_000` | No mode with a faster pixel clock is sent. |
| `wishes.least_refresh_hz` | `60` | A mode meets it if its refresh is at least that, to the nearest hertz with halves going up. Of two that miss, the higher rounded refresh wins. |
| `wishes.shape` | `Shape { width: 16, height: 9 }` | A mode meets it if its ratio is at most 1% off. Two that miss tie. |
| `wishes.largest_size` | `Resolution { width: 1920, height: 1080 }` | A mode meets it if it's neither wider nor taller. Of two that miss, fewer pixels win. |

The wishes count in that order, ahead of the usual ranking, and `connection.missed_wishes()` lists those that the picture misses. Each setting counts from the next `poll` or `connect`, and stays until you change it or set it to `none`. To check a number from outside, use `LaneCount.of` from hall/handshake/links, `Kilohertz.of` from hall/handshake/limits or `Positive.of` from hall/handshake/wishes, which return none for an impossible one.

## Finding out why
A connection has a report, and so does the failure `:no_link`. `report.rejections()` lists the modes that outrank the chosen one, with the wishes or without them, best first. `report.why_not(mode)` answers for a single mode. The reason is the first of these that applies: the projector's pixel clock or links, the computer's pixel clock or links, a wish, and failed training.

A block may list an impossible mode, whose width or height is under 64, whose refresh is under 10 Hz, or whose depth is outside 6 to 16. The driver uses the other modes, and the report lists such entries apart from the rejections. If the first mode above had a depth of 18, this line would say so:

```stet
for entry in connection.report.unusable_entries() { Console.print("In the block, {entry}") }
```
```
In the block, entry 0 (3840x2160 at 60 Hz, 18-bit) has an impossible depth
```

## Damaged blocks and noise
The driver reads the block up to 15 times, until one copy, or the bit-by-bit majority of the copies, passes its checksum. If the projector answers but the block stays damaged, the driver goes by the *earlier block*, which is the one that gave its last picture, and sets `report.rests_on_earlier_block`. **It won't do that on another connector or once the plug has been pulled,** since it can't tell the same projector from a replacement. Without an earlier block to use, it fails with `:bad_block(:checksum)`.

In training, a *dropout* makes a lane seem too weak, whatever it's really like. With one dropout in ten, at most 1% of handshakes miss the best mode, and at most 1 in 1,000 names a false fault or a sound lane. **Heavier noise can cost a mode or blame a sound lane more often.**

The table counts the handshakes that missed the best mode, out of 5,000 (seeds 0 to 4,999), for a new driver and for one that remembers 70 m. The projector has 4 lanes at 8100 Mb/s, and lists 3840x2160 at 60 and 30 Hz and 1920x1080 at 60 Hz.

| Dropouts | 3 m | 10 m | 20 m | 30 m | 50 m |
|-|-|-|-|-|-|
| 1 in 10 | 0 / 0 | 0 / 0 | 0 / 0 | 0 / 0 | 0 / 0 |
| 2 in 10 | 0 / 1 | 0 / 0 | 86 / 32 | 125 / 115 | 0 / 0 |
| 3 in 10 | 54 / 230 | 35 / 98 | 1,204 / 872 | 1,645 / 1,706 | 0 / 0 |
| 5 in 10 | 3,557 / 4,106 | 2,775 / 3,518 | 4,434 / 4,451 | 4,562 / 4,772 | 311 / 318 |

In those runs, no handshake blamed a sound lane at one dropout in ten. Up to 8 did at two in ten, and up to 138 at three in ten. With no dropouts and seven answers in ten lost, 26 to 28 missed the best mode.

## Using your own hardware
Provide the six operations of the port in connector.stet. They may block, as `io.File.read_exact` does, but the compiler refuses one that waits, as `tasks.sleep` and `io.read` do. The block's layout is at the top of capabilities.stet.

The driver notices a new projector only by the connector's id and its count of pluggings. **Give each connector its own id, count every plugging, and never repeat a count,** or one projector can be sent another's mode. That goes for simulated halls too, and a copy of a `Hall` has the same id. A picture that's already running can still reach a replacement until the handshake ends or until the next `poll`, unless your hardware stops it when the plug is pulled.

## What's proved
These hold for each call, whatever the projector answers and whatever is remembered, as long as the Connector's operations return and its ids and counts are as above. They take the projector at its word, so they can't rule out a lane that's wrongly reported as locked, or damage that happens to pass the checksum.

- You get the highest-ranked mode that the projector supports, the limits allow and the trained link carries. Bandwidth is compared exactly, and the ranking and the wishes work as described above.
- A better mode is only given up if it's beyond the projector or the computer, or if every link that could carry it has failed. Wishes never make the driver give up before it has tried every link that could give a picture.
- Nothing beyond the limits is probed or shown.
- The picture only starts once every lane is reported as locked, and it's off during training and after any failure.
- A handshake ends within 15 reads and 576 probes. Nothing in `connect`, `poll` or a report can panic, though the Connector's provider can.
- A replacement never inherits the old projector's modes, and a handshake fails with `:replugged` exactly when it sees the plug change.
- A block is only believed if it passes its checksum, and each of its entries either gives the mode that it lists or is recorded as impossible. The earlier block is used just as described above, and a report says truly whether it was.
- If every probe gets a true answer, a link that can lock does. It takes at least eight wrong answers to get a sound lane blamed, and four to get a bad lane the wrong fault.
- `rejections` lists each better mode once, with a reason that agrees with the block, the limits, the wishes and how training went.
- `poll` leaves the picture alone just as described above, and otherwise connects once.
- Training starts from what was remembered for this projector, and a failed `connect` changes nothing that's remembered.
- A mode's timing has its size, at least 460 µs between frames, and the pixel clock for its refresh, rounded down to a kilohertz.

## What's only tested
- The proofs rely on some definitions: what a projector supports, the links' rates, the checksum, and the sum of a timing's porches and syncs. Those are compared with known values, as are the blocks that `encode` writes, and whole handshakes are compared with a plain model.
- Coping with noise is tested by simulation. That covers the 1% and the 1 in 1,000, locking or naming the right lane after one wrong answer, and repairing a block with one bit in twenty flipped.
- Tests show that no handshake takes over 3 seconds in the simulator, where a read takes 4 ms and a probe 5 ms, and that remembering shortens the next one. They also cover the order in which links are tried and which projector is forgotten.
- That `connect` never turns down a sound block is tested, and so is the naming of a dead lane for each mode that it costs.
- Tests show that `poll` mends a lost picture, that it keeps what the driver remembers, and that a driver tells several halls apart.
- The simulator, every text, and the lists from `missed_wishes` and `unusable_entries` are only tested.

## Checking it
In your own program, `stet prove deps` proves all that's called proved above. In this package's folder, run `stet prove --thorough` and then `stet test --thorough --scripts`. That includes test/importer.sh, which adds the package to a new program, proves it there with no saved proofs, and builds and runs the examples on this page and the demo.
