# handshake
A display output driver for lecture halls. It reads a projector's capability block, repairs it by rereading, trains a long cable lane by lane, and falls back to the best picture that the link can carry. It remembers what worked, and says why each better mode was rejected.

Add it to a program with `stet add PATH hall/handshake`. This one connects to a simulated projector over 30 m of noisy cable:

```stet
import hall/handshake { Driver }
import hall/handshake/capabilities { Abilities, mode_entries }
import hall/handshake/connector { Connector }
import hall/handshake/modes { Mode }
import hall/handshake/simulator { Cable, Hall, Projector }

fn main() {
  modes = mode_entries([
    Mode { width: 3840, height: 2160, refresh: 6000 },  // The refresh is in hundredths of a hertz.
    Mode { width: 1920, height: 1080, refresh: 6000 },
  ])

  abilities = Abilities { id: 7, max_pixel_clock_khz: 600_000, rate: :ultra, lanes: 4, modes }
  var hall = Hall(Cable { ..Cable(30), bit_errors: 0.01 }), driver = Driver()
  hall.plug_in(Projector(abilities))

  with Connector = edit hall {
    connection = driver.connect()
    Console.print("Showing {connection.mode}, on {connection.link}")
    for rejection in connection.report.rejections() { Console.print("Not {rejection}") }
  }
}
```
```
Showing 1920x1080 at 60 Hz, 8-bit, on 4 lanes at 2700 Mb/s
Not 3840x2160 at 60 Hz, 8-bit: it needs 12,542,736 kb/s, but on 2 lanes at 8100 Mb/s, lane 0 is too weak at full strength
```

demo/main.stet goes through a lecturer's day, with failures and a swap. Build it with `stet build demo/main.stet -o tmp/demo`, and run `tmp/demo`.

| Call | What it does |
|-|-|
| `driver.connect()` | Does a whole handshake and starts the picture, or fails with a `NoPicture` that says why. Keep the same driver, since it holds the remembered settings. |
| `driver.poll()` | Connects if there's no sound picture, and otherwise returns none. Call it from time to time, which also retries after a failure. |
| `report.rejections()` | Lists the modes that outrank the chosen one, each with its reason. The failure `:no_link` has a report too. |
| `report.why_not(mode)` | Gives the reason for one mode. |
| `mode.timing()` | Works out the porches, syncs and pixel clock. |

To drive other hardware, provide the six operations of the port in connector.stet. The block's layout is at the top of capabilities.stet.

## How it works
1. **Reading.** The block is read up to 15 times, until one copy, or the copies' bit-by-bit majority, passes its CRC-32.
2. **Ranking.** More pixels win, then a faster refresh, then deeper color, then the wider picture.
3. **Training.** There are 12 links: 1, 2 or 4 lanes at 1620, 2700, 5400 or 8100 Mb/s, of which 80% carries the picture. Those that would give the best mode go first. Each gets up to 16 probes, in which every lane searches for its own strength.
4. **Remembering.** After a success, the next handshake with that projector starts each search where it ended. That takes one probe on a good cable, and about two more for each better link that still fails.

In the simulator a read takes 4 ms and a probe 5 ms, so no handshake takes over 1.02 s. The driver's own work in the longest one was timed at about 3 µs.

## What's proved
These hold whatever the projector answers and whatever has been remembered, as long as the Connector's operations return.
- The mode that's sent is the highest-ranked one that the projector supports and the trained link carries. No two modes tie, and bandwidth is compared without rounding.
- A picture is only started after a probe in which every lane of its link locked.
- A better mode is only given up when every link that could carry it has been tried and has failed, or when it's beyond the projector. Each such mode has a reason, which agrees with the block and with how training went.
- A handshake ends within 15 reads and 192 probes, and the driver's own code can't panic.
- The mode comes from a block that was read in this handshake and passed its checksum, and the plug count was the same before the first read as after the last probe. So a replaced projector doesn't inherit a mode list, provided that the hardware counts every plugging and stops the picture when the plug is pulled.
- A timing has the mode's size, its refresh to within a kilohertz of pixel clock, and at least 460 µs between frames.

## What's only tested
- The definitions that those proofs use: the order of the ranking, what a projector supports, the checksum and the block's layout. They're compared with known values, and whole handshakes with a plain model.
- That voting repairs a block. It's compared with a plain count, and tried with one bit in twenty flipped.
- That training finds a strength whenever one would lock, even after one wrong answer, and that a fault names the right lane. A cable that keeps losing or garbling answers can fail a link that might have worked.
- That remembered settings shorten the next handshake, and that the list of rejections is complete and in order.
- `poll`, and the simulator. The driver has never been run on real hardware.
