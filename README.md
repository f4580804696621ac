# handshake
A display output driver for lecture halls. It reads a projector's capability block, repairs it by rereading, trains a long cable lane by lane, and falls back to the best picture that the link can carry. It keeps to the computer's limits, follows the lecturer's wishes, remembers what worked, and says why each better mode was rejected.

Add it to a program with `stet add PATH hall/handshake`. This one connects to a simulated projector over 30 m of noisy cable:

```stet
import hall/handshake { Driver }
import hall/handshake/capabilities { Abilities, mode_entries }
import hall/handshake/connector { Connector, ConnectorId }
import hall/handshake/modes { Mode }
import hall/handshake/simulator { Cable, Hall, Projector }

fn main() {
  modes = mode_entries([
    Mode { width: 3840, height: 2160, refresh: 6000 },  // The refresh is in hundredths of a hertz.
    Mode { width: 1920, height: 1080, refresh: 6000 },
  ])

  abilities = Abilities { id: 7, max_pixel_clock_khz: 600_000, rate: :ultra, lanes: 4, modes }
  cable = Cable { ..Cable(30), bit_errors: 0.01 }
  var hall = Hall(ConnectorId(1), cable), driver = Driver()  // Give each hall its own id.
  hall.plug_in(Projector(abilities))

  with Connector = edit hall {
    connection = driver.connect()
    Console.print("Showing {connection.mode}, on {connection.link}")
    for rejection in connection.report.rejections() { Console.print("Not {rejection}") }
  }
}
```
```
Showing 1920x1080 at 60 Hz, 8-bit, on 4 lanes at 2700 Mb/s
Not 3840x2160 at 60 Hz, 8-bit: it needs 12,542,736 kb/s, but on 4 lanes at 5400 Mb/s, lane 0 is too weak at full strength
```

demo/main.stet goes through a lecturer's day, with failures, a swap, wishes, limits, a trodden cable and a second hall whose projector lists an impossible mode. Build it with `stet build demo/main.stet -o tmp/demo`, and run `tmp/demo`.

| Call | What it does |
|-|-|
| `driver.connect()` | Does a whole handshake and starts the picture, or fails with a `NoPicture` that says why. Keep the same driver, since it holds the remembered settings and the earlier block. |
| `driver.poll()` | Returns none if this driver started the picture, its lanes are locked, and the connector, its plug count, the wishes and the limits are as they were then. Otherwise it connects. Call it from time to time, which also retries after a failure. It doesn't look for a better picture, so call `connect` again once the cable is mended or quiet. |
| `driver.wishes`, `driver.limits` | Can be read and set at any time, as below. |
| `connection.missed_wishes()` | Lists the wishes that its mode misses, in the order that they count. |
| `report.rejections()` | Lists the modes that outrank the chosen one, with the wishes or without them. They're best first with the wishes, each with its reason. The failure `:no_link` has a report too. |
| `report.unusable_entries()` | Lists the block's entries that have an impossible number, as below. |
| `report.why_not(mode)` | Gives the reason for one mode. |
| `report.rests_on_earlier_block` | Says whether the block was damaged beyond repair, and the earlier one was used, as below. |
| `mode.timing()` | Works out the porches, syncs and pixel clock. |

To drive other hardware, provide the six operations of the port in connector.stet. They may block, as `io.File.read_exact` does, but the compiler refuses one that waits, as `tasks.sleep` and `io.read` do. The block's layout is at the top of capabilities.stet.

## Wishes and limits
For a lecturer who wants a smaller picture and has a two-lane dock, add `import hall/handshake/wishes { Resolution }` to the program above, and put these lines before its `with`:

```stet
driver.wishes.largest_size = Resolution { width: 1920, height: 1080 }
driver.limits.max_lanes = 2
```
```
Showing 1920x1080 at 60 Hz, 8-bit, on 2 lanes at 2700 Mb/s
Not 3840x2160 at 60 Hz, 8-bit: it loses on the wish for a size of at most 1920x1080
```

| Field | Example | Meaning |
|-|-|-|
| `limits.max_rate` | `:high` | No faster link is probed. The rates are `:low`, `:medium`, `:high` and `:ultra`. |
| `limits.max_lanes` | `2` | No wider link is probed. It's 1, 2 or 4. |
| `limits.max_pixel_clock_khz` | `300_000` | No mode with a faster pixel clock is sent. |
| `wishes.least_refresh_hz` | `60` | A mode meets it if its refresh, rounded to the nearest hertz with halves going up, is at least that. Of two that miss, the higher rounded refresh wins. |
| `wishes.shape` | `Shape { width: 16, height: 9 }` | A mode meets it if its width over its height is within 1% of that ratio, inclusive. Two that miss tie. |
| `wishes.largest_size` | `Resolution { width: 1920, height: 1080 }` | A mode meets it if neither its width nor its height is greater. Of two that miss, fewer pixels win. |

Wishes count in that order, and rule nothing out. A mode that meets one beats a mode that misses it, and a tie goes to the next.

Each stays until it's changed, whichever projector is plugged in, and counts from the next `poll` or `connect`. To clear one, set it to `none`, and to clear them all, assign `Wishes {}` or `Limits {}`. The types are in hall/handshake/wishes and hall/handshake/limits, apart from `Rate` and `LaneCount`, which are in hall/handshake/links. They can't hold an impossible value, so check a number from outside with `LaneCount.of(n)`, `Kilohertz.of(n)` or `Positive.of(n)`, which return none for one.

A rejection's reason is the first that applies: the projector's pixel clock or fastest link, the computer's pixel clock or links, the wish on which the mode lost if it only outranks the chosen one without the wishes, and failed training. That last says what failed at the slowest rate that could have carried the mode, on the fewest lanes that would do. If the limits alone leave no mode, the handshake fails with `:no_link` and no probe, and its text blames the computer.

## When the block lists an impossible mode
A mode's width and height must be at least 64, its refresh at least 10 Hz, and its depth from 6 to 16. An entry that breaks one of those is left out, and the others are still used. It can't be ranked, so it isn't among the rejections. Every report lists such entries in the block's order, even if there's no link or it rests on the earlier block:

```stet
for entry in connection.report.unusable_entries() { Console.print("In the block, {entry}") }
```
```
In the block, entry 0 (3840x2160 at 60 Hz, 18-bit) has an impossible depth
```

Each has its `position`, counted from 0, its `width`, `height`, `refresh` and `depth` as they're listed, and the `first_impossible` of those four. Entries past the block's count aren't listed.

## When the block can't be reread
If 15 reads leave the block damaged beyond repair, `connect` and `poll` go on with the *earlier block*, which is that of this driver's last handshake that gave a picture. Handshakes that have failed since don't make it forget that block. The rest is as usual, under the wishes and limits that are set now, and may end in `:no_link`. Either way, the report has `rests_on_earlier_block` set, 15 `reads`, and `is_repaired` false.

- Reading comes first. A block that's read intact or repaired always counts, even if it's then refused for an impossible header.
- A driver with no earlier block fails with `:bad_block(:checksum)`, and a projector that answers none of the reads with `:silent`.
- **The earlier block isn't used once the plug has been pulled,** even if the same projector comes back. Without a readable block the driver can't tell it from a replacement, which must never inherit its modes. So that fails with `:bad_block(:checksum)` too.
- Nor is it used on another connector.

## Taking a driver to another connector
Remembered settings, wishes and limits go with the driver. The earlier block, and a poll's leaving a picture alone, count only on the connector and the plugging that gave that picture. So the first poll in a new hall connects, and fails if it can't read the block there.

The driver knows a connector by the `ConnectorId` that `Connector.plug` gives with the plug count. `Hall` takes one, and has no default. **Connectors that claim the same id aren't told apart,** so if their plug counts match too, one's projector can be sent the other's mode. A copy of a `Hall` has the same id as the original.

## How it works
1. **Reading.** The block is read up to 15 times, until one copy, or the copies' bit-by-bit majority, passes its CRC-32. Failing that, the earlier block is used, if there is one for this plug.
2. **Ranking.** The wishes come first. After those, more pixels win, then a faster refresh, then deeper color, then the wider picture.
3. **Training.** There are 12 links: 1, 2 or 4 lanes at 1620, 2700, 5400 or 8100 Mb/s, of which 80% carries the picture. Of those that both ends allow, the ones that would give the best mode go first. Each gets up to 48 probes, in which every lane searches for its own strength. A lane is given up after at least eight searches in which it never locked, once four of them agree on where it turns from too weak to too strong. A dropout can only raise that point, so it takes four more for each search that found a lower one.
4. **Remembering.** After a success, the next handshake with that projector starts each search where it ended. That takes one probe on a good cable, and 8 more for each better link that's still too weak or too strong, 16 if a lane has no window, or 48 if it gets no answers.

In the simulator a read takes 4 ms and a probe 5 ms, so no handshake takes over 2.94 s. The driver's own work in the longest one was timed at about 13 µs. A quiet 30 m cable takes 194 ms, and 129 ms once it's remembered.

## How much noise it stands
A dropout is a lane's being reported as too weak, whatever it's really like. With one in ten, at most 1% of handshakes miss the best mode, and at most 1 in 1,000 names a false fault or a sound lane anywhere in its report, whatever is remembered. If a link's probes run out before its fault is clear, the report says that the lanes didn't all lock, and names none. **Heavier noise can cost a mode or blame a sound lane more often.** `poll` keeps the lesser picture, so connect again once the cable is mended or quiet.

These are the handshakes that missed the best mode, out of 5,000 (seeds 0 to 4,999), for a fresh driver and for one that remembers 70 m. The projector has 4 lanes at 8100 Mb/s, and lists 3840x2160 at 60 and 30 Hz and 1920x1080 at 60 Hz.

| Dropouts | 3 m | 10 m | 20 m | 30 m | 50 m |
|-|-|-|-|-|-|
| 1 in 10 | 0 / 0 | 0 / 0 | 0 / 0 | 0 / 0 | 0 / 0 |
| 2 in 10 | 0 / 1 | 0 / 0 | 86 / 32 | 125 / 115 | 0 / 0 |
| 3 in 10 | 54 / 230 | 35 / 98 | 1,204 / 872 | 1,645 / 1,706 | 0 / 0 |
| 5 in 10 | 3,557 / 4,106 | 2,775 / 3,518 | 4,434 / 4,451 | 4,562 / 4,772 | 311 / 318 |

In those runs no trial blamed a sound lane at one dropout in ten. At two in ten one did in up to 8 handshakes, and at three in ten in up to 138. With no dropouts and seven answers in ten lost, 26 to 28 handshakes missed the best mode.

## What's proved
These hold whatever the projector answers and whatever has been remembered, as long as the Connector's operations return. They have three gaps in common:
- They take the projector at its word. They can't rule out a lane that's wrongly reported as locked, or damage that happens to pass a CRC-32.
- They tell projectors apart by the connector's id and plug count alone. So each connector must have its own id, count every plugging and never repeat a count.
- They're proved of one call at a time. That `poll` doesn't disturb the remembered settings, or the driver's record of which wishes and limits chose the picture, is only tested.

The rules are:
- **The mode.** You get the highest-ranked mode, by your wishes, that the projector supports, the computer's limits allow and the trained link carries. A better one is only given up if it's beyond the projector or the computer, or if every link that could carry it has been tried and has failed.
- **Ranking and bandwidth.** The ranking is as above, and no two modes tie. Bandwidth is compared without rounding, at the pixel clock that's sent, which is a whole number of kilohertz.
- **Limits.** No link is probed, and no mode is started, that's beyond them. If they leave no mode, there's no probe.
- **Wishes.** Each works as the table says, and with none set, the ranking is the plain one. They never cost the picture on a quiet cable, since training doesn't give up until every link that would have given one without them has failed. No handshake or poll changes the wishes or the limits, and a report has those of its own handshake. What `missed_wishes` lists is only tested.
- **The picture.** It's only started once the projector has said, in the latest probe, that every lane of the link has locked. It's off during training and after any failure. The `Connection` has the mode and the link that were used.
- **The end.** A handshake ends within 15 reads and 576 probes. Nothing in `connect`, `poll`, a report or their texts can panic (proved.stet). The Connector's provider still can, as the simulator does if it's misused.
- **Swaps.** A replacement never inherits the old projector's modes. The mode comes from a block that was read in this handshake, or from the earlier block if that came from this connector and the plug hasn't been pulled since. The driver looks at the connector's id and plug count before its first read and after it has started the picture, as well as in between, and fails with `:replugged` exactly when it sees a change. A picture that's already running can reach a replacement until that handshake ends, or until the next `poll`. Only the hardware can stop it sooner, as connector.stet says.
- **The block.** It's only believed if it passes its checksum, and it's either one copy or the copies' bit-by-bit majority. Reading only fails after 15 reads, if no copy is intact and nor is the majority of them all. The abilities are what the block's bytes say. Each entry within its count either gives a mode, or is recorded with its position, its numbers and the first that's impossible. `decode` only refuses a block for a flaw that it has. That `connect` never turns down a sound block is only tested.
- **The earlier block.** It's that of the last handshake that gave a picture, and no failure changes it. It's used exactly when the projector answered a read, 15 reads gave no intact block, and that picture was on this connector, whose plug hasn't been pulled since. The handshake then gives a picture, unless it finds no link or the plug is pulled. A report says that it rests on the earlier block exactly when it does, and then gives 15 reads and no repair.
- **Training.** If every probe gets a true answer, and each of a link's lanes has a strength that works, the link locks. That it does so on a noisy cable is only tested. A failed link's fault agrees with what the projector answered on that link. A lane is only blamed if it never locked there, and each of its strengths was ruled out eight times. So it takes at least eight wrong answers to get a sound lane blamed. A lane's fault is true of it unless at least four answers about it on that link were wrong, of whatever kind.
- **Reasons.** `rejections` lists, once each and best first, the modes that outrank the chosen one with the wishes or without them. Each has the first reason that applies, and that reason agrees with the block, the limits, the wishes and how training went. If it's failed training, it names the link with the slowest rate, and then the fewest lanes, of those that both ends allow and that could have carried the mode. It gives that link's fault.
- **Memory.** Training is given what was remembered for this projector's id, and a failed handshake changes nothing that's remembered. Remembering one projector may forget another's settings, but never alters them.
- **`poll`.** It leaves the picture alone exactly when the lanes are locked, this driver's latest handshake succeeded, and the connector's id, its plug count, the wishes and the limits are as the driver recorded them then. In that case it doesn't read, probe or blank. Otherwise it calls `connect` once, and passes on its result or failure.
- **Timings.** A timing has the mode's size, and leaves at least 460 µs between frames. Its pixel clock is the one that gives the mode's refresh, rounded down to a whole kilohertz. Both figures rest on adding up the porches and syncs, which is only tested.

## What's only tested
- The definitions that those proofs use: what a projector supports, the links' rates and the CRC-32 itself. They're compared with known values, and whole handshakes with a plain model. So are a timing's porches and syncs, their totals, and the blocks that `encode` writes.
- That training still locks after one wrong answer. It's tried with each lane wrong alone, for every range of working strengths and every remembered strength.
- The 1% at one dropout in ten. It's tried with 5,000 seeds on 20 and 30 m, and on all five lengths with generated settings in the memory, and under each limit on the links, with and without a wish for 60 Hz.
- The 1 in 1,000. It's tried with 5,000 seeds on three kinds of bad lane, and on generated lanes with generated settings in the memory.
- That a bad lane is still named after one wrong answer, unless that was a false lock.
- That the most reads and probes come to under 3 seconds in the simulator.
- That 15 reads are enough for a noisy cable. It's tried with one bit in twenty flipped.
- That a handshake on the earlier block gives the same mode and reasons as the plain model, and that 2,000 reconnections with 15 bits in 100 flipped all give the best picture.
- That remembered settings shorten the next handshake, that the remembered link goes first in a tie, and which projector is forgotten when the memory is full.
- Which wishes `missed_wishes` lists and their order, and that the links with the wished-for mode are trained first.
- That a mode that's lost to one dead lane is put down to that lane, on every length to 100 m.
- That `unusable_entries` lists the recorded entries in order.
- The text of every failure, fault, rejection and unusable entry.
- That a driver that goes among several simulated halls tells them apart.
- That `poll` mends a lost picture, or one that was started on a false lock.
- The simulator. The driver has never been run on real hardware.

## Checking it
In your own program, `stet prove deps` proves all that's called proved above.

In this project, run `stet prove --thorough` and then `stet test --thorough --scripts`. The second includes `test/importer.sh`, which you can also run by itself, in under a minute. It adds the package to a new program and runs `stet prove deps` there, without this project's saved proofs or your cache. It then builds each example on this page, three variations and the demo, without `--dev`, and releases the first example. Each must build within 30 seconds, and print just what's expected.
