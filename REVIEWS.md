# Reviews

## 2027-01-07, at ab396ab: no bug found

### What was tried
All of it went through a program that imports the package. "The projector" has 4 lanes at 8100 Mb/s, and lists 4K at 60 and 30 Hz and 1080p at 60 Hz.
- README.md's examples, the demo, the table of noise and the 194 and 129 ms all came out as written.
- One dropout in ten, where the tests don't go: a best mode that only 4 lanes at 8100 Mb/s carry (4K at 120 Hz, or 12-bit), unevenly worn lanes, and five states of the memory. The worst was 2 misses in 5,000, and no sound lane was blamed.
- 120,000 polls, amid swaps at any moment between projectors with one id, scrambled blocks, lost answers, dropouts, and changing wishes and limits. About 14,000 rested on the earlier block. None gave a garbled screen or another projector's modes, took over 2.94 s, or failed on a damaged block after a picture on that plug.
- 200,000 quiet cables, connected twice. The second handshake always kept to README.md's count of probes, and was shorter unless the first took one. On 100,000 more, every lane that a rejection blamed had that fault.
- The largest and smallest modes, a mode that's listed twice, no modes, and the largest wishes, clock limit and id.

### For the owner to decide
README.md or NOTES.md names each of these gaps, so none is counted as a bug. Each was seen, and could hurt a lecturer. The worst is first.
1. **A Driver that's taken to a second connector can send the first projector's mode, and call it a success.** Connect to the projector in one `Hall`, on 10 m. Then poll with that driver in a new `Hall`, with `bit_errors: 0.5` and a projector that has another id, 2 lanes at 2700 Mb/s and only 1024x768. The poll returns 1080p from the earlier block, and the screen is garbled. Later polls leave it so, even once the cable is quiet. With 15 bits in 100 flipped, 509 of 2,000 moves ended garbled. SPEC.md says that a replaced projector never inherits a mode list, and only a sentence in README.md guards against this. It's easy to do, since every Hall's first plug count is 1, and keeping one Driver is how settings are remembered.
2. **Reseating the plug throws the earlier block away.** Get a picture, let the cable scramble, plug the same projector in again, and poll. It fails with "the capability block fails its checksum", and the hall is dark. With 15 bits in 100 flipped, 553 of 2,000 first polls did. It's the same if the driver has since read that very block intact, in a handshake that found no link. The ticket has no such exception, and a lecturer may well reseat a trodden cable. But SPEC.md's rule on replacements is a fair reason for it.
3. **A rejection can hide the broken lane that cost the mode.** `Cable(30)` gives 4K at 30 Hz, and `Cable(30, wear: [0, 0, 30, 0])` gives 1080p. The reason against 4K at 30 Hz is then "on 1 lane at 8100 Mb/s, lane 0 is too weak at full strength". That's true, and names the least link as NOTES.md says, but it's as true of the sound cable. No rejection mentions lane 2, which only shows in `report.trials`.
4. **A dead lane 0 gives no picture,** though the other three are sound, as with `Cable(10, wear: [30, 0, 0, 0])`.
5. **Changing a wish can turn a sound picture dark.** With a picture running, set `lost_answers: 1.0`. Polls leave it alone. Now wish for 60 Hz, which it already meets. The next poll stops it, and fails with `:silent`.
6. **A moment of heavy noise can cost the best mode for the whole lecture.** On 30 m with `dropouts: 0.3` and seed 0, a connect gives 1080p and not 4K at 30 Hz. Polls keep that after the cable goes quiet. The owner has already accepted that heavy noise may cost a mode.

### A slip in README.md
It sends the reader to hall/handshake/limits for `LaneCount`, and that import doesn't compile. The type is in hall/handshake/links.

## 2027-01-07, at de7462d: one small bug

### What was tried
This review looked where the last one didn't, again through a program that imports the package. "The projector" is the same one.
- 60,000 polls on a Connector of the caller's own, compared with a separate model in Python that uses exact fractions and zlib's CRC-32. The blocks were built byte by byte, with impossible headers and entries, leftovers past the count, tied modes, and damaged and lost copies. Lanes were sound, too weak, too strong or had no window, under changing wishes and limits. The reads, repairs, earlier block, mode, link, timing, missed wishes, rejections and failures all agreed. So did which link was remembered, through about 8,000 evictions.
- Whether a reason is still true under mild noise, for each kind of bad lane. That found the bug below.
- One dropout in ten on every length from 0 to 100 m, with three states of the memory. The worst was 3 misses in 5,000. Then 100,000 seeds on each of rule 8's lengths, with 1, 2 and 4 lanes allowed, where the worst was 3 misses.
- A Connector that reads the block from a file with `io.File.read_exact`, as README.md allows, and that file cut short.

### The bug: one dropout can make a rejection give the wrong fault
The mode and the lane are right, but what's said to be wrong with the lane is false.

**Input.** Connect a new driver to the projector, in a `Hall` with seed 15 and this cable, whose lane 1 is too strong at every strength:

```stet
var cable = Cable { ..Cable(10), dropouts: 0.1 }
for rate in 0..4 { cable.windows[rate][1] = Window { weakest: -1, strongest: -1 } }
```

**The right answer.** 4K at 60 Hz is rejected because "on 2 lanes at 8100 Mb/s, lane 1 is too strong at the least strength", as it is with no dropouts. NOTES.md's rule 7 promises the true reason, and only excuses noise that's heavier than one dropout in ten. On that link the projector called lane 1 too strong at strength 0 seven times, and too weak once.

**What it did.** It said "lane 1 goes from too weak to too strong without locking", which is `:no_window(1)`. That lane isn't too weak at any strength, so a technician is sent after the wrong fault. One wrong answer is enough, in the 11th probe of that link, with all the others true.

It's about as common as a dropout. Of seeds 0 to 4,999, it happened in 545, in 531 with the cable remembered, and in 54 at one dropout in a hundred.

It goes the other way too. With `Window { weakest: 15, strongest: 14 }`, lane 1 has no window and is too strong at full strength. Yet 518 of 5,000 handshakes said "lane 1 is too weak at full strength". With `Window { weakest: 14, strongest: 13 }`, 99 did.

Neither kind of lane comes from `Cable(meters, wear)` alone, and a dead lane was always described truly. README.md only calls it proved that a fault agrees with what the projector answered, and these do agree with the one wrong answer.

### For the owner to decide
README.md or NOTES.md names each of these gaps, and the last review's six still stand.
1. **A projector with a newer header gets no picture at all.** Set byte 16 of its block to 4, as a projector with a fifth rate might, and `seal` it. The handshake fails with "the capability block has an unknown rate", though every link would train. A count of 8 lanes is refused too.
2. **A mode with an impossible number is lost with no rejection.** Give 4K at 60 Hz a depth of 18, in byte 25, and `seal` the block. The picture is 4K at 30 Hz, and `rejections()` is empty, as if nothing better had been listed. Only `report.abilities.unusable_entries` shows it, and neither README.md nor the demo mentions that.
3. **Mending a lane doesn't bring the better picture back.** Connect on `Cable(30, wear: [0, 0, 30, 0])`, which gives 1080p, and change to `Cable(30)`. A poll leaves 1080p, though 4K at 30 Hz would now train.
4. **A sound lane can be blamed at one dropout in ten,** though rule 7 only allows that for heavier noise. With `max_lanes` of 2, a new driver, 10 m and seed 22335, the picture is 4K at 30 Hz and not 60, because "lane 0 goes from too weak to too strong without locking". It was 2 in 100,000, and README.md says that eight wrong answers can do it. No bounded search could rule it out, so it may be rule 7 that should change.
