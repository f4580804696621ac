# Reviews

## 2027-01-07, at ab396ab: no bug found

### What was tried
All of it went through a program that imports the package. "The projector" has 4 lanes at 8100 Mb/s, and lists 4K at 60 and 30 Hz and 1080p at 60 Hz.
- README.md's examples, the demo, the table of noise and the 194 and 129 ms all came out as written.
- One dropout in ten, where the tests don't go: a best mode that only 4 lanes at 8100 Mb/s carry (4K at 120 Hz, or 12-bit), unevenly worn lanes, and five states of the memory. The worst was 2 misses in 5,000, and no sound lane was blamed.
- 120,000 polls, amid swaps at any moment between projectors with one id, scrambled blocks, lost answers, dropouts, and changing wishes and limits. About 14,000 rested on the earlier block. None gave a garbled screen or another projector's modes, took over 2.94 s, or failed on a damaged block after a picture on that plug.
- 200,000 quiet cables, connected twice. The second handshake always kept to README.md's count of probes, and was shorter unless the first took one. On 100,000 more, every lane that a rejection blamed had that fault.
- The largest and smallest modes, a mode that's listed twice, no modes, and the largest wishes, clock limit and id.

### For the owner to decide
README.md or NOTES.md names each of these gaps, so none is counted as a bug. Each was seen, and could hurt a lecturer. The worst is first.
1. **A Driver that's taken to a second connector can send the first projector's mode, and call it a success.** Connect to the projector in one `Hall`, on 10 m. Then poll with that driver in a new `Hall`, with `bit_errors: 0.5` and a projector that has another id, 2 lanes at 2700 Mb/s and only 1024x768. The poll returns 1080p from the earlier block, and the screen is garbled. Later polls leave it so, even once the cable is quiet. With 15 bits in 100 flipped, 509 of 2,000 moves ended garbled. SPEC.md says that a replaced projector never inherits a mode list, and only a sentence in README.md guards against this. It's easy to do, since every Hall's first plug count is 1, and keeping one Driver is how settings are remembered.
2. **Reseating the plug throws the earlier block away.** Get a picture, let the cable scramble, plug the same projector in again, and poll. It fails with "the capability block fails its checksum", and the hall is dark. With 15 bits in 100 flipped, 553 of 2,000 first polls did. It's the same if the driver has since read that very block intact, in a handshake that found no link. The ticket has no such exception, and a lecturer may well reseat a trodden cable. But SPEC.md's rule on replacements is a fair reason for it.
3. **A rejection can hide the broken lane that cost the mode.** `Cable(30)` gives 4K at 30 Hz, and `Cable(30, wear: [0, 0, 30, 0])` gives 1080p. The reason against 4K at 30 Hz is then "on 1 lane at 8100 Mb/s, lane 0 is too weak at full strength". That's true, and names the least link as NOTES.md says, but it's as true of the sound cable. No rejection mentions lane 2, which only shows in `report.trials`.
4. **A dead lane 0 gives no picture,** though the other three are sound, as with `Cable(10, wear: [30, 0, 0, 0])`.
5. **Changing a wish can turn a sound picture dark.** With a picture running, set `lost_answers: 1.0`. Polls leave it alone. Now wish for 60 Hz, which it already meets. The next poll stops it, and fails with `:silent`.
6. **A moment of heavy noise can cost the best mode for the whole lecture.** On 30 m with `dropouts: 0.3` and seed 0, a connect gives 1080p and not 4K at 30 Hz. Polls keep that after the cable goes quiet. The owner has already accepted that heavy noise may cost a mode.

### A slip in README.md
It sends the reader to hall/handshake/limits for `LaneCount`, and that import doesn't compile. The type is in hall/handshake/links.
