# Notes

## Open questions about the spec
None.

## Rules that must always hold
1. I get the highest-ranked mode, by my wishes, that the projector, the computer and the trained link all support. Bandwidth is compared exactly, at the pixel clock that's sent, so a mode that just fits is used, and one that's a bit over isn't.
2. The handshake always ends within a fixed number of attempts, and within 3 simulated seconds, whatever the projector answers.
3. A projector never gets another's mode list, even if it's swapped in the middle of a handshake, or I take the driver to a connector with another id. It never keeps the previous one's mode past the next `poll`, even if the hardware keeps sending and the lanes stay locked.
4. A capability block that fails its checksum is never believed.
5. Once I've had a picture, damage to the block alone doesn't leave me without one, and a report says that it rests on the earlier block exactly when it does. On another connector, or if the plug has been pulled since, rule 3 comes first.
6. A picture is only sent over a link whose lanes have all locked, and a failed handshake leaves none running.
7. Remembered settings save me time, and never stop a better picture from being tried. On a quiet cable, I get the same mode whatever is remembered.
8. When I don't get a better mode, I'm told the true reason, and every report lists the entries that have an impossible number. A rejection for training tells me what failed at the slowest rate that could have carried the mode, on the fewest lanes that would do, of the links that both ends allow. One wrong answer, of any kind, never gets me told of a fault that a lane doesn't have.
9. With one dropout in ten, whatever is remembered, at most 1% of handshakes miss the best mode on cables of 3, 10, 20, 30 and 50 m. At most 1 in 1,000 names a false fault or a sound lane anywhere in its report.
10. No handshake probes a link or starts a mode that's beyond my computer's limits, even if the link is remembered. Exactly at a limit is allowed.
11. Wishes never cost me a picture: on a quiet cable, if I'd get one without them, I get one with them.
12. The package installs without complaint, and all that README.md calls proved is also proved when I check it from my own program. README.md's examples and the demo each build in under 30 seconds without `--dev`, and print what's shown.

## Other rules that a user would notice
### Swaps and moves
- A driver takes its remembered settings, wishes and limits to another connector. Two simulated halls mustn't pass for one by default, so `Hall` has no default id.
- Pulling the plug ends a handshake with `replugged`, and makes the next `poll` connect, even if the same projector comes back.
- A connector has one driver at a time, so two that take turns needn't be told apart.

### The block
- A driver has one earlier block, which outlasts failed handshakes, even on other connectors. Only its next picture replaces it.
- A block that's read intact or repaired always counts, even if it's then refused. A header with an unknown rate or lane count gives no picture.
- A projector that answers none of the 15 reads fails with `silent`. One damaged copy among 14 lost answers counts as damage, so the earlier block is used.
- A handshake on the earlier block follows the wishes and limits that are set now. Its report has 15 reads and no repair.
- Unusable entries are listed in the block's order. Each has its position, counted from 0, and names the first of its width, height, refresh and depth that's impossible. Entries past the block's count are ignored.

### Training
- A link gives 80% of its bits to the picture, and isn't tried if it could carry none of the modes that both ends allow. A listed mode that's beyond the projector's own pixel clock isn't used.
- Of the links that give the same picture, the remembered one is tried first, then the one with more bandwidth, and then the slower rate.
- A narrower link uses the lowest-numbered lanes, so a dead lane 0 gives no picture.
- Each link gets up to 48 probes, since lecturers would rather wait than lose the best mode. One probe's lock is believed, so a false one can start a bad picture, which the next `poll` mends.
- A lane is blamed after at least eight searches in which it never locked, once four agree on where it turns from too weak to too strong. It takes four more for each search that found a lower turn. Of several bad lanes, the first whose search has failed twice is named.
- A lane that has locked once is searched until the link's probes run out. If they run out before any lane is blamed, the reason names none.
- Settings are remembered by id for the 16 projectors that most recently gave a picture, and only for as long as the Driver is kept.
- On an unchanged quiet cable, a remembered link takes one probe. Each better link takes 8 more if it's still too weak or too strong, 16 if a lane has no window, or 48 if it gets no answers.

### Wishes and limits
- Every number in a wish or a limit is at least 1, and only the lanes and the rate have an upper bound. A wish that no mode could meet can still be set.
- A change doesn't touch a running picture, even one that's beyond the new limits. It makes the next `poll` reconnect, which may fail. They're compared as they were set, so 32:18 is a change from 16:9.
- A report keeps the wishes and limits of its own handshake.

### Reasons
- If each end has a link that could carry a mode, but they have none in common, the reason is the computer's links.
- The failure `no_link` blames the computer only if the projector could have shown some mode, and the limits rule out every such mode. Then there's no probe. If they leave one and training fails, its text is the usual one, and the rejections say what the limits cost.
- A wish is only the reason for a mode that would outrank the chosen one without the wishes. `why_not` also gives a reason for a mode that outranks it in neither ranking, if the projector, the computer or training ruled it out.
- `Reason` may gain cases, so a program that matches on all of them may need new arms.

### Polling and the simulator
- While the picture is sound, `poll` doesn't read, probe or blank, even if the picture rests on the earlier block.
- If two listed modes have the same timing and depth, the simulator's screen names the better one.
