# Notes

## Open questions about the spec
None.

## Rules that must always hold
1. I get the highest-ranked mode, by my wishes, that the projector, the computer and the trained link all support. Bandwidth is compared exactly, so a mode that just fits is used, and one that's a bit over isn't.
2. The handshake always ends within a fixed number of attempts, and within 3 simulated seconds, whatever the projector answers.
3. A projector never gets another's mode list, even if it's swapped in the middle of a handshake, or I take the driver to a connector with another id. It never keeps the previous one's mode past the next `poll`, even if the lanes stay locked.
4. A capability block that fails its checksum is never believed.
5. A picture is only sent over a link whose lanes have all locked, and a failed handshake leaves none running.
6. Remembered settings save me time, and never stop a better picture from being tried. On a quiet cable, I get the same mode whatever is remembered.
7. When I don't get a better mode, I'm told the true reason. One wrong answer, of any kind, never gets me told of a fault that a lane doesn't have. With one dropout in ten, at most 1 handshake in 1,000 names a false fault or a sound lane anywhere in its report, whatever is remembered.
8. With one dropout in ten, at most 1% of handshakes miss the best mode, on cables of 3, 10, 20, 30 and 50 m, whatever is remembered.
9. No handshake probes a link or starts a mode that's beyond my computer's limits, even if the link is remembered. Exactly at a limit is allowed.
10. Wishes never cost me a picture: on a quiet cable, if I'd get one without them, I get one with them.
11. Once I've had a picture, damage to the block alone doesn't leave me without one. On another connector, or if the plug has been pulled since, rule 3 comes first.
12. A report says that it rests on the earlier block exactly when it does.
13. A rejection for training tells me what failed at the slowest rate that could have carried the mode, on the fewest lanes that would do, of the links that both ends allow.
14. A listed mode with an impossible number never vanishes unexplained. Every report lists it, apart from the rejections.
15. The package installs without complaint, and all that README.md calls proved is also proved when I check it from my own program.
16. README.md's examples and the demo each build in under 30 seconds without `--dev`, and print what's shown.

## Settled by the owner
- **Swaps.** The hardware isn't trusted to stop the picture when the plug is pulled. `poll` leaves a picture alone only if its lanes are locked, this driver started it, and the connector, its plug count, the wishes and the limits are what they were then. Otherwise it connects, even if the same projector came back.
- **A driver may be moved,** with its remembered settings, wishes and limits. The earlier block counts only on the connector and the plugging that gave its picture, so reseating the plug forfeits it, even for the same projector. Connectors that claim the same id needn't be told apart, but two simulated halls mustn't pass for one by default.
- **No picture** is given with a dead lane 0, since a narrower link uses the lowest-numbered lanes, or with a header that has an unknown rate or lane count.
- **A change of wishes or limits** makes the next `poll` reconnect, which may fail.
- **`poll` doesn't look for a better picture,** since training blanks the screen.
- **A connector has one driver at a time,** so two that take turns needn't be told apart.
- **Noise.** Lecturers would rather wait than lose the best mode, within rules 2 and 8. Heavier noise may cost a mode or blame a sound lane, and README.md has the figures.
- **Remembering.** Picture quality comes before saving probes. Remembering still shortens the next connection on an unchanged quiet cable, to one probe where the first link tried locks.
- **The ranking.** Wishes come first: a least refresh, then a shape, then a largest size. After those, more pixels win, then a faster refresh, then deeper color, then the wider picture. So with no wishes, 4K at 30 Hz beats 1080p at 60 Hz.
- **A block that can't be repaired** in 15 reads is replaced by the earlier block, which is that of this driver's last handshake that gave a picture. Failed handshakes don't forget it. A block that's read intact or repaired always counts, even if it's then refused. With no earlier block, or no answer to any read, there's no picture.
- **New reasons.** A program that matches on every `Reason` may need new arms.
- **Wishes and limits are compared as they were set,** so `poll` takes 32:18 for a change from 16:9.
- **One probe's lock is believed.** A false one can start a bad picture, which the next `poll` mends.
- **Bandwidth is compared at the pixel clock that's sent,** which is rounded down to a whole kilohertz. So 994x814 at 60 Hz fits 1 lane at 1620 Mb/s.
- **Real hardware isn't required,** so the Connector's operations needn't wait.

## Other rules that a user would notice
- Of the links that give the same picture, the remembered one is tried first, then the one with more bandwidth, and then the slower rate.
- A lane that has locked once is searched until the link's probes run out. If the link still fails, the reason names no lane.
- Nor does it name one if the probes run out before a lane's searches agree on its fault.
- Of a link's bad lanes, the reason names the first whose search has failed twice.
- A link that could carry none of the modes that both ends allow isn't tried.
- A listed mode that's beyond the projector's own pixel clock isn't used.
- Every number in a wish or a limit is at least 1, and only the lanes and the rate have an upper bound. A wish that no mode could meet can still be set.
- If each end has a link that could carry a mode, but they have none in common, the reason is the computer's links.
- The failure `no_link` blames the computer only if the projector could have shown some mode, and the limits rule out every such mode. If they leave one and training fails, its text is the usual one, and the rejections say what the limits cost.
- `why_not` also gives a reason for a mode that outranks the chosen one in neither ranking, if the projector, the computer or training ruled it out. It never gives a wish for one.
- Changing the wishes or the limits doesn't touch a running picture, even one that's beyond the new limits, until the next `poll` or `connect`.
- Settings are remembered for the 16 projectors that most recently gave a picture, by their ids, and only for as long as the Driver is kept. A failed handshake changes nothing that's remembered.
- One damaged copy among 14 lost answers counts as damage and not as silence, so the earlier block is used.
- Pulling the plug during a handshake ends it with `replugged`, even if the same projector comes back. The next `poll` or `connect` starts afresh.
- While the picture is sound, `poll` doesn't reread the block, even if the picture rests on the earlier one.
- A driver has one earlier block. If it comes back to a connector, that block still counts there, unless it has had a picture elsewhere or the plug has been pulled.
- If two listed modes have the same timing and depth, the simulator's screen names the better one.
