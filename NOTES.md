# Notes

## Open questions about the spec
- **How are modes ranked?** The spec doesn't say. Here more pixels win, then a faster refresh, then deeper color, then the wider picture. So 4K at 30 Hz beats 1080p at 60 Hz, which suits slides better than video.
- **What if the capability block can't be repaired?** Here there's no picture, and the failure says why. Guessing at a "safe" mode could send one that the projector doesn't support.
- **May remembered settings cost picture quality?** Here they may not. Links that would give a better picture are checked again at each connection, briefly, since the cable may have been changed.

## Rules that must always hold
1. I get the highest-ranked mode that both the projector and the trained link support. Bandwidth is compared exactly, so a mode that just fits is used, and one that's a bit over isn't.
2. The handshake always ends within a fixed number of attempts, whatever the projector answers.
3. A replaced projector never inherits the previous one's mode list, even if it's swapped in the middle of a handshake.
4. A capability block that fails its checksum is never believed.
5. A picture is only sent over a link whose lanes have all locked.
6. Remembered settings save me time, and never stop a better picture from being tried.
7. When I don't get a better mode, I'm told the true reason.

## Other rules that a user would notice
- A narrower link uses the lowest-numbered lanes, so a cable whose lane 0 is dead gives no picture.
- Of the links that give the same picture, the remembered one is tried first, then the one with more bandwidth, and then the slower rate.
- A lane that has locked once is searched until the link's probes run out. If the link still fails, the reason names no lane.
- A link that could carry none of the projector's modes isn't tried.
- A listed mode that's beyond the projector's own pixel clock isn't used.
- A mode entry with impossible numbers is left out and counted in `unusable_entries`, and the other modes are still used. An impossible header gives no picture.
- A rejection for failed training names the least link that could have carried the mode.
- Settings are remembered for the 16 projectors that most recently gave a picture, by their ids, and only for as long as the Driver is kept. A failed handshake changes nothing that's remembered.
- Pulling the plug during a handshake ends it with `replugged`, even if the same projector comes back. The next `poll` or `connect` starts afresh.
- While the picture is sound, `poll` doesn't look for a better one, since training blanks the screen.
- A lane that's wrongly reported as locked can start a bad picture. The next `poll` finds that it isn't locked, and trains again.
