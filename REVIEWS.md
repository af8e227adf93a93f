# Reviews

## 2027-01-09, of c213e99

I found two small bugs, both in the controls. I found no wrong score, lost game or panic.

### Bugs

1. **On a small phone that's held sideways, Launch is cut off.**
   - Input: open the page on a touch screen of 568 by 320. Or use 640 by 280, which is about what a browser's bars leave of a 640 by 360 phone.
   - Right: all of Launch is in view with the house. TICKET.md says "On a phone, held either way, Launch stays in view with the house."
   - Seen: at 568 by 320, Launch runs from 288 to 332 pixels down, so its last 12 are off the screen. At 640 by 280 it runs from 260 to 304, and most of its label is lost, as are those of Hurry and Clear away. It's also cut off at 667 by 331 and 568 by 260. Scrolling down brings it into view. It fits at 640 by 360, 667 by 375, 740 by 280 and 800 by 390, and at each upright size that I tried.
2. **A double click on Try again from, in the album, changes the launch that it brings back.**
   - Input: in a window of 1280 by 800, have just one game in the Cottage's album: cork, clockwise, 24° right, 5; then bead, clockwise, 28° right, 5; then needle, counterclockwise, 40° left, 8. Open the album, and double-click **Try again from visit 3** with the mouse.
   - Right: the controls show 40° left and a throw of 8, as they do after one click. The album's ticket (4b49b03) says that they "show the launch that came next", and the player hasn't aimed.
   - Seen: they show 57° right and a throw of 10. For visit 2 they show 53° right and 10, in place of 28° right and 5. The kept game is unharmed. A double tap on a phone gave the right launch.

### For the owner to decide

- **Should a lying pin always be easy to see?** In the Cottage, launch cork, counterclockwise, 55° left, 2. The one fallen pin lies behind the kitchen's front wall, and only a sliver of it shows. About one first launch in seven leaves a pin against the front wall. A player may miss it when deciding whether to clear the floor.
- **Should kept games outlast a change to the physics or a house?** README.md says that such a change would alter the scores in albums and links. A best is saved as a number, so it could then disagree with its own game. I changed nothing, so I haven't seen this happen.

### What I tried

- **The rules,** built as a separate program: all 30,780 first launches, and 12,000 random games with random clearings and pauses to aim. No top or pin crossed a wall, no kick went against the spin, and no visit lasted over 41 seconds. Clearing never changed a score. Each game read back from its code, and scored the same when it was played again.
- **The gaps that README.md names.** A slow pin drifts at most 2.5 mm into a standing one without toppling it. A top moves at most 8.5 mm in a tick, so a touch that's missed between two ticks is a graze of about a third of a millimeter.
- **The released page, in Chromium:** clearing by button and key, twice, behind the help and the question about giving up, and in a replay. Keeping, watching and retrying a cleared game. Dragging off the house, or into an opening album. Two tabs that finish together, storage that's full or refused, junk among the saved games, and an album of five very long games, which opened in 0.2 seconds. Links that were cut short, escaped, huge or opened over a game, and Back and Forward among them. Twenty-one window sizes.
- **Not tried:** another browser, a real phone, or listening to the sound.
