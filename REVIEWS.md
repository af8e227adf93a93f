# Reviews

## 2027-01-09, of c213e99

I found two small bugs, both in the controls. I found no wrong score, lost game or panic.

### Bugs

1. **On a small phone that's held sideways, Launch is cut off.**
   - Input: open the page on a touch screen of 568 by 320. Or use 640 by 280, which is about what a browser's bars leave of a 640 by 360 phone.
   - Right: all of Launch is in view with the house. TICKET.md says "On a phone, held either way, Launch stays in view with the house."
   - Seen: at 568 by 320, Launch runs from 288 to 332 pixels down, so its last 12 are off the screen. At 640 by 280 it runs from 260 to 304, and most of its label is lost, as are those of Hurry and Clear away. It's also cut off at 667 by 331 and 568 by 260. Scrolling down brings it into view. It fits at 640 by 360, 667 by 375, 740 by 280 and 800 by 390, and at each upright size that I tried.
2. **A double click on Try again from, in the album, changes the launch that it brings back.**
   - Input: in a window of 1280 by 800, have just one game in the Cottage's album: cork, clockwise, 24° right, 5; then bead, clockwise, 28° right, 5; then needle, counterclockwise, 40° left, 8. Open the album, and double-click **Try again from visit 3** with the mouse.
   - Right: the controls show 40° left and a throw of 8, as they do after one click. The album's ticket (4b49b03) says that they "show the launch that came next", and the player hasn't aimed.
   - Seen: they show 57° right and a throw of 10. For visit 2 they show 53° right and 10, in place of 28° right and 5. The kept game is unharmed. A double tap on a phone gave the right launch.

### For the owner to decide

- **Should a lying pin always be easy to see?** In the Cottage, launch cork, counterclockwise, 55° left, 2. The one fallen pin lies behind the kitchen's front wall, and only a sliver of it shows. About one first launch in seven leaves a pin against the front wall. A player may miss it when deciding whether to clear the floor.
- **Should kept games outlast a change to the physics or a house?** README.md says that such a change would alter the scores in albums and links. A best is saved as a number, so it could then disagree with its own game. I changed nothing, so I haven't seen this happen.

### What I tried

- **The rules,** built as a separate program: all 30,780 first launches, and 12,000 random games with random clearings and pauses to aim. No top or pin crossed a wall, no kick went against the spin, and no visit lasted over 41 seconds. Clearing never changed a score. Each game read back from its code, and scored the same when it was played again.
- **The gaps that README.md names.** A slow pin drifts at most 2.5 mm into a standing one without toppling it. A top moves at most 8.5 mm in a tick, so a touch that's missed between two ticks is a graze of about a third of a millimeter.
- **The released page, in Chromium:** clearing by button and key, twice, behind the help and the question about giving up, and in a replay. Keeping, watching and retrying a cleared game. Dragging off the house, or into an opening album. Two tabs that finish together, storage that's full or refused, junk among the saved games, and an album of five very long games, which opened in 0.2 seconds. Links that were cut short, escaped, huge or opened over a game, and Back and Forward among them. Twenty-one window sizes.
- **Not tried:** another browser, a real phone, or listening to the sound.

## 2027-01-09, second review, of 26476bf

I looked where the review above didn't, and found three more bugs, all in the page. I found no wrong score, lost album entry or panic. The code hasn't changed, so the two bugs above are still open.

### Bugs

1. **After the browser resets its graphics, the house is drawn wrong until a reload.** A browser does that when its graphics process or the driver restarts.
   - Input: in Chromium at 1280 by 800, with the canvas drawn by the GPU, launch cork, clockwise, 24° right, 5 in the Cottage. Once the rim is down, restart the graphics process. I sent the DevTools command `Browser.crashGpuProcess`, to a Chromium started with `--enable-gpu --use-angle=swiftshader --enable-unsafe-swiftshader --ignore-gpu-blocklist --enable-gpu-rasterization`. The canvas gets `contextlost`, and then `contextrestored`.
   - Right: the picture comes back as it was, since the browser has given the canvas back and the game goes on. SPEC.md says that "a trail in the dust records the visit", and README.md that you drag on the floor to aim.
   - Seen: the house is half as wide and half as high, in the top left corner, with no floors, rugs, room names or trail. Aiming no longer matches the picture: a click in the hall, straight ahead of the top, gives 25° left and a throw of 10, where before it gave straight and 5. Another house has its floors, but is still half size. A reload mends it, and loses the game that's under way.
2. **In a high-contrast theme, stars that weren't earned look earned.**
   - Input: turn on forced colors, as a Windows contrast theme does (I used Chromium's emulation of `forced-colors: active`). With nothing saved, play the Cottage: cork, clockwise, 24° right, 5; then bead, clockwise, 28° right, 5; then needle, counterclockwise, 40° left, 8.
   - Right: one star of three for its 110, as in case 1 of the album's ticket (4b49b03), and none for the houses that haven't been played.
   - Seen: the ending shows three solid white stars, and so do the buttons of the Townhouse and the Manor. The chosen house's button is right.
3. **Esc doesn't stop a replay that was started from the keyboard, until it's pressed again.**
   - Input: with a game in the album, press A, Tab and Enter to watch it. Wait a few seconds, and press Esc.
   - Right: the replay stops, as it does if Watch was clicked. The help lists Esc as "Stop a replay", and the page is showing a tip that says "Leave the replay Esc", which the player didn't call up.
   - Seen: the replay goes on. A second Esc stops it.

The first review's second bug isn't only in the album. At 1280 by 800, a double click on **Keep playing** changed a launch of 24° right, 5 to 40° right, 10.

### For the owner to decide

- **Should a friend's game be in view on a small phone that's held sideways?** Open a link at 667 by 375. The score is cut in half by the bottom of the screen, and Watch and Beat it are wholly below it. Launch does fit at that size, and it's all that the tickets ask to have in view.

### What I tried

All of it was on the released page, in Chromium.

- **The same scores everywhere.** 600 random links, some with clearings, gave the same score or refusal in the page as in native code. They did so again with the browser's own sines, arctangents and powers put slightly off, so another browser's rounding shouldn't change a score.
- **About 2,900 random keys, clicks and links,** which finished 49 different games. The score always matched the guest book, and no best fell. After a reload, each album held its house's best games, with the scores that they had in play.
- **The sound,** measured at its output. It's silent when muted, through a reload too, behind the help, after a visit, after Stop and during Try again from. It never passed a third of full volume.
- **Leaving and coming back:** Back to a page whose top was spinning, after a better game in another page. A frozen tab, storage that another tab cleared, and a link that arrives during the question about giving up.
- **Where it's served:** deep folders, spaces and accents in the path, a query, another file name, and Copy link over plain HTTP.
- **The controls:** keys after the focused button is locked, Caps Lock, Ctrl+C, a held Enter, a slider that's held through a launch, two fingers, turning the phone during a visit, and quick double taps over Launch and Clear away.
- **Not tried:** another browser, a real phone, a screen reader, or hearing the sound.
