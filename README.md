# The Top Goes Visiting

A table game in a web page. You send three spinning tops, one after another, into a little house. They crawl along its walls, dart through its doorways and leave trails in the dust. Pins in far rooms are worth the most, black pins cost you, and the chinchilla must be left to sleep.

Choose a house, a tip and a direction of spin. Drag on the floor to aim, or use the sliders, and press **Launch**. After that you can only watch, or **Hurry** to watch faster. Between visits, **Clear away** takes the fallen pins out of the house. The **?** button has the rules and the keys. Nothing is random, so a good launch can be repeated and improved on. The **Album** button has each house's five best games, to watch, build on or send to a friend.

It's written in Stet, whose pages are experimental. It has only been tried in Chromium.

    stet run --watch    # serves it at http://127.0.0.1:8080, and needs Node 22.15 or later
    stet prove          # proves the claims
    stet test           # runs the tests, some of them in Chromium
    stet test --scripts # also resets Chromium's graphics and changes its theme, and needs Python 3.10
    stet release        # writes the site to site/dist, which works in any folder

## What the player sees and presses

These must always hold:

- The picture shows the game as it stands, and a click on the floor aims at the place that's drawn there.
- Closing whatever covers the house does nothing but what the chosen button says.

If the browser resets its graphics, the whole picture comes back by itself, with every trail. The game goes on meanwhile.

Pins are drawn whole, over any wall, furniture or spent top, and the waiting top is drawn over them all. Each is drawn just where it is, so pins can still overlap each other, and one that lies on the doormat is under the waiting top.

A double click or a double tap counts as one click if it's on a dialog's button, beside a dialog, or on a button that then goes, such as **Play again**. The browser decides what's a double click. A double tap is two taps within 0.7 seconds and 40 pixels.

On any sideways screen of at least 568 by 260, the whole house is in view without scrolling, together with **Launch**, **Hurry**, **Clear away** and a replay's **Stop**, or with a friend's score, **Watch** and **Beat it**. On the smallest, the title and that score go beside the house, so that neither it nor those buttons have to shrink.

An earned star is solid and an unearned one is hollow, so they differ in a high-contrast theme too.

## Clearing away

These must always hold:

- Clearing never changes the score so far, and a cleared pin never again scores, topples a pin or wakes the chinchilla.
- A game in which nothing is cleared goes just as it did before there was clearing.

**Clear away**, or the C key, takes every lying pin out of the house at once, without asking, and can't be undone. It's locked with the other launch controls, and disabled while no pin is lying. A cleared pin keeps its points and still counts as toppled. Pins that fall later lie there until they're cleared too. In the guest book, a visit that came after a clearing says "floor cleared" after its launch.

A clearing can change what the next launch scores, and the ticket didn't say what that means for the album. So:

- A game's clearings are kept and sent with its launches, and its album entry says "floor cleared" as the guest book does. The same launches with other clearings are another game, even if they score the same.
- A replay clears the floor where its player did, halfway through the pause before that launch.
- **Try again from** a visit repeats the clearings that came before the earlier visits. It leaves out one that came just before the chosen visit, since that's the player's choice again, and couldn't be undone.
- In a link, a launch that came after a clearing begins with `cleared`, as in `cleared,cork,60,8,counterclockwise`. A game with no clearing has the same link and saved form as before. A link that clears a floor with no pin lying on it holds no game that can be played.

## The album

These must always hold:

- A score shown for a kept or sent game is just what its launches and clearings score when played by hand.
- Watching a game, or opening a link, never changes an album or a best.
- An album never loses a game, except its fifth to a better one.

Each house keeps its five best finished games, highest first, and the earlier first where scores are equal. The same launches and clearings in the same order are kept only once. Two tabs keep each other's games. An entry that can't be read is left out, and costs no other entry or best. A best from before the album stays, but has no entry.

- **Watch** replays a game in a clean house, with the launch controls locked. **Stop** leaves for a new game without asking.
- **Try again from** visit 1, 2 or 3 starts a game with the earlier visits already made. Once finished, it counts like any other.
- **Copy link** gives an address that holds the house, the three launches and any clearings, and shows it if the browser won't copy it. Opening it shows that game's score, with **Watch** and **Beat it**. The score to beat lasts until another house is chosen or the page is reloaded. A sent game enters neither album nor bests, and can't be tried again. A link that doesn't hold a house and exactly three allowed launches gets a message and an ordinary new game.

Any of these asks first if it would end a game that's under way. The top waits behind anything that covers the house.

The ticket left these open:

- A game that's tried again from visit 2 or 3 is under way at once, so leaving it asks first. A replay is never under way.
- A friend's game stands in place of the launch controls until the player chooses **Beat it**, another house or **Try again from**. Until then it stays in the address, so a reload shows it again. Opening another link ends a challenge.
- Anything after a `#` in the page's address is taken to be a link, as in `#cottage/cork,24,5,clockwise/bead,28,5,clockwise/needle,-40,8,counterclockwise`. A launch is its tip, aim, throw and spin, and an aim to the left is negative.
- No score is saved in an album or sent in a link. The game is played again to find it, which takes under a fifth of a second on a desktop for the longest full album. A later change to the physics or a house would therefore change those scores.
- If the browser won't save a game, the ending says so, and the album stays as it was.

## The rules, and how they're checked

The game moves in ticks, 120 to a second, and things touch only if they overlap in one. A skidding pin is given half a millimeter more. The top's speed and energy are whole numbers, so the proofs about them are exact.

It isn't proved that the game never stops with an error or hangs. The proofs about saving also rely on Stet's model of a page, which is experimental. Three things are only tested, whichever rule they serve:

- **Measuring:** how far things move in a tick, how far apart they are, where the walls are and which way they face.
- **The page:** that each button and key does what it says, and that the picture, the dots and the figures match the game.
- **The browser's storage:** that the right thing is saved and read back, that a failed save is noticed, and that two tabs keep each other's games and bests.

| Rule | Proved | Only tested |
|-|-|-|
| Each pin scores or penalizes exactly once, when it falls | A game starts with every pin standing. The score is always the value of the pins that are down, less 50 for each visit that woke the chinchilla. No pin stands up again or changes its value | |
| A standing pin falls when it's hit | It falls when the top rolls into it or another pin crashes into it, and at no other time. To crash into something, a pin has to be sliding toward it at over 45 mm a second | That no pin stands where a wall could push the top into it |
| A bump of the basket wakes the chinchilla | She wakes when the top rolls or is pushed into the basket, or a pin crashes into it, and at no other time. The penalty is never taken back | |
| A wall's kick follows the spin | Every kick goes the way that the spin would roll the top, and the spin never reverses. In a tick in which it topples no pin, an upright top is kicked just if it has newly touched a wall or is pressing into one | That the top can't meet a standing pin and a wall in the same tick. How hard the kick is, and which wall of a corner comes first |
| The kick is paid for out of the top's energy | The spin loses more energy than the kick adds to a plain bounce. The top's whole energy falls with every kick and every tick | |
| The top wobbles more widely as it tires | Every tick takes some spin, and the top never straightens up | That its path and its trail swing ever wider, on a floor with no walls |
| The turn ends when the rim touches the floor | A visit ends just when the top leans that far, which takes at most a minute of play. Nothing then slides or scores until the next launch | That the top is drawn at that angle. It's then drawn rolling to rest on the spot |
| A visit wins or loses points only for what its own top set going | Every pin is still when a top is launched, and a still pin topples nothing and can't wake her | That a lying pin stays still until the top touches it, and that each fall and waking traces back to that top |
| Clearing keeps the score, and a cleared pin does nothing more | The player can clear only while aiming. That leaves no pin lying, and changes no score, standing pin or earlier visit. A cleared pin still counts as toppled, and never comes back, scores, topples a pin or wakes her | That the next visit goes as it would in a house that never had those pins |
| A game in which nothing is cleared goes as it did | No pin leaves the house unless the floor is cleared, and neither launching nor spinning clears it | That thirty games end as they did before there was clearing, with the same scores, and the tops and pins in the same places |
| The player can only watch | Launching does nothing while a top is spinning, after the third, or in a replay. Otherwise it sends a top with the chosen tip and spin. A visit that has ended never changes | That the top sets off with the chosen aim and throw, and that hurrying and the frame rate don't change the result |
| A finished game counts once, and an unfinished game never | Only a game whose third rim is down is offered to the album and the bests, and it's offered with its own score. Entering a score never lowers a house's best, or changes another house's | That every finished game is entered, and just once, and that nothing else changes a best as it's saved |
| A kept or sent game's score is what its launches and clearings score | Its score and each visit's points come from playing just its launches and clearings, in order, in its house | That the time taken to aim changes nothing, so that this is also the score by hand. That a link reads back as the same game |
| Watching, or opening a link, changes no album or best | A replay makes only its own game's launches and clearings, and is never offered to the album or the bests. The page saves only when a game is offered, or the sound is switched | That **Watch** starts a replay, and that a link starts only an unplayed game |
| An album loses no game, except its fifth to a better one | An album has at most five games, highest first, with none twice. A new game goes after those that scored as much, and is refused only if it's already there or doesn't beat the fifth. It can push out only the fifth. An album that's made from saved games leaves out a readable one only if five others scored as much | That the saved album follows these rules: only the game that was pushed out is erased, and only once the new one is safely saved. That ties keep their order through a reload |

All the rest is only tested: that nothing gets through a wall, that further rooms have better pins, that three stars can be earned in each house, that **Try again from** and **Beat it** start the right game, that a link which can't be played is refused, that the top waits behind a dialog, and everything under "What the player sees and presses". Touch screens and high-contrast themes are only emulated. The tests play the sounds, but nobody has listened to them.

## What the brief left open

- A game is three visits, and fallen pins stay down, even if they're cleared away.
- A skidding pin can knock down another, which counts as usual. It has to be going faster than 45 mm a second, for that or to wake the chinchilla. A slower one only drifts. A pin does no harm to something that it's moving away from, even if it was lying against it.
- When the rim touches the floor, each fallen pin stops just where it is, however fast it was going. It stays there until it's cleared away, or a later top touches it and sweeps it aside. That's worth no points in itself, but any pin that it then topples counts for the later visit, and so does waking the chinchilla.
- The chinchilla wakes if the top or a skidding pin bumps her basket. That costs 50, at most once in a visit. It doesn't end the turn, since only the rim does that, and she's asleep again at the next launch.
- A brush lasts for as long as the rim stays against some wall. So in a corner, the second wall adds no kick if the first has already turned the top away from it.
- Furniture and the basket kick like walls. Pins don't kick, and nor does a wall once the rim is down.
- A top that's already outrunning its rim gets a kick of just 1 mm a second, with no sparks or sound.
- A harder throw leaves less spin.
- A rug marks each doorway, and has no effect on a top. The latest trail has pale ridges and arrowheads, and earlier ones are thin and faint.
- Each house's best score and the choice of sound are kept in the browser. A game that's given up isn't scored, and a reload loses one that's under way.

## The code

It's all in site/src, apart from the scripts in test/, which do to a browser what a page test can't.

- rules/ is the game, with no vars or views. Start with top.stet, and then visit.stet, game.stet and album.stet.
- paint/ draws on the canvas, and views/ has the markup.
- play.stet holds the game in play, and albums.stet saves the finished ones. links.stet, keys.stet, double_clicks.stet, sound.stet and words.stet do what their names say.

Several tests replay known launches, so a change to the physics or a house will change the figures that they expect.

The page uses Stet's look, icons, dialog, tooltips and shortcuts. It leaves out extra/data_table, since the guest book and the album are short lists in a fixed order, and widgets/tabs, since choosing a house starts a new game, and doesn't just show another panel. It leaves out widgets/toasts, since a message about a link belongs beside its button or its game. The album doesn't use storage.records, which saves from a task of its own, where the page's claims couldn't say what led to a save.
