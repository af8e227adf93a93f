# The Top Goes Visiting

This is an old table game in a web page, for one player and a few spare minutes. You send three spinning tops, one after another, into a little house. They crawl along its walls, dart through its doorways and leave trails in the dust. Pins in far rooms are worth the most, black pins cost you, and the chinchilla must be left to sleep. Nothing is random, so a good launch can be repeated, improved on and sent to a friend.

## Running it

The game is written in Stet, and serving it needs Node 22.15 or later. Run this in the project's folder, and then open http://127.0.0.1:8080.

    stet run --watch

These commands check it and publish it.

    stet prove          # proves the claims
    stet test           # runs the tests, some of them in Chromium
    stet test --scripts # also runs the scripts in test/, which need Python 3.10
    stet release        # writes the site to site/dist, which works in any folder

## A first game

The page opens in the Cottage. For each visit, choose a tip and a direction of spin. Then set the aim and the throw with the sliders, or by dragging on the floor, and press **Launch**. After that you can only watch, or press **Hurry** to watch faster. Try these three launches.

| Visit | Tip | Spin | Aim | Throw | It scores |
|-|-|-|-|-|-|
| 1 | Cork | Clockwise | 24° right | 5 | 70 |
| 2 | Bead | Clockwise | 28° right | 5 | 5 |
| 3 | Needle | Counterclockwise | 40° left | 8 | 35 |

The game ends with 110 points and one star of three, and takes first place in the album. The first top woke the chinchilla, which cost 50, so there's room to do better. This link shows the same game, as a friend would get it:

http://127.0.0.1:8080/#cottage/cork,24,5,clockwise/bead,28,5,clockwise/needle,-40,8,counterclockwise

The **?** button has a short form of the rules, and lists the keys.

## Rules that must always hold

1. Each pin scores or penalizes exactly once, when it falls.
2. A wall's kick always follows the direction of spin, and is paid for out of the top's energy.
3. A visit ends when the top's rim touches the floor.
4. Clearing never changes the score so far, and a cleared pin never again scores, topples a pin or wakes the chinchilla.
5. Saved games and links keep their scores, and each score is just what its launches and clearings score when they're played by hand.
6. Watching a game, or opening a link, never changes an album or a best.
7. An album never loses a game, except its fifth to a better one.
8. The picture shows the game as it stands, and a click on the floor aims at the place that's drawn there.
9. Closing whatever covers the house does nothing but what the chosen button says.

## The other rules

### The top and the walls

- A game is three visits to one house. It moves in ticks, 120 to a second, and things touch only if they overlap in one. A skidding pin is given half a millimeter more.
- A harder throw leaves less spin, and a top wobbles more widely as it tires. Once its rim is down, it's drawn rolling to rest on the spot.
- Furniture and the chinchilla's basket kick like walls. Pins don't kick, and nor does a wall once the rim is down. The rug that marks each doorway has no effect on a top.
- A brush lasts for as long as the rim stays against some wall. So in a corner, the second wall adds no kick if the first has already turned the top away from it.
- A top that's already outrunning its rim gets a kick of just 1 mm a second, with no sparks or sound.

### The pins and the chinchilla

- Fallen pins stay down for the rest of the game.
- A skidding pin can knock down another, which counts as usual. It has to be going faster than 45 mm a second, for that or to wake the chinchilla, and a slower one only drifts. A pin does no harm to something that it's moving away from, even if it was lying against it.
- When the rim touches the floor, each fallen pin stops just where it is, however fast it was going. It stays there until it's cleared away, or a later top touches it and sweeps it aside. That's worth no points in itself, but any pin that it then topples counts for the later visit, and so does waking the chinchilla.
- The chinchilla wakes if the top or a skidding pin bumps her basket. That costs 50, at most once in a visit. It doesn't end the visit, and she's asleep again at the next launch.

### Clearing away

- Between visits, **Clear away** or the C key takes every lying pin out of the house at once. It doesn't ask, and can't be undone. It's locked with the other launch controls, and disabled while no pin is lying.
- A cleared pin still counts as toppled. Pins that fall later lie there until they're cleared too.
- A clearing can change what the next launch scores, so it's kept and sent with that launch. The guest book and the album say "floor cleared" after it.

### Bests and the album

- The browser keeps each house's best score and album, and the choice of sound. A game that's given up isn't scored, and a reload loses one that's under way.
- The **Album** button shows the house's five best finished games, highest first, and the earlier first where scores are equal.
- The same launches and clearings in the same order are kept only once. The same launches with other clearings are another game, even if they score the same.
- Two tabs keep each other's games. An entry that can't be read is left out, and costs no other entry or best. A best stays even if its game has no entry.
- If the browser won't save a game, the ending says so, and the album stays as it was.

### Watching and trying again

- **Watch** replays a game in a clean house, with the launch controls locked. It clears the floor where its player did, halfway through the pause before that launch. **Stop** leaves for a new game without asking.
- **Try again from** visit 1, 2 or 3 starts a game with the earlier visits already made, together with the clearings that came before them. It leaves out one that came just before the chosen visit, since that's the player's choice again. Once it's finished, the game counts like any other.
- Whatever would end a game that's under way asks first. A game is under way from its first launch until it's finished, so one that's tried again from visit 2 or 3 is under way at once. A replay never is.
- The top waits behind anything that covers the house.

### Links

- **Copy link** gives an address that holds a game, and shows it if the browser won't copy it.
- Anything after a `#` in the page's address is taken to be a link. It has the house and then each launch's tip, aim, throw and spin, and an aim to the left is negative. A launch that came after a clearing begins with `cleared`, as in `cleared,cork,60,8,counterclockwise`. The album saves its games in the same form.
- Opening a link shows its game's score, with **Watch** and **Beat it**, in place of the launch controls. It stays there until the player chooses **Beat it**, another house or **Try again from**. Until then it also stays in the address, so a reload shows it again.
- A friend's game enters neither the album nor the bests, and can't be tried again.
- After **Beat it**, the score to beat lasts until another house is chosen, another link is opened or the page is reloaded.
- A link gets a message and an ordinary new game if it doesn't hold a house and exactly three allowed launches, or if it clears a floor with no pin lying on it.

### What the player sees and presses

- Pins are drawn whole, over any wall, furniture or spent top, and the waiting top is drawn over them all. Each is drawn just where it is, so pins can overlap each other, and one that lies on the doormat is under the waiting top.
- The latest trail has pale ridges and arrowheads, and earlier ones are thin and faint.
- If the browser resets its graphics, the whole picture comes back by itself, with every trail. The game goes on meanwhile.
- An earned star is solid and an unearned one is hollow, so they differ in a high-contrast theme too.
- A double click or a double tap counts as one click if it's on a dialog's button, beside a dialog, or on a button that then goes, such as **Play again**. The browser decides what's a double click. A double tap is two taps within 0.7 seconds and 40 pixels.
- On any sideways screen of at least 568 by 260, the whole house is in view without scrolling. So are **Launch**, **Hurry**, **Clear away** and a replay's **Stop**, or else a friend's score, **Watch** and **Beat it**. On the smallest screens, the title and that score go beside the house, so that neither it nor those buttons have to shrink.

## Known limits

- A replay that's started from the keyboard takes two presses of Esc to stop.
- If the saved bests are damaged, Best shows "–" even though the album has games.
- Stet's pages are experimental, and this one has only been tried in Chromium. Touch screens and high-contrast themes have only been emulated. The tests play the sounds, but nobody has listened to them.

## What's proved, and what's only tested

A proof covers every game, and a test covers only those that it plays. The top's speed and energy are whole numbers, so the proofs about them are exact. It isn't proved that the game never stops with an error or hangs. The proofs about saving also rely on Stet's model of a page, which is experimental.

Three things are only tested, whichever rule they serve.

- **Measuring** is only tested. That's how far things move in a tick, how far apart they are, where the walls are and which way they face.
- **The page** is only tested. The tests check that each button and key does what it says, and that the picture, the dots and the figures match the game.
- **The browser's storage** is only tested. The tests check that the right thing is saved and read back, that a failed save is noticed, and that two tabs keep each other's games and bests.

| Subject | This is proved | This is only tested |
|-|-|-|
| The score | A game starts with every pin standing. The score is always the value of the pins that are down, less 50 for each visit that woke the chinchilla. No pin stands up again or changes its value. | |
| Falling | A pin falls when the top rolls into it or another pin crashes into it, and at no other time. To crash into something, a pin has to be sliding toward it at over 45 mm a second. | No pin stands where a wall could push the top into it. |
| Waking | The chinchilla wakes when the top rolls or is pushed into her basket, or a pin crashes into it, and at no other time. The penalty is never taken back. | |
| Kicks | Every kick goes the way that the spin would roll the top, and the spin never reverses. In a tick in which it topples no pin, an upright top is kicked just if it has newly touched a wall or is pressing into one. | The top can't meet a standing pin and a wall in the same tick. Each kick is as hard as it should be, and the right wall of a corner comes first. |
| Energy | The spin loses more energy than a kick adds to a plain bounce. The top's whole energy falls with every kick and every tick. | |
| Wobbling | Every tick takes some spin, and the top never straightens up. | Its path and its trail swing ever wider, on a floor with no walls. |
| The end of a visit | A visit ends just when the top leans far enough to put its rim on the floor, which takes at most a minute of play. Nothing then slides or scores until the next launch. | The top is drawn at that angle. |
| A visit's own points | Every pin is still when a top is launched, and a still pin topples nothing and can't wake the chinchilla. | A lying pin stays still until the top touches it, and each fall and waking traces back to that visit's top. |
| Clearing | The player can clear only while aiming. That leaves no pin lying, and changes no score, standing pin or earlier visit. A cleared pin still counts as toppled, and never comes back, scores, topples a pin or wakes the chinchilla. No pin leaves the house unless the floor is cleared, and neither launching nor spinning clears it. | The next visit goes as it would in a house that never had those pins. |
| Launching | Launching does nothing while a top is spinning, after the third, or in a replay. Otherwise it sends a top with the chosen tip and spin. A visit that has ended never changes. | The top sets off with the chosen aim and throw. Hurrying and the frame rate don't change the result. |
| Finishing | Only a game whose third rim is down is offered to the album and the bests, and it's offered with its own score. Entering a score never lowers a house's best, or changes another house's. | Every finished game is entered, and just once. Nothing else changes a best as it's saved. |
| Saved games and links | The score and each visit's points come from playing just that game's launches and clearings, in order, in its house. | The time taken to aim changes nothing, so this is also the score by hand. A link reads back as the same game. Thirty games keep their recorded scores, with the tops and pins in the same places. |
| Watching | A replay makes only its own game's launches and clearings, and is never offered to the album or the bests. The page saves only when a game is offered, or the sound is switched. | **Watch** starts a replay, and a link starts only an unplayed game. |
| The album | An album has at most five games, highest first, with none twice. A new game goes after those that scored as much, and is refused only if it's already there or doesn't beat the fifth. It can push out only the fifth. An album that's made from saved games leaves out a readable one only if five others scored as much. | The saved album follows these rules. Only the game that was pushed out is erased, and only once the new one is safely saved. Ties keep their order through a reload. |

All the rest is only tested. Nothing gets through a wall, further rooms have better pins, and three stars can be earned in each house. **Try again from** and **Beat it** start the right game, a link that can't be played is refused, and the top waits behind a dialog. That also goes for rules 8 and 9, and for everything under "What the player sees and presses".

## The code

The game is all in site/src.

- rules/ is the game itself, with no vars or views. Start with top.stet, and then read visit.stet, game.stet and album.stet. visit_model.stet says what a tick has to do, for the claims.
- play.stet holds the game in play. controls.stet gets a launch ready, clock.stet moves the game on, and openings.stet puts another in its place.
- albums.stet saves bests and games, links.stet reads and makes links, and covers.stet knows what's open over the house. keys.stet, double_clicks.stet, sound.stet and words.stet do what their names say.
- paint/ draws on the canvas, and views/ has the markup. app.css lists the layouts, and which screens get each.
- The tests share the games in rules/samples.tests, and the browser steps in helpers.tests. The scripts in test/, at the top of the project, do to a browser what a page test can't.

No score is saved in an album or sent in a link. The game is played again to find it, which takes under a fifth of a second on a desktop for the longest full album. So a change to the physics or to a house would break rule 5, and the tests that replay known launches would fail.

Each model is kept apart from the code that it checks, so that one slip can't change both. That goes for visit_model.stet and the other spec functions, for the geometry in rules/contacts.tests and rules/visit.tests, and for playing by hand as against `Game.after`.

The page uses Stet's look, icons, dialog, tooltips and shortcuts. It leaves out extra/data_table, since the guest book and the album are short lists in a fixed order. It leaves out widgets/tabs, since choosing a house starts a new game, and doesn't just show another panel. It leaves out widgets/toasts, since a message about a link belongs beside its button or its game. The album doesn't use storage.records, which saves from a task of its own, where the page's claims couldn't say what led to a save.
