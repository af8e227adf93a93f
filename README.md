# The Top Goes Visiting

A table game in a web page. You send three spinning tops, one after another, into a little house. They crawl along its walls, dart through its doorways and leave trails in the dust. Pins in far rooms are worth the most, black pins cost you, and the chinchilla must be left to sleep.

Choose a house, a tip and a direction of spin. Drag on the floor to aim, or use the sliders, and press **Launch**. After that you can only watch, or **Hurry** to watch faster. The **?** button has the rules and the keys. Nothing is random, so a good launch can be repeated and improved on.

It's written in Stet, whose pages are experimental. It has only been tried in Chromium.

    stet run --watch    # serves it at http://127.0.0.1:8080, and needs Node 22.15 or later
    stet prove          # proves the claims
    stet test           # runs the tests, some of them in Chromium
    stet release        # writes the site to site/dist

## The rules, and how they're checked

The top's speed and energy are whole numbers, so the proofs about them are exact. All the proofs cover calls that return, and it isn't proved that no call panics. The game moves in ticks, 120 to a second, and things touch only if they overlap in one.

| Rule | Proved | Only tested |
|-|-|-|
| Each pin scores or penalizes exactly once, when it falls | At every tick, the score is the value of the pins that are down, less 50 for each visit that woke the chinchilla. No pin stands up again or changes its value during a game | |
| A standing pin falls when it's touched | It falls in the tick that the top rolls into it, or that another pin crashes into it while clear of the top. No pin falls unless the top or another pin is within reach of it | How far things move in a tick, and the measuring of distance. That no pin stands where a wall could push the top into it |
| Every bump of the basket wakes the chinchilla | She wakes in the tick that the top rolls into it or a wall pushes it there, or that a pin is found to crash into it. Otherwise she sleeps on, unless a pin is lying against it. A waking is never taken back | Finding whether a pin is about to crash into it, and at what speed |
| A wall's kick follows the spin | Every brush with a wall gives some kick, in the direction that the spin would roll the top. The spin never reverses. A tick in which the top topples no pin ends with the kick of each wall that it ran into while upright, up to the two of a corner, and with no other. If the top is in any wall, a contact is found | How far off a wall is, which way it faces, which of two is met first, and how hard the kick is. That the top can't meet a standing pin and a wall in one tick, and that a game uses all of its house's walls |
| The kick is paid for out of the top's energy | The spin loses more energy than the kick adds to a plain bounce. The top's whole energy falls at every brush and in every tick | |
| The top wobbles more widely as it tires | Every tick takes some spin, and leaves the top leaning no less | That its path and its trail swing ever wider, which is measured on a floor with no walls |
| The turn ends when the rim touches the floor | A visit is over just when the top leans far enough for that, which is within a minute of the game's time. With less spin it never leans less. After that, nothing moves or scores until the next launch | That the top is drawn at that angle |
| A visit wins or loses points only for what its own top set going | Every pin is still between visits, and at each launch. A still pin crashes into nothing, and a tick that finds a pin still leaves it in the same place | That, over a whole visit, a lying pin stays still until the top touches it, and that each fall and each waking traces back to that top |
| The player can only watch | A launch changes nothing while a top is spinning, or after the third. Otherwise it sends a top with the chosen tip and spin. A visit that has ended never changes | That the top sets off with the chosen aim and throw, that the controls are locked, and that hurrying and the frame rate don't change the result |
| A finished game's score is entered once, and an unfinished game's never | A game hands in its house and score just once, and only after its third rim is down. The page enters nothing else in the records. Entering a score never lowers a house's best, or changes another house's | That the page asks for the score as soon as the game ends, and saves it once. That two tabs keep each other's scores |

The proof about the page rests on Stet's experimental model of one.

All the rest is only tested: that nothing gets through a wall, that the dots match the path, that further rooms have better pins, that three stars can be earned in each house, and what the page shows and saves. The tests play the sounds, but nobody has listened to them.

## What the brief left open

- A game is three visits, and fallen pins stay down.
- A skidding pin can knock down another, which counts as usual. It has to be going faster than 45 mm a second, for that or to wake the chinchilla. A slower one only drifts.
- When the rim touches the floor, each fallen pin stops just where it is, however fast it was going. It stays there until a later top touches it and sweeps it aside. That's worth no points in itself, but any pin that it then topples counts for the later visit, and so does waking the chinchilla.
- The chinchilla wakes if the top or a skidding pin bumps her basket. That costs 50, at most once in a visit. It doesn't end the turn, since only the rim does that, and she's asleep again at the next launch.
- Furniture and the basket kick like walls. Pins don't kick, and nor does a wall once the rim is down.
- A harder throw leaves less spin.
- Each house's best score and the choice of sound are kept in the browser. A game that's given up isn't scored, and one that's under way is lost on a reload.

## The code

It's all in site/src.

- rules/ is the game, with no vars or views. Start with top.stet, and then visit.stet and game.stet.
- paint/ draws on the canvas, and views/ has the markup.
- play.stet holds the game in play, and keys.stet, sound.stet and words.stet do what their names say.

Several tests replay known launches, so a change to the physics or a house will change the figures that they expect.

The page uses Stet's look, icons, dialog, tooltips and shortcuts. It leaves out extra/data_table, since the guest book is a list of at most three entries with nothing to sort, and widgets/tabs, since choosing a house starts a new game, and doesn't just show another panel.
