# Anywhere but the Cake

Land a sinking balloon in a card duel with a wedding photographer, who uses the cards that you spend to move the party underneath you. It's a web page drawn in chalk, with fifty weddings in two seasons to land at and five catastrophes to collect.

    stet run    # serves it at http://127.0.0.1:8080

Point at a card to see where it would take you and which moves it would hand over, and click to burn it. With a finger or a stylus, tap once to look and again to burn. The keys are 1 to 6, H for a hint, U to undo, R to restart and L to fly lower after a landing. Tabbing to a card previews it, and a screen reader is told its cross and its moves. After a crash, the page names the card that threw the landing away. If the photographer answered it by spending that same number, the page also says who moved, from where and to where.

It's written in Stet, whose pages are experimental. This one has been tried only in Chromium.

## The rules

You hold seven cards, from a deck with two each of 1 to 6. The lawn has ten spaces, and then the lake. On each turn:

1. You burn a card. Its heat lifts you by its number on the second drift from now.
2. The photographer gets that card, and may spend one card to move the couple, the band or the cake exactly that far toward your landing.
3. You drift 1 space and sink 4. It takes a height of 4 to clear the marquee, and 2 to clear the others.

Touch empty grass to win.

Weddings 1 to 30 are the first season, and 31 to 50 the second, which is open from the start. Two rules differ there, and the page states them before the first burn:

- **The party runs.** The couple, the band and the cake may pass each other.
- **The photographer has two hands.** A third card makes them drop the oldest at once, before they reply. It's gone for good, but still counts as seen. Coasting drops nothing. Their cards are shown oldest first, and a preview marks and names the one that would drop.

Each deal of the second season has a *trap*. That's a turn, reached by safe cards against the page's photographer, on which a 5 or 6 is unsafe, though every reply that doesn't spend that number would leave landing certain.

After a landing, **Fly it lower** starts that wedding one lower than the flight just flown, down to height 5, if a landing is certain from there. Only the starting height changes. A lower start may be easier or harder, may land early, and needs no trap.

- The page says which height a lower flight began from, until you leave it. Restart and "Fly it again" keep that height. "Next wedding" and the list start a wedding at its own.
- The address names a lower start, as `?wedding=1&height=7`, and such a link needs no earlier landing. The height is ignored unless the link names a wedding, and it's a whole number from 5 up to that wedding's own, from which a landing is certain.
- After a link to a refused start, the address names the start that you got, and the page says "There's no sure landing from height 8." until you burn a card or choose another wedding. An undo doesn't bring that back. Any other ignored height is ignored silently, and stays in the address.
- A lower flight's ending goes in the album, but its landing doesn't mark the wedding as landed. Nothing else about it is saved.

**A start that can't be won is refused,** since every deal has to allow a safe landing against the best play, and hints and blame rely on that. It isn't offered, the page says why, and a link to it opens the wedding at its own height. That rules out 51 of the 115 lower starts:

| From height | No landing is certain at weddings |
|-|-|
| 8 | 2, 39 |
| 7 | 2, 39, 40, 48 |
| 6 | 7, 8, 11, 21, 23, 36, 43, 46 |
| 5 | all but 9, 15, 20, 29, 30, 31, 41, 42, 43, 44, 47, 48 and 50 |

The button goes down by just one, and never skips a refused start. So the six starts that lie below one need a link: 2, 39, 40 and 48 from 6, and 43 and 48 from 5.

Where SPEC.md is silent, these were decided:

- "Your landing" is where you'd come down if you burned nothing more and hit nothing on the way. It's marked with a cross, which becomes a warning sign unless it's on empty grass with nothing in the way.
- If, as the lawn stands and with no more burns, you'd hit something before the cross, the picture names it where it stands, even on a phone. A screen reader is told what and where, and then where the cross is. A preview does the same with its card burned, however far ahead the hit is. The photographer still moves toward the cross.
- A preview assumes that nobody moves. If a card's next two drifts would then end in a crash, its sentence says what you'd hit first. The lake counts as a crash. Heat that would come too late is struck out.
- The couple, the band and the cake can't go past the cross, or stop on each other, in the marquee or in the lake. In the first season, they can't pass each other either.
- You can only hit something where a drift ends. Someone who is moved under a low basket just as it leaves ducks, and isn't hit.
- With no cards left you coast, and the photographer goes on moving.
- The photographer tries each move against every hand that you might hold, but is impatient, and can slip. Deals and hints don't count on that: they hold even against someone who sees your hand.
- The deals are fixed, so `?wedding=12` is the same for everyone. A landing counts even if it took hints or undos.
- Each season has its own count of landings. "Next wedding" is the next that still needs a landing, in either season.
- The list of weddings opens with the current one in view, and with the focus on it. Its Close button stays in view.
- From a flight's first burn until it ends, choosing the current wedding only closes the list. With no card burned, even after an undo, or after the end, it starts that wedding at its own height.
- In any window from 320 by 220, the picture is at least 260 pixels wide, and no words cover others. The page may scroll down, but not sideways. In a short, wide window, the cards go beside the picture, or just below it if the window is under 548 wide.
- With forced colors, the whole board is drawn in the theme's own ink. A step that would hit something is filled in, and the main button and the current wedding have a thick border.
- The browser keeps your landings, your album and the sound switch, but not a flight in progress.

## What's proved

These hold in both seasons and from any start, even in the middle of a turn, while coasting, and after an undo or a change of wedding.

- **Your hand and your spent cards make up the deal.** You can burn any card that you hold, between turns, until the flight ends. An undo restores exactly what was there before the last card.
- **A flight follows the rules.** It begins with its wedding's deal, and each turn takes the three steps above, under its own season's rules.
- **A lower start changes only the height.** The lawn, the hand and the rules are the wedding's own, and no turn, undo or restart changes the height that a flight began from. A start is allowed exactly when it's from 5 up to the wedding's own height, and a landing is certain from it.
- **Flying lower takes a landing.** It gives the same wedding from exactly one lower, whenever that start is allowed.
- **Choosing the wedding that you're flying changes nothing,** from the first burn until the flight ends. Any other choice starts that wedding afresh, at its own height.
- **Heat arrives on time.** A card does nothing on the first drift, lifts by exactly its number on the second, and is then gone. There's no other heat.
- **The forecast is right, unless you hit something first.** The cross is where you'd reach the ground or the lake if you burned nothing more. Once a card is burned, the path's next two steps come true whatever you burn next, and the whole path does if you coast. Each card's heat is listed once, at the space where it's due and, unless it's too late, at the height that you'll have there.
- **The warnings are right if nobody moves.** A preview's sentence foresees a crash exactly when the next two drifts would end in one, and it's the first that you'd meet. The cross counts as safe exactly when burning nothing more would land you on empty grass there. Something counts as in the way exactly when you'd hit it before the cross, and it's the first that you'd hit. The photographer's move can bring a crash that wasn't foreseen, or clear one that was.
- **Heat that's called too late never arrives.** If the next drift would end the flight, the page's photographer never clears the way, but may turn a landing into a crash.
- **The photographer holds only cards that you've spent,** gives up one for each move, makes only moves that are allowed, and never passes up a crash on the next drift.
- **In the second season, the photographer never holds more than two cards.** A third drops the oldest, and the other two stay in order. No card is dropped in any other way, or in the first season. Each burned card is exactly one of held, used or dropped.
- **The photographer's move depends only on what's face up:** the season, the balloon, the lawn, and the spent and held cards. That they don't recognize a fixed deal from those is checked in another way, below.
- **A move** takes one piece exactly the card's number closer to the cross, and is allowed exactly when the rules above say so.
- **You win** exactly when a drift ends with the basket down on empty grass. You hit something exactly when a drift ends on its space and too low to clear it, and that's the thing that's named. The lake ends a flight at any height, and a flight that has ended never goes on.
- **A hint keeps the landing certain,** whatever the photographer does. If any card would, the hint finds one.
- **Every crash has a turn to blame,** and no landing has. It's the last turn on which landing was certain, and you burned a card on it. If the photographer answered with the same number, that move is named, whether or not it caused the crash. No other move is.

The proofs are about the game's state. They don't cover how it's drawn or worded, which button does what, or when each step is taken. They take the deals, the lawn's length, the sinking and the heights to clear from the code, so only tests check those. Nor do they rule out a panic, so a test plays every possible flight from every allowed start to show that there's none.

## What's checked in other ways

**Every deal allows a safe landing.** That's checked at run time, by the solver, each time one is dealt, and a lower start that fails is refused. Tests deal all fifty, and try all 115 lower starts.

**Every deal of the second season has a trap,** from its own height. A test follows every line of safe cards against the page's photographer. None lands before space 6 or before the marquee, at least five deals have a trap on a 6, and at least ten can land before space 10. No two share a hand, and the marquee stands at least twice on each of 3 to 7. They're in order of the odds of picking a safe card blindly on every turn, which is what "easier" means here.

**From their own heights, all fifty weddings play as they always have.** For each season, a test compares a digest of every moment of its every flight.

**The photographer can't look your hand up.** The deals are fixed, so the table of weddings would give it away. package.stet makes site/src/rules a restricted folder, and the compiler refuses any code there that imports the table or the page's state, or uses the browser. It can't see a deal that's copied in. For that, a test compares the photographer with a plain version that knows only the deck, on every board that either season can reach, from any start.

## What's only tested

- **That your cards, the photographer's and all the heat are shown.** Tests take generated steps on the page and on a `Flight`, and compare the two after each step and each phase of a turn.
- **That they can be seen.** In six windows, from a small phone to a desktop, tests measure the heat at its highest and lowest, and the photographer's fullest hand. In 66 sizes, another checks that the highest heat and both players' cards fit on the screen together, though the heading may have to be scrolled away. So do the longest preview and the card that it would drop. A phone leaves out the words over the heat, so there its space shows when it's due, and it's struck out if it's too late.
- **That small windows can be read.** In 63 sizes from 320 by 220, and seven crowded states of the board, a test checks the picture's width, and that no words cover others or lie out of reach.
- **That high-contrast themes can be read.** Stet's tabs can't force colors, so test/forced_colors.mjs drives Chromium itself. In eight states, dark and light, it measures the contrast of the words on the screen, and checks that pairs and the other marks show. The themes are emulated.
- **That a card's preview is right if nobody moves,** including the height, whether its heat is too late, what you'd hit and which card would drop. A test plays out every burn of both seasons, from every start.
- **That the warnings are shown and said.** A test reads the description of every moment of every flight, and of every preview. The generated steps check what the picture names first.
- That the card which is named after a crash was an unsafe one, and that following the hints wins every wedding from every start.
- That a dropped card still counts as seen, by the comparison with the plain photographer.
- That the page offers a lower flight, names its height in words and in the address, and doesn't count its landing. That a link to any of the 165 starts gets it or says why not. That the list opens at the current wedding.
- Where things are drawn, who ducks and what else is said, touch, keys, links and saving. The tests can't tap with a stylus, so they only check that it's counted as a finger.

Nothing checks the tunes or how the animations look. Tests read the words that a screen reader is given, but none has been tried.

    stet prove --thorough
    stet test --thorough --scripts

## The code

| In site/src | What it has |
|-|-|
| rules/balloon, lawn, game | The rules |
| rules/solver, photographer | Perfect play, and the computer's play |
| season, scout | The deals and their lower starts, the search that found the first season's, and the survey of their odds and traps |
| flight | One flight, a phase at a time |
| play, logbook, keys, sound | The page's state and pace, and what it saves and hears |
| app, scene, forecast, cards, verdict, photo, slates, words | The views and their sentences |
| chalk/ | The drawings |

The lettering is the page's own. lettering/make_font.py builds site/chalk.ttf from the strokes beside it.

The page uses Stet's look, icons, dialog and shortcuts. It leaves out toasts, since its messages have to stay until the next move, and tooltips, since a card's preview is drawn on the lawn and has to work by touch.
