# Anywhere but the Cake

Your balloon is nearly out of fuel, and the last lawn before the lake has a wedding on it. You burn cards to stay up, but the wedding's photographer wants you in the picture, and uses those same cards to move the party underneath you. Touch empty grass to win.

The game is a web page drawn in chalk, with fifty weddings to land at and five catastrophes to collect. It's written in Stet, whose pages are experimental, and has been tried only in Chromium. To start it, run this and open http://127.0.0.1:8080.

    stet run

## How to play

Point at a card to preview it, which shows where it would take you and which moves it would hand over. Click to burn it. With a finger or a stylus, tap once to preview and again to burn. On a keyboard, tab to a card to preview it, and press 1 to 6 to burn, H for a hint, U to undo, R to restart and L to fly lower.

Try wedding 1. You start over space 1 at height 8. The band is on 2, the marquee on 3, the couple on 5 and the cake on 9. Each turn you sink 4, and a card's heat arrives on the turn after you burn it.

| You burn | The photographer | You drift to |
|-|-|-|
| 4 | keeps it. | space 2, at height 4. |
| 3 | spends it to move the cake from 9 to 6. | space 3, at height 4. The 4 has lifted you just over the marquee. |
| 5 | keeps it. | space 4, at height 3. |
| 2 | spends it to move the band from 2 to 4. | space 5, at height 4. |
| 2 | keeps it. | space 6, at height 2, a finger's width above the icing. |
| 6 | keeps it. | space 7, on empty grass. You win! |

## The rules

### A flight

The lawn has ten spaces, and then the lake. On it stand the marquee and the *party*, which is the couple, the band and the cake. You hold seven cards, from a deck with two each of 1 to 6. Each turn has three steps.

1. You burn a card. Its heat lifts you by its number on the second drift from now. With no cards left, you coast.
2. The photographer gets that card, and may make one move, even while you coast.
3. You drift 1 space and sink 4.

You can only hit something where a drift ends. It takes a height of 4 to clear the marquee, and 2 to clear the party. Someone who is moved under a low basket just as it leaves ducks, and isn't hit. Reaching the lake is a crash at any height. You win when a drift ends with the basket down on empty grass.

### The photographer

A cross marks where you'd come down if you burned nothing more and hit nothing on the way. To move, the photographer spends one card, and takes one of the party exactly that many spaces toward the cross. Nobody may go past the cross, pass another of the party, or stop on one, in the marquee or in the lake.

The photographer holds only cards that you've spent, face up, and can't see your hand. They try each move against every hand that you might hold, but are impatient and can slip. They never pass up a crash on the next drift, or clear the way when that drift would end the flight.

### The weddings

The deals are fixed, so a wedding is the same for everyone. Every deal allows a *sure landing*, which means one that even a perfect photographer who saw your hand couldn't prevent. A card is *safe* if it keeps the landing sure.

Weddings 1 to 30 are the first season. Weddings 31 to 50 are the second, which is open from the start. Two rules differ there, and the page states them before the first burn.

- **The party runs.** They may pass each other.
- **The photographer has two hands.** A third card makes them drop the oldest at once, before they reply. It's gone for good, but still counts as seen. Coasting drops nothing. Their cards are shown oldest first.

From its own height, each deal of the second season has a *trap*. That's a turn, reached by safe cards against the page's photographer, on which a 5 or 6 is unsafe, though every reply that doesn't spend that number would leave a sure landing.

In that season, safe cards never land before space 6 or before the marquee. At least five deals have a trap on a 6, and at least ten can land before space 10. No two share a hand, and the marquee stands at least twice on each of 3 to 7. They're in order of the odds of picking a safe card blindly on every turn, with the best odds first.

### Previews and warnings

The picture shows your path, the cross and all the heat on its way. Heat that would come too late is struck out. A phone leaves out the words over the heat, so there its space shows when it's due.

The cross becomes a warning sign unless it's on empty grass with nothing in the way. If you'd hit something before the cross, however far ahead, the picture names it where it stands, even on a phone. A screen reader is told what and where, and then where the cross is.

A preview shows all this with its card burned, and marks and names any card that the photographer would drop. A screen reader is told its cross and its moves. If the next two drifts would end in a crash, its sentence says what you'd hit first. Previews and warnings assume that nobody moves, so the photographer can bring a crash that wasn't foreseen, or clear one that was.

### Hints, undo and blame

A hint names a safe card, if there is one. Undo takes back your last card and all that followed it, and Restart takes back every card.

After a crash, the page names the card that you burned on the last turn with a sure landing. If the photographer answered by spending that same number, it also says who moved, from where and to where, whether or not that caused the crash.

### Flying lower

After a landing, **Fly it lower** starts the same wedding one lower than the flight just flown, down to height 5. Only the height changes. A lower start may be easier or harder, may land early, and needs no trap.

The page says which height a lower flight began from. Restart and "Fly it again" keep that height, while "Next wedding" and the list start a wedding at its own.

A start with no sure landing is refused, since hints and blame rely on there being one. The button isn't offered, and the page says why. That rules out 51 of the 115 lower starts.

| From height | There's no sure landing at weddings |
|-|-|
| 8 | 2, 39 |
| 7 | 2, 39, 40, 48 |
| 6 | 7, 8, 11, 21, 23, 36, 43, 46 |
| 5 | all but 9, 15, 20, 29, 30, 31, 41, 42, 43, 44, 47, 48 and 50 |

The button never skips a refused start, so six starts need a link: 2, 39, 40 and 48 from height 6, and 43 and 48 from 5.

### Links

The address names the wedding and any lower start, as in `?wedding=12` or `?wedding=1&height=7`. A link needs no earlier landing. One that names no wedding opens the first that still needs a landing, or wedding 1 if none does.

A link's height counts only if the link names a wedding, and the height is a whole number from 5 up to that wedding's own. Any other is silently ignored, and stays in the address.

A link to a refused start opens the wedding at its own height, and the address changes to match. The page says "There's no sure landing from height 8.", or whichever it was, until you burn a card or choose another wedding. An undo doesn't bring that back.

### Your landings and the list

The browser keeps your landings, your album of endings and the sound switch, but not a flight in progress. A landing counts even if it took hints or undos, and each season has its own count. A lower flight's ending goes in the album, but its landing doesn't count, and nothing else about it is saved.

"Next wedding" is the next that still needs a landing, in either season, going round if need be.

The list of weddings opens with the current one in view and focused, and its Close button stays in view. From a flight's first burn until it ends, choosing the current wedding only closes the list. At any other time, even once every card is undone, it starts that wedding afresh, as choosing another does.

### Windows and themes

In any window from 320 by 220, the picture is at least 260 pixels wide, and no words cover others. The page may scroll down, but not sideways. In a short, wide window, the cards go beside the picture, or just below it if the window is under 548 wide. From the size of a small phone up, the heat and both players' cards fit on the screen together, though the heading may have to be scrolled away.

With forced colors, the whole board is drawn in the theme's own ink. A step that would hit something is filled in, and the main button and the current wedding have a thick border.

## What's proved

These rules are proved in both seasons and from any start, even in the middle of a turn, while coasting, and after an undo or a change of wedding.

- **A flight** begins with its deal, takes each turn's three steps under its own season's rules, ends exactly when and how they say, and then never goes on.
- **No card is lost or gained.** You can burn any that you hold between turns, and each burned card is exactly one of held, used or dropped. Only a third card in the second season drops one, and that's the oldest. An undo restores exactly what was there.
- **Heat arrives on time,** once and in full, and there's no other heat. Heat that's called too late never arrives.
- **The photographer** holds only spent cards, makes only allowed moves, and gives up one card for each. A move is allowed exactly when the rules say. Their choice depends only on what's face up, and never passes up a crash.
- **The path and the cross come true** if you coast, unless you hit something first. Once a card is burned, the next two steps come true whatever you burn next. Each card's heat is listed once, at its space and, unless it's too late, at the right height.
- **The warnings are exact if nobody moves.** That covers whether the cross is safe, the first thing in the way, and a crash within two drifts.
- **A hint** is safe, and is found whenever a safe card exists. Every crash has a turn to blame and no landing has, and that turn and any move that's named are the right ones.
- **A lower start** changes only the height, and no turn, undo or restart changes where it began. It's allowed, and on offer, exactly when the rules say.
- **Choosing a wedding** keeps the flight or starts afresh, exactly as the rules say.

The proofs are about the game's state. They don't cover how it's drawn or worded, which button does what, or when each step is taken. They take the deals, the lawn's length, the sinking and the heights to clear from the code, and they don't rule out a panic.

Two rules are enforced in other ways. The solver checks for a sure landing each time a wedding is dealt. And since the table of deals would give your hand away, package.stet restricts site/src/rules, so that the compiler refuses any code there that imports the table or the page's state, or uses the browser.

## What's only tested

- **The deals.** Tests deal all fifty, try all 115 lower starts, and follow every safe line of the second season to check its traps and its other terms. A digest pins every moment of every flight from a wedding's own height.
- **Every possible flight.** From every start, none panics, the blamed card was unsafe, and following the hints wins. Each preview's sentence and each description of the picture is checked against what would happen.
- **That the photographer doesn't recognize a deal.** On every board that can be reached, they play just as a plain version that knows only the deck, and counts dropped cards as seen.
- **That the cards, the heat and the warnings are shown.** Tests take generated steps on the page and on a `Flight`, and compare the two after each step and each phase of a turn.
- **Windows.** Tests measure the heat, the warnings and the fullest hand in eight windows. They check that the heat and the cards fit together in 66 sizes, and that seven crowded boards can be read in 63.
- **Forced colors.** Stet's tabs can't force them, so test/forced_colors.mjs drives Chromium itself. It measures the contrast of the words and marks in eight states, in emulated dark and light themes.
- **The rest of the page.** Tests cover links to all 165 starts, saving, the list, keys, touch, ducking, what's said and where things are drawn. They can't tap with a stylus, so they only check that it counts as a finger.

Nothing checks the tunes or how the animations look. Tests read the words that a screen reader is given, but none has been tried. These two commands run all the proofs and tests, and take about ten minutes.

    stet prove --thorough
    stet test --thorough --scripts

## The code

| In site/src | What it has |
|-|-|
| rules/balloon, lawn, game | How the balloon moves, what it can hit, and the cards and a turn's steps |
| rules/outlook, preview | What lies ahead, as things stand and with a card burned |
| rules/solver, photographer | Perfect play, and the computer's play |
| season | The deals and their lower starts |
| survey, scout | A deal's odds and traps, and the search that found the first season. The page uses neither |
| flight, flight_proofs | One flight, a phase at a time, and what's proved of it |
| blame | Which card lost a flight |
| play | The flight on the screen, and its pace |
| link, logbook, keys, sound | The address, what's saved, the keyboard and the tunes |
| app, scene, forecast, cards, verdict, photo, slates, words | The views and their sentences |
| chalk/ | The drawings |

A file's tests and styles are beside it, under the same name. The four layouts are in site/layout.css, and their tests in layout.tests. photographer.tests plays the photographer over the real deals, and helpers.tests has what the tests share.

The lettering is the page's own. lettering/make_font.py builds site/chalk.ttf from the strokes beside it.

The page uses Stet's look, icons, dialog and shortcuts. It leaves out toasts, since its messages have to stay until the next move, and tooltips, since a card's preview is drawn on the lawn and has to work by touch.
