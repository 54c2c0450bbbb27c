# Anywhere but the Cake

Land a sinking balloon in a card duel with a wedding photographer, who uses the cards that you spend to move the party underneath you. It's a web page drawn in chalk, with thirty weddings to land at and five catastrophes to collect.

    stet run    # serves it at http://127.0.0.1:8080

Point at a card to see where it would take you and which moves it would hand over, and click to burn it. On a touch screen, tap once to look and again to burn. The keys are 1 to 6, H for a hint, U to undo and R to restart. After a crash, the page names the card that threw the landing away.

It's written in Stet, whose pages are experimental. This one has been tried only in Chromium.

## The rules

You hold seven cards, from a deck with two each of 1 to 6. The lawn has ten spaces, and then the lake. On each turn:

1. You burn a card. Its heat lifts you by its number on the second drift from now.
2. The photographer gets that card, and may spend one card to move the couple, the band or the cake exactly that far toward your landing.
3. You drift 1 space and sink 4. It takes a height of 4 to clear the marquee, and 2 to clear the others.

Touch empty grass to win. Where SPEC.md is silent, these were decided:

- "Your landing" is where you'd come down if you burned nothing more. It's marked with a cross.
- The couple, the band and the cake can't go past the cross, meet or pass each other, or stop in the marquee or the lake. When they could pass each other, very few deals could be won.
- With no cards left you coast, and the photographer goes on moving.
- The photographer tries each move against every hand that you might hold, but is impatient, and can slip. Deals and hints don't count on that: they hold even against someone who sees your hand.
- The deals are fixed, so `?wedding=12` is the same for everyone. A landing counts even if it took hints or undos.
- The browser keeps your landings, your album and the sound switch, but not a flight in progress.

## What's proved

- **Heat arrives on time.** A card does nothing on the first drift, lifts by exactly its number on the second, and is then gone. The list that the page draws has all the heat that's on its way, at the right spaces.
- **The photographer holds only cards that you've spent,** gives one up for each move, and chooses only moves that are allowed.
- **A move** takes one piece exactly the card's number closer to the cross, and is allowed just when the rules above say so. Where the cross goes is only tested.
- **You win** exactly when you touch empty grass, and can't fly on from a space where you're lower than what stands there. Naming what you hit is only tested.
- **The solver is right** about whether you can land against every reply. So a hint keeps the landing certain, there's a hint whenever such a card exists, and the turn that's blamed for a crash is the last on which landing was certain.

**Every deal allows a safe landing.** That's checked by the solver each time one is dealt, and a test deals all thirty.

**The photographer can't see your hand,** since `photographer.choose` is given only a `Board`, which has no hand in it.

## What's only tested

Page tests cover what's drawn and said, previews, touch, keys, undo in the middle of a turn, links and saving. Other tests check that the photographer never passes up a crash on the next drift, and that following the hints wins every wedding. Nothing checks the tunes or how the animations look.

    stet prove --thorough
    stet test --thorough --scripts

## The code

| In site/src | What it has |
|-|-|
| flight, lawn, game | The rules |
| solver, photographer | Perfect play, and the computer's play |
| season, scout | The deals, and the search that found them |
| play, logbook, keys, sound | The page's state, and what it saves and hears |
| app, scene, forecast, cards, verdict, photo, slates, words | The views and their sentences |
| chalk/ | The drawings |

The lettering is the page's own. lettering/make_font.py builds site/chalk.ttf from the strokes beside it.

The page uses Stet's look, icons, dialog and shortcuts. It leaves out toasts, since its messages have to stay until the next move, and tooltips, since a card's preview is drawn on the lawn and has to work by touch.
