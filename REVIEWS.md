# Reviews

## 2027-01-08, after "Fly it lower"

**No bug was found.**

### What was tried

- A separate model of the rules, with the photographer's ranking copied from the code, played all 37,934 flights from the 114 allowed starts. It refuses the same 51 lower starts as README.md.
- The built page played a crash and a landing from each of those starts, in Chromium. Its heights, lawn, held cards, hints, endings, blame, "Fly it lower" and saved landings all agreed with the model.
- Odd heights in a link, double clicks and double taps, a stylus, a held Enter, a tap in the middle of a turn, and a flight that ends behind a dialog.
- Two tabs ending at once, a save that's cut short or has odd entries, storage that's refused, and a save with all fifty landed.
- The list at each of the fifty weddings, in four windows from 320 by 568 to 1280 by 800.

No other browser was tried, and no real screen reader or phone.

### For the owner to decide

Each of these follows a rule that README.md gives, but could mislead a player.

1. **A link to a refused start changes the height without saying so.** `?wedding=2&height=8` is a valid link by the ticket. It opens at height 9, with no message, and the address still says 8. This comes with README.md's open question. Seven of the 51 refused starts can be won against the page's own photographer, though not against the best play: 2 and 39 from 8 and from 7, 40 and 48 from 7, and 32 from 5.
2. **The cross can promise a landing beyond a certain crash.** At wedding 1, burn 3. The cross on 4 says "landing", and a screen reader is told "With no more, you would land on 4." Every card then hits the marquee on 3. Until you preview a card, the only warning is a red number on the path, which isn't read out. Should the description name what you'd hit first?
3. **A preview doesn't say that it holds only if nobody moves.** At wedding 7, burn 3, 2, 3. The 5's preview says "height 2 at space 6", with no crash, but the band is moved and you hit it on 5. That move does have its arrow. It can be wrong the other way too: at wedding 33, after 6, 1, 4, 5, 6, the 1's preview says "You'd hit the band on 8", but burning 1, 5 wins.
4. **The move that's named after a crash may have had nothing to do with it.** At `?wedding=1&height=6`, burn 2, 2. You hit the marquee on 3, and the page adds "The photographer spent a 2 to move the cake from 9 to 7." The second season's ticket asks for just this.

One blemish: at 1280 by 800 or 1366 by 660, open `?wedding=2&height=6` with nothing saved, and burn 2, 2. The foot of the window cuts through "There's no sure landing from height 5.", until you scroll.

## 2027-01-08, a second look

**Two bugs were found, both in how the page is shown.** None was found in the rules or in what's saved.

### Bugs

1. **In a small window that's wider than it's tall, the picture is too small to play by.** A phone's split screen gives such a window, and so does a high zoom.
   - Input: open `?wedding=1` at 360 by 340, and burn 4. Then open `?wedding=39&height=6` at 412 by 400.
   - Right: the lawn and the heat can be read, since SPEC.md says that heat is always shown. The tickets ask that a phone be told the second season's two rules and a lower start's height. At 412 by 413, the picture is 320 pixels wide and the rules fit inside it.
   - Seen: at 360 by 340, the whole picture is 72 by 38 pixels, and the heat's "+4" is 4 pixels high. At 412 by 400, the picture is 124 pixels wide. The rules cover the title, "Wedding 39" and "from height 6", and "The party runs" is above the top of the page, where no scrolling reaches it.
   - Zooming in shrinks the picture. At 455 by 220, which is 1366 by 660 at 300%, it takes a third of the width, and the rules spill in the same way. At 320 by 256, which is 1280 by 1024 at 400%, it's 17 pixels wide.
2. **In a high-contrast theme, a pair of cards looks like one card.**
   - Input: turn on forced colors, dark or light, and open `?wedding=1` at 1280 by 800. DevTools can emulate them, under Rendering.
   - Right: the hand shows 2, 2, 3, 4, 5, 6, 6, as it does without the theme. README.md says that your cards are shown, and a flight can't be planned without knowing which you hold twice.
   - Seen: five single cards, 2, 3, 4, 5 and 6. Nothing on the screen marks the second 2 or the second 6.
   - In the light theme, the heights on the path are also black on nearly black, and the Sound button is nearly white on white. Point at the 4 to see two such heights.

### What was tried

- The built page played all 37,934 flights from the 114 allowed starts, against a new model with the photographer's ranking copied from the code. At each preview, burn and turn's end, the balloon, party, path, cross, heat, arrows, smudges and both players' cards agreed. So did each preview's sentence, each crash's blame and the undo of each card. This read the page's elements, not its pixels.
- That model also confirmed the second season's traps, earliest landings, hands, marquees and order.
- Forced colors, larger default fonts, zoomed and split-screen sizes, and turning a phone between the two taps.
- The number pad, Caps Lock, other keyboard layouts, Ctrl and Alt with a digit, a right click, a long press, and a swipe that begins on a card.
- Leaving and coming Back, a tab that's frozen in mid-turn, a restart during the last turn, and whether notes are played with the sound on and off.
- A processor slowed six times. In seven openings, the longest pause was 0.8 seconds.

All of it was in Chromium, with the themes, phones and zoomed sizes emulated.

### For the owner to decide

1. **Choosing the current wedding in the list throws the flight away, and the list opens with the focus on it.** At `?wedding=1&height=7`, burn 5, 2, and press Enter twice on "Wedding 1". You're at the start again, at height 8, and Undo can't bring the flight back. The ticket does say that the list starts a wedding at its own height.
2. **The album's lake can be reached at only three weddings:** 6, 10 and 26, from their own heights. One way is 5, 2, 4, 5, 6, 2, 6 at wedding 6. Nothing tells a player that the other 47 can't fill that place.
