# Reviews

## 2027-01-08, after "Fly it lower"

**No bug was found.**

### What was tried

- A separate model of the rules, with the photographer's ranking copied from the code, played all 37,934 flights from the 114 allowed starts. It refuses the same 51 lower starts as README.md.
- The built page played a crash and a landing from each of those starts, in Chromium. Its heights, lawn, held cards, hints, endings, blame, "Fly it lower" and saved landings all agreed with the model.
- Odd heights in a link, double clicks and double taps, a stylus, a held Enter, a tap in the middle of a turn, and a flight that ends behind a dialog.
- Two tabs ending at once, a save that's cut short or has odd entries, storage that's refused, and a save with all fifty landed.
- The list at each of the fifty weddings, in four windows from 320 by 568 to 1280 by 800.

No other browser was tried, and no real screen reader or phone.

### For the owner to decide

Each of these follows a rule that README.md gives, but could mislead a player.

1. **A link to a refused start changes the height without saying so.** `?wedding=2&height=8` is a valid link by the ticket. It opens at height 9, with no message, and the address still says 8. This comes with README.md's open question. Seven of the 51 refused starts can be won against the page's own photographer, though not against the best play: 2 and 39 from 8 and from 7, 40 and 48 from 7, and 32 from 5.
2. **The cross can promise a landing beyond a certain crash.** At wedding 1, burn 3. The cross on 4 says "landing", and a screen reader is told "With no more, you would land on 4." Every card then hits the marquee on 3. Until you preview a card, the only warning is a red number on the path, which isn't read out. Should the description name what you'd hit first?
3. **A preview doesn't say that it holds only if nobody moves.** At wedding 7, burn 3, 2, 3. The 5's preview says "height 2 at space 6", with no crash, but the band is moved and you hit it on 5. That move does have its arrow. It can be wrong the other way too: at wedding 33, after 6, 1, 4, 5, 6, the 1's preview says "You'd hit the band on 8", but burning 1, 5 wins.
4. **The move that's named after a crash may have had nothing to do with it.** At `?wedding=1&height=6`, burn 2, 2. You hit the marquee on 3, and the page adds "The photographer spent a 2 to move the cake from 9 to 7." The second season's ticket asks for just this.

One blemish: at 1280 by 800 or 1366 by 660, open `?wedding=2&height=6` with nothing saved, and burn 2, 2. The foot of the window cuts through "There's no sure landing from height 5.", until you scroll.
