# Reviews

## 2027-01-08, at bd67d79

Two small bugs, both in a name that comes from a link. I found no wrong score and no panic, and no lost work beyond the gaps below.

### What I tried

The built page, in Chromium:

- Thirty odd names (emoji, Hebrew, Hindi, control characters, 100,000 letters), typed, reloaded, shared and taken to dawn by a friend. Long names at 320 to 1280 pixels.
- A named link cut at each of its 110 places, 22 odd addresses, the same link twice, Back and Forward, and a link that opens during "Try all four storms" or a drag.
- Random links, edits, nights, names, pins, orders and reloads over two tabs, checked after each step against a separate model of the notebook. The longest run had 827 steps, with 41 tries dropped and 10 pins refused.
- Storage that's full, blocked or cut short, saves with 31 tries or 21 pins, two tabs that save at once, and the build from before names.

I also ran 200 nights with random manners as native code. No spot was shared, each move was one that the bird's first matching rule allows, no bird was below the score, and every story could be told.

### Bugs

1. **A link can give a try a name with line breaks, which the notebook can't.** It takes a link that was made by hand, or passed on from one.
   - Input: open `#named/YQoKCgoKCgoKCgoKCgoKCgoKCgoKCgpi/0/turncoat` at 360 by 740, and take it to dawn. Its name is "a", 22 line breaks and "b". `#named/YQpi/0/turncoat` has just one break.
   - Right: "That link is damaged, so nothing was loaded." README.md says that a link is damaged if its name couldn't have been given in the notebook, and there a pasted line break becomes a space.
   - Seen: it opens, with a notice 476 pixels tall that covers the heat map. At dawn the try takes the name, which is 502 pixels tall, and "Share these manners" passes it on. Rename shows it as "ab", but saving that untouched keeps the breaks.
2. **The notice shows a right-to-left name out of order.** Only its look is wrong.
   - Input: name a try `שלום!`, share it, and open the link, as in `#named/16nXnNeV150h/0/turncoat`.
   - Right: the "!" comes after the word, on its left, as it does in the notebook. README.md says that the notice gives the name, and that a name shows just as it was typed.
   - Seen: the notice has the "!" on the word's right, so it's read before the word.

### For the owner to decide

README.md names each of these gaps.

1. **Should a notebook that can't be read start again without a word?** With its last three characters cut off, the page lost every name and pin, and each try that held no best. It showed no notice. The old text is still in storage, but the page doesn't offer it.
2. **Must names survive going back to the build before names?** One pin there erased "Slow shuffle" with no notice, and it was still gone on the new build. A tab that's merely left open on the old build does no such harm. It can't save once the new build has been opened, and says so.
3. **May one tab lose another's night?** When two tabs reached dawn in the same millisecond, one night's try was lost, with no notice, in 12 of 16 attempts. Its best went with it. At 5, 20 and 60 ms apart, none of 24 was lost, so a player is unlikely to meet this.

An older link that's cut after a manner still opens as a shorter list, scoring 32 for 73, and a link that's cut at its # still gets no warning. You've already accepted both.
