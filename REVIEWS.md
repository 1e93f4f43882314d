# Reviews

## 2027-01-08, at bd67d79

Two small bugs, both in a name that comes from a link. I found no wrong score and no panic, and no lost work beyond the gaps below.

### What I tried

The built page, in Chromium:

- Thirty odd names (emoji, Hebrew, Hindi, control characters, 100,000 letters), typed, reloaded, shared and taken to dawn by a friend. Long names at 320 to 1280 pixels.
- A named link cut at each of its 110 places, 22 odd addresses, the same link twice, Back and Forward, and a link that opens during "Try all four storms" or a drag.
- Random links, edits, nights, names, pins, orders and reloads over two tabs, checked after each step against a separate model of the notebook. The longest run had 827 steps, with 41 tries dropped and 10 pins refused.
- Storage that's full, blocked or cut short, saves with 31 tries or 21 pins, two tabs that save at once, and the build from before names.

I also ran 200 nights with random manners as native code. No spot was shared, each move was one that the bird's first matching rule allows, no bird was below the score, and every story could be told.

### Bugs

1. **A link can give a try a name with line breaks, which the notebook can't.** It takes a link that was made by hand, or passed on from one.
   - Input: open `#named/YQoKCgoKCgoKCgoKCgoKCgoKCgoKCgpi/0/turncoat` at 360 by 740, and take it to dawn. Its name is "a", 22 line breaks and "b". `#named/YQpi/0/turncoat` has just one break.
   - Right: "That link is damaged, so nothing was loaded." README.md says that a link is damaged if its name couldn't have been given in the notebook, and there a pasted line break becomes a space.
   - Seen: it opens, with a notice 476 pixels tall that covers the heat map. At dawn the try takes the name, which is 502 pixels tall, and "Share these manners" passes it on. Rename shows it as "ab", but saving that untouched keeps the breaks.
2. **The notice shows a right-to-left name out of order.** Only its look is wrong.
   - Input: name a try `שלום!`, share it, and open the link, as in `#named/16nXnNeV150h/0/turncoat`.
   - Right: the "!" comes after the word, on its left, as it does in the notebook. README.md says that the notice gives the name, and that a name shows just as it was typed.
   - Seen: the notice has the "!" on the word's right, so it's read before the word.

### For the owner to decide

README.md names each of these gaps.

1. **Should a notebook that can't be read start again without a word?** With its last three characters cut off, the page lost every name and pin, and each try that held no best. It showed no notice. The old text is still in storage, but the page doesn't offer it.
2. **Must names survive going back to the build before names?** One pin there erased "Slow shuffle" with no notice, and it was still gone on the new build. A tab that's merely left open on the old build does no such harm. It can't save once the new build has been opened, and says so.
3. **May one tab lose another's night?** When two tabs reached dawn in the same millisecond, one night's try was lost, with no notice, in 12 of 16 attempts. Its best went with it. At 5, 20 and 60 ms apart, none of 24 was lost, so a player is unlikely to meet this.

An older link that's cut after a manner still opens as a shorter list, scoring 32 for 73, and a link that's cut at its # still gets no warning. You've already accepted both.

## 2027-01-08, again, at 503cd6e

Three more bugs, all in what the page shows. I found no wrong score and no panic. The code hasn't changed since the review above, so its bugs and questions still stand.

### What I tried

The review above looked at names, links and the notebook. This one looked at the night itself and at what a browser does to a page, mostly on the site from `stet release`, in Chromium.

- 1,500 nights with random manners as native code, with spot checks of the hints, and of every bird's story against its figures. For 200 of them, the page gave the same score and coldest bird.
- A four-minute search for the best manners in each storm. It reached 80, 73, 66 and 57, where the third stars are at 78, 70, 60 and 50.
- Clicks on birds and on the roll call at 360 and 1280 pixels, the timeline, each of a story's "Watch from" buttons, double clicks, and play by keyboard. Widths from 320 to 2560, and forced colors. Memory stayed level over 40 nights.
- A manner that's being moved while another tab removes others, a link that opens over an open list of choices, and an edit or a name during "Try all four storms".
- Links in a background tab, over plain HTTP and after a query. Leaving the page and coming back, storage that's cleared or that fills and is then freed, and a worker that's missing or stalls.
- A tab left open on the release from before names. It erased no name, and said that it couldn't save.

### Bugs

1. **A link that's opened in a background tab gives no warning that it's damaged, and doesn't say its name.**
   - Input: in a fresh browser, middle-click a link to `#3/turncoat/freezing-on_edge-walk_down`, which is the long link cut short. Go to its tab 15 seconds later.
   - Right: the friend reads "That link is damaged, so nothing was loaded." README.md says that the page says so, and it's all that tells them that these aren't the sender's manners.
   - Seen: there's no notice, and the link has gone from the address. The page has the starting manners in First Snow, and running them scores 57, where the sender had 73 in Turncoat. The warning is there if the tab is reached in 2 seconds, but it lasts only 5, seen or not.
   - Likewise, `#named/U2xvdyBzaHVmZmxl/2/turncoat/chilled-anywhere-walk_downwind/too_warm-anywhere-make_room` loads, but the friend never reads "Shared manners loaded: Slow shuffle", as the ticket asks. The try does take the name at dawn.
2. **All the penguins vanish if the browser restarts its graphics while no night is playing.** A driver's reset can cause that. Nothing is lost.
   - Input: open the page, and leave it at dusk or take a night to dawn. Then restart Chromium's GPU process. I sent DevTools' `Browser.crashGpuProcess`.
   - Right: the heat map comes back by itself, as the snow does.
   - Seen: snow falls on empty ice, beside a legend that counts 300 birds. At dusk it was still empty after 20 seconds and an edit to the manners. Running a night brought the birds back.
3. **A story can say that a bird was freezing, beside "Freezing 0 min".** It's rare: 4 birds in the 1,500 nights, and never the coldest.
   - Input: take `#1/turncoat/anything-in_wind-circle` to dawn, and slide to Ingrid Pebble, who is 107th in the roll call.
   - Right: the two agree, as "Freezing 4 min" would. The caption has her freezing for the turn that begins at 18:00.
   - Seen: "Freezing 0 min", and "18:00 This is the worst of it. Ingrid is freezing, and comfort is down to 23."

### For the owner to decide

README.md names none of these.

1. **Must the latest saves outlast a crash of the browser?** I named a try, killed Chromium 10 seconds later, and opened it again. The name was gone, with no notice, though the try from 15 seconds earlier was there. `stet doc PAGES.Saving` says that up to a minute of saves can go this way. README.md says "A player's work isn't lost".
2. **How long may "Try all four storms" wait on a bad connection?** When the request for its worker got no answer, it still said "Trying all four…" after 75 seconds, with no notice. When that request fails outright, the page works out the four scores itself.
3. **Should the page suit a light high-contrast theme?** With forced colors on white, the story's "white strip" for time inside can't be seen, and the handles for dragging manners barely can.
