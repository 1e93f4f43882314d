# Manners for a Huddle

This is a game about sharing warmth, and it's played on a web page. Three hundred penguins huddle through a blizzard, and those on the cold edge need a turn inside. You write up to five manners, such as "when chilled, walk downwind", and every penguin follows them. At dawn your score is the comfort of whichever bird was coldest, and you get to read its life story.

## How to play

The game is written in Stet, and needs Node 22.15 or later. Run `stet run` in this folder, and open the address that it prints.

1. Choose one of the four storms. The arrows over the timeline are its forecast.
2. Edit the manners, and drag them into order. The field guide says what each action does.
3. Press "Run the blizzard", and watch the night as a moving heat map. You can pause it, wind it back or skip to dawn. Pick a bird, by a click or the arrow keys, to see what it's doing and why.
4. Read what went wrong for the coldest bird, and try again. Each storm has three stars to win.
5. Compare your tries in the notebook, where the pencil gives one a name. "Share these manners" copies a link that plays the same night for a friend.

For example, add this to the end of the page's address:

    #2/first_snow/chilled-anywhere-walk_downwind/cozy-anywhere-make_room

It chooses First Snow and two manners: a chilled bird walks downwind, and a cozy one makes room. Press "Run the blizzard" and then "Skip to dawn". The night scores **75**, which earns two stars.

## What's proved, and what's only tested

Stet proves that the penguins follow your manners, that they never share a spot, and that the score is the worst-off bird's. That holds for every turn of every storm, with any manners. It also proves how links are written and read, and how the notebook and the bests may change.

The proofs cover those rules, and not the page that uses them. So saving, keeping tabs in step, most of each story, the hints and all that's shown are only tested, as are the sums for heat and wind. Nor is it proved that the page never stops with an error. The proofs assume that looking at the spots beside a bird always works, which would only fail some 2^63 spots from the start.

The rules below are listed by whether they're proved or only tested.

## The rules

### The penguins

Proved:
- A bird acts on the first manner that matches, and stands still if none does. Each feeling and each place fits just the birds that it should. A manner that earns a warning such as "1 always fits first" can never be used.
- That manner is picked from just the bird's warmth, the wind that reaches it, and the warmth of the birds on the six spots around it.
- Every bird gets one go in a turn, unless it has already given way. If its manner wants a place that a touching neighbor is offering, it swaps into the best such place. No bird goes without a swap while a place that it wants is on offer beside it all turn.
- A bird that can't swap, and whose manner walks, takes its first step the way that the manner says, provided that it has one to four neighbors, all in a row. It goes one spot at a time, and is told of just the birds around each. It stops at the first spot within 20 steps that's snugger than its own, or else comes back.
- A bird makes no other kind of move, and one that's told to stand still keeps its spot.
- After every swap and every whole walk, no two birds share a spot, and the huddle is in one piece. For the round huddle that a night starts from, that's checked at run time.
- Each turn has the storm's wind, and every bird starts it just as the last turn left it. A bird's new warmth, and the wind that reaches it, come from the storm's wind, its own warmth, whether it moved, and the birds around it.

Only tested:
- A manner matches when both its feeling and its place fit.
- On the edge, "downwind" and "upwind" only set a walker's first step. It then follows the edge, turning as tightly as it can, and may end up on any side. A walk that turns back still costs heat.
- Every bird knows at once which way the wind blows, even deep inside. It feels a change in the wind's strength a turn later, and a sheltered bird later still. So a bird can be "in the wind" just after the storm has dropped below 40 km/h.
- A turn is four minutes, and no bird dies or drops out. The ice has no edges, so the huddle marches, and the camera follows it.
- The tests also fix the colony at dusk, who goes first, the warmth at which each feeling begins, how snug a spot feels, and which of two equally good ways is taken.

### The score and the story

Proved:
- The score is one bird's comfort, averaged over all 180 turns and rounded down, and none of the 300 had less. Being colder in a turn never gives more comfort.
- The "coldest" or "worst-off" bird is the one with least comfort over the night, even if another had less warmth on average. Birds are compared before rounding, and an exact tie goes to the one with the lowest number.
- The roll call has every bird, in order of comfort, and begins with that one. A bird's life is made of its own 180 turns.
- A bird has some time freezing just when the chapter on its worst moment says that it's freezing.
- A storm's best is only replaced by a higher score in that storm.

Only tested:
- Comfort runs from 0 to 100, and being too warm neither adds to it nor takes from it. The tests fix how much a chilled bird has.
- The story that's told at dawn is the coldest bird's, and no other chapter of a story calls its bird freezing.
- "Freezing" counts the turns that a bird ends freezing. If it's freezing at dusk, its first turn counts however it ends, and just once.
- A night only counts once it reaches dawn, and it counts as run each time that it does, even in a replay. Its score then goes to the bests, and to the try for the manners that it ran with.
- "Try all four storms" takes the editor's manners to dawn in every storm without playing the nights, and those score and count just as if they were watched. It needs no connection once the page has loaded. If its worker hasn't downloaded within 3 seconds, the page works out the scores itself, standing still for a second or so.
- Nothing in a night is random. The storms, their stars and the sums for heat are fixed for good, so a link or a saved best always plays the same night for the same stars, and neither needs a version. The tests pin every hour of every storm, every star's mark and six whole nights, and win three stars in each storm.

### Your manners and your saves

Proved:
- A list of up to five manners loads into the editor whole and in order. Adding, rewriting, removing or moving a manner loses no other.

Only tested:
- The browser keeps your own manners, your bests and your notebook, the same in every tab.
- Only an edit changes your own manners. Those from a link, a best or a try are borrowed, and until you edit them, Undo or a reload brings back your own.
- Editing borrowed manners first moves your own to the notebook, as the page warns. If the notebook can't be saved, the edited manners stay borrowed.
- Older saves still open. Bests from before there was a notebook become its first tries, in the order of the storms.
- A saved notebook is checked as it's read. If it can't be read, has repeats or is over its limits, it starts again from the bests, and its numbers from 1.

### The notebook

A try is one list of manners, even an empty one. The same manners in the same order are the same try. The tries stand in a line, which decides the one that goes when the notebook is full.

Proved:
- No two tries have the same manners or number, and a new one gets the next number and no name.
- There are at most 30 tries, and always room for a new one. Adding one drops a try only if the notebook is full, and then it's the first in line that's neither pinned nor holds a storm's best. A try that's pinned or holds a best always stays.
- At most 20 tries are pinned, and a pin is refused just when it would be the 21st. Pinning changes nothing else, so it doesn't count as running the try.
- A score that's written down goes to just its own manners and storm, and changes no other score. Scores get there in no other way, except from a saved best.
- If a score is ever above its storm's best, as when the saved bests can't be read, the check for that finds it.
- Worst is the lowest of a try's four scores, once it has them all, and each storm's highest is the right one.
- Every order has every try. Whether it's by number, by a storm or by Worst, the highest comes first, blanks come last, and ties go by highest number.

Only tested:
- Tries are numbered from 1, and no number is reused. Writing down a score, or adding a saved best, drops or renumbers no try beyond making room.
- The line starts with the try that was last run or put there longest ago, and the page goes by the newest bests.
- A score that's above its best is mended by running that night again.
- A try shows its score and stars in each storm, or a blank. Each storm's highest is marked, ties included, and so is the try that matches the editor. The order is by number at first.
- Choosing a score or a blank borrows that try's manners, and plays that storm from dusk.

### Names

Proved:
- Naming a try changes only its name, and no number, score, pin or place in line. Writing down a score, pinning and making room never change a name.
- A name is what was typed, on one line and without the white space at its ends, and an empty one clears it. It's refused just when it counts as more than 24 characters or its try has gone, and then nothing changes.
- Reading a saved notebook leaves no line break in a name, and changes nothing but the names that had one.
- A link's name goes only to the try with the link's manners, and only if that has no name.

Only tested:
- A name shows with its try's number, just as it was typed, and a refusal gives its reason. Two tries may have the same name, and a try that's dropped takes its name with it.
- A character is what a reader sees as one, so "ë", a flag and a family emoji each count once, however they were typed. One that's piled up from more than 16 code points counts once for each 16 or part of 16, so that a link's name can't fill the browser's storage.
- In a name that's pasted, or that an earlier version saved, each line break becomes one space, and the saved name still fits in a link. A break is a line feed, a carriage return, or a carriage return and then a line feed.
- Opening a link changes nothing in the notebook. Its name waits, and is offered the first time that its manners reach dawn in that tab. Any night that counts as run will do, but not one that's run to mend a score.
- A reload, or another link that opens, forgets a name that's still waiting. A damaged link, an edit or Undo doesn't.

### Links

After its #, a link has its number of manners, as one digit from 0 to 5, then its storm, and then the manners, as in the example above. Any name goes in front, in base64url: `#named/UmluZw/0/turncoat` is named "Ring".

Proved:
- A link reads back as the storm, the manners and any name that it was made from, and is refused if it's cut short anywhere after the #.
- Older links still open. Those from before there were names are just today's links without one, and the oldest lack their number too.
- Nothing else opens. A link's name is accepted just when the notebook would keep it as it is, so one with a line break is refused.

Only tested:
- The link that's copied has the name of the try whose manners are in the editor, but never a name that's still waiting.
- Opening a link chooses its storm and borrows its manners. One with a name says "Shared manners loaded: " and the name. One without says "Shared manners loaded.", unless the editor already had those manners.
- If a link is refused, the page says that it's damaged, and nothing else changes.
- A link in a background tab opens when that tab is first seen, so its notice has its five seconds from then. If the tab was sent several, only the last one opens.

### The page

Only tested:
- A notice takes the highest place in the window that's clear of the header and of the buttons that run a night, which include the notebook's scores. If there's none, it goes at the top.
- If the browser restarts its graphics, the picture comes back by itself, just as it was.

## Limits

- Stet's pages are experimental, and this one has only been tried in Chromium.
- A light high-contrast theme hides the story's strip for time inside, and dims the drag handles.
- Birds move one after another but are drawn moving together, so their pictures may cross partway through a turn. A walk that turns back isn't drawn.
- Removing a manner can't be undone.
- If two tabs save within a few milliseconds of each other, one's change may be lost. A browser that crashes can lose its last minute of saves.
- When the notebook has to start again, there's no warning.
- Saves that can be read are believed. A score that was changed by hand stays until its night is run, unless it's above its best, and a name that was changed by hand may share as a damaged link.
- Putting back a version of the page from before there were names erases them, as soon as it saves the notebook.
- Some damage to a link gets no warning. One of the oldest kind that's cut just after its storm or a manner opens as a shorter list. A link that's changed in the middle may spell another name or other manners, and one that has lost everything after its # is just the page's address.
- A link's notice may misplace a right-to-left name's punctuation.

## The code

    stet run --watch    # serves the page, and builds it again after each change
    stet test --scripts # the page tests and the scripts in test/ need Chromium
    stet prove
    stet release        # writes site/dist, to be served at the top of a site

It's all in site/src, with tests beside it. The tests share helpers.tests, and named_links, background_tabs and old_saves are page tests with no module of their own. The scripts in test/ drive the built page in Chromium, for what a page test can't do.

| Part | Files |
|-|-|
| The simulation, from the ground up | hex, ice, wind, storms, warmth, senses, manners, footwork, shuffle, colony, night |
| What the simulation is proved to match, which is never run | fair_play, no_harm, one_piece, true_record |
| Lemmas, for those, link and notebook | proofs/ |
| Other plain functions | rulebook, rating, scores, notebook, try_name, names, story, advice, link |
| The picture | point, scene, arrows, heat, paint_birds, paint_weather |
| The page's state | draft, blizzard, dawn, saved |
| The views | app, stage, caption, verdict, timeline, storm_picker, editor, all_four, roll_call, biography, guide, sharing, tries, naming, clearing |

The page uses Stet's look, icons, sortable list, data table, tabs, dialog, toasts and tooltips. It leaves out these, which might have fitted:

- extra/data_table for the roll call, since that's a chart whose shape is the point.
- That table's own sorting and phone cards for the notebook, since its orders only go one way, and a try's four scores belong in one row.
- That table's grid for editing a name in place, since it makes the whole table a spreadsheet, and a name is all that's edited.
- widgets/menus, since each choice is a few plain words, which suits a `<select>`.
- widgets/shortcuts, since the focus is usually in a `<select>`, where letters already pick options.
