# Manners for a Huddle

Write up to five manners, such as "when chilled, walk downwind", and three hundred penguins follow them through a blizzard. You watch the night as a moving heat map. At dawn your score is the comfort of whichever bird was coldest, and you get to read its life story.

It's written in Stet, whose pages are experimental. It has only been tried in Chromium. A light high-contrast theme hides the story's strip for time inside, and dims the drag handles.

    stet run --watch    # serves the page, and needs Node 22.15 or later
    stet test --scripts # the page tests and the scripts in test/ need Chromium
    stet prove
    stet release        # writes site/dist, to be served at the top of a site

## How to play

1. Choose one of the four storms. The arrows over the timeline are its forecast.
2. Edit the manners, and drag them into order. The field guide says what each action does.
3. Run the blizzard. Pause it, wind it back or skip to dawn, and pick a bird, by a click or the arrow keys, to see what it's doing and why.
4. Read what went wrong for the coldest bird, and try again. Each storm has three stars to win, and only a night that reaches dawn sets a record.
5. Compare your tries in the notebook. "Try all four storms" takes the editor's manners to dawn in every storm without playing the nights, and those count for bests and stars too. The pencil beside a try gives it a name.

The browser keeps your manners, your best scores and your notebook, the same in every tab. Nothing in a night is random, so a shared link plays the same night for a friend. Manners from a link, a best or a try are only borrowed: until you edit them, Undo or a reload brings back your own. Editing them moves your own to the notebook, as the page warns. Removing a manner can't be undone.

A shared link gives its number of manners first, as one digit from 0 to 5: `#2/turncoat/chilled-anywhere-walk_downwind/too_warm-anywhere-make_room`. It opens only if a storm and exactly that many whole manners follow. Otherwise the page says that the link is damaged, and nothing else changes. Older links, which begin with a storm's name, still open, but they can't be checked for a cut: one that's cut just after its storm or a manner opens as a shorter list.

A link in a background tab opens when that tab is first seen, so its notice has its five seconds from then.

If the editor's manners are those of a named try, the link begins with `named/`, the name in base64url and a slash, and goes on as above: `#named/U2xvdyBzaHVmZmxl/2/turncoat/…`. The name comes first so that a link that's cut can't pass for one with a shorter name, or none. A link whose name couldn't have been given in the notebook is damaged, as is one whose name has a line feed or a carriage return.

### The notebook

- A try is one list of manners, even an empty one, and the same manners in the same order are the same try. Tries are numbered from 1, and no number is reused. When a night reaches dawn, its score goes into the try for the manners that it ran with.
- A try shows its score and stars in each storm, or a blank, and the lowest as "Worst" once it has all four. The highest score in each storm is marked, ties included, and so is the try that matches the editor.
- The highest number comes first. Ordered by a storm or by Worst, the highest score comes first, blanks come last, and ties go by highest number.
- "Try all four storms" needs no connection once the page has loaded. If its worker hasn't downloaded within 3 seconds, the page gives that up and works out the scores itself, standing still for a second or so.
- Choosing a score or a blank borrows that try's manners, and plays that storm from dusk.
- It holds 30 tries, of which 20 can be pinned. To make room it drops the one that was last run or put there longest ago, but never one that's pinned or whose manners are a storm's saved best.
- Bests from before there was a notebook are its first tries, in the order of the storms. A saved notebook that can't be read starts again from the bests, and its numbers from 1.

### Names

- Any try can be given a name, which shows with its number just as it was typed. Two tries may have the same name. Naming a try neither pins it nor counts as running it, and a try that's dropped takes its name with it.
- A name has up to 24 characters of any kind but a line break, once the white space at its ends is dropped. An empty one clears it. A longer one is refused with a reason, and the old name stays.
- In a name that's pasted, or that an earlier version of the page saved, each line break becomes one space. A break is a line feed, a carriage return, or a carriage return and then a line feed.
- A character is what a reader sees as one, which Unicode calls a grapheme cluster. So "ë", a flag and a family emoji each count once, however they were typed. One that's piled up from more than 16 code points, as no letter or emoji is, counts once for each 16 or part of 16. Otherwise a name from a link could fill the browser's storage.
- Opening a link with a name says "Shared manners loaded: " and the name, even if the editor already had those manners, and changes nothing in the notebook. The first time that those manners then reach dawn in that tab, watched or by "Try all four storms", their try takes the name, unless it already has one.
- That notice may misplace a right-to-left name's punctuation.
- A reload, or another link that opens, forgets a name that's still waiting. A damaged link, an edit or Undo doesn't. A name that's waiting isn't put in a link.

## The rules that it keeps

What's proved holds for every turn of every storm, with any manners. The proofs cover the rules, and not the page that uses them. So saving, keeping tabs in step, most of each story, the hints and all that's shown are only tested. Nor is it proved that the page never stops with an error.

**Each penguin acts on its first matching rule.**
- Proved: the rule that's picked is the first that matches, and each feeling and each place fits just the birds that it should. A manner that earns a warning such as "1 always fits first" really can never be used.
- Proved: every bird gets one go in a turn, unless it has already given way. If its rule wants a place that a neighbor is offering, it swaps into the best such place. If not, and its rule walks, it takes its first step the way that the rule says, provided that it has one to four neighbors, all in a row. It stops at the first snugger spot within 20 steps, or else comes back.
- Proved: a bird makes no other kind of move, and one whose rule says to stand still keeps its spot. No bird goes without a swap while a place that it wants is on offer beside it all turn.
- Only tested: that a rule matches when both its feeling and its place fit, the warmth at which each feeling begins, how snug a spot feels, which of two equally good ways is taken, that a walker turns as tightly as it can, and who goes first.

**It uses only its own warmth, the local wind and touching neighbors.**
- Proved: a rule is picked from just the bird's warmth, the wind that reaches it, and the warmth of the birds on the six spots around it. At each step, a walker is told of just the birds around the spot that it has reached. Two birds that swap were touching, and a walk goes one spot at a time.
- Only tested: how much wind gets through the crowd, and how soon.

**Two birds never occupy one spot, and the huddle stays in one piece.**
- Proved: both are true after every move and every turn. A walk counts as one move.
- Checked at run time: that they're true of the round huddle that a night starts from.
- Birds move one after another but are drawn moving together, so their pictures may cross partway through a turn. A walk that turns back costs heat, but isn't drawn.

**The score comes from the worst-off bird, with none omitted.**
- Proved: the score is one bird's comfort, averaged over all 180 turns and rounded down, and none of the 300 had less. Being colder in a turn never gives more comfort. A bird's life is made of its own 180 turns. The roll call has every bird, in order of comfort, and begins with the one that's named as coldest, even in a tie.
- Only tested: how much comfort a chilled bird has, and that the story on the page is that coldest bird's.

**A bird's "Freezing" is 0 min just when its story never calls it freezing.**
- Proved: a bird has some time freezing just when the chapter on its worst moment says that it's freezing.
- Only tested: that no other chapter calls it that, how long the time is, and that the page shows it.

**A night is one unbroken record.**
- Proved: each turn has the storm's wind, and every bird starts it just as the last turn left it. A bird's new warmth, and the wind that reaches it, are worked out from the storm's wind, its own warmth, whether it moved, and the birds around it.
- Only tested: the colony at dusk, and the sums by which heat is gained and lost.

**A shared link opens with just the sender's storm, manners and name, or not at all.**
- Proved: a link reads back as the storm, the manners and any name that it was made from, and is refused if it's cut short anywhere after the #. A link without a name is written and read as it was before there were names, and an older link still opens.
- Proved: only whole links and older ones are accepted, and a link's name has to keep to the notebook's limit and have no line break. Any name that the notebook accepts is accepted from a link.
- Only tested: that the page copies the link with the right try's name, loads what it reads, and changes nothing when it gives the warning, and that a link's notice is never over before its tab has been seen. It's also only tested that a saved name still fits in a link once its line breaks are spaces. A name that was changed by hand in the browser's storage may not.
- Some damage gets no warning. A link that's changed in the middle may spell another name or other manners, and one that has lost everything after its # is just the page's address.

**A link or a saved best always plays the same night, for the same stars.**
- Only tested: every hour of every storm, every star's mark, and six whole nights down to each bird's last step (link.tests). Two of those are scored in Chromium too, and three stars are won in each storm.
- The four storms, their stars and the sums for heat are fixed for good, so neither links nor saves need a version.

**A player's work isn't lost.**
- Proved: a best is only replaced by a higher score in the same storm. A list of up to five manners loads into the editor whole and in order. Adding, rewriting, removing or moving a manner loses no other.
- Only tested: that only an edit changes your saved manners, and that they go to the notebook before borrowed ones replace them.
- If two tabs save within a few milliseconds of each other, one's change may be lost, whether it's to the manners, the bests or the notebook.
- A browser that crashes can lose its last minute of saves.

**Every score in the notebook is what its manners earn, and none is above that storm's best.**
- Proved: a score that's written down goes to just its own manners and storm, and changes no other score. Scores get there in no other way, except from a saved best. If a score is ever above its storm's best, as when the saved bests can't be read, the check for that finds it.
- Only tested: that the page writes down the night's own score and raises the best to match, that "Try all four storms" scores the same as watching, and that a score above its best is mended by running that night again.
- Otherwise saves are believed, so a score that was changed by hand stays until its night is run.

**The notebook never drops a try that's pinned or holds a best, and never lists the same manners twice.**
- Proved: a try that's pinned or holds a best always stays. No two tries have the same manners or number, and there are at most 30, with at most 20 pinned. A pin is refused just when it would be the 21st, and changes no other try.
- Proved: there's always room for a new try. Adding one gives it the next number, and drops a try only if the notebook is full. The one that goes is the first in line that's neither pinned nor a best.
- Proved: Worst is the lowest of four scores, each storm's highest is the right one, and each order has every try, sorted as described above.
- Only tested: that the line starts with the try that was last run or put there longest ago, and that the page goes by the newest bests. It's also only tested that writing down a score, or adding a saved best, drops or renumbers no try beyond making room.
- Checked at run time: that a saved notebook has no repeats and keeps to those limits. If not, it starts again from the bests, with no warning.

**A name stays with its own manners, and a link never replaces one.**
- Proved: naming a try changes only its name, and no number, score, pin or place in line. The name is what was typed, on one line and without the white space at its ends. It's refused just when it counts as more than 24 characters or the try has gone, and then nothing changes.
- Proved: writing down a score, pinning and making room never change a name, and a new try has none. A link's name goes only to the try with the link's manners, and only if that has no name.
- Proved: reading a saved notebook leaves no line break in a name, and changes nothing but the names that had one.
- Only tested: how characters are counted, that a line break becomes just one space, and that a link's name is given at the first dawn and forgotten when it should be.
- Putting back a version of the page from before there were names erases them, as soon as it saves the notebook.

`stet prove` also lists one assumption: that looking at the spots beside a bird always works. It would only fail some 2^63 spots from the start.

## What the brief left open

- A bird that no manner fits stands still.
- Comfort runs from 0 to 100, and being too warm neither adds to it nor takes from it. "The coldest bird" and "the worst-off bird" both mean the one with least comfort over the night, even if another had less warmth on average. No bird dies or drops out.
- A bird's "Freezing" counts the turns that it ends freezing. If it's freezing at dusk, its first turn counts however it ends, and just once.
- Birds are compared before their comfort is rounded, and an exact tie for coldest goes to the one with the lowest number.
- A turn is four minutes, in which a walker can feel its way up to 20 steps along the edge. It remembers how its own spot felt, and comes back if it finds none snugger. With one step to a turn, walkers jammed or scattered, and walking downwind hardly ever helped.
- On the edge, "downwind" and "upwind" only set a walker's first step. It then follows the edge and may end up on any side, so a downwind walk can end upwind.
- Every bird knows at once which way the wind blows, even deep inside. It feels a change in the wind's strength a turn later, and a sheltered bird later still. So a bird can be "in the wind" just after the storm has dropped below 40 km/h.
- A night counts as run each time that it reaches dawn, even when it's replayed. Pinning a try doesn't count as running it.
- A night that's replayed, or chosen in the notebook, gives a waiting name at dawn like any other.
- If the notebook can't be saved, edited manners stay borrowed, so that your own aren't lost.
- A notice takes the highest place in the window that's clear of the header and of the buttons that run a night, which include the notebook's scores. If there's none, as for two notices over a phone's notebook, it goes at the top.
- If the browser restarts its graphics, the picture comes back by itself, just as it was.
- The ice has no edges. The huddle marches, and the camera follows it.

## The code

It's all in site/src, with tests beside it. The scripts in test/ drive the built page in Chromium, for what a page test can't do.

| Part | Files |
|-|-|
| The simulation, from the ground up | hex, ice, wind, storms, warmth, senses, manners, footwork, shuffle, colony, night |
| What the simulation is proved to match, which is never run | fair_play, no_harm, one_piece, true_record |
| Lemmas, for those, link and notebook | proofs/ |
| Other plain functions | rulebook, rating, records, notebook, try_name, names, story, advice, link |
| The picture | point, scene, arrows, heat, paint_birds, paint_weather |
| The page's state | draft, blizzard, saved |
| The views | app, stage, caption, verdict, timeline, storm_picker, editor, roll_call, biography, guide, sharing, tries, naming, clearing |

The page uses Stet's look, icons, sortable list, data table, tabs, dialog, toasts and tooltips. It leaves out these, which might have fitted:

- extra/data_table for the roll call, since that's a chart whose shape is the point.
- That table's own sorting and phone cards for the notebook, since its orders only go one way, and a try's four scores belong in one row.
- That table's grid for editing a name in place, since it makes the whole table a spreadsheet, and a name is all that's edited.
- widgets/menus, since each choice is a few plain words, which suits a `<select>`.
- widgets/shortcuts, since the focus is usually in a `<select>`, where letters already pick options.
