# Manners for a Huddle

Write up to five manners, such as "when chilled, walk downwind", and three hundred penguins follow them through a blizzard. You watch the night as a moving heat map. At dawn your score is the comfort of whichever bird was coldest, and you get to read its life story.

It's written in Stet, whose pages are experimental. It has only been tried in Chromium.

    stet run --watch    # serves the page, and needs Node 22.15 or later
    stet test           # the page tests need Chromium
    stet prove
    stet release        # writes site/dist, to be served at the top of a site

## How to play

1. Choose one of the four storms. The arrows over the timeline are its forecast.
2. Edit the manners, and drag them into order. The field guide says what each action does.
3. Run the blizzard. Pause it, wind it back or skip to dawn, and click a bird to see what it's doing and why.
4. Read what went wrong for the coldest bird, and try again. Each storm has three stars to win.

The browser keeps your manners and your best scores. Nothing in a night is random, so a shared link plays the same night for a friend.

## The rules that it keeps

**Each penguin acts on its first matching rule.** It's proved that the rule that's picked is the first that matches, and that in every turn a bird either stays on its spot or makes a kind of move that this rule allows. A bird whose rule says to stand still keeps its spot, whatever its neighbors do. What each condition means, that a bird does move when it can, and where it goes are only tested.

**It uses only its own warmth, the local wind and touching neighbors.** It's proved that a rule is picked from just the bird's warmth, the wind that reaches it, and the warmth of the birds on the six spots around it. Its steps are chosen in footwork.stet, which is never given the ice. What it's told at each step of a walk, and how much wind gets through the crowd, are only tested.

**Two birds never occupy one spot.** This is proved after every move, and for the record of every turn. That walks go one step at a time and the huddle stays in one piece is only tested. Birds move one after another but are drawn moving together, so their pictures can cross partway through a turn.

**The score comes from the worst-off bird, with none omitted.** It's proved that the score is one bird's comfort, averaged over all 180 turns and rounded down, and that none of the 300 had less. It's also proved that being colder never gives more comfort, and that the roll call's list has every bird, in order of comfort.

It's proved too that when one manner is said to hide another, it fits whenever the other does. How heat is gained and lost, the stories, the hints, saving, links and all that's drawn are only tested. A test wins three stars in each storm.

## What the brief left open

- A bird that no manner fits stands still.
- Comfort runs from 0 to 100, and being too warm neither adds to it nor takes from it. So the coldest bird and the worst-off bird are the same one: the one that lost most comfort to the cold. No bird dies or drops out.
- A turn is four minutes, in which a walker can feel its way up to 20 steps along the edge. It remembers how its own spot felt, and comes back if it finds none snugger. That costs heat, but isn't drawn. With one step to a turn, walkers jammed or scattered, and walking downwind hardly ever helped.
- The ice has no edges. The huddle marches, and the camera follows it.

## The code

It's all in site/src, with tests beside it.

| Part | Files |
|-|-|
| The simulation, from the ground up | hex, ice, wind, storms, warmth, senses, manners, footwork, shuffle, colony, night |
| Other plain functions | rulebook, rating, records, names, story, advice, link |
| The picture | point, scene, heat, paint_birds, paint_weather |
| The page's state | draft, blizzard, saved |
| The views | app, stage, caption, verdict, timeline, storm_picker, editor, roll_call, biography, guide, sharing |

The page uses Stet's look, icons, sortable list, tabs, dialog, toasts and tooltips. It leaves out three parts that might have fitted:

- extra/data_table, since the roll call is a chart whose shape is the point.
- widgets/menus, since each choice is a few plain words, which suits a `<select>`.
- widgets/shortcuts, since the focus is usually in a `<select>`, where letters already pick options.
