// The life story of the followed bird, in figures, in a chart and in words.
import icons { Icon }
import ./blizzard
import ./colony { Entry }
import ./heat
import ./ice { Bird }
import ./names
import ./night { Night }
import ./storms { turns_in_a_night }
import ./story
import ./warmth { chilled_below, max_warmth }

pub view Biography(night: Night, bird: Bird) {
  live life = night.life(bird)
  live ends_inside = night.frames[turns_in_a_night - 1].ends_inside(bird)

  <section id="story" tabindex="-1">
    <div class="figures">
      <hgroup>
        <p>
          if bird == night.coldest { "The coldest bird" } else { "One of the colony" }
        </p>
        <h2>"The long night of {names.full(bird)}"</h2>
      </hgroup>
      <dl>
        <div><dt>"Average comfort"</dt><dd>"{night.comfort(bird)}"</dd></div>
        <div><dt>"Inside"</dt><dd>{story.duration(story.turns_inside(@life))}</dd></div>
        <div><dt>"Freezing"</dt><dd>{story.duration(story.turns_freezing(@life))}</dd></div>
        <div>
          <dt>"Given room"</dt><dd>{story.times_given_room(@life).with_noun("time", "times")}</dd>
        </div>
      </dl>
      <WarmthChart life={@life}/>
    </div>
    <ol>
      for at, chapter in story.chapters(names.first(bird), @life, @ends_inside) key at {
        time = storms.clock(chapter.turn)
        <li>
          <button class="small" aria-label="Watch from {time}" on.click={watch(chapter.turn)}>
            <Icon name={icons.play}/>
            {time}
          </button>
          <p>{chapter.text}</p>
        </li>
      }
    </ol>
  </section>
}

fn watch(turn: Int) {
  blizzard.seek(turn)
  if not blizzard.is_dawn { blizzard.play_or_pause() }
  Window.scroll_into_view("theater")
}

view WarmthChart(life: [Entry]) {
  <figure>
    <svg
      viewBox="0 0 {turns_in_a_night} 108"
      preserveAspectRatio="none"
      role="img"
      aria-label="This bird's warmth through the night"
    >
      for turn, entry in life key turn {
        tall = bar_height(entry.warmth)
        <rect
          class="warmth"
          x={turn}
          y={100 - tall}
          width="1"
          height={tall}
          fill="{heat.color(F64(entry.warmth))}"
        />
        if entry.felt.is_inside() {
          <rect class="inside" x={turn} y="104" width="1" height="4"/>
        }
      }
      <path d="M 0 {100 - bar_height(chilled_below)} H {turns_in_a_night}"/>
    </svg>
    <div class="hours" aria-hidden="true">
      for quarter in 0..=4 {
        <span>{storms.clock(quarter * turns_in_a_night / 4)}</span>
      }
    </div>
    <figcaption>
      "Warmth through the night. Comfort is lost below the dashed line, and the white strip marks time inside."
    </figcaption>
  </figure>
}

// A bird with no warmth left still gets a sliver, so that the chart has no gaps.
fn bar_height(amount: Int) -> Int { 2 + amount * 98 / max_warmth }
