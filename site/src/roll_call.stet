// Every bird's comfort side by side, which shows how evenly the warmth was shared.
import ./blizzard
import ./heat
import ./ice { Bird, colony_size }
import ./names
import ./night { Night }
import ./warmth { chilled_below, numb_below }

pub view RollCall(night: Night, followed: Bird) {
  live ranking = night.ranking()
  live rank = @ranking.find(followed) else panic("every bird is ranked")
  live chosen = "{names.full(followed)}, comfort {night.comfort(followed)}"

  fn follow_bar(event: PointerEvent) {
    bar = (event.x / event.width * F64(colony_size)).to_int_clamped(0, colony_size - 1)
    blizzard.follow(@ranking[bar])
  }

  <section class="roll-call">
    <h2>"Roll call: all {@ranking.size} birds"</h2>
    <p class="spread">
      "Comfort runs from {night.score()} to {night.comfort(@ranking[colony_size - 1])}, "
      "and averages {night.average_comfort()}. Only the lowest counts. "
      "Slide along to read anyone's story."
    </p>
    <svg
      viewBox="0 -20 {colony_size} 122"
      preserveAspectRatio="none"
      role="img"
      aria-label="Each bird's comfort, from the coldest to the warmest"
      on.pointerup={follow_bar(event)}
    >
      for at, bird in @ranking key at {
        comfort = night.comfort(bird)
        <rect
          x={at}
          y={100 - comfort}
          width="0.8"
          height={comfort + 2}
          fill="{heat.color(steady_warmth(comfort))}"
        />
      }
      <path d="M {F64(@rank) + 0.4} -20 V {97 - night.comfort(followed)}"/>
    </svg>
    <input
      type="range"
      aria-label="Bird to follow"
      aria-valuetext={@chosen}
      min="1"
      max={colony_size}
      value={@rank + 1}
      on.input={blizzard.follow(@ranking[value - 1])}
    />
    <p class="ends"><span>"Coldest"</span><b>{@chosen}</b><span>"Warmest"</span></p>
  </section>
}

// The warmth that would give this comfort if it lasted all night.
fn steady_warmth(comfort: Int) -> F64 {
  F64(numb_below + comfort * (chilled_below - numb_below) / 100)
}
