// The score, which takes the caption's place at dawn.
import icons { Icon }
import ./blizzard
import ./ice { Bird, colony_size }
import ./names
import ./night { Night }
import ./rating

pub view Verdict(night: Night) {
  live score = night.score()
  live star_count = rating.stars(night.storm, @score)

  <div class="verdict">
    <p class="score"><span class="sr-only">"Score: "</span><b>"{@score}"</b></p>
    <div>
      <h2>{rating.headline(@star_count)} <Stars count={@star_count}/></h2>
      <p class="reason">
        "That's the comfort of {names.full(night.coldest)}, the coldest of all {colony_size}."
        if rating.next_mark(night.storm, @score) is some(mark) { " The next star is at {mark}." }
      </p>
    </div>
    <button on.click={read_story(night.coldest)}>
      "Read the story" <Icon name={icons.arrow_down}/>
    </button>
  </div>
}

fn read_story(bird: Bird) {
  blizzard.follow(bird)
  Window.focus("story")
  Window.scroll_to("story")
}

pub view Stars(count: Int) {
  <span class="stars" role="img" aria-label="{count} of 3 stars">
    for star in 0..3 {
      <span class.won={star < count}><Icon name={icons.star}/></span>
    }
  </span>
}
