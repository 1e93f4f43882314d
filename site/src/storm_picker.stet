import widgets/tabs
import widgets/toasts
import ./blizzard
import ./draft
import ./manners { Rule }
import ./rating
import ./saved
import ./storms { Storm }
import ./verdict { Stars }

pub view StormPicker() {
  <section>
    <h2>"Choose a storm"</h2>
    <tabs.Tabs
      id="storms"
      class="storms"
      aria-label="Storms"
      items={Storm.all}
      selected={blizzard.storm}
      on.select={blizzard.choose(value)}
    >
      view label(storm) {
        <span>{storm.title}</span>
        <Stars count={rating.stars(storm, saved.bests.best(storm)?.score else 0)}/>
      }
    </tabs.Tabs>
    <tabs.Panel id="storms" class="outlook">
      <p>{blizzard.storm.forecast}</p><BestScore/>
    </tabs.Panel>
  </section>
}

view BestScore() {
  live marks = rating.marks(blizzard.storm)

  <p class="best">
    "Stars at {@marks[0]}, {@marks[1]} and {@marks[2]}."
    if saved.bests.best(blizzard.storm) is some(best) {
      " Your best is "
      <b>"{best.score}"</b>
      ". "
      if best.rules != draft.rules {
        <button class="link" on.click={bring_back(best.rules)}>"Use those manners"</button>
      }
    }
  </p>
}

fn bring_back(rules: [Rule]) {
  if draft.borrow(rules) { toasts.show("Your best manners are back.") }
}
