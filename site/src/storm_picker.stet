import widgets/tabs
import ./blizzard
import ./storms { Storm }

pub view StormPicker() {
  <section>
    <h2>"Choose a storm"</h2>
    <tabs.Tabs
      id="storms"
      class="storms"
      aria-label="Storms"
      items={Storm.all}
      selected={blizzard.storm}
      on.select={blizzard.choose(value)}
    >
      view label(storm) { <span>{storm.title}</span> }
    </tabs.Tabs>
    <tabs.Panel id="storms" class="outlook"><p>{blizzard.storm.forecast}</p></tabs.Panel>
  </section>
}
