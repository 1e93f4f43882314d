import icons { Icon }
import widgets/tooltips
import ./blizzard
import ./manners
import ./stage { Stage }
import ./storm_picker { StormPicker }
import ./timeline { Timeline }

view Page() {
  <main class="dark">
    <header>
      <hgroup>
        <h1>"Manners for a Huddle"</h1>
        <p>"Three hundred penguins, one set of rules. You're scored on whoever ends up coldest."</p>
      </hgroup>
    </header>
    <div class="theater">
      <Stage/>
      <Timeline/>
    </div>
    <div class="desk">
      <StormPicker/>
      <button class="primary run" on.click={blizzard.run(manners.starter)}>
        <Icon name={icons.snowflake}/>
        "Run the blizzard"
      </button>
    </div>
    <tooltips.Tooltips/>
  </main>
}
