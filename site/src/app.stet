import widgets/tooltips
import ./caption { Caption }
import ./editor { Editor }
import ./stage { Stage }
import ./storm_picker { StormPicker }
import ./timeline { Timeline }

view Page() {
  <main class="dark">
    <header>
      <hgroup>
        <h1>"Manners for a Huddle"</h1>
        <p>"Three hundred penguins, one set of rules. You're scored on whoever ends up coldest."</p>
      </hgroup>
    </header>
    <div id="theater" class="theater">
      <div class="window">
        <Stage/>
        <Caption/>
      </div>
      <Timeline/>
    </div>
    <div class="desk">
      <StormPicker/>
      <Editor/>
    </div>
    <tooltips.Tooltips/>
  </main>
}
