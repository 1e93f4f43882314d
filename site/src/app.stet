import widgets/toasts
import widgets/tooltips
import ./biography { Biography }
import ./blizzard
import ./caption { Caption }
import ./clearing
import ./editor { Editor }
import ./guide { FieldNote, GuideButton }
import ./roll_call { RollCall }
import ./sharing { ShareButton }
import ./stage { Stage }
import ./storm_picker { StormPicker }
import ./timeline { Timeline }
import ./tries { NotebookButton, Tries }
import ./verdict { Verdict }

with sharing.Copier = sharing.BrowserCopier {}

view Page() {
  task place_notices { await clearing.keep_notices_clear() }

  <main class="dark">
    <header class="keep-clear">
      <hgroup>
        <h1>"Manners for a Huddle"</h1>
        <p>"Three hundred penguins, one set of rules. You're scored on whoever ends up coldest."</p>
      </hgroup>
      <NotebookButton/>
      <GuideButton/>
      <ShareButton/>
    </header>
    <div id="theater" class="theater" tabindex="-1">
      <div class="window">
        <Stage/>
        if not blizzard.is_dawn { <Caption/> }
        <div role="status">
          if blizzard.is_dawn and blizzard.shown is some(shown) { <Verdict night={shown}/> }
        </div>
      </div>
      <Timeline/>
    </div>
    <div class="desk">
      <StormPicker/>
      <Editor/>
      <FieldNote/>
    </div>
    if blizzard.has_ended and blizzard.shown is some(shown) and blizzard.followed is some(bird) {
      <article class="report">
        <RollCall night={shown} followed={bird}/>
        <Biography night={shown} bird={bird}/>
      </article>
    }
    <Tries/>
    <toasts.ToastList/>
    <tooltips.Tooltips/>
  </main>
}
