// The rules, as a player needs them.
import widgets/dialog
import widgets/shortcuts
import ./keys

pub view Help(on.close) {
  <dialog.Dialog class="help" aria-label="How to play" on.close={on.close()}>
    <h2 tabindex="-1" autofocus>"How to play"</h2>
    <p>
      <b>"Dig."</b>
      " Each tap turns the crew, and it turns by itself at the mountain's edge. Every hairpin sends stones downhill, and two that stop on the same step bury it."
    </p>
    <p>
      <b>"Watch."</b>
      " A hundred hikers come, and each weighs distance against steepness in their own way. They cut a corner only if it's clearly the easier way for them. Rain turns their tracks into gullies, which wash out the trail below."
    </p>
    <p>
      <b>"Score."</b>
      " A step is still in use if it isn't buried or washed out, and most of September's hikers walked on it."
    </p>
    <p>
      <b>"Rework."</b>
      " The report shows what each bend cost. Pick one and dig it again: the trail below it is kept, and you can go back to the old trail if the new one is worse."
    </p>
    <shortcuts.Sheet commands={keys.listed}/>
    <button class="primary" on.click={on.close()}>"Got it"</button>
  </dialog.Dialog>
}
