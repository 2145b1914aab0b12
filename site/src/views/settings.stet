// The house's standards, and how a text is set. Each is in a popover, so that the strip can be seen
// to change.
import icons { Icon }
import widgets/menus
import ../rules/findings { Standards }
import ../setting/composer { Composer }
import ../state/desk
import ../state/opening

pub view StandardsMenu() {
  <menus.Popover class="ghost small" popup_label="House standards">
    view label() {
      <Icon name={icons.sliders_horizontal}/><span class="button-words">"Standards"</span>
    }
    <StandardsForm/>
  </menus.Popover>
}

view StandardsForm() {
  var draft = desk.standards

  <div
    class="stack"
    role="presentation"
    on.keydown={keep_arrows(event)}
    on.change={desk.set_standards(@draft)}
  >
    <label>
      <span>"A line is loose above " <b>"{@draft.loose_above}%"</b></span>
      <input
        type="range"
        aria-label="Loose above"
        min="120"
        max="400"
        step="5"
        value={edit @draft.loose_above}
      />
      <small>"Its average space, against a normal one."</small>
    </label>
    <label>
      <span>"A stack is " <b>"{@draft.stack_lines} hyphens"</b> " or more"</span>
      <input
        type="range"
        aria-label="Hyphens in a stack"
        min="2"
        max="6"
        value={edit @draft.stack_lines}
      />
    </label>
    <label>
      <span>"A river is " <b>"{@draft.river_lines} lines"</b> " or more"</span>
      <input
        type="range"
        aria-label="Lines in a river"
        min="3"
        max="8"
        value={edit @draft.river_lines}
      />
    </label>
    <button
      class="small"
      disabled={@draft == Standards {}}
      on.click={
        @draft = Standards {}
        desk.set_standards(@draft)
      }
    >
      "Use the usual standards"
    </button>
  </div>
}

pub view TypesettingMenu() {
  <menus.Popover class="ghost small" popup_label="How the text is set">
    view label() {
      <Icon name={icons.pilcrow}/><span class="button-words">"Typesetting"</span>
    }
    <DesignForm/>
  </menus.Popover>
}

view DesignForm() {
  var draft = desk.design

  <div
    class="stack"
    role="presentation"
    on.keydown={keep_arrows(event)}
    on.change={opening.redesign(@draft)}
  >
    <label>
      "Choose line breaks"
      <select value={edit @draft.composer}>
        for composer in Composer.all { <option value={composer.name}>{composer.label}</option> }
      </select>
    </label>
    <label>
      <span>"Lines are " <b>"{@draft.measure} ems"</b> " wide"</span>
      <input type="range" aria-label="Measure" min="16" max="36" value={edit @draft.measure}/>
    </label>
    <label>
      <span>"A page has " <b>"{@draft.lines_per_page} lines"</b></span>
      <input
        type="range"
        aria-label="Lines on a page"
        min="20"
        max="48"
        value={edit @draft.lines_per_page}
      />
    </label>
    <label>
      <input type="checkbox" role="switch" checked={edit @draft.hyphenates}/>"Hyphenate"
    </label>
  </div>
}

// The arrows move a slider here, and mustn't turn the pages instead.
fn keep_arrows(key: KeyEvent) {
  if key.key.starts_with("Arrow") { key.stop_propagation() }
}
