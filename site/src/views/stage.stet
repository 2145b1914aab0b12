// What's in view on the strip, shown as closely as there's room for.
import extra/zoomable/buttons { Buttons }
import ./close_up { CloseUp }
import ./contact_sheet { ContactSheet }
import ./facing_pages { FacingPages }
import ../state/desk
import ../state/lens
import ../state/window

// The stage's width divided by its height. It's only used to choose how many spreads go in a row,
// so an estimate from the window will do.
live shape = (1.1 * F64(window.size.0) / F64(max(window.size.1, 1))).clamp(1.0, 2.6)

pub view Stage() {
  <div class="stage">
    match lens.level {
      :book | :chapter => <ContactSheet shape={@shape}/>
      :pages => <FacingPages spread={desk.atlas.spreads[lens.spread_index]}/>
      :gaps => <CloseUp/>
    }
    if lens.level is :book | :chapter {
      <p class="hint">"Scroll or pinch on the strip to zoom, or click any spread to read it."</p>
    }
    <Buttons
      can_zoom_in={lens.can_zoom_in}
      can_zoom_out={lens.can_zoom_out}
      on.zoom={lens.zoom(value)}
    />
  </div>
}
