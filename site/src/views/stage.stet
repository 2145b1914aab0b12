// What's in view on the strip, shown as closely as there's room for.
import extra/zoomable/buttons { Buttons }
import ./facing_pages { FacingPages }
import ../state/desk
import ../state/lens

pub view Stage() {
  <div class="stage">
    if lens.level == :pages {
      <FacingPages spread={desk.atlas.spreads[lens.spread_index]}/>
    }
    <Buttons
      can_zoom_in={lens.can_zoom_in}
      can_zoom_out={lens.can_zoom_out}
      on.zoom={lens.zoom(value)}
    />
  </div>
}
