// The room that the last view has for its rings, below the toolbar and above the result card. All
// sizes are in CSS pixels.
import ./camera { Screen }
import ./gates { badge_reach }

// The card never takes more than this share of the window's height, and scrolls instead.
// result.css is given the share from here.
pub const most_card_share = 0.7

// These are the card's layouts, which result.css has under the same names.
pub type Layout = wide | medium | stacked | sideways

// The style sheet's limits are in em. These are the same limits at the usual font size of 16.
pub fn usual_layout(screen: Screen) -> Layout {
  if screen.width >= 480.0 and screen.height <= 520.0 { return :sideways }
  if screen.width <= 640.0 { return :stacked }
  if screen.width <= 900.0 { :medium } else { :wide }
}

// The foot of the screen that's kept for the card. The camera sets off before there's a card to
// measure, so this holds any ending's words at the usual font size, and the view doesn't jump when
// they appear.
pub fn reserved_height(screen: Screen) -> F64 {
  wanted = match usual_layout(screen) {
    :wide => 170.0
    :medium => 200.0
    :stacked => (0.55 * screen.height).clamp(220.0, 300.0)
    :sideways => 160.0
  }

  min(wanted, most_card_share * screen.height)
}

// `reach` is measured from the foot of the screen to the card's top.
pub type Card = coming | shown(reach: F64) | hidden

// Larger text can make the card outgrow what was kept for it, which only measuring it can tell.
fn Card.height_taken(self, screen: Screen) -> F64 {
  match self {
    :coming => reserved_height(screen)
    :shown(reach) => max(reserved_height(screen), min(reach, most_card_share * screen.height))
    :hidden => 0.0
  }
}

// What the page has over the canvas. The default is for the usual font size.
pub data Overlay { toolbar_bottom: F64 = 54.0, card: Card = :coming }

// The rings have to be between `top` and `bottom`. A gate's badge stands out from its buoy and may
// be beyond those, so it also has to be out of the toolbar's corner.
pub data Room { top: F64, bottom: F64, toolbar_corner: Corner }

// The top right corner of the screen, as far as these two edges.
pub data Corner { left: F64, bottom: F64 }

pub fn Room.new(screen: Screen, overlay: Overlay) -> Room {
  above_card = screen.height - overlay.card.height_taken(screen)

  // In a tiny window, the toolbar and the gap above the card each get only a share of what's left.
  top = max(0.08 * screen.height, min(overlay.toolbar_bottom + 2.0, 0.6 * above_card))
  bottom = above_card - max(0.07 * above_card, min(badge_reach, 0.2 * above_card))
  Room { top, bottom, toolbar_corner: toolbar_corner(screen, top, bottom) }
}

// The toolbar is a row of this many round buttons.
const toolbar_buttons = 2.0

// Each button is allowed a square that fills the margin above the rings. Where the rings' room is
// too thin for a badge, the corner is cut short, or no camera would do.
fn toolbar_corner(screen: Screen, rings_top: F64, rings_bottom: F64) -> Corner {
  Corner {
    left: screen.width - toolbar_buttons * rings_top,
    bottom: min(rings_top, rings_bottom - badge_reach - 1.0),
  }
}
