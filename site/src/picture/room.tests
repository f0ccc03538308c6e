test "each layout has its own height kept for it, within 70% of the window" {
  (width, height, layout, reserved) = each(
    (901.0, 521.0, Layout.wide, 170.0),
    (900.0, 521.0, :medium, 200.0),
    (641.0, 521.0, :medium, 200.0),
    (640.0, 521.0, :stacked, 286.55),
    (390.0, 800.0, :stacked, 300.0),
    (479.0, 360.0, :stacked, 220.0),
    (479.0, 200.0, :stacked, 140.0),
    (480.0, 520.0, :sideways, 160.0),
    (1920.0, 200.0, :sideways, 140.0),
  )
  screen = Screen { width, height }
  expect usual_layout(screen) == layout and reserved_height(screen).is_near(reserved, 1e-9)
}

test "the rings give way to a card only once it outgrows its room, and take all of a hidden one's" {
  // Each is 7% short of the card, or 20 pixels if that's more.
  (card, bottom) = each(
    (Card.coming, 585.9),
    (:shown(128.0), 585.9),
    (:shown(300.0), 465.0),
    (:shown(700.0), 220.0),
    (:hidden, 744.0),
  )
  room = Room(Screen { width: 1280.0, height: 800.0 }, Overlay { card })
  expect room.top == 64.0 and room.bottom.is_near(bottom, 1e-9)
  expect room.toolbar_corner == Corner { left: 1152.0, bottom: 64.0 }
}
