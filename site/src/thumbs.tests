// A player who presses a spot on the screen, whatever has come to be there.
import test_tabs { BoundingBox, BrowserTab, css, open_blank_tab }

pub data Device { width: Int, height: Int, has_touch: Bool = true }

pub const upright = Device { width: 390, height: 700 }
pub const sideways = Device { width: 844, height: 390 }
pub const desktop = Device { width: 1280, height: 800, has_touch: false }

// Each of the style sheets' layouts, in windows that are roomy, tight and too small for it.
pub const devices: List<Device> = [
  upright,
  sideways,
  desktop,
  Device { width: 412, height: 915 },
  Device { width: 375, height: 553 },
  Device { width: 320, height: 568, has_touch: false },
  Device { width: 320, height: 440 },
  Device { width: 667, height: 320, has_touch: false },
  Device { width: 568, height: 260 },
  Device { width: 700, height: 520 },
  Device { width: 820, height: 1180 },
]

// Route 42 at Haraka, with a saved delay of 70 ms.
pub fn open_on(device: Device) -> BrowserTab {
  tab = open_blank_tab()
  if device.has_touch { tab.add_touch_screen() }
  tab.resize(device.width, device.height)
  tab.set_reduced_motion(true)  // A button would otherwise shrink a little as it's pressed.
  tab.store(:local, "settings", `{"pace": "run", "extra_delay": 70}`)
  tab.visit("/?route=42")
  tab.set_frame_rate(4)
  tab
}

// Where the target is on the page, in each device's window in turn.
pub fn places_of(tab: BrowserTab, target: Str) -> List<BoundingBox> {
  var places = List<BoundingBox>()
  for device in devices {
    tab.resize(device.width, device.height)
    page = tab.bounding_box(css("#game"))
    places.append(tab.bounding_boxes(target).map(box => BoundingBox { ..box, y: box.y - page.y }))
  }

  places
}

// In pixels from the window's top left corner.
pub data Spot { x: F64, y: F64 }

pub fn spot_in(box: BoundingBox, down: F64 = 0.5) -> Spot {
  Spot { x: box.x + box.width / 2.0, y: box.y + box.height * down }
}

pub fn Device.press_at(self, tab: BrowserTab, spot: Spot) {
  page = tab.bounding_box(css("#game"))
  if @has_touch {
    tab.finger_down(css("#game"), spot.x - page.x, spot.y - page.y)
    tab.finger_up()
  } else {
    tab.point_at(css("#game"), spot.x - page.x, spot.y - page.y)
    tab.pointer_down()
    tab.pointer_up()
  }
}

pub fn Device.press(self, tab: BrowserTab, target: Str) {
  if @has_touch { tab.tap(target) } else { tab.click(target) }
}
