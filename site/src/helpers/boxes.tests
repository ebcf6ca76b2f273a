// Helpers that check where the page's parts are laid out.
import test_tabs { BoundingBox, BrowserTab, css }

pub fn is_inside(box: BoundingBox, outer: BoundingBox) -> Bool {
  outer.x <= box.x <= outer.x + outer.width - box.width
    and outer.y <= box.y <= outer.y + outer.height - box.height
}

// The boxes all lie within another, and no two of them overlap.
pub fn expect_to_fit(boxes: [BoundingBox], outer: BoundingBox) {
  for k, box in boxes {
    expect is_inside(box, outer) and not boxes[..k].any(other => other.overlaps(box))
  }
}

// The header, the cards, the story and the controls are all in the window, and clear of each other.
pub fn expect_leaves_to_fit(tab: BrowserTab) {
  expect_to_fit(tab.bounding_boxes(css(".leaf")), tab.bounding_box(css("canvas")))
}

// The smallest, some large ones, and those on each side of a change in the styles.
pub const windows_at_each_change: [(Int, Int); _] = [
  (320, 568), (320, 641), (320, 1200), (390, 664), (568, 320), (568, 568), (569, 568), (667, 331),
  (704, 512), (704, 513), (705, 513), (768, 1024), (844, 390), (1280, 620), (1920, 320),
]
