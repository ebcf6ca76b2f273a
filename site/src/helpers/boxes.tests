// Helpers that check where the page's parts are laid out.
import test_tabs { BoundingBox, BrowserTab, css }

pub fn is_inside(box: BoundingBox, outer: BoundingBox) -> Bool {
  outer.x <= box.x <= outer.x + outer.width - box.width
    and outer.y <= box.y <= outer.y + outer.height - box.height
}

// The boxes all lie within another, and no two of them overlap.
pub fn expect_to_fit(boxes: [BoundingBox], outer: BoundingBox) {
  for k, box in boxes {
    expect is_inside(box, outer) and not boxes[..k].any(other => other.overlaps(box))
  }
}

// The header, the cards, the story and the controls are all in the window, and clear of each other.
pub fn expect_leaves_to_fit(tab: BrowserTab) {
  expect_to_fit(tab.bounding_boxes(css(".leaf")), tab.bounding_box(css("canvas")))
}
