import ./helpers/playing { laptop_world_at, press_keys }

test "P fills the plain in five presses, and the story says when there's little room or none" {
  var world = laptop_world_at(each(0, 1, 2))
  grove = "A grove springs up, sweet and unsuspecting."
  one_tree = "One tree springs up, which is all that there's room for."
  full = "The plain has all the trees that it can hold."
  for told in [(18, grove), (21, grove), (22, one_tree), (25, grove), (26, one_tree), (26, full)] {
    press_keys(edit world, "p")
    expect world.savanna.woodland.trees.size == told.0 and world.story.line == told.1
  }
}
