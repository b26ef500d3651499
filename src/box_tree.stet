// Finds the few items that are near a box, among as many as a million.
import ./bounds { Rectangle }

// `box` is around every item in the tree. A tree of few items is just their list.
pub type BoxTree<T: Plain> { pub readonly box: Rectangle, contents: Contents<T> }

type Contents<T: Plain> = few(List<T>) | halves(List<BoxTree<T>>)

const items_per_leaf = 8

// It reorders the items.
pub fn BoxTree.of<T: Plain>(edit items: [T], box_of: fn(T) -> Rectangle) -> BoxTree<T> {
  var box = Rectangle.empty()
  for item in items { box = box.joined(box_of(item)) }
  if items.size <= items_per_leaf { return BoxTree { box, contents: :few(copy items) } }

  longer_side = box.size().dominant_axis()
  items.sort_by(item => box_of(item).centre().component(longer_side))
  half = items.size / 2
  halves: List<BoxTree<T>> = [
    BoxTree.of(edit items[..half], box_of),
    BoxTree.of(edit items[half..], box_of),
  ]
  BoxTree { box, contents: :halves(halves) }
}

// Visits every item whose box overlaps this one, and some that are near it.
pub fn BoxTree.each_near(self, box: Rectangle, visit: fn(T)) {
  if not @box.overlaps(box) { return }
  match @contents {
    :few(items) => for item in items { visit(item) }
    :halves(halves) => for half in halves { half.each_near(box, visit) }
  }
}
