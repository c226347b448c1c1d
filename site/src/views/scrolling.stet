import page

// Scrolls a box if a part of its content is near or past an edge. The part is `fraction` of the way
// down. Unlike the browser's own way, this never scrolls the page from under someone who's reading.
pub fn keep_in_view(id: Str, fraction: F64) {
  box = page.rect("#{id}") else return
  content = page.rect("#{id} > *") else return
  target = content.height * fraction
  in_box = (content.y + target - box.y) / box.height
  if 0.1 <= in_box <= 0.9 { return }
  Window.scroll(id, 0, (target - box.height / 2.0).to_int_clamped(0, 1_000_000))
}

// The fraction of the way down its content that the middle of a box has been scrolled to.
pub fn middle_of_view(id: Str) -> F64? {
  (box, content) = (try page.rect("#{id}"), try page.rect("#{id} > *"))
  (box.y + box.height / 2.0 - content.y) / content.height
}
