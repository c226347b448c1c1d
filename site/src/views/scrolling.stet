import page

// Scrolls a box if a part of its content is near or past an edge. The part runs between two
// fractions of the way down, and if it's too tall for the box, its foot is shown. Unlike the
// browser's own way, this never scrolls the page from under someone who's reading.
pub fn keep_in_view(id: Str, from: F64, to: F64) {
  box = page.rect("#{id}") else return
  content = page.rect("#{id} > *") else return
  bottom = content.height * to
  top = max(content.height * from, bottom - box.height)
  scrolled = box.y - content.y
  (above, below) = (top - scrolled, scrolled + box.height - bottom)
  if min(above, below) >= box.height / 10.0 { return }
  Window.scroll(id, 0, ((top + bottom - box.height) / 2.0).to_int_clamped(0, 1_000_000))
}

// The fraction of the way down its content that the middle of a box has been scrolled to.
pub fn middle_of_view(id: Str) -> F64? {
  (box, content) = (try page.rect("#{id}"), try page.rect("#{id} > *"))
  (box.y + box.height / 2.0 - content.y) / content.height
}
