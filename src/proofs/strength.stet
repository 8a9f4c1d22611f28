// Lemmas about means.
part of strength

spec fn scaled(means: [Mean], scale: Int) -> Int {
  means.sum(each => each.total * (scale / each.count))
}

// The means that have this count can be added up first, and scaled once.
proof fn splits_by_count(means: [Mean], count: Int, scale: Int) {
  require count >= 1
  claim scaled(means, scale)
    == means.sum(each => if each.count == count { each.total } else { 0 }) * (scale / count)
      + scaled(means.filter(each => each.count != count), scale)
}
