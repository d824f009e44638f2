// Numbers for new paddlers, sessions and pieces.

// This is one more than the largest, unless a copy that was edited by hand leaves no room for that.
pub fn unused_id(taken: [Int]) -> Int {
  claim not taken.has(result)

  var id = (taken.max() else 0).checked_add(1) else 1
  while taken.has(id) { id += 1 }
  id
}
