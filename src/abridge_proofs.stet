// Why the short tale holds together: each gap in it is a whole errand or a sentence that changes
// nothing, so it ends in the world where it began. Nothing here runs.
part of abridge

// Of the first `count` errands, the last that has this sentence and is left out, or else -1.
spec fn largest_gap(errands: [Errand], stays: [Bool], at: Int, count: Int) -> Int {
  require 0 <= count <= errands.size

  claim -1 <= result < count
  claim if result >= 0 {
    errands[result].has(at) and is_left_out(errands[result], stays)
  }

  claim every later in result + 1..count {
    not (errands[later].has(at) and is_left_out(errands[later], stays))
  }

  if count == 0 or (errands[count - 1].has(at) and is_left_out(errands[count - 1], stays)) {
    count - 1
  } else {
    largest_gap(errands, stays, at, count - 1)
  }
}

proof fn nothing_is_heard(sentences: [Sentence], stays: [Bool], from: Int, to: Int) {
  require 0 <= from <= to <= stays.size == sentences.size
  require every at in from..to { not stays[at] }

  claim heard_world(sentences, stays, to) == heard_world(sentences, stays, from)

  if from < to { nothing_is_heard(sentences, stays, from, to - 1) }
}

// The listener has everything right, except in the middle of an errand that's left out.
proof fn what_is_heard(sentences: [Sentence], errands: [Errand], stays: [Bool], count: Int) {
  require is_whole_tale(sentences) and 0 <= count <= sentences.size
  require are_nested(errands) and every errand in errands { errand.changes_nothing(sentences) }
  require skips_only_errands(sentences, errands, stays)

  claim heard_world(sentences, stays, count) == full_world(sentences, count)
    or any errand in errands {
      errand.from < count < errand.to and is_left_out(errand, stays)
    }

  decreases count

  if count > 0 {
    gap = largest_gap(errands, stays, count - 1, errands.size)
    if gap < 0 {
      what_is_heard(sentences, errands, stays, count - 1)
    } else {
      what_is_heard(sentences, errands, stays, errands[gap].from)
      nothing_is_heard(sentences, stays, errands[gap].from, count)
    }
  }
}
