// An errand is a passage in which a trouble strikes, together with the next, which puts it right.
import ./sentence { Sentence }
import ./shape { Shape }
import ./tale { Tale }
import ./world { World }

// The errand is `from..to` among the sentences that show.
pub data Errand { from: Int, to: Int }

pub spec fn Errand.has(self, at: Int) -> Bool { @from <= at < @to }

// Whatever it held up goes on just as if it had never happened.
pub spec fn Errand.changes_nothing(self, sentences: [Sentence]) -> Bool {
  0 <= @from < @to < sentences.size and sentences[@from].before == sentences[@to].before
}

// Each is either over before a later one begins, or inside it.
pub spec fn are_nested(errands: [Errand]) -> Bool {
  every later in 0..errands.size {
    every earlier in 0..later {
      errands[earlier].to <= errands[later].from
        or (errands[later].from <= errands[earlier].from
          and errands[earlier].to <= errands[later].to)
    }
  }
}

pub fn errands_in(tale: Tale) -> List<Errand> {
  claim are_nested(result)
  claim every errand in result { errand.changes_nothing(tale.sentences()) }

  var errands = List<Errand>()
  _ = find_errands(edit errands, tale.whole, tale.shape, 0)
  errands
}

// Adds those of a passage that begins at `from`, and returns where the next one begins.
fn find_errands(edit errands: List<Errand>, top: Sentence, shape: Shape, from: Int) -> Int {
  proved require are_nested(errands) and every errand in errands { errand.to <= from }

  claim result == from + shape.showing().size
  claim are_nested(errands)
  claim errands.size >= old errands.size and errands[..old errands.size] == old errands
  claim world_at(top, shape, 0) == top.before
  claim every at in old errands.size..errands.size {
    from <= errands[at].from < errands[at].to < result
      and world_at(top, shape, errands[at].from - from)
        == world_at(top, shape, errands[at].to - from)
  }

  :unfolded((first, second, third)) = shape else return from + 1
  parts = top.parts()
  proof parts_keep_their_worlds(top, shape)
  middle = find_errands(edit errands, parts.0, first, from)
  to = find_errands(edit errands, parts.1, second, middle)
  if parts.0.event is :step(:meet(_)) { errands.push(Errand { from, to }) }
  find_errands(edit errands, parts.2, third, to)
}

// What's true before one of the sentences that show in a passage.
spec fn world_at(top: Sentence, shape: Shape, at: Int) -> World? {
  top.at(try shape.showing().get(at))?.before
}

proof fn parts_keep_their_worlds(top: Sentence, shape: Shape) {
  require shape is not :folded

  claim every at in 0..shape.showing().size {
    one = shape.part(:first).showing().size
    two = shape.part(:second).showing().size
    world_at(top, shape, at)
      == if at < one {
        world_at(top.part(:first), shape.part(:first), at)
      } else if at < one + two {
        world_at(top.part(:second), shape.part(:second), at - one)
      } else {
        world_at(top.part(:third), shape.part(:third), at - one - two)
      }
  }
}
