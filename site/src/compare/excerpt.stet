// Which of an account's differences are listed, when the chemist may have asked for only groups.
import ../chemistry/element { Element }
import ./account { Account, Difference, total_change }

// `listed` has positions in the account, so each line keeps its letter.
pub data Excerpt { listed: List<Size>, left_out: Size }

pub fn Excerpt.of(account: Account, only_groups: Bool) -> Excerpt {
  spec matching = account.matching
  spec differences = account.differences

  // Every line is either listed, once and in order, or counted as left out.
  claim every at in result.listed { at < differences.size }
  claim every at in 1..result.listed.size { result.listed[at - 1] < result.listed[at] }
  claim result.listed.size + result.left_out == differences.size

  // A line is left out just when the switch is on, it's of one of these kinds, and it changes no
  // count.
  claim every at, difference in differences {
    result.listed.has(at)
      != (only_groups
        and (difference.description.kind.is_only_drawing
          or difference.description.kind is :hydrogens | :charge | :bonds)
        and every element: Element { total_change(matching, difference.counted, element) == 0 })
  }

  // No group goes unlisted.
  claim every at, difference in differences {
    if difference.description.kind is :moved | :reattached | :added | :removed | :replaced {
      result.listed.has(at)
    }
  }

  // What's listed still accounts exactly for the difference in atom counts.
  claim every element: Element {
    result.listed.sum(at => total_change(matching, differences[at].counted, element))
      == matching.right.count(element) - matching.left.count(element)
  }

  var listed = List<Size>()
  for at, difference in account.differences {
    invariant every element: Element {
      listed.sum(it => total_change(matching, differences[it].counted, element))
        == differences[..at].sum(it => total_change(matching, it.counted, element))
    }

    if not only_groups or not can_be_left_out(account, difference) { listed.push(at) }
  }

  Excerpt { listed, left_out: account.differences.size - listed.size }
}

// The sum needs a line that changes a count, as a reduced dye's hydrogens do.
fn can_be_left_out(account: Account, difference: Difference) -> Bool {
  not difference.description.kind.is_about_groups
    and Element.all.all(element => account.change(difference, element) == 0)
}
