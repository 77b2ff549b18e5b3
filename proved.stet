// Laws about several calls. This file is only here for its proofs, and users can't import it.

import ./weave { Precedence, Ruling }

// Reading a report to its end gives every precedence that the order breaks, once, and no other.
pub fn read_report(ruling: Ruling<Int, Int>) -> List<Precedence<Int>> {
  claim every lost: Precedence<Int> { result.has(lost) == ruling.is_overruled(lost) }
  claim every j in 0..result.size {
    every i in 0..j { result[i] != result[j] }
  }

  var losses = ruling.overruled(), report = List<Precedence<Int>>()
  while losses.next() is some(next) {
    invariant every lost: Precedence<Int> {
      ruling.is_overruled(lost) == (report.has(lost) or losses.is_pending(lost))
    }

    invariant every lost in report { not losses.is_pending(lost) }

    report.push(next)
  }

  report
}
