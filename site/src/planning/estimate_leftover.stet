// The metal that an estimate leaves. All of it is *missed*. That makes the job *unfinished* unless
// the allowance covers it, and the part of it that no cutter on hand could clear is *unreachable*.
part of estimate

// The metal that's still there at the end.
pub fn Estimate.missed(self) -> Region {
  claim identical(
    result,
    if @steps.is_empty() { @floor } else { @steps[@steps.size - 1].access.leftover },
  )

  @steps.last()?.access.leftover else @floor
}

// What makes the job unfinished. That's all of the missed metal, unless the allowance covers it. A
// pocket that no cutter has been in is never finished, however small it is.
pub fn Estimate.unfinished(self) -> Region {
  left = @missed()
  if not @steps.is_empty() and is_allowed(left, @allowance) { Region {} } else { left }
}

// The smaller cutters that could go on to clear what the allowance lets the plan skip, largest
// first.
pub fn Estimate.skipped_cutters(self) -> List<Access> {
  claim every tool in result {
    any found in @survey { identical(tool, found) }
  }

  last = @steps.last() else return []
  var skipped = List<Access>()
  for found in @survey {
    if found.cutter.diameter >= last.access.cutter.diameter { continue }
    if leaves_least(skipped.last() else last.access, @survey) { break }
    skipped.push(found)
  }

  skipped
}

// The plan's last cutter, or else the skipped one that reaches all that can be reached.
pub fn Estimate.finest(self) -> Access? {
  if @skipped_cutters().last() is some(smallest) { smallest } else { @steps.last()?.access }
}

// The part of the missed metal that no cutter on hand could clear, whatever the allowance.
pub fn Estimate.unreachable(self) -> Region {
  // It's all of the missed metal if the plan leaves as little as any cutter would.
  claim if @steps.is_empty() { identical(result, @floor) }
  claim if @steps.last() is some(last) and is_least_left(last.access.leftover, @survey) {
    identical(result, last.access.leftover)
  }

  @finest()?.leftover else @floor
}
