// The rules of SPEC.md and NOTES.md, as the claims use them. Nothing here runs. Keep it from
// calling the code that it judges, or one slip would change both.
import ./name { Name }
import ./records { Pour }

// By date, and then by time. A pour with no time is before any of its day that has one.
spec fn is_earlier(first: Pour, second: Pour) -> Bool {
  if first.date != second.date { return first.date.day_number() < second.date.day_number() }
  later = second.time else return false
  earlier = first.time else return true
  earlier.ms_since_midnight() < later.ms_since_midnight()
}

// Of two pours with the same date and time, the one that was loaded first comes first.
spec fn comes_before(pours: Map<Name, Pour>, first: Name, second: Name) -> Bool {
  pours.get(first) is some(a)
    and pours.get(second) is some(b)
    and (is_earlier(a, b) or (not is_earlier(b, a) and appears_before(pours.keys(), first, second)))
}

pub spec fn is_pouring_order(pours: Map<Name, Pour>, mix: Name, order: [Name]) -> Bool {
  (every name, pour in pours { order.has(name) == (pour.mix == mix) })
    and (every name in order { pours.has(name) })
    and every later in 0..order.size {
      every at in 0..later { comes_before(pours, order[at], order[later]) }
    }
}
