// Shares one station's antenna among its wanted passes. Times are in seconds.
import ./passes { Pass }

// A wanted pass, and the position of its row in the wanted file.
pub data Request { row: Int, pass: Pass }

pub data Decision { request: Request, skipped_for: Request? }

pub spec fn Decision.is_booked(self) -> Bool { @skipped_for is none }

// The antenna would have less than the turnaround to get from either pass to the other.
pub spec fn is_clash(a: Pass, b: Pass, turnaround: Int) -> Bool {
  a.rise < b.set + turnaround and b.rise < a.set + turnaround
}

pub spec fn outranks(a: Request, b: Request) -> Bool {
  a.row < b.row or (a.row == b.row and a.pass.rise < b.pass.rise)
}

// Returns a decision for each request, from the highest-ranking down.
pub fn book(requests: [Request], turnaround: Size) -> List<Decision> {
  claim is_permutation(result.map(decision => decision.request), requests)
  claim every i, later in result {
    every earlier in result[..i] { not outranks(later.request, earlier.request) }
  }

  // No two booked passes clash.
  claim every i, later in result {
    every earlier in result[..i] {
      if earlier.is_booked() and later.is_booked() {
        not is_clash(earlier.request.pass, later.request.pass, turnaround)
      }
    }
  }

  // A pass is skipped only for a booked one that ranks above it, and is the highest that it clashes
  // with.
  claim every i, decision in result {
    if decision.skipped_for is some(rival) {
      is_clash(rival.pass, decision.request.pass, turnaround)
        and (any earlier in result[..i] {
          earlier.is_booked() and identical(earlier.request, rival)
        })
        and every earlier in result[..i] {
          if earlier.is_booked() and outranks(earlier.request, rival) {
            not is_clash(earlier.request.pass, decision.request.pass, turnaround)
          }
        }
    }
  }

  // However many requests there are, only so many passes fit in a few days, so `booked` is short.
  var decisions = List<Decision>(), booked = List<Request>()
  ranked = requests.sorted_by(request => (request.row, request.pass.rise))
  for done, request in ranked {
    invariant identical(decisions.map(decision => decision.request), ranked[..done])
    invariant every i, later in booked {
      every earlier in booked[..i] { not outranks(later, earlier) }
    }

    invariant every other in booked {
      any decision in decisions { decision.is_booked() and identical(decision.request, other) }
    }

    invariant every decision in decisions {
      if decision.is_booked() {
        any other in booked { identical(decision.request, other) }
      }
    }

    skipped_for: Request? =
      booked.first_where(other => clashes(other.pass, request.pass, turnaround))
    if skipped_for is none { booked.push(request) }
    decisions.push(Decision { request, skipped_for })
  }

  decisions
}

fn clashes(a: Pass, b: Pass, turnaround: Size) -> Bool {
  max(a.rise, b.rise) - min(a.set, b.set) < turnaround
}
