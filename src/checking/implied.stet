// Finds the extremes that a format's main limits imply, as `K <= N <= 100` does `K <= 100`.
import ./layout
import ./plan { ExtremeKind, Field }
import ./syntax { Relation }

// A side of a limit that's a value's bare name, the `len` of a word's, or a fixed number.
pub type Term = value(Field) | fixed(i128)

// It says that `low + gap <= high`.
pub data Link { low: Term, high: Term, gap: Int }

pub fn link(left: Term, relation: Relation, right: Term) -> Link? {
  match relation {
    :at_most => Link { low: left, high: right, gap: 0 }
    :less => Link { low: left, high: right, gap: 1 }
    :at_least => Link { low: right, high: left, gap: 0 }
    :greater => Link { low: right, high: left, gap: 1 }
    :equal | :unequal => none
  }
}

pub data Implied { of: Field, kind: ExtremeKind, number: i128 }

// Stored verdicts rely on this order: values as the links first name them, and each one's minimum
// before its maximum.
pub fn find_extremes(links: [Link], slot_count: Size) -> List<Implied> {
  minimums = implied_numbers(links, :minimum, slot_count)
  maximums = implied_numbers(links, :maximum, slot_count)
  var found = List<Implied>(), seen = Set<layout.Point>()
  for term in links.flat_map(it => [it.low, it.high]) {
    :value(of) = term else continue
    if not seen.add(of.point) { continue }
    if minimums[of.point] is some(number) { found.push(Implied { of, kind: :minimum, number }) }
    if maximums[of.point] is some(number) { found.push(Implied { of, kind: :maximum, number }) }
  }

  found
}

// Each point's tightest bound, unless one of the limits gives that directly.
fn implied_numbers(links: [Link], kind: ExtremeKind, slot_count: Size) -> List<i128?> {
  direct = links.filter(it => it.low is :fixed(_) or it.high is :fixed(_))
  (written, best) = (tightest(direct, kind, slot_count), tightest(links, kind, slot_count))
  List.filled_by(slot_count, point => {
    if best[point] is :at(number) and best[point] != written[point] { number } else { none }
  })
}

// A bound is `endless` if a circle such as `A < B < A` tightens it for ever, or it passes 128 bits.
type Bound = open | at(i128) | endless

// This is Bellman and Ford's search for shortest paths. No chain is longer than all of the links,
// so a bound that still tightens after that many rounds is fed by a circle.
fn tightest(links: [Link], kind: ExtremeKind, slot_count: Size) -> List<Bound> {
  var bounds = List.filled(slot_count, Bound.open), rounds = 0, is_settled = false
  while not is_settled {
    is_settled = true
    for it in links {
      (inner, outer) = if kind is :maximum { (it.low, it.high) } else { (it.high, it.low) }
      :value(Field { point, .. }) = inner else continue
      offered = bound_on(outer, bounds).tightened(it.gap, kind)
      if offered.is_tighter_than(bounds[point], kind) {
        bounds[point] = if rounds < links.size { offered } else { :endless }
        is_settled = false
      }
    }

    rounds += 1
  }

  bounds
}

fn bound_on(term: Term, bounds: [Bound]) -> Bound {
  match term {
    :value(field) => bounds[field.point]
    :fixed(number) => :at(number)
  }
}

fn Bound.tightened(self, gap: Int, kind: ExtremeKind) -> Bound {
  :at(number) = self else return self
  :at(number.checked_add(if kind is :maximum { -gap } else { gap }) else return :endless)
}

fn Bound.is_tighter_than(self, other: Bound, kind: ExtremeKind) -> Bool {
  match (self, other) {
    (:at(a), :at(b)) => if kind is :maximum { a < b } else { a > b }
    (:open, _) | (_, :endless) => false
    else => true
  }
}
