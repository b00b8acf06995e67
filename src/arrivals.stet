// Numbers uploads and deletions in the order that they arrive, whichever core serves them.

// `oldest` is the number of the earliest request that was unfinished when this one arrived, which
// may be this one.
pub data Arrival { number: Int, oldest: Int }

// A request is unfinished for as long as it holds this.
pub unique type Unfinished { pub readonly arrival: Arrival } cleanup Arrivals.finish(arrival)

pub locked port Arrivals = Counter { begin, finish }

pub type Counter { last: Int = 0, unfinished: List<Int> = [] }

pub fn Counter.new() -> Counter { Counter {} }

fn Counter.begin(edit self) -> Unfinished {
  @last += 1
  @unfinished.push(@last)
  Unfinished { arrival: Arrival { number: @last, oldest: @unfinished[0] } }
}

fn Counter.finish(edit self, arrival: Arrival) { @unfinished.retain(it => it != arrival.number) }
