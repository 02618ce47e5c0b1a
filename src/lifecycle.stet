// All that the ranges allow, as the states that a nest can be in and its moves from day to day.
//
// A history is a path through the states. They have ages in place of dates, so the same few
// thousand serve for every day, and finding the cheapest path takes as long however many entries
// are wrong. It gives only the score of the best history, and isn't proved to.
import ./history { agrees, dawn, forever }
import ./notes { Visit }
import ./ranges { Ranges }
import ./score { Score }

// A path's cost is its score packed into one number, which is quicker to add and compare. These are
// the units. A nest has at most two clutches of 255 eggs, so lesser costs never add up to a greater
// one.
const per_setback = 1
const per_replacement = 1 << 10
const per_correction = 1 << 12
const unreachable = 1 << 60

fn unpacked(cost: Int) -> Score {
  Score {
    contradictions: cost / per_correction,
    replacements: cost % per_correction / per_replacement,
    setbacks: cost % per_replacement / per_setback,
  }
}

// States

// Ages are in days. An overdue egg can no longer hatch.
type Life = egg(age: Int) | overdue | chick(age: Int)

// A clutch may only be replaced once it's been seen, and not if it's the nest's last.
type Standing = unseen | seen | last

// `to_lay` is how many more eggs it may have.
data Brood { lives: List<Life>, standing: Standing, to_lay: Int = 0, since_laying: Int = 0 }

type State =
  | unused
  | nesting(Brood)
  | waiting(since_loss: Int, is_seen_empty: Bool)  // For a replacement.

data Outcome { state: State, cost: Int = 0 }

fn new_clutch(standing: Standing, ranges: Ranges) -> State {
  :nesting(Brood { lives: [:egg(0)], standing, to_lay: ranges.clutch - 1 })
}

// This leaves out the start of the first clutch, which depends on the date.
fn State.next_day(self, ranges: Ranges) -> List<Outcome> {
  match self {
    :unused => [Outcome { state: :unused }]
    :nesting(brood) => brood.next_day(ranges)
    :waiting(since_loss, is_seen_empty) => {
      relaying = ranges.relaying else panic("without `relaying`, every clutch is the last")
      var outcomes = List<Outcome>()
      if since_loss + 1 < relaying.most {
        outcomes.push(Outcome { state: :waiting(since_loss + 1, is_seen_empty) })
      }

      if since_loss + 1 >= relaying.least and is_seen_empty {
        outcomes.push(Outcome { state: new_clutch(:last, ranges), cost: per_replacement })
      }

      outcomes
    }
  }
}

fn Brood.next_day(self, ranges: Ranges) -> List<Outcome> {
  since_laying = @since_laying + 1
  var outcomes = List<Outcome>()
  for change in changes(@lives, ranges) {
    cost = change.setbacks * per_setback
    older = Brood { lives: change.lives, standing: if change.has_left { :last } else { @standing } }
    if @to_lay > 0 and since_laying < ranges.laying.most {
      still_laying = Brood { ..older, to_lay: @to_lay, since_laying }
      outcomes.push(Outcome { state: :nesting(still_laying), cost })
    } else {
      outcomes.push(Outcome { state: :nesting(older), cost })
    }

    if @to_lay > 0 and since_laying >= ranges.laying.least {
      larger = Brood { ..older, lives: older.lives + [Life.egg(0)], to_lay: @to_lay - 1 }
      outcomes.push(Outcome { state: :nesting(larger), cost })
    }

    if older.standing == :seen and older.lives.is_empty() and not @lives.is_empty() {
      outcomes.push(Outcome { state: :waiting(0, false), cost })
    }
  }

  outcomes
}

// One way that some lives can turn out a day later.
data Change { lives: List<Life> = [], setbacks: Int = 0, has_left: Bool = false }

fn changes(lives: [Life], ranges: Ranges) -> List<Change> {
  youngest = lives.last() else return [Change {}]
  changes(lives[..lives.size - 1], ranges).flat_map(others => {
    youngest.changes(ranges).map(own => Change {
      lives: others.lives + own.lives,
      setbacks: others.setbacks + own.setbacks,
      has_left: others.has_left or own.has_left,
    })
  })
}

fn Life.changes(self, ranges: Ranges) -> List<Change> {
  lost = Change { setbacks: 1 }
  left = Change { has_left: true }
  hatched = becomes(:chick(0))
  match self {
    :egg(age) if age + 1 < ranges.incubation.least => [lost, becomes(:egg(age + 1))]
    :egg(age) if age + 1 < ranges.incubation.most => [lost, hatched, becomes(:egg(age + 1))]
    :egg(_) => [lost, hatched, Change { lives: [:overdue], setbacks: 1 }]
    :overdue => [Change {}, becomes(:overdue)]  // Its setback has been counted.
    :chick(age) if age + 1 < ranges.leaving.least => [lost, becomes(:chick(age + 1))]
    :chick(age) if age + 1 < ranges.leaving.most => [left, becomes(:chick(age + 1))]
    :chick(_) => [left]
  }
}

fn becomes(life: Life) -> Change { Change { lives: [life] } }

// What the state becomes on a day with an entry that fits it, and isn't a blank view.
fn State.witnessed(self) -> State {
  match self {
    :nesting(brood) if brood.standing == :unseen and not brood.lives.is_empty() =>
      :nesting(Brood { ..brood, standing: :seen })
    :waiting(since_loss, _) => :waiting(since_loss, true)
    else => self
  }
}

data Contents { eggs: Int, chicks: Int }

fn State.contents(self) -> Contents {
  :nesting(brood) = self else return Contents { eggs: 0, chicks: 0 }
  chicks = brood.lives.count(life => life is :chick(_))
  Contents { eggs: brood.lives.size - chicks, chicks }
}

// Listing the states

// From here on, a state is known by its position in `nodes`, and its contents by theirs.
data Node { contents: u32, witnessed: u32 }
data Move { from: u32, to: u32, cost: u16 }

const unused = 0
const just_begun = 1

// The first egg may be laid on the days after `opens`, up to and including `closes`.
pub type Lifecycle {
  nodes: List<Node>,
  moves: List<Move>,
  contents: List<Contents>,
  opens: Int,
  closes: Int,
}

// Returns none if there are more moves than this, as there may be with wide ranges or many eggs.
pub fn Lifecycle.of(ranges: Ranges, max_moves: Int) -> Lifecycle? {
  var states = Numbering<State> {}, contents = Numbering<Contents> {}
  _ = states.number(:unused)
  _ = states.number(new_clutch(if ranges.relaying is none { :last } else { :unseen }, ranges))

  var nodes = List<Node>(), moves = List<Move>()
  while nodes.size < states.items.size {
    state = copy states.items[nodes.size]
    for outcome in state.next_day(ranges) {
      to = states.number(outcome.state)
      moves.push(Move { from: u32(nodes.size), to, cost: u16(outcome.cost) })
    }

    if moves.size > max_moves { return none }
    witnessed = states.number(state.witnessed())
    nodes.push(Node { contents: contents.number(state.contents()), witnessed })
  }

  Lifecycle {
    nodes,
    moves,
    contents: contents.items,
    opens: ranges.first_egg.map(first_egg => first_egg.first - 1) else dawn,
    closes: ranges.first_egg.map(first_egg => Int(first_egg.last)) else forever,
  }
}

// Numbers the items in the order that they first come up.
type Numbering<T: Key + Copy> { items: List<T> = [], numbers: Map<T, u32> = Map() }

fn Numbering.number(edit self, item: T) -> u32 {
  from item

  if @numbers.get(item) is some(number) { return number }
  number = u32(@items.size)
  @numbers[item] = number
  @items.push(item)
  number
}

// Finding the cheapest path

// A cost for each state. Going forward, it's that of the cheapest path that gets there. Going
// backward, it's that of the cheapest one from there to the end of the notes.
pub type Costs { by_state: List<Int> }

pub fn Lifecycle.at_dawn(self) -> Costs {
  var by_state = List.filled(@nodes.size, unreachable)
  by_state[unused] = 0
  Costs { by_state }
}

pub fn Lifecycle.at_end(self) -> Costs { Costs { by_state: List.filled(@nodes.size, 0) } }

// Joins the paths up to some moment with those that go on from it, and scores the cheapest.
pub fn Costs.cheapest_with(self, rest: Costs) -> Score {
  var least = unreachable
  for state, cost in @by_state { least = min(least, cost + rest.by_state[state]) }
  unpacked(least)
}

pub fn Costs.or_cheaper(self, other: Costs) -> Costs {
  Costs { by_state: List.filled_by(@by_state.size, at => min(@by_state[at], other.by_state[at])) }
}

data Period { days: Int, may_begin: Bool }

// Divides the days after `from`, up to and including `to`, by whether the first egg may be laid.
fn Lifecycle.periods(self, from: Int, to: Int) -> [Period; 3] {
  (opens, closes) = (@opens.clamp(from, to), @closes.clamp(from, to))
  [
    Period { days: opens - from, may_begin: false },
    Period { days: closes - opens, may_begin: true },
    Period { days: to - closes, may_begin: false },
  ]
}

// Carries the costs forward from one day to a later one. They stop changing once a whole history
// has had time to pass, so a gap of years takes no longer than that.
pub fn Lifecycle.after_days(self, take costs: Costs, from: Int, to: Int) -> Costs {
  var now = take costs.by_state
  for period in @periods(from, to) {
    for _ in 0..period.days {
      var next = List.filled(now.size, unreachable)
      for move in @moves {
        next[move.to] = min(next[move.to], now[move.from] + move.cost)
      }

      if period.may_begin { next[just_begun] = min(next[just_begun], now[unused]) }
      if next == now { break }
      now = next
    }
  }

  Costs { by_state: now }
}

// Carries the costs backward over the same days.
pub fn Lifecycle.before_days(self, take costs: Costs, from: Int, to: Int) -> Costs {
  var now = take costs.by_state
  for period in reverse @periods(from, to) {
    for _ in 0..period.days {
      var next = List.filled(now.size, unreachable)
      for move in @moves {
        next[move.from] = min(next[move.from], now[move.to] + move.cost)
      }

      if period.may_begin { next[unused] = min(next[unused], now[just_begun]) }
      if next == now { break }
      now = next
    }
  }

  Costs { by_state: now }
}

// What one day's entries make of a nest with certain contents.
data Verdict { cost: Int, is_witnessed: Bool }

fn Lifecycle.verdicts(self, entries: [Visit]) -> List<Verdict> {
  @contents.map(held => Verdict {
    cost: entries.count(entry => not agrees(entry, held.eggs, held.chicks)) * per_correction,
    is_witnessed: entries.any(
      entry => agrees(entry, held.eggs, held.chicks) and not entry.is_blank()
    ),
  })
}

// Carries the costs forward over one day's entries.
pub fn Lifecycle.after_entries(self, costs: Costs, entries: [Visit]) -> Costs {
  verdicts = @verdicts(entries)
  var by_state = List.filled(@nodes.size, unreachable)
  for from, node in @nodes {
    verdict = verdicts[node.contents]
    to = if verdict.is_witnessed { Int(node.witnessed) } else { from }
    by_state[to] = min(by_state[to], costs.by_state[from] + verdict.cost)
  }

  Costs { by_state }
}

// Carries the costs backward over them.
pub fn Lifecycle.before_entries(self, costs: Costs, entries: [Visit]) -> Costs {
  verdicts = @verdicts(entries)
  by_state = List.filled_by(@nodes.size, from => {
    verdict = verdicts[@nodes[from].contents]
    to = if verdict.is_witnessed { Int(@nodes[from].witnessed) } else { from }
    costs.by_state[to] + verdict.cost
  })

  Costs { by_state }
}
