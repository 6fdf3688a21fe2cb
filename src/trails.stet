// Remembers which changes a figure has gone through. The number of paths can double at each sale,
// and many figures take the same ones, so trails are links in one graph and each link is kept once.

// A change's place in the order of effect, among those that a query replays.
pub type StepNumber = Int

// The position of a trail's last link.
pub type Trail = Int

// The trail of a figure that's still with the entity that reported it.
pub const unmoved: Trail = 0

type Link = start | through(Trail, StepNumber) | join(Trail, Trail)

pub type Trails { links: Map<Link, ()> }

pub fn Trails.new() -> Trails { Trails { links: Map.of_pairs([(Link.start, ())]) } }

pub fn Trails.extend(edit self, trail: Trail, step: StepNumber) -> Trail {
  @links.position_or_insert(:through(trail, step), ())
}

// The trail of a figure that came by both of these.
pub fn Trails.join(edit self, first: Trail, second: Trail) -> Trail {
  if first == second { first } else { @links.position_or_insert(:join(first, second), ()) }
}

// The steps on any of these trails, each once and in order.
pub fn Trails.steps(self, trails: Set<Trail>) -> List<StepNumber> {
  var steps = Set<StepNumber>(), seen = Set<Trail>(), waiting = trails.keys()
  while waiting.pop() is some(trail) {
    if seen.has(trail) { continue }
    seen.add(trail)
    match @links.key_at(trail) {
      :start => {}
      :through(earlier, step) => {
        steps.add(step)
        waiting.push(earlier)
      }
      :join(first, second) => waiting.extend([first, second])
    }
  }

  steps.keys().sorted()
}
