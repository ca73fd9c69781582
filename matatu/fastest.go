package matatu

import "slices"

// A way is the fastest known way to a stop.
type way struct {
	minutes int
	steps   []Step
}

// ways has nil for a stop that hasn't been reached.
type ways []*way

// improve keeps the way that adds a step to another, if it's the fastest so far.
func (w ways) improve(from *way, step Step, minutes int) bool {
	minutes += from.minutes
	if known := w[step.To]; known != nil && known.minutes <= minutes {
		return false
	}
	w[step.To] = &way{minutes, append(slices.Clone(from.steps), step)}
	return true
}

// Fastest finds the steps of the fastest trip with at most maxRides rides, and reports whether
// there is one. It keeps only the fastest way to each stop, and never looks at a fare.
func (n *Network) Fastest(from, to Stop, maxRides int) ([]Step, bool) {
	if !n.has(from) || !n.has(to) {
		return nil, false
	}
	best := make(ways, len(n.Stops))
	best[from] = &way{}
	n.walkOn(best)

	// The fastest trip never returns to a stop, so it has fewer rides than there are stops.
	for range min(maxRides, len(n.Stops)) {
		for stop, before := range slices.Clone(best) {
			if before == nil {
				continue
			}
			for _, ride := range n.RidesFrom(Stop(stop)) {
				best.improve(before, Step{Route: ride.Route, To: ride.To}, ride.Wait+ride.Minutes)
			}
		}
		n.walkOn(best)
	}

	if best[to] == nil {
		return nil, false
	}
	return best[to].steps, true
}

// walkOn follows paths until none makes a way faster.
func (n *Network) walkOn(best ways) {
	for improved := true; improved; {
		improved = false
		for stop, before := range best {
			if before == nil {
				continue
			}
			for _, walk := range n.WalksFrom(Stop(stop)) {
				if best.improve(before, Step{Route: OnFoot, To: walk.To}, walk.Minutes) {
					improved = true
				}
			}
		}
	}
}
