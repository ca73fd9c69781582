package matatu

import "fmt"

// OnFoot is the Route of a step that's walked.
const OnFoot = ""

// A Step is what a traveler chooses to do next.
type Step struct {
	Route string
	To    Stop
	Pause int // minutes spent at the stop first, on top of any typical wait
}

// A Leg is a step with its time and price.
type Leg struct {
	Step
	Wait   int // the typical wait
	Moving int // minutes on board or on foot
	Fare   int
}

func (l Leg) minutes() int { return l.Pause + l.Wait + l.Moving }

// A Trip is a list of legs, with their totals.
type Trip struct {
	Legs    []Leg
	Minutes int
	Fare    int
}

// Price works out the time and the fare of each step, and fails if one can't be taken.
func (n *Network) Price(from Stop, depart int, steps []Step) (Trip, error) {
	if !n.has(from) {
		return Trip{}, fmt.Errorf("there's no stop %d", from)
	}
	var trip Trip
	for i, step := range steps {
		leg, ok := n.leg(from, depart+trip.Minutes, step)
		if !ok {
			return Trip{}, fmt.Errorf("step %d can't be taken from %s", i+1, n.Stops[from])
		}
		trip.Legs = append(trip.Legs, leg)
		trip.Minutes += leg.minutes()
		trip.Fare += leg.Fare
		from = step.To
	}
	return trip, nil
}

func (n *Network) leg(from Stop, now int, step Step) (Leg, bool) {
	if step.Pause < 0 {
		return Leg{}, false
	}
	for _, walk := range n.WalksFrom(from) {
		if step.Route == OnFoot && walk.To == step.To {
			return Leg{Step: step, Moving: walk.Minutes}, true
		}
	}
	for _, ride := range n.RidesFrom(from) {
		if ride.Route == step.Route && ride.To == step.To {
			leg := Leg{Step: step, Wait: ride.Wait, Moving: ride.Minutes, Fare: ride.Fare}
			if n.isRush(now + step.Pause + ride.Wait) {
				leg.Fare = ride.RushFare
			}
			return leg, true
		}
	}
	return Leg{}, false
}
