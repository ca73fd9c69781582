// Package matatu is the old trip planner. It holds a network of minibus (matatu) routes, prices
// and times trips on it, and finds the fastest one.
//
// Fares are in shillings, and durations in minutes. A time is the minutes since midnight on the
// day that the trip starts, so it can run past MinutesPerDay.
package matatu

import "fmt"

const MinutesPerDay = 24 * 60

// A Stop is a position in Network.Stops.
type Stop int

// A Route runs all day, in both directions.
type Route struct {
	Name        string
	Stops       []Stop
	Minutes     []int // from each stop to the next
	Wait        int   // the typical wait for a minibus
	BaseFare    int   // for getting on
	StopFare    int   // for each stop traveled
	RushPercent int   // added for boarding at rush hour
}

// A Path can be walked in either direction.
type Path struct {
	A, B    Stop
	Minutes int
}

// A RushHour comes every day. It includes Start, but not End.
type RushHour struct{ Start, End int }

// A Network has to pass Check before it's used.
type Network struct {
	Stops     []string
	Routes    []Route
	Paths     []Path
	RushHours []RushHour
}

// A Ride is one way to take a route from some stop.
type Ride struct {
	Route          string
	To             Stop
	Wait, Minutes  int
	Fare, RushFare int
}

// A Walk is one way to leave some stop on foot.
type Walk struct {
	To      Stop
	Minutes int
}

// Check reports a network in which a trip's steps would be undefined or ambiguous.
func (n *Network) Check() error {
	names := map[string]bool{}
	for _, route := range n.Routes {
		if route.Name == "" || names[route.Name] {
			return fmt.Errorf("route %q needs a name of its own", route.Name)
		}
		names[route.Name] = true
		if len(route.Minutes) != len(route.Stops)-1 {
			return fmt.Errorf("route %q needs a time from each stop to the next", route.Name)
		}
		served := map[Stop]bool{}
		for _, stop := range route.Stops {
			if !n.has(stop) || served[stop] {
				return fmt.Errorf("route %q has an unknown or repeated stop", route.Name)
			}
			served[stop] = true
		}
	}

	joined := map[[2]Stop]bool{}
	for _, path := range n.Paths {
		ends := [2]Stop{min(path.A, path.B), max(path.A, path.B)}
		if !n.has(path.A) || !n.has(path.B) || joined[ends] {
			return fmt.Errorf("path %v has an unknown stop or is repeated", ends)
		}
		joined[ends] = true
	}
	return nil
}

func (n *Network) has(stop Stop) bool { return 0 <= stop && int(stop) < len(n.Stops) }

// RidesFrom lists a ride to each other stop of each route that serves a stop.
func (n *Network) RidesFrom(from Stop) []Ride {
	var rides []Ride
	for _, route := range n.Routes {
		for on, stop := range route.Stops {
			if stop != from {
				continue
			}
			for off := range route.Stops {
				if off != on {
					rides = append(rides, route.ride(on, off))
				}
			}
		}
	}
	return rides
}

// ride takes two positions in r.Stops.
func (r Route) ride(on, off int) Ride {
	ride := Ride{Route: r.Name, To: r.Stops[off], Wait: r.Wait, Fare: r.BaseFare}
	for _, minutes := range r.Minutes[min(on, off):max(on, off)] {
		ride.Minutes += minutes
		ride.Fare += r.StopFare
	}
	// Conductors round the surcharge up to ten shillings.
	ride.RushFare = ride.Fare + (ride.Fare*r.RushPercent+999)/1000*10
	return ride
}

// WalksFrom lists a walk along each path that meets a stop.
func (n *Network) WalksFrom(from Stop) []Walk {
	var walks []Walk
	for _, path := range n.Paths {
		switch from {
		case path.A:
			walks = append(walks, Walk{path.B, path.Minutes})
		case path.B:
			walks = append(walks, Walk{path.A, path.Minutes})
		}
	}
	return walks
}

func (n *Network) isRush(time int) bool {
	for _, rush := range n.RushHours {
		if minute := time % MinutesPerDay; rush.Start <= minute && minute < rush.End {
			return true
		}
	}
	return false
}
