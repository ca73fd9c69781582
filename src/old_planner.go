// The Go side of old_planner.stet. It only converts between Stet's types and the old module's.
package main

import "example.com/matatu"

// The network is never changed, so calls on several threads are safe.
type OldPlanner struct{ network *matatu.Network }

func OldPlannerNairobi() *OldPlanner { return &OldPlanner{matatu.Nairobi()} }

func OldPlannerForTown(town Town) (*OldPlanner, error) {
	network := &matatu.Network{
		Stops: town.Stops,
		Routes: convert(town.Routes, func(r Route) matatu.Route {
			stops := convert(r.Stops, func(stop Int) matatu.Stop { return matatu.Stop(stop) })
			return matatu.Route{
				Name: r.Name, Stops: stops, Minutes: r.Minutes, Wait: r.Wait,
				BaseFare: r.BaseFare, StopFare: r.StopFare, RushPercent: r.RushPercent,
			}
		}),
		Paths: convert(town.Paths, func(p Footpath) matatu.Path {
			return matatu.Path{A: matatu.Stop(p.A), B: matatu.Stop(p.B), Minutes: p.Minutes}
		}),
		RushHours: convert(town.RushHours, func(r RushHour) matatu.RushHour {
			return matatu.RushHour(r)
		}),
	}
	if err := network.Check(); err != nil {
		return nil, err
	}
	return &OldPlanner{network}, nil
}

func (o *OldPlanner) Network() Network {
	var stops []Stop
	for stop, name := range o.network.Stops {
		rides := convert(o.network.RidesFrom(matatu.Stop(stop)), func(r matatu.Ride) Ride {
			return Ride{
				Route: r.Route, To: Int(r.To), Wait: r.Wait, Minutes: r.Minutes,
				Fare: r.Fare, RushFare: r.RushFare,
			}
		})
		walks := convert(o.network.WalksFrom(matatu.Stop(stop)), func(w matatu.Walk) Walk {
			return Walk{To: Int(w.To), Minutes: w.Minutes}
		})
		stops = append(stops, Stop{Name: name, Rides: rides, Walks: walks})
	}
	rushHours := convert(o.network.RushHours, func(r matatu.RushHour) RushHour { return RushHour(r) })
	return Network{Stops: stops, RushHours: rushHours}
}

func (o *OldPlanner) Fastest(request Request) *[]Step {
	from, to := matatu.Stop(request.From), matatu.Stop(request.To)
	found, ok := o.network.Fastest(from, to, request.MaxRides)
	if !ok {
		return nil
	}
	steps := convert(found, func(s matatu.Step) Step {
		return Step{Route: routeOf(s), To: Int(s.To), Pause: s.Pause}
	})
	return &steps
}

func (o *OldPlanner) Price(request Request, steps []Step) (Quote, error) {
	trip, err := o.network.Price(matatu.Stop(request.From), request.Depart, convert(steps, oldStep))
	if err != nil {
		return Quote{}, err
	}
	legs := convert(trip.Legs, func(l matatu.Leg) Leg {
		return Leg{
			Route: routeOf(l.Step), To: Int(l.To),
			Pause: l.Pause, Wait: l.Wait, Moving: l.Moving, Fare: l.Fare,
		}
	})
	return Quote{Legs: legs, Minutes: trip.Minutes, Fare: trip.Fare}, nil
}

func oldStep(step Step) matatu.Step {
	old := matatu.Step{Route: matatu.OnFoot, To: matatu.Stop(step.To), Pause: step.Pause}
	if step.Route != nil {
		old.Route = *step.Route
	}
	return old
}

func routeOf(step matatu.Step) *string {
	if step.Route == matatu.OnFoot {
		return nil
	}
	return &step.Route
}

func convert[A, B any](items []A, one func(A) B) []B {
	converted := make([]B, len(items))
	for i, item := range items {
		converted[i] = one(item)
	}
	return converted
}
