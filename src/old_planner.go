// The Go side of old_planner.stet. It only converts between Stet's types and the old module's.
package main

import "example.com/matatu"

// The network is never changed, so calls on several threads are safe.
type OldPlanner struct{ network *matatu.Network }

func OldPlannerNairobi() *OldPlanner { return &OldPlanner{matatu.Nairobi()} }

func OldPlannerForTown(town Town) (*OldPlanner, error) {
	network := &matatu.Network{
		Stops: town.Stops,
		Routes: convert(town.Routes, func(r Route) matatu.Route {
			stops := convert(r.Stops, func(stop Int) matatu.Stop { return matatu.Stop(stop) })
			return matatu.Route{
				Name: r.Name, Stops: stops, Minutes: r.Minutes, Wait: r.Wait,
				BaseFare: r.BaseFare, StopFare: r.StopFare, RushPercent: r.RushPercent,
			}
		}),
		Paths: convert(town.Paths, func(p Footpath) matatu.Path {
			return matatu.Path{A: matatu.Stop(p.A), B: matatu.Stop(p.B), Minutes: p.Minutes}
		}),
		RushHours: convert(town.RushHours, func(r RushHour) matatu.RushHour {
			return matatu.RushHour(r)
		}),
	}
	if err := network.Check(); err != nil {
		return nil, err
	}
	return &OldPlanner{network}, nil
}

func (o *OldPlanner) Network() Network {
	var stops []Stop
	for stop, name := range o.network.Stops {
		rides := convert(o.network.RidesFrom(matatu.Stop(stop)), func(r matatu.Ride) Ride {
			return Ride{
				Route: r.Route, To: Int(r.To), Wait: r.Wait, Minutes: r.Minutes,
				Fare: r.Fare, RushFare: r.RushFare,
			}
		})
		walks := convert(o.network.WalksFrom(matatu.Stop(stop)), func(w matatu.Walk) Walk {
			return Walk{To: Int(w.To), Minutes: w.Minutes}
		})
		stops = append(stops, Stop{Name: name, Rides: rides, Walks: walks})
	}
	rushHours := convert(o.network.RushHours, func(r matatu.RushHour) RushHour { return RushHour(r) })
	return Network{Stops: stops, RushHours: rushHours}
}

func convert[A, B any](items []A, one func(A) B) []B {
	converted := make([]B, len(items))
	for i, item := range items {
		converted[i] = one(item)
	}
	return converted
}
