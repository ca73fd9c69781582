package matatu

import "slices"

// Nairobi returns the city's network. The places are real, but the routes, times and fares are
// made up.
func Nairobi() *Network {
	n := &Network{RushHours: []RushHour{{6*60 + 30, 9 * 60}, {16*60 + 30, 19*60 + 30}}}
	via := n.addStops

	// Name, stops, minutes between them, wait, base fare, fare per stop, and rush hour's percent.
	n.Routes = []Route{
		{"8", via("Railways", "Kenyatta Hospital", "Prestige", "Kibera"), []int{12, 9, 10}, 5, 20, 10, 40},
		{"9", via("Bus Station", "Ngara", "Pangani", "Eastleigh"), []int{11, 6, 9}, 4, 10, 10, 50},
		{"11", via("Odeon", "Ngara", "Parklands", "Gigiri", "Ruaka"), []int{7, 8, 14, 13}, 7, 20, 10, 50},
		{"15", via("Bus Station", "Nyayo Stadium", "Wilson", "Langata"), []int{11, 9, 14}, 6, 20, 10, 40},
		{"23", via("Odeon", "Museum Hill", "Westlands", "Kangemi", "Uthiru"), []int{7, 6, 15, 9}, 3, 20, 10, 60},
		{"24", via("Langata", "Bomas", "Karen"), []int{7, 15}, 12, 20, 10, 0},
		{"33", via("Bus Station", "Nyayo Stadium", "South B", "Cabanas", "Pipeline", "Embakasi"), []int{11, 8, 15, 8, 9}, 4, 20, 10, 60},
		{"34", via("Kencom", "City Stadium", "Donholm", "Pipeline", "Airport"), []int{13, 17, 12, 16}, 9, 30, 10, 30},
		{"45", via("Odeon", "Ngara", "Pangani", "Allsops", "Roysambu", "Githurai"), []int{7, 6, 13, 10, 8}, 3, 10, 10, 80},
		{"45X", via("Odeon", "Roysambu", "Githurai"), []int{22, 7}, 8, 60, 20, 50},
		{"46", via("Kencom", "Hurlingham", "Yaya", "Lavington", "Kawangware"), []int{13, 5, 10, 11}, 5, 20, 10, 50},
		{"48", via("Museum Hill", "Kileleshwa", "Lavington"), []int{12, 10}, 14, 20, 10, 20},
		{"58", via("Bus Station", "Gikomba", "City Stadium", "Buruburu"), []int{9, 7, 15}, 4, 10, 10, 70},
		{"60", via("Gikomba", "City Stadium", "Donholm", "Umoja", "Kayole"), []int{7, 18, 8, 12}, 5, 10, 10, 40},
		{"70", via("Allsops", "Kariobangi", "Buruburu", "Donholm", "Pipeline"), []int{11, 10, 8, 12}, 8, 20, 10, 30},
		{"102", via("Dagoretti Corner", "Kawangware", "Kangemi"), []int{11, 14}, 11, 10, 10, 0},
		{"111", via("Railways", "Kenyatta Hospital", "Prestige", "Dagoretti Corner", "Karen"), []int{11, 8, 10, 16}, 5, 30, 10, 60},
		{"118", via("Yaya", "Kileleshwa", "Westlands", "Parklands", "Pangani"), []int{9, 11, 8, 10}, 13, 20, 10, 20},
		{"125", via("Railways", "Nyayo Stadium", "Bomas", "Rongai"), []int{8, 21, 22}, 6, 30, 20, 70},
	}

	path := func(a, b string, minutes int) Path {
		ends := via(a, b)
		return Path{ends[0], ends[1], minutes}
	}
	n.Paths = []Path{
		path("Kencom", "Odeon", 7),
		path("Kencom", "Bus Station", 6),
		path("Kencom", "Railways", 9),
		path("Bus Station", "Railways", 6),
		path("Bus Station", "Gikomba", 17),
		path("Odeon", "Ngara", 15),
		path("Ngara", "Museum Hill", 14),
		path("Museum Hill", "Westlands", 16),
		path("Westlands", "Parklands", 20),
		path("Pangani", "Eastleigh", 18),
		path("Gikomba", "City Stadium", 15),
		path("Donholm", "Umoja", 17),
		path("Buruburu", "Umoja", 19),
		path("Pipeline", "Embakasi", 21),
		path("Nyayo Stadium", "South B", 19),
		path("Hurlingham", "Kenyatta Hospital", 14),
		path("Hurlingham", "Yaya", 12),
		path("Yaya", "Prestige", 10),
		path("Prestige", "Kibera", 24),
	}
	return n
}

// addStops returns the stops that have these names, and adds any that are new.
func (n *Network) addStops(names ...string) []Stop {
	var stops []Stop
	for _, name := range names {
		if !slices.Contains(n.Stops, name) {
			n.Stops = append(n.Stops, name)
		}
		stops = append(stops, Stop(slices.Index(n.Stops, name)))
	}
	return stops
}
