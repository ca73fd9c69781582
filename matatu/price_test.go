package matatu

import "testing"

const (
	home Stop = iota
	market
	school
	office
	island
)

// village has a slow route all the way, and two quick ones with a walk between them.
func village() *Network {
	return &Network{
		Stops: []string{"Home", "Market", "School", "Office", "Island"},
		Routes: []Route{
			{"slow", []Stop{home, market, office}, []int{20, 30}, 5, 20, 10, 30},
			{"first", []Stop{home, market}, []int{10}, 2, 30, 0, 100},
			{"second", []Stop{school, office}, []int{10}, 3, 30, 0, 100},
		},
		Paths:     []Path{{market, school, 4}},
		RushHours: []RushHour{{420, 540}},
	}
}

func TestFareDependsOnTheMinuteOfBoarding(t *testing.T) {
	for _, c := range []struct{ depart, pause, fare int }{
		{414, 0, 40}, {415, 0, 60}, {534, 0, 60}, {535, 0, 40},
		{500, 34, 60}, {500, 35, 40}, {1400, 500, 60},
	} {
		trip, err := village().Price(office, c.depart, []Step{{"slow", home, c.pause}})
		if err != nil || trip.Fare != c.fare || trip.Minutes != 55+c.pause {
			t.Errorf("%+v: got %+v, %v", c, trip, err)
		}
	}
}

func TestRushHourCanStartDuringATrip(t *testing.T) {
	steps := []Step{{"first", market, 0}, {OnFoot, school, 0}, {"second", office, 0}}
	trip, err := village().Price(home, 401, steps)
	if err != nil || trip.Fare != 30+60 || trip.Minutes != 12+4+13 {
		t.Errorf("got %+v, %v", trip, err)
	}
}

func TestImpossibleStepsAreRefused(t *testing.T) {
	for _, step := range []Step{
		{"second", office, 0}, {"slow", school, 0}, {"slow", home, 0},
		{OnFoot, market, 0}, {"slow", office, -1},
	} {
		if _, err := village().Price(home, 0, []Step{step}); err == nil {
			t.Errorf("%+v was priced", step)
		}
	}
}

func TestCheck(t *testing.T) {
	if err := village().Check(); err != nil {
		t.Error(err)
	}
	for name, damage := range map[string]func(*Network){
		"repeated name": func(n *Network) { n.Routes[1].Name = "slow" },
		"missing time":  func(n *Network) { n.Routes[1].Minutes = nil },
		"unknown stop":  func(n *Network) { n.Routes[1].Stops[0] = 9 },
		"repeated stop": func(n *Network) { n.Routes[0].Stops[2] = home },
		"repeated path": func(n *Network) { n.Paths = append(n.Paths, Path{school, market, 1}) },
	} {
		n := village()
		damage(n)
		if n.Check() == nil {
			t.Errorf("%s was accepted", name)
		}
	}
}
