package matatu

import (
	"math"
	"slices"
	"testing"
)

func TestFastest(t *testing.T) {
	quick := []Step{{"first", market, 0}, {OnFoot, school, 0}, {"second", office, 0}}
	for _, c := range []struct {
		from, to Stop
		maxRides int
		steps    []Step
		found    bool
	}{
		{home, office, 0, nil, false},
		{home, office, 1, []Step{{"slow", office, 0}}, true},
		{home, office, 2, quick, true},
		{home, office, math.MaxInt, quick, true},
		{school, market, 0, []Step{{OnFoot, market, 0}}, true},
		{home, home, 2, nil, true},
		{home, island, 2, nil, false},
	} {
		steps, found := village().Fastest(c.from, c.to, c.maxRides)
		if found != c.found || !slices.Equal(steps, c.steps) {
			t.Errorf("%+v: got %+v, %v", c, steps, found)
		}
	}
}
