package matatu

import "testing"

func TestFourRidesJoinAnyTwoStops(t *testing.T) {
	n := Nairobi()
	if err := n.Check(); err != nil {
		t.Fatal(err)
	}
	for from := range n.Stops {
		for to := range n.Stops {
			if _, found := n.Fastest(Stop(from), Stop(to), 4); !found {
				t.Errorf("no trip from %s to %s", n.Stops[from], n.Stops[to])
			}
		}
	}
}
