// Prints Nairobi's routes and paths as JSON, for timetable.py.
package main

import (
	"encoding/json"
	"log"
	"os"

	"example.com/matatu"
)

func main() {
	if err := json.NewEncoder(os.Stdout).Encode(matatu.Nairobi()); err != nil {
		log.Fatal(err)
	}
}
