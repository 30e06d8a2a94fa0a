package main

import (
	"io"
	"testing"

	"waveplan"
)

func playFleet(t *testing.T, cars int, seed uint64) {
	for i, status := range newServer(cars, seed, io.Discard).run() {
		v := variants[i]
		if v.harm == 0 && (!status.IsReleased || status.Halt != 0) {
			t.Errorf("seed %d: %s is sound, but ended as %+v", seed, v.name, status)
		}
		if v.harm > 0 && (status.IsReleased || status.Reason != waveplan.ExcessFaults) {
			t.Errorf("seed %d: %s is harmed, but ended as %+v", seed, v.name, status)
		}
	}
}

// Chance halts a sound variant about one time in sixty, so the seeds are fixed.
func TestOnlyTheHarmedVariantHalts(t *testing.T) {
	for seed := range uint64(10) {
		playFleet(t, 20_000, seed)
	}
}

func TestALargeFleet(t *testing.T) { playFleet(t, 250_000, 1) }

func TestAnUpdateThatKillsOneCarInTenHalts(t *testing.T) {
	for seed := range uint64(10) {
		s := newServer(20_000, seed, io.Discard)
		s.kills = 0.1
		for i, status := range s.run() {
			if v := variants[i]; v.harm == 0 && status.Reason != waveplan.MissingCars {
				t.Errorf("seed %d: %s lost cars, but ended as %+v", seed, v.name, status)
			}
		}
	}
}
