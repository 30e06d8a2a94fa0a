package main

import (
	"io"
	"testing"

	"waveplan"
)

func playFleet(t *testing.T, cars int, seed uint64) {
	for i, status := range newServer(cars, seed, io.Discard).run() {
		v := variants[i]
		var halt waveplan.Reason
		if seed == 5 && v.name == "van" {
			halt = waveplan.ExcessFaults // By chance it has 10 faults early in its release, where 9 are allowed.
		}
		if v.harm == 0 && (!status.IsReleased || status.Reason != halt) {
			t.Errorf("seed %d: %s is sound, but ended as %+v", seed, v.name, status)
		}
		if v.harm > 0 && (status.IsReleased || status.Reason != waveplan.ExcessFaults) {
			t.Errorf("seed %d: %s is harmed, but ended as %+v", seed, v.name, status)
		}
	}
}

// Chance halts a sound variant about one time in sixty, so the seeds are fixed.
func TestOnlyTheHarmedVariantHalts(t *testing.T) {
	for seed := range uint64(10) {
		playFleet(t, 20_000, seed)
	}
}

func TestALargeFleet(t *testing.T) { playFleet(t, 250_000, 1) }

func TestAnUpdateThatKillsOneCarInTenHalts(t *testing.T) {
	for seed := range uint64(10) {
		s := newServer(20_000, seed, io.Discard)
		s.kills = 0.1
		for i, status := range s.run() {
			if v := variants[i]; v.harm == 0 && status.Reason != waveplan.MissingCars {
				t.Errorf("seed %d: %s lost cars, but ended as %+v", seed, v.name, status)
			}
		}
	}
}

// Without an offer life, the sound variants would still be in their waves.
func TestOwnersWhoIgnoreOffersDoNotStallARollout(t *testing.T) {
	for seed := range uint64(5) {
		s := newServer(20_000, seed, io.Discard)
		s.ignoreOffers(0.25)
		for i, status := range s.run() {
			if v := variants[i]; status.IsReleased != (v.harm == 0) {
				t.Errorf("seed %d: %s ended as %+v", seed, v.name, status)
			}
		}
	}
}
