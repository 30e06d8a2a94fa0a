package waveplan

// #include "library.h"
import "C"

import (
	"slices"
	"time"
	"unsafe"
)

// A Standing says which of a Census's counts a car is in.
type Standing string

const (
	WaitingStanding   Standing = "waiting"
	OfferedStanding   Standing = "offered"
	FailedStanding    Standing = "failed"
	FaultyStanding    Standing = "faulty"
	SilentStanding    Standing = "silent"
	ObservingStanding Standing = "observing"
	HealthyStanding   Standing = "healthy"
)

var standings = []Standing{
	C.waveplan_Standing_waiting:   WaitingStanding,
	C.waveplan_Standing_offered:   OfferedStanding,
	C.waveplan_Standing_failed:    FailedStanding,
	C.waveplan_Standing_faulty:    FaultyStanding,
	C.waveplan_Standing_silent:    SilentStanding,
	C.waveplan_Standing_observing: ObservingStanding,
	C.waveplan_Standing_healthy:   HealthyStanding,
}

// An Entry has what a person needs to know about one car, to call back its offer or phone its owner.
type Entry struct {
	Car      string
	Variant  string
	Segment  string
	Standing Standing

	HasPlace bool // Whether it holds a place in any wave. If not, Wave means nothing.
	Wave     int
	Offer    int // The number of its latest offer, or 0 if it has had none.

	WasHeard  bool // Whether it has ever been heard. If not, HeardAt means nothing.
	HeardAt   time.Time
	IsMissing bool
}

// Car returns one car's entry.
func (c *Campaign) Car(car string, now time.Time) (Entry, error) {
	at, err := moment(now)
	if err != nil {
		return Entry{}, err
	}
	var entry Entry
	var result C.waveplan_EntryOrProblem
	err = consume(c, reply{&result.kind, result.anon0[:]}, func() callEnd {
		return C.waveplan_try_Campaign_entry(c.heap, c.handle, str(car), at, &result)
	}, func(native *C.waveplan_Entry) { entry = goEntry(native) }, dropEntry, car)
	return entry, err
}

// Cars lists all of a variant's cars, in the order that they were enrolled.
func (c *Campaign) Cars(variant string, now time.Time) ([]Entry, error) {
	return c.entries(variant, C.waveplan_Selection{kind: C.waveplan_Selection_all_cars}, now)
}

// CarsWithStanding is Cars for just those of one standing.
func (c *Campaign) CarsWithStanding(variant string, standing Standing, now time.Time) ([]Entry, error) {
	native := slices.Index(standings, standing)
	if native < 0 {
		return nil, ErrUnknownStanding
	}
	selection := C.waveplan_Selection{kind: C.waveplan_Selection_standing}
	selection.anon0[0] = byte(native)
	return c.entries(variant, selection, now)
}

// MissingCars is Cars for just the missing ones, whether they're exposed, waiting or left out.
func (c *Campaign) MissingCars(variant string, now time.Time) ([]Entry, error) {
	return c.entries(variant, C.waveplan_Selection{kind: C.waveplan_Selection_missing}, now)
}

func (c *Campaign) entries(variant string, selection C.waveplan_Selection, now time.Time) ([]Entry, error) {
	at, err := moment(now)
	if err != nil {
		return nil, err
	}
	var entries []Entry
	var result C.waveplan_EntryListOrProblem
	err = consume(c, reply{&result.kind, result.anon0[:]}, func() callEnd {
		return C.waveplan_try_Campaign_entries(c.heap, c.handle, str(variant), &selection, at, &result)
	}, func(list *C.waveplan_EntryList) { entries = goEntries(list) }, dropEntries, variant)
	return entries, err
}

func goEntries(list *C.waveplan_EntryList) []Entry {
	natives := unsafe.Slice(list.data, list.size)
	entries := slices.Grow([]Entry(nil), len(natives))
	for i := range natives {
		entries = append(entries, goEntry(&natives[i]))
	}
	return entries
}

func goEntry(native *C.waveplan_Entry) Entry {
	entry := Entry{
		Car:       goText(native.car),
		Variant:   goText(native.variant),
		Segment:   goText(native.segment),
		Standing:  standings[native.standing],
		IsMissing: bool(native.is_missing),
	}
	if native.wave.is_some {
		entry.HasPlace, entry.Wave = true, int(native.wave.value)
	}
	if native.last_offer.is_some {
		entry.Offer = int(native.last_offer.value)
	}
	if native.heard_at.is_some {
		entry.WasHeard, entry.HeardAt = true, goTime(native.heard_at.value)
	}
	return entry
}
