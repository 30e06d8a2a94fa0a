package waveplan

// #include "library.h"
import "C"

import "time"

// A Census counts each of a variant's cars once.
type Census struct {
	Waiting   int
	Offered   int
	Failed    int // The install failed, or the car went back to its old software.
	Faulty    int // It runs the update, but has had a fault on it, a failed install or a critical fault that halted.
	Silent    int
	Observing int
	Healthy   int
}

// An Exposure is a group's new faults, and the time for which its cars were watched, added up.
type Exposure struct {
	Faults  int
	Seconds int64
}

// A Side counts the cars on one side of the comparison of missing cars. A car that has never been
// heard, or is left out, is on neither.
type Side struct {
	Cars    int
	Missing int
}

// A Status has what a person needs to know about a variant before giving an order.
type Status struct {
	Wave        int
	IsReleased  bool // Whether every wave has passed, so that there are no Limits.
	Limits      Wave
	PlacesTaken int
	Successes   int // In this wave.

	Halt   int // The number of the halt that's in force, or 0.
	Reason Reason

	Cars                          Census
	Updated, Baseline             Exposure // The two sides of the comparison of faults.
	InstallsTried, InstallsFailed int
	Exposed, Waiting              Side // The two sides of the comparison of missing cars.
}

// Status looks at every car of the variant.
func (c *Campaign) Status(variant string, now time.Time) (Status, error) {
	at, err := moment(now)
	if err != nil {
		return Status{}, err
	}
	var result C.waveplan_StatusOrProblem
	native, err := fetch[C.waveplan_Status](c, reply{&result.kind, result.anon0[:]}, func() callEnd {
		return C.waveplan_try_Campaign_status(c.heap, c.handle, str(variant), at, &result)
	}, variant)
	if err != nil {
		return Status{}, err
	}
	return goStatus(native), nil
}

func goStatus(native *C.waveplan_Status) Status {
	s := Status{
		Wave:        int(native.wave),
		IsReleased:  !bool(native.limits.is_some),
		PlacesTaken: int(native.places_taken),
		Successes:   int(native.successes),
		Cars: Census{
			Waiting:   int(native.cars.waiting),
			Offered:   int(native.cars.offered),
			Failed:    int(native.cars.failed),
			Faulty:    int(native.cars.faulty),
			Silent:    int(native.cars.silent),
			Observing: int(native.cars.observing),
			Healthy:   int(native.cars.healthy),
		},
		Updated:        Exposure{int(native.updated.faults), int64(native.updated.seconds)},
		Baseline:       Exposure{int(native.baseline.faults), int64(native.baseline.seconds)},
		InstallsTried:  int(native.installs_tried),
		InstallsFailed: int(native.installs_failed),
		Exposed:        Side{int(native.sides.exposed.cars), int(native.sides.exposed.missing)},
		Waiting:        Side{int(native.sides.waiting.cars), int(native.sides.waiting.missing)},
	}
	if native.limits.is_some {
		s.Limits = Wave{int(native.limits.value.cap), int(native.limits.value.healthy_needed)}
	}
	if native.halt.is_some {
		s.Halt, s.Reason = int(native.last_halt), causes[native.halt.value]
	}
	return s
}
