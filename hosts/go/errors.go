package waveplan

// #include "library.h"
import "C"

import "errors"

// ErrLost means that a call ran out of memory or met a bug in the library. The campaign is closed,
// and has to be loaded again from a snapshot.
var ErrLost = errors.New("waveplan: the campaign was lost")

// A call that fails with one of these has changed nothing.
var (
	ErrClosed          = errors.New("waveplan: the campaign is closed")
	ErrBadText         = errors.New("waveplan: a text isn't valid UTF-8")
	ErrBadTime         = errors.New("waveplan: a time is more than 18,000 years from 1970")
	ErrBadReport       = errors.New("waveplan: no such outcome or health")
	ErrUnknownStanding = errors.New("waveplan: no such standing")
	ErrEmptyName       = errors.New("waveplan: a name is empty")
	ErrNoWaves         = errors.New("waveplan: a plan needs at least one wave")
	ErrBadWave         = errors.New("waveplan: a wave has to need from 1 healthy car up to its cap")
	ErrBadDuration     = errors.New("waveplan: a plan's durations have to be at least a microsecond")
	ErrBadShare        = errors.New("waveplan: the usual share of missing cars is over 100")
	ErrUnknownVariant  = errors.New("waveplan: no such variant")
	ErrVariantExists   = errors.New("waveplan: the variant was already added")
	ErrUnknownCar      = errors.New("waveplan: no such car")
	ErrCarExists       = errors.New("waveplan: the car is enrolled under another variant or segment")
	ErrUnknownOffer    = errors.New("waveplan: the car was made no such offer")
	ErrNotHalted       = errors.New("waveplan: the variant isn't halted")
	ErrStaleOrder      = errors.New("waveplan: the order is about another halt or wave than the current one")
	ErrCapTooLow       = errors.New("waveplan: the new cap isn't above the current one")
	ErrNotFailed       = errors.New("waveplan: the car has no failed install to retry")
	ErrBadSnapshot     = errors.New("waveplan: the snapshot is damaged, or isn't one that this version can read")
)

var problems = [...]error{
	C.waveplan_Problem_empty_name:      ErrEmptyName,
	C.waveplan_Problem_no_waves:        ErrNoWaves,
	C.waveplan_Problem_bad_wave:        ErrBadWave,
	C.waveplan_Problem_bad_duration:    ErrBadDuration,
	C.waveplan_Problem_bad_share:       ErrBadShare,
	C.waveplan_Problem_unknown_variant: ErrUnknownVariant,
	C.waveplan_Problem_variant_exists:  ErrVariantExists,
	C.waveplan_Problem_unknown_car:     ErrUnknownCar,
	C.waveplan_Problem_car_exists:      ErrCarExists,
	C.waveplan_Problem_unknown_offer:   ErrUnknownOffer,
	C.waveplan_Problem_not_halted:      ErrNotHalted,
	C.waveplan_Problem_stale_order:     ErrStaleOrder,
	C.waveplan_Problem_cap_too_low:     ErrCapTooLow,
	C.waveplan_Problem_not_failed:      ErrNotFailed,
	C.waveplan_Problem_bad_snapshot:    ErrBadSnapshot,
}
