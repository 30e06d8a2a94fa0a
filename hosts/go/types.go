package waveplan

// #include "library.h"
import "C"

// A Wave's numbers count only the cars that get their offer in that wave.
type Wave struct {
	Cap           int // The most cars that it may have, counting outstanding offers.
	HealthyNeeded int // How many of them have to stay healthy before the next wave opens.
}

// A Plan holds the rules for one hardware variant.
type Plan struct {
	// After the last of these comes the general release, which has no cap.
	Waves []Wave
}

// A Kind says what the server should do.
type Kind string

const (
	Offer Kind = "offer" // Offer the car the update.
	Defer Kind = "defer" // Don't, for now.
)

// A Reason says why a car was deferred.
type Reason string

const (
	NoConsent Reason = "no consent"
	WaveFull  Reason = "wave full"
)

var deferrals = [...]Reason{
	C.waveplan_Deferral_no_consent: NoConsent,
	C.waveplan_Deferral_wave_full:  WaveFull,
}

// A Decision is the library's answer. Fields that don't apply to its Kind are zero.
type Decision struct {
	Kind   Kind
	Reason Reason // Defer
	Offer  int    // Offer: its number, which the car's result has to quote
}
