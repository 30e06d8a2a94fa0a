package waveplan

// #include "library.h"
import "C"

import "time"

// A Wave's numbers count only the cars that get their offer in that wave.
type Wave struct {
	Cap           int // The most cars that it may have, counting outstanding offers.
	HealthyNeeded int // How many of them have to stay healthy before the next wave opens.
}

// An Allowance allows Percent of some number, and Spare more, so that bad luck in a small wave
// needn't halt it. The zero value allows nothing.
type Allowance struct {
	Percent uint16
	Spare   uint32
}

func (a Allowance) native() C.waveplan_Allowance {
	return C.waveplan_Allowance{percent: C.uint16_t(a.Percent), spare: C.uint32_t(a.Spare)}
}

// A MissingAllowance allows Percent of the exposed cars that would normally be missing, and Spare
// more. What's normal is the share of waiting cars that are missing, or UsualShare if that's higher.
type MissingAllowance struct {
	Percent    uint16
	Spare      uint32
	UsualShare uint16 // The percentage of cars that are usually missing, up to 100.
}

func (a *MissingAllowance) native() C.waveplan_MissingAllowanceOrNone {
	if a == nil {
		return C.waveplan_MissingAllowanceOrNone{}
	}
	return C.waveplan_MissingAllowanceOrNone{is_some: true, value: C.waveplan_MissingAllowance{
		percent: C.uint16_t(a.Percent), spare: C.uint32_t(a.Spare), usual_share: C.uint16_t(a.UsualShare),
	}}
}

// A Plan holds the rules for one hardware variant.
type Plan struct {
	// After the last of these comes the general release, which has no cap.
	Waves []Wave
	// How long a car has to stay healthy on the update.
	Observation time.Duration
	// A car that goes longer than this without a health report is silent. One that goes longer
	// without being heard at all is missing.
	MaxSilence time.Duration
	// How long a wave keeps places for segments whose cars haven't turned up.
	Reserve time.Duration
	// Of the faults that the updated cars would have had at the waiting cars' rate.
	Faults Allowance
	// Of the installs that were tried.
	FailedInstalls Allowance
	// If this is nil, missing cars halt nothing.
	Missing *MissingAllowance
	// How long a car has to start its install. If this is zero, offers never lapse.
	OfferLife time.Duration
}

// An Outcome says what became of an offer.
type Outcome string

const (
	Installed Outcome = "installed"
	Failed    Outcome = "failed"
	// Dropped frees the offer's place, so only report it once the car can no longer act on the offer.
	Dropped Outcome = "dropped"
)

var outcomes = map[Outcome]C.waveplan_Outcome{
	Installed: C.waveplan_Outcome_installed,
	Failed:    C.waveplan_Outcome_failed,
	Dropped:   C.waveplan_Outcome_dropped,
}

// Health is the worst that has happened to a car since its last report. It's a string so that a
// field that's left unset is refused, and can't pass for Healthy.
type Health string

const (
	Healthy Health = "healthy"
	Fault   Health = "fault"
	// A car's first while it holds an offer halts its variant, however late it arrives. So does its
	// first after a failed install, and its first on the update. The car gets no new offer until
	// it's healthy.
	Critical Health = "critical"
)

var healths = map[Health]C.waveplan_Health{
	Healthy:  C.waveplan_Health_healthy,
	Fault:    C.waveplan_Health_fault,
	Critical: C.waveplan_Health_critical,
}

// A HealthReport comes from any car, whether it has the update or is still waiting.
type HealthReport struct {
	TakenAt    time.Time // By the car's clock. It tells a new report from a late or repeated one.
	RunsUpdate bool      // Whether it was running the update then.
	Health     Health
}

// A Kind says what the server should do.
type Kind string

const (
	None  Kind = ""      // Nothing.
	Offer Kind = "offer" // Offer the car the update.
	Defer Kind = "defer" // Don't, for now.
	Widen Kind = "widen" // A variant's next wave has opened.
	Halt  Kind = "halt"  // A variant has stopped. Tell a person, and call back its outstanding offers.
)

// A Reason says why a car was deferred, or a variant was halted.
type Reason string

const (
	AlreadyUpdated Reason = "already updated"
	InstallFailed  Reason = "install failed"
	Halted         Reason = "halted"
	NoConsent      Reason = "no consent"
	HasFault       Reason = "has a fault"
	WaveFull       Reason = "wave full"
	PlacesReserved Reason = "places reserved" // Those that are left are kept for other segments.
	OfferLapsed    Reason = "offer lapsed"    // It didn't use its offer in time, and waits for one more life.

	Ordered        Reason = "ordered"
	CriticalFault  Reason = "critical fault"
	ExcessFaults   Reason = "excess faults"
	FailedInstalls Reason = "failed installs"
	MissingCars    Reason = "missing cars"
)

var deferrals = [...]Reason{
	C.waveplan_Deferral_already_updated: AlreadyUpdated,
	C.waveplan_Deferral_install_failed:  InstallFailed,
	C.waveplan_Deferral_halted:          Halted,
	C.waveplan_Deferral_no_consent:      NoConsent,
	C.waveplan_Deferral_has_fault:       HasFault,
	C.waveplan_Deferral_wave_full:       WaveFull,
	C.waveplan_Deferral_places_reserved: PlacesReserved,
	C.waveplan_Deferral_offer_lapsed:    OfferLapsed,
}

var causes = [...]Reason{
	C.waveplan_Cause_ordered:         Ordered,
	C.waveplan_Cause_critical_fault:  CriticalFault,
	C.waveplan_Cause_excess_faults:   ExcessFaults,
	C.waveplan_Cause_failed_installs: FailedInstalls,
	C.waveplan_Cause_missing_cars:    MissingCars,
}

// A Decision is the library's answer. Fields that don't apply to its Kind are zero.
type Decision struct {
	Kind    Kind
	Reason  Reason // Defer and Halt
	Offer   int    // Offer: its number, which the car's result has to quote
	Variant string // Widen and Halt
	Wave    int    // Widen: an index into Plan.Waves, or their number for the general release
	Halt    int    // Halt: its number, which an order to resume has to quote

	CanLapse bool      // Offer: whether its life ends. If not, it never lapses.
	EndsAt   time.Time // Offer that can lapse: the last time at which the car may start the install
}
