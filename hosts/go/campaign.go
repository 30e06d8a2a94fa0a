// Package waveplan decides which cars get a software update, and when each hardware variant's
// rollout widens or halts. It only converts values. Every rule is in the Stet library.
package waveplan

// #include "library.h"
import "C"

import (
	"runtime"
	"time"
	"unsafe"
)

// New returns a campaign with no variants.
func New() (*Campaign, error) {
	c := allocate()
	if err := c.call(func() callEnd { return C.waveplan_try_Campaign_new(c.heap, c.handle) }); err != nil {
		return nil, err
	}
	return c, nil
}

// AddVariant starts a hardware variant's rollout at its first wave.
func (c *Campaign) AddVariant(variant string, plan Plan) error {
	waves := make([]C.waveplan_Wave, len(plan.Waves))
	for i, wave := range plan.Waves {
		waves[i] = C.waveplan_Wave{cap: C.int64_t(wave.Cap), healthy_needed: C.int64_t(wave.HealthyNeeded)}
	}
	var pinner runtime.Pinner
	defer pinner.Unpin()
	pinner.Pin(unsafe.SliceData(waves))

	native := C.waveplan_Plan{
		waves:           C.waveplan_WaveList{data: unsafe.SliceData(waves), size: C.size_t(len(waves))},
		observation:     C.waveplan_Duration(plan.Observation.Microseconds()),
		max_silence:     C.waveplan_Duration(plan.MaxSilence.Microseconds()),
		reserve:         C.waveplan_Duration(plan.Reserve.Microseconds()),
		faults:          plan.Faults.native(),
		failed_installs: plan.FailedInstalls.native(),
		missing:         plan.Missing.native(),
		offer_life: C.waveplan_DurationOrNone{
			is_some: plan.OfferLife != 0, value: C.waveplan_Duration(plan.OfferLife.Microseconds()),
		},
	}
	return c.change(func(result *C.waveplan_NothingOrProblem) callEnd {
		return C.waveplan_try_Campaign_add_variant(c.heap, c.handle, str(variant), &native, result)
	}, variant)
}

// Enroll adds a car, whose owner hasn't consented yet. Repeating the call does nothing. Its segment is
// any label that early waves should be representative of, such as a climate and a kind of use.
func (c *Campaign) Enroll(car, variant, segment string) error {
	return c.change(func(result *C.waveplan_NothingOrProblem) callEnd {
		return C.waveplan_try_Campaign_enroll(c.heap, c.handle, str(car), str(variant), str(segment), result)
	}, car, variant, segment)
}

// SetConsent records the owner's latest choice. Withdrawing consent doesn't free an offer's place,
// since the car may be installing already.
func (c *Campaign) SetConsent(car string, hasConsent bool) error {
	return c.change(func(result *C.waveplan_NothingOrProblem) callEnd {
		return C.waveplan_try_Campaign_set_consent(c.heap, c.handle, str(car), C.bool(hasConsent), result)
	}, car)
}

// CheckIn returns Offer or Defer. A car with an outstanding offer gets the same one again,
// until its life has ended.
func (c *Campaign) CheckIn(car string, now time.Time) (Decision, error) {
	at, err := moment(now)
	if err != nil {
		return Decision{}, err
	}
	var result C.waveplan_AnswerOrProblem
	answer, err := fetch[C.waveplan_Answer](c, reply{&result.kind, result.anon0[:]}, func() callEnd {
		return C.waveplan_try_Campaign_check_in(c.heap, c.handle, str(car), at, &result)
	}, car)
	if err != nil {
		return Decision{}, err
	}
	if answer.kind != C.waveplan_Answer_offer {
		return Decision{Kind: Defer, Reason: deferrals[answer.anon0[0]]}, nil
	}
	offer := member[C.waveplan_Offer](answer.anon0[:])
	decision := Decision{Kind: Offer, Offer: int(offer.number)}
	if offer.ends_at.is_some {
		decision.CanLapse, decision.EndsAt = true, goTime(offer.ends_at.value)
	}
	return decision, nil
}

// ReportInstall records what became of an offer, and returns Halt or None.
// Here and in every other call, now is the server's time.
func (c *Campaign) ReportInstall(car string, offer int, outcome Outcome, now time.Time) (Decision, error) {
	at, err := moment(now)
	if err != nil {
		return Decision{}, err
	}
	native, ok := outcomes[outcome]
	if !ok {
		return Decision{}, ErrBadReport
	}
	return c.mayHalt(func(result *C.waveplan_HaltOrNoneOrProblem) callEnd {
		return C.waveplan_try_Campaign_report_install(c.heap, c.handle, str(car), C.int64_t(offer), native, at, result)
	}, car)
}

// ReportHealth records a report, which may be late, repeated or out of order. It returns Halt or None.
// Pass on each car's reports oldest first, or its faults can be left out of the baseline.
func (c *Campaign) ReportHealth(car string, report HealthReport, now time.Time) (Decision, error) {
	at, err := moment(now)
	if err != nil {
		return Decision{}, err
	}
	takenAt, err := moment(report.TakenAt)
	if err != nil {
		return Decision{}, err
	}
	health, ok := healths[report.Health]
	if !ok {
		return Decision{}, ErrBadReport
	}
	native := C.waveplan_HealthReport{taken_at: takenAt, runs_update: C.bool(report.RunsUpdate), health: health}
	return c.mayHalt(func(result *C.waveplan_HaltOrNoneOrProblem) callEnd {
		return C.waveplan_try_Campaign_report_health(c.heap, c.handle, str(car), &native, at, result)
	}, car)
}

// Review returns a Halt for each variant that it stops for missing cars, and a Widen for each other one
// whose wave has passed, in the order that they were added. It looks at every car, so call it on a timer.
func (c *Campaign) Review(now time.Time) ([]Decision, error) {
	at, err := moment(now)
	if err != nil {
		return nil, err
	}
	var decisions []Decision
	err = c.call(func() callEnd {
		var list C.waveplan_VerdictList
		if end := C.waveplan_try_Campaign_review(c.heap, c.handle, at, &list); end != C.waveplan_RETURNED {
			return end
		}
		for _, verdict := range unsafe.Slice(list.data, list.size) {
			decisions = append(decisions, goVerdict(&verdict))
		}
		return C.waveplan_try_drop_VerdictList(c.heap, &list)
	})
	return decisions, err
}

func goVerdict(verdict *C.waveplan_Verdict) Decision {
	if verdict.kind == C.waveplan_Verdict_halt {
		return haltDecision(member[C.waveplan_Halt](verdict.anon0[:]))
	}
	widening := member[C.waveplan_Widening](verdict.anon0[:])
	return Decision{Kind: Widen, Variant: goText(widening.variant), Wave: int(widening.wave)}
}
