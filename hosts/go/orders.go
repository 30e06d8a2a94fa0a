package waveplan

// #include "library.h"
import "C"

import (
	"time"
	"unsafe"
)

// An Action is what a person ordered.
type Action string

const (
	HaltAction     Action = "halt"
	ResumeAction   Action = "resume"
	RaiseCapAction Action = "raise cap"
	RetryAction    Action = "retry"
)

// An Order is one that was carried out. The server has to check that Person may give it.
type Order struct {
	Person  string
	Variant string
	GivenAt time.Time
	Action  Action
	Halt    int    // ResumeAction: the halt that was lifted
	Cap     int    // RaiseCapAction: the new cap
	Car     string // RetryAction
}

// Halt stops a variant on a person's order. This replaces any halt that's in force, but if that was
// for a critical fault, so is the new one.
func (c *Campaign) Halt(variant, person string, now time.Time) (Decision, error) {
	at, err := moment(now)
	if err != nil {
		return Decision{}, err
	}
	var decision Decision
	var result C.waveplan_HaltOrProblem
	err = consume(c, reply{&result.kind, result.anon0[:]}, func() callEnd {
		return C.waveplan_try_Campaign_halt(c.heap, c.handle, str(variant), str(person), at, &result)
	}, func(halt *C.waveplan_Halt) { decision = haltDecision(halt) }, dropHalt, variant, person)
	return decision, err
}

// Resume lifts the halt with this number, so an order that's late or repeated can't lift a newer one.
// It excuses only what caused that halt, and returns a new Halt if there's other trouble, or else None.
func (c *Campaign) Resume(variant string, halt int, person string, now time.Time) (Decision, error) {
	at, err := moment(now)
	if err != nil {
		return Decision{}, err
	}
	return c.mayHalt(func(result *C.waveplan_HaltOrNoneOrProblem) callEnd {
		return C.waveplan_try_Campaign_resume(c.heap, c.handle, str(variant), C.int64_t(halt), str(person), at, result)
	}, variant, person)
}

// RaiseCap makes room in the current wave, when silent or faulty cars have left too few to pass it.
func (c *Campaign) RaiseCap(variant string, wave, newCap int, person string, now time.Time) error {
	at, err := moment(now)
	if err != nil {
		return err
	}
	return c.change(func(result *C.waveplan_NothingOrProblem) callEnd {
		return C.waveplan_try_Campaign_raise_cap(
			c.heap, c.handle, str(variant), C.int64_t(wave), C.int64_t(newCap), str(person), at, result)
	}, variant, person)
}

// AllowRetry lets a car whose install failed be offered the update again. It still can't count as a success.
func (c *Campaign) AllowRetry(car, person string, now time.Time) error {
	at, err := moment(now)
	if err != nil {
		return err
	}
	return c.change(func(result *C.waveplan_NothingOrProblem) callEnd {
		return C.waveplan_try_Campaign_allow_retry(c.heap, c.handle, str(car), str(person), at, result)
	}, car, person)
}

// Orders returns every order that was carried out, oldest first.
func (c *Campaign) Orders() ([]Order, error) {
	var orders []Order
	err := c.call(func() callEnd {
		var log C.waveplan_OrderSlice // This points into the campaign, so it isn't freed.
		end := C.waveplan_try_Campaign_order_log(c.heap, c.handle, &log)
		if end == C.waveplan_RETURNED {
			for _, order := range unsafe.Slice(log.data, log.size) {
				orders = append(orders, goOrder(order))
			}
		}
		return end
	})
	return orders, err
}

func goOrder(native C.waveplan_Order) Order {
	order := Order{
		Person:  goText(native.person),
		Variant: goText(native.variant),
		GivenAt: goTime(native.given_at),
	}
	value := native.action.anon0[:]
	switch native.action.kind {
	case C.waveplan_Action_halt:
		order.Action = HaltAction
	case C.waveplan_Action_resume:
		order.Action, order.Halt = ResumeAction, int(*member[C.int64_t](value))
	case C.waveplan_Action_raise_cap:
		order.Action, order.Cap = RaiseCapAction, int(*member[C.int64_t](value))
	case C.waveplan_Action_retry:
		order.Action, order.Car = RetryAction, goText(*member[C.waveplan_Text](value))
	}
	return order
}
