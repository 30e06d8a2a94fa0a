package waveplan

// #cgo LDFLAGS: ${SRCDIR}/lib/libwaveplan.a
// #include <stdlib.h>
// #include "library.h"
import "C"

import (
	_ "embed"
	"fmt"
	"runtime"
	"sync"
	"time"
	"unicode/utf8"
	"unsafe"
)

// Go's cache doesn't look at an archive in LDFLAGS, so this makes it notice a new build.
//
//go:embed lib/libwaveplan.a
var _ string

// A Campaign is the rollout of one update. Any number of goroutines may use it at once.
// Close it to free its memory.
type Campaign struct {
	mutex sync.Mutex
	// Both are in C's memory, since the library keeps pointers to them. They're nil once closed.
	heap   *C.waveplan_Heap
	handle *C.waveplan_Campaign
}

type status = C.waveplan_TryStatus

func allocate() *Campaign {
	return &Campaign{
		heap:   (*C.waveplan_Heap)(C.calloc(1, C.sizeof_waveplan_Heap)),
		handle: (*C.waveplan_Campaign)(C.calloc(1, C.sizeof_waveplan_Campaign)),
	}
}

// Close frees the campaign. Later calls fail with ErrClosed.
func (c *Campaign) Close() {
	c.mutex.Lock()
	defer c.mutex.Unlock()
	c.free()
}

func (c *Campaign) free() {
	if c.heap == nil {
		return
	}
	C.waveplan_free_heap(c.heap)
	C.free(unsafe.Pointer(c.heap))
	C.free(unsafe.Pointer(c.handle))
	c.heap, c.handle = nil, nil
}

// call runs f, which calls the library, with the campaign locked. It first checks the texts that f
// passes, because an invalid one would stop the call and so cost the whole campaign.
func (c *Campaign) call(f func() status, texts ...string) error {
	for _, text := range texts {
		if !utf8.ValidString(text) {
			return ErrBadText
		}
	}

	c.mutex.Lock()
	defer c.mutex.Unlock()
	if c.heap == nil {
		return ErrClosed
	}

	// The reason why a call stopped is kept by its thread.
	runtime.LockOSThread()
	defer runtime.UnlockOSThread()
	if f() != C.waveplan_RETURNED {
		reason := C.GoString(C.waveplan_stopped())
		c.free()
		return fmt.Errorf("%w: %s", ErrLost, reason)
	}
	return nil
}

// A result that can fail is a tag and then a union, which cgo shows as bytes. Every such type
// lists its cases in the same order.
func refusal(kind C.uint8_t, union []byte) error {
	if kind == C.waveplan_NothingOrProblem_ok {
		return nil
	}
	return problems[union[0]]
}

// member reads a union as one of its members.
func member[T any](union []byte) *T { return (*T)(unsafe.Pointer(&union[0])) }

// change is call for an export that returns nothing, but may be refused.
func (c *Campaign) change(f func(*C.waveplan_NothingOrProblem) status, texts ...string) error {
	var result C.waveplan_NothingOrProblem
	if err := c.call(func() status { return f(&result) }, texts...); err != nil {
		return err
	}
	return refusal(result.kind, result.anon0[:])
}

func str(s string) C.waveplan_Str {
	return C.waveplan_Str{data: (*C.char)(unsafe.Pointer(unsafe.StringData(s))), size: C.size_t(len(s))}
}

func goText(text C.waveplan_Text) string {
	return string(unsafe.Slice((*byte)(unsafe.Pointer(text.data)), text.size))
}

// moment checks a time's range, because one outside it would stop the call.
func moment(t time.Time) (C.waveplan_Moment, error) {
	const limit = 1 << 59 / 1_000_000
	if seconds := t.Unix(); seconds <= -limit || seconds >= limit {
		return 0, ErrBadTime
	}
	return C.waveplan_Moment(t.UnixMicro()), nil
}

func haltDecision(halt *C.waveplan_Halt) Decision {
	return Decision{Kind: Halt, Variant: goText(halt.variant), Halt: int(halt.number), Reason: causes[halt.cause]}
}

// mayHalt is call for an export that may return a halt.
func (c *Campaign) mayHalt(f func(*C.waveplan_HaltOrNoneOrProblem) status, texts ...string) (Decision, error) {
	var decision Decision
	var result C.waveplan_HaltOrNoneOrProblem
	err := c.call(func() status {
		if s := f(&result); s != C.waveplan_RETURNED || result.kind != C.waveplan_HaltOrNoneOrProblem_ok {
			return s
		}
		halt := member[C.waveplan_HaltOrNone](result.anon0[:])
		if halt.is_some {
			decision = haltDecision(&halt.value)
		}
		return C.waveplan_try_drop_HaltOrNone(c.heap, halt)
	}, texts...)
	if err != nil {
		return Decision{}, err
	}
	return decision, refusal(result.kind, result.anon0[:])
}
