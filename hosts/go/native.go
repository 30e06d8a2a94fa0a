package waveplan

// #cgo LDFLAGS: ${SRCDIR}/lib/libwaveplan.a
// #include <stdlib.h>
// #include "library.h"
import "C"

import (
	_ "embed"
	"fmt"
	"runtime"
	"sync"
	"time"
	"unicode/utf8"
	"unsafe"
)

// Go's cache doesn't look at an archive in LDFLAGS, so this makes it notice a new build.
//
//go:embed lib/libwaveplan.a
var _ string

// A Campaign is the rollout of one update. Any number of goroutines may use it at once.
// Close it to free its memory.
type Campaign struct {
	mutex sync.Mutex
	// Both are in C's memory, since the library keeps pointers to them. They're nil once closed.
	heap   *C.waveplan_Heap
	handle *C.waveplan_Campaign
}

// A callEnd says whether a call into the library returned, or was stopped partway.
type callEnd = C.waveplan_TryStatus

func allocate() *Campaign {
	return &Campaign{
		heap:   (*C.waveplan_Heap)(C.calloc(1, C.sizeof_waveplan_Heap)),
		handle: (*C.waveplan_Campaign)(C.calloc(1, C.sizeof_waveplan_Campaign)),
	}
}

// Close frees the campaign. Later calls fail with ErrClosed.
func (c *Campaign) Close() {
	c.mutex.Lock()
	defer c.mutex.Unlock()
	c.free()
}

func (c *Campaign) free() {
	if c.heap == nil {
		return
	}
	C.waveplan_free_heap(c.heap)
	C.free(unsafe.Pointer(c.heap))
	C.free(unsafe.Pointer(c.handle))
	c.heap, c.handle = nil, nil
}

// call runs f, which calls the library, with the campaign locked. It first checks the texts that f
// passes, because an invalid one would stop the call and so cost the whole campaign.
func (c *Campaign) call(f func() callEnd, texts ...string) error {
	for _, text := range texts {
		if !utf8.ValidString(text) {
			return ErrBadText
		}
	}

	c.mutex.Lock()
	defer c.mutex.Unlock()
	if c.heap == nil {
		return ErrClosed
	}

	// The reason why a call stopped is kept by its thread.
	runtime.LockOSThread()
	defer runtime.UnlockOSThread()
	if f() != C.waveplan_RETURNED {
		reason := C.GoString(C.waveplan_stopped())
		c.free()
		return fmt.Errorf("%w: %s", ErrLost, reason)
	}
	return nil
}

// member reads a union, which cgo shows as bytes, as one of its members.
func member[T any](union []byte) *T { return (*T)(unsafe.Pointer(&union[0])) }

// A reply points into the result of an export that may be refused. Each such result has a C type of
// its own, but all are a tag, whose cases are in the same order, and a union of a value and a problem.
type reply struct {
	kind  *C.uint8_t
	union []byte
}

func (r reply) isRefusal() bool { return *r.kind != C.waveplan_NothingOrProblem_ok }

// fetch is call for an export that may be refused, and that f makes fill in the reply. It returns the
// value or the refusal. Nothing frees the value, so for one that owns memory, use consume.
func fetch[Value any](c *Campaign, r reply, f func() callEnd, texts ...string) (*Value, error) {
	if err := c.call(f, texts...); err != nil {
		return nil, err
	}
	if r.isRefusal() {
		return nil, problems[r.union[0]]
	}
	return member[Value](r.union), nil
}

// consume is fetch for a value that owns memory. It passes that to read and then to drop, before
// the campaign is unlocked.
func consume[Value any](
	c *Campaign, r reply, f func() callEnd,
	read func(*Value), drop func(*C.waveplan_Heap, *Value) callEnd, texts ...string,
) error {
	_, err := fetch[Value](c, r, func() callEnd {
		if end := f(); end != C.waveplan_RETURNED || r.isRefusal() {
			return end
		}
		value := member[Value](r.union)
		read(value)
		return drop(c.heap, value)
	}, texts...)
	return err
}

// change is fetch for an export that returns nothing.
func (c *Campaign) change(f func(*C.waveplan_NothingOrProblem) callEnd, texts ...string) error {
	var result C.waveplan_NothingOrProblem
	_, err := fetch[struct{}](c, reply{&result.kind, result.anon0[:]}, func() callEnd { return f(&result) }, texts...)
	return err
}

// mayHalt is consume for an export that may return a halt.
func (c *Campaign) mayHalt(f func(*C.waveplan_HaltOrNoneOrProblem) callEnd, texts ...string) (Decision, error) {
	var decision Decision
	var result C.waveplan_HaltOrNoneOrProblem
	err := consume(c, reply{&result.kind, result.anon0[:]}, func() callEnd {
		return f(&result)
	}, func(halt *C.waveplan_HaltOrNone) {
		if halt.is_some {
			decision = haltDecision(&halt.value)
		}
	}, dropHaltOrNone, texts...)
	return decision, err
}

func str(s string) C.waveplan_Str {
	return C.waveplan_Str{data: (*C.char)(unsafe.Pointer(unsafe.StringData(s))), size: C.size_t(len(s))}
}

func goText(text C.waveplan_Text) string {
	return string(unsafe.Slice((*byte)(unsafe.Pointer(text.data)), text.size))
}

// moment checks a time's range, because one outside it would stop the call.
func moment(t time.Time) (C.waveplan_Moment, error) {
	const limit = 1 << 59 / 1_000_000
	if seconds := t.Unix(); seconds <= -limit || seconds >= limit {
		return 0, ErrBadTime
	}
	return C.waveplan_Moment(t.UnixMicro()), nil
}

func goTime(at C.waveplan_Moment) time.Time { return time.UnixMicro(int64(at)).UTC() }

func haltDecision(halt *C.waveplan_Halt) Decision {
	return Decision{Kind: Halt, Variant: goText(halt.variant), Halt: int(halt.number), Reason: causes[halt.cause]}
}

// These are for consume, since cgo can't pass a C function as a value.

func dropHalt(heap *C.waveplan_Heap, halt *C.waveplan_Halt) callEnd {
	return C.waveplan_try_drop_Halt(heap, halt)
}

func dropHaltOrNone(heap *C.waveplan_Heap, halt *C.waveplan_HaltOrNone) callEnd {
	if !halt.is_some {
		return C.waveplan_RETURNED // It owns nothing, so most reports need no second call.
	}
	return dropHalt(heap, &halt.value)
}

func dropEntry(heap *C.waveplan_Heap, entry *C.waveplan_Entry) callEnd {
	return C.waveplan_try_drop_Entry(heap, entry)
}

func dropEntries(heap *C.waveplan_Heap, list *C.waveplan_EntryList) callEnd {
	return C.waveplan_try_drop_EntryList(heap, list)
}
