package waveplan

// #include "library.h"
import "C"

import (
	"bytes"
	"unsafe"
)

// Save returns a snapshot of the whole campaign, for Load.
func (c *Campaign) Save() ([]byte, error) {
	var snapshot []byte
	err := c.call(func() status {
		var list C.waveplan_U8List
		if s := C.waveplan_try_Campaign_save(c.heap, c.handle, &list); s != C.waveplan_RETURNED {
			return s
		}
		snapshot = bytes.Clone(unsafe.Slice((*byte)(list.data), list.size))
		return C.waveplan_try_drop_U8List(c.heap, &list)
	})
	return snapshot, err
}

// Load returns the campaign as it was saved. The library has no clock and no randomness, so making
// the calls that came after the snapshot again, in order, gives the same decisions.
//
// A variant that an earlier version left running is halted if it's over today's allowance. No
// Decision tells of that, so read each variant's Status after an upgrade.
func Load(snapshot []byte) (*Campaign, error) {
	c := allocate()
	input := C.waveplan_Bytes{data: (*C.uint8_t)(unsafe.SliceData(snapshot)), size: C.size_t(len(snapshot))}
	var result C.waveplan_CampaignOrProblem
	err := c.call(func() status { return C.waveplan_try_Campaign_load(c.heap, input, &result) })
	if err == nil {
		err = refusal(result.kind, result.anon0[:])
	}
	if err != nil {
		c.Close()
		return nil, err
	}
	*c.handle = *member[C.waveplan_Campaign](result.anon0[:])
	return c, nil
}
