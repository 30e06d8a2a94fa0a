package waveplan

// #include "library.h"
import "C"

import (
	"bytes"
	"unsafe"
)

// Save returns a snapshot of the whole campaign, for Load.
func (c *Campaign) Save() ([]byte, error) {
	var snapshot []byte
	err := c.call(func() callEnd {
		var list C.waveplan_U8List
		if end := C.waveplan_try_Campaign_save(c.heap, c.handle, &list); end != C.waveplan_RETURNED {
			return end
		}
		snapshot = bytes.Clone(unsafe.Slice((*byte)(list.data), list.size))
		return C.waveplan_try_drop_U8List(c.heap, &list)
	})
	return snapshot, err
}

// Load returns the campaign as it was saved. The library has no clock and no randomness, so making
// the calls that came after the snapshot again, in order, gives the same decisions.
//
// A variant that an earlier version left running is halted if it's over today's allowance. No
// Decision tells of that, so read each variant's Status after an upgrade.
func Load(snapshot []byte) (*Campaign, error) {
	c := allocate()
	input := C.waveplan_Bytes{data: (*C.uint8_t)(unsafe.SliceData(snapshot)), size: C.size_t(len(snapshot))}
	var result C.waveplan_CampaignOrProblem
	// The campaign is kept and not dropped. Close frees it with its heap.
	loaded, err := fetch[C.waveplan_Campaign](c, reply{&result.kind, result.anon0[:]}, func() callEnd {
		return C.waveplan_try_Campaign_load(c.heap, input, &result)
	})
	if err != nil {
		c.Close()
		return nil, err
	}
	*c.handle = *loaded
	return c, nil
}
