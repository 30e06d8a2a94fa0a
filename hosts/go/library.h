#include "lib/waveplan.h"

// The header defines these types' names as macros too, which confuses cgo.
#undef waveplan_Str
#undef waveplan_Text
#undef waveplan_WaveList
#undef waveplan_VerdictList
#undef waveplan_OrderSlice
#undef waveplan_Bytes
#undef waveplan_U8List
#undef waveplan_EntryList
