#include "lib/waveplan_rt.c"
#include "lib/waveplan_try.c"
