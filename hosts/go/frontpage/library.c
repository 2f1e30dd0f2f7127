#include "lib/frontpage_rt.c"
#include "lib/frontpage_try.c"
