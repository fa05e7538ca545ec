// Has cgo compile the C that comes with the built library.
#include "lib/standby_rt.c"
#include "lib/standby_try.c"
