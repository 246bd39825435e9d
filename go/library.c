// cgo only compiles the C files in this folder.
#include "lib/pageload_rt.c"
#include "lib/pageload_try.c"
