// Package allocator lets a test count C's allocations, and make them fail. It takes over malloc in
// any program that links it, so the tests that need it are kept here.
package allocator

/*
#cgo LDFLAGS: -Wl,--wrap=malloc -Wl,--wrap=calloc -Wl,--wrap=realloc -Wl,--wrap=free
#include <stdbool.h>
#include <stdlib.h>

static __thread bool is_limited;
static __thread long left, held;

static void begin_limit(long count) { is_limited = true, left = count, held = 0; }
static long end_limit(void) { is_limited = false; return held; }

static bool is_refused(void) { return is_limited && left-- <= 0; }
static void *counted(void *block) { held += block != NULL; return block; }

void *__real_malloc(size_t size);
void *__real_calloc(size_t count, size_t size);
void *__real_realloc(void *block, size_t size);
void __real_free(void *block);

void *__wrap_malloc(size_t size) { return is_refused() ? NULL : counted(__real_malloc(size)); }

void *__wrap_calloc(size_t count, size_t size) {
	return is_refused() ? NULL : counted(__real_calloc(count, size));
}

void *__wrap_realloc(void *block, size_t size) {
	if (block == NULL) return __wrap_malloc(size);
	return is_refused() ? NULL : __real_realloc(block, size);
}

void __wrap_free(void *block) {
	held -= block != NULL;
	__real_free(block);
}
*/
import "C"

import "runtime"

// Limit runs work, and lets only its first count allocations succeed. It returns how many blocks
// work didn't free.
func Limit(count int, work func()) int {
	runtime.LockOSThread()
	defer runtime.UnlockOSThread()

	C.begin_limit(C.long(count))
	work()
	return int(C.end_limit())
}
