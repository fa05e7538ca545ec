package standby

// This file has all the code that crosses into C.

// #cgo LDFLAGS: ${SRCDIR}/lib/libstandby.a
// #include <stdlib.h>
// #include "lib/standby.h"
import "C"

import (
	"embed"
	"errors"
	"fmt"
	"runtime"
	"unsafe"
)

// Go only counts files in a subfolder as part of the package if they're embedded. Without this,
// its cache would miss a new build of the library, and `go mod vendor` would leave that behind.
//
//go:embed lib
var _ embed.FS

func placeVans(region Region, request Request, current []int) (Plan, Outcome, error) {
	call, err := beginCall()
	if err != nil {
		return Plan{}, Outcome{}, err
	}
	defer call.end()

	// With no capacity, the library takes its own copy of the list, on the call's heap.
	lent := call.sites(current)
	sites := C.standby_IntList{data: lent.data, size: lent.size}
	covers := make([]C.standby_Cover, len(region.Callouts))
	var figures C.standby_Figures
	var result C.standby_OutcomeOrRefusal
	status := C.standby_try_place_vans(call.heap,
		call.region(region), call.request(request), &sites, lendCovers(covers), &figures, &result)
	if status != C.standby_RETURNED {
		return Plan{}, Outcome{}, stopError()
	}

	payload := unsafe.Pointer(&result.anon0)
	if result.kind == C.standby_OutcomeOrRefusal_failed {
		return Plan{}, Outcome{}, refusalError((*C.standby_Refusal)(payload))
	}
	outcome := (*C.standby_Outcome)(payload)
	plan := readPlan(readList[int](sites), covers, int64(outcome.score), figures)
	return plan, Outcome{
		SwapCount: int(outcome.swap_count),
		Finished:  bool(outcome.is_finished),
		HeldBack:  bool(outcome.is_held_back),
	}, nil
}

func assess(region Region, sites []int) (Plan, error) {
	call, err := beginCall()
	if err != nil {
		return Plan{}, err
	}
	defer call.end()

	covers := make([]C.standby_Cover, len(region.Callouts))
	var figures C.standby_Figures
	var result C.standby_IntOrRefusal
	status := C.standby_try_assess(
		call.heap, call.region(region), call.sites(sites), lendCovers(covers), &figures, &result)
	if status != C.standby_RETURNED {
		return Plan{}, stopError()
	}

	payload := unsafe.Pointer(&result.anon0)
	if result.kind == C.standby_IntOrRefusal_failed {
		return Plan{}, refusalError((*C.standby_Refusal)(payload))
	}
	return readPlan(sites, covers, *(*int64)(payload), figures), nil
}

// A libraryCall owns what the library allocates during one call, and pins what Go lends it.
type libraryCall struct {
	heap   *C.standby_Heap
	pinner runtime.Pinner
}

func beginCall() (*libraryCall, error) {
	// The library keeps pointers to its heap, so that can't be in Go's memory.
	heap := (*C.standby_Heap)(C.calloc(1, C.sizeof_standby_Heap))
	if heap == nil {
		return nil, errors.New("standby: out of memory")
	}

	// The reason that a call stopped is kept for each thread, so stay on this one.
	runtime.LockOSThread()
	return &libraryCall{heap: heap}, nil
}

func (call *libraryCall) end() {
	C.standby_free_heap(call.heap)
	C.free(unsafe.Pointer(call.heap))
	call.pinner.Unpin()
	runtime.UnlockOSThread()
}

func (call *libraryCall) region(region Region) *C.standby_Region {
	return &C.standby_Region{
		site_count: C.int64_t(region.SiteCount),
		times:      call.numbers(region.Times),
		callouts:   call.numbers(region.Callouts),
		target:     C.uint32_t(region.Target),
		penalty:    C.uint16_t(region.Penalty),
		busy_share: C.int64_t(region.BusyShare),
	}
}

func (call *libraryCall) request(request Request) *C.standby_Request {
	lent := C.standby_Request{
		van_count:  C.int64_t(request.VanCount),
		pinned:     call.sites(request.Pinned),
		least_gain: C.int64_t(request.LeastGain),
	}
	if request.MaxSwaps != nil {
		lent.max_swaps = C.standby_IntOrNone{is_some: true, value: C.int64_t(*request.MaxSwaps)}
	}
	return &lent
}

func (call *libraryCall) numbers(numbers []uint32) C.standby_U32Slice {
	if len(numbers) == 0 {
		return C.standby_U32Slice{}
	}
	call.pinner.Pin(&numbers[0])
	return C.standby_U32Slice{data: (*C.uint32_t)(&numbers[0]), size: C.size_t(len(numbers))}
}

// sites lends a copy, so the caller's slices may overlap and are never written to.
func (call *libraryCall) sites(sites []int) C.standby_IntSlice {
	if len(sites) == 0 {
		return C.standby_IntSlice{}
	}
	copied := make([]C.int64_t, len(sites))
	for i, site := range sites {
		copied[i] = C.int64_t(site)
	}
	call.pinner.Pin(&copied[0])
	return C.standby_IntSlice{data: &copied[0], size: C.size_t(len(copied))}
}

func lendCovers(covers []C.standby_Cover) C.standby_MutableCoverSlice {
	return C.standby_MutableCoverSlice{data: unsafe.SliceData(covers), size: C.size_t(len(covers))}
}

func readPlan(sites []int, covers []C.standby_Cover, score int64, figures C.standby_Figures) Plan {
	return Plan{
		Sites:        sites,
		Cover:        readCovers(covers),
		Score:        score,
		Workloads:    readList[int64](figures.workloads),
		LateCallouts: int64(figures.late_callouts),
	}
}

// readList copies a list off the call's heap.
func readList[Number int | int64](list C.standby_IntList) []Number {
	read := make([]Number, list.size)
	for i, number := range unsafe.Slice(list.data, list.size) {
		read[i] = Number(number)
	}
	return read
}

var strengths = [...]Strength{
	C.standby_Strength_late:      Late,
	C.standby_Strength_single:    Single,
	C.standby_Strength_backed_up: BackedUp,
}

func readCovers(covers []C.standby_Cover) []Cover {
	read := make([]Cover, len(covers))
	for area, cover := range covers {
		read[area] = Cover{First: readResponder(cover.first), Strength: strengths[cover.strength]}
		if cover.backup.is_some {
			backup := readResponder(cover.backup.value)
			read[area].Backup = &backup
		}
	}
	return read
}

func readResponder(responder C.standby_Responder) Responder {
	return Responder{Van: int(responder.van), Time: uint32(responder.time)}
}

func refusalError(refusal *C.standby_Refusal) error {
	switch refusal.kind {
	case C.standby_Refusal_empty_region:
		return ErrEmptyRegion
	case C.standby_Refusal_wrong_matrix_size:
		return ErrMatrixSize
	case C.standby_Refusal_score_too_large:
		return ErrScoreTooLarge
	case C.standby_Refusal_no_vans:
		return ErrNoVans
	case C.standby_Refusal_more_vans_than_sites:
		return ErrTooManyVans
	case C.standby_Refusal_more_pins_than_vans:
		return ErrTooManyPins
	case C.standby_Refusal_negative_max_swaps:
		return ErrMaxSwaps
	case C.standby_Refusal_busy_share_out_of_range:
		return ErrBusyShare
	case C.standby_Refusal_least_gain_out_of_range:
		return ErrLeastGain
	case C.standby_Refusal_no_callouts:
		return ErrNoCallouts
	case C.standby_Refusal_unknown_site:
		return fmt.Errorf("%w %d", ErrUnknownSite, refusedSite(refusal))
	case C.standby_Refusal_site_without_times:
		return fmt.Errorf("%w (site %d)", ErrNoTimes, refusedSite(refusal))
	}
	// Only wrong_cover_size is left, and this file sizes the covers itself.
	panic(fmt.Sprintf("standby: unexpected refusal %d", refusal.kind))
}

func refusedSite(refusal *C.standby_Refusal) int64 {
	return *(*int64)(unsafe.Pointer(&refusal.anon0))
}

// stopError says why a call didn't return, such as that memory ran out.
func stopError() error {
	return fmt.Errorf("standby: the library stopped: %s", C.GoString(C.standby_stopped()))
}
