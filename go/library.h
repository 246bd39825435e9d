#pragma once
#include "lib/pageload.h"
#include "pool.h"

// The header defines these names as themselves, and cgo then finds them inconsistent between files.
#undef pageload_Bytes
#undef pageload_IntList
#undef pageload_U8List
#undef pageload_U8ListList
#undef pageload_WindowList

// A tracker, the heap that all of its calls have to use, and the pool that they're both in.
typedef struct {
  Pool *pool;
  pageload_Heap heap;
  pageload_Tracker tracker;
} State;

// These are written in Go, in report.go and parcel.go.
void pageloadCollectReport(void *context, pageload_Report *report);
void pageloadCollectParcel(void *context, pageload_Bytes parcel);
