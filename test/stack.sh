#!/bin/sh
# Checks the README's figures for the stack.
#
# A C host fills a thread's stack with a pattern, makes one call, and sees how much was overwritten.
# Then it makes the call again, on a thread that has only as much stack as the README asks for.
. test/support/setup.sh
needs cc

cat >"$folder/host.c" <<'END'
#include "probe.h"
#include <pthread.h>
#include <stdio.h>
#include <stdlib.h>
#include <string.h>

enum { fixed_bytes = FIXED_KB * 1024, items = 700, pattern = 0xa5 };
enum { thread_bytes = 128 * 1024, thread_items = 1400 };

// Each cell of the matrix is a run of items.
typedef struct { int64_t rows, columns, run, spare; } Call;

static _Alignas(4096) unsigned char stack[4 << 20];
static size_t used;

static void *make_call(void *argument) {
  Call call = *(Call *)argument;
  probe_run(call.rows, call.columns, call.run, call.spare);
  return NULL;
}

static void *measure_call(void *argument) {
  make_call(argument);
  unsigned char *deepest = stack;
  while (*deepest == pattern) deepest++;
  used = (unsigned char *)__builtin_frame_address(0) - deepest;
  return NULL;
}

static size_t measure(Call call) {
  pthread_t thread;
  pthread_attr_t attributes;
  memset(stack, pattern, sizeof stack);
  pthread_attr_init(&attributes);
  pthread_attr_setstack(&attributes, stack, sizeof stack);
  if (pthread_create(&thread, &attributes, measure_call, &call) != 0) return sizeof stack;
  pthread_join(thread, NULL);
  return used;
}

// If that's too little stack, the call ends the process.
static void run_within(size_t bytes, Call call) {
  pthread_t thread;
  pthread_attr_t attributes;
  pthread_attr_init(&attributes);
  if (pthread_attr_setstacksize(&attributes, (bytes + 4095) / 4096 * 4096) != 0) abort();
  if (pthread_create(&thread, &attributes, make_call, &call) != 0) abort();
  pthread_join(thread, NULL);
}

int main(void) {
  // Each method's paths, and then shapes whose cuts and margins recurse many times.
  static const int64_t shapes[][2] = {
    {100, 100}, {2, 3}, {13, 17}, {16, 24}, {3, 4099}, {15, 2000}, {131, 307}, {128, 192},
    {233, 377}, {987, 1597}, {4181, 6765}, {6007, 10007}, {3, 999983}, {3, 4000037}, {1009, 20011},
  };
  static const int64_t runs[] = {RUNS};
  size_t most = 0, limit = fixed_bytes + items * ITEM_SIZE;
  for (size_t s = 0; s < sizeof shapes / sizeof *shapes; s++) {
    for (int way = 0; way < 4 * (int)(sizeof runs / sizeof *runs); way++) {
      int64_t rows = shapes[s][0], columns = shapes[s][1], run = runs[way / 4];
      if (rows * columns * run * ITEM_SIZE > 256 << 20) continue;
      int64_t spare = way & 1 ? columns * run : 0;
      Call call = way & 2 ? (Call){rows, columns, run, spare} : (Call){columns, rows, run, spare};
      size_t bytes = measure(call);
      if (bytes > most) most = bytes;
      run_within(thread_bytes + thread_items * ITEM_SIZE, call);
    }
  }

  printf("items of %d bytes: %zu bytes of stack, of %zu allowed\n", ITEM_SIZE, most, limit);

  // The cycles' buffer alone has 512 items, so less than that means that the measure is broken.
  return most > limit || most < 512 * ITEM_SIZE;
}
END

# Takes an item's size, and an item, and checks $call with each of $runs. The runtime's reserve
# depends on a library's widest item, so each gets a library of its own.
check() {
  cat >"$folder/probe.stet" <<END
import transpose

export fn run(rows: Size, columns: Size, run: Size, spare: Size) {
  var items = List.filled(rows * columns * run, $2), scratch = List.filled(spare, $2)
  _ = transpose.$call catch e { panic("{e}") }
}
END
  out=$(mktemp -d "$folder/out_XXXXXX")
  stet build --lib c "$folder/probe.stet" -o "$out"
  cc -O2 -DITEM_SIZE="$1" -DRUNS="$runs" -DFIXED_KB="$fixed_kb" -iquote "$out" "$folder/host.c" \
    "$out/libprobe.a" -pthread -Wl,-z,now -o "$out/host"
  "$out/host"
}

check_each_item() {
  echo "$call"
  check 1 'u8(0)'
  check 8 '0.0'
  check 1024 '[0.0; 128]'
}

call='in_place(edit items, rows, columns, edit scratch)' runs=1 fixed_kb=16
check_each_item

# These take one step with runs of 1, two such steps, and one with long runs.
call='reorder(edit items, [rows, columns, run], [1, 0, 2], edit scratch)' runs=1,3,64 fixed_kb=18
check_each_item
