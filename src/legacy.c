// The C side of legacy.stet.
// files: legacy
// cc: -O2 -Ilegacy legacy/namecmp.c
#include "stet.h"
#include <stdlib.h>
#include <string.h>
#include "namecmp.h"

static U8Array256 legacy_ranking(void) {
  U8Array256 ranking;
  for (int byte = 0; byte < 256; byte++) ranking.data[byte] = (uint8_t)name_rank((unsigned char)byte);
  return ranking;
}

// Bytes don't end in a zero, so this copies them to `buffer`, which has room for one more.
static const char *c_string(char *buffer, Bytes bytes) {
  if (bytes.size > 0) memcpy(buffer, bytes.data, bytes.size);
  buffer[bytes.size] = '\0';
  return buffer;
}

static int8_t sign(int number) { return (number > 0) - (number < 0); }

static I8List legacy_compare_both_ways(Bytes name, BytesList others) {
  size_t longest = 0;
  for (size_t at = 0; at < others.size; at++)
    if (others.data[at].size > longest) longest = others.data[at].size;

  const char *first = c_string(stet_allocate(name.size + 1), name);
  char *buffer = stet_allocate(longest + 1);
  I8List signs = {stet_allocate(2 * others.size), 2 * others.size};
  for (size_t at = 0; at < others.size; at++) {
    const char *second = c_string(buffer, others.data[at]);
    signs.data[2 * at] = sign(name_compare(first, second));
    signs.data[2 * at + 1] = sign(name_compare(second, first));
  }
  return signs;
}
