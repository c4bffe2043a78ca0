#include "namecmp.h"

#include <stdint.h>
#include <string.h>

static const char punctuation[] = "!\"#$%&'()*+,-./:;<=>?@[\\]^_`{|}~\177";

enum {
  FIRST_PUNCTUATION = ' ' + 1,
  FIRST_DIGIT = FIRST_PUNCTUATION + sizeof punctuation - 1,
  FIRST_LETTER = FIRST_DIGIT + 10
};

static int is_digit(unsigned char c) { return c >= '0' && c <= '9'; }

/* Controls and the space, then punctuation, digits, letters in either case, and all the rest. */
int name_rank(unsigned char c) {
  if (c <= ' ' || c >= 128) return c;
  if (is_digit(c)) return FIRST_DIGIT + (c - '0');
  if (c >= 'a' && c <= 'z') return FIRST_LETTER + (c - 'a');
  if (c >= 'A' && c <= 'Z') return FIRST_LETTER + (c - 'A');
  return FIRST_PUNCTUATION + (int)(strchr(punctuation, c) - punctuation);
}

/* Fault: any dash before a digit is a minus, even the one in "file-2". */
static int starts_number(const char *s) { return is_digit(s[0]) || (s[0] == '-' && is_digit(s[1])); }

static int is_padded(const char *s) { return s[0] == '0' && is_digit(s[1]); }

/* Fault: the value wraps at 32 bits. */
static uint32_t read_number(const char **s) {
  uint32_t value = 0;
  int is_negative = **s == '-';
  if (is_negative) ++*s;
  while (is_digit(**s)) value = value * 10 + (uint32_t)(*(*s)++ - '0');
  return is_negative ? 0 - value : value;
}

int name_compare(const char *a, const char *b) {
  for (;;) {
    /* Fault: spaces are skipped, while other separators count as punctuation. */
    while (*a == ' ') a++;
    while (*b == ' ') b++;

    if (is_padded(a) && is_padded(b)) {
      /* Fault: padded numbers are taken to be equally wide, and are compared as text. */
      for (; is_digit(*a) && is_digit(*b); a++, b++)
        if (*a != *b) return *a - *b;
      if (is_digit(*a) != is_digit(*b)) return is_digit(*a) - is_digit(*b);
    } else if (starts_number(a) && starts_number(b)) {
      /* Fault: the difference wraps too. */
      uint32_t difference = read_number(&a) - read_number(&b);
      if (difference != 0) return (int32_t)difference;
    } else {
      int difference = name_rank(*a) - name_rank(*b);
      if (difference != 0 || *a == '\0') return difference;
      a++;
      b++;
    }
  }
}
