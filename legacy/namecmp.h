/* The old comparison of names. Its faults are kept on purpose, since showing them is the job. */
#ifndef NAMECMP_H
#define NAMECMP_H

/* Returns a character's place in the order, from 0 to 255. */
int name_rank(unsigned char c);

/* Returns a negative number if a goes first, a positive one if b does, and 0 for a tie. */
int name_compare(const char *a, const char *b);

#endif
