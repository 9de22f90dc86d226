# Counts the bits that are set in B7, with an opcode that isn't in the manual. 69 fires the rows of
# both DEC A and TEST A, so the result bus carries A & (A-1), which clears A's lowest set bit.
86 B7   # 00  LD A,B7
8A 30   # 02  LD X,'0'
42      # 04  INC X
69      # 05  nobody designed this
14 04   # 06  JNZ 04
02      # 08  OUT X
86 0A   # 09  LD A,newline
01      # 0B  OUT A
00      # 0C  HALT
