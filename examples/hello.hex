# Prints a greeting, with documented opcodes only.
8A 00   # 00  LD X,0
84 0B   # 02  LD A,[0B+X]
11 0A   # 04  JZ 0A
01      # 06  OUT A
42      # 07  INC X
10 02   # 08  JMP 02
00      # 0A  HALT
48 65 6C 6C 6F 21 0A 00
