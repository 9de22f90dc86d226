# The Thrift-8, whose designer decoded no more bits than the manual's opcodes needed.
#
# A row has a pattern for the opcode, a pattern for the flags Z and C, a step and a transfer.
# An x matches either bit. T0 always fetches the opcode, adds 1 to PC and sets W to FF.
#
# Buses:     addr, left, right, result, carry, next. Each is the AND of its sources.
#            With no source it's all ones, except next, which is then the following step.
# To addr:   PC W S X
# To left:   A X
# To right:  A X S PC W mem
# To result: left right left+right left-right left|right left^right right+1 right-1
#            right<<1 right>>1. The sum, the difference and the shifts drive carry too.
# From it:   A X S PC W mem out Z. Z is set if the result is zero.
# Others:    carry -> C, PC+1 -> PC, S+1 -> S, S-1 -> S, T0 to T7 -> next, 0 -> clock

# Moves are 0000 ddss, with one bit for each destination and one for each source.
name 00 HALT
name 01 OUT A
name 02 OUT X
name 06 LD A,X
name 09 LD X,A

00000000 xx T1 0 -> clock
0000xxx1 xx T1 A -> right
0000xx1x xx T1 X -> right
0000xxxx xx T1 right -> result
0000x1xx xx T1 result -> A
0000x1xx xx T1 result -> Z
00001xxx xx T1 result -> X
00001xxx xx T1 result -> Z
000000x1 xx T1 result -> out
0000001x xx T1 result -> out
0000xxxx xx T1 T0 -> next

# Jumps are 0001 vvvv. Each v bit can veto the jump, since T0 ANDed with any step is T0.
# CALL and RET borrow these rows, and RET ignores the byte that they read.
name 10 JMP n
name 11 JZ n
name 12 JC n
name 14 JNZ n
name 18 JNC n

00x1xxxx xx T1 PC -> addr
00x1xxxx xx T1 mem -> right -> result -> W
00x1xxxx xx T1 PC+1 -> PC
00x1xxx1 0x T1 T0 -> next
00x1xx1x x0 T1 T0 -> next
0001x1xx 1x T1 T0 -> next
00011xxx x1 T1 T0 -> next
0001xxxx xx T1 T6 -> next
00xxxxxx xx T6 W -> right -> result
00x1xxxx xx T6 result -> PC
00xxxxxx xx T6 T0 -> next

# The stack's opcodes are 001j pqrr: j to jump, p to push, q to pop, and a bit each for X and A.
name 20 NOP
name 25 POP A
name 26 POP X
name 29 PUSH A
name 2A PUSH X
name 34 RET
name 38 CALL n

001000x0 xx T1 T0 -> next
001x1xxx xx T1 T3 -> next
001x1xxx xx T3 S-1 -> S
001x1xxx xx T4 S -> addr
0010xxx1 xx T4 A -> right
0010xx1x xx T4 X -> right
0011xxxx xx T4 PC -> right
001x1xxx xx T4 right -> result -> mem
001x1xxx xx T4 T6 -> next
00101xxx xx T4 T0 -> next
001xx1xx xx T1 T5 -> next
001xx1xx xx T5 S -> addr
001xx1xx xx T5 mem -> right -> result -> W
001xx1xx xx T5 S+1 -> S
0010x1x1 xx T6 result -> A
0010x11x xx T6 result -> X

# Changes in place are 01 fff ttt: a function, and a bit each for memory, X and A.
name 41 INC A
name 42 INC X
name 44 INC [n]
name 49 DEC A
name 4A DEC X
name 4C DEC [n]
name 51 SHL A
name 52 SHL X
name 54 SHL [n]
name 59 SHR A
name 5A SHR X
name 5C SHR [n]
name 61 TEST A
name 62 TEST X
name 64 TEST [n]

01xxx1xx xx T1 PC -> addr
01xxx1xx xx T1 mem -> right -> result -> W
01xxx1xx xx T1 PC+1 -> PC
01xxxxx1 xx T2 A -> right
01xxxx1x xx T2 X -> right
01xxxxxx xx T2 W -> addr
01xxx1xx xx T2 mem -> right
01000xxx xx T2 right+1 -> result
01x01xxx xx T2 right-1 -> result
01x10xxx xx T2 right<<1 -> result
01x11xxx xx T2 right>>1 -> result
011xxxxx xx T2 right -> result
01xxxxx1 xx T2 result -> A
01xxxx1x xx T2 result -> X
01xxx1xx xx T2 result -> mem
01xxxxxx xx T2 result -> Z
01x1xxxx xx T2 carry -> C
01xxxxxx xx T2 T0 -> next

# The rest are 1 fff rr mm: a function, a bit each for X and A, and the operand's mode.
name 84 LD A,[n+X]
name 85 LD A,[n]
name 86 LD A,n
name 88 LD X,[n+X]
name 89 LD X,[n]
name 8A LD X,n
name 94 AND A,[n+X]
name 95 AND A,[n]
name 96 AND A,n
name 98 AND X,[n+X]
name 99 AND X,[n]
name 9A AND X,n
name A4 OR A,[n+X]
name A5 OR A,[n]
name A6 OR A,n
name A8 OR X,[n+X]
name A9 OR X,[n]
name AA OR X,n
name B4 XOR A,[n+X]
name B5 XOR A,[n]
name B6 XOR A,n
name B8 XOR X,[n+X]
name B9 XOR X,[n]
name BA XOR X,n
name C4 ST A,[n+X]
name C5 ST A,[n]
name C8 ST X,[n+X]
name C9 ST X,[n]
name D4 ADD A,[n+X]
name D5 ADD A,[n]
name D6 ADD A,n
name D8 ADD X,[n+X]
name D9 ADD X,[n]
name DA ADD X,n
name E4 SUB A,[n+X]
name E5 SUB A,[n]
name E6 SUB A,n
name E8 SUB X,[n+X]
name E9 SUB X,[n]
name EA SUB X,n
name F4 CMP A,[n+X]
name F5 CMP A,[n]
name F6 CMP A,n
name F8 CMP X,[n+X]
name F9 CMP X,[n]
name FA CMP X,n

# T1 reads n, T2 adds X to it, and T3 goes to memory. Each mode bit skips some of that.
1xxxxxxx xx T1 PC -> addr
1xxxxxxx xx T1 mem -> right -> result -> W
1xxxxxxx xx T1 PC+1 -> PC
1xxxxxx1 xx T1 T3 -> next
10xxxx1x xx T1 T6 -> next
11x1xx1x xx T1 T5 -> next
111xxx1x xx T1 T5 -> next
1xxxxxxx xx T2 X -> left
1xxxxxxx xx T2 W -> right
1xxxxxxx xx T2 left+right -> result -> W
1xxxxxxx xx T3 W -> addr
10xxxxxx xx T3 mem -> right -> result -> W
11x1xxxx xx T3 mem -> right -> result -> W
111xxxxx xx T3 mem -> right -> result -> W
10xxxxxx xx T3 T6 -> next
11xxxxxx xx T3 T5 -> next

# A store is over at T3.
1100x1xx xx T3 A -> left
11001xxx xx T3 X -> left
1100xxxx xx T3 left -> result -> mem
1100xxxx xx T3 T0 -> next

# The adder works at T5. After a subtraction, C means a borrow.
1xxxx1xx xx T5 A -> left
1xxx1xxx xx T5 X -> left
1xxxxxxx xx T5 W -> right
1x0xxxxx xx T5 left+right -> result
1x1xxxxx xx T5 left-right -> result
1x0xx1xx xx T5 result -> A
1xx0x1xx xx T5 result -> A
1x0x1xxx xx T5 result -> X
1xx01xxx xx T5 result -> X
1xxxxxxx xx T5 result -> Z
1xxxxxxx xx T5 carry -> C
1xxxxxxx xx T5 T0 -> next

# Loads and logic work at T6. There's no AND gate: both operands just drive the result bus.
1xxxx1xx xx T6 A -> left
1xxx1xxx xx T6 X -> left
1xxxxxxx xx T6 W -> right
1x0xxxxx xx T6 right -> result
1x01xxxx xx T6 left -> result
1x10xxxx xx T6 left|right -> result
1x11xxxx xx T6 left^right -> result
1xxxx1xx xx T6 result -> A
1xxx1xxx xx T6 result -> X
1xxxxxxx xx T6 result -> Z
1xxxxxxx xx T6 T0 -> next
