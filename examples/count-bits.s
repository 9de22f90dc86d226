# Counts the bits that are set in B7, with an opcode that isn't in the manual.
name 69 CLEAR A         # clears A's lowest set bit

        LD A,B7
        LD X,'0'        # the count, as a digit
loop:   INC X
        CLEAR A
        JNZ loop
        OUT X
        LD A,0A         # a newline
        OUT A
        HALT
