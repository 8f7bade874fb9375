P1
48 40
010000000011000000000000000000000110000000000000
000000001000000000000010000100101110110010000000
000000100010000000010000000010000010001001100100
000110001000010000000000000000000001100000000011
000000000000001000000000000000000001000000000000
100000000000010010000000001011000000000000000000
000000111000000000000100100010010010001000101000
000000000100100010100000010010100000000101001001
000000000000011110011000000010000000001000001010
111000000001010010000010000000000110100000010000
010000000000000001100001110001011101001000000000
000000000001100010101001000000000001100001010000
000001000001010110010100111001000111010000000000
000100000000000110000100000111000000001000000000
110000010000001100110001001111010001000000000000
000000011000000010010111111101010000100010010000
000000000000001000011000111001000000000100011000
000110000000000101010111100110010001000010000000
000000000011100111011100111001100110000000000010
000000100010001100100011001101000101000100000000
000100000000000010010011111111010100010001000000
000000100100010011011110001010010000100000000000
000000000111000011011111110101101110000010000000
001000101001100001111000100101111110000000000000
010000000000000000001011101011101111000010000000
000001000000110111111011010011101001010110001000
000000000010100001110101110110110000001000000000
000000000001010010110001101111100000100000000000
000000001000010001001001101010001000000000000000
000010000000001011100010101000010100000000100000
000000100010011001111011001000000010000000000100
000010000000010010001000010010100010000000000000
000000100010110000000000010001110000000000000000
000000100000010111101010110101100001000000011000
000001000010000000000110001000000000000010000000
000000000100000100011000100100000011000000010000
000001100000000000111111000001001000000000000100
000000001000000010010111010110100010100000000000
000000000000001010010001000010010001000100000000
000000000000000100010000010000100000100000000000
