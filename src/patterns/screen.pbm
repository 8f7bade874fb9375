P1
140 136
10000001000000000000000000010011101100100000000100000010001000000001000000110010100000010001001100101000000100000000000000000000000000000000
00010010000000000000000000110001010000000000000000000000000000000010000001001001000100110001010010000001001000000000000000000000000000000000
00000000000000000000000000000000000000000000000000000000001000000000000000000010000000000010000000100000000000000000000000000000000000000000
00000000000000000000000000010010000000010000000000100000000100000001001100000001001000010011000000010010000100110000000100000000000000000000
00000000000000000000000000000000000000000000000000000000000001000001000110100000000000000000001000000000000100011010000000000000000000000000
00000000000000000000011100000000000000000000000000000000000001111111100000100000001000001000000000000010000010000010000001110000000000000000
00000000000000001100011000100000000000000000001000000010110011101010010000000100000000100000000001000000001000000000110011101010000000000000
00000000000000000000100000000000000000001000000010000000000010001000000000000000100000000000000000001000000000000000000010001100100000000000
00000100000000010000000001000000000000000000010000000000000000010100000000000000000001000000000000000000010000000000000000010100000000000000
00000000000001010000000000000000000000000000000011100100000000000000000001000000000000000000010000000000000000000000000000000000101001000000
00000000000000000000001000000000000000000011000000000000000000110000000000000000001100000000000000000011000000000000000000100000000000000000
00000000000100000000000000000000000000011010000000000000000100000000000000000000000000000000000000000000000000000000000000000000000000000001
00000001011100100010000000010000001101101000000100010010001010000001000100110010100000010000001100101000000100000010001000000000000000100110
00000011000100000000000000000000010010010001001100000000000000010010000001000000000000110000000000000000001000000000000000000000000000000000
00000010000000000000000000000000000000100000000000000000001000000000000000000010000000000000000000100000000000000000000000000000000000000000
00000101001000000000000000010011000000010000000100100000000100000001001100000001000000010011000000010000000100100000000000000000001000000000
01010000000000000000000000000001101000000000000000000010000000000000000000100000010100010001001000100000000000000000000000000000000000000000
01110000000000000000000000111000000000000010000010000000000001110000100000100000011111111000101010010111101110000000000000000000000000000000
11100010000000000000000000110100000001000000001000000000010000000011010010101101111111110110101011011110001101001000010000000010000000000000
10000000000000000000100011001000000000001000100000000000000010001100111000010000111011001110000000001100110011100000000010000000000000000000
00000100000000000000000101000000000000000001010000000000000100010101001100011101000101000000000000010001010000000001110100010100000000000000
00000000000000000001001000000000000000000000000000100101000110110010111001000001000000001000010000000000000010100101000110110000100000000000
00100000000000000000001100000000000000000011000000000111100110110000000000000000001100000000000000000011000000000000000000110000000000000000
00000000000000110001100000000000000000011000000000011011001110000000000000100001100000000000001000011000000000000000000110000000000100100000
00000001000100110110100000010001001100101000000101111011011010000001011100110010100000010001001100101000000100000010001010000001011110110010
00000000000111001000000000100000000000010001001111111100100100010011001101001001000100110001010010000000001000000000000000000010000101001001
00000000001110000000000000000000000000100011011001100000001000000000000000000010000000000010000000100000000000000000001000000000000000000010
00000001001100000001000000010010000000010011010100110000000100000001001100000001001000010011000000010000000100100000000100000000001000000001
00000001000100000000000000000000001000100101000100000010000000000001000100100000000000000000001000000000000000000000000000000000000000000000
00000011100000000000000000001000001001000111000010000010000001111011100000100000011100011000001000000110000010000000000000000000000000000000
00000010000000000100000000100000101011000100001000000000110001100010010010101100011000100100000011000000001000000000010000000010000000000000
10001100000000000000100000001010000000001000100010000000000010001100110000000000100011001100000000001000100000000000000010000000000000000000
00010100000000000000000101000001000000000001010000000000000000010100000000010101000101010001000000010001010000000000000000000100000000000000
00000000000000000000000000001110010000000000000011100100000100010001111101010001111100011110010100011011000011100100000000000000000000000000
00110000000000000000001100000000000000000011000000000010000000110000101111101011101101001011011010001011000000000100000000110000000000000000
10000000000000000001100000000000000000011000000000000010000111100001110110110011111110000001001100011000000110011011000110000000000000000000
10000001000000100010100000010001001101101000000101111011011010011101011110110110100000010111101101101000000101111011011010000001000000100010
00000000000000001001000100110001000010010001001100111100110101010011101111001001000100110011010010010001001100010100100100010011000000000000
00000000000000000010000000000000000000100000000000111000001000110010011100000010000000000010000000100000000000000000001000000000011000000000
00000000001000000001000000010010000000010010010101110000000100100101001100000001001001010011000000010010000100110000000100000001001100000001
00000000000000100000000000000000001000100101000101011010001101010001000110100011010100010001001000100000000000000010000000000000000100100000
00000000000000100000001000001000000000000111111111000010100001111011100000100000011110111000001000000111000010000000000000000000100000100000
00000010000000000100000000100000000011001110111101001010110011101011010010101101111000100100000011000000001000000000010000000010000000001100
00000000100000000000100010001000000000011110110010000000000010001100111000000000110011001010000000001000100010000000000010000000000000000000
00000100000000000000000001000000000010010001010000000001010100010100000000011101000101000000000100000001010000000000000000000100000000000000
00000000000000000000000000001010010100011000000011100101000110110001111001010001101100011110010000010000000010100100000000000000000000000000
00110000000000000000001100000000001010000011000000000110100010110000001001101000101100001000010010000011000000000000000000110000000000000000
00000000000000000001100000000001001100011000000000000011001111100001100110110001111010011001001100011000000000000010000000000000000000000000
10000001000000100010100000010111101101101000000101111011011010010011011110111110100100010111101101101000000101111011001010000001000000100010
00000010000000000000000100110011010010010001001100111100110110010011111111001101111101111111111010010001001100110100100100010010000000000000
00000000000000000010000000000010000000100001000001110000001100110110011110000011001101100111000000110010001001110000001000000000000000000000
00000000001000000001001000010011000000010010010101110000000100110111111101000001001101110111000000010010000100110000000100000001001000000001
00000000000000000000000000000000001000100101000101011010011101111011110110110111010110010101101000100101000100011010000001000000000000000000
00000000000000000000011100001000001000000111101110000010110111111111110100101100111110111100001000000111001010000010000001110000100000000000
00000010000000001100000000100000001011001110001101011010110111101011011110101101111111110100101011001110001000000000110000000010000000000000
00000000000000000000100011001000000000001000110011101001000111101100111100010001111011001110000000001100110010000000000010001000100000000000
00000100000000000000000101000000000000010001010110010011100100010101101100011101000101001001000100010001010000000000000000010100000000000000
00000000001001000000000000001010010100011111001111100101000111110001111111010001111100111110110100011000000011100100000000000000000001000000
00110000000000000000001100000000000000001011010000000111100110111100101101111000101110001000011010000011000000000000000000110000000000000000
00000000000000000001100000000000001100011101000100011011001111111001100110110011111000011001101100011000000000000010000110000000000000000001
00000001000100110010100000010111101101101000100101111011011110011111011110111110100111110111101101101000000101110011011010000001000000100010
00000010000000001001000100110001010010010001001111111100100100010111111111001101111100111011110010010001001100110100100100010010000000000000
00000000000000000010000000000011000000100011001001111000001100110110011110000011001100100111100000100000000000100000001000000000000000000010
00000000001000000001000000010011000000010010011111110000000100111111111101010001001111111111000000010010000100110000000100000001001000000001
00000000000000000000000000010000001000110101000101011110011111111011110111100111111110010101101101100101000100001010000000000000000000000000
00000000000000000000011110011000001000000111111110011110100111111111110111101111111111111100011001000111101110000010000001110000100000000000
00000010000000000100000000100000001011011111101101111011110111111111011110111101111110110111101011001110101101001010110000000010000000000000
00000000000000000000100010001000000000001100110011101001000111111100111110010011111011001110100000011100110011000000000010001000000000000000
00000100000000000000000101000000000001010001010100010011111100010111101110111101100101001001000111010001010000000000000000010100000000000000
00000000000001000000000000001010010100011011000111100101000111110011111111011101101100111111010100011011000011100100000000000000001001000000
00110000000000000000001100000000011010000011100000111111101110111100101111111011101111000011011010001011000000000000000000110000000000000000
00000000000000000001100000000000001100011111000110011011001111111101110110110011111100011001001100111100000000000010000110000000000000000000
00000001000100110010100000010111101101101001111101111011011111011111011110111111100111110111101101101000000101111011001010000001000100110010
00000010000000001001000100110011010010010101001111111110111111011111111111101111111100111111111010010101001100110100100100010011000000000000
00000000000000000010000000000010000000100011011001111000011100110111011110110011001101100111100000100011000000110000001000000000000000000010
00000001001000000001001000010011000000010011011111110001100100111111111101010011001111111011000000010011000100110000000100000001001000000001
00000000000000100000000000000001101000110101100101011110011111111011110110110111110110011101111001100101000100000010000000000000000000000000
00000000100000000000011100011000001010011111111111011011111111111111110111111101111111111101101001000111101110000010000001110000100000000000
00000010000000001100001000100100101011011111111101111010110111111111011110101101111110110111101011011110001101001000110000000010000000000100
10000000000000000000100010001010000000011100110011101011111111111101111111011011111111001111100100011110110011100000000010001000000000000000
00000100000000000000000101000000000010010001010110010011111100011111101100111111010101101011001110010001010000000000000000010100000000000000
00000000000001000001000000001110010100011011000111101101110111111111111111010101111100111111110100011011000011100100000100000000000000000000
00110000000000000000001100000000001010001011010010110111100110111101101101111001101111000011111010001011000000000000000000110000000000000000
00000000000000000001100000000001001100011110000110011011001111111101110110110111111100011001101100011110000000000010000110000000000000000000
00000001000100110010100000010111101101101000111101111011011110011111011111110111100111110111101101111000100101111011001010000001000000100010
00000010000001001001000100110011010010010001001111111100111111110111111111111101110100111111110010010001001100110100100100010010000000000000
00000000000000000010000000000011000000100011001001111000001100110110111110011111001101100111100000100000000000100000001000000000000000000010
00000000001000000001000000010011000000010010010111110000000100111111111100010001001111111011000000010010010100110000000100000001001000000001
00000000000000100000000000010001101000100101000111011111011111111011110110110111111110111101101001110101000100000010000000000000000000000000
00000000100000000000011100011000001000010111111111011110111111111111110111111111111111111101101000000111101110000010000001110000100000000000
00000010000000000100001000100100101011011111101101111011110111111111111110111101111111110101101011011110101001001000110000000010000000000000
00000000000000000000100011001000000000001110110011101001001111111101111111010111111011001110100100011100110010000000000010001000000000000000
00000100000000000000000101000000000100010001010000110011110100010111101110111101110101001001000111010001010000000000000000010100000000000000
00000000000001000000000000001010010000011011000111100101000111110011111111010001111100111111010100011011000011100100000000000000000000000000
00110000000000000000001100000000001010000011110010111111101110111100101111111011101111001001011110001011000000000000000000110000000000000000
00000000000000000001100000000001001100011110000011011011001111110001100110110111111110011001101100111000000000000010000110000000000000000000
00000001000100110010100000010111101101101000011101111011011011011111011110111111100111110111101101101000000101111011011010000001000000100010
00000010000000001001000100110001010010010101001111111110110111110011111111101101111101110111110011010001001100010100100100010010000000000000
00000000000000000010000000000011000000100011001001111000001100110110111110001111001101100111100000100010001001000000001000000000000000000000
00000001001000000001000000010011000000010011011111110001000100111111111101010001001111011111000000010011010100110000000100000001001000000001
00000000000000000000000000000001101000100101000101011010011111111011110110110111111110011101101000100101000100011010000000000000000000000000
00000000000000000000011100001000001000000111111111000010100111111111110000101111111111111000001010000111110110000010000000100000100000000000
00000010000000001100000000100000001011011111101101001010110111111111011110111101111111110101101011001110001001000000110000000010000000000000
00000000000000000000100010001000000000001100110011100001010111101100111000010001111011001110000000001010110010000000000010001000000000000000
00000100000000000000000101000000000000010001010010110011110101010101101100011101000101011001000111010001010000000000000000010100000000000000
00000000000001000000000000001010010000011011001111110101000111110011111101010001101100001110010100011001000010100100000000000000000000000000
00110000000000000000001100000000000010000011000000100111100010111100101101111001101111000001011010000011000000000000000000110000000000000000
00000000000000000001100000000000001100011010000000011011001111111001110100110001111000001001101100011100000000000010000110000000000000000000
00000001000000110010100000010011101101101000000101111011011110011111011110110110100001010111101101101000000101111011001010000001000000100010
00000010000000000000000100110001010010010001001100111110100101010011111111101001100100111011110010010001001100010100100000010010000000000000
00000000000000000010000000000010000000100010000001110000001000110110011110000011001100100111000000100000000000000000001000000000000000000000
00000001001000000001000000010011000000010010000110110000000100110111111100000001001101111111000000010010000100110000000100000001001000000000
00000000000000000000000000000000001000100101000100011010001001011011110110110110110100010101101000100101000000000010000000000000000000000000
00000000000000000000010100001000001000000111111110000010000111111111110010101101011111111000001010000111001010000000000000000000000000000000
00000010000000000100000000100000001011001110001101001010110111101011010110101101111011110101101011001110001001000000010000000010000000000000
00000000000000000000100010001000000000001000110010100001000011101100111000000000111011001110000000001000110010000000000010000000000000000000
00000100000000000000000101000000000000010001010000010001100100010101101100011001000101000000000100010001010000000000000000000100000000000000
00000000000000000000000000001010010000010000000011100101000111110011111011010001100100011110010100010000000010100100000000000000000000000000
00100000000000000000001100000000000000000011000000000010100000110000000100101000001100000000011000000011000000000000000000110000000000000000
00000000000000000000100000000000001000011000000000000011001110100000000100110001111000000001001000011000000000000010000010000000000000000000
00000001000000100010100000010011001100101000000101111011011010010001011110110110100100010111101101101000000100010011001010000001000000100010
00000000000000000000000100110001010010010001001100010100100100010011111101001001000100110011010010010001001100010100100000000010000000000000
00000000000000000010000000000000000000100000000000110000001000000000011100000010000000000111000000100000000000000000001000000000000000000000
00000000001000000001000000010011000000010010000100110000000100100101011100000001001000010011000000010010000100110000000100000001001000000000
00000000000000000000000000000000001000000101000100010010001001010001010110100010010100010001001000000000000000000000000000000000000000000000
00000000000000000000001000001000000000000111100110000010000001111011100000100000011110111000001000000111000010000000000000000000000000000000
00000010000000000100000000100000000011000000001001000010110011100011010010101100111000100100100011000110001000000000010000000010000000000000
00000000000000000000100000001000000000001000110011000000000011001100101000000000100011001000000000001000100010000000000010000000000000000000
00000100000000000000000001000000000000000001010000000000000100010100000000000000000101000000000000000001010000000000000000000100000000000000
00000000000000000000000000000000010000010000000010100100000100000000111001010001000000001010010000000000000000100100000000000000000000000000
00100000000000000000001100000000000000000011000000000000000000110000000000000000001100000000000000000011000000000000000000110000000000000000
00000000000000000000000000000000000000011000000000000010000110000000000000110001100000000000001000011000000000000000000000000000000000000000
00000001000000100010100000010000001101101000000101110011011010000001011110110110100000010111001100101000000100000011001010000001000000100010
00000000000000000000000000100000000000000001001100010100100100010011001101001001000100110001010010010001001100000000000000000010000000000000
00000000000000000010000000000000000000100000000000100000001000000000000000000010000000000000000000100000000000000000001000000000000000000000
00000000001000000001000000010010000000010000000100110000000100000001001100000001001000010011000000010000000100100000000100000000001000000000
