# The format of a save, version 1
A save holds one or more pictures: the canvas's own, and then one for each listed snapshot. Any list of pictures has exactly one save, so two saves are equal byte for byte exactly when their pictures are.

## Squares
A picture has 1,048,576 by 1,048,576 cells. Each has a color from 0 to 15, and (0, 0) is at the top left.

A square of *level* n has 2^n cells on a side, and starts at a column and a row that are multiples of 2^n. The whole picture is a square of level 20. A square of level 3 or more has four *parts*, which are its quarters, one level down. A square of level 2, which is 4 by 4, has no parts.

A square is *blank* if all its cells have color 0. A save lists every square of its pictures that isn't blank, and lists it once, however many places and pictures have it. The listed squares have the *numbers* 1, 2, 3 and so on. Number 0 stands for a blank square of any level.

A square is described by a *word* of 64 bits, where bit 0 is the lowest:
- At level 2, the cell in column x and row y of the square has its color in the 4 bits from bit 4 × (4y + x) up.
- At the other levels, bits 0 to 15 have the number of the top left part, 16 to 31 the top right, 32 to 47 the bottom left, and 48 to 63 the bottom right.

So the word is 0 exactly when the square is blank.

## Bytes
All integers are unsigned and little-endian, and there's no padding. S is the number of squares, and L is the number of listed snapshots.

| Offset | Size | Contents |
|-|-|-|
| 0 | 8 | The ASCII letters `TCCANVAS` |
| 8 | 4 | The version, which is 1 |
| 12 | 4 | S |
| 16 | 8 | L |
| 24 | 9 × S | The squares, from number 1 to number S. Each has 1 byte for its level, and then 8 for its word |
| 24 + 9S | 2 | The number of the square that's the canvas's picture |
| 26 + 9S | 2 × L | The same for each listed snapshot, in order |
| 26 + 9S + 2L | 4 | The CRC-32 of all the bytes before it |

The CRC-32 is that of zlib, gzip and PNG: the reflected polynomial 0xedb88320, starting from 0xffffffff and inverted at the end. For the ASCII digits `123456789` it's 0xcbf43926.

## Writing
Go through the levels from 2 up to 20. For each, work out the words of all the pictures' squares of that level, which needs only the numbers of the level below. Leave out 0 and any repeats, and list the rest in increasing order of their words, as unsigned integers.

## Reading
Bytes are a save exactly when all of these hold. A reader refuses any others.
1. They start with `TCCANVAS` and version 1.
2. There are exactly 30 + 9S + 2L of them. Check this before you take memory for S or L.
3. The CRC-32 is right.
4. S is at most 65,516. A canvas has 65,535 nodes, and needs 19 for the blank squares and one for each listed square.
5. Each square's level is from 2 to 20, and its word isn't 0.
6. The squares are in strictly increasing order of level, and within a level, of word. So none is there twice.
7. Each part of a square of level 3 or more is 0, or the number of an earlier square that's one level down.
8. Each picture is 0, or the number of a square of level 20.
9. Each square is a picture, or a part of another square.

To find the color of cell (x, y), start with the picture's number, at level 20. If the number is 0, the color is 0. Otherwise, at a level n above 2, go to the part that's on the right if bit n - 1 of x is set, and at the bottom if bit n - 1 of y is. At level 2, read column x mod 4 and row y mod 4 of the word.

## An example
A canvas is filled with color 3, and then its last cell is painted with 9. One snapshot is listed, which is of the blank canvas. The save has 365 bytes, shown here in hex.

```
544343414e564153 01000000 25000000 0100000000000000
02 3333333333333333  02 3333333333333393  03 0100010001000100  03 0100010001000200
04 0300030003000300  04 0300030003000400  05 0500050005000500  05 0500050005000600
06 0700070007000700  06 0700070007000800  07 0900090009000900  07 0900090009000a00
08 0b000b000b000b00  08 0b000b000b000c00  09 0d000d000d000d00  09 0d000d000d000e00
0a 0f000f000f000f00  0a 0f000f000f001000  0b 1100110011001100  0b 1100110011001200
0c 1300130013001300  0c 1300130013001400  0d 1500150015001500  0d 1500150015001600
0e 1700170017001700  0e 1700170017001800  0f 1900190019001900  0f 1900190019001a00
10 1b001b001b001b00  10 1b001b001b001c00  11 1d001d001d001d00  11 1d001d001d001e00
12 1f001f001f001f00  12 1f001f001f002000  13 2100210021002100  13 2100210021002200
14 2300230023002400
2500 0000 ec42f742
```

## Later versions
A later version will keep the first 8 bytes, and have another number in the next 4. Releases that write it will still open version 1.
