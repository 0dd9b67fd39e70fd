# The dictionary file
Numbers are unsigned and little-endian. The parts follow one another with no padding.

| Part | Bytes | What it holds |
|-|-|-|
| Magic | 7 | The byte 0x89, and then `PINYIN` |
| Version | 1 | 1 |
| Checksum | 4 | The CRC-32 of all that follows it |
| Syllable table | 4, and 7 for each | A count, and then each syllable that the words use, in sorted order: its spelling in 6 bytes, with `v` for ü and zeros after it, and its tone from 1 to 5 |
| Character pool | 4, and 4 for each | A count, and then the code point of each character that the words use. A character is here once, however many words and readings it has |
| Tree | The rest | The root node, and then the others, depth first |

Each branch of the tree is a syllable with its tone. A node holds the words whose reading is the
path to it, so a node at depth *d* has words of *d* characters, and the root has none.

| Part of a node | Bytes | What it holds |
|-|-|-|
| Branch count | 2 | |
| Word count | 4 | |
| Branches | 6 for each | The syllable's index in the table (2), and its node's offset from the start of the file (4) |
| Words | 8 + 4*d* for each | The lesson (4), the word's position in the teacher's lists (4), and each character's index in the pool (4) |

A node's first child comes straight after it. Each child's subtree ends where the next child begins,
and the last one ends where its parent's subtree does. A reader holds each node to its own stretch
of the file, so no offset can lead it round in a circle, or to the same node twice.
