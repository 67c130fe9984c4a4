# A save's layout
Firmware needn't know this, since `save` and `restore` handle the bytes. [README.md](../README.md) says how to call them.

Numbers are unsigned and little-endian on every processor.

| Offset | Size | Contents |
|-|-|-|
| 0 | 1 | The stamp: 2 if the area's last byte was 1 before this save, and otherwise 1 |
| 1 | 3 | `FT1`, in ASCII |
| 4 | 4 | The save's number: one more than these bytes of the other area, wrapping to 0 |
| 8 | 384 | 32 rows for entries, in any order |
| 392 | 96 | 8 rows for totals, in the order of their subsystems |
| 488 | 2 | The watched combination's label, or 0 for none, as in saves from before there was a watch |
| 490 | 17 | Zeros |
| 507 | 4 | The CRC-32 of bytes 0 to 506, as in zip |
| 511 | 1 | The stamp again |

A row has a label (2 bytes), a count (2), a first time (4) and a last time (4). It's unused if its count is 0. An entry's label has, from the top bit down, its severity plus one (2 bits), subsystem (3), code (8) and phase (3). A total's label is its worst severity. Severities, subsystems and phases count from 0, in fault.stet's order. The watch has an entry's label, and counts as none if its top two bits are 0.

A save is whole if its stamps agree, `FT1` and the CRC are right, each used row has a valid label, and no two entries share one. The stamps can't agree partway through a write, so surviving a power cut doesn't rest on the CRC. Random damage passes the CRC about once in 4 billion times.

Of two good saves, B is the newest if its number is ahead of A's by 1 to 2³¹ − 1, counting around the wrap. Otherwise A is.
