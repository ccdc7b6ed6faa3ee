#!/usr/bin/env python3
"""Builds and runs the demo, and reads its pictures with Python's zlib."""
import pathlib
import struct
import subprocess
import tempfile
import zlib

STATES = {"9aa3ad": "unseen", "ffffff": "open", "14181f": "blocked", "f26b1d": "disputed"}
PRESENT_STATES = STATES | {"3d8bff": "unchecked", "e0009d": "fallen", "00b33c": "cleared"}


def read_png(path, states=STATES, bits=2):
    """Returns the rows of a picture, with the name of a state for each pixel."""
    data = path.read_bytes()
    assert data[:8] == b"\x89PNG\r\n\x1a\n"
    chunks, at = {}, 8
    while at < len(data):
        size, kind = struct.unpack_from(">I4s", data, at)
        contents = data[at + 8 : at + 8 + size]
        assert struct.unpack_from(">I", data, at + 8 + size)[0] == zlib.crc32(kind + contents)
        chunks[kind] = chunks.get(kind, b"") + contents
        at += size + 12

    width, height, depth = struct.unpack_from(">IIB", chunks[b"IHDR"])
    palette = [states[chunks[b"PLTE"][3 * i : 3 * i + 3].hex()] for i in range(len(states))]
    lines, line_size = zlib.decompress(chunks[b"IDAT"]), 1 + (width * bits + 7) // 8
    assert depth == bits and len(lines) == line_size * height

    def pixel(x, y):
        byte = lines[y * line_size + 1 + x * bits // 8]
        return palette[byte >> (8 - bits - x * bits % 8) & (2**bits - 1)]

    return [[pixel(x, y) for x in range(width)] for y in range(height)]


def count(rows, state):
    return sum(row.count(state) for row in rows)


with tempfile.TemporaryDirectory() as name:
    folder = pathlib.Path(name)
    subprocess.run(["stet", "build", "demo/main.stet", "-o", folder / "demo"], check=True)
    printed = subprocess.check_output([folder / "demo"], cwd=folder, text=True)
    before, after = read_png(folder / "before.png"), read_png(folder / "after.png")
    outvoted = read_png(folder / "outvoted.png")
    present = read_png(folder / "present.png", PRESENT_STATES, bits=4)

for file, rows, states in [
    ("before.png", before, STATES),
    ("after.png", after, STATES),
    ("outvoted.png", outvoted, STATES),
    ("present.png", present, PRESENT_STATES),
]:
    counts = ", ".join(f"{count(rows, state)} {state}" for state in states.values())
    assert f"{file}: {counts}\n" in printed, printed

# The corrected map is the building's 16 by 10 meters, and a cell of wall on each side.
assert (len(after[0]), len(after)) == (402, 252)
assert count(before, "disputed") > 3 * count(after, "disputed")


def state_at(x, y, rows=after):
    return rows[250 - int(y / 0.04)][1 + int(x / 0.04)]


# The corridor is clear from end to end, with no trace of the misplaced walls.
assert all(state_at(x / 50, y / 50) == "open" for x in range(10, 790) for y in range(235, 290))
assert state_at(5.5, 2.02) == "blocked"
assert state_at(14.0, 2.0) == "unseen"  # The robot found no way into this room.

# The slab bars the corridor from wall to wall, though old scans outvote it in the other picture.
for y in range(210, 290):
    assert "fallen" in [state_at(x / 50, y / 50, present) for x in range(330, 365)]
assert state_at(6.95, 5.0, present) == "fallen" and state_at(6.95, 5.0, outvoted) == "disputed"
assert state_at(6.0, 5.0, present) == "open" and state_at(8.0, 5.0, present) == "unchecked"
assert state_at(3.85, 1.25) == "blocked" and state_at(3.85, 1.25, present) == "cleared"
