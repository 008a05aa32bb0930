"""The sketches, walls and saves that the scripts share."""
import json
import math

# Each sprocket is its x, its y, its teeth and its role's number, as in an address.
HARBOR = [(200, 350, 20, 0), (900, 170, 28, 2), (900, 530, 28, 8), (560, 350, 26, 15), (400, 110, 10, 1)]

# These are the top dip's stops, as in an address.
HARBOR_STOPS = [0, 8, 7, 2, 4]

# In window 1, the first wins and the second leaves out the drummer.
BORDER = [(20, 20), (1100, 20), (1100, 680), (20, 680)]
LOW_LOOP = [(60, 340), (1080, 340), (1080, 660), (60, 660)]

# These win window 2.
SHORT_DIP = [(20, 20), (420, 20), (430, 430), (690, 430), (700, 20), *BORDER[1:]]
LONG_DIP = [
    (20, 20), (1100, 20), (1100, 330), (760, 300), (560, 150), (400, 300), (560, 430), (1100, 450),
    (1100, 680), (20, 680),
]

# These win Harbor.
TOP_DIP = [(20, 20), (480, 20), (450, 460), (670, 460), (700, 20), *BORDER[1:]]
SIDE_DIP = [
    (20, 20), (1100, 20), (1100, 330), (760, 320), (560, 220), (420, 350), (560, 480), (760, 380),
    (1100, 370), (1100, 680), (20, 680),
]

# This wins window 12, in twelve runs.
TWELFTH_WINNER = [
    (74, 233), (106, 168), (177, 187), (297, 357), (335, 364), (345, 327), (259, 162), (263, 91),
    (328, 62), (668, 102), (728, 163), (682, 235), (538, 285), (501, 385), (607, 400), (859, 165),
    (929, 148), (981, 198), (1061, 458), (1020, 548), (926, 518), (825, 346), (786, 335),
    (775, 373), (861, 538), (859, 605), (801, 639), (321, 649), (291, 620), (322, 591), (456, 599),
    (528, 518), (433, 467), (239, 549), (176, 546), (138, 497),
]


def full_older_progress():
    """What an older page saved, with both chains in all 987 back streets. It's about 3 MB."""
    sketch = [{"x": 100 + i * math.pi, "y": 100 + i * math.e} for i in range(35)]
    sketches = [[number, sketch] for number in range(13, 1000)]
    scores = [[number, {"links": 200, "has_star": True}] for number in range(13, 1000)]
    progress = {"sketches": sketches, "scores": scores, "best_sketches": sketches}
    return json.dumps(progress, separators=(",", ":"))
