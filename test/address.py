"""Writes the code of a shared window's address, without any help from the page."""
import base64
import struct
import zlib


def code_for(name, links, wall, stops):
    """This follows the description in address.stet, as someone who made up an address would."""
    data = struct.pack(">BHBHB", 1, links, len(wall), len(stops), len(name.encode()))
    data += b"".join(struct.pack(">HHBB", *sprocket) for sprocket in wall)
    data += bytes(stops) + name.encode()
    return base64.b32encode(data + struct.pack(">I", zlib.crc32(data))).decode().rstrip("=")
