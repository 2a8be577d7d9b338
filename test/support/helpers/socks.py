"""A helper's side of SOCKS5, for as much of it as the keeper uses."""

GRANTED, GENERAL_FAILURE, REFUSED = 0, 1, 5


async def take_request(reader, writer):
    """Answers the caller's greeting, and returns the address and the port that it then asks for."""
    await reader.readexactly(3)
    writer.write(b"\5\0")
    address = await reader.readexactly((await reader.readexactly(5))[4])
    return address.decode(), int.from_bytes(await reader.readexactly(2), "big")


def reply(code):
    return bytes([5, code, 0, 1]) + bytes(6)
