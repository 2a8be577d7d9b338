"""Just enough of an SSH server (RFC 4252 to 4254) to carry a real client's `ssh -N -D`.

It has one algorithm of each kind, takes one user's key, and never changes its session keys.
"""
import asyncio
import contextlib
import hashlib
import itertools
import os

from cryptography.hazmat.primitives.asymmetric.ed25519 import Ed25519PrivateKey
from cryptography.hazmat.primitives.asymmetric.x25519 import X25519PrivateKey, X25519PublicKey
from cryptography.hazmat.primitives.ciphers.aead import AESGCM

VERSION = b"SSH-2.0-stand_in"
ALGORITHMS = [b"curve25519-sha256", b"ssh-ed25519"] + [
    name for name in [b"aes128-gcm@openssh.com", b"hmac-sha2-256", b"none", b""] for _ in range(2)
]
SERVICE_REQUEST, SERVICE_ACCEPT, KEXINIT, NEWKEYS, KEX_REPLY = 5, 6, 20, 21, 31
AUTH_REQUEST, AUTH_FAILURE, AUTH_SUCCESS, AUTH_KEY_OK = 50, 51, 52, 60
GLOBAL_REQUEST, REQUEST_SUCCESS, REQUEST_FAILURE = 80, 81, 82
OPEN, OPENED, OPEN_FAILED, WINDOW_ADJUST, DATA, EOF, CLOSE = 90, 91, 92, 93, 94, 96, 97
CONNECT_FAILED = 2
MAX_DATA = 1 << 15
WINDOW = 64 * MAX_DATA  # As in sshd.
GRANTED_PORT = 9001  # A RemoteForward is refused on any other, and on this one nothing listens.


def pack(*fields):
    """Writes each number as 32 bits, and each string after its length."""
    return b"".join(f.to_bytes(4, "big") if isinstance(f, int) else pack(len(f)) + f for f in fields)


def unpack(data, kinds):
    """Reads a number for each n, a string for each s and a flag for each b."""
    fields = []
    for kind in kinds:
        size = 1 if kind == "b" else 4
        field, data = int.from_bytes(data[:size], "big"), data[size:]
        if kind == "s":
            field, data = data[:field], data[field:]
        fields.append(field)
    return fields


def key_blob(key):
    return pack(b"ssh-ed25519", key.public_key().public_bytes_raw())


class Cipher:
    def __init__(self, key, nonce):
        self.aes = AESGCM(key[:16])
        self.nonces = (n.to_bytes(12, "big") for n in itertools.count(int.from_bytes(nonce[:12], "big")))


class Transport:
    def __init__(self, reader, writer):
        self.reader, self.writer = reader, writer
        self.incoming = self.outgoing = None

    def send(self, kind, body=b""):
        padding = 4 + -(len(body) + (6 if self.outgoing else 10)) % 16
        packet = bytes([padding, kind]) + body + bytes(padding)
        length = pack(len(packet))
        if self.outgoing:
            packet = self.outgoing.aes.encrypt(next(self.outgoing.nonces), packet, length)
        self.writer.write(length + packet)

    async def receive(self):
        length = await self.reader.readexactly(4)
        packet = await self.reader.readexactly(unpack(length, "n")[0] + (16 if self.incoming else 0))
        if self.incoming:
            packet = self.incoming.aes.decrypt(next(self.incoming.nonces), packet, length)
        return packet[1], packet[2:-packet[0]]

    async def exchange_keys(self, host_key):
        self.writer.write(VERSION + b"\r\n")
        their_version = (await self.reader.readline()).rstrip()
        offer = os.urandom(16) + pack(*ALGORITHMS) + bytes(5)
        self.send(KEXINIT, offer)
        _, their_offer = await self.receive()
        [theirs] = unpack((await self.receive())[1], "s")

        private = X25519PrivateKey.generate()
        ours = private.public_key().public_bytes_raw()
        number = int.from_bytes(private.exchange(X25519PublicKey.from_public_bytes(theirs)), "big")
        secret = number.to_bytes(number.bit_length() // 8 + 1, "big")
        offers = [bytes([KEXINIT]) + each for each in (their_offer, offer)]
        said = pack(their_version, VERSION, *offers, key_blob(host_key), theirs, ours, secret)
        session = hashlib.sha256(said).digest()
        self.send(KEX_REPLY, pack(key_blob(host_key), ours, pack(b"ssh-ed25519", host_key.sign(session))))
        self.send(NEWKEYS)
        await self.receive()

        a, b, c, d = (hashlib.sha256(pack(secret) + session + bytes([x]) + session).digest() for x in b"ABCD")
        self.incoming, self.outgoing = Cipher(c, a), Cipher(d, b)
        return session


class Host:
    """A host that can connect to the loopback address under any of `names`, and nowhere else."""

    def __init__(self, user, user_key, names):
        self.key = Ed25519PrivateKey.generate()
        self.user, self.user_key, self.names = user, user_key, names
        self.is_frozen = False
        self.writers = []

    async def wait_while_frozen(self):
        while self.is_frozen:
            await asyncio.sleep(0.02)

    async def serve(self, reader, writer):
        await self.wait_while_frozen()
        self.writers.append(writer)
        link = Transport(reader, writer)
        await self.authenticate(link, await link.exchange_keys(self.key))
        await self.serve_channels(link)

    async def authenticate(self, link, session):
        while True:
            kind, body = await link.receive()
            if kind == SERVICE_REQUEST:
                link.send(SERVICE_ACCEPT, body)
            elif kind == AUTH_REQUEST:
                user, _, _, is_signed, algorithm, blob, signature = unpack(body, "sssbsss")
                if (user.decode(), blob) != (self.user, key_blob(self.user_key)):
                    link.send(AUTH_FAILURE, pack(b"publickey") + b"\0")
                elif not is_signed:
                    link.send(AUTH_KEY_OK, pack(algorithm, blob))
                else:
                    signed = pack(session) + bytes([kind]) + body[:-len(pack(signature))]
                    self.user_key.public_key().verify(unpack(signature, "ss")[1], signed)
                    return link.send(AUTH_SUCCESS)

    async def serve_channels(self, link):
        """A channel has the same number at both ends."""
        channels, may_send, received = {}, {}, {}

        async def carry_back(channel, reader):
            with contextlib.suppress(OSError):
                while data := await reader.read(MAX_DATA):
                    await self.wait_while_frozen()
                    while may_send[channel] < len(data):
                        await asyncio.sleep(0.01)
                    may_send[channel] -= len(data)
                    link.send(DATA, pack(channel, data))
            link.send(EOF, pack(channel))

        try:
            while True:
                kind, body = await link.receive()
                await self.wait_while_frozen()
                if kind == GLOBAL_REQUEST:
                    name, _, _, port = unpack(body, "sbsn")
                    is_granted = name == b"tcpip-forward" and port == GRANTED_PORT
                    link.send(REQUEST_SUCCESS if is_granted else REQUEST_FAILURE)
                elif kind == OPEN:
                    _, channel, window, _, address, port = unpack(body, "snnnsn")
                    may_send[channel], received[channel] = window, 0
                    try:
                        if address.decode() not in self.names:
                            raise OSError("no such name")
                        reader, writer = await asyncio.open_connection("127.0.0.1", port)
                    except OSError:
                        link.send(OPEN_FAILED, pack(channel, CONNECT_FAILED, b"Connection refused", b""))
                        continue
                    link.send(OPENED, pack(channel, channel, WINDOW, MAX_DATA))
                    channels[channel] = (writer, asyncio.create_task(carry_back(channel, reader)))
                elif kind == WINDOW_ADJUST:
                    channel, more = unpack(body, "nn")
                    may_send[channel] += more
                elif kind in (DATA, EOF, CLOSE):
                    channel, data = unpack(body, "ns")
                    writer, task = channels[channel]
                    with contextlib.suppress(OSError):
                        if kind == DATA:
                            writer.write(data)
                        elif kind == EOF:
                            writer.write_eof()
                    received[channel] += len(data)
                    if kind == DATA and received[channel] > 3 * MAX_DATA:
                        link.send(WINDOW_ADJUST, pack(channel, received[channel]))
                        received[channel] = 0
                    if kind == CLOSE:
                        task.cancel()
                        writer.close()
                        del channels[channel]
                        link.send(CLOSE, pack(channel))
        finally:
            for writer, task in channels.values():
                task.cancel()
                writer.close()
