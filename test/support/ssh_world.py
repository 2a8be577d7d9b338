"""The real ssh client, with a key and files of its own.

Importing this sets those up, or skips the script if it can't. So scripts take ssh_server.py's names
from here.
"""
import base64
import os
import shutil

from support.world import skip

SSH = shutil.which("ssh") or skip("there's no ssh client")
try:
    from cryptography.hazmat.primitives.asymmetric.ed25519 import Ed25519PrivateKey
    from cryptography.hazmat.primitives.serialization import Encoding, NoEncryption, PrivateFormat
    from support.ssh_server import GRANTED_PORT, Host, key_blob
except ImportError:
    skip("Python has no cryptography package")


def write(name, text, mode=0o600):
    with open(name, "w") as file:
        file.write(text)
    os.chmod(name, mode)


def trust(keys, file="known_hosts"):
    lines = [f"{name} ssh-ed25519 {base64.b64encode(key_blob(key)).decode()}\n" for name, key in keys]
    write(file, "".join(lines))


def write_ssh_config(text):
    write("ssh_config", text + """
Host *
  IdentityFile key
  IdentityAgent none
  UserKnownHostsFile known_hosts
  GlobalKnownHostsFile /dev/null
""")


user_key = Ed25519PrivateKey.generate()
write("key", user_key.private_bytes(Encoding.PEM, PrivateFormat.OpenSSH, NoEncryption()).decode())

# The keeper finds this ssh first. It notes each hop's launch, and keeps the real one out of ~/.ssh.
os.mkdir("path")
os.environ["PATH"] = os.path.abspath("path") + os.pathsep + os.environ["PATH"]
write("path/ssh", f"""#!/bin/sh
for host; do :; done
case " $* " in *" -N "*) echo "$host $$" >> launches; esac
exec "{SSH}" -F ssh_config "$@"
""", 0o700)
