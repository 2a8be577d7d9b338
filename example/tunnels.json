{
  "hosts": {
    "east": {"address": "east.example", "command": ["example/pretend_ssh.py", "east", "{listen}"]},
    "west": {"address": "west.example", "command": ["example/pretend_ssh.py", "west", "{listen}"]},
    "inner": {"address": "inner.example", "command": ["example/pretend_ssh.py", "inner", "{listen}"]}
  },
  "destinations": {
    "web": {"local_port": 18000, "address": "127.0.0.1", "port": 8000,
            "chains": [["east", "inner"], ["west", "inner"]]}
  },
  "timing": {"move_after": 2}
}
