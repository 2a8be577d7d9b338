Hello from the far end.
