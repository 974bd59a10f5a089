# Virtual Serial Cable

A TCP relay that acts as a serial cable between two callers.

    stet build
    tmp/main --listen 127.0.0.1:7232
