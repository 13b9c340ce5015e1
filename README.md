# Office Music Queue

A TCP control server for a simulated music player that coworkers share.

    stet build
    tmp/main --listen 127.0.0.1:6600
