# Central syslog receiver

A syslog server, as SPEC.md describes. Build it with `stet build`.

    tmp/main --listen 127.0.0.1:5514 --data data
